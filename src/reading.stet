// How a browser reads the attributes of an image tag, by the HTML standard. Only claims use this,
// and it shares no code with the scanner that the program runs.
part proofs/reading

// Where `<img` ends.
pub const tag_name_end = 4

// `name` is in lowercase, `value` has no quotes, and `text` is the whole attribute as it's written.
pub spec data Attribute { name: List<u8>, value: List<u8>, text: List<u8> }

// `rest` begins at the > that ends the tag, and is empty if there's none.
pub spec data Reading { attributes: List<Attribute>, rest: List<u8> }

pub spec data Span { name_end: Int, value_start: Int, value_end: Int, end: Int }

pub spec fn is_space(byte: u8) -> Bool { byte is ' ' | '\t' | '\n' | '\r' | 0x0c }

// What a run of bytes is part of.
pub type Run = spaces | separators | name | unquoted | quoted(u8)

pub spec fn continues(run: Run, byte: u8) -> Bool {
  match run {
    :spaces => is_space(byte)
    :separators => is_space(byte) or byte == '/'
    :name => not is_space(byte) and byte is not '/' | '>' | '='
    :unquoted => not is_space(byte) and byte != '>'
    :quoted(quote) => byte != quote
  }
}

pub spec fn run_end(tag: [u8], from: Int, run: Run) -> Int {
  require 0 <= from <= tag.size
  decreases tag.size - from
  claim from <= result <= tag.size
  claim result == tag.size or not continues(run, tag[result])
  claim every at in from..result { continues(run, tag[at]) }

  if from < tag.size and continues(run, tag[from]) { run_end(tag, from + 1, run) } else { from }
}

// Where the parts of the attribute that begins at `start` are. It ends before any space after it.
pub spec fn span_at(tag: [u8], start: Int) -> Span {
  opaque

  require 0 <= start < tag.size
  claim start < result.name_end <= result.value_start <= result.value_end <= result.end <= tag.size

  name_end = run_end(tag, start + 1, :name)
  equals = run_end(tag, name_end, :spaces)
  if tag.get(equals) != '=' {
    return Span { name_end, value_start: name_end, value_end: name_end, end: name_end }
  }

  first = run_end(tag, equals + 1, :spaces)
  if first == tag.size or tag[first] == '>' {
    return Span { name_end, value_start: equals + 1, value_end: equals + 1, end: equals + 1 }
  }

  if tag[first] is '"' | '\'' {
    value_end = run_end(tag, first + 1, :quoted(tag[first]))
    return Span { name_end, value_start: first + 1, value_end, end: min(value_end + 1, tag.size) }
  }

  end = run_end(tag, first, :unquoted)
  Span { name_end, value_start: first, value_end: end, end }
}

pub spec fn attribute_at(tag: [u8], start: Int) -> Attribute {
  require 0 <= start < tag.size

  span = span_at(tag, start)
  Attribute {
    name: tag[start..span.name_end].lower_ascii(),
    value: tag[span.value_start..span.value_end],
    text: tag[start..span.end],
  }
}

pub spec fn read_from(tag: [u8], from: Int) -> Reading {
  opaque

  require 0 <= from <= tag.size
  decreases tag.size - from

  start = run_end(tag, from, :separators)
  if start == tag.size or tag[start] == '>' {
    return Reading { attributes: [], rest: tag[start..] }
  }

  later = read_from(tag, span_at(tag, start).end)
  Reading { attributes: [attribute_at(tag, start)] + later.attributes, rest: later.rest }
}

// Whether these bytes are one whole image tag, and nothing more.
pub spec fn is_image_tag(tag: [u8]) -> Bool {
  opaque

  tag.size > tag_name_end
    and tag[..tag_name_end].equals_no_case_ascii("<img")
    and (tag[tag_name_end] == '>' or continues(:separators, tag[tag_name_end]))
    and read_from(tag, tag_name_end).rest == ">"
}

pub spec fn attributes(tag: [u8]) -> [Attribute] {
  if tag.size < tag_name_end { [] } else { read_from(tag, tag_name_end).attributes }
}

// Of a repeated attribute, the first counts.
pub spec fn first_value(list: [Attribute], name: [u8]) -> [u8]? {
  first = try list.first()
  if first.name == name { first.value } else { first_value(list[1..], name) }
}

// The value that a browser reads, before it decodes references such as &amp;.
pub spec fn value(tag: [u8], name: [u8]) -> [u8]? { first_value(attributes(tag), name) }
