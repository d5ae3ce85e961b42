// Finds the attributes of an image tag, and where each part of one is in the tag's bytes.
part proofs/attributes

import html/scan
import ./reading { tag_name_end }

// The only attributes that the program writes.
pub type Attribute = width | height | srcset | sizes | loading

// What a browser reads for this attribute.
pub spec fn value_in(tag: [u8], attribute: Attribute) -> [u8]? {
  opaque

  reading.value(tag, attribute.name)
}

// The attributes that the program has no business with, in order and as they're written.
pub spec fn unrelated(tag: [u8]) -> [reading.Attribute] {
  opaque

  reading.attributes(tag).filter(each => is_unrelated(each.name))
}

pub spec fn is_unrelated(name: [u8]) -> Bool {
  name != "width"
    and name != "height"
    and name != "srcset"
    and name != "sizes"
    and name != "loading"
}

const separators = ascii_set(" \t\n\r\u{c}/")

pub fn ends_tag_name(byte: u8) -> Bool { separators.has(byte) or byte == '>' }

// Returns where each attribute begins. Unlike `scan.tag`, this includes the repeated ones.
pub fn attribute_starts(tag: [u8]) -> List<Size> {
  claim are_all_starts(tag, result)

  if tag.size <= tag_name_end
      or not tag[..tag_name_end].equals_no_case_ascii("<img")
      or not ends_tag_name(tag[tag_name_end]) {
    panic("the caller passes an image tag")
  }

  var starts = List<Size>(), at = tag.skip(tag_name_end, separators)
  while at < tag.size and tag[at] != '>' {
    invariant at == reading.run_end(tag, reading.stop(tag, starts), :separators)

    starts.push(at)
    at = tag.skip(parts_at(tag, at).end, separators)
  }

  if at != tag.size - 1 { panic("the caller passes one whole tag") }
  proof reading.split(tag, starts)
  starts
}

// `end` is past any closing quote, and before the space that follows.
pub data Parts { name_end: Size, value_start: Size, value_end: Size, end: Size }

pub fn Parts.is_bare(self) -> Bool { @end == @name_end }

pub fn Parts.is_quoted(self) -> Bool { @end > @value_end }

pub fn parts_at(tag: [u8], start: Size) -> Parts {
  require start < tag.size and not is_html_space(tag[start])
  spec span = reading.span_at(tag, start)
  claim result.name_end == span.name_end and result.end == span.end
  claim result.value_start == span.value_start and result.value_end == span.value_end

  proof unfold reading.span_at(tag, start)
  (found, next) = scan.attribute(tag, start)
  name_end = found.name_end

  // Where there's no value, the scanner passes over the space that follows too.
  end = if found.value_start == found.value_end { start_of_space(tag, next) } else { next }
  Parts {
    name_end,
    value_start: min(found.value_start, end),
    value_end: min(found.value_end, end),
    end,
  }
}

pub fn name_at(tag: [u8], start: Size) -> Text {
  tag[start..parts_at(tag, start).name_end].utf8_lossy().lower_ascii()
}

pub fn has(tag: [u8], attribute: Attribute) -> Bool {
  claim result == (value_in(tag, attribute) is not none)

  position_of(tag, attribute_starts(tag), attribute) is not none
}

pub fn old_value(tag: [u8], starts: [Size], attribute: Attribute) -> [u8]? {
  proved require are_all_starts(tag, starts)
  claim result == value_in(tag, attribute)

  had = parts_at(tag, starts[try position_of(tag, starts, attribute)])
  tag[had.value_start..had.value_end]
}

// Of a repeated attribute, this finds the one that a browser reads.
pub fn position_of(tag: [u8], starts: [Size], attribute: Attribute) -> Size? {
  proved require are_all_starts(tag, starts)
  claim every start in starts[..result else starts.size] {
    reading.attribute_at(tag, start).name != attribute.name.bytes
  }

  claim if result is some(position) {
    position < starts.size
      and reading.attribute_at(tag, starts[position]).name == attribute.name.bytes
      and value_in(tag, attribute) == reading.attribute_at(tag, starts[position]).value
  } else {
    value_in(tag, attribute) is none
  }

  found = starts.find_where(start => is_named(tag, start, attribute))
  proof first_is_read(tag, starts, attribute, found else starts.size)
  found
}

fn is_named(tag: [u8], start: Size, attribute: Attribute) -> Bool {
  claim result == (reading.attribute_at(tag, start).name == attribute.name.bytes)

  tag[start..parts_at(tag, start).name_end].equals_no_case_ascii(attribute.name)
}

// Returns where the spaces that end at `end` begin.
pub fn start_of_space(tag: [u8], end: Size) -> Size {
  require end <= tag.size
  claim result <= end and (result == 0 or not reading.is_space(tag[result - 1]))
  claim every at in result..end { reading.is_space(tag[at]) }

  var start = end
  while start > 0 and is_html_space(tag[start - 1]) { start -= 1 }
  start
}

pub fn is_html_space(byte: u8) -> Bool { byte is ' ' | '\t' | '\n' | '\r' | 0x0c }
