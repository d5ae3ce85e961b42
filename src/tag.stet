// Sets an attribute in a start tag as it was written, and leaves the tag's other bytes alone.
import html/scan

// The only attributes that the program writes.
pub type Attribute = width | height | srcset | sizes | loading

// A value goes between double quotes as it is, so whoever makes one has to escape it.
pub type Value = Text where not it.has('"')

// Returns `tag` with `attribute` set to `value`. `tag` is one whole start tag, from < to >.
pub fn with_attribute(tag: [u8], attribute: Attribute, value: Value) -> List<u8> {
  var found = List<scan.Attribute>()
  shape = scan.tag(tag, 1, edit found) else panic("the caller passes a whole tag")
  written = "{attribute.name}=\"{value}\""
  if found.first_where(each => name_of(tag, each).equals_no_case_ascii(attribute.name))
      is some(old_one) {
    if value_of(tag, old_one) == value.bytes { return copy tag }
    return concat([tag[..old_one.name_start], written, tag[end_of(tag, old_one)..]])
  }

  // After a typo such as a stray quote, the end of the last attribute may be in the middle of her
  // text. The place after the tag's name is always safe.
  if found.last() is some(last) and found.all(each => is_well_formed(tag, each)) {
    at = end_of(tag, last)
    return concat([tag[..at], separator_before(tag, last), written, tag[at..]])
  }

  concat([tag[..shape.name_end], " ", written, tag[shape.name_end..]])
}

fn name_of(tag: [u8], attribute: scan.Attribute) -> [u8] {
  tag[attribute.name_start..attribute.name_end]
}

fn value_of(tag: [u8], attribute: scan.Attribute) -> [u8] {
  tag[attribute.value_start..attribute.value_end]
}

// This is past any closing quote, and before the space that follows.
fn end_of(tag: [u8], attribute: scan.Attribute) -> Size {
  (_, next) = scan.attribute(tag, attribute.name_start)
  var end = next
  while end > attribute.name_end and is_html_space(tag[end - 1]) { end -= 1 }
  end
}

fn is_html_space(byte: u8) -> Bool { byte is ' ' | '\t' | '\n' | '\r' | 0x0c }

fn is_well_formed(tag: [u8], attribute: scan.Attribute) -> Bool {
  // Whatever was put after a bare `alt=` would become its value.
  awaits_value = value_of(tag, attribute).is_empty() and tag[end_of(tag, attribute) - 1] == '='
  not awaits_value and not name_of(tag, attribute).any(byte => byte is '"' | '\'' | '<' | '=')
}

// If the attribute begins a line, the next one gets a line of its own with the same indent.
fn separator_before(tag: [u8], attribute: scan.Attribute) -> [u8] {
  var start = attribute.name_start
  while start > 0 and is_html_space(tag[start - 1]) { start -= 1 }
  space = tag[start..attribute.name_start]
  if space.has('\n') { space } else { " ".bytes }
}
