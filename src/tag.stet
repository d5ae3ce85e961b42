// Sets an attribute in a start tag as it was written, and leaves the tag's other bytes alone.
import html/scan

// The only attributes that the program writes.
pub type Attribute = width | height | srcset | sizes | loading

// A value goes between double quotes as it is, so whoever makes one has to escape it.
pub type Value = Text where not it.has('"')

// Where an attribute goes: in place of the bytes `start..end`, which may be none, and after
// `separator`. `value` is what it had, if it was there.
data Slot { start: Size, end: Size, separator: [u8] = [], value: [u8]? = none }

// Whether `start..end` holds nothing but one attribute of this name.
spec fn holds_only(tag: [u8], start: Size, end: Size, attribute: Attribute) -> Bool {
  if start >= tag.size { return false }
  (found, next) = scan.attribute(tag, start)
  end <= next and tag[start..found.name_end].equals_no_case_ascii(attribute.name)
}

// Returns `tag` with `attribute` set to `value`. `tag` is one whole start tag, from < to >.
pub fn with_attribute(tag: [u8], attribute: Attribute, value: Value) -> List<u8> {
  // Every byte outside the attribute's slot is kept.
  spec kept = slot_for(tag, attribute)
  claim result.size >= kept.start + tag.size - kept.end
  claim result[..kept.start] == tag[..kept.start]
  claim result[result.size - (tag.size - kept.end)..] == tag[kept.end..]

  slot = slot_for(tag, attribute)
  if slot.value == value.bytes { return copy tag }
  concat([tag[..slot.start], slot.separator, "{attribute.name}=\"{value}\"", tag[slot.end..]])
}

fn slot_for(tag: [u8], attribute: Attribute) -> Slot {
  // A slot is empty, or holds the same attribute's old text.
  claim result.start <= result.end <= tag.size
  claim result.start == result.end or holds_only(tag, result.start, result.end, attribute)

  var found = List<scan.Attribute>()
  shape = scan.tag(tag, 1, edit found) else panic("the caller passes a whole tag")
  has_typo = not found.all(each => is_well_formed(tag, each))

  // After a stray quote, a bare word is likely to be her text, as in alt='Ann's height chart'. That
  // stays, and a browser reads the new attribute because it comes first.
  if found.first_where(each => is_named(tag, each.name_start, attribute)) is some(had)
      and not (has_typo and end_of(tag, had.name_start) == had.name_end) {
    return Slot {
      start: had.name_start,
      end: end_of(tag, had.name_start),
      value: value_of(tag, had),
    }
  }

  // After a typo such as a stray quote, the end of the last attribute may be in the middle of her
  // text. The place after the tag's name is always safe.
  if found.last() is some(last) and not has_typo {
    at = end_of(tag, last.name_start)
    return Slot { start: at, end: at, separator: separator_before(tag, last) }
  }

  Slot { start: shape.name_end, end: shape.name_end, separator: " " }
}

fn is_named(tag: [u8], start: Size, attribute: Attribute) -> Bool {
  (found, _) = scan.attribute(tag, start)
  tag[start..found.name_end].equals_no_case_ascii(attribute.name)
}

fn name_of(tag: [u8], attribute: scan.Attribute) -> [u8] {
  tag[attribute.name_start..attribute.name_end]
}

fn value_of(tag: [u8], attribute: scan.Attribute) -> [u8] {
  tag[attribute.value_start..attribute.value_end]
}

// This is past any closing quote, and before the space that follows.
fn end_of(tag: [u8], start: Size) -> Size {
  (attribute, next) = scan.attribute(tag, start)
  var end = next
  while end > attribute.name_end and is_html_space(tag[end - 1]) { end -= 1 }
  end
}

fn is_html_space(byte: u8) -> Bool { byte is ' ' | '\t' | '\n' | '\r' | 0x0c }

fn is_well_formed(tag: [u8], attribute: scan.Attribute) -> Bool {
  // Whatever was put after a bare `alt=` would become its value.
  awaits_value =
    value_of(tag, attribute).is_empty() and tag[end_of(tag, attribute.name_start) - 1] == '='
  not awaits_value and not name_of(tag, attribute).any(byte => byte is '"' | '\'' | '<' | '=')
}

// If the attribute begins a line, the next one gets a line of its own with the same indent.
fn separator_before(tag: [u8], attribute: scan.Attribute) -> [u8] {
  var start = attribute.name_start
  while start > 0 and is_html_space(tag[start - 1]) { start -= 1 }
  space = tag[start..attribute.name_start]
  if space.has('\n') { space } else { " ".bytes }
}
