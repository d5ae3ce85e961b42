// Sets or removes an attribute in an image tag as it was written, and leaves its other bytes alone.
part proofs/tag

import ./attributes {
  Attribute, are_all_starts, attribute_starts, ends_tag_name, is_unrelated, old_value, parts_at,
  position_of, start_of_space, unrelated, value_in,
}
import ./reading { tag_name_end }
import ./typos

// A value goes between double quotes as it is, so whoever makes one has to escape it.
pub type Value = Text where not it.has('"')

// Where an attribute goes: in place of the bytes `start..end`, which may be none, and after
// `separator` and `position` other attributes.
data Slot { position: Size, start: Size, end: Size, separator: [u8] = [] }

// Returns `tag` with `attribute` set to `value`. It panics unless `tag` is one whole image tag.
pub fn with_attribute(tag: [u8], attribute: Attribute, value: Value) -> List<u8> {
  claim reading.is_image_tag(tag) and reading.is_image_tag(result)

  // A browser reads the new value, and every other attribute as it did before.
  claim value_in(result, attribute) == value.bytes
  claim every other: Attribute {
    other == attribute or value_in(result, other) == value_in(tag, other)
  }

  claim unrelated(result) == unrelated(tag)

  // The slot gets the attribute and nothing else, and every byte outside it is kept.
  spec kept = slot_for(tag, attribute_starts(tag), attribute)
  spec text = attribute.name.bytes + "=\"" + value.bytes + "\""
  claim result == tag or result == tag[..kept.start] + kept.separator + text + tag[kept.end..]

  // A value that's already right keeps its spelling.
  claim if value_in(tag, attribute) == value.bytes { result == tag }

  // In a tidy tag, an old value is never left behind the new one.
  claim if typos.is_tidy(tag, attribute_starts(tag))
      and not (value_in(tag, attribute) else []).is_empty() {
    reading.attributes(result).size == reading.attributes(tag).size
  }

  starts = attribute_starts(tag)
  if old_value(tag, starts, attribute) == value.bytes { return copy tag }
  slot = slot_for(tag, starts, attribute)
  changed =
    concat([tag[..slot.start], slot.separator, "{attribute.name}=\"{value}\"", tag[slot.end..]])
  proof slot_is_filled(tag, starts, attribute, slot, value, changed)
  changed
}

// Whether both are whole image tags, which have the same unrelated attributes.
pub spec fn is_retouched(before: [u8], after: [u8]) -> Bool {
  reading.is_image_tag(before)
    and reading.is_image_tag(after)
    and unrelated(after) == unrelated(before)
}

pub data Setting { attribute: Attribute, value: Value }

// Returns `tag` with all of `settings`. New attributes are added in that order.
pub fn with_settings(tag: [u8], settings: [Setting]) -> List<u8> {
  proved require settings.size > 0
  proved require every at, setting in settings {
    every earlier in settings[..at] { earlier.attribute != setting.attribute }
  }

  claim is_retouched(tag, result)
  claim every setting in settings { value_in(result, setting.attribute) == setting.value.bytes }
  claim every other: Attribute {
    settings.any(setting => setting.attribute == other)
      or value_in(result, other) == value_in(tag, other)
  }

  var written = copy tag
  for done, setting in settings {
    invariant if done == 0 { written == tag } else { is_retouched(tag, written) }

    written = with_attribute(written, setting.attribute, setting.value)
  }

  written
}

// Returns `tag` without its `srcset` and `sizes`, apart from any that can't safely go.
pub fn without_ladder(tag: [u8]) -> List<u8> {
  proved require reading.is_image_tag(tag)
  claim is_retouched(tag, result)
  claim every other: Attribute {
    other is :srcset | :sizes or value_in(result, other) == value_in(tag, other)
  }

  // Removing one may uncover a repeat of it, or take away the typo that kept the other.
  var written = copy tag
  loop {
    written = without(written, :srcset) else without(written, :sizes) else return written
  }
}

// Returns `tag` without the first `attribute`. It's none if there isn't one, if it may be her text,
// or if the attributes on each side of it would run together even across its space.
fn without(tag: [u8], attribute: Attribute) -> List<u8>? {
  // Only that attribute's text goes, and perhaps the space before it.
  claim if result is some(shorter) {
    any start in attribute_starts(tag) { is_cut(tag, start, attribute, shorter) }
  }

  // A browser reads every other attribute as it did before.
  claim if result is some(shorter) {
    is_retouched(tag, shorter) and every other: Attribute {
      other == attribute or value_in(shorter, other) == value_in(tag, other)
    }
  }

  starts = attribute_starts(tag)
  position = try position_of(tag, starts, attribute)
  if typos.may_be_text(tag, starts, position) { return none }

  start = starts[position]
  for from in [start_of_space(tag, start), start] {
    shorter = concat([tag[..from], tag[parts_at(tag, start).end..]])
    if ends_as_before(tag, shorter, starts[..position].last()) {
      proof cut_is_read(tag, starts, attribute, position, from, shorter)
      prove is_cut(tag, start, attribute, shorter)
      return shorter
    }
  }

  none
}

// Whether `shorter` is `tag` without the `attribute` that begins at `start`, and some space before.
spec fn is_cut(tag: [u8], start: Size, attribute: Attribute, shorter: [u8]) -> Bool {
  start < tag.size
    and reading.attribute_at(tag, start).name == attribute.name.bytes
    and any from in 0..=start {
      (every at in from..start { reading.is_space(tag[at]) })
        and shorter == tag[..from] + tag[reading.span_at(tag, start).end..]
    }
}

// Whether the attribute at `previous`, or else the tag's name, takes in nothing that now follows
// it, as `src=a.jpg` would a slash.
fn ends_as_before(tag: [u8], shorter: [u8], previous: Size?) -> Bool {
  start = previous else return ends_tag_name(shorter[tag_name_end])
  parts_at(shorter, start) == parts_at(tag, start)
}

// Whether `slot` is just the text of the first attribute of this name.
spec fn replaces(tag: [u8], starts: [Size], attribute: Attribute, slot: Slot) -> Bool {
  slot.position < starts.size
    and slot.start == starts[slot.position]
    and slot.start < tag.size
    and slot.end == reading.span_at(tag, slot.start).end
    and slot.separator.is_empty()
    and reading.attribute_at(tag, slot.start).name == attribute.name.bytes
}

// Whether `slot` is empty, and is straight after `<img` or the tag's last attribute.
spec fn inserts(tag: [u8], starts: [Size], slot: Slot) -> Bool {
  (slot.position == 0 or slot.position == starts.size)
    and slot.start == slot.end
    and not slot.separator.is_empty()
    and reading.has_room(tag, starts[..slot.position], slot.start, slot.separator)
}

spec fn is_slot(tag: [u8], starts: [Size], attribute: Attribute, slot: Slot) -> Bool {
  (replaces(tag, starts, attribute, slot) or inserts(tag, starts, slot))
    and every start in starts[..slot.position] {
      start < tag.size and reading.attribute_at(tag, start).name != attribute.name.bytes
    }
}

fn slot_for(tag: [u8], starts: [Size], attribute: Attribute) -> Slot {
  proved require are_all_starts(tag, starts)
  claim is_slot(tag, starts, attribute, result)
  claim if typos.is_tidy(tag, starts) and not (value_in(tag, attribute) else []).is_empty() {
    result.start < result.end
  }

  // The place after the tag's name is always safe. A browser reads what's there first, so an old
  // attribute that may be her text can stay.
  first = Slot { position: 0, start: tag_name_end, end: tag_name_end, separator: " " }
  if position_of(tag, starts, attribute) is some(position) {
    if typos.may_be_text(tag, starts, position) { return first }
    start = starts[position]
    return Slot { position, start, end: parts_at(tag, start).end }
  }

  last = starts.last() else return first
  if typos.may_end_early(tag, starts) { return first }
  at = parts_at(tag, last).end
  Slot { position: starts.size, start: at, end: at, separator: separator_before(tag, last) }
}

// If the attribute begins a line, the next one gets a line of its own with the same indent.
fn separator_before(tag: [u8], name_start: Size) -> [u8] {
  claim not result.is_empty() and every byte in result { reading.is_space(byte) }

  space = tag[start_of_space(tag, name_start)..name_start]
  if space.has('\n') { space } else { " ".bytes }
}
