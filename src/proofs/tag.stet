// Shows how a browser reads a tag's slot, before and after it's filled or emptied.
part of tag

// Whether `attribute` is at `position`, and there's only space between `from` and its name.
spec fn is_cut_point(
  tag: [u8],
  starts: [Size],
  attribute: Attribute,
  position: Size,
  from: Size,
) -> Bool {
  are_all_starts(tag, starts)
    and position < starts.size
    and from <= starts[position]
    and reading.attribute_at(tag, starts[position]).name == attribute.name.bytes
    and every at in from..starts[position] { reading.is_space(tag[at]) }
}

proof fn slot_is_filled(
  tag: [u8],
  starts: [Size],
  attribute: Attribute,
  slot: Slot,
  value: [u8],
  changed: [u8],
) {
  spec name = attribute.name.bytes
  spec text = name + "=\"" + value + "\""

  require are_all_starts(tag, starts), is_slot(tag, starts, attribute, slot), not value.has('"')
  require changed == tag[..slot.start] + slot.separator + text + tag[slot.end..]

  claim reading.is_image_tag(changed)
  claim value_in(changed, attribute) == value
  claim every other: Attribute {
    other == attribute or value_in(changed, other) == value_in(tag, other)
  }

  claim unrelated(changed) == unrelated(tag)
  claim if slot.start < slot.end {
    reading.attributes(changed).size == reading.attributes(tag).size
  }

  earlier = starts[..slot.position]
  before = reading.attributes_at(tag, earlier)
  after = reading.read_from(tag, slot.end)
  added = [reading.Attribute { name, value, text }]
  removed = if slot.start == slot.end { [] } else { [reading.attribute_at(tag, slot.start)] }
  reading.split(tag, earlier)
  if slot.start != slot.end { prove tag[slot.start].lower_ascii() == name[0] }

  prove reading.attributes(tag) == before + removed + after.attributes and after.rest == ">"
  reading.splice(tag, earlier, slot.start, slot.end, slot.separator, name, value, changed)
  prove changed[..tag_name_end] == tag[..tag_name_end]
  prove every each in before { each.name != name }
  swap_keeps_unrelated(before, added, after.attributes)
  swap_keeps_unrelated(before, removed, after.attributes)
  swap_is_read(before, added, after.attributes, name)
  prove every other: Attribute {
    other == attribute or value_in(changed, other) == value_in(tag, other)
  } by {
    prove other == attribute or other.name.bytes != name
    swap_is_read(before, added, after.attributes, other.name)
    swap_is_read(before, removed, after.attributes, other.name)
  }
}

proof fn cut_is_read(
  tag: [u8],
  starts: [Size],
  attribute: Attribute,
  position: Size,
  from: Size,
  changed: [u8],
) {
  require is_cut_point(tag, starts, attribute, position, from)

  spec earlier = starts[..position]
  spec end = reading.span_at(tag, starts[position]).end

  require changed == tag[..from] + tag[end..]
  require if earlier.last() is some(last) {
    last < changed.size and reading.span_at(changed, last) == reading.span_at(tag, last)
  } else {
    changed.get(tag_name_end) is some(byte)
      and (byte == '>' or reading.continues(:separators, byte))
  }

  claim is_retouched(tag, changed)
  claim every other: Attribute {
    other == attribute or value_in(changed, other) == value_in(tag, other)
  }

  before = reading.attributes_at(tag, earlier)
  after = reading.read_from(tag, end)
  removed = [reading.attribute_at(tag, starts[position])]
  reading.split(tag, earlier)
  prove reading.attributes(tag) == before + removed + after.attributes and after.rest == ">"
  prove end < tag.size
  prove tag[tag_name_end - 1].lower_ascii() == 'g'
  if earlier.last() is some(last) { reading.ends_before_space(tag, last) }
  prove reading.stop(tag, earlier) <= from
  reading.cut(tag, earlier, from, end, changed)
  prove changed[..tag_name_end] == tag[..tag_name_end]
  prove reading.is_image_tag(changed)
  swap_keeps_unrelated(before, removed, after.attributes)
  prove every other: Attribute {
    other == attribute or value_in(changed, other) == value_in(tag, other)
  } by {
    prove other == attribute or other.name.bytes != attribute.name.bytes
    reading.first_value_of_joined(before, after.attributes, other.name)
    swap_is_read(before, removed, after.attributes, other.name)
  }
}

proof fn swap_is_read(
  before: [reading.Attribute],
  middle: [reading.Attribute],
  after: [reading.Attribute],
  name: [u8],
) {
  claim reading.first_value(before + middle + after, name)
    == (reading.first_value(before, name)
      else reading.first_value(middle, name)
      else reading.first_value(after, name))
  claim if every each in before { each.name != name } { reading.first_value(before, name) is none }
}

proof fn swap_keeps_unrelated(
  before: [reading.Attribute],
  middle: [reading.Attribute],
  after: [reading.Attribute],
) {
  require middle.size <= 1, every each in middle { not is_unrelated(each.name) }
  claim (before + middle + after).filter(each => is_unrelated(each.name))
    == (before + after).filter(each => is_unrelated(each.name))
}
