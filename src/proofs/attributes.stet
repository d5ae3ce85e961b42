// Shows that the scanner finds the attribute that a browser reads.
part of attributes

// Whether this is a whole image tag whose attributes begin at `starts`.
pub spec fn are_all_starts(tag: [u8], starts: [Size]) -> Bool {
  reading.is_image_tag(tag)
    and reading.are_starts(tag, starts)
    and reading.attributes(tag) == reading.attributes_at(tag, starts)
    and reading.stop(tag, starts) < tag.size
}

proof fn first_is_read(tag: [u8], starts: [Size], attribute: Attribute, position: Int) {
  require are_all_starts(tag, starts), 0 <= position <= starts.size

  spec list = reading.attributes(tag)

  require every each in list[..position] { each.name != attribute.name.bytes }
  require position == starts.size or list[position].name == attribute.name.bytes

  claim value_in(tag, attribute) == list.get(position)?.value

  reading.first_value_of_joined(list[..position], list[position..], attribute.name)
}
