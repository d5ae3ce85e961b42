// Shows how a tag reads once an attribute has been spliced into it, or cut out of it.
part of reading

// Where the last of the attributes that begin at `starts` ends.
pub spec fn stop(tag: [u8], starts: [Size]) -> Int {
  claim 0 <= result and (result <= tag.size or result == tag_name_end)

  last = starts.last() else return tag_name_end
  if last < tag.size { span_at(tag, last).end } else { tag.size }
}

// Whether the tag's first attributes begin at `starts`.
pub spec fn are_starts(tag: [u8], starts: [Size]) -> Bool {
  tag.size > tag_name_end and every index, start in starts {
    start < tag.size
      and tag[start] != '>'
      and start == run_end(tag, stop(tag, starts[..index]), :separators)
  }
}

pub spec fn attributes_at(tag: [u8], starts: [Size]) -> [Attribute] {
  claim result.size == starts.size
  claim every index, start in starts {
    if start < tag.size { result[index] == attribute_at(tag, start) }
  }

  last = starts.last() else return []
  attributes_at(tag, starts[..starts.size - 1]) + [
    if last < tag.size {
      attribute_at(tag, last)
    } else {
      Attribute { name: [], value: [], text: [] }
    },
  ]
}

// Whatever was put after a bare `alt=` would become its value.
pub spec fn awaits_value(tag: [u8], start: Int) -> Bool {
  require 0 <= start < tag.size

  span = span_at(tag, start)
  span.name_end < span.value_start == span.end
}

// A tag reads as its first attributes, and then whatever follows them.
pub proof fn split(tag: [u8], starts: [Size]) {
  require are_starts(tag, starts)
  decreases starts.size

  spec later = read_from(tag, stop(tag, starts))
  claim attributes(tag) == attributes_at(tag, starts) + later.attributes
  claim read_from(tag, tag_name_end).rest == later.rest

  if starts.size > 0 {
    earlier = starts[..starts.size - 1]
    split(tag, earlier)
  }
}

proof fn run_moves(a: [u8], from: Int, b: [u8], to: Int, run: Run) {
  require 0 <= from <= a.size, 0 <= to <= b.size, a[from..] == b[to..]
  decreases a.size - from
  claim run_end(a, from, run) - from == run_end(b, to, run) - to

  if from < a.size { run_moves(a, from + 1, b, to + 1, run) }
}

// Whether the bytes of `a` from `from` on are those at the end of `b`, `shift` further on.
spec fn is_moved(a: [u8], from: Int, b: [u8], shift: Int) -> Bool {
  0 <= from <= a.size
    and 0 <= from + shift
    and b.size == a.size + shift
    and every at in from..a.size { a[at] == b[at + shift] }
}

proof fn span_moves(a: [u8], start: Int, b: [u8], shift: Int) {
  require is_moved(a, start, b, shift), start < a.size

  spec span = span_at(a, start)
  claim span_at(b, start + shift) == Span {
    name_end: span.name_end + shift,
    value_start: span.value_start + shift,
    value_end: span.value_end + shift,
    end: span.end + shift,
  }

  name_end = run_end(a, start + 1, :name)
  run_moves(a, start + 1, b, start + 1 + shift, :name)
  equals = run_end(a, name_end, :spaces)
  run_moves(a, name_end, b, name_end + shift, :spaces)
  if equals < a.size {
    first = run_end(a, equals + 1, :spaces)
    run_moves(a, equals + 1, b, equals + 1 + shift, :spaces)
    if first < a.size { run_moves(a, first, b, first + shift, :unquoted) }
  }
}

// What follows a splice reads as it did.
proof fn reading_moves(a: [u8], from: Int, b: [u8], shift: Int) {
  require is_moved(a, from, b, shift)
  decreases a.size - from
  claim read_from(b, from + shift) == read_from(a, from)

  run_moves(a, from, b, from + shift, :separators)
  start = run_end(a, from, :separators)
  if start < a.size and a[start] != '>' {
    span_moves(a, start, b, shift)
    span = span_at(a, start)
    reading_moves(a, span.end, b, shift)
  }
}

spec fn start_alike(a: [u8], b: [u8], size: Int) -> Bool {
  0 <= size < a.size and size < b.size and every at in 0..size { a[at] == b[at] }
}

// Whether what `b` has at `end` ends an attribute if what `a` has there does.
spec fn ends_alike(a: [u8], b: [u8], end: Int) -> Bool {
  start_alike(a, b, end)
    and (continues(:name, a[end]) or not continues(:name, b[end]))
    and (continues(:unquoted, a[end]) or not continues(:unquoted, b[end]))
    and (a.get(run_end(a, end, :spaces)) == '=' or b.get(run_end(b, end, :spaces)) != '=')
}

proof fn attribute_stays(a: [u8], b: [u8], start: Int) {
  require 0 <= start < a.size, not awaits_value(a, start), ends_alike(a, b, span_at(a, start).end)
  claim span_at(b, start) == span_at(a, start)
  claim attribute_at(b, start) == attribute_at(a, start)
}

// Only a tag's last attribute can await a value.
proof fn awaits_at_end(tag: [u8], start: Int) {
  require 0 <= start < tag.size

  spec next = run_end(tag, span_at(tag, start).end, :separators)
  claim if awaits_value(tag, start) { next == tag.size or tag[next] == '>' }
}

// What comes before a splice reads as it did.
proof fn starts_stay(a: [u8], b: [u8], starts: [Size]) {
  require are_starts(a, starts), start_alike(a, b, stop(a, starts))
  require if starts.last() is some(last) { span_at(b, last) == span_at(a, last) }
  decreases starts.size
  claim are_starts(b, starts) and stop(b, starts) == stop(a, starts)
  claim attributes_at(b, starts) == attributes_at(a, starts)

  if starts.last() is some(last) {
    earlier = starts[..starts.size - 1]
    if earlier.last() is some(previous) { attribute_stays(a, b, previous) }

    starts_stay(a, b, earlier)
  }
}

pub spec fn is_plain_name(name: [u8]) -> Bool {
  name.size > 0 and every byte in name { byte is 'a'..='z' }
}

proof fn quoted_reads_back(tag: [u8], start: Int, name: [u8], value: [u8]) {
  spec text = name + "=\"" + value + "\""

  require is_plain_name(name), not value.has('"')
  require 0 <= start, start + text.size <= tag.size, tag[start..start + text.size] == text

  claim span_at(tag, start).end == start + text.size
  claim attribute_at(tag, start) == Attribute { name, value, text }
}

// Whether an attribute can go at `at`, after `separator` and the attributes that begin at `starts`.
// That's straight after them, or else where the next one begins.
pub spec fn has_room(tag: [u8], starts: [Size], at: Int, separator: [u8]) -> Bool {
  are_starts(tag, starts)
    and 0 <= at < tag.size
    and (every byte in separator { is_space(byte) })
    and if separator.is_empty() {
      at == run_end(tag, stop(tag, starts), :separators) and continues(:name, tag[at])
    } else {
      at == stop(tag, starts)
        and (starts.is_empty() or not awaits_value(tag, starts[starts.size - 1]))
    }
}

// With `name="value"` in place of `from..to`, the attributes on both sides read as they did.
pub proof fn splice(
  tag: [u8],
  starts: [Size],
  from: Int,
  to: Int,
  separator: [u8],
  name: [u8],
  value: [u8],
  changed: [u8],
) {
  spec text = name + "=\"" + value + "\""

  require has_room(tag, starts, from, separator), from <= to <= tag.size
  require is_plain_name(name), not value.has('"')
  require changed == tag[..from] + separator + text + tag[to..]

  claim attributes(changed)
    == attributes_at(tag, starts)
      + [Attribute { name, value, text }]
      + read_from(tag, to).attributes
  claim read_from(changed, tag_name_end).rest == read_from(tag, to).rest

  end = stop(tag, starts)
  start = from + separator.size
  prove run_end(changed, end, :separators) == start

  // So the new text can't become the value of the attribute before it.
  if starts.last() is some(last) {
    awaits_at_end(tag, last)
    attribute_stays(tag, changed, last)
  }

  starts_stay(tag, changed, starts)
  split(changed, starts)
  quoted_reads_back(changed, start, name, value)
  reading_moves(tag, to, changed, start + text.size - to)
}

// Without `from..to`, the attributes on both sides read as they did, if the last one before it
// still ends where it did.
pub proof fn cut(tag: [u8], starts: [Size], from: Int, to: Int, changed: [u8]) {
  require are_starts(tag, starts), stop(tag, starts) <= from <= to < tag.size
  require from <= run_end(tag, stop(tag, starts), :separators)
  require changed == tag[..from] + tag[to..]
  require if starts.last() is some(last) { span_at(changed, last) == span_at(tag, last) }

  claim attributes(changed) == attributes_at(tag, starts) + read_from(tag, to).attributes
  claim read_from(changed, tag_name_end).rest == read_from(tag, to).rest

  end = stop(tag, starts)
  starts_stay(tag, changed, starts)
  split(changed, starts)
  prove every at in end..from { continues(:separators, changed[at]) }
  reading_moves(tag, to, changed, from - to)
}

// An attribute ends before any space that follows it.
pub proof fn ends_before_space(tag: [u8], start: Int) {
  require 0 <= start < tag.size, not is_space(tag[start])

  spec end = span_at(tag, start).end
  claim end == tag.size or not is_space(tag[end - 1])
}

pub proof fn first_value_of_joined(a: [Attribute], b: [Attribute], name: [u8]) {
  decreases a.size
  claim first_value(a + b, name) == (first_value(a, name) else first_value(b, name))
  claim if every each in a { each.name != name } { first_value(a, name) is none }

  if a.size > 0 { first_value_of_joined(a[1..], b, name) }
}
