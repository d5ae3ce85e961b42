// Guesses where a tag isn't what a browser takes it for, so that an edit keeps out of her text. A
// browser doesn't know PHP, so a quote or a > in her code has the same effect as a typo.
import ./attributes { Attribute, are_all_starts, is_html_space, is_unrelated, name_at, parts_at }
import ./php
import ./reading

// Whether a tag whose attributes begin at `starts` has no typo, and every value in quotes. Her own
// attributes may hold anything.
pub spec fn is_tidy(tag: [u8], starts: [Size]) -> Bool {
  every start in starts { start < tag.size and is_tidy_at(tag, start) }
}

spec fn is_tidy_at(tag: [u8], start: Int) -> Bool {
  opaque

  require 0 <= start < tag.size

  span = reading.span_at(tag, start)
  found = reading.attribute_at(tag, start)
  is_quoted = span.value_end < span.end
  is_lone_name = span.name_end == span.end and start > 0 and reading.is_space(tag[start - 1])
  (is_quoted or is_lone_name)
    and (every byte in tag[start..span.name_end] { byte is not '"' | '\'' | '<' | '=' })
    and (is_unrelated(found.name) or not shows_missing_quote(found.value))
}

// Whether a value holds the end of its tag, or ends with the next attribute's name and =. Only a
// media query, in its parentheses, and a drawing have a > of their own.
spec fn shows_missing_quote(value: [u8]) -> Bool {
  opaque

  any at, byte in value {
    is_tag_end = byte == '>'
      and value[..at].count(each => each == '(') <= value[..at].count(each => each == ')')
      and not value.contains("image/svg")
    is_before_name = reading.is_space(byte)
      and value[value.size - 1] == '='
      and every inner in at + 1..value.size - 1 { value[inner] is 'a'..='z' | 'A'..='Z' | '-' }
    is_tag_end or is_before_name
  }
}

// Whether the end of the tag's last attribute may be in the middle of her text or her code.
pub fn may_end_early(tag: [u8], starts: [Size]) -> Bool {
  claim if not result and starts.last() is some(last) { not reading.awaits_value(tag, last) }

  last = starts.last() else return false
  has_typo(tag, starts) or php.ends_in_code(tag[..parts_at(tag, last).end])
}

// Whether one of the program's attributes may really be her text, or hold some of it.
pub fn may_be_text(tag: [u8], starts: [Size], position: Size) -> Bool {
  proved require are_all_starts(tag, starts), position < starts.size

  spec found = reading.attribute_at(tag, starts[position])
  claim if is_tidy(tag, starts) and not is_unrelated(found.name) and not found.value.is_empty() {
    not result
  }

  // A missing quote nearly always leaves a stray one further on, so beside a typo a hint is enough.
  start = starts[position]
  has_lost_its_end = if has_typo(tag, starts) {
    may_have_run_on(tag, start)
  } else {
    has_run_on(tag, start)
  }

  has_lost_its_end or may_be_spilled(tag, starts, position)
}

fn has_typo(tag: [u8], starts: [Size]) -> Bool {
  not starts.all(start => is_well_formed(tag, start))
}

fn is_well_formed(tag: [u8], start: Size) -> Bool {
  claim if result { not reading.awaits_value(tag, start) }
  claim if is_tidy_at(tag, start) { result }

  // Whatever was put after a bare `alt=` would become its value.
  parts = parts_at(tag, start)
  awaits_value = parts.name_end < parts.value_start and parts.value_start == parts.end
  has_stray_quote = (parts.is_bare() and is_quote(tag[start - 1]))
    or (not parts.is_quoted() and is_quote(tag[parts.end - 1]))

  not awaits_value
    and not has_stray_quote
    and not tag[start..parts.name_end].any(byte => is_quote(byte) or byte is '<' | '=')
}

// Whether there's a hint that a value has taken in what follows it, as in `width= alt=Dawn`, or in
// `width="400>`, which goes on to the next quote in the page.
fn may_have_run_on(tag: [u8], start: Size) -> Bool {
  parts = parts_at(tag, start)
  value = tag[parts.value_start..parts.value_end]
  if not parts.is_quoted() { return value.has('=') or value.has('<') }
  value.trim_end().ends_with("=") or has_tag_end(value) or php.ends_in_code(value)
}

// Whether the value alone shows that it has run on. In quotes that takes more than a hint, since an
// address may end in =, and a drawing's may hold markup.
fn has_run_on(tag: [u8], start: Size) -> Bool {
  parts = parts_at(tag, start)
  if not parts.is_quoted() { return may_have_run_on(tag, start) }

  value = tag[parts.value_start..parts.value_end]
  ends_in_name(value) or (has_tag_end(value) and not value.contains("image/svg"))
}

// A media query has its > in parentheses.
fn has_tag_end(value: [u8]) -> Bool {
  claim if result and not value.contains("image/svg") { shows_missing_quote(value) }

  var depth = 0
  for byte in value {
    if byte == '>' and depth <= 0 { return true }
    if byte == '(' { depth += 1 }
    if byte == ')' { depth -= 1 }
  }

  false
}

// Whether `value` ends the way `400 alt=` does.
fn ends_in_name(value: [u8]) -> Bool {
  claim if result { shows_missing_quote(value) }

  rest = value.strip_suffix("=") else return false
  before = rest.find_last_where(byte => not byte.is_letter() and byte != '-') else return false
  is_html_space(rest[before])
}

// Whether what a browser takes for an attribute may be part of some text before it, as `width` is
// in `alt='Ann's width chart'` and in `alt=Full width view`.
fn may_be_spilled(tag: [u8], starts: [Size], position: Size) -> Bool {
  if has_typo(tag, starts[..position]) { return true }
  if parts_at(tag, starts[position]).is_quoted() { return false }

  text_at = starts[..position].find_where(start => may_hold_words(tag, start)) else return false
  starts[text_at..].any(start => not is_well_formed(tag, start) or is_loose_word(tag, start))
}

// `src` and the program's own attributes only hold words if they've run on, as in
// `height="300 alt="Width of the bay"`. A hint of that is enough, since the caller goes on to look
// for a typo or a loose word.
fn may_hold_words(tag: [u8], start: Size) -> Bool {
  is_technical =
    name_at(tag, start) == "src" or Attribute.from_name(name_at(tag, start)) is not none
  if is_technical { may_have_run_on(tag, start) } else { not parts_at(tag, start).is_bare() }
}

// Whether this is a bare name, other than those that an image tag may really have.
fn is_loose_word(tag: [u8], start: Size) -> Bool {
  name = name_at(tag, start)
  parts_at(tag, start).is_bare()
    and not name.starts_with("data-")
    and name is not "alt" | "crossorigin" | "hidden" | "ismap"
}

fn is_quote(byte: u8) -> Bool { byte is '"' | '\'' }
