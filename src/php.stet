// Tells where a page has PHP, the only code that's recognized. It goes by the bytes alone, since
// PHP runs before a browser sees any tags or comments.

// Whether `text` ends after a `<?php` or a `<?=`, with no `?>` since. `starts_in_code` is the
// answer for whatever comes before it.
pub fn ends_in_code(text: [u8], starts_in_code: Bool = false) -> Bool {
  for at in reverse 0..text.size {
    if text[at] is not '<' | '?' { continue }
    mark = text[at..].first_items(5)
    if mark.starts_with("?>") { return false }
    if mark.starts_with("<?=") or mark.equals_no_case_ascii("<?php") { return true }
  }

  starts_in_code
}
