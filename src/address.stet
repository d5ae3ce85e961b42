// Converts between the addresses in a page and the paths in the file list.

// What a page's relative addresses start from: the names that lead to a folder from the site's top,
// or another site, if the page's <base> says so.
pub type Base = folder(List<Text>) | elsewhere

// Where an address leads. `outside` is above the site's top folder.
pub type Target = local(Address) | elsewhere | outside

pub type Address {
  pub readonly path: Text,
  from: List<Text>?,  // none if the address begins with a slash
  suffix: Text,       // a query or a fragment, such as ?v=2
}

// A browser drops spaces and control characters from both ends of an address.
const padding = ascii_set_where(c => c <= ' ')
const ends_path = ascii_set("?#")
const in_scheme = ascii_set_where(c => c is 'a'..='z' | 'A'..='Z' | '0'..='9' | '+' | '-' | '.')

const spaces = ascii_set(" \t\n\r\u{c}")
const between_candidates = ascii_set(" \t\n\r\u{c},")

// Spaces and commas are left out, since they separate the parts of a `srcset`.
const safe_in_suffix =
  ascii_set_where(c => { c.is_letter() or c.is_digit() or "-._~%?#=&+/:;@".has(c) })

pub fn Base.of_page(path: Str) -> Base { :folder(folder_of(path)) }

// Returns the base that `<base href>` gives a page.
pub fn Base.moved_to(self, href: Str) -> Base {
  :local(address) = @locate(href) else return :elsewhere
  :folder(folder_of(address.path))
}

pub fn Base.locate(self, written: Str) -> Target {
  :folder(folder) = self else return :elsewhere
  text = without_padding(written)
  path_end = text.find_in(ends_path) else text.size
  path = text[..path_end].replace("\\", "/")
  if path.starts_with("//") or has_scheme(path) { return :elsewhere }

  from: List<Text>? = if path.starts_with("/") { none } else { copy folder }
  var names: List<Text> = copy (from else [])
  var is_folder = false
  for step in path.split('/') {
    // A stray % stands for itself.
    name = step.percent_decode() else copy step
    is_folder = name is "" | "." | ".."
    if name == ".." and names.pop() is none { return :outside }
    if not is_folder { names.push(name) }
  }

  if is_folder { names.push("") }
  :local(Address { path: names.join("/"), from, suffix: text[path_end..] })
}

// Returns an address for the file at `path` that's written the way this one is, and that can go in
// a `srcset` as it is.
pub fn Address.written_for(self, path: Str) -> Text {
  names = path.split('/').list()
  var start = "/", shared = 0
  if @from is some(folder) {
    while shared < min(folder.size, names.size - 1) and folder[shared] == names[shared] {
      shared += 1
    }

    start = "../".repeat(folder.size - shared)
  }

  rest = names[shared..].map(name => name.percent_encode()).join("/")
  suffix = @suffix.percent_encode(safe_in_suffix).replace("&", "&amp;")
  "{start}{rest}{suffix}"
}

// Whether an address holds its picture itself, as a placeholder's does.
pub fn is_data(written: Str) -> Bool {
  without_padding(written).first_bytes(5).equals_no_case_ascii("data:")
}

// Returns the addresses that a browser finds in a `srcset`. Only a space ends one, so it may have
// commas inside it. Its width or density follows, as far as a comma that's not in parentheses.
pub fn in_srcset(srcset: Str) -> List<Str> {
  var addresses = List<Str>(), at = srcset.skip(0, between_candidates)
  while at < srcset.size {
    end = at + srcset.bytes[at..].find_in_or_end(spaces)
    addresses.push(srcset[at..end].trim_end_chars(","))
    next = if srcset[end - 1] == ',' { end } else { end_of_descriptors(srcset, end) }
    at = srcset.skip(next, between_candidates)
  }

  addresses
}

fn end_of_descriptors(srcset: Str, from: Size) -> Size {
  var is_in_parentheses = false
  for at in from..srcset.size {
    if srcset[at] == ',' and not is_in_parentheses { return at }
    if srcset[at] is '(' | ')' { is_in_parentheses = srcset[at] == '(' }
  }

  srcset.size
}

fn without_padding(written: Str) -> Text {
  written.trim_chars(padding).replace("\n", "").replace("\t", "")
}

fn folder_of(path: Str) -> List<Text> {
  var names: List<Text> = path.split('/').map(name => copy name)
  _ = names.pop()
  names
}

fn has_scheme(text: Str) -> Bool {
  end = text.skip(0, in_scheme)
  end > 0 and text[0].is_letter() and text.get(end) == ':'
}
