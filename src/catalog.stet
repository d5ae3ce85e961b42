// The file list: which files the photographer has exported, and which picture each one shows.
import csv
import unicode
import ./sheet

// A width or a height. The limit is far beyond any picture or screen, and keeps the products that
// compare proportions exact.
pub type Pixels = Int where 1 <= it <= 1_000_000, "must be from 1 to 1,000,000"

pub type ByteCount = Int where it >= 1, "must be at least 1"

// What the versions of one picture have in common. Formats are kept apart, since a `srcset` has no
// way to say that a browser may be unable to show one of its files.
pub data Picture { name: PictureName, format: Text }

pub type PictureName = labeled(Text) | from_path(Text)

// One exported file. Its path starts at the site's top folder.
pub data Version { path: Text, width: Pixels, height: Pixels, bytes: ByteCount, picture: Picture }

pub type Catalog {
  by_path: Map<Text, Version> = Map(),
  by_picture: Map<Picture, List<Version>> = Map(),
}
  // The two indexes hold the same files, each under its own path and its own picture.
  claim every path, version in @by_path {
    version.path == path
      and @by_picture.get(version.picture) is some(versions)
      and versions.has(version)
  }
  claim every picture, versions in @by_picture {
    every version in versions {
      version.picture == picture and @by_path.get(version.path) == version
    }
  }

// Whether this is what the list says of the file at `version.path`.
pub spec fn Catalog.lists(self, version: Version) -> Bool { @by_path.get(version.path) == version }

pub fn Catalog.find(self, path: Str) -> read Version? {
  claim if result is some(version) { version.path == path and @lists(version) }
  claim every version: Version {
    if @lists(version) and version.path == path { result == version }
  }

  @by_path.get(path)
}

pub fn Catalog.versions_of(self, picture: Picture) -> [Version] {
  claim every version: Version {
    result.has(version) == (@lists(version) and version.picture == picture)
  }

  @by_picture.get(picture) else []
}

fn Catalog.add(edit self, version: Version) {
  proved require not @by_path.has(version.path)

  @by_picture.get_or_insert(version.picture, []).push(version)
  @by_path[version.path] = version
}

data Row { path: Text, width: Pixels, height: Pixels, bytes: ByteCount, picture: Text? }
Row is csv.Csv

pub fn parse(text: Str) -> Catalog { of_rows(sheet.rows<Row>(text, optional: ["picture"])) }

// Whether `version` has the numbers and the label that `row` gives it.
spec fn is_from(row: Row, version: Version) -> Bool {
  (version.width, version.height, version.bytes) == (row.width, row.height, row.bytes)
    and match version.picture.name {
      :labeled(label) => row.picture == label and is_visible(label)
      :from_path(_) => not (row.picture is some(label) and is_visible(label))
    }
}

fn of_rows(rows: [(Int, Row)]) -> Catalog {
  // There's one file for each row, in order, and no other.
  claim if succeeds {
    result.by_path.size == rows.size and every at, (_, row) in rows {
      version = result.by_path.entry_list()[at].value
      plain_path(row.path) == version.path and is_from(row, version)
    }
  }

  var catalog = Catalog {}
  for (line, row) in rows {
    path = plain_path(row.path)
      else fail sheet.Invalid { line, message: "the path must name a file inside the site" }
    if catalog.by_path.has(path) {
      fail sheet.Invalid { line, message: "{path} is listed twice" }
    }

    picture = picture_of(path, row)
    catalog.add(Version { path, width: row.width, height: row.height, bytes: row.bytes, picture })
  }

  catalog
}

// Spells a path one way, so that `./img/a.jpg`, `/img/a.jpg` and `img\a.jpg` are the same file.
fn plain_path(written: Str) -> Text? {
  slashed = written.replace("\\", "/")
  names = slashed.split('/').filter(name => name != "" and name != ".")
  if names.is_empty() or names.has("..") { return none }
  names.join("/")
}

fn picture_of(path: Str, row: Row) -> Picture {
  (stem, format) = match path.cut_last('.') {
    (before, some(extension)) if not extension.has('/') => (before, extension.lower_ascii())
    else => (path, "")
  }

  name: PictureName = if row.picture is some(label) and is_visible(label) {
    :labeled(label)
  } else {
    :from_path(without_size(stem, row.width, row.height))
  }

  Picture { name, format: if format == "jpeg" { "jpg" } else { format } }
}

// A cell that looks empty may hold a no-break space.
fn is_visible(label: Str) -> Bool {
  not unicode.trim_where(label, c => c.is_space() or unicode.is_default_ignorable(c)).is_empty()
}

// Only a number that is the file's own size counts as a size. Any other may be what tells two
// photographs apart, as in IMG_4021 and IMG_4022. Exports are often named for their long edge.
fn without_size(stem: Str, width: Pixels, height: Pixels) -> Str {
  if ends_in_camera_number(stem) { return stem }

  long_edge = max(width, height)
  sizes: List<Text> = [
    "{width}",
    "{width}w",
    "{width}px",
    "{long_edge}",
    "{long_edge}px",
    "{width}x{height}",
  ]

  for size in sizes {
    for separator in ["-", "_"] {
      name = stem.strip_suffix("{separator}{size}") else continue
      return name
    }
  }

  stem
}

// A camera names a file with three characters, an underscore and four digits. The three may be the
// owner's initials, and the usual ones are still recognized after a file has been renamed.
fn ends_in_camera_number(stem: Str) -> Bool {
  name = stem.cut_last('/').1 else stem
  ending = name.bytes.last_items(8)
  if ending.size < 8 or ending[3] is not '_' | '-' or ending[4..].parse_digits(10) is none {
    return false
  }

  prefix = ending[..3]
  if name.size > 8 { return prefix == "IMG" or prefix == "DSC" }
  has_initials = ending[3] == '_' and prefix.all(byte => byte is 'A'..='Z' | '_')
  has_initials or prefix.equals_no_case_ascii("img") or prefix.equals_no_case_ascii("dsc")
}
