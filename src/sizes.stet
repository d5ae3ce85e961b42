// Works out `sizes`: how wide a picture is shown on each screen.
import ./catalog { Pixels }
import ./containers { Columns, Container, Row }

// A picture has one column's share of the screen, or a width in CSS pixels.
type Length = growing(Columns) | fixed(Pixels)

data Entry { up_to: Pixels, length: Length }

// A browser takes the first entry that its screen fits, or else `last`.
data Sizes { entries: List<Entry>, last: Length }

spec fn first_fit(entries: [Entry], screen_width: Int) -> Length? {
  entries.first_where(entry => screen_width <= entry.up_to)?.length
}

spec fn Sizes.length_on(self, screen_width: Int) -> Length {
  first_fit(@entries, screen_width) else @last
}

// Whether `length` is the picture's width on this screen, or less than a pixel more. Both sides are
// multiplied by the columns, to keep them whole.
spec fn is_width(length: Length, row: Row, file_width: Int, screen_width: Int) -> Bool {
  all_columns = min(min(screen_width, row.width), file_width * row.columns)
  match length {
    :growing(columns) => columns == row.columns and screen_width == all_columns
    :fixed(pixels) => all_columns <= pixels * row.columns < all_columns + row.columns
  }
}

// Returns the attribute's value, for a tag whose `src` is `file_width` wide. Under `width: auto`, a
// browser shows a picture as wide as `sizes` says. So that's never more than the file's width, or a
// small picture would be stretched to fill its container.
pub fn value(nearest: Frozen<Container>?, file_width: Pixels) -> Text {
  container = nearest else return filling(file_width)
  if container.narrow.is_empty() { return filling(min(container.widest_column(), file_width)) }
  row_by_row(container, file_width)
}

// Without rows for narrower screens, a picture is taken to fill any screen that it doesn't fit on.
fn filling(width: Pixels) -> Text { "(max-width: {width}px) 100vw, {width}px" }

fn row_by_row(container: Container, file_width: Pixels) -> Text {
  sizes = choose(container, file_width)
  conditions = sizes.entries.map(entry => "(max-width: {entry.up_to}px) {entry.length.text()}, ")
  conditions.join("") + sizes.last.text()
}

fn Length.text(self) -> Text {
  match self {
    :growing(1) => "100vw"
    :growing(columns) => "calc(100vw / {columns})"
    :fixed(pixels) => "{pixels}px"
  }
}

fn choose(container: Container, file_width: Pixels) -> Sizes {
  claim every screen_width: Int {
    if screen_width >= 1 {
      is_width(
        result.length_on(screen_width),
        container.row_on(screen_width),
        file_width,
        screen_width,
      )
    }
  }

  // No screen is told to stretch the picture beyond its file.
  claim every screen_width: Int {
    if screen_width >= 1 {
      match result.length_on(screen_width) {
        :growing(columns) => screen_width <= file_width * columns
        :fixed(pixels) => pixels <= file_width
      }
    }
  }

  var entries = List<Entry>()
  for done, each in container.narrow {
    invariant every screen_width: Int {
      if first_fit(entries, screen_width) is some(length) {
        container.narrow[..done].any(earlier => screen_width <= earlier.up_to)
          and is_width(length, container.row_on(screen_width), file_width, screen_width)
      } else {
        container.narrow[..done].all(earlier => screen_width > earlier.up_to)
      }
    }

    full = full_screen(each.row, file_width)
    add(edit entries, min(full, each.up_to), :growing(each.row.columns))
    add(edit entries, each.up_to, :fixed(full.ceil_div(each.row.columns)))
  }

  full = full_screen(container.plain, file_width)
  add(edit entries, full, :growing(container.plain.columns))
  last = Length.fixed(full.ceil_div(container.plain.columns))
  if entries.last()?.length == last { _ = entries.pop() }
  Sizes { entries, last }
}

// Returns the width of the screen on which a picture in this row stops growing.
fn full_screen(row: Row, file_width: Pixels) -> Pixels { min(row.width, file_width * row.columns) }

// Gives `length` to the screens up to `up_to` that have no entry yet, if there are any.
fn add(edit entries: List<Entry>, up_to: Pixels, length: Length) {
  claim every screen_width: Int {
    first_fit(entries, screen_width)
      == (first_fit(old entries, screen_width)
        else if screen_width <= up_to { some(length) } else { none })
  }

  if entries.last() is some(before) {
    if up_to <= before.up_to { return }
    if before.length == length { _ = entries.pop() }
  }

  entries.push(Entry { up_to, length })
}
