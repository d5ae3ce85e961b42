import html
import ./helpers { updated, values }

fn value_for(rows: Str, file_width: Pixels) -> Text {
  listed = containers.parse("container,width,columns,up_to\n{rows}")
  container = listed.find(html.Tag { name: "p" }) else panic("it's listed")
  row_by_row(container, file_width)
}

test "sizes never stretches a picture beyond its own width" {
  expect values(
    updated("<main><img src=img/harbor-400.jpg></main><img src=img/harbor.jpg>"),
    "sizes",
  ) == ["(max-width: 400px) 100vw, 400px", "(max-width: 1600px) 100vw, 1600px"]
}

const grid = "p,1200,3,\np,1200,2,900\np,1200,1,600"

test "a large file grows with the screen in each row" {
  expect value_for(grid, 2400)
    == "(max-width: 600px) 100vw, (max-width: 900px) calc(100vw / 2), "
      + "(max-width: 1200px) calc(100vw / 3), 400px"
}

test "a small file stops at its own width in each row" {
  expect value_for(grid, 420)
    == "(max-width: 420px) 100vw, (max-width: 600px) 420px, (max-width: 840px) calc(100vw / 2), "
      + "(max-width: 900px) 420px, (max-width: 1200px) calc(100vw / 3), 400px"
}

test "an entry with the next one's size is left out" {
  expect value_for(grid, 300) == "(max-width: 300px) 100vw, 300px"
  expect value_for("p,1000,3,600\np,1000,3,", 2400) == "(max-width: 1000px) calc(100vw / 3), 334px"
  expect value_for("p,150,,700\np,300,,\np,150,,400", 2400)
    == "(max-width: 150px) 100vw, (max-width: 700px) 150px, 300px"
}

test "the screen on which a picture reaches its width counts as growing" {
  expect value_for("p,601,,\np,100,,600", 2400)
    == "(max-width: 100px) 100vw, (max-width: 600px) 100px, (max-width: 601px) 100vw, 601px"
}

test "the plain row is for screens beyond the largest up_to" {
  expect value_for("p,9,,\np,1000000,1000000,1000000", 1_000_000)
    == "(max-width: 1000000px) calc(100vw / 1000000), 9px"
}

// What follows tries each screen in turn, with widths that are small enough to tie often.

type Small = Int where 1 <= it <= 24
type Few = Int where 1 <= it <= 4

data Drawn { width: Small, columns: Few }

fn model_size(row: Drawn, file_width: Int, screen: Int) -> Text {
  if screen > row.width or screen > file_width * row.columns {
    "{min(row.width.ceil_div(row.columns), file_width)}px"
  } else if row.columns == 1 {
    "100vw"
  } else {
    "calc(100vw / {row.columns})"
  }
}

// Returns the width that a browser works out from the attribute's text.
fn browser_width(sizes: Str, screen: F64) -> F64 {
  for entry in sizes.split_text(", ") {
    var size = entry
    if entry.strip_prefix("(max-width: ") is some(rest) {
      (limit, some(after)) = rest.cut_text("px) ") else panic("a size follows its condition")
      if screen > number(limit) { continue }
      size = after
    }

    if size == "100vw" { return screen }
    if size.strip_suffix("px") is some(pixels) { return number(pixels) }
    return screen / number(size.trim_prefix("calc(100vw / ").trim_suffix(")"))
  }

  panic("the last entry has no condition")
}

fn number(text: Str) -> F64 { text.to_float() else panic("it's a number") }

fn drawn_rows(plain: Drawn, narrow: Map<Small, Drawn>) -> Text {
  lines = narrow.map((up_to, row) => "p,{row.width},{row.columns},{up_to}\n")
  "{lines.join("")}p,{plain.width},{plain.columns},"
}

fn drawn_row_on(plain: Drawn, narrow: Map<Small, Drawn>, screen: F64) -> Drawn {
  up_to = narrow.keys().filter(limit => screen <= F64(limit)).min() else return plain
  narrow.get(up_to) else panic("it's a key")
}

test "there's an entry for each screen whose size isn't the next screen's" (
  plain: Drawn,
  narrow: Map<Small, Drawn>,
  file_width: Small,
) {
  sizes = List.filled_by(30, at => {
    model_size(drawn_row_on(plain, narrow, F64(at + 1)), file_width, at + 1)
  })

  var expected = ""
  for screen in 1..sizes.size {
    if sizes[screen - 1] != sizes[screen] {
      expected.add("(max-width: {screen}px) {sizes[screen - 1]}, ")
    }
  }

  expect value_for(drawn_rows(plain, narrow), file_width) == expected + sizes[sizes.size - 1]
}

test "a browser reads the picture's width to within a pixel, even on a zoomed screen" (
  plain: Drawn,
  narrow: Map<Small, Drawn>,
  file_width: Small,
) {
  sizes = value_for(drawn_rows(plain, narrow), file_width)
  for halves in 1..60 {
    screen = F64(halves) / 2.0
    row = drawn_row_on(plain, narrow, screen)
    width = min(min(screen, F64(row.width)) / F64(row.columns), F64(file_width))
    expect width <= browser_width(sizes, screen) < width + 1.0
  }
}
