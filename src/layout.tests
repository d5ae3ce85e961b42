import server/scenarios
import ./command { image_tags, run_on, with_site }
import ./helpers { is_contained, listed, placed, tops, widths }

test "pictures are shrunk to their container, and never stretched" {
  expect tops("<main><img><img></main><img><img>") == [0, 400, 800, 1600]
}

test "a picture has the width of the nearest listed container" {
  expect widths("<main><p><img><p class=small><a><img></a><p><img class=small></main><img>")
    == [600, 150, 150, 1500]
  expect placed("<main><img></main><img>").map(place => is_contained(place)) == [true, false]
  expect is_contained(placed("<img class=small>")[0])
  expect placed("<img>", "container,width\nbody,700")[0].width == 700
}

test "a container shrinks to a narrower screen, but its pictures keep its listed width" {
  (page, top, width) = each(
    ("<main><img><img>", 80, 600),
    ("<img class=small><img class=small>", 80, 150),
    ("<div class=grid><img><img><img><img>", 26, 300),
    ("<main><p>{"word ".repeat(6)}</p><img>", 48, 600),
    ("<img><img>", 80, 700),
  )

  last = placed(page, "{listed}\nbody,700,", 120).last() else panic("the page has a picture")
  expect last.top == top and last.width == width and is_contained(last) and not last.is_hidden
}

test "pictures share a line until it's full or a block ends it" {
  small = "<img class=small>"
  expect tops("<main>{small.repeat(5)}") == [0, 0, 0, 0, 100]
  expect tops("<main>{small}<br>{small}<figure>{small}</figure>{small}") == [0, 100, 200, 300]
}

test "listed links and table cells share a line, as pictures do" {
  expect tops("<main>{"<a class=small><img></a>".repeat(5)}") == [0, 0, 0, 0, 100]
  expect tops("<main><table>{"<tr><td class=small><img><td class=small><img>".repeat(2)}")
    == [0, 0, 100, 100]
}

test "a body that's a grid is one even if its tag is left out" {
  places = placed("<html><meta><img><img><img>", "container,width,columns\nbody,600,2")
  expect places.map(place => (place.top, Int(place.width))) == [(0, 300), (0, 300), (200, 300)]
}

test "a row for html doesn't take the place of her body's grid" with scenarios {
  page = "<html><head><title>Coast</title></head>{each("<body>", "")}{image_tags("a a a")}"
  preview = """
    index.html:1: <img src="a.jpg" width="1200" height="500" srcset="a-600.jpg 600w, a.jpg 1200w" sizes="(max-width: 600px) 100vw, 600px" loading="eager">
    index.html:2: <img src="a.jpg" width="1200" height="500" srcset="a-600.jpg 600w, a.jpg 1200w" sizes="(max-width: 600px) 100vw, 600px" loading="eager">
    index.html:3: <img src="a.jpg" width="1200" height="500" srcset="a-600.jpg 600w, a.jpg 1200w" sizes="(max-width: 600px) 100vw, 600px" loading="lazy">
    index.html: would update 3 of 3 image tags

    """
  with_site(() => {
    outcome =
      run_on(page, "container,width,columns\nhtml,300,\nbody,1200,2", "--screen-height 250 -n")
    expect outcome.exit_code == 0 and outcome.stdout == preview
  })
}

test "a grid's children fill its rows" {
  cell = each("<img>", "<a><img></a>", "<li><img>")
  page = "<ul class=grid>{cell.repeat(4)}</ul><img>"
  expect tops(page) == [0, 0, 0, 200, 400]
  expect widths(page) == [300, 300, 300, 300, 1500]
}

test "a row is as tall as its tallest cell" {
  expect tops("<div class=grid><img><figure><img><figcaption>Oslo</figure><img><img>")
    == [0, 0, 0, 224]
  expect tops("<div class=grid><img><br><script></script>loose<img><img><img>") == [0, 0, 0, 200]
}

test "text takes a line for each 75 characters of a 600 pixel container" {
  expect tops("<main><p>{"word ".repeat(15)}</p><img>") == [24]
  expect tops("<main><p>{"word ".repeat(15)}a</p><img>") == [48]
  expect tops("<main><p>{"<b>word</b> ".repeat(150)}</p><img>") == [240]
}

// Two ways to write what a browser lays out alike.
table Alike | plain: Str              | longer: Str {
  link      | "<img class=small>"     | "<a class=small><img></a>"
  choice    | "<img class=small>"     | "<picture class=small><source><img></picture>"
  wrapped   | "<img>"                 | "<a><span><img></span></a>"
  fallback  | "<video></video>"       | "<video><p>Your browser can't play this.</p></video>"
  scrolled  | "<textarea></textarea>" | "<textarea>Tell me about your wedding.</textarea>"
  metadata  | ""                      | "<link><meta>"
  words     | "some words "           | "some words "
  line      | "<br>"                  | "<br>"
  article   | "<main>"                | "<main>"
  grid      | "<div class=grid>"      | "<div class=grid>"
  end       | "</div>"                | "</div>"
}

test "pages that a browser lays out alike have their pictures in the same places" (
  pieces: List<Alike>,
  has_body_tag: Bool,
) {
  rows = "{listed}\n{each("", "body,800,", "body,800,2")}"
  start = "<html><head><meta><title>Oslo</title></head>{if has_body_tag { "<body>" } else { "" }}"
  expect placed(start + pieces.map(piece => piece.longer).join(""), rows)
    == placed(pieces.map(piece => piece.plain).join(""), rows)
}

const responsive = """
  container,width,columns,up_to
  main,600,,
  .grid,900,3,
  .grid,900,2,800
  .grid,450,,500
  .small,150,,
  .small,600,2,300
  """

test "a page is laid out with the rows that apply on the screen" {
  (screen_width, expected) = each(
    (Pixels(801), [0, 0, 0, 178]),
    (Pixels(800), [0, 0, 266, 266]),
    (Pixels(501), [0, 0, 167, 167]),
    (Pixels(500), [0, 300, 600, 900]),
  )

  found = placed("<div class=grid>{"<img>".repeat(4)}", responsive, screen_width)
  expect found.map(place => place.top) == expected
  expect found.all(place => place.width == 450)
}

test "a row that names a picture itself is one column" {
  found = placed("<img class=small><img class=small>", responsive, 300)
  expect found.map(place => (place.top, Int(place.width))) == [(0, 300), (200, 300)]
}

test "a listed html element is the nearest container on every screen, or on none" {
  (body, width) = each(("body,800,,\nbody,800,2,500", 700), ("body,800,2,\nbody,800,,500", 500))
  screen_width = Pixels(each(500, 501))
  expect placed("<html><img>", "{responsive}\nhtml,700,,\n{body}", screen_width)[0].width == width
}

test "a screen's estimate is that of a list with just its rows" (pieces: List<Alike>) {
  page = pieces.map(piece => piece.longer).join("")
  usual = placed(page, responsive).map(place => place.container)
  for (screen_width, rows) in [
    (Pixels(801), ".grid,900,3\n.small,150,"),
    (Pixels(800), ".grid,900,2\n.small,150,"),
    (Pixels(300), ".grid,450,\n.small,600,2"),
  ] {
    found = placed(page, responsive, screen_width)
    plain = placed(page, "container,width,columns\nmain,600,\n{rows}", screen_width)
    expect found.map(place => place.top) == plain.map(place => place.top)
    expect found.map(place => place.container) == usual
  }
}
