const listed = """
  container,width,columns
  main,600,
  .grid,900,3
  .small,150,
  """

// Every picture is 1200 by 800, and the screen is 1500 wide unless a test says otherwise.
fn placed(page: Str, rows: Str = listed, screen_width: Pixels = 1500) -> List<Place> {
  dimensions = List<Dimensions?>.filled(page.count("<img"), Dimensions { width: 1200, height: 800 })
  places(outline.events(page), dimensions, containers.parse(rows), screen_width)
}

fn Place.is_contained(self) -> Bool { @container is not none }

fn tops(page: Str) -> List<Int> { placed(page).map(place => place.top) }

fn widths(page: Str) -> List<Int> { placed(page).map(place => Int(place.width)) }

test "pictures are shrunk to their container, and never stretched" {
  expect tops("<main><img><img></main><img><img>") == [0, 400, 800, 1600]
}

test "a picture has the width of the nearest listed container" {
  expect widths("<main><p><img><p class=small><a><img></a><p><img class=small></main><img>")
    == [600, 150, 150, 1500]
  expect placed("<main><img></main><img>").map(place => place.is_contained()) == [true, false]
  expect placed("<img class=small>")[0].is_contained()
  expect placed("<img>", "container,width\nbody,700")[0].width == 700
}

test "a container shrinks to a narrower screen, but its pictures keep its listed width" {
  (page, top, width) = each(
    ("<main><img><img>", 80, 600),
    ("<img class=small><img class=small>", 80, 150),
    ("<div class=grid><img><img><img><img>", 26, 300),
    ("<main><p>{"word ".repeat(6)}</p><img>", 48, 600),
    ("<img><img>", 80, 700),
  )

  last = placed(page, "{listed}\nbody,700,", 120).last() else panic("the page has a picture")
  expect last.top == top and last.width == width and last.is_contained() and last.is_shown
}

test "pictures share a line until it's full or a block ends it" {
  small = "<img class=small>"
  expect tops("<main>{small.repeat(5)}") == [0, 0, 0, 0, 100]
  expect tops("<main>{small}<br>{small}<figure>{small}</figure>{small}") == [0, 100, 200, 300]
}

test "listed links and table cells share a line, as pictures do" {
  expect tops("<main>{"<a class=small><img></a>".repeat(5)}") == [0, 0, 0, 0, 100]
  expect tops("<main><table>{"<tr><td class=small><img><td class=small><img>".repeat(2)}")
    == [0, 0, 100, 100]
}

test "a body that's a grid is one even if its tag is left out" {
  places = placed("<html><meta><img><img><img>", "container,width,columns\nbody,600,2")
  expect places.map(place => (place.top, Int(place.width))) == [(0, 300), (0, 300), (200, 300)]
}

test "what a browser shows only in place of a video, or in a box that scrolls, takes no room" {
  name = each("video", "audio", "canvas", "textarea", "noembed", "noframes", "datalist")
  expect tops("<{name}>{"word ".repeat(999)}</{name}><p><img>") == [0]
  expect placed("<video><img></video><img>").map(place => place.is_shown) == [false, true]
}

test "a grid's children fill its rows" {
  cell = each("<img>", "<a><img></a>", "<li><img>")
  page = "<ul class=grid>{cell.repeat(4)}</ul><img>"
  expect tops(page) == [0, 0, 0, 200, 400]
  expect widths(page) == [300, 300, 300, 300, 1500]
}

test "a row is as tall as its tallest cell" {
  expect tops("<div class=grid><img><figure><img><figcaption>Oslo</figure><img><img>")
    == [0, 0, 0, 224]
  expect tops("<div class=grid><img><br><script></script>loose<img><img><img>") == [0, 0, 0, 200]
}

test "text takes a line for each 75 characters of a 600 pixel container" {
  expect tops("<main><p>{"word ".repeat(15)}</p><img>") == [24]
  expect tops("<main><p>{"word ".repeat(15)}a</p><img>") == [48]
  expect tops("<main><p>{"<b>word</b> ".repeat(150)}</p><img>") == [240]
}

test "text that isn't laid out in lines doesn't push a picture down" {
  name = each("svg", "select", "iframe", "script")
  expect tops("<{name}>{"word ".repeat(999)}</{name}><p><img>") == [0]
}

test "what's hidden takes no room" {
  (before, after) = each(
    ("<template>", "</template>"),
    ("<noscript>", "</noscript>"),
    ("<div hidden>", "</div>"),
    ("<div style='display: none'>", "</div>"),
    ("<dialog>", "</dialog>"),
    ("<details>", "</details>"),
  )

  page = "<title>Oslo</title><style>a</style>{before}<p>words<img>{after}<img>"
  expect placed(page).map(place => (place.top, place.is_shown)) == [(0, false), (0, true)]
  expect tops("<details open><img></details><img>") == [0, 800]
}

test "a hidden picture still has the width of its own container" {
  expect widths("<div class=grid><figure><img><dialog><main><img></dialog><img>") == [300, 600, 300]
  expect widths("<div class=grid hidden><img></div><details><p class=small><img>") == [300, 150]
  expect placed("<dialog class=small><img></dialog><dialog><img>")
      .map(place => place.is_contained())
    == [true, false]
}

table Wrapper | name: Str  | class: Str | width: Int? | columns: Int {
  plain       | "div"      | ""         | none        | 1
  link        | "span"     | ""         | none        | 1
  article     | "main"     | ""         | 600         | 1
  grid        | "div"      | "grid"     | 900         | 3
  small       | "span"     | "small"    | 150         | 1
  dialog      | "dialog"   | "small"    | 150         | 1
  spare       | "template" | ""         | none        | 1
}

type Step = enter(Wrapper, is_hidden: Bool) | leave | picture

test "each picture has the width of its nearest container, whatever is hidden" (steps: List<Step>) {
  var page = "", around = List<Wrapper>(), expected = List<(Int, Bool)>()
  for step in steps {
    match step {
      :enter(wrapper, is_hidden) => {
        page.add("<{wrapper.name} class='{wrapper.class}' {if is_hidden { "hidden" } else { "" }}>")
        around.push(wrapper)
      }
      :leave => if around.pop() is some(wrapper) { page.add("</{wrapper.name}>") }
      :picture => {
        page.add("<img>")
        width = around.filter_map(wrapper => (try wrapper.width) / wrapper.columns).last()
        expected.push((width else 1500, width is not none))
      }
    }
  }

  expect placed(page).map(place => (Int(place.width), place.is_contained())) == expected
}

table Marking | text: Str                     | hides: Bool {
  absent      | ""                            | false
  lookalike   | "popovertarget=menu"          | false
  described   | "aria-hidden=true"            | false
  restyled    | "popover style=display:block" | false
  hidden      | "hidden"                      | true
  worded      | "hidden=false"                | true
  until_found | "hidden=until-found"          | true
  capitals    | "HIDDEN=Until-Found"          | true
  popover     | "popover"                     | true
  manual      | "popover=manual"              | true
  styled      | "style=display:none"          | true
}

// `.single` shows one child.
table Holder | name: Str | attributes: Str {
  block      | "div"     | ""
  link       | "span"    | "class=small"
  grid       | "div"     | "class=grid"
  open       | "details" | "open"
  closed     | "details" | ""
  single     | "details" | "class=single"
  summary    | "summary" | ""
}

// An element's marking is none as often as not, so that much of a page is shown.
type Markup = enter(Holder, Marking?) | leave | picture(Marking?) | words

data Opened { holder: Holder, is_shown: Bool, has_summary: Bool = false }

// The cut page has every `details` open.
fn expect_hidden_as_cut(steps: [Markup]) {
  var whole = "", cut = "", around = List<Opened>(), shown = List<Bool>()
  for step in steps {
    var is_shown = around.last()?.is_shown else true
    if step is not :leave and edit around.last() is some(parent) {
      is_summary = step is :enter(:summary, _)
      if parent.holder is :closed | :single and (parent.has_summary or not is_summary) {
        is_shown = false
      }

      if is_summary { parent.has_summary = true }
    }

    marking = match step {
      :enter(_, drawn) | :picture(drawn) => drawn else :absent
      :leave | :words => Marking.absent
    }

    if marking.hides { is_shown = false }
    markup: Text = match step {
      :enter(holder, _) => {
        around.push(Opened { holder, is_shown })
        "<{holder.name} {holder.attributes} §>"
      }
      :leave => "</{(around.pop() else continue).holder.name}>"
      :picture(_) => {
        shown.push(is_shown)
        "<img §>"
      }
      :words => "word ".repeat(30)
    }

    whole.add(markup.replace("§", marking.text))
    if is_shown { cut.add(markup.replace("§", "open")) }
  }

  rows = "container,width,columns,shows\n.grid,900,3,\n.small,150,,\n.single,600,,1"
  expect placed(whole, rows).map(place => place.is_shown) == shown
  expect placed(whole, rows).filter(place => place.is_shown) == placed(cut, rows)
}

test "a page is laid out as if what's hidden had been cut" (steps: List<Markup>) {
  expect_hidden_as_cut(steps)
}

// A drawn page seldom has a summary straight inside a `details`, so this puts one there.
test "closed details are laid out as if they were open, and held only their first summary" (
  before: List<Markup>,
  inside: List<Markup>,
  after: List<Markup>,
) {
  details: List<Markup> = [:enter(each(Holder.closed, :single), none)]
  earlier: List<Markup> = if each(true, false) { [:words, :picture(none)] } else { [] }
  summary: List<Markup> = [:enter(:summary, none), :picture(none)] + inside + [:leave]
  expect_hidden_as_cut(before + details + earlier + summary + summary + after)
}

// Two ways to write what a browser lays out alike.
table Alike | plain: Str              | longer: Str {
  link      | "<img class=small>"     | "<a class=small><img></a>"
  choice    | "<img class=small>"     | "<picture class=small><source><img></picture>"
  wrapped   | "<img>"                 | "<a><span><img></span></a>"
  fallback  | "<video></video>"       | "<video><p>Your browser can't play this.</p></video>"
  scrolled  | "<textarea></textarea>" | "<textarea>Tell me about your wedding.</textarea>"
  metadata  | ""                      | "<link><meta>"
  words     | "some words "           | "some words "
  line      | "<br>"                  | "<br>"
  article   | "<main>"                | "<main>"
  grid      | "<div class=grid>"      | "<div class=grid>"
  end       | "</div>"                | "</div>"
}

test "pages that a browser lays out alike have their pictures in the same places" (
  pieces: List<Alike>,
  has_body_tag: Bool,
) {
  rows = "{listed}\n{each("", "body,800,", "body,800,2")}"
  start = "<html><head><meta><title>Oslo</title></head>{if has_body_tag { "<body>" } else { "" }}"
  expect placed(start + pieces.map(piece => piece.longer).join(""), rows)
    == placed(pieces.map(piece => piece.plain).join(""), rows)
}

const responsive = """
  container,width,columns,up_to
  main,600,,
  .grid,900,3,
  .grid,900,2,800
  .grid,450,,500
  .small,150,,
  .small,600,2,300
  """

test "a page is laid out with the rows that apply on the screen" {
  (screen_width, expected) = each(
    (Pixels(801), [0, 0, 0, 178]),
    (Pixels(800), [0, 0, 266, 266]),
    (Pixels(501), [0, 0, 167, 167]),
    (Pixels(500), [0, 300, 600, 900]),
  )

  found = placed("<div class=grid>{"<img>".repeat(4)}", responsive, screen_width)
  expect found.map(place => place.top) == expected
  expect found.all(place => place.width == 450)
}

test "a row that names a picture itself is one column" {
  found = placed("<img class=small><img class=small>", responsive, 300)
  expect found.map(place => (place.top, Int(place.width))) == [(0, 300), (200, 300)]
}

test "a listed html element is the nearest container on every screen, or on none" {
  (body, width) = each(("body,800,,\nbody,800,2,500", 700), ("body,800,2,\nbody,800,,500", 500))
  screen_width = Pixels(each(500, 501))
  expect placed("<html><img>", "{responsive}\nhtml,700,,\n{body}", screen_width)[0].width == width
}

test "a screen's estimate is that of a list with just its rows" (pieces: List<Alike>) {
  page = pieces.map(piece => piece.longer).join("")
  usual = placed(page, responsive).map(place => place.container)
  for (screen_width, rows) in [
    (Pixels(801), ".grid,900,3\n.small,150,"),
    (Pixels(800), ".grid,900,2\n.small,150,"),
    (Pixels(300), ".grid,450,\n.small,600,2"),
  ] {
    found = placed(page, responsive, screen_width)
    plain = placed(page, "container,width,columns\nmain,600,\n{rows}", screen_width)
    expect found.map(place => place.top) == plain.map(place => place.top)
    expect found.map(place => place.container) == usual
  }
}

test "a picture is on the first screen if it begins above the bottom of any" {
  dimensions = List<Dimensions?>.filled(3, Dimensions { width: 1200, height: 800 })
  desktop = Dimensions { width: 1500, height: 400 }
  (other, expected) = each(
    (desktop, [true, false, false]),
    (Dimensions { width: 1500, height: 401 }, [true, true, false]),
    (Dimensions { width: 300, height: 400 }, [true, true, false]),
    (Dimensions { width: 300, height: 401 }, [true, true, true]),
  )

  screens: Screens = if each(true, false) { [desktop, other] } else { [other, desktop] }
  events = outline.events("<main><img><img></main><img>")
  found = estimates(events, dimensions, containers.parse(listed), screens)
  expect found.map(estimate => estimate.is_on_first_screen) == expected
  expect found.map(estimate => Int(estimate.place.width)) == [600, 600, 1500]
}

const showing = """
  container,width,columns,up_to,shows
  main,600,,,
  .none,600,,,0
  .one,600,,,1
  .two,600,,,2
  .strip,900,3,,3
  .strip,450,,500,1
  .side,150,,,
  .side,150,,500,0
  """

// Gives each picture's top, or a dash if it's out of view.
fn seen(page: Str, rows: Str = showing, screen_width: Pixels = 1500) -> Text {
  placed(page, rows, screen_width)
    .map(place => if place.is_in_view { "{place.top}" } else { "-" })
    .join(" ")
}

test "only a container's first children are in view, and the rest take no room" {
  slides = each("<img>", "<li><img>", "<a><b><img></b></a>").repeat(3)
  expect seen("<ul class=none>{slides}</ul><img>") == "- - - 0"
  expect seen("<ul class=one>{slides}</ul><img>") == "0 - - 400"
  expect seen("<ul class=two>{slides}</ul><img>") == "0 400 - 800"
  expect seen("<ul class=one><li><img><img><li><img></ul><ul class=one><img>") == "0 400 - 800"
}

test "every element is a child, and a comment isn't" {
  child = each("<br>", "<script></script>", "<source>", "<b hidden></b>", "<svg/>", "<p></p>")
  expect seen("<div class=two>{child}<!-- <b></b> --><img><img>") == "0 -"
}

test "text is out of view once the last child in view has ended" {
  expect seen("<div class=none>a</div><img>") == "0"
  expect seen("<div class=one>a<p>b</p>c<p>d</p>e</div><img>") == "48"
  expect seen("<div class=two><p>a</p>b</div><img>") == "48"
}

test "what's out of view stays so at any depth, and a container in view has its own count" {
  expect seen("<div class=none><main><div class=two><img class=one></div></main><img></div><img>")
    == "- - 0"
  expect seen("<div class=two><p class=one><img><img></p><img><img>") == "0 - 400 -"
}

test "shows applies in a hidden container" {
  expect seen("<dialog class=one><img><img></dialog><img>") == "0 - 0"
  expect seen("<div hidden><p class=none><img></p><img>") == "- 0"
}

test "a closed details counts its summary first, and the rest as they're written" {
  inside = "<img><summary><img></summary><img></details>"
  expect seen("<details class=one>{inside}<img>") == "0 0 - 400"
  expect seen("<details class=none>{inside}<img>") == "- - - 0"
  expect seen("<div class=one><br><details>{inside}</div><img>") == "- - - 0"
}

test "shows does nothing on a picture's own row" {
  expect seen("<img class=none><br><img>") == "0 400"
}

test "a container that shows nothing is still a child, but takes no room" {
  name = each("a", "div", "details")
  box = "<{name} class=none><img></{name}>"
  expect seen("<div class=strip>{box}<img><img><img></div><img>") == "- 0 0 - 200"
  expect seen("<main><img class=side>{box}<img class=side>") == "0 - 0"
  expect seen("<div class=pair>{box}<img><img><img>", "{showing}\n.pair,600,2,,") == "- 0 0 200"
  expect placed("<div class=strip>{box}", showing).map(place => (Int(place.width), place.is_shown))
    == [(600, name != "details")]
}

test "a container only gives up its room on a screen where it shows nothing" {
  page = "<img class=side><div class=side></div><img class=side>"
  expect (seen(page, showing, 501), seen(page, showing, 500)) == ("0 100", "0 0")
}

test "each screen has its own row's shows" {
  page = "<div class=strip>{"<img>".repeat(4)}</div><div class=side><img></div><img>"
  expect seen(page, showing, 1500) == "0 0 0 - 200 300"
  expect seen(page, showing, 500) == "0 - - - - 300"
}

test "a body has the same children whichever of its tags are left out" {
  head = "<meta><title>Oslo</title><link><style>a</style><script></script><noscript></noscript>"
  start =
    each("", "<html>") + each("", head, "<head>{head}", "<head>{head}</head>") + each("", "<body>")
  page = "\u{feff}<!doctype html>\n{start}\n<p><img></p><script></script><img></body><img>"
  for shows, expected in ["- - -", "0 - -", "0 - -", "0 400 -", "0 400 800"] {
    expect seen(page, "{showing}\nbody,600,,,{shows}") == expected
  }
}

test "text begins a body whose tag is left out" {
  rows = "{showing}\nbody,600,,,1"
  expect seen("<script></script><img>", rows) == "0"
  expect seen("Oslo<script></script><img>", rows) == "-"
}

test "a body's tag may match a more specific row, with its own shows" {
  rows = "{showing}\nbody,600,,,{each(0, 1)}\n.all,600,,,"
  expect seen("<html><body class=all><img><img><img>", rows) == "0 400 800"
  expect seen("<html><body class=two><img><img><img>", rows) == "0 400 -"
}

test "an html element's children are counted like any other's" {
  expect seen("<html class=two><head></head><body><img><img>") == "0 400"
  expect seen("<html class=none><head></head><body><img><img>") == "- -"
}
