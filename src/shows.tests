// A container's `shows` leaves its later children out of view.
import server/scenarios { read_file, run_command, write_file }
import ./catalog { Pixels }
import ./command { filling, home, image_tags, lists, refused, run_on, settle, with_site }
import ./containers
import ./helpers { placed }
import ./layout { Dimensions }
import ./page { Site }
import ./report

const showing = """
  container,width,columns,up_to,shows
  main,600,,,
  .none,600,,,0
  .one,600,,,1
  .two,600,,,2
  .strip,900,3,,3
  .strip,450,,500,1
  .side,150,,,
  .side,150,,500,0
  """

// Gives each picture's top, or a dash if it's out of view.
fn seen(page: Str, rows: Str = showing, screen_width: Pixels = 1500) -> Text {
  placed(page, rows, screen_width)
    .map(place => if place.is_beyond_shows { "-" } else { "{place.top}" })
    .join(" ")
}

test "only a container's first children are in view, and the rest take no room" {
  slides = each("<img>", "<li><img>", "<a><b><img></b></a>").repeat(3)
  expect seen("<ul class=none>{slides}</ul><img>") == "- - - 0"
  expect seen("<ul class=one>{slides}</ul><img>") == "0 - - 400"
  expect seen("<ul class=two>{slides}</ul><img>") == "0 400 - 800"
  expect seen("<ul class=one><li><img><img><li><img></ul><ul class=one><img>") == "0 400 - 800"
}

test "every element is a child, and a comment isn't" {
  child = each("<br>", "<script></script>", "<source>", "<b hidden></b>", "<svg/>", "<p></p>")
  expect seen("<div class=two>{child}<!-- <b></b> --><img><img>") == "0 -"
}

test "text is out of view once the last child in view has ended" {
  expect seen("<div class=none>a</div><img>") == "0"
  expect seen("<div class=one>a<p>b</p>c<p>d</p>e</div><img>") == "48"
  expect seen("<div class=two><p>a</p>b</div><img>") == "48"
}

test "what's out of view stays so at any depth, and a container in view has its own count" {
  expect seen("<div class=none><main><div class=two><img class=one></div></main><img></div><img>")
    == "- - 0"
  expect seen("<div class=two><p class=one><img><img></p><img><img>") == "0 - 400 -"
}

test "shows applies in a hidden container" {
  expect seen("<dialog class=one><img><img></dialog><img>") == "0 - 0"
  expect seen("<div hidden><p class=none><img></p><img>") == "- 0"
}

test "a closed details counts its summary first, and the rest as they're written" {
  inside = "<img><summary><img></summary><img></details>"
  expect seen("<details class=one>{inside}<img>") == "0 0 - 400"
  expect seen("<details class=none>{inside}<img>") == "- - - 0"
  expect seen("<div class=one><br><details>{inside}</div><img>") == "- - - 0"
}

test "shows does nothing on a picture's own row" {
  expect seen("<img class=none><br><img>") == "0 400"
}

test "a container that shows nothing is still a child, but takes no room" {
  name = each("a", "div", "details")
  box = "<{name} class=none><img></{name}>"
  expect seen("<div class=strip>{box}<img><img><img></div><img>") == "- 0 0 - 200"
  expect seen("<main><img class=side>{box}<img class=side>") == "0 - 0"
  expect seen("<div class=pair>{box}<img><img><img>", "{showing}\n.pair,600,2,,") == "- 0 0 200"
  expect placed("<div class=strip>{box}", showing).map(place => (Int(place.width), place.is_hidden))
    == [(600, name == "details")]
}

test "a container only gives up its room on a screen where it shows nothing" {
  page = "<img class=side><div class=side></div><img class=side>"
  expect (seen(page, showing, 501), seen(page, showing, 500)) == ("0 100", "0 0")
}

test "each screen has its own row's shows" {
  page = "<div class=strip>{"<img>".repeat(4)}</div><div class=side><img></div><img>"
  expect seen(page, showing, 1500) == "0 0 0 - 200 300"
  expect seen(page, showing, 500) == "0 - - - - 300"
}

test "a body has the same children whichever of its tags are left out" {
  head = "<meta><title>Oslo</title><link><style>a</style><script></script><noscript></noscript>"
  start =
    each("", "<html>") + each("", head, "<head>{head}", "<head>{head}</head>") + each("", "<body>")
  page = "\u{feff}<!doctype html>\n{start}\n<p><img></p><script></script><img></body><img>"
  for shows, expected in ["- - -", "0 - -", "0 - -", "0 400 -", "0 400 800"] {
    expect seen(page, "{showing}\nbody,600,,,{shows}") == expected
  }
}

test "text begins a body whose tag is left out" {
  rows = "{showing}\nbody,600,,,1"
  expect seen("<script></script><img>", rows) == "0"
  expect seen("Oslo<script></script><img>", rows) == "-"
}

test "a body's tag may match a more specific row, with its own shows" {
  rows = "{showing}\nbody,600,,,{each(0, 1)}\n.all,600,,,"
  expect seen("<html><body class=all><img><img><img>", rows) == "0 400 800"
  expect seen("<html><body class=two><img><img><img>", rows) == "0 400 -"
}

test "an html element's children are counted like any other's" {
  expect seen("<html class=two><head></head><body><img><img>") == "0 400"
  expect seen("<html class=none><head></head><body><img><img>") == "- -"
}

// What follows runs the command on her slideshows and lightboxes.

const shows_list = "container,width,shows\nmain,1200,\n"

test "her later slides load late, and the picture below them loads at once" with scenarios {
  slides = "a b c".words().map(name => "<li>{image_tags(name)}</li>").join("")
  with_site(() => {
    run = settle(
      "<main><ul class=slides>{slides}</ul>{image_tags("d e")}",
      "{shows_list}.slides,1200,1",
    )
    expect run.loadings() == "eager lazy lazy eager lazy"
    expect run.values("sizes") == List.filled(5, filling(1200))
  })
}

test "her lightboxes load late, whether hidden, nested or unlisted" with scenarios {
  boxes = "<div class=lightbox><div class=frame>{image_tags("big")}</div></div>"
    + "<dialog class=lightbox>{image_tags("b")}</dialog>"
    + "<div class=lightbox><img src=https://example.org/x.jpg width=1200 height=900></div>"
  with_site(() => {
    run = settle(
      "<main>{image_tags("a")}{boxes}{image_tags("d")}",
      "{shows_list}.lightbox,1400,0\n.frame,1000,5",
    )
    expect run.loadings() == "eager lazy lazy lazy eager"
    expect run.values("sizes") == [1200, 1000, 1200, 1200].map(width => filling(width))
  })
}

test "her heading is a child, and the text after the last one in view takes no room"
    with scenarios {
  slides = "<h2>Coast</h2>{image_tags("a")}{"word ".repeat(600)}"
    + "<figure hidden>{image_tags("b")}</figure>{image_tags("c")}"
  page = "<main><img src=logo.png><div class=slides>{slides}</div>{image_tags("d")}"
  with_site(() => {
    expect settle(page, "{shows_list}.slides,1200,2").loadings() == "eager eager lazy lazy eager"
  })
}

test "her summary is the first child of its closed details, though it's written second"
    with scenarios {
  page = """
    <main><img src="t.jpg">
    <details><p>More</p><summary><img src="a.jpg"></summary>
    <img src="big.jpg"></details>
    <img src="b.jpg">
    <img src="b.jpg"></main>

    """
  preview = """
    index.html:1: <img src="t.jpg" width="300" height="200" srcset="t.jpg 300w" sizes="(max-width: 300px) 100vw, 300px" loading="eager">
    index.html:2: <img src="a.jpg" width="1200" height="500" srcset="a-600.jpg 600w, a.jpg 1200w" sizes="(max-width: 1200px) 100vw, 1200px" loading="eager">
    index.html:3: <img src="big.jpg" width="1200" height="1000" srcset="big.jpg 1200w" sizes="(max-width: 1200px) 100vw, 1200px" loading="lazy">
    index.html:4: <img src="b.jpg" width="1200" height="500" srcset="b.jpg 1200w" sizes="(max-width: 1200px) 100vw, 1200px" loading="eager">
    index.html:5: <img src="b.jpg" width="1200" height="500" srcset="b.jpg 1200w" sizes="(max-width: 1200px) 100vw, 1200px" loading="lazy">
    index.html: would update 5 of 5 image tags

    """
  with_site(() => {
    outcome = run_on(page, "{shows_list}details,1200,1", "-n")
    expect outcome.exit_code == 0 and outcome.stdout == preview
  })
}

test "her strip's pictures are only lazy if they're out of view on every screen" with scenarios {
  list = "container,width,columns,up_to,shows\nmain,1200,,,\n.strip,1200,3,,3\n.strip,1200,1,600,1"
  strip = "<main><div class=strip>{image_tags("a b c d")}</div>{image_tags("e")}"
  with_site(() => {
    run = settle(strip, list, "--also-screen 390x844")
    expect run.loadings() == "eager eager eager lazy eager"
    expect run.values("sizes")[3]
      == "(max-width: 600px) 100vw, (max-width: 1200px) calc(100vw / 3), 400px"
  })
}

test "her sidebar is out of view on phones alone" with scenarios {
  list = "container,width,up_to,shows\nmain,1200,,\naside,300,,\naside,300,600,0"
  page = "<main>{image_tags("a")}<aside>{image_tags("b")}</aside>{image_tags("c")}"
  phone = "--screen-width 390 --screen-height 844"
  with_site(() => {
    expect settle(page, list, phone).loadings() == "eager lazy eager"
    expect settle(page, list, "{phone} --also-screen 1440x900").loadings() == "eager eager eager"
  })
}

test "her large picture ignores its own shows, and pushes a slide down" with scenarios {
  list = "container,width,shows\nmain,1200,1000000\nimg.big,1200,0\n.slides,1200,1"
  page = "<main><img src=logo.png><img class=big src=big.jpg><div class=slides>{image_tags("a b")}"
  with_site(() => {
    expect settle(page, list).loadings() == "eager eager lazy lazy"
  })
}

test "a lightbox after each of her thumbnails doesn't move them" with scenarios {
  (start, box) = each(("<div class=grid>", "a"), ("<main>", "a"), ("<main>", "div"))
  pair = "{image_tags("t")}<{box} class=lightbox>{image_tags("big")}</{box}>"
  with_site(() => {
    expect settle(start + pair.repeat(5), arguments: "--screen-height 150").loadings()
      == "eager lazy ".repeat(4) + "lazy lazy"
    expect settle(start + pair.repeat(16)).page.count("eager") == 16
  })
}

test "a wrong shows stops the run" with scenarios {
  with_site(() => {
    write_file("containers.csv", "{shows_list}.slides,1200,-1\n")
    expect run_command("{lists} index.html")
      == refused("containers.csv:3: shows: must be from 0 to 1,000,000")
    expect read_file("index.html") == home
  })
}

test "the help describes shows" with scenarios {
  with_site(() => {
    help = run_command("--help").stdout
    expect help.contains("[,shows]") and help.contains("shows is how many")
  })
}

// What follows draws a page and a `shows` for each row. A model cuts out what's out of view as it
// writes the page.

table Kind | name: Str | class: Str | width: Int | columns: Int {
  block    | "div"     | "block"    | 600        | 1
  grid     | "div"     | "grid"     | 900        | 3
  link     | "span"    | "link"     | 150        | 1
  dialog   | "dialog"  | "dialog"   | 700        | 1
  unlisted | "div"     | ""         | 0          | 0
}

type Few = Int where 0 <= it <= 3

// The last is for the body, whose tag is left out, and not for what's unlisted.
type Counts = [Few?; 5]

type Step = enter(Kind) | leave | picture(Kind) | words | line

fn rows(counts: Counts, up_to: Str = "") -> Text {
  var text = ""
  for kind in Kind.all {
    shows: Text = if counts[Int(kind)] is some(count) { "{count}" } else { "" }
    row: Text = if kind == :unlisted {
      "body,1000,1"
    } else {
      ".{kind.class},{kind.width},{kind.columns}"
    }

    text.add("{row},{up_to},{shows}\n")
  }

  text
}

const header = "container,width,columns,up_to,shows\n"
const blank: Counts = [none; 5]

// `position` is which of its parent's children it is, from 0.
data Opened { kind: Kind, position: Int, children: Int = 0 }

// `cut` is the page without what's out of view, or any container that shows 0. `in_view` has an
// item for each picture.
data Drawn { whole: Text, cut: Text, in_view: List<Bool> }

// Whether something is in view if it comes next in the last of `around`.
fn is_next_in_view(around: [Opened], counts: Counts) -> Bool {
  for depth, opened in around {
    if depth > 0 and opened.kind == :unlisted { continue }
    children_before = around.get(depth + 1)?.position else opened.children
    if counts[Int(opened.kind)] is some(shows) and children_before >= shows { return false }
  }

  true
}

fn shows_nothing(kind: Kind, counts: Counts) -> Bool {
  kind != :unlisted and counts[Int(kind)] == 0
}

fn draw(steps: [Step], counts: Counts) -> Drawn {
  var drawn = Drawn { whole: "", cut: "", in_view: [] }
  var around: List<Opened> = [Opened { kind: :unlisted, position: 0 }]
  for step in steps {
    var is_in_view = is_next_in_view(around, counts)
    position = around[around.size - 1].children
    if step is :enter(_) | :picture(_) | :line { around[around.size - 1].children += 1 }
    markup: Text = match step {
      :enter(kind) => {
        around.push(Opened { kind, position })
        if shows_nothing(kind, counts) { is_in_view = false }
        "<{kind.name} class='{kind.class}'>"
      }
      :leave => {
        if around.size == 1 { continue }
        closed = around.pop() else panic("it's open")
        var before = copy around
        before[before.size - 1].children = closed.position
        is_in_view = is_next_in_view(before, counts) and not shows_nothing(closed.kind, counts)
        "</{closed.kind.name}>"
      }
      :picture(kind) => {
        drawn.in_view.push(is_in_view)
        "<img src=a.jpg class='{kind.class}'>"
      }
      :words => "word ".repeat(30)
      :line => "<br>"
    }

    drawn.whole.add(markup)
    if is_in_view { drawn.cut.add(markup) }
  }

  drawn
}

fn expect_laid_out_as_cut(steps: [Step], wide: Counts, narrow: Counts) {
  for (screen_width, counts) in [(Pixels(501), wide), (Pixels(500), narrow)] {
    drawn = draw(steps, counts)
    found = placed(drawn.whole, header + rows(wide) + rows(narrow, "500"), screen_width)
    expect found.map(place => not place.is_beyond_shows) == drawn.in_view
    expect found.filter(place => not place.is_beyond_shows).map(place => place.top)
      == placed(drawn.cut, header + rows(blank), screen_width).map(place => place.top)
  }
}

test "a page is laid out as if what's out of view on that screen had been cut" (
  steps: List<Step>,
  wide: Counts,
  narrow: Counts,
) {
  expect_laid_out_as_cut(steps, wide, narrow)
}

// A drawn page seldom has such a container between two pictures in view, so this puts one there.
test "a container that shows 0 on a screen is cut too, wherever it is" (
  before: List<Step>,
  after: List<Step>,
) {
  kind = each(Kind.block, :grid, :link)
  var narrow = blank
  narrow[Int(kind)] = 0
  middle: List<Step> = [:picture(:link), :enter(kind), :picture(:link), :leave, :picture(:link)]
  expect_laid_out_as_cut(before + middle + after, blank, narrow)
}

// A container that shows 0 gives up its cell, which may bring a taller picture into an earlier row.
test "a shows above 0 never moves a picture down" (steps: List<Step>, counts: Counts) {
  markup = draw(steps, counts).whole
  screen_width = Pixels(each(390, 1440))
  var zeros = blank
  for at, count in counts {
    if count == 0 { zeros[at] = 0 }
  }

  without = placed(markup, header + rows(zeros), screen_width)
  for at, place in placed(markup, header + rows(counts), screen_width) {
    expect place.top <= without[at].top
  }
}

// Returns the updated page with every `loading` alike, and its warnings.
fn all_but_loading(markup: Str, list: Str) -> (Text, List<Text>) {
  site = Site {
    catalog: catalog.parse("path,width,height,bytes\na.jpg,1200,500,900\na-400.jpg,400,167,100"),
    containers: containers.parse("{header}html,800,,,\n{list}"),
    screens: [Dimensions { width: 1440, height: 900 }, Dimensions { width: 390, height: 844 }],
  }

  updates = page.updates(markup, "index.html", site)
  updated = page.apply(markup, updates).utf8_lossy()
  (
    updated.replace(`loading="lazy"`, `loading="eager"`),
    report.warnings("index.html", updates, site.catalog),
  )
}

test "shows changes nothing but loading" (steps: List<Step>, wide: Counts, narrow: Counts) {
  markup = each("", "<html><body>") + draw(steps, wide).whole
  expect all_but_loading(markup, rows(wide) + rows(narrow, "500"))
    == all_but_loading(markup, rows(blank) + rows(blank, "500"))
}
