// These tests draw a page and a `shows` for each row. A model cuts out what's out of view as it
// writes the page, going by the ticket's words.
import ./catalog { Pixels }
import ./layout { Dimensions, Place }
import ./outline
import ./page { Site }
import ./report

table Kind | name: Str | class: Str | width: Int | columns: Int {
  block    | "div"     | "block"    | 600        | 1
  grid     | "div"     | "grid"     | 900        | 3
  link     | "span"    | "link"     | 150        | 1
  dialog   | "dialog"  | "dialog"   | 700        | 1
  unlisted | "div"     | ""         | 0          | 0
}

type Few = Int where 0 <= it <= 3

// The last is for the body, whose tag is left out, and not for what's unlisted.
type Counts = [Few?; 5]

type Step = enter(Kind) | leave | picture(Kind) | words | line

fn rows(counts: Counts, up_to: Str = "") -> Text {
  var text = ""
  for kind in Kind.all {
    shows: Text = if counts[Int(kind)] is some(count) { "{count}" } else { "" }
    row: Text = if kind == :unlisted {
      "body,1000,1"
    } else {
      ".{kind.class},{kind.width},{kind.columns}"
    }

    text.add("{row},{up_to},{shows}\n")
  }

  text
}

const header = "container,width,columns,up_to,shows\n"
const blank: Counts = [none; 5]

// `position` is which of its parent's children it is, from 0.
data Opened { kind: Kind, position: Int, children: Int = 0 }

// `cut` is the page without what's out of view, or any container that shows 0. `in_view` has an
// item for each picture.
data Drawn { whole: Text, cut: Text, in_view: List<Bool> }

// Whether something is in view if it comes next in the last of `around`.
fn is_next_in_view(around: [Opened], counts: Counts) -> Bool {
  for depth, opened in around {
    if depth > 0 and opened.kind == :unlisted { continue }
    children_before = around.get(depth + 1)?.position else opened.children
    if counts[Int(opened.kind)] is some(shows) and children_before >= shows { return false }
  }

  true
}

fn shows_nothing(kind: Kind, counts: Counts) -> Bool {
  kind != :unlisted and counts[Int(kind)] == 0
}

fn draw(steps: [Step], counts: Counts) -> Drawn {
  var drawn = Drawn { whole: "", cut: "", in_view: [] }
  var around: List<Opened> = [Opened { kind: :unlisted, position: 0 }]
  for step in steps {
    var is_in_view = is_next_in_view(around, counts)
    position = around[around.size - 1].children
    if step is :enter(_) | :picture(_) | :line { around[around.size - 1].children += 1 }
    markup: Text = match step {
      :enter(kind) => {
        around.push(Opened { kind, position })
        if shows_nothing(kind, counts) { is_in_view = false }
        "<{kind.name} class='{kind.class}'>"
      }
      :leave => {
        if around.size == 1 { continue }
        closed = around.pop() else panic("it's open")
        var before = copy around
        before[before.size - 1].children = closed.position
        is_in_view = is_next_in_view(before, counts) and not shows_nothing(closed.kind, counts)
        "</{closed.kind.name}>"
      }
      :picture(kind) => {
        drawn.in_view.push(is_in_view)
        "<img src=a.jpg class='{kind.class}'>"
      }
      :words => "word ".repeat(30)
      :line => "<br>"
    }

    drawn.whole.add(markup)
    if is_in_view { drawn.cut.add(markup) }
  }

  drawn
}

fn placed(markup: Str, list: Str, screen_width: Pixels) -> List<Place> {
  dimensions =
    List<Dimensions?>.filled(markup.count("<img"), Dimensions { width: 1200, height: 500 })
  layout.places(outline.events(markup), dimensions, containers.parse(header + list), screen_width)
}

fn expect_laid_out_as_cut(steps: [Step], wide: Counts, narrow: Counts) {
  for (screen_width, counts) in [(Pixels(501), wide), (Pixels(500), narrow)] {
    drawn = draw(steps, counts)
    found = placed(drawn.whole, rows(wide) + rows(narrow, "500"), screen_width)
    expect found.map(place => place.is_in_view) == drawn.in_view
    expect found.filter(place => place.is_in_view).map(place => place.top)
      == placed(drawn.cut, rows(blank), screen_width).map(place => place.top)
  }
}

test "a page is laid out as if what's out of view on that screen had been cut" (
  steps: List<Step>,
  wide: Counts,
  narrow: Counts,
) {
  expect_laid_out_as_cut(steps, wide, narrow)
}

// A drawn page seldom has such a container between two pictures in view, so this puts one there.
test "a container that shows 0 on a screen is cut too, wherever it is" (
  before: List<Step>,
  after: List<Step>,
) {
  kind = each(Kind.block, :grid, :link)
  var narrow = blank
  narrow[Int(kind)] = 0
  middle: List<Step> = [:picture(:link), :enter(kind), :picture(:link), :leave, :picture(:link)]
  expect_laid_out_as_cut(before + middle + after, blank, narrow)
}

// A container that shows 0 gives up its cell, which may bring a taller picture into an earlier row.
test "a shows above 0 never moves a picture down" (steps: List<Step>, counts: Counts) {
  markup = draw(steps, counts).whole
  screen_width = Pixels(each(390, 1440))
  var zeros = blank
  for at, count in counts {
    if count == 0 { zeros[at] = 0 }
  }

  without = placed(markup, rows(zeros), screen_width)
  for at, place in placed(markup, rows(counts), screen_width) {
    expect place.top <= without[at].top
  }
}

// Returns the updated page with every `loading` alike, and its warnings.
fn all_but_loading(markup: Str, list: Str) -> (Text, List<Text>) {
  site = Site {
    catalog: catalog.parse("path,width,height,bytes\na.jpg,1200,500,900\na-400.jpg,400,167,100"),
    containers: containers.parse("{header}html,800,,,\n{list}"),
    screens: [Dimensions { width: 1440, height: 900 }, Dimensions { width: 390, height: 844 }],
  }

  updates = page.updates(markup, "index.html", site)
  updated = page.apply(markup, updates).utf8_lossy()
  (
    updated.replace(`loading="lazy"`, `loading="eager"`),
    report.warnings("index.html", updates, site.catalog),
  )
}

test "shows changes nothing but loading" (steps: List<Step>, wide: Counts, narrow: Counts) {
  markup = each("", "<html><body>") + draw(steps, wide).whole
  expect all_but_loading(markup, rows(wide) + rows(narrow, "500"))
    == all_but_loading(markup, rows(blank) + rows(blank, "500"))
}
