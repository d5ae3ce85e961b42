// What a page's own markup hides takes no room, but keeps its containers.
import server/scenarios
import ./command { image_tags, settle, with_site }
import ./helpers { is_contained, placed, tops, widths }

test "what's hidden takes no room" {
  (before, after) = each(
    ("<template>", "</template>"),
    ("<noscript>", "</noscript>"),
    ("<div hidden>", "</div>"),
    ("<div style='display: none'>", "</div>"),
    ("<dialog>", "</dialog>"),
    ("<details>", "</details>"),
  )

  page = "<title>Oslo</title><style>a</style>{before}<p>words<img>{after}<img>"
  expect placed(page).map(place => (place.top, place.is_hidden)) == [(0, true), (0, false)]
  expect tops("<details open><img></details><img>") == [0, 800]
}

test "what a browser shows only in place of a video, or in a box that scrolls, takes no room" {
  name = each("video", "audio", "canvas", "textarea", "noembed", "noframes", "datalist")
  expect tops("<{name}>{"word ".repeat(999)}</{name}><p><img>") == [0]
  expect placed("<video><img></video><img>").map(place => place.is_hidden) == [true, false]
}

test "text that isn't laid out in lines doesn't push a picture down" {
  name = each("svg", "select", "iframe", "script")
  expect tops("<{name}>{"word ".repeat(999)}</{name}><p><img>") == [0]
}

test "a hidden picture still has the width of its own container" {
  expect widths("<div class=grid><figure><img><dialog><main><img></dialog><img>") == [300, 600, 300]
  expect widths("<div class=grid hidden><img></div><details><p class=small><img>") == [300, 150]
  expect placed("<dialog class=small><img></dialog><dialog><img>").map(place => is_contained(place))
    == [true, false]
}

test "her popovers and what's hidden until found take no room" with scenarios {
  big = image_tags("big")
  page = "<main><div popover>{big}</div><div hidden=until-found>{big}</div>{image_tags("a")}"
    + "<div popover=manual>{big}</div>{image_tags("b b")}"
  with_site(() => {
    expect settle(page).loadings() == "eager eager eager eager eager lazy"
  })
}

test "her thumbnails in closed details take room, and the far ones load late" with scenarios {
  page = "a b b".words()
    .map(name => "<details><summary>{image_tags(name)}</summary>{image_tags("big")}</details>")
    .join("")
  with_site(() => {
    expect settle("<main>{page}").loadings() == "eager eager eager lazy lazy lazy"
  })
}

// What follows draws nests of containers, some of them hidden.

table Wrapper | name: Str  | class: Str | width: Int? | columns: Int {
  plain       | "div"      | ""         | none        | 1
  link        | "span"     | ""         | none        | 1
  article     | "main"     | ""         | 600         | 1
  grid        | "div"      | "grid"     | 900         | 3
  small       | "span"     | "small"    | 150         | 1
  dialog      | "dialog"   | "small"    | 150         | 1
  spare       | "template" | ""         | none        | 1
}

type Step = enter(Wrapper, is_hidden: Bool) | leave | picture

test "each picture has the width of its nearest container, whatever is hidden" (steps: List<Step>) {
  var page = "", around = List<Wrapper>(), expected = List<(Int, Bool)>()
  for step in steps {
    match step {
      :enter(wrapper, is_hidden) => {
        page.add("<{wrapper.name} class='{wrapper.class}' {if is_hidden { "hidden" } else { "" }}>")
        around.push(wrapper)
      }
      :leave => if around.pop() is some(wrapper) { page.add("</{wrapper.name}>") }
      :picture => {
        page.add("<img>")
        width = around.filter_map(wrapper => (try wrapper.width) / wrapper.columns).last()
        expected.push((width else 1500, width is not none))
      }
    }
  }

  expect placed(page).map(place => (Int(place.width), is_contained(place))) == expected
}

table Marking | text: Str                     | hides: Bool {
  absent      | ""                            | false
  lookalike   | "popovertarget=menu"          | false
  described   | "aria-hidden=true"            | false
  restyled    | "popover style=display:block" | false
  hidden      | "hidden"                      | true
  worded      | "hidden=false"                | true
  until_found | "hidden=until-found"          | true
  capitals    | "HIDDEN=Until-Found"          | true
  popover     | "popover"                     | true
  manual      | "popover=manual"              | true
  styled      | "style=display:none"          | true
}

// `.single` shows one child.
table Holder | name: Str | attributes: Str {
  block      | "div"     | ""
  link       | "span"    | "class=small"
  grid       | "div"     | "class=grid"
  open       | "details" | "open"
  closed     | "details" | ""
  single     | "details" | "class=single"
  summary    | "summary" | ""
}

// An element's marking is none as often as not, so that much of a page is shown.
type Markup = enter(Holder, Marking?) | leave | picture(Marking?) | words

data Opened { holder: Holder, is_shown: Bool, has_summary: Bool = false }

// The cut page has every `details` open.
fn expect_hidden_as_cut(steps: [Markup]) {
  var whole = "", cut = "", around = List<Opened>(), shown = List<Bool>()
  for step in steps {
    var is_shown = around.last()?.is_shown else true
    if step is not :leave and edit around.last() is some(parent) {
      is_summary = step is :enter(:summary, _)
      if parent.holder is :closed | :single and (parent.has_summary or not is_summary) {
        is_shown = false
      }

      if is_summary { parent.has_summary = true }
    }

    marking = match step {
      :enter(_, drawn) | :picture(drawn) => drawn else :absent
      :leave | :words => Marking.absent
    }

    if marking.hides { is_shown = false }
    markup: Text = match step {
      :enter(holder, _) => {
        around.push(Opened { holder, is_shown })
        "<{holder.name} {holder.attributes} §>"
      }
      :leave => "</{(around.pop() else continue).holder.name}>"
      :picture(_) => {
        shown.push(is_shown)
        "<img §>"
      }
      :words => "word ".repeat(30)
    }

    whole.add(markup.replace("§", marking.text))
    if is_shown { cut.add(markup.replace("§", "open")) }
  }

  rows = "container,width,columns,shows\n.grid,900,3,\n.small,150,,\n.single,600,,1"
  expect placed(whole, rows).map(place => not place.is_hidden) == shown
  expect placed(whole, rows).filter(place => not place.is_hidden) == placed(cut, rows)
}

test "a page is laid out as if what's hidden had been cut" (steps: List<Markup>) {
  expect_hidden_as_cut(steps)
}

// A drawn page seldom has a summary straight inside a `details`, so this puts one there.
test "closed details are laid out as if they were open, and held only their first summary" (
  before: List<Markup>,
  inside: List<Markup>,
  after: List<Markup>,
) {
  details: List<Markup> = [:enter(each(Holder.closed, :single), none)]
  earlier: List<Markup> = if each(true, false) { [:words, :picture(none)] } else { [] }
  summary: List<Markup> = [:enter(:summary, none), :picture(none)] + inside + [:leave]
  expect_hidden_as_cut(before + details + earlier + summary + summary + after)
}
