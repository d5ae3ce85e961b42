import server/scenarios
import ./command { filling, image_tags, settle, with_site }

fn sketch(page: Str) -> Text {
  events(page)
    .map(event => match event {
      :open(element) => "{element.tag.name}("
      :close => ")"
      :text(length) => "{length}"
    })
    .join("")
}

fn tags_as_written(page: [u8]) -> List<Text> {
  events(page).filter_map(event => {
    :open(element) = event else return none
    page[element.start..element.end].utf8_lossy()
  })
}

test "elements nest, and text is measured in characters" {
  expect sketch("<main>\n  <p>où  est</p><img><br/></main>") == "main(p(7)img()br())"
}

test "end tags that may be left out are supplied" {
  expect sketch("<p><b><div></div>") == "p(b())div()"
  expect sketch("<ul><li><ul><li><li></ul><li></ul>") == "ul(li(ul(li()li()))li())"
  expect sketch("<dl><dt><dd><dt></dl>") == "dl(dt()dd()dt())"
  expect sketch("<table><tr><td><td><tr><th></table>") == "table(tr(td()td())tr(th()))"
}

test "her picture has its own container after an end tag that's left out" with scenarios {
  (start, width) = each(
    ("<div class=prints><p>Harbor<dialog class=lightbox><figure>", 1200),
    ("<main><table><tbody class=prints><tr><td>x<tbody><tr><td>", 1200),
    ("<main><table><thead><tr><th>Prints<tbody class=prints><tr><td>", 300),
    ("<main><table><caption class=prints>Harbor<tr><td>", 1200),
    ("<main><table><colgroup class=prints><col><tr><td>", 1200),
    ("<main><p class=prints>x<search>", 1200),
  )

  with_site(() => {
    run = settle(start + image_tags("a"))
    expect run.values("sizes") == [filling(width)]
    expect run.page.contains("a.jpg 1200w") == (width == 1200)
  })
}

test "a drawing's label doesn't end the paragraph that the drawing is in" with scenarios {
  drawing = "<svg><foreignObject><div>Map</div></foreignObject></svg>"
  with_site(() => {
    run = settle("<main><p class=prints>{drawing}{image_tags("a")}</p>")
    expect run.values("sizes") == [filling(300)]
  })
}

test "a stray end tag closes nothing, and nor does a slash outside SVG" {
  expect sketch("<body><div/></span></body><img>") == "body(div(img()"
  expect sketch("<html><main></html><img>") == "html(main(img()"
  expect sketch("<svg/><svg><path/></svg>") == "svg()svg(path())"
}

test "what only looks like a tag isn't one" {
  page = each(
    "<!-- <img> -->",
    "<script>'<img>'</script>",
    "<textarea><img></textarea>",
    "<title><img></title>",
    "<a title='<img>'>",
    "&lt;img>",
    "<img alt='unfinished>",
  )

  expect not sketch(page).contains("img")
}

test "a tag's place is right whatever comes before it" {
  before = each("", "\u{feff}", "é\r\n&amp;", "</>", "a < b", "<!doctype html>", "<?x?>", "</x>")
  expect tags_as_written("{before}<img alt='>'>x") == ["<img alt='>'>"]
  expect tags_as_written(concat([[0xe9, 0xff], "<img>"])) == ["<img>"]
}

// What follows draws a tree of elements, and writes it with and without the end tags that the HTML
// standard's section on optional tags lets an author leave out. In a list of names, / ends an
// element, and `rows` is a tbody whose start tag is left out.

table children_of(name: Str) -> Str {
  "ul"                                      => "li script"
  "dl"                                      => "dt dd"
  "table"                                   => "caption colgroup thead tbody tfoot rows script"
  "colgroup"                                => "col"
  "thead" or "tbody" or "tfoot" or "rows"   => "tr script"
  "tr"                                      => "td th script"
  "select"                                  => "option optgroup hr"
  "optgroup"                                => "option"
  "ruby"                                    => "rt rp span"
  "p" or "span" or "rt" or "rp" or "option" => "span ruby template svg math select img"
  "svg"                                     => "foreignobject desc"
  "math"                                    => "mtext mi"
  "img" or "hr" or "col" or "script"        => ""
  else                                      => "p div ul dl table dialog select ruby span template svg img"
}

const after_paragraph = "address article aside blockquote details dialog div dl fieldset "
  + "figcaption figure footer form h1 h2 h3 h4 h5 h6 header hgroup hr main menu nav ol p pre "
  + "search section table ul /"

table may_end_before(name: Str) -> Str {
  "p"               => after_paragraph
  "li"              => "li /"
  "dt"              => "dt dd"
  "dd"              => "dt dd /"
  "rt" or "rp"      => "rt rp /"
  "optgroup"        => "optgroup hr /"
  "option"          => "option optgroup hr /"
  "caption"         => "colgroup thead tbody tfoot rows /"
  "colgroup"        => "colgroup thead tbody tfoot rows script /"
  "thead"           => "tbody tfoot"
  "tbody" or "rows" => "tbody tfoot /"
  "tfoot"           => "/"
  "tr"              => "tr /"
  "td" or "th"      => "td th /"
  else              => ""
}

// The names of a tree so far, and those of its elements that are still open.
data Tree { names: List<Text> = ["main"], around: List<Text> = ["main"] }

fn Tree.choices(self) -> List<Text> {
  children_of(@around[@around.size - 1]).words().map(name => copy name)
}

fn Tree.enter(edit self, name: Str) {
  @names.push(name)
  @around.push(name)
  if name == "rows" { @enter("tr") }
}

fn Tree.leave_to(edit self, depth: Int) {
  while @around.size > depth {
    _ = @around.pop()
    @names.push("/")
  }
}

// Each bit of `left_out` stands for every eighth of the end tags that may be left out.
fn expect_outline(take tree: Tree, left_out: u8) {
  tree.leave_to(0)
  var page = "", expected = "", around = List<Text>(), optional_count = 0
  for at, name in tree.names {
    if name != "/" {
      around.push(name)
      if name == "rows" { continue }
      page.add("<{name}>")
      expected.add("{name}(")
      continue
    }

    ended = around.pop() else panic("it's open")
    if ended != "rows" { expected.add(")") }
    if ended is "img" | "hr" | "col" { continue }
    if tree.names.get(at + 1) is some(next) and may_end_before(ended).words().has(next) {
      optional_count += 1
      if (left_out >> (optional_count % 8)) & 1 == 1 { continue }
    }

    page.add(if ended == "rows" { "</tbody>" } else { "</{ended}>" })
  }

  expect (page, sketch(page)) == (page, expected)
}

// `leaves` is how many elements end before the next one begins.
data Move { leaves: Leaves?, choice: u8 }

type Leaves = Int where 0 <= it <= 3

test "a tree is read the same, whichever of its optional end tags are left out" (
  moves: List<Move>,
  left_out: u8,
) {
  var tree = Tree {}
  for move in moves {
    tree.leave_to(max(1, tree.around.size - (move.leaves else 0)))
    if tree.choices().is_empty() { tree.leave_to(tree.around.size - 1) }
    choices = tree.choices()
    tree.enter(choices[Int(move.choice) % choices.size])
  }

  for bits in [0, left_out, 0xff] { expect_outline(tree, bits) }
}

// A drawn tree seldom has any given two siblings, so this tries each pair. The first holds its
// first kind of child, which holds its own, and so on.
test "an element is read the same before any sibling, with or without its end tag" {
  path = each("", "ul", "dl", "table", "table tbody", "table rows", "select", "ruby")
  start = each(
    "",
    "table tbody tr td",
    "ul li",
    "dl dd",
    "p template",
    "p svg foreignobject",
    "p math mtext",
  )
  var parent = Tree {}
  for name in "{start} {path}".words() { parent.enter(name) }

  for first in parent.choices() {
    for second in parent.choices() {
      var tree = copy parent
      tree.enter(first)
      for _ in 0..4 {
        var pair = copy tree
        pair.leave_to(parent.around.size)
        pair.enter(second)
        for bits in [u8(0), 0x55, 0xaa, 0xff] { expect_outline(pair, bits) }
        tree.enter(tree.choices().first() else break)
      }
    }
  }
}

test "a paragraph ends before each element that the standard names" {
  for name in after_paragraph.trim_suffix("/").words() {
    expect sketch("<p>x<{name}>") == sketch("<p>x</p><{name}>")
  }
}

test "a rule in a menu, or a block in an object, doesn't end the paragraph around it" {
  expect sketch("<p><select><option><hr></select><img>") == "p(select(option()hr())img()"
  expect sketch("<p><object><div></div></object><img>") == "p(object(div())img()"
}

test "a head ends where the body begins" {
  head = "<html><head><meta><title>Oslo</title><noscript><img></noscript><script></script>"
  body = each("<body><img>", "<main>", "<img>", "Oslo")
  expect sketch(head + body) == sketch("{head}</head>{body}")
}
