import html

fn with_width(tag: Str) -> Text { with_attribute(tag, :width, "8").utf8_lossy() }

test "a new attribute goes after the last one" {
  expect with_width("<img>") == `<img width="8">`
  expect with_width(`<IMG  alt='a > b &amp; c'  />`) == `<IMG  alt='a > b &amp; c' width="8"  />`
  expect with_width("<img a=1 b a=2>") == `<img a=1 b a=2 width="8">`
  expect with_width("<img src=a.jpg ismap >") == `<img src=a.jpg ismap width="8" >`
  expect with_width(`<img data-width=3 alt="width=4">`)
    == `<img data-width=3 alt="width=4" width="8">`
}

test "a tag with an attribute to a line stays that way" {
  expect with_width("<img\r\n\tsrc=a\r\n>") == "<img\r\n\tsrc=a\r\n\twidth=\"8\"\r\n>"
}

test "an old value is replaced where it stands" {
  old_one = each("width=3", "WIDTH = '3'", `width="3"`, "width")
  expect with_width("<img a {old_one}  b>") == `<img a width="8"  b>`
  expect with_width("<img width=>") == `<img width="8">`
}

test "an old value is still replaced beside text, or before a typo" {
  (before, after) = each(
    ("class=a data-zoom hidden alt ", " ismap"),
    ("src=a.jpg ", " alt=Full view"),
    ("src=a.jpg ", " alt='Ann's'"),
    ("alt='a'", "/"),
  )

  expect with_width("<img {before}width='3'{after}>") == "<img {before}width=\"8\"{after}>"
  expect with_width("<img {before}width=3 {after}>") == "<img {before}width=\"8\" {after}>"
  expect with_width(`<img alt=Full view width="3">`) == `<img alt=Full view width="8">`
  expect with_attribute(`<img sizes="(width >= 9px) 9px">`, :sizes, "8px")
    == `<img sizes="8px">`.bytes
}

test "in a tag with no typo, an old value is replaced however it ends and whatever it holds" {
  value = each(
    "a-800.jpg 800w,\n  a.jpg 1600w",
    "data:image/gif;base64,R0lGOD==",
    "a-800.jpg 1x, a.jpg?v= ",
    "data:image/svg+xml,<svg/>",
    "(calc(40em + 1px) > width) 9px",
  )

  src = each(`src="a.jpg"`, "src=a.jpg")
  expect with_width("<img {src} width=\"{value}\" alt=\"Dawn\">")
    == "<img {src} width=\"8\" alt=\"Dawn\">"
}

test "a value that's already right keeps its spelling" {
  expect with_width("<img WIDTH = 8>") == "<img WIDTH = 8>"
}

test "of a repeated attribute, the one that a browser reads is set" {
  expect with_width("<img width=1 width=2>") == `<img width="8" width=2>`
}

test "text with a typo in it isn't split" {
  expect with_width("<img alt=>") == `<img width="8" alt=>`
  expect with_width(`<img alt="the "blue" hour">`) == `<img width="8" alt="the "blue" hour">`
  expect with_width(`<img alt="a"=b c>`) == `<img width="8" alt="a"=b c>`
  expect with_width("<img alt='Ann's >") == `<img width="8" alt='Ann's >`
  expect with_width("<img src=a <figcaption>") == `<img width="8" src=a <figcaption>`
}

test "a word in text with a stray quote isn't taken for the attribute" {
  text = each(`alt='Ann's width chart'`, `alt="the "full Width view""`)
  expect with_width("<img {text}>") == "<img width=\"8\" {text}>"
  expect with_width("<img width=3 {text}>") == "<img width=\"8\" {text}>"
}

test "a word in text with no quotes isn't taken for the attribute" {
  text = each("alt=Full width view", "alt=“Full width view”", "alt=Print width=40 cm")
  expect with_width("<img {text}>") == "<img width=\"8\" {text}>"
}

test "nor is a measurement in text with a stray quote, or the next tag's own width" {
  text = each(
    `alt='Ann's print, width=40 cm'`,
    `alt="A 12" width=30 cm print"`,
    `alt="12" width`,
    `alt="Dawn><video src="v.mp4" width="640"`,
    `alt="Dawn" <video width="640"`,
  )

  expect with_width("<img {text}>") == "<img width=\"8\" {text}>"
}

test "an old value that has run on into her text isn't overwritten" {
  text = each(
    `width="400><figcaption>Dawn</figcaption><img src="b.jpg"`,
    `width="400><!-- a 12" print --`,
    `width="400>A print, 12" `,
    `width="400 alt="Dawn"`,
    `width="400 alt="`,
    `height="300 alt="Width of the bay"`,
    `width= alt="Dawn"`,
    `width= alt=Dawn`,
    `width=400<figcaption`,
  )

  expect with_width("<img {text}>") == "<img width=\"8\" {text}>"
}

fn stripped(tag: Str) -> Text { without_ladder(tag).utf8_lossy() }

test "srcset and sizes go with the space before them, repeats and all" {
  expect stripped("<img a\r\n\tSRCSET = 'x'  b sizes=9px >") == "<img a  b >"
  expect stripped(`<img srcset="x" sizes="y" srcset="z" sizes data-sizes="y">`)
    == `<img data-sizes="y">`
  expect stripped(`<img a="1" srcset="x"b="2" c sizes="y"/>`) == `<img a="1"b="2" c/>`
}

test "the space stays where the rest of the tag would read differently without it" {
  expect stripped(`<img src=a.jpg srcset="x"/>`) == "<img src=a.jpg />"
  expect stripped(`<img src=a.jpg srcset="x"sizes="y"alt="z">`) == `<img src=a.jpg alt="z">`
  expect stripped(`<img ismap srcset="x"alt="z">`) == `<img ismap alt="z">`
  expect stripped(`<img srcset="x"alt="z">`) == `<img alt="z">`
}

test "one that may be her text stays, and so does one that keeps two others apart" {
  text = each(
    `srcset="x 800w alt="Dawn"`,
    `sizes="9px><figcaption>Dawn</figcaption><img src="b.jpg"`,
    `alt='Ann's sizes chart'`,
    `alt=All sizes sold`,
    `alt='Ann's' srcset="x"`,
    `alt srcset="x" ="y"`,
  )

  expect stripped("<img {text}>") == "<img {text}>"
  expect stripped("<img srcset='x' sizes='y' {text}>") == "<img {text}>"
}

table Fragment | text: Str {
  space        | " "
  line         | "\n"
  form_feed    | "\u{c}"
  slash        | "/"
  equals       | "="
  quote        | "\""
  apostrophe   | "'"
  bracket      | "<"
  close        | ">"
  alt          | " alt"
  quoted       | "=\"é &amp;\""
  width        | " width"
  loading      | " LOADING"
  srcset       | " srcset"
  sizes        | " sizes='9px'"
  word         | "x"
}

fn read_back(source: Str) -> html.Tag? {
  var tokens = html.tokenizer(source)
  :start(tag) = try tokens.next() else return none
  if tokens.position == source.size { tag } else { none }
}

test "however a tag is written, a browser sees the new value and no other change" (
  fragments: List<Fragment>,
  attribute: Attribute,
) {
  source = "<img {fragments.map(fragment => fragment.text).join("")}>"
  before = read_back(source) else return
  changed = with_attribute(source, attribute, "8")
  after = read_back(changed.utf8_lossy()) else panic("it's no longer one tag")
  expect after.get(attribute.name) == "8"
  expect after.attributes.filter(((name, _)) => name != attribute.name)
    == before.attributes.filter(((name, _)) => name != attribute.name)
  expect with_attribute(changed, attribute, "8") == changed
}

test "however a tag is written, a browser sees no change but to its ladder" (
  fragments: List<Fragment>,
) {
  source = "<img {fragments.map(fragment => fragment.text).join("")}>"
  before = read_back(source) else return
  changed = stripped(source)
  after = read_back(changed) else panic("it's no longer one tag")
  expect after.name == "img"
  expect after.attributes.filter(((name, _)) => name != "srcset" and name != "sizes")
    == before.attributes.filter(((name, _)) => name != "srcset" and name != "sizes")
  expect stripped(changed) == changed
}
