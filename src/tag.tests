import html

pub fn with_width(tag: Str) -> Text { with_attribute(tag, :width, "8").utf8_lossy() }

test "a new attribute goes after the last one" {
  expect with_width("<img>") == `<img width="8">`
  expect with_width(`<IMG  alt='a > b &amp; c'  />`) == `<IMG  alt='a > b &amp; c' width="8"  />`
  expect with_width("<img a=1 b a=2>") == `<img a=1 b a=2 width="8">`
  expect with_width("<img src=a.jpg ismap >") == `<img src=a.jpg ismap width="8" >`
  expect with_width(`<img data-width=3 alt="width=4">`)
    == `<img data-width=3 alt="width=4" width="8">`
}

test "a tag with an attribute to a line stays that way" {
  expect with_width("<img\r\n\tsrc=a\r\n>") == "<img\r\n\tsrc=a\r\n\twidth=\"8\"\r\n>"
}

test "an old value is replaced where it stands" {
  old_one = each("width=3", "WIDTH = '3'", `width="3"`, "width")
  expect with_width("<img a {old_one}  b>") == `<img a width="8"  b>`
  expect with_width("<img width=>") == `<img width="8">`
}

test "an old value is still replaced beside text, or before a typo" {
  (before, after) = each(
    ("class=a data-zoom hidden alt ", " ismap"),
    ("src=a.jpg ", " alt=Full view"),
    ("src=a.jpg ", " alt='Ann's'"),
    ("alt='a'", "/"),
  )

  expect with_width("<img {before}width='3'{after}>") == "<img {before}width=\"8\"{after}>"
  expect with_width("<img {before}width=3 {after}>") == "<img {before}width=\"8\" {after}>"
  expect with_width(`<img alt=Full view width="3">`) == `<img alt=Full view width="8">`
  expect with_attribute(`<img sizes="(width >= 9px) 9px">`, :sizes, "8px")
    == `<img sizes="8px">`.bytes
}

test "in a tag with no typo, an old value is replaced however it ends and whatever it holds" {
  value = each(
    "a-800.jpg 800w,\n  a.jpg 1600w",
    "data:image/gif;base64,R0lGOD==",
    "a-800.jpg 1x, a.jpg?v= ",
    "data:image/svg+xml,<svg/>",
    "(calc(40em + 1px) > width) 9px",
  )

  src = each(`src="a.jpg"`, "src=a.jpg")
  expect with_width("<img {src} width=\"{value}\" alt=\"Dawn\">")
    == "<img {src} width=\"8\" alt=\"Dawn\">"
}

test "a value that's already right keeps its spelling" {
  expect with_width("<img WIDTH = 8>") == "<img WIDTH = 8>"
}

test "of a repeated attribute, the one that a browser reads is set" {
  expect with_width("<img width=1 width=2>") == `<img width="8" width=2>`
}

pub fn stripped(tag: Str) -> Text { without_ladder(tag).utf8_lossy() }

test "srcset and sizes go with the space before them, repeats and all" {
  expect stripped("<img a\r\n\tSRCSET = 'x'  b sizes=9px >") == "<img a  b >"
  expect stripped(`<img srcset="x" sizes="y" srcset="z" sizes data-sizes="y">`)
    == `<img data-sizes="y">`
  expect stripped(`<img a="1" srcset="x"b="2" c sizes="y"/>`) == `<img a="1"b="2" c/>`
}

test "the space stays where the rest of the tag would read differently without it" {
  expect stripped(`<img src=a.jpg srcset="x"/>`) == "<img src=a.jpg />"
  expect stripped(`<img src=a.jpg srcset="x"sizes="y"alt="z">`) == `<img src=a.jpg alt="z">`
  expect stripped(`<img ismap srcset="x"alt="z">`) == `<img ismap alt="z">`
  expect stripped(`<img srcset="x"alt="z">`) == `<img alt="z">`
}

table Fragment | text: Str {
  space        | " "
  line         | "\n"
  form_feed    | "\u{c}"
  slash        | "/"
  equals       | "="
  quote        | "\""
  apostrophe   | "'"
  bracket      | "<"
  close        | ">"
  alt          | " alt"
  quoted       | "=\"é &amp;\""
  width        | " width"
  loading      | " LOADING"
  srcset       | " srcset"
  sizes        | " sizes='9px'"
  word         | "x"
}

fn read_back(source: Str) -> html.Tag? {
  var tokens = html.tokenizer(source)
  :start(tag) = try tokens.next() else return none
  if tokens.position == source.size { tag } else { none }
}

test "however a tag is written, a browser sees the new value and no other change" (
  fragments: List<Fragment>,
  attribute: Attribute,
) {
  source = "<img {fragments.map(fragment => fragment.text).join("")}>"
  before = read_back(source) else return
  changed = with_attribute(source, attribute, "8")
  after = read_back(changed.utf8_lossy()) else panic("it's no longer one tag")
  expect after.get(attribute.name) == "8"
  expect after.attributes.filter(((name, _)) => name != attribute.name)
    == before.attributes.filter(((name, _)) => name != attribute.name)
  expect with_attribute(changed, attribute, "8") == changed
}

test "however a tag is written, a browser sees no change but to its ladder" (
  fragments: List<Fragment>,
) {
  source = "<img {fragments.map(fragment => fragment.text).join("")}>"
  before = read_back(source) else return
  changed = stripped(source)
  after = read_back(changed) else panic("it's no longer one tag")
  expect after.name == "img"
  expect after.attributes.filter(((name, _)) => name != "srcset" and name != "sizes")
    == before.attributes.filter(((name, _)) => name != "srcset" and name != "sizes")
  expect stripped(changed) == changed
}
