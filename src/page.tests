import html
import ./helpers { file_list, updated, updated_bytes, values }

test "a tag gets its dimensions, its ladder and its container's width" {
  expect updated("<main><img src=img/harbor.jpg alt='Dawn'></main>")
    == `<main><img src=img/harbor.jpg alt='Dawn' width="1600" height="1067" `
      + `srcset="img/harbor-400.jpg 400w, img/harbor-800.jpg 800w, img/harbor.jpg 1600w" `
      + `sizes="(max-width: 900px) 100vw, 900px" loading="eager"></main>`
}

test "each crop has a ladder of its own, which suits its container" {
  page = updated("<div class=grid><img src=img/harbor-600.jpg><img src=img/harbor.jpg>")
  expect values(page, "srcset") == [
    "img/harbor-300.jpg 300w, img/harbor-600.jpg 600w",
    "img/harbor-400.jpg 400w, img/harbor-800.jpg 800w",
  ]
}

test "stale values are replaced" {
  page =
    updated("<img src='img/a, b.png' width=1 height=2 srcset='x.jpg 2x' sizes=9px loading=lazy>")
  expect page
    == `<img src='img/a, b.png' width="900" height="1350" srcset="img/a%2C%20b.png 900w" `
      + `sizes="(max-width: 900px) 100vw, 900px" loading="eager">`
}

test "a page in Latin-1 keeps its bytes" {
  before = concat([[0xe9], "<img alt='", [0xe9], "'"])
  expect updated_bytes(concat([before, ">", [0xff]]))
    == concat([before, " loading=\"eager\">", [0xff]])
}

// In each piece, § stands where new attributes belong.
table Piece | text: Str {
  landscape | "<img src=\"img/harbor.jpg\" alt=\"Dawn &amp; 'mist' > sea\"§>"
  square    | "<IMG data-width=3 SRC = 'img/harbor-600.jpg?v=2' class=a§ />"
  portrait  | "<img alt src='/img/a,%20b.png'§\r\n>"
  unlisted  | "<img src=x.jpg title=é§>"
  caption   | "<figcaption>Café  &eacute; width=\"3\"\r\n</figcaption>"
  source    | "<picture><source srcset='img/harbor-300.jpg 300w'>"
  comment   | "<!-- <img src=img/harbor.jpg> -->"
  script    | "<script>'<img src=img/harbor.jpg>'</script>"
  main      | "<main>"
  grid      | "<div class=grid>"
  hidden    | "<div hidden>"
  end       | "</div>"
  stray     | "</>\u{feff}"
}

// Puts § in place of each run of attributes that the program could have added.
fn marked(page: Str) -> Text {
  var output = "", rest = page
  while rest.find_bytes(" loading=\"") is some(at) {
    tag_start = rest[..at].find_last('<') else panic("it's in a tag")
    start = if rest[tag_start..at].find_bytes(" width=\"") is some(n) { tag_start + n } else { at }
    output.add("{rest[..start]}§")
    rest = rest[at..].trim_prefix(" loading=\"eager\"").trim_prefix(" loading=\"lazy\"")
  }

  output + rest
}

test "on any page, attributes are only added, and they obey the rules" (pieces: List<Piece>) {
  plan = pieces.map(piece => piece.text).join("")
  page = updated(plan.replace("§", ""))
  expect marked(page) == plan
  expect updated(page) == page
  expect (values(page, "loading").first() else "eager") == "eager"

  // Each srcset is checked against the file list's own text.
  rows = file_list.replace("\"", "").lines().map(line => copy line)
  for at, list in values(page, "srcset") {
    if list == "-" { continue }
    is_square = values(page, "width")[at] == values(page, "height")[at]
    for entry in list.split_text(", ") {
      (link, some(width)) = entry.trim_suffix("w").cut(' ') else panic("it has a width")
      path = link.cut('?').0.trim_prefix("/").percent_decode() else panic("it's well encoded")
      expect rows.any(row => row.starts_with("{path},{width},"))
      expect rows.any(row => row.starts_with("{path},{width},{width},")) == is_square
    }
  }
}

// Markup that the tokenizer may pass over without a token, or that changes how it reads the rest.
table Scrap | text: Str {
  image     | "<img src=img/harbor.jpg>"
  open      | "<img "
  synonym   | "<image src=img/harbor.jpg>"
  doctype   | "<!doctype "
  question  | "<?x "
  end       | "</"
  bracket   | "<"
  close     | ">"
  quote     | "\""
  equals    | "a="
  comment   | "<!--"
  uncomment | "-->"
  svg       | "<svg>"
  cdata     | "<![CDATA["
  uncdata   | "]]>"
  title     | "<title>"
  untitle   | "</title>"
  pre       | "<pre>\r\n"
  mark      | "\u{feff}"
}

fn tokens_without_settings(page: Str) -> List<html.Token> {
  html.tokens(page).map(token => match token {
    :start(start) if start.name == "img" => :start(html.Tag {
      ..start,
      attributes: start.attributes.filter(((name, _)) => Attribute.from_name(name) is none),
    })
    else => token
  })
}

test "in any tangle of markup, every image tag is updated and nothing else is" (
  scraps: List<Scrap>,
) {
  page = scraps.map(scrap => scrap.text).join("")
  changed = updated(page)
  expect tokens_without_settings(changed) == tokens_without_settings(page)
  expect values(changed, "loading").all(value => value == "eager" or value == "lazy")
  expect updated(changed) == changed
}

test "a damaged page is still updated once and for all" (
  pieces: List<Piece>,
  damage: List<(u16, u8?)>,
) {
  var page = copy "<p>{pieces.map(piece => piece.text).join("").replace("§", "")}".bytes
  for (position, new_byte) in damage {
    if page.is_empty() { break }
    at = Int(position) % page.size
    if new_byte is some(byte) { page[at] = byte } else { _ = page.remove(at) }
  }

  once = updated_bytes(page)
  expect updated_bytes(once) == once
}
