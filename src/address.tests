import html

fn path_at(base: Base, written: Str) -> Text {
  match base.locate(written) {
    :local(address) => address.path
    :elsewhere => "(elsewhere)"
    :outside => "(outside)"
  }
}

fn rewritten(page: Str, src: Str, path: Str) -> Text {
  :local(address) = Base.of_page(page).locate(src) else panic("it's on the site")
  address.written_for(path)
}

test "an address is read as a browser reads it" {
  base = Base.of_page("trips/oslo.html")
  expect path_at(base, each("a.jpg", "./a.jpg", " a.jpg\n", "a.jpg?v=2#x", "x/../a.jpg"))
    == "trips/a.jpg"
  expect path_at(base, each("../img/a b.jpg", "/img/a%20b.jpg", `..\img\a b.jpg`)) == "img/a b.jpg"
  expect path_at(base, "a.\n\tjpg") == "trips/a.jpg"
  expect path_at(base, "/100%.jpg") == "100%.jpg"
  expect path_at(base, "../../a.jpg") == "(outside)"
  expect path_at(base, each("https://x.example/a.jpg", "//x.example/a.jpg", "data:image/gif,"))
    == "(elsewhere)"
}

test "a base element moves relative addresses" {
  base = Base.of_page("trips/oslo.html")
  expect path_at(base.moved_to(each("/", "..", "../", "/index.html")), "a.jpg") == "a.jpg"
  expect path_at(base.moved_to(each("", "#top")), "a.jpg") == "trips/a.jpg"
  expect path_at(base.moved_to("https://x.example/"), each("a.jpg", "/a.jpg")) == "(elsewhere)"
}

test "a srcset is split as a browser splits it" {
  expect in_srcset(each("é.jpg 1x,b.jpg 2x", " ,é.jpg,, b.jpg,", "é.jpg\n8w (1, 2) ,\tb.jpg"))
    == ["é.jpg", "b.jpg"]
  expect in_srcset("a.jpg,b.jpg 2x, data:image/gif;base64,R0==")
    == ["a.jpg,b.jpg", "data:image/gif;base64,R0=="]
  expect in_srcset(each("", " , ")).is_empty()
}

test "a version's address is written the way src is" {
  expect rewritten("index.html", "img/a.jpg", "img/a-800.jpg") == "img/a-800.jpg"
  expect rewritten("trips/oslo.html", "../img/a.jpg", "img/a-800.jpg") == "../img/a-800.jpg"
  expect rewritten("trips/oslo.html", "/img/a.jpg", "img/a-800.jpg") == "/img/a-800.jpg"
  expect rewritten("trips/oslo.html", "big/a.jpg", "trips/small/a.jpg") == "small/a.jpg"
  expect rewritten("trips/oslo.html", "a.jpg", "trips") == "../trips"
  expect rewritten("index.html", "a.jpg?v=2&x=1 2,", "b.jpg") == "b.jpg?v=2&amp;x=1%202%2C"
  expect rewritten("index.html", "a.jpg", `é, "b".jpg`) == "%C3%A9%2C%20%22b%22.jpg"
}

table Name | text: Str {
  plain    | "img"
  other    | "trips"
  spaced   | "a, b"
  percent  | "a%20b"
  scheme   | "c:d"
  symbols  | "é?#&\"'"
}

fn path_of(names: [Name], last: Name) -> Text {
  (names.map(name => name.text) + [last.text]).join("/")
}

test "a written address leads back to its file, from any page" (
  page: List<Name>,
  folders: List<Name>,
  file: Name,
  is_from_top: Bool,
) {
  page_path = path_of(page, :plain)
  path = path_of(folders, file)
  written = rewritten(page_path, if is_from_top { "/x.jpg" } else { "x.jpg?a&b" }, path)
  expect not written.bytes.any(byte => byte is ' ' | ',' | '"')
  expect path_at(Base.of_page(page_path), html.unescape_attribute(written)) == path
}
