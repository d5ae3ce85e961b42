import html
import server/scenarios { run_command, write_file }
import ./command { lists, with_site }

fn path_at(base: Base, written: Str) -> Text {
  match base.locate(written) {
    :local(address) => address.path
    :elsewhere => "(elsewhere)"
    :outside => "(outside)"
  }
}

fn rewritten(page: Str, src: Str, path: Str) -> Text {
  :local(address) = Base.of_page(page).locate(src) else panic("it's on the site")
  address.written_for(path)
}

test "an address is read as a browser reads it" {
  base = Base.of_page("trips/oslo.html")
  expect path_at(base, each("a.jpg", "./a.jpg", " a.jpg\n", "a.jpg?v=2#x", "x/../a.jpg"))
    == "trips/a.jpg"
  expect path_at(base, each("../img/a b.jpg", "/img/a%20b.jpg", `..\img\a b.jpg`)) == "img/a b.jpg"
  expect path_at(base, "a.\n\tjpg") == "trips/a.jpg"
  expect path_at(base, "/100%.jpg") == "100%.jpg"
  expect path_at(base, "../../a.jpg") == "(outside)"
  expect path_at(base, each("https://x.example/a.jpg", "//x.example/a.jpg", "data:image/gif,"))
    == "(elsewhere)"
}

test "a base element moves relative addresses" {
  base = Base.of_page("trips/oslo.html")
  expect path_at(base.moved_to(each("/", "..", "../", "/index.html")), "a.jpg") == "a.jpg"
  expect path_at(base.moved_to(each("", "#top")), "a.jpg") == "trips/a.jpg"
  expect path_at(base.moved_to("https://x.example/"), each("a.jpg", "/a.jpg")) == "(elsewhere)"
}

test "a srcset is split as a browser splits it" {
  expect in_srcset(each("é.jpg 1x,b.jpg 2x", " ,é.jpg,, b.jpg,", "é.jpg\n8w (1, 2) ,\tb.jpg"))
    == ["é.jpg", "b.jpg"]
  expect in_srcset("a.jpg,b.jpg 2x, data:image/gif;base64,R0==")
    == ["a.jpg,b.jpg", "data:image/gif;base64,R0=="]
  expect in_srcset(each("", " , ")).is_empty()
}

test "a version's address is written the way src is" {
  expect rewritten("index.html", "img/a.jpg", "img/a-800.jpg") == "img/a-800.jpg"
  expect rewritten("trips/oslo.html", "../img/a.jpg", "img/a-800.jpg") == "../img/a-800.jpg"
  expect rewritten("trips/oslo.html", "/img/a.jpg", "img/a-800.jpg") == "/img/a-800.jpg"
  expect rewritten("trips/oslo.html", "big/a.jpg", "trips/small/a.jpg") == "small/a.jpg"
  expect rewritten("trips/oslo.html", "a.jpg", "trips") == "../trips"
  expect rewritten("index.html", "a.jpg?v=2&x=1 2,", "b.jpg") == "b.jpg?v=2&amp;x=1%202%2C"
  expect rewritten("index.html", "a.jpg", `é, "b".jpg`) == "%C3%A9%2C%20%22b%22.jpg"
}

test "her versions' addresses follow src, from a folder, from the top or from a base"
    with scenarios {
  files = """
    Path;Width;Height;Bytes;Camera
    img/old pier.jpg;1600;1000;400000;M6
    img/old pier-800.jpg;800;500;100000;M6

    """
  page = """
    <main><img src="../img/old%20pier.jpg?v=2">
    <img src="/img/old%20pier.jpg"></main>

    """
  preview = """
    www/trips/p.html:1: <img src="../img/old%20pier.jpg?v=2" width="1600" height="1000" srcset="../img/old%20pier-800.jpg?v=2 800w, ../img/old%20pier.jpg?v=2 1600w" sizes="(max-width: 1200px) 100vw, 1200px" loading="eager">
    www/trips/p.html:2: <img src="/img/old%20pier.jpg" width="1600" height="1000" srcset="/img/old%20pier-800.jpg 800w, /img/old%20pier.jpg 1600w" sizes="(max-width: 1200px) 100vw, 1200px" loading="eager">
    www/trips/p.html: would update 2 of 2 image tags
    www/trips/q.html:1: <img src="old%20pier.jpg" width="1600" height="1000" srcset="old%20pier-800.jpg 800w, old%20pier.jpg 1600w" sizes="(max-width: 1200px) 100vw, 1200px" loading="eager">
    www/trips/q.html: would update 1 of 1 image tag

    """
  with_site(() => {
    write_file("files.csv", files)
    write_file("www/trips/p.html", page)
    write_file("www/trips/q.html", `<base href="/img/"><main><img src="old%20pier.jpg"></main>`)
    outcome = run_command("{lists} --site www -n www/trips/p.html www/trips/q.html")
    expect outcome.exit_code == 0 and outcome.stdout == preview
  })
}

table Name | text: Str {
  plain    | "img"
  other    | "trips"
  spaced   | "a, b"
  percent  | "a%20b"
  scheme   | "c:d"
  symbols  | "é?#&\"'"
}

fn path_of(names: [Name], last: Name) -> Text {
  (names.map(name => name.text) + [last.text]).join("/")
}

test "a written address leads back to its file, from any page" (
  page: List<Name>,
  folders: List<Name>,
  file: Name,
  is_from_top: Bool,
) {
  page_path = path_of(page, :plain)
  path = path_of(folders, file)
  written = rewritten(page_path, if is_from_top { "/x.jpg" } else { "x.jpg?a&b" }, path)
  expect not written.bytes.any(byte => byte is ' ' | ',' | '"')
  expect path_at(Base.of_page(page_path), html.unescape_attribute(written)) == path
}
