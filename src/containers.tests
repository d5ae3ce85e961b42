fn width_of(rows: Str, tag: Str) -> Int? {
  :start(element) = html.tokens(tag)[0] else panic("it's a start tag")
  container = try parse("container,width\n{rows}").find(element)
  container.plain.width
}

fn complaint(rows: Str, header: Str = "container,width,columns") -> Text {
  _ = parse("{header}\n{rows}") catch e { return "line {e.line}: {e.message}" }
  ""
}

test "a container is named by its tag, id and classes" {
  tag = "<DIV id=hero class='wide\tgallery'>"
  expect width_of("{each("div", "Div", "#hero", ".wide", "div.gallery.wide#hero")},700", tag) == 700
  expect width_of("{each("p", "#Hero", ".gal", ".hero", "p.wide", ".wide.tall")},700", tag) is none
}

test "the most specific row wins, and then the last" {
  tag = "<div id=hero class='a b'>"
  expect width_of("#hero,1\n.a.b,2\ndiv,3", tag) == 1
  expect width_of(".a.b,2\ndiv.a,4\ndiv,3", tag) == 2
  expect width_of("div.a,4\n.a,5\ndiv,3", tag) == 4
  expect width_of(".b,5\n.a,6", tag) == 6
}

test "a grid's width is shared among its columns" {
  grids = parse("container,width,columns\n.grid,1000,3\nmain,800,\n")
  expect grids.rules.map(rule => Int(rule.container.widest_column())) == [800, 334]
}

test "a mistake is reported with its line" {
  expect complaint("{each("main figure", "a>b", ".", "a..b", "*", "a:hover")},700,")
    == "line 2: a container is named like main, #hero, .gallery or div.gallery"
  expect complaint("main,700,\nMAIN,800,") == "line 3: MAIN is listed twice"
  expect complaint("main,700,0") == "line 2: columns: must be from 1 to 1,000,000"
  expect complaint("main,-1,") == "line 2: width: must be from 1 to 1,000,000"
}

const full_header = "container,width,columns,up_to"

fn container_of(rows: Str, tag: Str = "<p>", header: Str = full_header) -> Frozen<Container> {
  :start(element) = html.tokens(tag)[0] else panic("it's a start tag")
  parse("{header}\n{rows}").find(element) else panic("it's listed")
}

test "a screen gets the row with the smallest up_to that it fits, in any order" {
  grid = container_of(
    each(
      "p,1200,3,\np,1100,2,900\np,1000,,600",
      "p,1000,,600\nP,1100,2,900\np,1200,3, ",
      "p,1100,2,900\np,1200,3,\nmain,5,,600\nmain,6,,\np,1000,1,600",
    )
  )

  for (screen, width, columns) in [(1, 1000, 1), (600, 1000, 1), (601, 1100, 2), (900, 1100, 2)] {
    expect grid.row_on(screen) == Row { width, columns }
  }

  expect grid.row_on(901) == Row { width: 1200, columns: 3 }
}

test "only the plain rows say which container an element belongs to" {
  rows = each(".a,1,,\n.b,2,,\n.a,3,,600", ".b,4,,300\n.a,1,,\n.a,3,,600\n.b,2,,")
  expect container_of(rows, "<p class='a b'>").row_on(500).width == 2
}

test "a narrow row's mistake is reported with its line" {
  expect complaint("main,9,,\n.grid,9,1,900\n.grid,9,1,600\np,9,,1", full_header)
    == "line 3: .grid needs a row with a blank up_to"
  expect complaint(".grid,9,,\ndiv.grid,9,,600", full_header)
    == "line 3: div.grid needs a row with a blank up_to"
  expect complaint("p,9,1,600\np,9,3,\np,9,2,900\nP,8,2,600", full_header)
    == "line 5: P is listed twice with up_to 600"
  expect complaint("p,9,,\np,9,,600\np,8,,", full_header) == "line 4: p is listed twice"
  expect complaint("p,9,,\np,9,,{each(0, -1, 1_000_001)}", full_header)
    == "line 3: up_to: must be from 1 to 1,000,000"
  expect complaint("p,9,,\np,9,,{each("600px", "37.5")}", full_header)
    .starts_with("line 3: up_to: ")
  expect complaint("p,9,,\np,9,,1\np,9,,1000000", full_header) == ""
}

test "the widest column may be on any screen" {
  (rows, width) = each(
    ("p,1200,3,\np,1200,2,900\np,1200,1,600", 600),
    ("p,1200,3,\np,1200,2,901", 451),
    ("p,1200,3,\np,500,1,900", 500),
    ("p,300,,\np,150,,700", 300),
    ("p,300,,\np,150,,1000000", 300),
  )

  expect container_of(rows).widest_column() == width
}

const shows_header = "container,width,up_to,shows"

test "each row has its own shows, and a blank one means all" {
  rows = "p,9,,3\np,9,300,0\np,9,600, \np,9,900,1000000"
  slides = container_of(rows, header: shows_header)
  expect [300, 600, 900, 901].map(screen => slides.row_on(screen).shows)
    == [some(0), none, some(1_000_000), some(3)]
  expect container_of("p,9,,").plain.shows is none
}

test "any other shows is reported with its line" {
  start = "p,9,,1\n{each("main,9,", "p,9,600")}"
  expect complaint("{start},{each(-1, 1_000_001)}", shows_header)
    == "line 3: shows: must be from 0 to 1,000,000"
  expect complaint(
    "{start},{each("all", "1.5", "1e2", "2 3", "99999999999999999999")}",
    shows_header,
  ) == "line 3: shows: must be a whole number"
}
