fn width_of(rows: Str, tag: Str) -> Int? {
  :start(element) = html.tokens(tag)[0] else panic("it's a start tag")
  container = try parse("container,width\n{rows}").find(element)
  container.width
}

fn complaint(rows: Str) -> Text {
  _ = parse("container,width,columns\n{rows}") catch e { return "line {e.line}: {e.message}" }
  ""
}

test "a container is named by its tag, id and classes" {
  tag = "<DIV id=hero class='wide\tgallery'>"
  expect width_of("{each("div", "Div", "#hero", ".wide", "div.gallery.wide#hero")},700", tag) == 700
  expect width_of("{each("p", "#Hero", ".gal", ".hero", "p.wide", ".wide.tall")},700", tag) is none
}

test "the most specific row wins, and then the last" {
  tag = "<div id=hero class='a b'>"
  expect width_of("#hero,1\n.a.b,2\ndiv,3", tag) == 1
  expect width_of(".a.b,2\ndiv.a,4\ndiv,3", tag) == 2
  expect width_of("div.a,4\n.a,5\ndiv,3", tag) == 4
  expect width_of(".b,5\n.a,6", tag) == 6
}

test "a grid's width is shared among its columns" {
  grids = parse("container,width,columns\n.grid,1000,3\nmain,800,\n")
  expect grids.rules.map(rule => Int(rule.container.column_width())) == [800, 334]
}

test "a mistake is reported with its line" {
  expect complaint("{each("main figure", "a>b", ".", "a..b", "*", "a:hover")},700,")
    == "line 2: a container is named like main, #hero, .gallery or div.gallery"
  expect complaint("main,700,\nMAIN,800,") == "line 3: MAIN is listed twice"
  expect complaint("main,700,0") == "line 2: columns: must be from 1 to 1,000,000"
  expect complaint("main,-1,") == "line 2: width: must be from 1 to 1,000,000"
}
