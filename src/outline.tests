fn sketch(page: Str) -> Text {
  events(page)
    .map(event => match event {
      :open(element) => "{element.tag.name}("
      :close => ")"
      :text(length) => "{length}"
    })
    .join("")
}

fn tags_as_written(page: [u8]) -> List<Text> {
  events(page).filter_map(event => {
    :open(element) = event else return none
    page[element.start..element.end].utf8_lossy()
  })
}

test "elements nest, and text is measured in characters" {
  expect sketch("<main>\n  <p>où  est</p><img><br/></main>") == "main(p(7)img()br())"
}

test "end tags that may be left out are supplied" {
  expect sketch("<p><b><div></div>") == "p(b())div()"
  expect sketch("<ul><li><ul><li><li></ul><li></ul>") == "ul(li(ul(li()li()))li())"
  expect sketch("<dl><dt><dd><dt></dl>") == "dl(dt()dd()dt())"
  expect sketch("<table><tr><td><td><tr><th></table>") == "table(tr(td()td())tr(th()))"
}

test "a stray end tag closes nothing, and nor does a slash outside SVG" {
  expect sketch("<body><div/></span></body><img>") == "body(div(img()"
  expect sketch("<html><main></html><img>") == "html(main(img()"
  expect sketch("<svg/><svg><path/></svg>") == "svg()svg(path())"
}

test "what only looks like a tag isn't one" {
  page = each(
    "<!-- <img> -->",
    "<script>'<img>'</script>",
    "<textarea><img></textarea>",
    "<title><img></title>",
    "<a title='<img>'>",
    "&lt;img>",
    "<img alt='unfinished>",
  )

  expect not sketch(page).contains("img")
}

test "a tag's place is right whatever comes before it" {
  before = each("", "\u{feff}", "é\r\n&amp;", "</>", "a < b", "<!doctype html>", "<?x?>", "</x>")
  expect tags_as_written("{before}<img alt='>'>x") == ["<img alt='>'>"]
  expect tags_as_written(concat([[0xe9, 0xff], "<img>"])) == ["<img>"]
}
