// These tests run the real main on a simulated machine.
import file_details
import server/scenarios {
  CommandResult, check_all_or_nothing, check_concurrent, main_host, read_file, run_command,
  write_file,
}

const lists = "--files files.csv --containers containers.csv"

const home = "<main>\n<img src=a.jpg alt=Dawn>\n</main>\n"

const updated_home = """
  <main>
  <img src=a.jpg alt=Dawn width="1600" height="1000" srcset="a-800.jpg 800w, a.jpg 1600w" sizes="(max-width: 800px) 100vw, 800px" loading="eager">
  </main>

  """

fn with_site(scene: fn()) {
  scenarios.run(
    main,
    autostart: false,
    files: [
      ("files.csv", "path,width,height,bytes\na.jpg,1600,1000,400\na-800.jpg,800,500,100\n"),
      ("containers.csv", "container,width\nmain,800\n"),
      ("index.html", home),
      ("www/index.html", home),
      ("www/trips/oslo.html", "<main><img src=../a.jpg><img src=/a.jpg>"),
    ],
    scene,
  )
}

fn refused(message: Str) -> CommandResult {
  CommandResult { exit_code: 2, stderr: "imgtags: {message}\n" }
}

test "a page is updated in place, and a second run changes nothing" with scenarios {
  with_site(() => {
    for count in [1, 0] {
      expect run_command("{lists} index.html")
        == CommandResult { stdout: "index.html: updated {count} of 1 image tag\n" }
      expect read_file("index.html") == updated_home
    }
  })
}

test "a dry run prints each tag that would change, and writes nothing" with scenarios {
  with_site(() => {
    page = "{updated_home}<p>\n<img\n  src=a-800.jpg>"
    write_file("index.html", page)
    expect run_command("{lists} {each("-n", "--dry-run")} index.html").stdout
      == `index.html:5: <img src=a-800.jpg width="800" height="500" srcset="a-800.jpg 800w" `
        + `sizes="(max-width: 800px) 100vw, 800px" loading="eager">`
        + "\nindex.html: would update 1 of 2 image tags\n"
    expect read_file("index.html") == page
  })
}

test "--site says where the file list's paths start" with scenarios {
  with_site(() => {
    expect run_command(
      "{lists} --site www/ ./www/trips/../index.html www/trips/oslo.html"
    ).exit_code == 0
    expect read_file("www/index.html") == updated_home
    expect (read_file("www/trips/oslo.html") else "").contains("../a-800.jpg 800w, ../a.jpg 1600w")
    expect run_command("{lists} --site / index.html").stderr
      == "index.html:2: here/a.jpg isn't in the file list, so only its loading is set\n"
    expect run_command("{lists} --site www index.html")
      == refused("index.html: it isn't inside the site's folder, which --site names")
  })
}

fn link(at: Path, target: Path) {
  main_host().run_function(() => {
    file_details.make_symlink(target, at) catch e { panic("the link can be made: {e}") }
  })
}

test "a page that's a link is updated where it really is" with scenarios {
  with_site(() => {
    link("www/latest.html", "trips/oslo.html")
    link("outer.html", "www/trips/oslo.html")
    link("www/journeys", "trips")
    link("site", "www")
    page = each("www/latest.html", "outer.html", "www/journeys/oslo.html", "site/latest.html")
    expect run_command("{lists} --site {each("www", "site")} {page}")
      == CommandResult { stdout: "{page}: updated 2 of 2 image tags\n" }

    // Its addresses start from the folder that it's really in.
    updated = read_file("www/trips/oslo.html") else ""
    expect updated.contains("../a-800.jpg 800w, ../a.jpg 1600w")
  })
}

test "a link to a page outside the site's folder is refused" with scenarios {
  with_site(() => {
    write_file("www2/index.html", home)
    link("www/up.html", "../index.html")
    link("www/next.html", "../www2/index.html")
    link("www/other", "../www2")
    page = each("www/up.html", "www/next.html", "www/other/index.html", "www2/index.html")
    expect run_command("{lists} --site www {each("", "--dry-run")} {page}")
      == refused("{page}: it isn't inside the site's folder, which --site names")
    expect read_file("index.html") == home
    expect read_file("www2/index.html") == home
  })
}

test "--screen-height moves the end of the first screen" with scenarios {
  with_site(() => {
    for (height, late_count) in [(500, 1), (501, 0)] {
      _ = run_command("{lists} --site www --screen-height {height} www/trips/oslo.html")
      expect (read_file("www/trips/oslo.html") else "").count("lazy") == late_count
    }
  })
}

test "--screen-width is the room that a picture in no container has" with scenarios {
  (option, srcset, late_count) = each(
    ("", "a-800.jpg 800w, a.jpg 1600w", 1),
    ("--screen-width 1439", "a-800.jpg 800w, a.jpg 1600w", 0),
    ("--screen-width 401", "a-800.jpg 800w, a.jpg 1600w", 0),
    ("--screen-width 400", "a-800.jpg 800w", 0),
  )

  with_site(() => {
    write_file("index.html", "<img src=a.jpg><img src=a.jpg>")
    expect run_command("{lists} {option} index.html").exit_code == 0
    page = read_file("index.html") else ""
    expect page.count("srcset=\"{srcset}\"") == 2
    expect page.count("lazy") == late_count
  })
}

test "on a screen narrower than the container, all that fits is still eager" with scenarios {
  with_site(() => {
    // Each picture is 250 pixels tall on this screen, so three begin on it.
    write_file("index.html", "<main>{"<img src=a.jpg>".repeat(4)}")
    expect run_command("{lists} --screen-width 400 --screen-height 750 index.html").exit_code == 0
    page = read_file("index.html") else ""
    expect (page.count("eager"), page.count("lazy")) == (3, 1)

    // Other visitors have wider screens, so the ladder still suits the container.
    expect page.count(`a.jpg 1600w" sizes="(max-width: 800px) 100vw, 800px"`) == 4
  })
}

table Warning | tag: Str                            | exit_code: u8 | message: Str {
  unlisted    | "<main><img src=b%20c.jpg>"         | 1             | "b c.jpg isn't in the file list, so only its loading is set"
  no_src      | "<main><img alt=Dawn>"              | 1             | "the tag has no src, so only its loading is set"
  blank_src   | "<main><img src=' '>"               | 1             | "the tag has no src, so only its loading is set"
  remote      | "<main><img src=//x.example/a.jpg>" | 0             | "the picture isn't a file of this site, so only its loading is set"
  resized     | "<main><img src=a.jpg width=50%>"   | 0             | "width 50% becomes 1600; if that was a display size, set it in CSS"
  lowered     | "<main><img src=a.jpg height=40>"   | 0             | "height 40 becomes 1000; if that was a display size, set it in CSS"
  loose       | "<img src=a.jpg>"                   | 0             | "a.jpg is in no listed container, so it's taken to fill the screen"
  small       | "<p><img src=a-800.jpg>"            | 0             | "a-800.jpg is narrower than its container; name a.jpg in src to offer more"
}

test "a doubtful tag is reported with its line, and the page is still updated" with scenarios {
  warning = each(Warning.all)
  with_site(() => {
    write_file("containers.csv", "container,width\nmain,800\np,801\n")
    write_file("index.html", home + warning.tag)
    expect run_command("{lists} index.html") == CommandResult {
      exit_code: warning.exit_code,
      stdout: "index.html: updated 2 of 2 image tags\n",
      stderr: "index.html:4: {warning.message}\n",
    }
  })
}

test "a hand-written ladder isn't cut without a warning" with scenarios {
  with_site(() => {
    write_file(
      "files.csv",
      "path,width,height,bytes\nlarge/c.jpg,2400,1600,900000\nsmall/c.jpg,800,533,120000\n",
    )

    write_file(
      "index.html",
      `<main><img src=large/c.jpg srcset="small/c.jpg 800w, large/c.jpg 2400w">`,
    )
    expect run_command("{lists} index.html") == CommandResult {
      stdout: "index.html: updated 1 of 1 image tag\n",
      stderr: "index.html:1: srcset loses small/c.jpg, which this ladder can't draw on; "
        + "to join versions, list them under one name or label, with the largest in src\n",
    }

    expect (read_file("index.html") else "").contains(`srcset="large/c.jpg 2400w"`)
  })
}

test "a copied tag's warning says what's removed, and what's left to her" with scenarios {
  by_hand = "by hand, since the tag may have a typo"
  (written, kept, outcome) = each(
    (` srcset="a.jpg" sizes="9px"`, "", ", so srcset and sizes are removed"),
    (` srcset="a.jpg" srcset="a-800.jpg"`, "", ", so srcset is removed"),
    (` srcset="a.jpg"`, ` sizes="9px alt="Dawn"`, ", so srcset is removed; remove sizes {by_hand}"),
    (
      ` sizes="9px"`,
      ` srcset="a.jpg 9w alt="Dawn"`,
      ", so sizes is removed; remove srcset {by_hand}",
    ),
    ("", ` alt='Ann's' srcset="a.jpg" sizes="9px"`, "; remove srcset and sizes {by_hand}"),
  )

  (src, exit_code, problem) = each(
    ("new.jpg", u8(1), "new.jpg isn't in the file list"),
    ("//x.example/a.jpg", u8(0), "the picture isn't a file of this site"),
  )

  with_site(() => {
    write_file("index.html", "<img loading=lazy src={src}{written}{kept}>")
    expect run_command("{lists} index.html") == CommandResult {
      exit_code,
      stdout: "index.html: updated 1 of 1 image tag\n",
      stderr: "index.html:1: {problem}, so only its loading is set\n"
        + "index.html:1: srcset offers a.jpg in place of the picture in src{outcome}\n",
    }

    expect read_file("index.html") == "<img loading=\"eager\" src={src}{kept}>"
  })
}

test "a word or an empty value isn't reported as a display size" with scenarios {
  with_site(() => {
    write_file("index.html", "<main><img src=a.jpg height='' alt=Full width view>")
    expect run_command("{lists} index.html")
      == CommandResult { stdout: "index.html: updated 1 of 1 image tag\n" }
  })
}

test "a mistake in a list stops the run before any page is changed" with scenarios {
  with_site(() => {
    write_file("containers.csv", "container,width\nmain,0\n")
    expect run_command("{lists} index.html")
      == refused("containers.csv:2: width: must be from 1 to 1,000,000")
    expect run_command("--files x.csv --containers containers.csv index.html")
      == refused("x.csv: no such file or folder")
    expect read_file("index.html") == home
  })
}

test "a page that can't be used doesn't stop the others" with scenarios {
  with_site(() => {
    write_file("a.jpg", "\0<img>")
    expect run_command("{lists} a.jpg gone.html index.html") == CommandResult {
      exit_code: 2,
      stdout: "index.html: updated 1 of 1 image tag\n",
      stderr: "imgtags: a.jpg: it isn't HTML in UTF-8 or a similar encoding\n"
        + "imgtags: gone.html: no such file or folder\n",
    }

    expect read_file("a.jpg") == "\0<img>"
    expect read_file("gone.html") is none
  })
}

test "a page in UTF-16 is refused" with scenarios {
  with_site(() => {
    page = concat([[0xff, 0xfe], home.bytes.flat_map(byte => [byte, 0])])
    write_file("index.html", page)
    expect run_command("{lists} index.html")
      == refused("index.html: it isn't HTML in UTF-8 or a similar encoding")
  })
}

test "a wrong command line is refused" with scenarios {
  arguments =
    each(lists, "index.html", "{lists} --screen-height 0 index.html", "{lists} --site x index.html")
  with_site(() => {
    expect run_command(arguments).exit_code == 2
    expect read_file("index.html") == home
  })
}

test "whatever fails, a page is the old one or the new one" with scenarios {
  with_site(() => check_all_or_nothing("{lists} index.html"))
}

test "two runs at once act as if one ran after the other" with scenarios {
  with_site(() => check_concurrent("{lists} index.html", "{lists} index.html"))
}

// The owner's own pages, with her lists.

const her_files = """
  path,width,height,bytes
  img/harbor.jpg,2400,1600,900000
  img/harbor-1600.jpg,1600,1067,400000
  img/harbor-1500.jpg,1500,1000,380000
  img/harbor-800.jpg,800,533,120000
  spacer.gif,1,1,43
  logo.png,200,50,3000
  """

const harbor_srcset =
  `srcset="img/harbor-800.jpg 800w, img/harbor-1600.jpg 1600w, img/harbor.jpg 2400w"`

const harbor_dimensions = `width="2400" height="1600"`
const main_sizes = `sizes="(max-width: 1200px) 100vw, 1200px"`
const eager = `loading="eager"`

// Puts each tag on a line of its own, and expects a run to give its pair, and the next to keep
// that.
fn expect_tags(tags: [(Text, Text)], exit_code: u8, ladder_warnings: Size) {
  write_file("files.csv", her_files)
  write_file("containers.csv", "container,width\nmain,1200\n")
  write_file("index.html", "<main>{tags.map(pair => copy pair.0).join("\n")}")
  for warning_count in [ladder_warnings, 0] {
    outcome = run_command("{lists} --screen-height 20 index.html")
    expect (outcome.exit_code, outcome.stderr.count(": srcset ")) == (exit_code, warning_count)
    expect read_file("index.html") == "<main>{tags.map(pair => copy pair.1).join("\n")}"
  }
}

test "her copied tag loses the harbor's ladder, and a tag with no src keeps it" with scenarios {
  start = `<img src="img/new.jpg" alt="New" ` + harbor_dimensions
  no_src = `<img srcset="img/harbor-800.jpg 800w" sizes="50vw" loading="eager">`
  tags: List<(Text, Text)> = [
    (no_src, no_src),
    ("{start} {harbor_srcset} {main_sizes} {eager}>", "{start} {eager}>"),
  ]
  with_site(() => expect_tags(tags, exit_code: 1, ladder_warnings: 1))
}

test "her tag for another site only loses a ladder that has a listed file" with scenarios {
  copied = `<img src="https://example.org/new.jpg"`
  mixed = `sizes="50vw" srcset="https://example.org/new.jpg 2400w,/img/harbor-800.jpg?v=2 800w"`
  remote =
    `<img src="https://example.org/b.jpg" srcset="https://example.org/b-800.jpg 800w" sizes="50vw"`
  placeholder =
    `<img src="data:image/gif;base64,R0lGOD" srcset="img/harbor-800.jpg 800w" sizes="50vw"`
  tags: List<(Text, Text)> = [
    ("{copied} {mixed} alt='a > b'>", "{copied} alt='a > b' {eager}>"),
    ("{remote}>", "{remote} {eager}>"),
    ("{placeholder}>", "{placeholder} {eager}>"),
  ]

  with_site(() => expect_tags(tags, exit_code: 0, ladder_warnings: 1))
}

test "her first photograph loads at once, after a lightbox, a counter and a spacer" with scenarios {
  counter = `<img src="https://example.org/count.gif" width="1" height="1"`
  spacer = `width="1" height="1" srcset="spacer.gif 1w" sizes="(max-width: 1px) 100vw, 1px"`
  logo = `width="200" height="50" srcset="logo.png 200w" sizes="(max-width: 200px) 100vw, 200px"`
  harbor = "{harbor_dimensions} {harbor_srcset} {main_sizes}"
  tags: List<(Text, Text)> = [
    ("<img id=zoom>", "<img id=zoom {eager}>"),
    ("{counter}><p>An introduction.</p>", "{counter} {eager}><p>An introduction.</p>"),
    ("<img src=spacer.gif>", "<img src=spacer.gif {spacer} {eager}>"),
    ("<img src=img/harbor.jpg>", "<img src=img/harbor.jpg {harbor} {eager}>"),
    ("<img src=logo.png>", "<img src=logo.png {logo} loading=\"lazy\">"),
  ]

  with_site(() => expect_tags(tags, exit_code: 1, ladder_warnings: 0))
}

test "her srcset over two lines, or ending in =, is replaced with no warning" with scenarios {
  value =
    each("img/harbor-1500.jpg 1500w,\n  img/harbor.jpg 2400w", "data:image/gif;base64,R0lGOD==")
  start = `<img src="img/harbor.jpg"`
  written = "{start} srcset=\"{value}\" alt=\"Dawn\">"
  mended = "{start} {harbor_srcset} alt=\"Dawn\" {harbor_dimensions} {main_sizes} {eager}>"
  with_site(() => expect_tags([(written, mended)], exit_code: 0, ladder_warnings: 0))
}

// Her pages for phones and tablets.

const export_files = """
  path,width,height,bytes
  a.jpg,2400,1600,900000
  a-1600.jpg,1600,1067,400000
  a-1200.jpg,1200,800,240000
  a-800.jpg,800,533,120000
  a-400.jpg,400,267,35000
  b.jpg,420,280,40000
  """

const grid_rows = ".grid,1200,3,\n.grid,1200,2,900\n.grid,1200,1,600\n"

const grid_sizes = "(max-width: 600px) 100vw, (max-width: 900px) calc(100vw / 2), "
  + "(max-width: 1200px) calc(100vw / 3), 400px"

// Returns a finished tag for a.jpg, with its narrowest `rung_count` versions.
fn finished(rung_count: Size, sizes: Str, loading: Str = "eager") -> Text {
  rungs = [
    "a-400.jpg 400w", "a-800.jpg 800w", "a-1200.jpg 1200w", "a-1600.jpg 1600w", "a.jpg 2400w",
  ]
  `<img src="a.jpg" width="2400" height="1600" `
    + "srcset=\"{rungs[..rung_count].join(", ")}\" sizes=\"{sizes}\" loading=\"{loading}\">"
}

fn filling(width: Int) -> Text { "(max-width: {width}px) 100vw, {width}px" }

const bare = `<img src="a.jpg">`

fn run_on(rows: Str, page: Str, options: Str = "") -> CommandResult {
  write_file("files.csv", export_files)
  write_file("containers.csv", "container,width,columns,up_to\n{rows}")
  write_file("index.html", page)
  run_command("{lists} {options} index.html")
}

// Expects a run to turn `page` into `expected`, and the next to keep that.
fn expect_page(rows: Str, page: Str, expected: Str, options: Str = "", warnings: Str = "") {
  for before in [page, expected] {
    outcome = run_on(rows, before, options)
    expect outcome.exit_code == 0 and outcome.stderr == warnings
    expect read_file("index.html") == expected
  }
}

test "her grid's pictures get a size for each screen, and one outside it doesn't" with scenarios {
  in_grid = finished(3, grid_sizes)
  small = `<img src="b.jpg" width="420" height="280" srcset="b.jpg 420w" `
    + `sizes="(max-width: 420px) 100vw, (max-width: 600px) 420px, `
    + `(max-width: 840px) calc(100vw / 2), (max-width: 900px) 420px, `
    + `(max-width: 1200px) calc(100vw / 3), 400px" loading="eager">`
  start = `<main><div class="grid">`
  with_site(
    () => expect_page(
      "main,1200,,\n{grid_rows}",
      "{start}{finished(2, filling(400))}{in_grid}<figure><img src=\"b.jpg\"></figure></div>{bare}",
      "{start}{in_grid}{in_grid}<figure>{small}</figure></div>{finished(5, filling(1200))}",
    )
  )
}

test "her sidebar, her hidden grid and her portrait follow their own rows" with scenarios {
  rows = "aside,150,,700\naside,300,,\naside,150,,400\n.trio,1000,3,600\n.trio,1000,3,\n"
    + ".me,200,,\n.me,900,2,500\n"
  aside = finished(2, "(max-width: 150px) 100vw, (max-width: 700px) 150px, 300px")
  trio = finished(2, "(max-width: 1000px) calc(100vw / 3), 334px")
  portrait = finished(3, "(max-width: 500px) 100vw, 200px").replace("<img", "<img class=me")
  with_site(
    () => expect_page(
      rows,
      "<aside>{bare}</aside><div class=trio hidden>{bare}</div><img class=me src=\"a.jpg\">",
      "<aside>{aside}</aside><div class=trio hidden>{trio}</div>{portrait}",
    )
  )
}

test "a file is too narrow if a column on any screen is wider" with scenarios {
  with_site(() => {
    expect run_on(grid_rows, "<div class=grid><img src=a-400.jpg>\n<img src=a-800.jpg>").stderr
      == "index.html:1: a-400.jpg is narrower than its container; name a.jpg in src to offer more\n"
  })
}

test "a missing plain row or a repeated up_to stops the run" with scenarios {
  (rows, message) = each(
    ("main,1200,,\n.grid,1200,1,600\n", "3: .grid needs a row with a blank up_to"),
    (
      ".grid,1200,3,\n.grid,1200,2,900\n.grid,1200,1,600\n.grid,800,2,600\n",
      "5: .grid is listed twice with up_to 600",
    ),
  )

  with_site(() => {
    expect run_on(rows, home) == refused("containers.csv:{message}")
    expect read_file("index.html") == home
  })
}

test "what begins on her phone's first screen loads at once, listed or not" with scenarios {
  remote = `<img src="https://example.org/x.jpg" width="1500" height="1000"`
  early = finished(5, filling(1200))
  with_site(
    () => expect_page(
      "main,1200,,\n",
      "<main>{bare}{bare}{remote}>{bare}{bare}",
      "<main>{early}{early}{remote} {eager}>{early}{finished(5, filling(1200), "lazy")}",
      options: "--also-screen 390x844",
      warnings: "index.html:1: the picture isn't a file of this site, so only its loading is set\n",
    )
  )
}

test "each of her screens is estimated with its own rows" with scenarios {
  with_site(
    () => expect_page(
      grid_rows,
      "<div class=grid>{bare.repeat(5)}",
      "<div class=grid>{finished(3, grid_sizes).repeat(4)}{finished(3, grid_sizes, "lazy")}",
      options: "--screen-height 200 --also-screen 900x301 --also-screen 600x400",
    )
  )
}

test "a loose picture suits her widest screen, and a plain container ignores the grid"
    with scenarios {
  pair = "<div class=grid id=pair>"
  card = "</div><div class=grid><p class=card>"
  with_site(
    () => expect_page(
      "{grid_rows}#pair,800,2,\n.card,300,,\n",
      "{bare}{pair}{bare}{card}{bare}",
      "{finished(4, filling(2400))}{pair}{finished(2, filling(400))}{card}"
        + finished(2, filling(300), "lazy"),
      options: "--screen-width 390 --screen-height 300 --also-screen 768x100",
      warnings: "index.html:1: a.jpg is in no listed container, so it's taken to fill the screen\n",
    )
  )
}

test "--also-screen takes two whole numbers from 1 to 1,000,000, and nothing else" with scenarios {
  with_site(() => {
    for wrong in [
      "390x0", "0x844", "1000001x844", "390x1000001", "390", "390x", "x844", "390x844x2", "390X844",
      "+390x844", "390x-844", "390.5x844", "3_90x844", "390x844px", "390x99999999999999999999", "",
    ] {
      outcome = run_command("{lists} --also-screen 390x844 --also-screen={wrong} index.html")
      expect outcome.exit_code == 2 and outcome.stderr.contains("--also-screen")
      expect read_file("index.html") == home
    }

    screens = "--also-screen 1x1000000 --also-screen 1000000x1 --also-screen 1440x900"
    expect run_command("{lists} {screens} index.html").exit_code == 0
    expect read_file("index.html") == updated_home
  })
}

// Her slideshows and lightboxes.

const slide_files = """
  path,width,height,bytes
  logo.png,200,60,4000
  a.jpg,1200,500,200000
  b.jpg,1200,500,200000
  c.jpg,1200,500,200000
  d.jpg,1200,500,200000
  e.jpg,1200,500,200000
  a-600.jpg,600,250,60000
  tall.jpg,1200,1000,400000
  """

// Returns the page after a run, and expects the next run to keep it.
fn run_slides(list: Str, page: Str, options: Str = "") -> Text {
  write_file("files.csv", slide_files)
  write_file("containers.csv", list)
  write_file("index.html", page)
  expect run_command("{lists} {options} index.html").exit_code == 0
  updated = read_file("index.html") else ""
  expect run_command("{lists} {options} index.html").stdout.contains("updated 0 of")
  updated
}

// Returns each value that a run wrote for this attribute.
fn written(page: Str, attribute: Str) -> List<Text> {
  page.split_text(" {attribute}=\"").list()[1..].map(rest => copy rest.cut('"').0)
}

fn loadings(page: Str) -> Text { written(page, "loading").join(" ") }

fn images(names: Str) -> Text {
  names.words().map(name => "<img src=\"{name}.jpg\">\n").join("")
}

const shows_list = "container,width,shows\nmain,1200,\n"

test "her later slides load late, and the picture below them loads at once" with scenarios {
  slides = "a b c".words().map(name => "<li>{images(name)}</li>").join("")
  with_site(() => {
    page = run_slides(
      "{shows_list}.slides,1200,1",
      "<main><ul class=slides>{slides}</ul>{images("d e")}",
    )
    expect loadings(page) == "eager lazy lazy eager lazy"
    expect written(page, "sizes") == List.filled(5, filling(1200))
  })
}

test "her lightboxes load late, whether hidden, nested or unlisted" with scenarios {
  boxes = "<div class=lightbox><div class=frame>{images("tall")}</div></div>"
    + "<dialog class=lightbox>{images("b")}</dialog>"
    + "<div class=lightbox><img src=https://example.org/x.jpg width=1200 height=900></div>"
  with_site(() => {
    page = run_slides(
      "{shows_list}.lightbox,1400,0\n.frame,1000,5",
      "<main>{images("a")}{boxes}{images("d")}",
    )
    expect loadings(page) == "eager lazy lazy lazy eager"
    expect written(page, "sizes") == [1200, 1000, 1200, 1200].map(width => filling(width))
  })
}

test "her heading is a child, and the text after the last one in view takes no room"
    with scenarios {
  slides = "<h2>Coast</h2>{images("a")}{"word ".repeat(600)}"
    + "<figure hidden>{images("b")}</figure>{images("c")}"
  page = "<main><img src=logo.png><div class=slides>{slides}</div>{images("d")}"
  with_site(() => {
    expect loadings(run_slides("{shows_list}.slides,1200,2", page)) == "eager eager lazy lazy eager"
  })
}

test "her strip's pictures are only lazy if they're out of view on every screen" with scenarios {
  list = "container,width,columns,up_to,shows\nmain,1200,,,\n.strip,1200,3,,3\n.strip,1200,1,600,1"
  strip = "<main><div class=strip>{images("a b c d")}</div>{images("e")}"
  with_site(() => {
    page = run_slides(list, strip, "--also-screen 390x844")
    expect loadings(page) == "eager eager eager lazy eager"
    expect written(page, "sizes")[3]
      == "(max-width: 600px) 100vw, (max-width: 1200px) calc(100vw / 3), 400px"
  })
}

test "her sidebar is out of view on phones alone" with scenarios {
  list = "container,width,up_to,shows\nmain,1200,,\naside,300,,\naside,300,600,0"
  page = "<main>{images("a")}<aside>{images("b")}</aside>{images("c")}"
  phone = "--screen-width 390 --screen-height 844"
  with_site(() => {
    expect loadings(run_slides(list, page, phone)) == "eager lazy eager"
    expect loadings(run_slides(list, page, "{phone} --also-screen 1440x900")) == "eager eager eager"
  })
}

test "her large picture ignores its own shows, and pushes a slide down" with scenarios {
  list = "container,width,shows\nmain,1200,1000000\nimg.big,1200,0\n.slides,1200,1"
  page = "<main><img src=logo.png><img class=big src=tall.jpg><div class=slides>{images("a b")}"
  with_site(() => {
    expect loadings(run_slides(list, page)) == "eager eager lazy lazy"
  })
}

test "a page's first picture loads at once even in a lightbox" with scenarios {
  (box, between, expected) = each(
    ("div", "", "eager lazy eager"),
    ("div", "word ".repeat(2000), "eager lazy lazy"),
    ("dialog", "", "eager lazy eager"),
  )

  page = "<main><{box} class=lightbox>{images("tall b")}</{box}>{between}{images("c")}"
  with_site(() => {
    expect loadings(run_slides("{shows_list}.lightbox,1400,0", page)) == expected
  })
}

test "a wrong shows stops the run" with scenarios {
  with_site(() => {
    write_file("containers.csv", "{shows_list}.slides,1200,-1\n")
    expect run_command("{lists} index.html")
      == refused("containers.csv:3: shows: must be from 0 to 1,000,000")
    expect read_file("index.html") == home
  })
}

test "the help describes shows" with scenarios {
  with_site(() => {
    help = run_command("--help").stdout
    expect help.contains("[,shows]") and help.contains("shows is how many")
  })
}

// Her pages with scripts, code, hidden parts and end tags that are left out.

const mixed_files = """
  path,width,height,bytes
  logo.png,200,60,4000
  blank.gif,1,1,43
  a.jpg,1200,500,200000
  a-600.jpg,600,250,60000
  b.jpg,1200,500,200000
  big.jpg,1200,1000,400000
  t.jpg,300,200,9000
  """

const mixed_containers = """
  container,width,columns,shows
  main,1200,,
  .lightbox,1400,,0
  .prints,300,,
  .grid,1200,4,
  """

// Writes `page` as index.html, and runs the command on `arguments` and then that.
fn run_mixed(page: Str, arguments: Str = "") -> CommandResult {
  write_file("files.csv", mixed_files)
  write_file("containers.csv", mixed_containers)
  write_file("index.html", page)
  run_command("{lists} {arguments} index.html")
}

// Returns the page after a run, and expects the next run to keep it.
fn mixed_page(page: Str, options: Str = "") -> Text {
  expect run_mixed(page, options).exit_code == 0
  updated = read_file("index.html") else ""
  expect run_mixed(updated, options).stdout.contains("updated 0 of")
  updated
}

test "her placeholder and her rollover are left for their scripts to change" with scenarios {
  placeholder = `<img src="blank.gif" data-src="big.jpg" width="1200" height="1000"`
  rollover = `<img src="a.jpg" width="1200" height="500"`
  ladder = ` srcset="a-600.jpg 600w, a.jpg 1200w" sizes="100vw"`
  script = ` onmouseover="this.src='b.jpg'" data-src`
  page = "<main><img src=logo.png>\n{placeholder}>\n{rollover}{ladder}{script}>\n{images("b")}"
  with_site(() => {
    updated = mixed_page(page)
    expect updated.lines()[1..3]
      == ["{placeholder} {eager}>", "{rollover}{script} loading=\"lazy\">"]
    expect loadings(updated) == "eager eager lazy lazy"
    expect run_mixed(page).stderr
      == "index.html:2: the tag has data-src, so only its loading is set\n"
        + "index.html:3: the tag has data-src, so only its loading is set\n"
        + "index.html:3: srcset offers a-600.jpg in place of the picture that a script sets, "
        + "so srcset and sizes are removed\n"
  })
}

test "a file that isn't listed is still a mistake in a tag with data-src" with scenarios {
  with_site(() => {
    outcome = run_mixed("<main><img src=new.gif data-src=b.jpg>")
    expect outcome.exit_code == 1 and outcome.stderr.contains("new.gif isn't in the file list")
  })
}

test "her PHP keeps its bytes, and the rest of its page is updated" with scenarios {
  code = """
    <main>
    <?php if ($n > 0) \{ echo "<img src='big.jpg'>"; } ?>
    <?= $n > 1 ? "<img src='big.jpg'>" : "" ?>
    <?php if ($sale) \{ ?>

    """
  rest = "\n<?php } ?>\n</main>\n"
  finished =
    `<img src="b.jpg" width="1200" height="500" srcset="b.jpg 1200w" ` + "{main_sizes} {eager}>"
  with_site(() => {
    expect run_mixed("{code}<img src=\"b.jpg\">{rest}")
      == CommandResult { stdout: "index.html: updated 1 of 1 image tag\n" }
    expect read_file("index.html") == code + finished + rest
  })
}

test "PHP inside an image tag keeps its bytes" with scenarios {
  attribute = each("alt=<?= $photo->title ?>", `loading="<?= $i ? "lazy" : "eager" ?>"`)
  with_site(() => {
    expect mixed_page("<main><img src=a.jpg {attribute}>").ends_with(" src=a.jpg {attribute}>")
  })
}

const menu = `box.innerHTML = "<img src='a.jpg'>";`

test "her script is refused, and the page after it is still updated" with scenarios {
  with_site(() => {
    write_file("menu.JS", menu)
    expect run_mixed("<main>{images("a")}", "menu.JS") == CommandResult {
      ..refused("menu.JS: it's a script or JSON, and not a page"),
      stdout: "index.html: updated 1 of 1 image tag\n",
    }

    expect read_file("menu.JS") == menu
  })
}

test "a file is refused just if its name, or a link's target, ends as a script's" with scenarios {
  (ending, is_script) = each(
    (".js", true),
    (".mjs", true),
    (".json", true),
    (".Js", true),
    (".MJS", true),
    (".html.JSON", true),
    (".js.html", false),
    (".jsp", false),
    ("js", false),
    (".php", false),
  )

  (named, real) =
    each(("a{ending}", "a{ending}"), ("link.html", "a{ending}"), ("link{ending}", "a.html"))

  with_site(() => {
    write_file(real, home)
    if named != real { link(system.any_path(named), system.any_path(real)) }
    for option in ["--dry-run", ""] {
      outcome = run_command("{lists} {option} {named}")
      expect (outcome == refused("{named}: it's a script or JSON, and not a page")) == is_script
    }

    expect read_file(real) == if is_script { home } else { updated_home }
  })
}

test "her popovers and what's hidden until found take no room" with scenarios {
  big = images("big")
  page = "<main><div popover>{big}</div><div hidden=until-found>{big}</div>{images("a")}"
    + "<div popover=manual>{big}</div>{images("b b")}"
  with_site(() => {
    expect loadings(mixed_page(page)) == "eager eager eager eager eager lazy"
  })
}

test "her thumbnails in closed details take room, and the far ones load late" with scenarios {
  page = "a b b".words()
    .map(name => "<details><summary>{images(name)}</summary>{images("big")}</details>")
    .join("")
  with_site(() => {
    expect loadings(mixed_page("<main>{page}")) == "eager eager eager lazy lazy lazy"
  })
}

test "her picture has its own container after an end tag that's left out" with scenarios {
  (start, width) = each(
    ("<div class=prints><p>Harbor<dialog class=lightbox><figure>", 1200),
    ("<main><table><tbody class=prints><tr><td>x<tbody><tr><td>", 1200),
    ("<main><table><thead><tr><th>Prints<tbody class=prints><tr><td>", 300),
    ("<main><table><caption class=prints>Harbor<tr><td>", 1200),
    ("<main><table><colgroup class=prints><col><tr><td>", 1200),
    ("<main><p class=prints>x<search>", 1200),
  )

  with_site(() => {
    page = mixed_page(start + images("a"))
    expect written(page, "sizes") == [filling(width)]
    expect page.contains("a.jpg 1200w") == (width == 1200)
  })
}

test "a drawing's label doesn't end the paragraph that the drawing is in" with scenarios {
  drawing = "<svg><foreignObject><div>Map</div></foreignObject></svg>"
  with_site(() => {
    page = mixed_page("<main><p class=prints>{drawing}{images("a")}</p>")
    expect written(page, "sizes") == [filling(300)]
  })
}

test "of a closed lightbox at the top of her page, only the first picture loads at once"
    with scenarios {
  page = "<dialog class=lightbox>{images("big a b")}</dialog>"
    + "<main><p>{"<br>x".repeat(40)}</p>{images("a b")}"
  with_site(() => {
    expect loadings(mixed_page(page)) == "eager lazy lazy eager lazy"
    expect loadings(mixed_page("<div class=lightbox>{images("big a")}</div><main>{images("b")}"))
      == "eager lazy eager"
  })
}

test "a lightbox after each of her thumbnails doesn't move them" with scenarios {
  (start, box) = each(("<div class=grid>", "a"), ("<main>", "a"), ("<main>", "div"))
  pair = "{images("t")}<{box} class=lightbox>{images("big")}</{box}>"
  with_site(() => {
    expect loadings(mixed_page(start + pair.repeat(5), "--screen-height 150"))
      == "eager lazy ".repeat(4) + "lazy lazy"
    expect mixed_page(start + pair.repeat(16)).count("eager") == 16
  })
}
