// These tests run the real main on a simulated machine.
import file_details
import server/scenarios {
  CommandResult, check_all_or_nothing, check_concurrent, main_host, read_file, run_command,
  write_file,
}
import ./command {
  Settled, eager, filling, harbor_dimensions, harbor_srcset, home, image_tags, lists, refused,
  run_on, settle, with_site,
}

const updated_home = """
  <main>
  <img src=dawn.jpg alt=Dawn width="1600" height="1000" srcset="dawn-800.jpg 800w, dawn.jpg 1600w" sizes="(max-width: 1200px) 100vw, 1200px" loading="eager">
  </main>

  """

test "a page is updated in place, and a second run changes nothing" with scenarios {
  with_site(() => {
    for count in [1, 0] {
      expect run_command("{lists} index.html")
        == CommandResult { stdout: "index.html: updated {count} of 1 image tag\n" }
      expect read_file("index.html") == updated_home
    }
  })
}

test "a dry run prints each tag that would change, and writes nothing" with scenarios {
  with_site(() => {
    page = "{updated_home}<p>\n<img\n  src=dawn-800.jpg>"
    write_file("index.html", page)
    expect run_command("{lists} {each("-n", "--dry-run")} index.html").stdout
      == `index.html:5: <img src=dawn-800.jpg width="800" height="500" srcset="dawn-800.jpg 800w" `
        + `sizes="(max-width: 800px) 100vw, 800px" loading="eager">`
        + "\nindex.html: would update 1 of 2 image tags\n"
    expect read_file("index.html") == page
  })
}

test "--site says where the file list's paths start" with scenarios {
  with_site(() => {
    expect run_command(
      "{lists} --site www/ ./www/trips/../index.html www/trips/oslo.html"
    ).exit_code == 0
    expect read_file("www/index.html") == updated_home
    expect (read_file("www/trips/oslo.html") else "").contains(
      "../dawn-800.jpg 800w, ../dawn.jpg 1600w"
    )
    expect run_command("{lists} --site / index.html").stderr
      == "index.html:2: here/dawn.jpg isn't in the file list, so only its loading is set\n"
    expect run_command("{lists} --site www index.html")
      == refused("index.html: it isn't inside the site's folder, which --site names")
  })
}

fn link(at: Path, target: Path) {
  main_host().run_function(() => {
    file_details.make_symlink(target, at) catch e { panic("the link can be made: {e}") }
  })
}

test "a page that's a link is updated where it really is" with scenarios {
  with_site(() => {
    link("www/latest.html", "trips/oslo.html")
    link("outer.html", "www/trips/oslo.html")
    link("www/journeys", "trips")
    link("site", "www")
    page = each("www/latest.html", "outer.html", "www/journeys/oslo.html", "site/latest.html")
    expect run_command("{lists} --site {each("www", "site")} {page}")
      == CommandResult { stdout: "{page}: updated 2 of 2 image tags\n" }

    // Its addresses start from the folder that it's really in.
    updated = read_file("www/trips/oslo.html") else ""
    expect updated.contains("../dawn-800.jpg 800w, ../dawn.jpg 1600w")
  })
}

test "a link to a page outside the site's folder is refused" with scenarios {
  with_site(() => {
    write_file("www2/index.html", home)
    link("www/up.html", "../index.html")
    link("www/next.html", "../www2/index.html")
    link("www/other", "../www2")
    page = each("www/up.html", "www/next.html", "www/other/index.html", "www2/index.html")
    expect run_command("{lists} --site www {each("", "--dry-run")} {page}")
      == refused("{page}: it isn't inside the site's folder, which --site names")
    expect read_file("index.html") == home
    expect read_file("www2/index.html") == home
  })
}

test "--screen-height moves the end of the first screen" with scenarios {
  with_site(() => {
    for (height, late_count) in [(750, 1), (751, 0)] {
      _ = run_command("{lists} --site www --screen-height {height} www/trips/oslo.html")
      expect (read_file("www/trips/oslo.html") else "").count("lazy") == late_count
    }
  })
}

test "--screen-width is the room that a picture in no container has" with scenarios {
  (option, srcset, late_count) = each(
    ("", "dawn-800.jpg 800w, dawn.jpg 1600w", 1),
    ("--screen-width 1439", "dawn-800.jpg 800w, dawn.jpg 1600w", 0),
    ("--screen-width 401", "dawn-800.jpg 800w, dawn.jpg 1600w", 0),
    ("--screen-width 400", "dawn-800.jpg 800w", 0),
  )

  with_site(() => {
    write_file("index.html", "<img src=dawn.jpg><img src=dawn.jpg>")
    expect run_command("{lists} {option} index.html").exit_code == 0
    page = read_file("index.html") else ""
    expect page.count("srcset=\"{srcset}\"") == 2
    expect page.count("lazy") == late_count
  })
}

test "on a screen narrower than the container, all that fits is still eager" with scenarios {
  with_site(() => {
    // Each picture is 250 pixels tall on this screen, so three begin on it.
    write_file("index.html", "<main>{"<img src=dawn.jpg>".repeat(4)}")
    expect run_command("{lists} --screen-width 400 --screen-height 750 index.html").exit_code == 0
    page = read_file("index.html") else ""
    expect (page.count("eager"), page.count("lazy")) == (3, 1)

    // Other visitors have wider screens, so the ladder still suits the container.
    expect page.count(`dawn.jpg 1600w" sizes="(max-width: 1200px) 100vw, 1200px"`) == 4
  })
}

table Warning | tag: Str                               | exit_code: u8 | message: Str {
  unlisted    | "<main><img src=b%20c.jpg>"            | 1             | "b c.jpg isn't in the file list, so only its loading is set"
  no_src      | "<main><img alt=Dawn>"                 | 1             | "the tag has no src, so only its loading is set"
  blank_src   | "<main><img src=' '>"                  | 1             | "the tag has no src, so only its loading is set"
  remote      | "<main><img src=//x.example/dawn.jpg>" | 0             | "the picture isn't a file of this site, so only its loading is set"
  resized     | "<main><img src=dawn.jpg width=50%>"   | 0             | "width 50% becomes 1600; if that was a display size, set it in CSS"
  lowered     | "<main><img src=dawn.jpg height=40>"   | 0             | "height 40 becomes 1000; if that was a display size, set it in CSS"
  loose       | "<img src=dawn.jpg>"                   | 0             | "dawn.jpg is in no listed container, so it's taken to fill the screen"
  small       | "<p><img src=dawn-800.jpg>"            | 0             | "dawn-800.jpg is narrower than its container; name dawn.jpg in src to offer more"
}

test "a doubtful tag is reported with its line, and the page is still updated" with scenarios {
  warning = each(Warning.all)
  with_site(() => {
    write_file("containers.csv", "container,width\nmain,800\np,801\n")
    write_file("index.html", home + warning.tag)
    expect run_command("{lists} index.html") == CommandResult {
      exit_code: warning.exit_code,
      stdout: "index.html: updated 2 of 2 image tags\n",
      stderr: "index.html:4: {warning.message}\n",
    }
  })
}

test "a word or an empty value isn't reported as a display size" with scenarios {
  with_site(() => {
    write_file("index.html", "<main><img src=dawn.jpg height='' alt=Full width view>")
    expect run_command("{lists} index.html")
      == CommandResult { stdout: "index.html: updated 1 of 1 image tag\n" }
  })
}

test "a mistake in a list stops the run before any page is changed" with scenarios {
  with_site(() => {
    write_file("containers.csv", "container,width\nmain,0\n")
    expect run_command("{lists} index.html")
      == refused("containers.csv:2: width: must be from 1 to 1,000,000")
    expect run_command("--files x.csv --containers containers.csv index.html")
      == refused("x.csv: no such file or folder")
    expect read_file("index.html") == home
  })
}

test "a page that can't be used doesn't stop the others" with scenarios {
  with_site(() => {
    write_file("dawn.jpg", "\0<img>")
    expect run_command("{lists} dawn.jpg gone.html index.html") == CommandResult {
      exit_code: 2,
      stdout: "index.html: updated 1 of 1 image tag\n",
      stderr: "imgtags: dawn.jpg: it isn't HTML in UTF-8 or a similar encoding\n"
        + "imgtags: gone.html: no such file or folder\n",
    }

    expect read_file("dawn.jpg") == "\0<img>"
    expect read_file("gone.html") is none
  })
}

test "a page in UTF-16 is refused" with scenarios {
  with_site(() => {
    page = concat([[0xff, 0xfe], home.bytes.flat_map(byte => [byte, 0])])
    write_file("index.html", page)
    expect run_command("{lists} index.html")
      == refused("index.html: it isn't HTML in UTF-8 or a similar encoding")
  })
}

test "a wrong command line is refused" with scenarios {
  arguments =
    each(lists, "index.html", "{lists} --screen-height 0 index.html", "{lists} --site x index.html")
  with_site(() => {
    expect run_command(arguments).exit_code == 2
    expect read_file("index.html") == home
  })
}

test "whatever fails, a page is the old one or the new one" with scenarios {
  with_site(() => check_all_or_nothing("{lists} index.html"))
}

test "two runs at once act as if one ran after the other" with scenarios {
  with_site(() => check_concurrent("{lists} index.html", "{lists} index.html"))
}

// The owner's own pages.

test "her first photograph loads at once, after a lightbox, a counter and a spacer" with scenarios {
  counter = `<img src="https://example.org/count.gif" width="1" height="1"`
  spacer = `width="1" height="1" srcset="blank.gif 1w" sizes="(max-width: 1px) 100vw, 1px"`
  logo = `width="200" height="60" srcset="logo.png 200w" sizes="(max-width: 200px) 100vw, 200px"`
  harbor = "{harbor_dimensions} {harbor_srcset} sizes=\"{filling(1200)}\""
  tags: List<(Text, Text)> = [
    ("<main><img id=zoom>", "<main><img id=zoom {eager}>"),
    ("{counter}><p>An introduction.</p>", "{counter} {eager}><p>An introduction.</p>"),
    ("<img src=blank.gif>", "<img src=blank.gif {spacer} {eager}>"),
    ("<img src=img/harbor.jpg>", "<img src=img/harbor.jpg {harbor} {eager}>"),
    ("<img src=logo.png>", "<img src=logo.png {logo} loading=\"lazy\">"),
  ]

  with_site(() => {
    page = tags.map(pair => copy pair.0).join("\n")
    run = settle(page, arguments: "--screen-height 20", exit_code: 1)
    expect run.page == tags.map(pair => copy pair.1).join("\n")
    expect run.ladder_warnings() == (0, 0)
  })
}

// Her pages for phones and tablets.

const grid_list = """
  container,width,columns,up_to
  .grid,1200,3,
  .grid,1200,2,900
  .grid,1200,1,600

  """

const grid_sizes = "(max-width: 600px) 100vw, (max-width: 900px) calc(100vw / 2), "
  + "(max-width: 1200px) calc(100vw / 3), 400px"

const dunes = `<img src="dunes.jpg">`

// Returns a finished tag for the dunes, with their narrowest `rung_count` versions.
fn finished(rung_count: Size, sizes: Str, loading: Str = "eager") -> Text {
  rungs = [
    "dunes-400.jpg 400w",
    "dunes-800.jpg 800w",
    "dunes-1200.jpg 1200w",
    "dunes-1600.jpg 1600w",
    "dunes.jpg 2400w",
  ]
  `<img src="dunes.jpg" width="2400" height="1600" `
    + "srcset=\"{rungs[..rung_count].join(", ")}\" sizes=\"{sizes}\" loading=\"{loading}\">"
}

test "her grid's pictures get a size for each screen, and one outside it doesn't" with scenarios {
  in_grid = finished(3, grid_sizes)
  small = `<img src="small.jpg" width="420" height="280" srcset="small.jpg 420w" `
    + `sizes="(max-width: 420px) 100vw, (max-width: 600px) 420px, `
    + `(max-width: 840px) calc(100vw / 2), (max-width: 900px) 420px, `
    + `(max-width: 1200px) calc(100vw / 3), 400px" loading="eager">`
  start = `<main><div class="grid">`
  page = "{start}{finished(2, filling(400))}{in_grid}"
    + "<figure><img src=\"small.jpg\"></figure></div>{dunes}"
  expected = "{start}{in_grid}{in_grid}<figure>{small}</figure></div>{finished(5, filling(1200))}"
  with_site(() => {
    expect settle(page, "{grid_list}main,1200,,") == Settled { page: expected }
  })
}

test "her sidebar, her hidden grid and her portrait follow their own rows" with scenarios {
  list = "container,width,columns,up_to\naside,150,,700\naside,300,,\naside,150,,400\n"
    + ".trio,1000,3,600\n.trio,1000,3,\n.me,200,,\n.me,900,2,500\n"
  aside = finished(2, "(max-width: 150px) 100vw, (max-width: 700px) 150px, 300px")
  trio = finished(2, "(max-width: 1000px) calc(100vw / 3), 334px")
  portrait = finished(3, "(max-width: 500px) 100vw, 200px").replace("<img", "<img class=me")
  page =
    "<aside>{dunes}</aside><div class=trio hidden>{dunes}</div><img class=me src=\"dunes.jpg\">"
  expected = "<aside>{aside}</aside><div class=trio hidden>{trio}</div>{portrait}"
  with_site(() => { expect settle(page, list) == Settled { page: expected } })
}

test "a file is too narrow if a column on any screen is wider" with scenarios {
  page = "<div class=grid><img src=dunes-400.jpg>\n<img src=dunes-800.jpg>"
  with_site(() => {
    expect run_on(page, grid_list).stderr
      == "index.html:1: dunes-400.jpg is narrower than its container; "
        + "name dunes.jpg in src to offer more\n"
  })
}

test "a missing plain row or a repeated up_to stops the run" with scenarios {
  (rows, message) = each(
    ("main,1200,,\n.grid,1200,1,600\n", "3: .grid needs a row with a blank up_to"),
    (
      ".grid,1200,3,\n.grid,1200,2,900\n.grid,1200,1,600\n.grid,800,2,600\n",
      "5: .grid is listed twice with up_to 600",
    ),
  )

  with_site(() => {
    expect run_on(home, "container,width,columns,up_to\n{rows}")
      == refused("containers.csv:{message}")
    expect read_file("index.html") == home
  })
}

test "what begins on her phone's first screen loads at once, listed or not" with scenarios {
  remote = `<img src="https://example.org/x.jpg" width="1500" height="1000"`
  early = finished(5, filling(1200))
  expected = "<main>{early}{early}{remote} {eager}>{early}{finished(5, filling(1200), "lazy")}"
  warnings = "index.html:1: the picture isn't a file of this site, so only its loading is set\n"
  with_site(() => {
    expect settle("<main>{dunes}{dunes}{remote}>{dunes}{dunes}", arguments: "--also-screen 390x844")
      == Settled { page: expected, warnings, later_warnings: warnings }
  })
}

test "each of her screens is estimated with its own rows" with scenarios {
  screens = "--screen-height 200 --also-screen 900x301 --also-screen 600x400"
  expected = "<div class=grid>{finished(3, grid_sizes).repeat(4)}{finished(3, grid_sizes, "lazy")}"
  with_site(() => {
    expect settle("<div class=grid>{dunes.repeat(5)}", grid_list, screens)
      == Settled { page: expected }
  })
}

test "a loose picture suits her widest screen, and a plain container ignores the grid"
    with scenarios {
  pair = "<div class=grid id=pair>"
  card = "</div><div class=grid><p class=card>"
  list = "{grid_list}#pair,800,2,\n.card,300,,\n"
  screens = "--screen-width 390 --screen-height 300 --also-screen 768x100"
  expected = "{finished(4, filling(2400))}{pair}{finished(2, filling(400))}{card}"
    + finished(2, filling(300), "lazy")
  warnings = "index.html:1: dunes.jpg is in no listed container, so it's taken to fill the screen\n"
  with_site(() => {
    expect settle("{dunes}{pair}{dunes}{card}{dunes}", list, screens)
      == Settled { page: expected, warnings, later_warnings: warnings }
  })
}

test "--also-screen takes two whole numbers from 1 to 1,000,000, and nothing else" with scenarios {
  with_site(() => {
    for wrong in [
      "390x0", "0x844", "1000001x844", "390x1000001", "390", "390x", "x844", "390x844x2", "390X844",
      "+390x844", "390x-844", "390.5x844", "3_90x844", "390x844px", "390x99999999999999999999", "",
    ] {
      outcome = run_command("{lists} --also-screen 390x844 --also-screen={wrong} index.html")
      expect outcome.exit_code == 2 and outcome.stderr.contains("--also-screen")
      expect read_file("index.html") == home
    }

    screens = "--also-screen 1x1000000 --also-screen 1000000x1 --also-screen 1440x900"
    expect run_command("{lists} {screens} index.html").exit_code == 0
    expect read_file("index.html") == updated_home
  })
}

test "a page's first picture loads at once even in a lightbox" with scenarios {
  (box, between, expected) = each(
    ("div", "", "eager lazy eager"),
    ("div", "word ".repeat(2000), "eager lazy lazy"),
    ("dialog", "", "eager lazy eager"),
  )

  page = "<main><{box} class=lightbox>{image_tags("big b")}</{box}>{between}{image_tags("c")}"
  with_site(() => { expect settle(page).loadings() == expected })
}

// Her pages with scripts, code, hidden parts and end tags that are left out.

const menu = `box.innerHTML = "<img src='a.jpg'>";`

test "her script is refused, and the page after it is still updated" with scenarios {
  with_site(() => {
    write_file("menu.JS", menu)
    expect run_on("<main>{image_tags("a")}", arguments: "menu.JS") == CommandResult {
      ..refused("menu.JS: it's a script or JSON, and not a page"),
      stdout: "index.html: updated 1 of 1 image tag\n",
    }

    expect read_file("menu.JS") == menu
  })
}

test "a file is refused just if its name, or a link's target, ends as a script's" with scenarios {
  (ending, is_script) = each(
    (".js", true),
    (".mjs", true),
    (".json", true),
    (".Js", true),
    (".MJS", true),
    (".html.JSON", true),
    (".js.html", false),
    (".jsp", false),
    ("js", false),
    (".php", false),
  )

  (named, real) =
    each(("a{ending}", "a{ending}"), ("link.html", "a{ending}"), ("link{ending}", "a.html"))

  with_site(() => {
    write_file(real, home)
    if named != real { link(system.any_path(named), system.any_path(real)) }
    for option in ["--dry-run", ""] {
      outcome = run_command("{lists} {option} {named}")
      expect (outcome == refused("{named}: it's a script or JSON, and not a page")) == is_script
    }

    expect read_file(real) == if is_script { home } else { updated_home }
  })
}

test "her picture has its own container after an end tag that's left out" with scenarios {
  (start, width) = each(
    ("<div class=prints><p>Harbor<dialog class=lightbox><figure>", 1200),
    ("<main><table><tbody class=prints><tr><td>x<tbody><tr><td>", 1200),
    ("<main><table><thead><tr><th>Prints<tbody class=prints><tr><td>", 300),
    ("<main><table><caption class=prints>Harbor<tr><td>", 1200),
    ("<main><table><colgroup class=prints><col><tr><td>", 1200),
    ("<main><p class=prints>x<search>", 1200),
  )

  with_site(() => {
    run = settle(start + image_tags("a"))
    expect run.values("sizes") == [filling(width)]
    expect run.page.contains("a.jpg 1200w") == (width == 1200)
  })
}

test "a drawing's label doesn't end the paragraph that the drawing is in" with scenarios {
  drawing = "<svg><foreignObject><div>Map</div></foreignObject></svg>"
  with_site(() => {
    run = settle("<main><p class=prints>{drawing}{image_tags("a")}</p>")
    expect run.values("sizes") == [filling(300)]
  })
}

test "of a closed lightbox at the top of her page, only the first picture loads at once"
    with scenarios {
  page = "<dialog class=lightbox>{image_tags("big a b")}</dialog>"
    + "<main><p>{"<br>x".repeat(40)}</p>{image_tags("a b")}"
  with_site(() => {
    expect settle(page).loadings() == "eager lazy lazy eager lazy"
    expect settle("<div class=lightbox>{image_tags("big a")}</div><main>{image_tags("b")}")
        .loadings()
      == "eager lazy eager"
  })
}
