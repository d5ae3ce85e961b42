// The screens that a page is estimated on, and the `up_to` rows that suit narrower ones.
import server/scenarios { read_file, run_command, write_file }
import ./command { Settled, eager, filling, home, lists, refused, run_on, settle, with_site }
import ./containers
import ./helpers { Room, Sight, listed, test_site, values }
import ./layout { Dimensions, Screens, estimates }
import ./outline
import ./page { Site, apply, updates }

test "--screen-height moves the end of the first screen" with scenarios {
  with_site(() => {
    for (height, late_count) in [(750, 1), (751, 0)] {
      _ = run_command("{lists} --site www --screen-height {height} www/trips/oslo.html")
      expect (read_file("www/trips/oslo.html") else "").count("lazy") == late_count
    }
  })
}

test "--screen-width is the room that a picture in no container has" with scenarios {
  (option, srcset, late_count) = each(
    ("", "dawn-800.jpg 800w, dawn.jpg 1600w", 1),
    ("--screen-width 1439", "dawn-800.jpg 800w, dawn.jpg 1600w", 0),
    ("--screen-width 401", "dawn-800.jpg 800w, dawn.jpg 1600w", 0),
    ("--screen-width 400", "dawn-800.jpg 800w", 0),
  )

  with_site(() => {
    write_file("index.html", "<img src=dawn.jpg><img src=dawn.jpg>")
    expect run_command("{lists} {option} index.html").exit_code == 0
    page = read_file("index.html") else ""
    expect page.count("srcset=\"{srcset}\"") == 2
    expect page.count("lazy") == late_count
  })
}

test "on a screen narrower than the container, all that fits is still eager" with scenarios {
  with_site(() => {
    // Each picture is 250 pixels tall on this screen, so three begin on it.
    write_file("index.html", "<main>{"<img src=dawn.jpg>".repeat(4)}")
    expect run_command("{lists} --screen-width 400 --screen-height 750 index.html").exit_code == 0
    page = read_file("index.html") else ""
    expect (page.count("eager"), page.count("lazy")) == (3, 1)

    // Other visitors have wider screens, so the ladder still suits the container.
    expect page.count(`dawn.jpg 1600w" sizes="(max-width: 1200px) 100vw, 1200px"`) == 4
  })
}

test "a picture is on the first screen if it begins above the bottom of any" {
  dimensions = List<Dimensions?>.filled(3, Dimensions { width: 1200, height: 800 })
  desktop = Dimensions { width: 1500, height: 400 }
  (other, expected) = each(
    (desktop, [true, false, false]),
    (Dimensions { width: 1500, height: 401 }, [true, true, false]),
    (Dimensions { width: 300, height: 400 }, [true, true, false]),
    (Dimensions { width: 300, height: 401 }, [true, true, true]),
  )

  screens: Screens = if each(true, false) { [desktop, other] } else { [other, desktop] }
  events = outline.events("<main><img><img></main><img>")
  found = estimates(events, dimensions, containers.parse(listed), screens)
  expect found.map(estimate => estimate.is_on_first_screen) == expected
  expect found.map(estimate => Int(estimate.place.width)) == [600, 600, 1500]
}

test "a tag is lazy just if it's lazy with each screen alone" (
  sights: List<Sight>,
  first: (Room, Room),
  others: List<(Room, Room)>,
) {
  rows = "container,width,columns,up_to\n.grid,900,3,\n.grid,900,2,800\n.grid,900,1,400"
  site = Site { ..test_site(), containers: containers.parse(rows) }
  page = "<div class=grid>{sights.map(sight => sight.text).join("").repeat(2)}"
  screens: Screens = ([first] + others).map(((width, height)) => Dimensions { width, height })
  alone = screens.map(screen => loading_values(page, Site { ..site, screens: [screen] }))
  for at, value in loading_values(page, Site { ..site, screens }) {
    expect value == if alone.all(each => each[at] == "lazy") { "lazy" } else { "eager" }
  }
}

fn loading_values(page: Str, site: Site) -> List<Text> {
  values(apply(page, updates(page, "index.html", site)).utf8_lossy(), "loading")
}

// What follows runs the command on her pages for phones and tablets.

const grid_list = """
  container,width,columns,up_to
  .grid,1200,3,
  .grid,1200,2,900
  .grid,1200,1,600

  """

const grid_sizes = "(max-width: 600px) 100vw, (max-width: 900px) calc(100vw / 2), "
  + "(max-width: 1200px) calc(100vw / 3), 400px"

const dunes = `<img src="dunes.jpg">`

// Returns a finished tag for the dunes, with their narrowest `rung_count` versions.
fn finished(rung_count: Size, sizes: Str, loading: Str = "eager") -> Text {
  rungs = [
    "dunes-400.jpg 400w",
    "dunes-800.jpg 800w",
    "dunes-1200.jpg 1200w",
    "dunes-1600.jpg 1600w",
    "dunes.jpg 2400w",
  ]
  `<img src="dunes.jpg" width="2400" height="1600" `
    + "srcset=\"{rungs[..rung_count].join(", ")}\" sizes=\"{sizes}\" loading=\"{loading}\">"
}

test "her grid's pictures get a size for each screen, and one outside it doesn't" with scenarios {
  in_grid = finished(3, grid_sizes)
  small = `<img src="small.jpg" width="420" height="280" srcset="small.jpg 420w" `
    + `sizes="(max-width: 420px) 100vw, (max-width: 600px) 420px, `
    + `(max-width: 840px) calc(100vw / 2), (max-width: 900px) 420px, `
    + `(max-width: 1200px) calc(100vw / 3), 400px" loading="eager">`
  start = `<main><div class="grid">`
  page = "{start}{finished(2, filling(400))}{in_grid}"
    + "<figure><img src=\"small.jpg\"></figure></div>{dunes}"
  expected = "{start}{in_grid}{in_grid}<figure>{small}</figure></div>{finished(5, filling(1200))}"
  with_site(() => {
    expect settle(page, "{grid_list}main,1200,,") == Settled { page: expected }
  })
}

test "her sidebar, her hidden grid and her portrait follow their own rows" with scenarios {
  list = "container,width,columns,up_to\naside,150,,700\naside,300,,\naside,150,,400\n"
    + ".trio,1000,3,600\n.trio,1000,3,\n.me,200,,\n.me,900,2,500\n"
  aside = finished(2, "(max-width: 150px) 100vw, (max-width: 700px) 150px, 300px")
  trio = finished(2, "(max-width: 1000px) calc(100vw / 3), 334px")
  portrait = finished(3, "(max-width: 500px) 100vw, 200px").replace("<img", "<img class=me")
  page =
    "<aside>{dunes}</aside><div class=trio hidden>{dunes}</div><img class=me src=\"dunes.jpg\">"
  expected = "<aside>{aside}</aside><div class=trio hidden>{trio}</div>{portrait}"
  with_site(() => { expect settle(page, list) == Settled { page: expected } })
}

test "a file is too narrow if a column on any screen is wider" with scenarios {
  page = "<div class=grid><img src=dunes-400.jpg>\n<img src=dunes-800.jpg>"
  with_site(() => {
    expect run_on(page, grid_list).stderr
      == "index.html:1: dunes-400.jpg is narrower than its container; "
        + "name dunes.jpg in src to offer more\n"
  })
}

test "a missing plain row or a repeated up_to stops the run" with scenarios {
  (rows, message) = each(
    ("main,1200,,\n.grid,1200,1,600\n", "3: .grid needs a row with a blank up_to"),
    (
      ".grid,1200,3,\n.grid,1200,2,900\n.grid,1200,1,600\n.grid,800,2,600\n",
      "5: .grid is listed twice with up_to 600",
    ),
  )

  with_site(() => {
    expect run_on(home, "container,width,columns,up_to\n{rows}")
      == refused("containers.csv:{message}")
    expect read_file("index.html") == home
  })
}

test "what begins on her phone's first screen loads at once, listed or not" with scenarios {
  remote = `<img src="https://example.org/x.jpg" width="1500" height="1000"`
  early = finished(5, filling(1200))
  expected = "<main>{early}{early}{remote} {eager}>{early}{finished(5, filling(1200), "lazy")}"
  warnings = "index.html:1: the picture isn't a file of this site, so only its loading is set\n"
  with_site(() => {
    expect settle("<main>{dunes}{dunes}{remote}>{dunes}{dunes}", arguments: "--also-screen 390x844")
      == Settled { page: expected, warnings, later_warnings: warnings }
  })
}

test "each of her screens is estimated with its own rows" with scenarios {
  screens = "--screen-height 200 --also-screen 900x301 --also-screen 600x400"
  expected = "<div class=grid>{finished(3, grid_sizes).repeat(4)}{finished(3, grid_sizes, "lazy")}"
  with_site(() => {
    expect settle("<div class=grid>{dunes.repeat(5)}", grid_list, screens)
      == Settled { page: expected }
  })
}

test "a loose picture suits her widest screen, and a plain container ignores the grid"
    with scenarios {
  pair = "<div class=grid id=pair>"
  card = "</div><div class=grid><p class=card>"
  list = "{grid_list}#pair,800,2,\n.card,300,,\n"
  screens = "--screen-width 390 --screen-height 300 --also-screen 768x100"
  expected = "{finished(4, filling(2400))}{pair}{finished(2, filling(400))}{card}"
    + finished(2, filling(300), "lazy")
  warnings = "index.html:1: dunes.jpg is in no listed container, so it's taken to fill the screen\n"
  with_site(() => {
    expect settle("{dunes}{pair}{dunes}{card}{dunes}", list, screens)
      == Settled { page: expected, warnings, later_warnings: warnings }
  })
}
