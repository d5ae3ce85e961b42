// The owner's site, for the tests that run the real main on a simulated machine.
import server/scenarios { CommandResult, read_file, run_command, write_file }
import ./main

const her_files = """
  path,width,height,bytes
  dawn.jpg,1600,1000,400
  dawn-800.jpg,800,500,100
  img/harbor.jpg,2400,1600,900000
  img/harbor-1600.jpg,1600,1067,400000
  img/harbor-1500.jpg,1500,1000,380000
  img/harbor-800.jpg,800,533,120000
  dunes.jpg,2400,1600,900000
  dunes-1600.jpg,1600,1067,400000
  dunes-1200.jpg,1200,800,240000
  dunes-800.jpg,800,533,120000
  dunes-400.jpg,400,267,35000
  a.jpg,1200,500,200000
  a-600.jpg,600,250,60000
  b.jpg,1200,500,200000
  c.jpg,1200,500,200000
  d.jpg,1200,500,200000
  e.jpg,1200,500,200000
  big.jpg,1200,1000,400000
  small.jpg,420,280,40000
  t.jpg,300,200,9000
  logo.png,200,60,4000
  blank.gif,1,1,43
  """

const her_containers = """
  container,width,columns,shows
  main,1200,,
  .lightbox,1400,,0
  .prints,300,,
  .grid,1200,4,
  """

pub const lists = "--files files.csv --containers containers.csv"

pub const home = "<main>\n<img src=dawn.jpg alt=Dawn>\n</main>\n"

pub fn with_site(scene: fn()) {
  scenarios.run(
    main.main,
    autostart: false,
    files: [
      ("files.csv", her_files),
      ("containers.csv", her_containers),
      ("index.html", home),
      ("www/index.html", home),
      ("www/trips/oslo.html", "<main><img src=../dawn.jpg><img src=/dawn.jpg>"),
    ],
    scene,
  )
}

// Writes `page` as index.html, and runs the command on `arguments` and then that.
pub fn run_on(page: Str, containers: Str = her_containers, arguments: Str = "") -> CommandResult {
  write_file("containers.csv", containers)
  write_file("index.html", page)
  run_command("{lists} {arguments} index.html")
}

pub fn refused(message: Str) -> CommandResult {
  CommandResult { exit_code: 2, stderr: "imgtags: {message}\n" }
}

// A page after a run, with that run's warnings and the next one's.
pub data Settled { page: Text, warnings: Text = "", later_warnings: Text = "" }

// Runs the command twice, and expects the second run to change nothing.
pub fn settle(
  page: Str,
  containers: Str = her_containers,
  arguments: Str = "",
  exit_code: u8 = 0,
) -> Settled {
  first = run_on(page, containers, arguments)
  updated = read_file("index.html") else ""
  second = run_on(updated, containers, arguments)
  expect (first.exit_code, second.exit_code) == (exit_code, exit_code)
  expect second.stdout.contains("updated 0 of") and read_file("index.html") == updated
  Settled { page: updated, warnings: first.stderr, later_warnings: second.stderr }
}

// Returns each value that the run wrote for this attribute.
pub fn Settled.values(self, attribute: Str) -> List<Text> {
  @page.split_text(" {attribute}=\"").list()[1..].map(rest => copy rest.cut('"').0)
}

pub fn Settled.loadings(self) -> Text { @values("loading").join(" ") }

// Returns how many warnings about a `srcset` each of the two runs gave.
pub fn Settled.ladder_warnings(self) -> (Int, Int) {
  (@warnings.count(": srcset "), @later_warnings.count(": srcset "))
}

// Returns a tag on a line of its own for each name, such as "a b".
pub fn image_tags(names: Str) -> Text {
  names.words().map(name => "<img src=\"{name}.jpg\">\n").join("")
}

// Returns the `sizes` of a picture that fills the screen up to this width.
pub fn filling(width: Int) -> Text { "(max-width: {width}px) 100vw, {width}px" }

pub const eager = `loading="eager"`
pub const harbor_dimensions = `width="2400" height="1600"`

pub const harbor_srcset =
  `srcset="img/harbor-800.jpg 800w, img/harbor-1600.jpg 1600w, img/harbor.jpg 2400w"`
