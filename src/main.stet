// The command: reads the two lists, and updates each page in place.
import cli
import io
import printf
import system
import ./catalog { Pixels }
import ./containers
import ./layout { Dimensions }
import ./page { Site, Update }
import ./report
import ./sheet

// Fills in the width, height, srcset, sizes and loading of each page's image tags.
// In the container list, shows is how many of a container's children are in view when the page
// opens: 0 to 1,000,000, or blank for all. The rest take no room, and their pictures load late.
data Options {
  pages: Pages,                   // the HTML files to update in place
  files: cli.File,                // the file list: path,width,height,bytes[,picture]
  containers: cli.File,           // the container list: container,width[,columns][,up_to][,shows]
  site: cli.File?,                // the site's top folder, if it isn't this one
  screen_width: Pixels = 1440,    // the width of the first screen
  screen_height: Pixels = 900,    // the height of the first screen
  also_screen: List<Dimensions>,  // another screen to estimate, such as 390x844
  dry_run: Bool,                  // print the tags that would change, and write nothing
}

type Pages = List<cli.File> where it.size > 0

Options is cli.Cli {
  pages as "PAGE",
  files as "--files CSV",
  containers as "--containers CSV",
  site as "--site FOLDER",
  screen_width as "--screen-width PIXELS",
  screen_height as "--screen-height PIXELS",
  also_screen as "--also-screen WIDTHxHEIGHT",
  dry_run as "-n --dry-run"
}

// Why a list or a page can't be used.
data Refusal { message: Text }

const mistake_code: u8 = 1
const failure_code: u8 = 2

// Only `update_page` changes a file, and never in a dry run.
claim never uses files except [files.read, update_page]

claim before update_page(_, _, _, is_dry_run) {
  any cli.read<Options>(_, _, _, _, _) returned options { is_dry_run == options.dry_run }
}

fn main() -> u8 {
  options = cli.read<Options>("imgtags") catch e { return cli.report(e) }
  site = read_site(options) catch e { return refuse(e) }
  top = top_folder(options) catch e { return refuse(Refusal { message: e.unquoted() }) }

  // Pages don't depend on each other, so one that fails doesn't stop the rest.
  var exit_code: u8 = 0
  for file in options.pages {
    outcome = update_page(file, top, site, options.dry_run) catch failure {
      exit_code = refuse(match failure {
        UnfitPage(unfit) => Refusal { message: "{file.text()}: {unfit.reason}" }
        io.Error(e) => Refusal { message: e.unquoted() }
      })

      continue
    }

    exit_code = max(exit_code, print_outcome(file.text(), outcome, site))
  }

  exit_code
}

fn refuse(refusal: Refusal) -> u8 {
  io.report(failure_code, "imgtags: {system.unquoted_line(refusal.message)}")
}

fn read_site(options: Options) -> Site {
  Site {
    catalog: read_list(options.files.path(), text => catalog.parse(text)),
    containers: read_list(options.containers.path(), text => containers.parse(text)),
    screens: [Dimensions { width: options.screen_width, height: options.screen_height }]
      + options.also_screen,
  }
}

fn read_list<T: Owned>(path: Path, parse: fn(Str) -> T fails sheet.Invalid) -> T {
  text = io.read_text(path) catch e { fail Refusal { message: e.unquoted() } }
  parse(text) catch e {
    fail Refusal { message: "{path.display()}:{e.line}: {e.message}" }
  }
}

// Returns the full path of the site's top folder, with a slash at its end.
fn top_folder(options: Options) -> Text {
  path = io.real_path(options.site?.path() else ".")
  path.trim_suffix("/") + "/"
}

// A page's updates, and the lines that tell her of them.
data Outcome { updates: List<Update>, lines: List<Text> }

fn update_page(file: cli.File, top: Str, site: Site, is_dry_run: Bool) -> Outcome {
  claim if is_dry_run { io.update never called }
  claim never uses files except [files.read, io.update]

  // It only changes the page that it's given, and only if that's really inside the site's folder.
  claim before io.update(changed, _, _, _) {
    changed.display() == file.path().display() and any io.real_path(asked) returned real {
      asked.display() == changed.display() and real.starts_with(top)
    }
  }

  // It never changes a script, even through a link.
  claim before io.update(_, _, _, _) {
    any io.real_path(_) returned real { not is_script(real) and not is_script(file.text()) }
  }

  path = path_in_site(file, top)
  if is_dry_run { preview(file, path, site) } else { save(file, path, site) }
}

fn preview(file: cli.File, path: Str, site: Site) -> Outcome {
  original = io.read(file.path())
  check_encoding(original)
  updates = page.updates(original, path, site)
  Outcome { updates, lines: report.preview(file.text(), original, updates) }
}

fn save(file: cli.File, path: Str, site: Site) -> Outcome {
  var outcome = Outcome { updates: [], lines: [] }
  io.update(file.path(), contents => {
    // What's saved is the page as it was just read, with each of its image tags updated.
    claim if succeeds {
      contents is some(had) and result == page.apply(had, page.updates(had, path, site))
    }

    original = contents else fail io.error(file.path(), :missing)
    check_encoding(original)
    outcome.updates = page.updates(original, path, site)
    outcome.lines = [report.summary(file.text(), original, outcome.updates)]
    page.apply(original, outcome.updates)
  })

  outcome
}

// Returns the exit code that the page calls for.
fn print_outcome(name: Str, outcome: Outcome, site: Site) -> u8 {
  for warning in report.warnings(name, outcome.updates, site.catalog) {
    Log.line("{system.unquoted_line(warning)}")
  }

  for line in outcome.lines { Console.print(printf.replace_control_chars(line)) }
  if report.has_mistake(outcome.updates) { mistake_code } else { 0 }
}

// Why a file that's named as a page is left alone.
table UnfitPage | reason: Str {
  script        | "it's a script or JSON, and not a page"
  outside_site  | "it isn't inside the site's folder, which --site names"
  binary        | "it isn't HTML in UTF-8 or a similar encoding"
}

// Returns where the page really is, from the site's top folder.
fn path_in_site(file: cli.File, top: Str) -> Text {
  full_path = io.real_path(file.path())
  if is_script(file.text()) or is_script(full_path) { fail UnfitPage.script }
  full_path.strip_prefix(top) else fail UnfitPage.outside_site
}

// This catches a picture that was named by mistake, and UTF-16, whose tags would be missed.
fn check_encoding(contents: [u8]) {
  if contents.has(0) { fail UnfitPage.binary }
}

// The new attributes' double quotes would end the strings in such a file.
fn is_script(path: Str) -> Bool {
  (_, some(extension)) = path.cut_last('.') else return false
  extension.lower_ascii() is "js" | "mjs" | "json"
}
