// These tests draw a whole portfolio. A model knows what each file really shows, and works out the
// page from that and the README, without reading a file's name or comparing its proportions.
import ./catalog { Pixels }
import ./containers
import ./helpers { Room }
import ./layout { Dimensions }
import ./old_srcset { losses }
import ./page { Site, apply, updates }
import ./report

table Photograph | stem: Str {
  harbor         | "img/harbor"
  dunes          | "img/dunes"
  namesake       | "old/harbor"
  second_take    | "img/harbor-2"
}

// The sides are in thousandths of the long edge. `tight` has the proportions of `full`, and
// `trimmed` is only 2% off them.
table Crop | across: Int | down: Int | mark: Str {
  full     | 1000        | 667       | ""
  tight    | 1000        | 667       | "-tight"
  trimmed  | 1000        | 653       | ""
  upright  | 667         | 1000      | ""
  square   | 1000        | 1000      | ""
}

table Extension | text: Str | is_jpeg: Bool {
  jpg           | "jpg"     | true
  jpeg          | "JPEG"    | true
  webp          | "webp"    | false
}

// 2040 and 680 are exactly 15% below the next larger, and 2041 falls just short of that.
table Edge | pixels: Int {
  largest  | 2400
  too_near | 2041
  step     | 2040
  large    | 1600
  medium   | 800
  smaller  | 680
  thumb    | 400
}

type Naming = plain | width | descriptor | long_edge | both_sides
type Weight = Int where 1 <= it <= 12

data Export { edge: Edge, weight: Weight, naming: Naming }

type Exports = List<Export> where it.size <= 6

// A labeled series is named as if it were the harbor, whatever it shows.
data Series {
  photograph: Photograph,
  crop: Crop,
  extension: Extension,
  is_labeled: Bool,
  exports: Exports,
}

type Portfolio = List<Series> where it.size <= 8

data TrueFile { path: Text, width: Int, height: Int, bytes: Int, label: Text, shows: Text }

fn true_file(series: Series, export: Export) -> TrueFile {
  long_edge = export.edge.pixels
  width = (long_edge * series.crop.across + 500) / 1000
  height = (long_edge * series.crop.down + 500) / 1000
  size: Text = match export.naming {
    :plain => ""
    :width => "-{width}"
    :descriptor => "_{width}w"
    :long_edge => "-{long_edge}px"
    :both_sides => "-{width}x{height}"
  }

  name = series.photograph.stem + series.crop.mark
  TrueFile {
    path: "{if series.is_labeled { "img/harbor" } else { name }}{size}.{series.extension.text}",
    width,
    height,
    bytes: export.weight * long_edge / 400,
    label: if series.is_labeled { name } else { "" },
    shows: "{series.photograph} {series.crop} {series.extension.is_jpeg} {series.is_labeled}",
  }
}

fn true_files(portfolio: [Series]) -> List<TrueFile> {
  var files = List<TrueFile>()
  for series in portfolio {
    for export in series.exports {
      file = true_file(series, export)
      if not files.any(other => other.path == file.path) { files.push(file) }
    }
  }

  files
}

fn model_srcset(named: TrueFile, files: [TrueFile], container: Int) -> Text {
  smaller = files.filter(file => file.shows == named.shows and file.width < named.width)

  // No rule chooses between two files of one width and weight. The program has the last listed as
  // its top rung, and the first listed as a lower one.
  sharp = ([named] + smaller).reversed().filter(file => file.width >= 2 * container)
  var rung = copy (sharp.min_by(file => (file.bytes, file.width)) else named)
  var text = "{rung.path} {rung.width}w"
  loop {
    useful = smaller.filter(file => {
      file.width * 20 <= rung.width * 17 and file.bytes * 10 <= rung.bytes * 9
    })

    rung = useful.min_by(file => (-file.width, file.bytes)) else return text
    text = "{rung.path} {rung.width}w, {text}"
  }
}

// Shows every file in a figure of its own, and compares the whole page with the model's.
fn expect_model_page(portfolio: [Series], container: Pixels, screen: Dimensions) {
  files = true_files(portfolio)
  var list = "path,width,height,bytes,picture\n", page = "<main>", expected = "<main>", top = 0
  for file in files {
    list.add("{file.path},{file.width},{file.height},{file.bytes},{file.label}\n")
    page.add("<figure><img src={file.path} alt='a'></figure>\n")

    slot = min(file.width, container)
    expected.add(
      "<figure><img src={file.path} alt='a' width=\"{file.width}\" height=\"{file.height}\" "
        + "srcset=\"{model_srcset(file, files, container)}\" "
        + "sizes=\"(max-width: {slot}px) 100vw, {slot}px\" "
        + "loading=\"{if top < screen.height { "eager" } else { "lazy" }}\"></figure>\n"
    )

    top += file.height * min(slot, screen.width) / file.width
  }

  site = Site {
    catalog: catalog.parse(list) catch e { panic("the list is valid: {e.message}") },
    containers: containers.parse("container,width\nmain,{container}") catch _ {
      panic("it's valid")
    },
    screens: [screen],
  }

  expect apply(page, updates(page, "index.html", site)).utf8_lossy() == expected
  expect updates(expected, "index.html", site).all(update => not update.changes(expected))
  expect_model_losses(files, site)
}

// Has each tag offer every file, and expects to hear of all but its own and its narrower versions.
fn expect_model_losses(files: [TrueFile], site: Site) {
  everything = files.map(file => "{file.path} {file.width}w").join(", ")
  for named in files {
    page = "<main><img src={named.path} srcset='{everything}'>"
    lost = files.filter(file => {
      file.path != named.path and (file.shows != named.shows or file.width >= named.width)
    })

    said = report.warnings("index.html", updates(page, "index.html", site), site.catalog)
    expect losses(said).join("|") == lost.map(file => copy file.path).join(", ")
  }
}

test "any portfolio's page is the one that a model gives" (
  portfolio: Portfolio,
  container: Room,
  screen_width: Room,
  screen_height: Room,
) {
  expect_model_page(portfolio, container, Dimensions { width: screen_width, height: screen_height })
}

// A drawn portfolio seldom has two series that differ in just one way, so this tries each way.
test "two series that could be confused are told apart, or joined if they're one" {
  first = Series {
    photograph: :harbor,
    crop: :full,
    extension: :jpg,
    is_labeled: each(false, true),
    exports: [
      Export { edge: :largest, weight: 9, naming: :plain },
      Export { edge: :medium, weight: 9, naming: :width },
    ],
  }

  for photograph in Photograph.all {
    for crop in Crop.all {
      for extension in Extension.all {
        for is_labeled in [false, true] {
          exports: Exports = [
            Export { edge: :large, weight: 9, naming: :long_edge },
            Export { edge: :thumb, weight: 9, naming: :both_sides },
          ]

          second = Series { photograph, crop, extension, is_labeled, exports }
          expect_model_page([first, second], 800, Dimensions { width: 1440, height: 900 })
        }
      }
    }
  }
}
