import server/scenarios { write_file }
import ./command { run_on, with_site }

const header = "path,width,height,bytes\n"

fn is_one_picture(first: Str, second: Str) -> Bool {
  catalog = parse("{header}{first},9\n{second},9\n")
  catalog.by_picture.size == 1
}

fn complaint(text: Str) -> Text {
  _ = parse(text) catch e { return "line {e.line}: {e.message}" }
  ""
}

test "a file is found by its path, with its numbers" {
  catalog = parse("{header}./img/a.jpg,1600,1067,300000\n")
  version = catalog.find("img/a.jpg") else panic("it's listed")
  expect (version.width, version.height, version.bytes) == (1600, 1067, 300000)
  expect catalog.find("a.jpg") is none
}

test "a spreadsheet's export is read" {
  catalog = parse("\u{feff}Bytes; Path; Height; Width; Camera\r\n9; img\\a, b.jpg; 2; 3; M6\r\n")
  expect catalog.find("img/a, b.jpg")?.width == 3
}

test "a name may end in the file's own size" {
  size = each("-800", "_800", "-800w", "-800px", "-1200", "-1200px", "-800x1200")
  expect is_one_picture("a.jpg,2000,3000", "a{size}.jpg,800,1200")
}

test "any other difference in the name makes another picture" {
  expect not is_one_picture("IMG_4021.jpg,1600,1067", "IMG_4022.jpg,800,533")
  expect not is_one_picture("a-1600.jpg,1600,1067", "a-tight-800.jpg,800,533")
  expect not is_one_picture("a.jpg,1600,1067", "a800.jpg,800,533")
  expect not is_one_picture("a.jpg,1600,1067", "a-533.jpg,800,533")
  expect not is_one_picture("2024/a-1600.jpg,1600,1067", "2025/a-800.jpg,800,533")
}

test "a camera's number isn't a size, even if it's the file's own width" {
  expect not is_one_picture("IMG_4032.jpg,4032,3024", "IMG_1600.jpg,1600,1200")
  expect is_one_picture("IMG_1600.jpg,1600,1200", "IMG_1600-800.jpg,800,600")
}

test "a name that only resembles a camera's still ends in its size" {
  name = each("sea_1600", "hero_img_1600", "OSLO_1600", "001_1600", "NYC-1600", "NYC_1600w")
  expect is_one_picture("{name.replace("1600", "2400")}.jpg,2400,1800", "{name}.jpg,1600,1200")
  expect is_one_picture("IMG.jpg,2400,1800", "IMG_800.jpg,800,600")
}

table Camera | prefix: Str {
  phone      | "IMG_"
  nikon      | "trips/DSC_"
  adobe_rgb  | "_MG_"
  initials   | "v1.2/AKB_"
  lowercased | "img/dsc_"
  hyphenated | "img-"
  dated      | "2026-06-01-oslo_IMG_"
}

// Numbers and sizes come from the same few, so that they often coincide.
table Figure | value: Int {
  small      | 1200
  medium     | 1600
  large      | 2400
}

data Shot { number: Figure, long_edge: Figure, is_upright: Bool, is_size_in_name: Bool }

fn row_of(camera: Camera, shot: Shot) -> Text {
  (long, short) = (shot.long_edge.value, shot.long_edge.value * 3 / 4)
  (width, height) = if shot.is_upright { (short, long) } else { (long, short) }
  size = if shot.is_size_in_name { "_{long}" } else { "" }
  "{camera.prefix}{shot.number.value}{size}.jpg,{width},{height}"
}

test "a camera's files are one picture just if they have one number" (
  camera: Camera,
  first: Shot,
  second: Shot,
) {
  (one, other) = (row_of(camera, first), row_of(camera, second))
  if one.cut(',').0 == other.cut(',').0 { return }
  expect is_one_picture(one, other) == (first.number == second.number)
}

test "a dot in a folder's name doesn't begin a format" {
  expect is_one_picture("v1.2/a,1600,1067", "v1.2/a-800,800,533")
  expect not is_one_picture("v1.2/a,1600,1067", "v1-800.2/a,800,533")
}

test "formats are kept apart" {
  expect not is_one_picture("a.jpg,1600,1067", "a-800.webp,800,533")
  expect is_one_picture("a.JPG,1600,1067", "a-800.jpeg,800,533")
}

test "a label joins files or parts them, whatever their names" {
  catalog = parse("""
    path,width,height,bytes,picture
    large/1.jpg,1600,1067,9,a
    small/1.jpg,800,533,9,a
    a.jpg,1600,1067,9,
    a-800.jpg,800,533,9,tight
    """)
  groups = catalog.by_picture.map((_, versions) => versions.map(each => each.path).join(" "))
  expect groups == ["large/1.jpg small/1.jpg", "a.jpg", "a-800.jpg"]
}

test "her ladders leave out other crops, formats, labels and camera numbers" with scenarios {
  files = """
    path,width,height,bytes,picture
    a.jpg,2400,1600,900000,
    a-1200.jpg,1200,800,240000,
    a-800.jpg,800,800,150000,
    a-600.webp,600,400,40000,
    a-500.jpg,500,333,50000,tight
    large/b.jpg,2000,1000,500000,b
    small/b.jpg,1000,500,130000,b
    IMG_2400.jpg,2400,1600,900000,
    IMG_1200.jpg,1200,800,240000,

    """
  page = """
    <main><img src="a.jpg">
    <img src="large/b.jpg">
    <img src="IMG_2400.jpg"></main>

    """
  preview = """
    index.html:1: <img src="a.jpg" width="2400" height="1600" srcset="a-1200.jpg 1200w, a.jpg 2400w" sizes="(max-width: 1200px) 100vw, 1200px" loading="eager">
    index.html:2: <img src="large/b.jpg" width="2000" height="1000" srcset="small/b.jpg 1000w, large/b.jpg 2000w" sizes="(max-width: 1200px) 100vw, 1200px" loading="eager">
    index.html:3: <img src="IMG_2400.jpg" width="2400" height="1600" srcset="IMG_2400.jpg 2400w" sizes="(max-width: 1200px) 100vw, 1200px" loading="lazy">
    index.html: would update 3 of 3 image tags

    """
  with_site(() => {
    write_file("files.csv", files)
    outcome = run_on(page, arguments: "-n")
    expect outcome.exit_code == 0 and outcome.stdout == preview
  })
}

test "an empty row is skipped, and a blank label joins nothing" {
  label = each("", " ", `""`, `" "`, "\u{a0}", " \u{3000} ", "\u{200b}")
  catalog = parse("path,width,height,bytes,picture\na,4,2,9,{label}\n,,,,\nb,2,1,1,{label}\n")
  expect catalog.by_picture.size == 2
}

test "a mistake is reported with its line" {
  expect complaint("{header}a.jpg,1,1,1\n./a.jpg,2,2,2\n") == "line 3: a.jpg is listed twice"
  expect complaint("{header}../a.jpg,1,1,1\n")
    == "line 2: the path must name a file inside the site"
  expect complaint("{header}a.jpg,0,1,1\n") == "line 2: width: must be from 1 to 1,000,000"
  expect complaint("{header}a.jpg,1,1,0\n") == "line 2: bytes: must be at least 1"
  expect complaint("{header}a.jpg,1,1,big\n").starts_with("line 2: bytes: ")
  expect complaint("{header}a.jpg,1,1\n").starts_with("line 2: ")
  expect complaint("path,width,height\n") == "line 1: the header has no column named bytes"
  expect complaint(each("a.jpg,1,2,3\n", "")) == "line 1: the header has no column named path"
}
