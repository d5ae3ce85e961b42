// What the tests of several subjects share, to try a page without running the command.
import html
import ./catalog { Pixels }
import ./containers
import ./layout { Dimensions, Place }
import ./outline
import ./page { Site, apply, updates }
import ./report

pub const file_list = """
  path,width,height,bytes
  img/harbor.jpg,1600,1067,400000
  img/harbor-1500.jpg,1500,1000,370000
  img/harbor-800.jpg,800,533,110000
  img/harbor-600.jpg,600,600,90000
  img/harbor-400.jpg,400,267,30000
  img/harbor-300.jpg,300,300,20000
  "img/a, b.png",900,1350,50000
  spacer.gif,1,1,43
  rule.gif,900,1,60
  logo.png,200,50,3000
  """

pub fn test_site() -> Site {
  Site {
    catalog: catalog.parse(file_list),
    containers: containers.parse("container,width,columns\nmain,900,\n.grid,900,3"),
    screens: [Dimensions { width: 1440, height: 900 }],
  }
}

pub fn updated_bytes(page: [u8], path: Str = "index.html") -> List<u8> {
  apply(page, updates(page, path, test_site()))
}

pub fn updated(page: Str, path: Str = "index.html") -> Text {
  updated_bytes(page, path).utf8_lossy()
}

pub fn warnings(page: Str) -> List<Text> {
  report.warnings("index.html", updates(page, "index.html", test_site()), test_site().catalog)
}

// Returns what a browser reads for this attribute in each image tag, or "-" where there's none.
pub fn values(page: Str, attribute: Str) -> List<Text> {
  html.tokens(page).filter_map(token => {
    :start(start) = token else return none
    if start.name == "img" { copy (start.get(attribute) else "-") } else { none }
  })
}

pub const listed = """
  container,width,columns
  main,600,
  .grid,900,3
  .small,150,
  """

// Every picture is 1200 by 800, and the screen is 1500 wide unless a test says otherwise.
pub fn placed(page: Str, rows: Str = listed, screen_width: Pixels = 1500) -> List<Place> {
  dimensions = List<Dimensions?>.filled(page.count("<img"), Dimensions { width: 1200, height: 800 })
  layout.places(outline.events(page), dimensions, containers.parse(rows), screen_width)
}

pub fn is_contained(place: Place) -> Bool { place.container is not none }

pub fn tops(page: Str) -> List<Int> { placed(page).map(place => place.top) }

pub fn widths(page: Str) -> List<Int> { placed(page).map(place => Int(place.width)) }

// `is_picture` is whether a visitor would see a picture there, if it weren't hidden.
pub table Sight | text: Str                                      | is_picture: Bool {
  photograph    | "<img src=img/harbor.jpg>"                     | true
  shrunk        | "<img src=img/harbor.jpg width=1 height=1>"    | true
  logo          | "<img src=logo.png>"                           | true
  rule          | "<img src=rule.gif>"                           | true
  unlisted      | "<img src=x.jpg>"                              | true
  narrow        | "<img src=x.jpg width=1>"                      | true
  two_high      | "<img src=x.jpg width=1 height=2>"             | true
  two_wide      | "<img src=//x.example/x.jpg width=2 height=0>" | true
  share         | "<img src=x.jpg width=1% height=1%>"           | true
  placeholder   | "<img src='data:image/gif;base64,R0lGOD'>"     | true
  empty         | "<img id=zoom>"                                | false
  blank         | "<img src=' ' width=900 height=600>"           | false
  spacer        | "<img src=spacer.gif width=900 height=600>"    | false
  counter       | "<img src=//x.example/c.gif width=1 height=1>" | false
  closed_up     | "<img src=c.gif height=0 width=1/>"            | false
  with_units    | "<img src=../c.gif width=' 0px' height=1PX>"   | false
  hidden        | "<img src=img/harbor.jpg hidden>"              | true
  boxed         | "<dialog><img src=x.jpg></dialog>"             | true
}

pub type Room = Int where 150 <= it <= 1300
