// What the tests of several subjects share, to try a page without running the command.
import ./catalog { Pixels }
import ./containers
import ./layout { Dimensions, Place }
import ./outline

pub const listed = """
  container,width,columns
  main,600,
  .grid,900,3
  .small,150,
  """

// Every picture is 1200 by 800, and the screen is 1500 wide unless a test says otherwise.
pub fn placed(page: Str, rows: Str = listed, screen_width: Pixels = 1500) -> List<Place> {
  dimensions = List<Dimensions?>.filled(page.count("<img"), Dimensions { width: 1200, height: 800 })
  layout.places(outline.events(page), dimensions, containers.parse(rows), screen_width)
}

pub fn is_contained(place: Place) -> Bool { place.container is not none }

pub fn tops(page: Str) -> List<Int> { placed(page).map(place => place.top) }

pub fn widths(page: Str) -> List<Int> { placed(page).map(place => Int(place.width)) }
