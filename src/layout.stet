// Estimates how far down a page each picture begins. It knows no style sheet, only the container
// list, and it counts no margins or large type. So it tends to place pictures too high, which loads
// one early. But what only a style sheet puts side by side is stacked, unless it's listed as a
// grid.
import html
import html/appearance
import ./catalog { Pixels }
import ./containers { Columns, Container, Containers, Shows }
import ./outline { Event }
import ./view { View }

// These suit a browser's default type.
const character_width = 8
const text_line_height = 24

pub data Dimensions { width: Pixels, height: Pixels }

// Where a picture begins on one screen. `container` is the nearest listed one, and `width` is the
// most room that it gives the picture on any screen, or this screen's width if there's none.
pub data Place {
  top: Int,
  width: Pixels,
  container: Frozen<Container>?,
  is_hidden: Bool,        // by the page's own markup
  is_beyond_shows: Bool,  // left out by a container's `shows`, or "out of view" in README.md
}

fn Place.is_on_first_screen(self, screen: Dimensions) -> Bool {
  not @is_beyond_shows and @top < screen.height
}

pub type Screens = List<Dimensions> where it.size > 0

// A picture's place on the widest screen, and whether it begins on the first screen of any.
pub data Estimate { place: Place, is_on_first_screen: Bool }

pub fn widest(screens: Screens) -> Dimensions {
  claim screens.has(result) and screens.all(screen => screen.width <= result.width)

  screens.max_by(screen => screen.width) else panic("there's a screen")
}

// Lays the page out on each screen by itself, and returns an estimate for each `img`.
pub fn estimates(
  events: [Event],
  dimensions: [Dimensions?],
  containers: Containers,
  screens: Screens,
) -> List<Estimate> {
  claim result.map(estimate => estimate.place)
    == places(events, dimensions, containers, widest(screens).width)
  claim every at, estimate in result {
    estimate.is_on_first_screen == any screen in screens {
      place = places(events, dimensions, containers, screen.width)[at]
      not place.is_beyond_shows and place.top < screen.height
    }
  }

  first = widest(screens)
  var found = places(events, dimensions, containers, first.width)
    .map(place => Estimate { place, is_on_first_screen: place.is_on_first_screen(first) })
  spec on_widest = found
  for done, screen in screens {
    invariant found.size == on_widest.size
    invariant every at, estimate in found {
      estimate.place == on_widest[at].place
        and estimate.is_on_first_screen
          == (on_widest[at].is_on_first_screen or any seen in screens[..done] {
            places(events, dimensions, containers, seen.width)[at].is_on_first_screen(seen)
          })
    }

    if screen == first { continue }
    here = places(events, dimensions, containers, screen.width)
    found = List.filled_by(found.size, at => Estimate {
      place: found[at].place,
      is_on_first_screen: found[at].is_on_first_screen or here[at].is_on_first_screen(screen),
    })
  }

  found
}

// Returns the place of each `img` among `events`. `dimensions` has an item for each of them too.
pub fn places(
  events: [Event],
  dimensions: [Dimensions?],
  containers: Containers,
  screen_width: Pixels,
) -> List<Place> {
  claim result.size == outline.image_elements(events).size

  var layout = Layout.new(screen_width, containers.find(html.Tag { name: "body" }))
  var found = List<Place>()
  for event in events {
    match event {
      :open(element) => {
        listed = containers.find(element.tag)
        layout.open(element.tag, listed)
        if element.is_image() {
          found.push(layout.add_picture(dimensions[found.size], listed))
        }
      }
      :close => layout.close()
      :text(characters) => layout.add_text(characters)
    }
  }

  found
}

// The screen, a listed container, or a cell of a grid. Its contents fill lines from the top down.
// `container` is the nearest listed one, and `width` and `columns` are as they are on this screen.
type Area {
  container: Frozen<Container>? = none,
  width: Pixels,
  columns: Columns = 1,
  is_plain_grid: Bool = false,
  line_top: Int,
  line_height: Int = 0,
  line_width: Int = 0,
  cells_in_line: Int = 0,
}

fn Area.bottom(self) -> Int { @line_top + @line_height }

fn Area.column_width(self) -> Pixels { @width.ceil_div(@columns) }

fn Area.end_line(edit self) {
  @line_top = @bottom()
  @line_height = 0
  @line_width = 0
  @cells_in_line = 0
}

// Returns the top of the next cell. An area that isn't a grid has one cell to a line.
fn Area.start_cell(edit self) -> Int {
  if @columns == 1 or @cells_in_line == @columns { @end_line() }
  @cells_in_line += 1
  @line_top
}

fn Area.extend_line(edit self, bottom: Int) { @line_height = max(@line_height, bottom - @line_top) }

fn Area.end_cell(edit self, bottom: Int) {
  @extend_line(bottom)
  if @columns == 1 { @end_line() }
}

// Puts a box beside what's on the line if it fits there, and returns its top.
fn Area.add_inline(edit self, width: Int, height: Int) -> Int {
  if @line_width > 0 and @line_width + width > @width { @end_line() }
  @line_width += width
  @line_height = max(@line_height, height)
  @line_top
}

fn Area.add_text(edit self, characters: Size) {
  width = min(@line_width, @width) + characters * character_width
  wraps = (width - 1) / @width
  @line_height = max(@line_height, text_line_height)
  if wraps > 0 {
    @line_top = @bottom() + (wraps - 1) * text_line_height
    @line_height = text_line_height
  }

  @line_width = width - wraps * @width
}

// What has to be done when an element closes. A hidden element has an area too, which takes no
// room, but gives its pictures the width that they'll have when they're shown. So does a container
// that shows 0, which is `collapsed`, and whose pictures are out of view but not hidden.
type Role = hidden | collapsed | area | area_in_line | block | in_line

// A closed `details` hides all that it holds, but for its first `summary` child.
type Fold = unfolded | before_summary | after_summary

type OpenElement { role: Role, fold: Fold }

// What's out of view is opened and closed like the rest, so that its pictures have the same
// containers. But its text and pictures aren't added, and an empty element has no height.
type Layout {
  screen_width: Pixels,
  view: View,
  area: Area,
  outer_areas: List<Area> = [],
  around: List<OpenElement> = [],
}

// `body` is the container list's entry for it, which applies even if the page leaves out that tag.
fn Layout.new(screen_width: Pixels, body: Frozen<Container>?) -> Layout {
  var layout = Layout {
    screen_width,
    view: View.new(shows_on(screen_width, body)),
    area: Area { width: screen_width, line_top: 0 },
  }

  layout.enter_area(body, 0)
  layout
}

// Returns how wide an element in the current area can be on this screen.
fn Layout.room_for(self, listed: Frozen<Container>?) -> Pixels {
  container = listed else return @area.column_width()
  min(container.row_on(@screen_width).width, @screen_width)
}

fn shows_on(screen_width: Pixels, listed: Frozen<Container>?) -> Shows? {
  (try listed).row_on(screen_width).shows
}

// `listed` is the element's entry in the container list.
fn Layout.open(edit self, element: html.Tag, listed: Frozen<Container>?) {
  is_summary = element.name == "summary" and @around.last()?.fold == :before_summary
  if is_summary { @around[@around.size - 1].fold = :after_summary }
  @view.open(element.name, shows_on(@screen_width, listed), counts_as_first: is_summary)

  is_hidden = (@is_hidden() and not is_summary) or hides_contents(element)
  role = if is_hidden { Role.hidden } else { @role_of(element, listed) }
  is_folded = not is_hidden and element.name == "details" and element.get("open") is none
  @around.push(OpenElement { role, fold: if is_folded { :before_summary } else { :unfolded } })
  match role {
    :area => {
      top = @area.start_cell()
      @enter_area(listed, top)
    }
    :area_in_line => {
      top = @area.add_inline(@room_for(listed), 0)
      @enter_area(listed, top)
    }
    :hidden | :collapsed => @enter_area(listed, @area.line_top)
    :block => @area.end_line()
    :in_line => {}
  }
}

fn Layout.close(edit self) {
  @view.close()
  closed = @around.pop() else panic("only an open element is closed")
  match closed.role {
    :area => {
      bottom = @leave_area()
      @area.end_cell(bottom)
    }
    :area_in_line => {
      bottom = @leave_area()
      @area.extend_line(bottom)
    }
    :hidden | :collapsed => _ = @leave_area()
    :block => @area.end_line()
    :in_line => {}
  }
}

fn Layout.enter_area(edit self, listed: Frozen<Container>?, top: Int) {
  var inner = Area {
    container: listed else @area.container,
    width: @room_for(listed),
    line_top: top,
  }

  if listed is some(container) {
    inner.columns = container.row_on(@screen_width).columns
    inner.is_plain_grid = container.plain.columns > 1
  }

  @outer_areas.push(replace(edit @area, inner))
}

// Returns the bottom of the area that's left.
fn Layout.leave_area(edit self) -> Int {
  bottom = @area.bottom()
  @area = @outer_areas.pop() else panic("an element's area is inside another")
  bottom
}

fn Layout.add_text(edit self, characters: Size) {
  claim if (old @view).is_beyond_shows() { identical(@area, old @area) }

  @view.add_text()
  if @takes_room() and not @is_grid() { @area.add_text(characters) }
}

// Places the picture whose element has just been opened. It's shrunk to fit, but never stretched,
// and it takes no room if its dimensions aren't known.
fn Layout.add_picture(edit self, dimensions: Dimensions?, listed: Frozen<Container>?) -> Place {
  claim if result.is_beyond_shows { identical(self, old self) }

  var top = @area.line_top
  if @takes_room() and dimensions is some(natural) {
    shown_width = min(natural.width, @room_for(listed))
    top = @area.add_inline(shown_width, natural.height * shown_width / natural.width)
  }

  container = listed.map(own => Frozen.of(own.as_one_column())) else @area.container
  width = container.map(nearest => nearest.widest_column()) else @screen_width
  Place { top, width, container, is_hidden: @is_hidden(), is_beyond_shows: @view.is_beyond_shows() }
}

fn Layout.takes_room(self) -> Bool { not @is_hidden() and not @view.is_beyond_shows() }

// Whether the innermost element hides what's in it.
fn Layout.is_hidden(self) -> Bool {
  @around.last() is some(inner) and (inner.role == :hidden or inner.fold != :unfolded)
}

fn Layout.is_grid(self) -> Bool { @area.columns > 1 }

// Returns the role of an element that isn't hidden.
fn Layout.role_of(self, element: html.Tag, listed: Frozen<Container>?) -> Role {
  // These are never cells. Whether their own rows apply mustn't depend on the screen.
  is_outer = element.name is "html" | "head"
  if is_outer and (listed is none or @area.is_plain_grid) { return :in_line }
  if element.name != "img" and shows_on(@screen_width, listed) == 0 { return :collapsed }
  if is_outer { return :area_in_line }

  if @is_grid() {
    return if element.name == "br" { :in_line } else { :area }
  }

  if element.name == "br" { return :block }

  has_area = listed is not none and element.name != "img"
  if outline.is_block(element.name) {
    if has_area { :area } else { :block }
  } else {
    if has_area { :area_in_line } else { :in_line }
  }
}

// What's inside a drawing, a menu or a player isn't laid out in lines, so those are passed over
// too.
fn hides_contents(element: html.Tag) -> Bool {
  match element.name {
    "base" | "link" | "meta" | "title" | "script" | "style" | "template" | "datalist" => true
    "noscript" | "noembed" | "noframes" => true
    "iframe" | "svg" | "canvas" | "video" | "audio" | "select" | "textarea" => true
    "dialog" if element.get("open") is none => true
    else => {
      // The value is left out, since `read_style` takes "until-found" to be displayed.
      is_marked = element.get("hidden") is not none or element.get("popover") is not none
      style = appearance.read_style(element.get("style") else "", if is_marked { "" } else { none })
      style.is_displayed == false
    }
  }
}
