// Estimates how far down a page each picture begins. It knows no style sheet, only the container
// list, and it counts no margins or large type. So it tends to place pictures too high, which loads
// one early. But what only a style sheet puts side by side is stacked, unless it's listed as a
// grid.
import html
import ./catalog { Pixels }
import ./containers { Columns, Container, Containers, Shows }
import ./outline { Event }
import ./view { View }

// These suit a browser's default type.
const character_width = 8
const text_line_height = 24

pub data Dimensions { width: Pixels, height: Pixels }

// A screen is written like 390x844 on the command line.
pub Dimensions is Shown {
  fn text(self) -> Text { "{@width}x{@height}" }
}

pub Dimensions is FromText {
  misfit = "must be like 390x844, with each side from 1 to 1,000,000"

  fn read(text: Str) -> Dimensions? {
    (width, height) = text.cut('x')
    Dimensions { width: try read_side(width), height: try read_side(try height) }
  }
}

fn read_side(digits: Str) -> Pixels? { Pixels.of(try digits.parse_digits(10)) }

// Where a picture begins on one screen. `container` is the nearest listed one, and `width` is the
// most room that it gives the picture on any screen, or this screen's width if there's none.
pub data Place {
  top: Int,
  width: Pixels,
  container: Frozen<Container>?,
  is_hidden: Bool,        // by the page's own markup
  is_beyond_shows: Bool,  // left out by a container's `shows`, or "out of view" in README.md
}

fn Place.is_on_first_screen(self, screen: Dimensions) -> Bool {
  not @is_beyond_shows and @top < screen.height
}

pub type Screens = List<Dimensions> where it.size > 0

// A picture's place on the widest screen, and whether it begins on the first screen of any.
pub data Estimate { place: Place, is_on_first_screen: Bool }

pub fn widest(screens: Screens) -> Dimensions {
  claim screens.has(result) and screens.all(screen => screen.width <= result.width)

  screens.max_by(screen => screen.width) else panic("there's a screen")
}

// Lays the page out on each screen by itself, and returns an estimate for each `img`.
pub fn estimates(
  events: [Event],
  dimensions: [Dimensions?],
  containers: Containers,
  screens: Screens,
) -> List<Estimate> {
  claim result.map(estimate => estimate.place)
    == places(events, dimensions, containers, widest(screens).width)
  claim every at, estimate in result {
    estimate.is_on_first_screen == any screen in screens {
      place = places(events, dimensions, containers, screen.width)[at]
      not place.is_beyond_shows and place.top < screen.height
    }
  }

  first = widest(screens)
  var found = places(events, dimensions, containers, first.width)
    .map(place => Estimate { place, is_on_first_screen: place.is_on_first_screen(first) })
  spec on_widest = found
  for done, screen in screens {
    invariant found.size == on_widest.size
    invariant every at, estimate in found {
      estimate.place == on_widest[at].place
        and estimate.is_on_first_screen
          == (on_widest[at].is_on_first_screen or any seen in screens[..done] {
            places(events, dimensions, containers, seen.width)[at].is_on_first_screen(seen)
          })
    }

    if screen == first { continue }
    here = places(events, dimensions, containers, screen.width)
    found = List.filled_by(found.size, at => Estimate {
      place: found[at].place,
      is_on_first_screen: found[at].is_on_first_screen or here[at].is_on_first_screen(screen),
    })
  }

  found
}

// Returns the place of each `img` among `events`. `dimensions` has an item for each of them too.
pub fn places(
  events: [Event],
  dimensions: [Dimensions?],
  containers: Containers,
  screen_width: Pixels,
) -> List<Place> {
  claim result.size == outline.image_elements(events).size

  var layout = Layout.new(screen_width, containers.find(html.Tag { name: "body" }))
  var found = List<Place>()
  for event in events {
    match event {
      :open(element) => {
        listed = containers.find(element.tag)
        layout.open(element.tag, listed)
        if element.is_image() {
          found.push(layout.add_picture(dimensions[found.size], listed))
        }
      }
      :close => layout.close()
      :text(characters) => layout.add_text(characters)
    }
  }

  found
}

// The screen, a listed container, or a cell of a grid. Its contents fill lines from the top down.
// `listed` is its entry in the container list, and `width` and `columns` are those on this screen.
type Area {
  listed: Frozen<Container>? = none,
  width: Pixels,
  columns: Columns = 1,
  line_top: Int,
  line_height: Int = 0,
  line_width: Int = 0,
  cells_in_line: Int = 0,
}

fn Area.bottom(self) -> Int { @line_top + @line_height }

fn Area.column_width(self) -> Pixels { @width.ceil_div(@columns) }

fn Area.end_line(edit self) {
  @line_top = @bottom()
  @line_height = 0
  @line_width = 0
  @cells_in_line = 0
}

// Returns the top of the next cell. An area that isn't a grid has one cell to a line.
fn Area.start_cell(edit self) -> Int {
  if @columns == 1 or @cells_in_line == @columns { @end_line() }
  @cells_in_line += 1
  @line_top
}

fn Area.extend_line(edit self, bottom: Int) { @line_height = max(@line_height, bottom - @line_top) }

fn Area.end_cell(edit self, bottom: Int) {
  @extend_line(bottom)
  if @columns == 1 { @end_line() }
}

// Puts a box beside what's on the line if it fits there, and returns its top.
fn Area.add_inline(edit self, width: Int, height: Int) -> Int {
  if @line_width > 0 and @line_width + width > @width { @end_line() }
  @line_width += width
  @line_height = max(@line_height, height)
  @line_top
}

fn Area.add_text(edit self, characters: Size) {
  width = min(@line_width, @width) + characters * character_width
  wraps = (width - 1) / @width
  @line_height = max(@line_height, text_line_height)
  if wraps > 0 {
    @line_top = @bottom() + (wraps - 1) * text_line_height
    @line_height = text_line_height
  }

  @line_width = width - wraps * @width
}

// What an element does to the lines around it, when it opens and again when it closes. An area
// that's `set_aside` takes no room, but still gives its pictures their container.
type Role = area | area_in_line | set_aside | block | in_line

// `is_top` marks the page itself, and an `html` or a `head` that's in no other kind of element.
type OpenElement { role: Role, view: View, is_top: Bool }

// A page may leave out `<body>`, but the row for it still applies. So the estimate starts inside a
// body of its own, whose children are the elements at the page's top. They count from the first
// text or element that can't be in a head.
type ImpliedBody { view: View, has_begun: Bool = false }

// These really go around the body or before it, though here they open inside the implied one. So
// they're neither its children nor its cells.
fn is_outside_body(name: Str) -> Bool { name is "html" | "head" }

fn ImpliedBody.open_child(edit self, name: Str) {
  if not outline.can_be_in_head(name) { @has_begun = true }

  // A `body` tag counts its own children, and may match a more specific row.
  if name == "body" { @view = View.new(none) }
}

fn ImpliedBody.close_child(edit self) {
  if @has_begun { @view.close_child() }
}

// What's beyond `shows` is opened and closed like the rest, so that its pictures have the same
// containers. But its text and pictures aren't added, and an empty element has no height.
type Layout {
  screen_width: Pixels,
  body: ImpliedBody,
  elements: List<OpenElement>,  // the page itself, and then those that are open in it
  area: Area,
  outer_areas: List<Area> = [],
}

// `body` is the container list's entry for it.
fn Layout.new(screen_width: Pixels, body: Frozen<Container>?) -> Layout {
  var layout = Layout {
    screen_width,
    body: ImpliedBody { view: View.new(shows_on(screen_width, body)) },
    elements: [OpenElement { role: :in_line, view: View.new(none), is_top: true }],
    area: Area { width: screen_width, line_top: 0 },
  }

  layout.enter_area(body, 0)
  layout
}

// Returns how wide an element in the current area can be on this screen.
fn Layout.room_for(self, listed: Frozen<Container>?) -> Pixels {
  container = listed else return @area.column_width()
  min(container.row_on(@screen_width).width, @screen_width)
}

fn shows_on(screen_width: Pixels, listed: Frozen<Container>?) -> Shows? {
  (try listed).row_on(screen_width).shows
}

// `listed` is the element's entry in the container list.
fn Layout.open(edit self, tag: html.Tag, listed: Frozen<Container>?) {
  edit parent = @elements[@elements.size - 1]
  is_top = parent.is_top and is_outside_body(tag.name)
  if parent.is_top and not is_top { @body.open_child(tag.name) }

  // An image has no children, so its own row mustn't put it out of view.
  shows = if tag.name == "img" { none } else { shows_on(@screen_width, listed) }
  inside = parent.view.open_child(tag, shows)
  role = if inside.hides_everything() {
    if listed is none { Role.in_line } else { :set_aside }
  } else {
    @role_of(tag.name, listed, shows)
  }

  @elements.push(OpenElement { role, view: inside, is_top })
  match role {
    :area => {
      top = @area.start_cell()
      @enter_area(listed, top)
    }
    :area_in_line => {
      top = @area.add_inline(@room_for(listed), 0)
      @enter_area(listed, top)
    }
    :set_aside => @enter_area(listed, @area.line_top)
    :block => @area.end_line()
    :in_line => {}
  }
}

fn Layout.close(edit self) {
  closed = @elements.pop() else panic("the page itself is open")
  edit parent = @elements.last() else panic("only an open element is closed")
  parent.view.close_child()
  if parent.is_top and not closed.is_top { @body.close_child() }
  match closed.role {
    :area => {
      bottom = @leave_area()
      @area.end_cell(bottom)
    }
    :area_in_line => {
      bottom = @leave_area()
      @area.extend_line(bottom)
    }
    :set_aside => _ = @leave_area()
    :block => @area.end_line()
    :in_line => {}
  }
}

// Returns the role of an element that isn't hidden.
fn Layout.role_of(self, name: Str, listed: Frozen<Container>?, shows: Shows?) -> Role {
  if is_outside_body(name) and (listed is none or @would_displace_grid()) { return :in_line }
  if shows == 0 { return :set_aside }
  if is_outside_body(name) { return :area_in_line }

  if @is_grid() {
    return if name == "br" { :in_line } else { :area }
  }

  if name == "br" { return :block }

  has_area = listed is not none and name != "img"
  if outline.is_block(name) {
    if has_area { :area } else { :block }
  } else {
    if has_area { :area_in_line } else { :in_line }
  }
}

// If the body is a grid, an area for `html` would come between it and its cells, so the row for
// `html` is ignored. That goes by the plain row, as a picture has one container for all screens.
fn Layout.would_displace_grid(self) -> Bool {
  @area.listed is some(container) and container.plain.columns > 1
}

fn Layout.enter_area(edit self, listed: Frozen<Container>?, top: Int) {
  columns = listed.map(container => container.row_on(@screen_width).columns) else 1
  inner = Area { listed, width: @room_for(listed), columns, line_top: top }
  @outer_areas.push(replace(edit @area, inner))
}

// Returns the bottom of the area that's left.
fn Layout.leave_area(edit self) -> Int {
  bottom = @area.bottom()
  @area = @outer_areas.pop() else panic("an element's area is inside another")
  bottom
}

fn Layout.add_text(edit self, characters: Size) {
  claim if (old self).is_beyond_shows() { identical(@area, old @area) }

  if @innermost().is_top { @body.has_begun = true }
  if @takes_room() and not @is_grid() { @area.add_text(characters) }
}

// Places the picture whose element has just been opened. It's shrunk to fit, but never stretched,
// and it takes no room if its dimensions aren't known.
fn Layout.add_picture(edit self, dimensions: Dimensions?, listed: Frozen<Container>?) -> Place {
  claim if result.is_beyond_shows { identical(self, old self) }

  var top = @area.line_top
  if @takes_room() and dimensions is some(natural) {
    shown_width = min(natural.width, @room_for(listed))
    top = @area.add_inline(shown_width, natural.height * shown_width / natural.width)
  }

  container = listed.map(own => Frozen.of(own.as_one_column())) else @nearest_container()
  width = container.map(nearest => nearest.widest_column()) else @screen_width
  Place { top, width, container, is_hidden: @is_hidden(), is_beyond_shows: @is_beyond_shows() }
}

// A cell needn't be listed, but its grid is the next area out.
fn Layout.nearest_container(self) -> Frozen<Container>? {
  @area.listed else @outer_areas.last()?.listed
}

fn Layout.innermost(self) -> OpenElement { @elements[@elements.size - 1] }

fn Layout.is_grid(self) -> Bool { @area.columns > 1 }

// These three are about whatever comes next in the innermost element.
fn Layout.takes_room(self) -> Bool { not @is_hidden() and not @is_beyond_shows() }

fn Layout.is_hidden(self) -> Bool { @innermost().view.is_hidden() }

fn Layout.is_beyond_shows(self) -> Bool {
  @innermost().view.is_beyond_shows() or @body.view.is_beyond_shows()
}
