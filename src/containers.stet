// The container list: how wide each part of a page is displayed.
import csv
import html
import ./catalog { Pixels }
import ./sheet

pub type Columns = Int where 1 <= it <= 1_000_000, "must be from 1 to 1,000,000"
pub type Shows = Int where 0 <= it <= 1_000_000, "must be from 0 to 1,000,000"

// A container with several columns is a grid, whose children are laid out that many to a line.
// `shows` is how many of its children are in view when the page opens, or none if they all are.
pub data Row { width: Pixels, columns: Columns = 1, shows: Shows? = none }

fn Row.column_width(self, screen_width: Pixels) -> Pixels {
  min(@width, screen_width).ceil_div(@columns)
}

// A row for screens that are at most `up_to` wide.
pub data NarrowRow { up_to: Pixels, row: Row }

pub type NarrowRows = List<NarrowRow>
  where every at in 1..it.size { it[at - 1].up_to < it[at].up_to }

pub data Container { plain: Row, narrow: NarrowRows = [] }

pub fn Container.row_on(self, screen_width: Int) -> Row {
  // It's the row with the smallest `up_to` that's at least the screen's width, or else the plain
  // one.
  claim every fitting in @narrow {
    if screen_width <= fitting.up_to
        and not @narrow.any(other => screen_width <= other.up_to < fitting.up_to) {
      result == fitting.row
    }
  }

  claim if @narrow.all(each => each.up_to < screen_width) { result == @plain }

  @narrow.first_where(each => screen_width <= each.up_to)?.row else @plain
}

// Whether a column is at most `pixels` wide on this screen.
spec fn Container.has_column_within(self, pixels: Int, screen_width: Int) -> Bool {
  row = @row_on(screen_width)
  min(screen_width, row.width) <= pixels * row.columns
}

// Returns the widest that a column gets on any screen, rounded up.
pub fn Container.widest_column(self) -> Pixels {
  claim every screen_width: Int { @has_column_within(result, screen_width) }
  claim any screen_width: Int { not @has_column_within(result - 1, screen_width) }

  var widest = @plain.column_width(@plain.width)
  spec var reached_on: Int = 1_000_001
  for done, each in @narrow {
    invariant @plain.width <= widest * @plain.columns
    invariant every seen in @narrow[..done] {
      min(seen.up_to, seen.row.width) <= widest * seen.row.columns
    }

    invariant not @has_column_within(widest - 1, reached_on)

    width = each.row.column_width(each.up_to)
    spec reached_on = if width > widest { each.up_to } else { reached_on }
    widest = max(widest, width)
  }

  widest
}

// Returns these rows as they apply to a picture that they name themselves.
pub fn Container.as_one_column(self) -> Container {
  claim every screen_width: Int {
    result.row_on(screen_width) == Row { width: @row_on(screen_width).width, columns: 1 }
  }

  Container {
    plain: Row { width: @plain.width },
    narrow: @narrow.map(each => NarrowRow { ..each, row: Row { width: each.row.width } }),
  }
}

// A CSS selector for one element, such as `main`, `#hero` or `div.gallery.wide`.
data Selector { name: Text?, ids: List<Text>, classes: List<Text> }

data Rule { selector: Selector, container: Frozen<Container> }

pub type Containers { rules: List<Rule> }

data Cells { container: Text, width: Pixels, columns: Columns?, up_to: Pixels?, shows: Shows? }
Cells is csv.Csv

// A container's narrow rows as they're read, with the line and the name that the first one has.
data Draft { line: Int, name: Text, by_up_to: Map<Pixels, Row> = Map() }

fn Draft.narrow_rows(self) -> NarrowRows {
  @by_up_to.map((up_to, row) => NarrowRow { up_to, row }).sorted_by(each => each.up_to)
}

pub fn parse(text: Str) -> Containers {
  var plain_rows = Map<Selector, Row>(), drafts = Map<Selector, Draft>()
  for (line, cells) in sheet.rows<Cells>(text, optional: ["columns", "up_to", "shows"]) {
    selector = parse_selector(cells.container) else fail sheet.Invalid {
      line,
      message: "a container is named like main, #hero, .gallery or div.gallery",
    }

    row = Row { width: cells.width, columns: cells.columns else 1, shows: cells.shows }
    if cells.up_to is some(up_to) {
      edit draft = drafts.get_or_insert(selector, Draft { line, name: cells.container })
      if draft.by_up_to.has(up_to) {
        fail sheet.Invalid { line, message: "{cells.container} is listed twice with up_to {up_to}" }
      }

      draft.by_up_to[up_to] = row
    } else {
      if plain_rows.has(selector) {
        fail sheet.Invalid { line, message: "{cells.container} is listed twice" }
      }

      plain_rows[selector] = row
    }
  }

  for selector, draft in drafts {
    if not plain_rows.has(selector) {
      fail sheet.Invalid {
        line: draft.line,
        message: "{draft.name} needs a row with a blank up_to",
      }
    }
  }

  var rules = plain_rows.map((selector, plain) => {
    narrow = if drafts.get(selector) is some(draft) { draft.narrow_rows() } else { [] }
    Rule { selector, container: Frozen.of(Container { plain, narrow }) }
  })

  // As in CSS, the most specific rule wins, and then the last.
  rules.sort_by(rule => {
    (rule.selector.ids.size, rule.selector.classes.size, rule.selector.name is not none)
  })

  Containers { rules }
}

// A container is frozen so that each element and picture in it can keep it without a copy.
pub fn Containers.find(self, element: html.Tag) -> Frozen<Container>? {
  @rules.last_where(rule => rule.selector.matches(element))?.container
}

const marks = ascii_set(".#")

fn parse_selector(text: Str) -> Selector? {
  if text.is_empty() or not text.bytes.all(byte => is_name_byte(byte) or marks.has(byte)) {
    return none
  }

  name = leading_name(text)
  var selector = Selector {
    name: if name.is_empty() { none } else { name.lower_ascii() },
    ids: [],
    classes: [],
  }

  var rest = text[name.size..]
  while not rest.is_empty() {
    word = leading_name(rest[1..])
    if word.is_empty() { return none }
    if rest[0] == '#' { selector.ids.push(word) } else { selector.classes.push(word) }
    rest = rest[1 + word.size..]
  }

  selector
}

fn is_name_byte(byte: u8) -> Bool {
  byte.is_letter() or byte.is_digit() or byte is '-' | '_' or byte >= 0x80
}

fn leading_name(text: Str) -> Str { text[..text.find_in(marks) else text.size] }

fn Selector.matches(self, element: html.Tag) -> Bool {
  if @name is some(name) and name != element.name { return false }
  @ids.all(id => element.get("id") == id)
    and @classes.all(class => (element.get("class") else "").words().has(class))
}
