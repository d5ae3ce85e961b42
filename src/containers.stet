// The container list: how wide each part of a page is displayed.
import csv
import html
import ./catalog { Pixels }
import ./sheet

pub type Columns = Int where 1 <= it <= 1_000_000, "must be from 1 to 1,000,000"

// A container with several columns is a grid, whose children are laid out that many to a row.
pub data Container { width: Pixels, columns: Columns = 1 }

pub fn Container.column_width(self) -> Pixels { @width.ceil_div(@columns) }

// A CSS selector for one element, such as `main`, `#hero` or `div.gallery.wide`.
data Selector { name: Text?, ids: List<Text>, classes: List<Text> }

data Rule { selector: Selector, container: Container }

pub type Containers { rules: List<Rule> }

data Row { container: Text, width: Pixels, columns: Columns? }
Row is csv.Csv

pub fn parse(text: Str) -> Containers {
  var rules = List<Rule>()
  for (line, row) in sheet.rows<Row>(text, optional: ["columns"]) {
    selector = parse_selector(row.container) else fail sheet.Invalid {
      line,
      message: "a container is named like main, #hero, .gallery or div.gallery",
    }

    if rules.any(rule => rule.selector == selector) {
      fail sheet.Invalid { line, message: "{row.container} is listed twice" }
    }

    container = Container { width: row.width, columns: row.columns else 1 }
    rules.push(Rule { selector, container })
  }

  // As in CSS, the most specific rule wins, and then the last.
  rules.sort_by(rule => {
    (rule.selector.ids.size, rule.selector.classes.size, rule.selector.name is not none)
  })

  Containers { rules }
}

pub fn Containers.find(self, element: html.Tag) -> Container? {
  @rules.last_where(rule => rule.selector.matches(element))?.container
}

const marks = ascii_set(".#")

fn parse_selector(text: Str) -> Selector? {
  if text.is_empty() or not text.bytes.all(byte => is_name_byte(byte) or marks.has(byte)) {
    return none
  }

  name = leading_name(text)
  var selector = Selector {
    name: if name.is_empty() { none } else { name.lower_ascii() },
    ids: [],
    classes: [],
  }

  var rest = text[name.size..]
  while not rest.is_empty() {
    word = leading_name(rest[1..])
    if word.is_empty() { return none }
    if rest[0] == '#' { selector.ids.push(word) } else { selector.classes.push(word) }
    rest = rest[1 + word.size..]
  }

  selector
}

fn is_name_byte(byte: u8) -> Bool {
  byte.is_letter() or byte.is_digit() or byte is '-' | '_' or byte >= 0x80
}

fn leading_name(text: Str) -> Str { text[..text.find_in(marks) else text.size] }

fn Selector.matches(self, element: html.Tag) -> Bool {
  if @name is some(name) and name != element.name { return false }
  @ids.all(id => element.get("id") == id)
    and @classes.all(class => (element.get("class") else "").words().has(class))
}
