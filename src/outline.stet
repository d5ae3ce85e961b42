// Reads a page as a series of elements that open and close, supplying the end tags that HTML lets
// an author leave out.
import html
import html/scan
import ./php

// Every `open` has its `close`, except for the elements that are still open when the page ends.
// `text` holds a number of characters, counting a space after each word.
pub type Event = open(Element) | close | text(Size)

// `start..end` is where the start tag is in the page's bytes.
pub data Element { tag: html.Tag, start: Size, end: Size, is_in_template: Bool }

pub fn Element.is_image(self) -> Bool { @tag.name == "img" }

// This is the one sign that a script changes a picture.
pub fn Element.has_data_src(self) -> Bool { @tag.get("data-src") is not none }

// Returns the address that this gives the page as its base, if a browser would obey it.
pub fn Element.base_href(self) -> Str? {
  if @tag.name == "base" and not @tag.foreign and not @is_in_template {
    @tag.get("href")
  } else {
    none
  }
}

pub spec fn image_elements(events: [Event]) -> [Element] {
  last = events.last() else return []
  earlier = image_elements(events[..events.size - 1])
  if last is :open(element) and element.tag.name == "img" { earlier + [element] } else { earlier }
}

pub fn events(page: [u8]) -> List<Event> {
  source = as_text(page)
  var tokens = html.tokenizer(source), outline = Outline {}
  var is_in_code = false, searched_to = 0
  loop {
    var start = tokens.position
    token = tokens.next() else break
    match token {
      :start(tag) => {
        // The tokenizer passes over markup that means nothing, such as </>, without a token.
        while start < tokens.position and scan.markup_at(page, start) is not :start_tag {
          start += 1
        }

        // An image tag in her code is passed over like a comment, as a new quote could end a
        // string.
        if tag.name == "img" {
          is_in_code = php.ends_in_code(page[searched_to..start], is_in_code)
          searched_to = start
          if is_in_code { continue }
        }

        is_in_template = outline.innermost(["template"]) is not none
        outline.open(Element { tag, start, end: tokens.position, is_in_template })
      }
      :end(name) => outline.close_named(name)
      :text(text) => outline.add_text(text)
      :comment(_) => {}
    }
  }

  outline.events
}

// Whether an element begins and ends a line, unless a style sheet says otherwise.
pub table is_block(name: Str) -> Bool {
  "address" or "article" or "aside" or "blockquote" or "center" or "details" or "div" => true
  "dd" or "dl" or "dt" or "fieldset" or "figcaption" or "figure" or "footer" or "form" => true
  "h1" or "h2" or "h3" or "h4" or "h5" or "h6" or "header" or "hgroup" or "hr" or "li" => true
  "main" or "menu" or "nav" or "ol" or "p" or "pre" or "section" or "summary" => true
  "table" or "tr" or "ul" => true
  else                    => false
}

pub table can_be_in_head(name: Str) -> Bool {
  "base" or "link" or "meta" or "title" or "style" => true
  "script" or "noscript" or "noframes" or "template" => true
  else => false
}

const substitute: u8 = 0x1a

// A page may be in an older encoding, such as Latin-1. Each byte that isn't UTF-8 is replaced by
// one other byte, so that an offset in the text is the same offset in the page.
fn as_text(page: [u8]) -> Text {
  var text = "", at = 0
  while at < page.size {
    if page.decode_char(at) is some((char, size)) {
      text.push_char(char)
      at += size
    } else {
      text.push(substitute)
      at += 1
    }
  }

  text
}

type Outline {
  events: List<Event> = [],
  open_names: List<Text> = [],

  // Where each name is in `open_names`, so that a page of unclosed tags doesn't take quadratic
  // time.
  depths: Map<Text, List<Size>> = Map(),
}

fn Outline.open(edit self, take element: Element) {
  name = element.tag.name
  @close_before(name)

  // In HTML itself, <div/> only opens a div.
  is_empty = html.is_void(name)
    or (element.tag.is_self_closing and (element.tag.foreign or name is "svg" | "math"))

  @events.push(:open(element))
  if is_empty {
    @events.push(:close)
  } else {
    @depths.get_or_insert(name, []).push(@open_names.size)
    @open_names.push(name)
  }
}

// A block inside one of these ends no paragraph outside it. The last nine hold HTML in a drawing or
// a formula.
const paragraph_fences: [Str] = [
  "td", "th", "caption", "button", "template", "select", "object", "foreignobject", "desc", "title",
  "mi", "mo", "mn", "ms", "mtext", "annotation-xml",
]

// Supplies the end tags that may be left out before this start tag.
fn Outline.close_before(edit self, name: Str) {
  if not can_be_in_head(name) { @close_if_current("head") }
  if name is not "col" | "template" { @close_if_current("colgroup") }
  if is_block(name) or name is "dialog" | "search" { @close_within(["p"], paragraph_fences) }
  match name {
    "li" => @close_within(["li"], ["ul", "ol", "menu", "template"])
    "dt" | "dd" => @close_within(["dt", "dd"], ["dl", "template"])
    "rt" | "rp" => @close_within(["rt", "rp"], ["ruby", "template"])
    "option" => @close_in_menu("option")
    "optgroup" | "hr" => {
      @close_in_menu("option")
      @close_in_menu("optgroup")
    }
    "td" | "th" => @close_cell()
    "tr" => @close_row()
    "caption" | "colgroup" | "col" | "thead" | "tbody" | "tfoot" => @close_section()
    else => {}
  }
}

fn Outline.close_named(edit self, name: Str) {
  match name {
    // A browser puts whatever follows </body> back inside the body.
    "body" | "html" => {}

    // Its start tag may have been left out.
    "tbody" => @close_section()
    else => @close_within([name], [])
  }
}

fn Outline.close_in_menu(edit self, name: Str) {
  @close_within([name], ["select", "datalist", "template"])
}

// A caption ends wherever a cell would.
fn Outline.close_cell(edit self) {
  @close_within(["td", "th", "caption"], ["table", "template"])
}

fn Outline.close_row(edit self) {
  @close_cell()
  @close_within(["tr"], ["table", "template"])
}

fn Outline.close_section(edit self) {
  @close_row()
  @close_within(["thead", "tbody", "tfoot"], ["table", "template"])
}

fn Outline.close_if_current(edit self, name: Str) {
  if @open_names.last() == name { @close_within([name], []) }
}

// Closes the innermost element that has one of `names`, unless one of `fences` is open inside it.
fn Outline.close_within(edit self, names: [Str], fences: [Str]) {
  depth = @innermost(names) else return
  if @innermost(fences) is some(fence) and fence > depth { return }
  while @open_names.size > depth {
    name = @open_names.pop() else panic("the list isn't empty")
    _ = @depths.get_or_insert(name, []).pop()
    @events.push(:close)
  }
}

fn Outline.innermost(self, names: [Str]) -> Size? {
  names.filter_map(name => (try @depths.get(name)).last()).max()
}

fn Outline.add_text(edit self, text: Str) {
  var length = 0
  for word in text.words() { length += word.char_count() + 1 }
  if length == 0 { return }
  @close_if_current("head")
  @events.push(:text(length))
}
