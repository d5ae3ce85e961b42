// Updates the image tags of one page.
import ./address { Address, Base }
import ./catalog { Catalog, Pixels, Version }
import ./containers { Containers }
import ./ladder
import ./layout { Dimensions, Place }
import ./loading { Loading }
import ./outline { Element, Event }
import ./tag

pub data Site { catalog: Catalog, containers: Containers, screen: Dimensions }

// An image tag, and the file that its `src` names.
pub data Image { element: Element, line: Int, source: Source }

pub type Source =
  | listed(Version, Address)
  | unlisted(Text)  // its path in the site, or its address if that's outside the site's folder
  | elsewhere
  | missing

// `written` is the tag that takes the image's place.
pub data Update { image: Image, place: Place, written: List<u8> }

pub fn Update.changes(self, page: [u8]) -> Bool {
  @written != page[@image.element.start..@image.element.end]
}

// Returns an update for each image tag, in order. `path` is where the page is in the site.
pub fn updates(page: [u8], path: Str, site: Site) -> List<Update> {
  events = outline.events(page)
  images = find_images(page, events, path, site.catalog)
  dimensions = images.map(image => image.dimensions())
  places = layout.places(events, dimensions, site.containers, site.screen.width)
  choices = loading.choose(places, site.screen.height)
  List.filled_by(images.size, at => {
    image = images[at]
    var written = copy page[image.element.start..image.element.end]
    for (attribute, value) in settings(image.source, places[at], choices[at], site.catalog) {
      written = tag.with_attribute(written, attribute, value)
    }

    Update { image, place: places[at], written }
  })
}

// Where the last of `changes` ends in the original page.
spec fn end_of(changes: [Update]) -> Int { changes.last()?.image.element.end else 0 }

// The new page as far as the last of `changes`: each new tag, after the bytes that were before it.
spec fn rebuilt(page: [u8], changes: [Update]) -> [u8] {
  last = changes.last() else return []
  earlier = changes[..changes.size - 1]
  rebuilt(page, earlier)
    + (page.slice(end_of(earlier), last.image.element.start) else [])
    + last.written
}

pub fn apply(page: [u8], changes: [Update]) -> List<u8> {
  // Everything before, between and after the image tags keeps its bytes.
  claim result == rebuilt(page, changes) + page[end_of(changes)..]

  var output = List<u8>(), done = 0
  for change in changes {
    output.extend(page[done..change.image.element.start])
    output.extend(change.written)
    done = change.image.element.end
  }

  output.extend(page[done..])
  output
}

fn find_images(page: [u8], events: [Event], path: Str, files: Catalog) -> List<Image> {
  var images = List<Image>(), base = Base.of_page(path), has_base_element = false
  var line = 1, counted_to = 0
  for event in events {
    :open(element) = event else continue
    if element.tag.name == "base"
        and not has_base_element
        and element.tag.get("href") is some(href) {
      base = base.moved_to(href)
      has_base_element = true
    }

    if element.is_image() {
      line += page[counted_to..element.start].count(byte => byte == '\n')
      counted_to = element.start
      images.push(Image { element, line, source: source_of(element, base, files) })
    }
  }

  images
}

fn source_of(element: Element, base: Base, files: Catalog) -> Source {
  src = element.tag.get("src") else return :missing
  if src.is_blank() { return :missing }
  match base.locate(src) {
    :local(found) => if files.find(found.path) is some(version) {
      :listed(version, found)
    } else {
      :unlisted(found.path)
    }
    :outside => :unlisted(src)
    :elsewhere => :elsewhere
  }
}

// A picture that isn't listed keeps its own width and height, so those say how much room it takes.
fn Image.dimensions(self) -> Dimensions? {
  if @source is :listed(version, _) {
    return Dimensions { width: version.width, height: version.height }
  }

  Dimensions { width: try @written_pixels("width"), height: try @written_pixels("height") }
}

fn Image.written_pixels(self, attribute: Str) -> Pixels? {
  value = try @element.tag.get(attribute)
  Pixels.of(try value.trim().trim_suffix("px").to_int())
}

// Returns the attributes that a tag should have.
fn settings(
  source: Source,
  place: Place,
  choice: Loading,
  files: Catalog,
) -> List<(tag.Attribute, Text)> {
  :listed(named, src) = source else return [(:loading, choice.name)]
  rungs = ladder.choose(named, files.versions_of(named.picture), place.width)
  [
    (:width, "{named.width}"),
    (:height, "{named.height}"),
    (:srcset, srcset(rungs, src)),
    (:sizes, sizes(named, place)),
    (:loading, choice.name),
  ]
}

fn srcset(rungs: [Version], src: Address) -> Text {
  rungs.reversed().map(rung => "{src.written_for(rung.path)} {rung.width}w").join(", ")
}

// Under `width: auto`, a browser shows a picture as wide as `sizes` says. So that's never more than
// the named file's width, or a small picture would be stretched to fill its container.
fn sizes(named: Version, place: Place) -> Text {
  width = if place.is_contained { min(place.width, named.width) } else { named.width }
  "(max-width: {width}px) 100vw, {width}px"
}
