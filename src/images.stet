// Finds a page's image tags, and works out which file each one names and whether it's a real
// picture.
import html/appearance
import ./address { Address, Base }
import ./catalog { Catalog, Pixels, Version }
import ./layout { Dimensions }
import ./outline { Element, Event }

// An image tag, the file that its `src` names, and those that its old `srcset` names. A `src`
// that's missing or blank is none.
pub data Image { element: Element, line: Int, src: File?, offered: List<File> }

// What an address leads to.
pub type File =
  | listed(Listed)
  | unlisted(Text)   // its path in the site, or its address if that's outside the site's folder
  | elsewhere(Text)  // its address
  | placeholder      // a data: address

pub data Listed { version: Version, address: Address }

// Returns the file that the tag's size and ladder come from. If a script changes the picture, the
// file in `src` says nothing of it.
pub fn Image.ladder_source(self) -> read Listed? {
  if @src is some(:listed(named)) and not @element.has_data_src() { named } else { none }
}

// Returns a listed file that the old `srcset` shows in place of a picture that has no ladder, as it
// does once she has copied a finished tag and changed its `src`.
pub fn Image.stand_in(self) -> Version? {
  if @src is none | some(:placeholder) or @ladder_source() is not none { return none }
  for file in @offered {
    if file is :listed(other) { return other.version }
  }

  none
}

// Whether `src` has the file list's row for the file that the tag's leads to, just if there is one.
spec fn is_src(element: Element, base: Base, files: Catalog, src: File?) -> Bool {
  if element.tag.get("src") is some(written)
      and not written.is_blank()
      and base.locate(written) is :local(found)
      and files.find(found.path) is some(row) {
    src is some(:listed(named))
      and named.address == found
      and named.version == row
      and files.lists(named.version)
  } else {
    src is not some(:listed(_))
  }
}

// This leaves open which base applies to the tag.
pub spec fn Image.has_own_src(self, files: Catalog) -> Bool {
  any base: Base { is_src(@element, base, files, @src) }
}

pub fn find(page: [u8], events: [Event], path: Str, files: Catalog) -> List<Image> {
  claim result.map(image => image.element) == outline.image_elements(events)
  claim every image in result { image.has_own_src(files) }

  var images = List<Image>(), base = Base.of_page(path), has_base_element = false
  var line = 1, counted_to = 0
  for event in events {
    :open(element) = event else continue
    if not has_base_element and element.base_href() is some(href) {
      base = base.moved_to(href)
      has_base_element = true
    }

    if element.is_image() {
      line += page[counted_to..element.start].count(byte => byte == '\n')
      counted_to = element.start
      offered = address.in_srcset(element.tag.get("srcset") else "")
        .map(written => file_at(written, base, files))
      images.push(Image { element, line, src: src_of(element, base, files), offered })
    }
  }

  images
}

fn src_of(element: Element, base: Base, files: Catalog) -> File? {
  claim is_src(element, base, files, result)

  written = try element.tag.get("src")
  if written.is_blank() { none } else { file_at(written, base, files) }
}

fn file_at(written: Str, base: Base, files: Catalog) -> File {
  match base.locate(written) {
    :local(found) => if files.find(found.path) is some(version) {
      :listed(Listed { version, address: found })
    } else {
      :unlisted(found.path)
    }
    :outside => :unlisted(written)
    :elsewhere => if address.is_data(written) { :placeholder } else { :elsewhere(written) }
  }
}

// A picture that gets no ladder keeps its own width and height, so those say how much room it
// takes.
pub fn Image.dimensions(self) -> Dimensions? {
  if @ladder_source() is some(named) {
    return Dimensions { width: named.version.width, height: named.version.height }
  }

  Dimensions { width: try @written_pixels("width"), height: try @written_pixels("height") }
}

fn Image.written_pixels(self, attribute: Str) -> Pixels? {
  value = try @element.tag.get(attribute)
  Pixels.of(try value.trim().trim_suffix("px").to_int())
}

// Whether there's a picture to see, and not just a tag for a script to fill, or a counter's pixel.
pub fn Image.is_real(self) -> Bool {
  if @ladder_source() is some(named) { return named.version.width > 1 or named.version.height > 1 }
  @src is not none and not (@is_written_tiny("width") and @is_written_tiny("height"))
}

// A browser ignores what follows the digits, such as the slash of `height=1/>`, unless it's a %.
fn Image.is_written_tiny(self, attribute: Str) -> Bool {
  value = @element.tag.get(attribute) else return false
  appearance.parse_integer(value) is some(0 | 1) and not value.has('%')
}
