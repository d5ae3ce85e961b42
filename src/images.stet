// Finds a page's image tags, and works out which file each one names and whether it's a real
// picture.
import html/appearance
import ./address { Address, Base }
import ./catalog { Catalog, Pixels, Version }
import ./layout { Dimensions }
import ./outline { Element, Event }

// An image tag, the file that its `src` names, and those that its old `srcset` names.
pub data Image { element: Element, line: Int, source: Source, offered: List<Source> }

pub type Source =
  | listed(Version, Address)
  | scripted         // a listed file that a script changes, so it says nothing of the picture
  | unlisted(Text)   // its path in the site, or its address if that's outside the site's folder
  | elsewhere(Text)  // its address
  | placeholder      // a data: address
  | missing

// Returns a listed file that the old `srcset` shows in place of a picture that has no ladder, as it
// does once she has copied a finished tag and changed its `src`.
pub fn Image.stand_in(self) -> Version? {
  if @source is not :scripted | :unlisted(_) | :elsewhere(_) { return none }
  for source in @offered {
    if source is :listed(version, _) { return version }
  }

  none
}

// Whether `source` has the file list's row for the file that `src` leads to, just if there is one
// and no script changes the picture.
spec fn is_source(element: Element, base: Base, files: Catalog, source: Source) -> Bool {
  if element.tag.get("src") is some(written)
      and not written.is_blank()
      and not element.has_data_src()
      and base.locate(written) is :local(found)
      and files.find(found.path) is some(row) {
    source is :listed(named, src) and src == found and named == row and files.lists(named)
  } else {
    source is not :listed(_, _)
  }
}

// This leaves open which base applies to the tag.
pub spec fn Image.has_own_source(self, files: Catalog) -> Bool {
  any base: Base { is_source(@element, base, files, @source) }
}

pub fn find(page: [u8], events: [Event], path: Str, files: Catalog) -> List<Image> {
  claim result.map(image => image.element) == outline.image_elements(events)
  claim every image in result { image.has_own_source(files) }

  var images = List<Image>(), base = Base.of_page(path), has_base_element = false
  var line = 1, counted_to = 0
  for event in events {
    :open(element) = event else continue
    if not has_base_element and element.base_href() is some(href) {
      base = base.moved_to(href)
      has_base_element = true
    }

    if element.is_image() {
      line += page[counted_to..element.start].count(byte => byte == '\n')
      counted_to = element.start
      offered = address.in_srcset(element.tag.get("srcset") else "")
        .map(written => source_at(written, base, files))
      images.push(Image { element, line, source: source_of(element, base, files), offered })
    }
  }

  images
}

fn source_of(element: Element, base: Base, files: Catalog) -> Source {
  claim is_source(element, base, files, result)

  src = element.tag.get("src") else return :missing
  if src.is_blank() { return :missing }
  source = source_at(src, base, files)
  if source is :listed(_, _) and element.has_data_src() { :scripted } else { source }
}

fn source_at(written: Str, base: Base, files: Catalog) -> Source {
  match base.locate(written) {
    :local(found) => if files.find(found.path) is some(version) {
      :listed(version, found)
    } else {
      :unlisted(found.path)
    }
    :outside => :unlisted(written)
    :elsewhere => if address.is_data(written) { :placeholder } else { :elsewhere(written) }
  }
}

// A picture that isn't listed keeps its own width and height, so those say how much room it takes.
pub fn Image.dimensions(self) -> Dimensions? {
  if @source is :listed(version, _) {
    return Dimensions { width: version.width, height: version.height }
  }

  Dimensions { width: try @written_pixels("width"), height: try @written_pixels("height") }
}

fn Image.written_pixels(self, attribute: Str) -> Pixels? {
  value = try @element.tag.get(attribute)
  Pixels.of(try value.trim().trim_suffix("px").to_int())
}

// Whether there's a picture to see, and not just a tag for a script to fill, or a counter's pixel.
pub fn Image.is_real(self) -> Bool {
  match @source {
    :listed(version, _) => version.width > 1 or version.height > 1
    :scripted | :unlisted(_) | :elsewhere(_) | :placeholder =>
      not (@is_written_tiny("width") and @is_written_tiny("height"))
    :missing => false
  }
}

// A browser ignores what follows the digits, such as the slash of `height=1/>`, unless it's a %.
fn Image.is_written_tiny(self, attribute: Str) -> Bool {
  value = @element.tag.get(attribute) else return false
  appearance.parse_integer(value) is some(0 | 1) and not value.has('%')
}
