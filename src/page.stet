// Updates the image tags of one page.
import html/appearance
import ./address { Address, Base }
import ./catalog { Catalog, Pixels, Version }
import ./containers { Containers }
import ./ladder
import ./layout { Dimensions, Place, Screens }
import ./loading { Loading }
import ./outline { Element, Event }
import ./sizes
import ./tag { Setting }

pub data Site { catalog: Catalog, containers: Containers, screens: Screens }

// An image tag, the file that its `src` names, and those that its old `srcset` names.
pub data Image { element: Element, line: Int, source: Source, offered: List<Source> }

pub type Source =
  | listed(Version, Address)
  | scripted         // a listed file that a script changes, so it says nothing of the picture
  | unlisted(Text)   // its path in the site, or its address if that's outside the site's folder
  | elsewhere(Text)  // its address
  | placeholder      // a data: address
  | missing

// Returns a listed file that the old `srcset` shows in place of a picture that has no ladder, as it
// does once she has copied a finished tag and changed its `src`.
pub fn Image.stand_in(self) -> Version? {
  if @source is not :scripted | :unlisted(_) | :elsewhere(_) { return none }
  for source in @offered {
    if source is :listed(version, _) { return version }
  }

  none
}

// `place` is on the widest screen, and `written` is the tag that takes the image's place.
pub data Update { image: Image, place: Place, written: List<u8> }

pub fn Update.changes(self, page: [u8]) -> Bool {
  @written != page[@image.element.start..@image.element.end]
}

// Whether `update` puts one image tag in place of another, with the same unrelated attributes.
pub spec fn Update.is_retouch_of(self, page: [u8]) -> Bool {
  page.slice(@image.element.start, @image.element.end) is some(original)
    and tag.is_retouched(original, @written)
}

// What a browser reads for this attribute in the new tag.
pub spec fn Update.value(self, attribute: tag.Attribute) -> [u8]? {
  tag.value_in(@written, attribute)
}

// Returns an update for each image tag, in order. `path` is where the page is in the site.
pub fn updates(page: [u8], path: Str, site: Site) -> List<Update> {
  spec found = outline.events(page)
  claim result.map(update => update.image.element) == outline.image_elements(found)
  claim every update in result { update.is_retouch_of(page) }
  claim every update in result { update.image.has_own_source(site.catalog) }

  // Each tag has its own place, and what's written on it follows from that and from its own file.
  spec measured = result.map(update => update.image.dimensions())
  claim result.map(update => update.place)
    == layout.places(found, measured, site.containers, layout.widest(site.screens).width)
  claim every update in result {
    if update.image.source is :listed(named, src) {
      update.value(:width) == signed_decimal(named.width)
        and update.value(:height) == signed_decimal(named.height)
        and update.value(:sizes) == sizes_for(named, update.place).bytes
        and update.value(:srcset)
          == srcset(ladder_for(named, update.place, site.catalog), src).bytes
    }
  }

  spec estimated = layout.estimates(found, measured, site.containers, site.screens)
  claim every at, update in result {
    is_late = not estimated[at].is_on_first_screen and not is_exempt(result[..at], update)
    update.value(:loading) == if is_late { "lazy".bytes } else { "eager".bytes }
  }

  // A tag whose file isn't listed keeps whatever else she wrote, but for another picture's ladder.
  claim every update in result {
    original = page[update.image.element.start..update.image.element.end]
    update.image.source is :listed(_, _) or every attribute: tag.Attribute {
      may_change(update.image, attribute)
        or update.value(attribute) == tag.value_in(original, attribute)
    }
  }

  // So does a tag that a script changes, since a size or a ladder would hold it to its first
  // picture.
  claim every update in result {
    original = page[update.image.element.start..update.image.element.end]
    not update.image.element.has_data_src() or every attribute: tag.Attribute {
      may_change(update.image, attribute)
        or update.value(attribute) == tag.value_in(original, attribute)
    }
  }

  // Nobody waits for the first picture, or for one on the first screen of any screen.
  claim if result.size > 0 { result[0].value(:loading) == "eager".bytes }
  claim if result.find_where(update => update.image.is_real()) is some(first) {
    result[first].value(:loading) == "eager".bytes
  }

  claim if result.find_where(update => update.is_unhidden_picture()) is some(first) {
    result[first].value(:loading) == "eager".bytes
  }

  claim every screen in site.screens {
    every at, place in layout.places(found, measured, site.containers, screen.width) {
      if not place.is_beyond_shows and place.top < screen.height {
        result[at].value(:loading) == "eager".bytes
      }
    }
  }

  // But for the first pictures, one that's out of view on every screen is never fetched early.
  claim every at, update in result {
    is_out_of_view = every screen in site.screens {
      layout.places(found, measured, site.containers, screen.width)[at].is_beyond_shows
    }

    if is_out_of_view and not is_exempt(result[..at], update) {
      update.value(:loading) == "lazy".bytes
    }
  }

  events = outline.events(page)
  images = find_images(page, events, path, site.catalog)
  dimensions = images.map(image => image.dimensions())
  estimates = layout.estimates(events, dimensions, site.containers, site.screens)
  candidates = List.filled_by(images.size, at => loading.Candidate {
    estimate: estimates[at],
    is_real: images[at].is_real(),
  })

  choices = loading.choose(candidates)
  written = List.filled_by(
    images.size,
    at => update_for(page, images[at], estimates[at].place, choices[at], site.catalog),
  )

  prove written.map(update => update.image.dimensions()) == dimensions

  prove every at in 0..written.size {
    candidates[..at].any(earlier => earlier.is_real and not earlier.estimate.place.is_hidden)
      == written[..at].any(earlier => not earlier.place.is_hidden and earlier.image.is_real())
  }

  written
}

spec fn Update.is_unhidden_picture(self) -> Bool { @image.is_real() and not @place.is_hidden }

// Whether a tag that follows `earlier` loads at once whatever the estimate.
spec fn is_exempt(earlier: [Update], update: Update) -> Bool {
  not earlier.any(each => each.image.is_real())
    or (update.is_unhidden_picture() and not earlier.any(each => each.is_unhidden_picture()))
}

// Whether a tag that gets no ladder may have this attribute changed.
spec fn may_change(image: Image, attribute: tag.Attribute) -> Bool {
  attribute == :loading
    or (attribute is :srcset | :sizes
      and image.source is not :missing | :placeholder
      and image.offered.any(source => source is :listed(_, _)))
}

fn update_for(page: [u8], image: Image, place: Place, choice: Loading, files: Catalog) -> Update {
  spec original = page[image.element.start..image.element.end]
  claim result.image == image and result.place == place and result.is_retouch_of(page)
  claim result.value(:loading) == choice.name.bytes
  claim if image.source is :listed(named, src) {
    result.value(:width) == signed_decimal(named.width)
      and result.value(:height) == signed_decimal(named.height)
      and result.value(:sizes) == sizes_for(named, place).bytes
      and result.value(:srcset) == srcset(ladder_for(named, place, files), src).bytes
  } else {
    every attribute: tag.Attribute {
      may_change(image, attribute) or result.value(attribute) == tag.value_in(original, attribute)
    }
  }

  var written = tag.with_settings(
    page[image.element.start..image.element.end],
    settings(image.source, place, choice, files),
  )

  // This comes last, since a new `loading` may mend a typo, and a second run would then remove
  // more.
  if image.stand_in() is not none { written = tag.without_ladder(written) }
  Update { image, place, written }
}

// Where the last of `changes` ends in the original page.
spec fn end_of(changes: [Update]) -> Int { changes.last()?.image.element.end else 0 }

// The new page as far as the last of `changes`: each new tag, after the bytes that were before it.
spec fn rebuilt(page: [u8], changes: [Update]) -> [u8] {
  last = changes.last() else return []
  earlier = changes[..changes.size - 1]
  rebuilt(page, earlier)
    + (page.slice(end_of(earlier), last.image.element.start) else [])
    + last.written
}

pub fn apply(page: [u8], changes: [Update]) -> List<u8> {
  proved require every change in changes { change.is_retouch_of(page) }

  // Everything before, between and after the image tags keeps its bytes.
  claim result == rebuilt(page, changes) + page[end_of(changes)..]

  var output = List<u8>(), done = 0
  for change in changes {
    output.extend(page[done..change.image.element.start])
    output.extend(change.written)
    done = change.image.element.end
  }

  output.extend(page[done..])
  output
}

// Whether `source` has the file list's row for the file that `src` leads to, just if there is one
// and no script changes the picture.
spec fn is_source(element: Element, base: Base, files: Catalog, source: Source) -> Bool {
  if element.tag.get("src") is some(written)
      and not written.is_blank()
      and not element.has_data_src()
      and base.locate(written) is :local(found)
      and files.find(found.path) is some(row) {
    source is :listed(named, src) and src == found and named == row and files.lists(named)
  } else {
    source is not :listed(_, _)
  }
}

// This leaves open which base applies to the tag.
spec fn Image.has_own_source(self, files: Catalog) -> Bool {
  any base: Base { is_source(@element, base, files, @source) }
}

fn find_images(page: [u8], events: [Event], path: Str, files: Catalog) -> List<Image> {
  claim result.map(image => image.element) == outline.image_elements(events)
  claim every image in result { image.has_own_source(files) }

  var images = List<Image>(), base = Base.of_page(path), has_base_element = false
  var line = 1, counted_to = 0
  for event in events {
    :open(element) = event else continue
    if not has_base_element and element.base_href() is some(href) {
      base = base.moved_to(href)
      has_base_element = true
    }

    if element.is_image() {
      line += page[counted_to..element.start].count(byte => byte == '\n')
      counted_to = element.start
      offered = address.in_srcset(element.tag.get("srcset") else "")
        .map(written => source_at(written, base, files))
      images.push(Image { element, line, source: source_of(element, base, files), offered })
    }
  }

  images
}

fn source_of(element: Element, base: Base, files: Catalog) -> Source {
  claim is_source(element, base, files, result)

  src = element.tag.get("src") else return :missing
  if src.is_blank() { return :missing }
  source = source_at(src, base, files)
  if source is :listed(_, _) and element.has_data_src() { :scripted } else { source }
}

fn source_at(written: Str, base: Base, files: Catalog) -> Source {
  match base.locate(written) {
    :local(found) => if files.find(found.path) is some(version) {
      :listed(version, found)
    } else {
      :unlisted(found.path)
    }
    :outside => :unlisted(written)
    :elsewhere => if address.is_data(written) { :placeholder } else { :elsewhere(written) }
  }
}

// A picture that isn't listed keeps its own width and height, so those say how much room it takes.
fn Image.dimensions(self) -> Dimensions? {
  if @source is :listed(version, _) {
    return Dimensions { width: version.width, height: version.height }
  }

  Dimensions { width: try @written_pixels("width"), height: try @written_pixels("height") }
}

fn Image.written_pixels(self, attribute: Str) -> Pixels? {
  value = try @element.tag.get(attribute)
  Pixels.of(try value.trim().trim_suffix("px").to_int())
}

// Whether there's a picture to see, and not just a tag for a script to fill, or a counter's pixel.
fn Image.is_real(self) -> Bool {
  match @source {
    :listed(version, _) => version.width > 1 or version.height > 1
    :scripted | :unlisted(_) | :elsewhere(_) | :placeholder =>
      not (@is_written_tiny("width") and @is_written_tiny("height"))
    :missing => false
  }
}

// A browser ignores what follows the digits, such as the slash of `height=1/>`, unless it's a %.
fn Image.is_written_tiny(self, attribute: Str) -> Bool {
  value = @element.tag.get(attribute) else return false
  appearance.parse_integer(value) is some(0 | 1) and not value.has('%')
}

// Returns the attributes that a tag should have.
fn settings(source: Source, place: Place, choice: Loading, files: Catalog) -> List<Setting> {
  when = Setting { attribute: :loading, value: choice.name }
  :listed(named, src) = source else return [when]
  [
    Setting { attribute: :width, value: "{named.width}" },
    Setting { attribute: :height, value: "{named.height}" },
    Setting { attribute: :srcset, value: srcset(ladder_for(named, place, files), src) },
    Setting { attribute: :sizes, value: sizes_for(named, place) },
    when,
  ]
}

fn ladder_for(named: Version, place: Place, files: Catalog) -> List<Version> {
  claim result == ladder.choose(named, files.versions_of(named.picture), place.width)

  // Each rung is a row of the file list, and shows the same picture in the same crop.
  claim every rung in result {
    if files.lists(named) {
      files.lists(rung) and (rung == named or ladder.is_smaller_size(named, rung))
    }
  }

  // No useful row is overlooked.
  claim every version: Version {
    if files.lists(version) and ladder.is_smaller_size(named, version) {
      version.width >= result[0].width or ladder.is_covered(result, version)
    }
  }

  ladder.choose(named, files.versions_of(named.picture), place.width)
}

fn srcset(rungs: [Version], src: Address) -> Text {
  // Each file's address is followed by that file's own width, narrowest first.
  claim result.bytes
    == rungs.reversed()
      .map(rung => src.written_for(rung.path).bytes + " " + signed_decimal(rung.width) + "w")
      .join(", ")

  rungs.reversed().map(rung => "{src.written_for(rung.path)} {rung.width}w").join(", ")
}

// Under `width: auto`, a browser shows a picture as wide as `sizes` says. So that's never more than
// the named file's width, or a small picture would be stretched to fill its container.
fn sizes_for(named: Version, place: Place) -> Text {
  if place.container is some(container) and not container.narrow.is_empty() {
    return sizes.value(container, named.width)
  }

  width = if place.container is not none { min(place.width, named.width) } else { named.width }
  "(max-width: {width}px) 100vw, {width}px"
}
