// Updates the image tags of one page.
import ./attributes { Attribute, value_in }
import ./catalog { Catalog }
import ./containers { Containers }
import ./images { Image }
import ./layout { Place, Screens }
import ./loading { Loading }
import ./outline
import ./sizes
import ./srcset
import ./tag { Setting }

pub data Site { catalog: Catalog, containers: Containers, screens: Screens }

// `place` is on the widest screen, and `written` is the tag that takes the image's place.
pub data Update { image: Image, place: Place, written: List<u8> }

pub fn Update.changes(self, page: [u8]) -> Bool {
  @written != page[@image.element.start..@image.element.end]
}

// Whether `update` puts one image tag in place of another, with the same unrelated attributes.
pub spec fn Update.is_retouch_of(self, page: [u8]) -> Bool {
  page.slice(@image.element.start, @image.element.end) is some(original)
    and tag.is_retouched(original, @written)
}

// What a browser reads for this attribute in the new tag.
pub spec fn Update.value(self, attribute: Attribute) -> [u8]? { value_in(@written, attribute) }

// Returns an update for each image tag, in order. `path` is where the page is in the site.
pub fn updates(page: [u8], path: Str, site: Site) -> List<Update> {
  spec found = outline.events(page)
  spec measured = result.map(update => update.image.dimensions())
  spec estimated = layout.estimates(found, measured, site.containers, site.screens)

  // Each tag keeps her own attributes, and its values follow from its own file and its own place.
  claim result.map(update => update.image.element) == outline.image_elements(found)
  claim every update in result { update.is_retouch_of(page) }
  claim every update in result { update.image.has_own_src(site.catalog) }
  claim every update in result { update.has_right_size_and_ladder(page, site.catalog) }
  claim result.map(update => update.place)
    == layout.places(found, measured, site.containers, layout.widest(site.screens).width)

  claim every at, update in result {
    is_late = not estimated[at].is_on_first_screen and not is_exempt(result[..at], update)
    update.value(:loading) == if is_late { "lazy".bytes } else { "eager".bytes }
  }

  // Nobody waits for the first real picture, or for the first that isn't hidden.
  claim every at, update in result {
    if result.find_where(each => each.image.is_real()) == at
        or result.find_where(each => each.is_unhidden_picture()) == at {
      update.value(:loading) == "eager".bytes
    }
  }

  // Nor does anybody wait for one that's in view on the first screen of any screen.
  claim every screen in site.screens {
    every at, place in layout.places(found, measured, site.containers, screen.width) {
      if not place.is_beyond_shows and place.top < screen.height {
        result[at].value(:loading) == "eager".bytes
      }
    }
  }

  events = outline.events(page)
  tags = images.find(page, events, path, site.catalog)
  dimensions = tags.map(image => image.dimensions())
  estimates = layout.estimates(events, dimensions, site.containers, site.screens)
  candidates = List.filled_by(tags.size, at => loading.Candidate {
    estimate: estimates[at],
    is_real: tags[at].is_real(),
  })

  choices = loading.choose(candidates)
  var written = List<Update>()
  written.reserve(tags.size)
  for at, image in take tags {
    written.push(update_for(page, image, estimates[at].place, choices[at], site.catalog))
  }

  prove written.map(update => update.image.dimensions()) == dimensions

  prove every at in 0..written.size {
    candidates[..at].any(earlier => earlier.is_real and not earlier.estimate.place.is_hidden)
      == written[..at].any(earlier => not earlier.place.is_hidden and earlier.image.is_real())
  }

  written
}

spec fn Update.is_unhidden_picture(self) -> Bool { @image.is_real() and not @place.is_hidden }

// Whether a tag that follows `earlier` loads at once whatever the estimate.
spec fn is_exempt(earlier: [Update], update: Update) -> Bool {
  not earlier.any(each => each.image.is_real())
    or (update.is_unhidden_picture() and not earlier.any(each => each.is_unhidden_picture()))
}

// A listed picture gets its row's size, and its ladder. A tag whose file isn't listed, or that has
// `data-src`, keeps whatever she wrote, but for another picture's ladder.
spec fn Update.has_right_size_and_ladder(self, page: [u8], files: Catalog) -> Bool {
  if @image.src is some(:listed(named)) and not @image.element.has_data_src() {
    @value(:width) == signed_decimal(named.version.width)
      and @value(:height) == signed_decimal(named.version.height)
      and @value(:sizes) == sizes.value(@place.container, named.version.width).bytes
      and @value(:srcset)
        == srcset.text(srcset.rungs_for(named.version, @place.width, files), named.address).bytes
  } else {
    page.slice(@image.element.start, @image.element.end) is some(original)
      and every attribute: Attribute {
        may_change(@image, attribute) or @value(attribute) == value_in(original, attribute)
      }
  }
}

// Whether a tag that gets no ladder may have this attribute changed.
spec fn may_change(image: Image, attribute: Attribute) -> Bool {
  attribute == :loading
    or (attribute is :srcset | :sizes
      and image.src is not none | some(:placeholder)
      and image.offered.any(file => file is :listed(_)))
}

fn update_for(
  page: [u8],
  take image: Image,
  place: Place,
  choice: Loading,
  files: Catalog,
) -> Update {
  claim result.image == image and result.place == place and result.is_retouch_of(page)
  claim result.has_right_size_and_ladder(page, files)
  claim result.value(:loading) == choice.name.bytes

  var written = tag.with_settings(
    page[image.element.start..image.element.end],
    settings(image, place, choice, files),
  )

  // This comes last, since a new `loading` may mend a typo, and a second run would then remove
  // more.
  if image.stand_in() is not none { written = tag.without_ladder(written) }
  Update { image, place, written }
}

// Returns the attributes that a tag should have.
fn settings(image: Image, place: Place, choice: Loading, files: Catalog) -> List<Setting> {
  when = Setting { attribute: :loading, value: choice.name }
  named = image.ladder_source() else return [when]
  [
    Setting { attribute: :width, value: "{named.version.width}" },
    Setting { attribute: :height, value: "{named.version.height}" },
    Setting { attribute: :srcset, value: srcset.value(named, place.width, files) },
    Setting { attribute: :sizes, value: sizes.value(place.container, named.version.width) },
    when,
  ]
}

// Where the last of `changes` ends in the original page.
spec fn end_of(changes: [Update]) -> Int { changes.last()?.image.element.end else 0 }

// The new page as far as the last of `changes`: each new tag, after the bytes that were before it.
spec fn rebuilt(page: [u8], changes: [Update]) -> [u8] {
  last = changes.last() else return []
  earlier = changes[..changes.size - 1]
  rebuilt(page, earlier)
    + (page.slice(end_of(earlier), last.image.element.start) else [])
    + last.written
}

pub fn apply(page: [u8], changes: [Update]) -> List<u8> {
  proved require every change in changes { change.is_retouch_of(page) }

  // Everything before, between and after the image tags keeps its bytes.
  claim result == rebuilt(page, changes) + page[end_of(changes)..]

  var output = List<u8>(), done = 0
  for change in changes {
    output.extend(page[done..change.image.element.start])
    output.extend(change.written)
    done = change.image.element.end
  }

  output.extend(page[done..])
  output
}
