// Updates the image tags of one page.
import ./catalog { Catalog }
import ./containers { Containers }
import ./images { Image }
import ./layout { Place, Screens }
import ./loading { Loading }
import ./outline
import ./sizes
import ./srcset
import ./tag { Setting }

pub data Site { catalog: Catalog, containers: Containers, screens: Screens }

// `place` is on the widest screen, and `written` is the tag that takes the image's place.
pub data Update { image: Image, place: Place, written: List<u8> }

pub fn Update.changes(self, page: [u8]) -> Bool {
  @written != page[@image.element.start..@image.element.end]
}

// Whether `update` puts one image tag in place of another, with the same unrelated attributes.
pub spec fn Update.is_retouch_of(self, page: [u8]) -> Bool {
  page.slice(@image.element.start, @image.element.end) is some(original)
    and tag.is_retouched(original, @written)
}

// What a browser reads for this attribute in the new tag.
pub spec fn Update.value(self, attribute: tag.Attribute) -> [u8]? {
  tag.value_in(@written, attribute)
}

// Returns an update for each image tag, in order. `path` is where the page is in the site.
pub fn updates(page: [u8], path: Str, site: Site) -> List<Update> {
  spec found = outline.events(page)
  claim result.map(update => update.image.element) == outline.image_elements(found)
  claim every update in result { update.is_retouch_of(page) }
  claim every update in result { update.image.has_own_src(site.catalog) }

  // Each tag has its own place, and what's written on it follows from that and from its own file.
  spec measured = result.map(update => update.image.dimensions())
  claim result.map(update => update.place)
    == layout.places(found, measured, site.containers, layout.widest(site.screens).width)
  claim every update in result {
    if update.image.src is some(:listed(named)) and not update.image.element.has_data_src() {
      update.value(:width) == signed_decimal(named.version.width)
        and update.value(:height) == signed_decimal(named.version.height)
        and update.value(:sizes) == sizes.value(update.place.container, named.version.width).bytes
        and update.value(:srcset) == srcset.value(named, update.place.width, site.catalog).bytes
    }
  }

  spec estimated = layout.estimates(found, measured, site.containers, site.screens)
  claim every at, update in result {
    is_late = not estimated[at].is_on_first_screen and not is_exempt(result[..at], update)
    update.value(:loading) == if is_late { "lazy".bytes } else { "eager".bytes }
  }

  // A tag whose file isn't listed keeps whatever else she wrote, but for another picture's ladder.
  claim every update in result {
    original = page[update.image.element.start..update.image.element.end]
    update.image.src is some(:listed(_)) or every attribute: tag.Attribute {
      may_change(update.image, attribute)
        or update.value(attribute) == tag.value_in(original, attribute)
    }
  }

  // So does a tag that a script changes, since a size or a ladder would hold it to its first
  // picture.
  claim every update in result {
    original = page[update.image.element.start..update.image.element.end]
    not update.image.element.has_data_src() or every attribute: tag.Attribute {
      may_change(update.image, attribute)
        or update.value(attribute) == tag.value_in(original, attribute)
    }
  }

  // Nobody waits for the first picture, or for one on the first screen of any screen.
  claim if result.size > 0 { result[0].value(:loading) == "eager".bytes }
  claim if result.find_where(update => update.image.is_real()) is some(first) {
    result[first].value(:loading) == "eager".bytes
  }

  claim if result.find_where(update => update.is_unhidden_picture()) is some(first) {
    result[first].value(:loading) == "eager".bytes
  }

  claim every screen in site.screens {
    every at, place in layout.places(found, measured, site.containers, screen.width) {
      if not place.is_beyond_shows and place.top < screen.height {
        result[at].value(:loading) == "eager".bytes
      }
    }
  }

  // But for the first pictures, one that's out of view on every screen is never fetched early.
  claim every at, update in result {
    is_out_of_view = every screen in site.screens {
      layout.places(found, measured, site.containers, screen.width)[at].is_beyond_shows
    }

    if is_out_of_view and not is_exempt(result[..at], update) {
      update.value(:loading) == "lazy".bytes
    }
  }

  events = outline.events(page)
  tags = images.find(page, events, path, site.catalog)
  dimensions = tags.map(image => image.dimensions())
  estimates = layout.estimates(events, dimensions, site.containers, site.screens)
  candidates = List.filled_by(tags.size, at => loading.Candidate {
    estimate: estimates[at],
    is_real: tags[at].is_real(),
  })

  choices = loading.choose(candidates)
  written = List.filled_by(
    tags.size,
    at => update_for(page, tags[at], estimates[at].place, choices[at], site.catalog),
  )

  prove written.map(update => update.image.dimensions()) == dimensions

  prove every at in 0..written.size {
    candidates[..at].any(earlier => earlier.is_real and not earlier.estimate.place.is_hidden)
      == written[..at].any(earlier => not earlier.place.is_hidden and earlier.image.is_real())
  }

  written
}

spec fn Update.is_unhidden_picture(self) -> Bool { @image.is_real() and not @place.is_hidden }

// Whether a tag that follows `earlier` loads at once whatever the estimate.
spec fn is_exempt(earlier: [Update], update: Update) -> Bool {
  not earlier.any(each => each.image.is_real())
    or (update.is_unhidden_picture() and not earlier.any(each => each.is_unhidden_picture()))
}

// Whether a tag that gets no ladder may have this attribute changed.
spec fn may_change(image: Image, attribute: tag.Attribute) -> Bool {
  attribute == :loading
    or (attribute is :srcset | :sizes
      and image.src is not none | some(:placeholder)
      and image.offered.any(file => file is :listed(_)))
}

fn update_for(page: [u8], image: Image, place: Place, choice: Loading, files: Catalog) -> Update {
  spec original = page[image.element.start..image.element.end]
  claim result.image == image and result.place == place and result.is_retouch_of(page)
  claim result.value(:loading) == choice.name.bytes
  claim if image.src is some(:listed(named)) and not image.element.has_data_src() {
    result.value(:width) == signed_decimal(named.version.width)
      and result.value(:height) == signed_decimal(named.version.height)
      and result.value(:sizes) == sizes.value(place.container, named.version.width).bytes
      and result.value(:srcset) == srcset.value(named, place.width, files).bytes
  } else {
    every attribute: tag.Attribute {
      may_change(image, attribute) or result.value(attribute) == tag.value_in(original, attribute)
    }
  }

  var written = tag.with_settings(
    page[image.element.start..image.element.end],
    settings(image, place, choice, files),
  )

  // This comes last, since a new `loading` may mend a typo, and a second run would then remove
  // more.
  if image.stand_in() is not none { written = tag.without_ladder(written) }
  Update { image, place, written }
}

// Where the last of `changes` ends in the original page.
spec fn end_of(changes: [Update]) -> Int { changes.last()?.image.element.end else 0 }

// The new page as far as the last of `changes`: each new tag, after the bytes that were before it.
spec fn rebuilt(page: [u8], changes: [Update]) -> [u8] {
  last = changes.last() else return []
  earlier = changes[..changes.size - 1]
  rebuilt(page, earlier)
    + (page.slice(end_of(earlier), last.image.element.start) else [])
    + last.written
}

pub fn apply(page: [u8], changes: [Update]) -> List<u8> {
  proved require every change in changes { change.is_retouch_of(page) }

  // Everything before, between and after the image tags keeps its bytes.
  claim result == rebuilt(page, changes) + page[end_of(changes)..]

  var output = List<u8>(), done = 0
  for change in changes {
    output.extend(page[done..change.image.element.start])
    output.extend(change.written)
    done = change.image.element.end
  }

  output.extend(page[done..])
  output
}

// Returns the attributes that a tag should have.
fn settings(image: Image, place: Place, choice: Loading, files: Catalog) -> List<Setting> {
  when = Setting { attribute: :loading, value: choice.name }
  named = image.ladder_source() else return [when]
  [
    Setting { attribute: :width, value: "{named.version.width}" },
    Setting { attribute: :height, value: "{named.version.height}" },
    Setting { attribute: :srcset, value: srcset.value(named, place.width, files) },
    Setting { attribute: :sizes, value: sizes.value(place.container, named.version.width) },
    when,
  ]
}
