// Words what the command says about a page.
import ./attributes { Attribute }
import ./catalog { Catalog, Version }
import ./images { File, Listed }
import ./ladder
import ./page { Update }

// Returns each tag that would change, after its page and line, and then the count.
pub fn preview(name: Str, original: [u8], updates: [Update]) -> List<Text> {
  var lines = List<Text>()
  for update in updates {
    if update.changes(original) {
      lines.push(
        "{name}:{update.image.line}: {update.written.utf8_lossy().words().list().join(" ")}"
      )
    }
  }

  lines + ["{name}: would update {tally(original, updates)}"]
}

pub fn summary(name: Str, original: [u8], updates: [Update]) -> Text {
  "{name}: updated {tally(original, updates)}"
}

// Returns what the photographer should know about each tag, after its page and line.
pub fn warnings(name: Str, updates: [Update], files: Catalog) -> List<Text> {
  updates.flat_map(update => {
    warnings_for(update, files).map(warning => "{name}:{update.image.line}: {warning}")
  })
}

// A picture on another site can't be listed, so it isn't a mistake.
pub fn has_mistake(updates: [Update]) -> Bool {
  updates.any(update => update.image.src is none | some(:unlisted(_)))
}

const by_hand = " by hand, since the tag may have a typo"

fn warnings_for(update: Update, files: Catalog) -> List<Text> {
  // If a tag with no ladder of its own named a listed file in its `srcset`, and still has one,
  // she's told.
  claim if update.image.src is some(src)
      and (src is :unlisted(_) | :elsewhere(_)
        or (src is :listed(_) and update.image.element.has_data_src()))
      and update.image.offered.any(file => file is :listed(_))
      and update.value(:srcset) is not none {
    result.any(warning => warning.ends_with(by_hand))
  }

  if update.image.ladder_source() is some(named) {
    return warnings_for_listed(update, named.version, files)
  }

  problem = match update.image.src {
    some(:listed(_)) => "the tag has data-src"
    some(:unlisted(path)) => "{path} isn't in the file list"
    some(:elsewhere(_) | :placeholder) => "the picture isn't a file of this site"
    none => "the tag has no src"
  }

  ["{problem}, so only its loading is set"] + warnings_for_copy(update)
}

// Says what has become of a `srcset` that showed another picture, and of its `sizes`.
fn warnings_for_copy(update: Update) -> List<Text> {
  shown = update.image.stand_in() else return []
  var removed = List<Text>(), left = List<Text>()
  for attribute in [Attribute.srcset, :sizes] {
    if attributes.has(update.written, attribute) {
      left.push(attribute.name)
    } else if update.image.element.tag.get(attribute.name) is not none {
      removed.push(attribute.name)
    }
  }

  meant = if update.image.src is some(:listed(_)) { "that a script sets" } else { "in src" }
  var warning = "srcset offers {shown.path} in place of the picture {meant}"
  if not removed.is_empty() {
    warning.add(
      ", so {removed.join(" and ")} {if removed.size == 1 { "is" } else { "are" }} removed"
    )
  }

  if not left.is_empty() { warning.add("; remove {left.join(" and ")}{by_hand}") }
  [warning]
}

fn warnings_for_listed(update: Update, named: Version, files: Catalog) -> List<Text> {
  var found = List<Text>()
  for (side, pixels) in [("width", named.width), ("height", named.height)] {
    if update.image.element.tag.get(side) is some(had)
        and not had.is_blank()
        and had != "{pixels}" {
      found.push("{side} {had} becomes {pixels}; if that was a display size, set it in CSS")
    }
  }

  lost = Set.of(update.image.offered.filter_map(file => name_if_lost(file, named)))
  if not lost.is_empty() {
    found.push(
      "srcset loses {lost.keys().join(", ")}, which this ladder can't draw on; "
        + "to join versions, list them under one name or label, with the largest in src"
    )
  }

  if update.place.container is none {
    found.push("{named.path} is in no listed container, so it's taken to fill the screen")
  } else if named.width < update.place.width
      and ladder.larger_version(named, files.versions_of(named.picture)) is some(larger) {
    found.push(
      "{named.path} is narrower than its container; name {larger.path} in src to offer more"
    )
  }

  found
}

// Returns the name of a file in the old `srcset`, if `named`'s ladder can't draw on it.
fn name_if_lost(file: File, named: Version) -> Text? {
  match file {
    :listed(Listed { version, .. }) => if ladder.can_draw_on(named, version) {
      none
    } else {
      version.path
    }
    :unlisted(name) | :elsewhere(name) => name
    :placeholder => none
  }
}

fn tally(original: [u8], updates: [Update]) -> Text {
  changed = updates.count(update => update.changes(original))
  "{changed.with_commas()} of {updates.size.with_noun("image tag", "image tags")}"
}
