// Words what the command says about a page.
import ./catalog { Catalog }
import ./ladder
import ./page { Update }

// Returns each tag that would change, after its page and line, and then the count.
pub fn preview(name: Str, original: [u8], updates: [Update]) -> List<Text> {
  var lines = List<Text>()
  for update in updates {
    if update.changes(original) {
      lines.push(
        "{name}:{update.image.line}: {update.written.utf8_lossy().words().list().join(" ")}"
      )
    }
  }

  lines + ["{name}: would update {tally(original, updates)}"]
}

pub fn summary(name: Str, original: [u8], updates: [Update]) -> Text {
  "{name}: updated {tally(original, updates)}"
}

// Returns what the photographer should know about each tag, after its page and line.
pub fn warnings(name: Str, updates: [Update], files: Catalog) -> List<Text> {
  updates.flat_map(update => {
    warnings_for(update, files).map(warning => "{name}:{update.image.line}: {warning}")
  })
}

// A picture on another site can't be listed, so it isn't a mistake.
pub fn has_mistake(updates: [Update]) -> Bool {
  updates.any(update => update.image.source is :unlisted(_) | :missing)
}

fn warnings_for(update: Update, files: Catalog) -> List<Text> {
  named = match update.image.source {
    :listed(version, _) => version
    :unlisted(path) => return ["{path} isn't in the file list, so only its loading is set"]
    :elsewhere => return ["the picture isn't a file of this site, so only its loading is set"]
    :missing => return ["the tag has no src, so only its loading is set"]
  }

  var found = List<Text>()
  for (side, pixels) in [("width", named.width), ("height", named.height)] {
    if update.image.element.tag.get(side) is some(had)
        and not had.is_blank()
        and had != "{pixels}" {
      found.push("{side} {had} becomes {pixels}; if that was a display size, set it in CSS")
    }
  }

  if not update.place.is_contained {
    found.push("{named.path} is in no listed container, so it's taken to fill the screen")
  } else if named.width < update.place.width
      and ladder.larger_version(named, files.versions_of(named.picture)) is some(larger) {
    found.push(
      "{named.path} is narrower than its container; name {larger.path} in src to offer more"
    )
  }

  found
}

fn tally(original: [u8], updates: [Update]) -> Text {
  changed = updates.count(update => update.changes(original))
  "{changed.with_commas()} of {updates.size.with_noun("image tag", "image tags")}"
}
