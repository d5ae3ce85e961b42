// Words what the command says about a page.
import ./page { Update }

// Returns each tag that would change, after its page and line, and then the count.
pub fn preview(name: Str, original: [u8], updates: [Update]) -> List<Text> {
  var lines = List<Text>()
  for update in updates {
    if update.changes(original) {
      lines.push(
        "{name}:{update.image.line}: {update.written.utf8_lossy().words().list().join(" ")}"
      )
    }
  }

  lines + ["{name}: would update {tally(original, updates)}"]
}

pub fn summary(name: Str, original: [u8], updates: [Update]) -> Text {
  "{name}: updated {tally(original, updates)}"
}

fn tally(original: [u8], updates: [Update]) -> Text {
  changed = updates.count(update => update.changes(original))
  "{changed} of {updates.size.with_noun("image tag", "image tags")}"
}
