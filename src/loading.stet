// Chooses which pictures load late.
import ./layout { Place }

// The values of the `loading` attribute.
pub type Loading = eager | lazy

// An image tag. One that's empty, or is a single pixel, isn't a real picture.
pub data Candidate { place: Place, is_real: Bool }

fn Candidate.is_seen(self) -> Bool { @is_real and @place.is_shown }

// Returns a choice for each of a page's image tags. One that's hidden or isn't real doesn't use up
// the exception for the first picture, since a visitor would then wait for the first that she sees.
pub fn choose(tags: [Candidate], screen_height: Int) -> List<Loading> {
  claim result.size == tags.size
  claim every at, tag in tags {
    (result[at] == :lazy)
      == (tag.place.top >= screen_height and tags[..at].any(earlier => earlier.is_seen()))
  }

  // Nobody waits for the first picture, or for one on the first screen.
  claim if tags.size > 0 { result[0] == :eager }
  claim if tags.find_where(tag => tag.is_real and tag.place.is_shown) is some(first) {
    result[first] == :eager
  }

  claim every at, tag in tags {
    if tag.place.top < screen_height { result[at] == :eager }
  }

  var choices = List<Loading>(), has_seen_one = false
  for done, tag in tags {
    invariant has_seen_one == tags[..done].any(earlier => earlier.is_seen())

    choices.push(if has_seen_one and tag.place.top >= screen_height { :lazy } else { :eager })
    if tag.is_seen() { has_seen_one = true }
  }

  choices
}
