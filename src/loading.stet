// Chooses which pictures load late.
import ./layout { Place }

// The values of the `loading` attribute.
pub type Loading = eager | lazy

// Returns a choice for each of a page's pictures. A hidden picture doesn't use up the exception for
// the first one, since a visitor would then wait for the first that she sees.
pub fn choose(places: [Place], screen_height: Int) -> List<Loading> {
  claim result.size == places.size
  claim every at, place in places {
    (result[at] == :lazy)
      == (place.top >= screen_height and places[..at].any(earlier => earlier.is_shown))
  }

  // Nobody waits for the first picture, or for one on the first screen.
  claim if places.size > 0 { result[0] == :eager }
  claim if places.find_where(place => place.is_shown) is some(first) { result[first] == :eager }
  claim every at, place in places {
    if place.top < screen_height { result[at] == :eager }
  }

  var choices = List<Loading>(), has_shown_one = false
  for done, place in places {
    invariant has_shown_one == places[..done].any(earlier => earlier.is_shown)

    choices.push(if has_shown_one and place.top >= screen_height { :lazy } else { :eager })
    if place.is_shown { has_shown_one = true }
  }

  choices
}
