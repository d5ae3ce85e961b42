// Chooses which pictures load late.
import ./layout { Place }

// The values of the `loading` attribute.
pub type Loading = eager | lazy

// Returns a choice for each of a page's pictures. A hidden picture doesn't use up the exception for
// the first one, since a visitor would then wait for the first that she sees.
pub fn choose(places: [Place], screen_height: Int) -> List<Loading> {
  var choices = List<Loading>(), has_shown_one = false
  for place in places {
    choices.push(if has_shown_one and place.top >= screen_height { :lazy } else { :eager })
    if place.is_shown { has_shown_one = true }
  }

  choices
}
