// Chooses which pictures load late.
import ./layout { Estimate }

// The values of the `loading` attribute.
pub type Loading = eager | lazy

// An image tag. One that's empty, or is a single pixel, isn't a real picture.
pub data Candidate { estimate: Estimate, is_real: Bool }

fn Candidate.is_unhidden_picture(self) -> Bool { @is_real and not @estimate.place.is_hidden }

// Returns a choice for each of a page's image tags. Whatever the estimate, the first real picture
// loads at once, with every tag before it. So does the first that isn't hidden, since a visitor
// would otherwise wait for the first that she sees.
pub fn choose(tags: [Candidate]) -> List<Loading> {
  claim result.size == tags.size
  claim every at, tag in tags {
    is_first_unhidden =
      tag.is_unhidden_picture() and not tags[..at].any(earlier => earlier.is_unhidden_picture())
    is_exempt = is_first_unhidden or not tags[..at].any(earlier => earlier.is_real)
    (result[at] == :lazy) == (not tag.estimate.is_on_first_screen and not is_exempt)
  }

  // Off the first screen, the only real pictures that load at once are the first, and the first
  // that isn't hidden.
  claim every at, tag in tags {
    if tag.is_real and not tag.estimate.is_on_first_screen and result[at] == :eager {
      tags.find_where(each => each.is_real) == at
        or tags.find_where(each => each.is_unhidden_picture()) == at
    }
  }

  var choices = List<Loading>(), has_real_one = false, has_unhidden_one = false
  for done, tag in tags {
    invariant has_real_one == tags[..done].any(earlier => earlier.is_real)
    invariant has_unhidden_one == tags[..done].any(earlier => earlier.is_unhidden_picture())

    is_exempt = not has_real_one or (tag.is_unhidden_picture() and not has_unhidden_one)
    choices.push(if is_exempt or tag.estimate.is_on_first_screen { :eager } else { :lazy })
    if tag.is_real { has_real_one = true }
    if tag.is_unhidden_picture() { has_unhidden_one = true }
  }

  choices
}
