// `top` is on a screen that's 900 pixels high.
fn shown(top: Int, is_shown: Bool = true) -> Candidate {
  place = layout.Place { top, width: 600, container: none, is_shown, is_in_view: true }
  Candidate { estimate: Estimate { place, is_on_first_screen: top < 900 }, is_real: true }
}

fn hidden(top: Int) -> Candidate { shown(top, is_shown: false) }

test "a picture is late if it begins below the first screen" {
  expect choose([shown(0), shown(899), shown(900), hidden(901)]) == [:eager, :eager, :lazy, :lazy]
  expect choose([]).is_empty()
}

test "the first picture that's shown loads at once, however far down it is" {
  expect choose([shown(5000), shown(5000)]) == [:eager, :lazy]
  expect choose([hidden(5000), shown(5000), shown(5000)]) == [:eager, :eager, :lazy]
}
