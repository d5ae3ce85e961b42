fn shown(top: Int) -> Candidate {
  Candidate { place: Place { top, width: 600, container: none, is_shown: true }, is_real: true }
}

fn hidden(top: Int) -> Candidate {
  Candidate { place: Place { ..shown(top).place, is_shown: false }, is_real: true }
}

test "a picture is late if it begins below the first screen" {
  expect choose([shown(0), shown(899), shown(900), hidden(901)], 900)
    == [:eager, :eager, :lazy, :lazy]
  expect choose([], 900).is_empty()
}

test "the first picture that's shown loads at once, however far down it is" {
  expect choose([shown(5000), shown(5000)], 900) == [:eager, :lazy]
  expect choose([hidden(5000), shown(5000), shown(5000)], 900) == [:eager, :eager, :lazy]
}
