import ./samples { leg, road }

const lake = Place(0.0, 0.0)

// Each answer is for a leg between the lake and another place, in one direction or the other.
fn misses_after(answers: [Answer]) -> Misses {
  var misses = Misses()
  for at, answer in answers {
    other = F64(at + 1)
    misses.note(if at % 2 == 0 { leg(0.0, other) } else { leg(other, 0.0) }, answer)
  }

  misses
}

test "a place is set aside at its fifth miss in a row, and not its partners" {
  miss: Answer = each(:no_road, :turned_down)
  four = List.filled(4, miss)
  expect misses_after(four).set_aside.is_empty()
  expect misses_after(four + [:no_road]).set_aside.keys() == [lake]
}

test "only a route starts the count again, and only until the place is set aside" {
  four = List.filled(4, Answer.no_road)
  expect misses_after(four + [road(130, 2h)] + four).set_aside.is_empty()
  expect misses_after(four + [:unanswered]).set_aside.is_empty()
  expect misses_after(four + [:unanswered, :no_road]).set_aside.has(lake)
  expect misses_after(four + [:no_road, road(130, 2h)]).set_aside.has(lake)
}

test "a leg from a place to itself is one miss" {
  var misses = misses_after(List.filled(3, Answer.no_road))
  misses.note(leg(0.0, 0.0), :no_road)
  expect misses.set_aside.is_empty()
}
