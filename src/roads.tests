const degree = Leg { from: Place(0.0, 0.0), to: Place(0.0, 1.0) }

test "a guess is the straight line at top speed, less the room for snapping" {
  expect degree.guess() == Route { meters: 110_918, drive: 2772s }
  expect Leg { ..degree, to: Place(0.0, 0.001) }.guess() == Route { meters: 0, drive: 0s }
}

test "a route beats its guess if it's shorter or quicker" {
  (answer, beats): (Answer, Bool) = each(
    (:road(Route { meters: 110_918, drive: 2772s }), false),
    (:road(Route { meters: 110_917, drive: 2h }), true),
    (:road(Route { meters: 130_000, drive: 2771s }), true),
    (:no_road, false),
    (:unanswered, false),
  )
  expect any_beats_its_guess(Map.of_pairs([(degree, answer)])) == beats
}
