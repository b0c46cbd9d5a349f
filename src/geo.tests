test "a straight line is just under the distance over the ground" {
  // In WGS 84, a degree north from the equator is 110,574 m, and a degree along it is 111,319 m.
  expect 110_570 <= straight_line(Place(0.0, 0.0), Place(1.0, 0.0)) <= 110_574
  expect 111_315 <= straight_line(Place(0.0, 0.0), Place(0.0, 1.0)) <= 111_319

  // At 60 degrees north, a degree east is 55,800 m.
  expect 55_796 <= straight_line(Place(60.0, 10.0), Place(60.0, 11.0)) <= 55_800
}

test "the date line and the poles are no obstacle" {
  expect 111_315 <= straight_line(Place(0.0, 179.5), Place(0.0, -179.5)) <= 111_319
  expect straight_line(Place(90.0, 0.0), Place(90.0, 120.0)) == 0
  expect straight_line(Place(0.0, 0.0), Place(0.0, 180.0)) == 12_756_274
}

test "any two places have one distance, both ways" (
  a: (Latitude, Longitude),
  b: (Latitude, Longitude),
) {
  (from, to) = (Place(a.0, a.1), Place(b.0, b.1))
  expect straight_line(from, to) == straight_line(to, from)
  expect straight_line(from, from) == 0
}

test "places that are written the same are the same" {
  angle = F64(each(-50..50)) * 1.700001
  expect Place(angle - 4e-7, angle + 4e-7) == Place(angle + 4e-7, angle - 4e-7)
}

expect "{Place(41.8781, -87.62980049).coordinates}" == "41.878100,-87.629800"
expect format_miles(160_934) == "100.0"
