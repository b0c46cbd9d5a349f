test "a straight line is just under the distance over the ground" {
  // In WGS 84, a degree north from the equator is 110,574 m, and a degree along it is 111,319 m.
  expect 110_570 <= straight_line(Place(0.0, 0.0), Place(1.0, 0.0)) <= 110_574
  expect 111_315 <= straight_line(Place(0.0, 0.0), Place(0.0, 1.0)) <= 111_319

  // At 60 degrees north, a degree east is 55,800 m.
  expect 55_796 <= straight_line(Place(60.0, 10.0), Place(60.0, 11.0)) <= 55_800
}

test "the date line and the poles are no obstacle" {
  expect 111_315 <= straight_line(Place(0.0, 179.5), Place(0.0, -179.5)) <= 111_319
  expect straight_line(Place(90.0, 0.0), Place(90.0, 120.0)) == 0
  expect straight_line(Place(0.0, 0.0), Place(0.0, 180.0)) == 12_756_274
}

test "any two places have one distance, both ways" (
  a: (Latitude, Longitude),
  b: (Latitude, Longitude),
) {
  (from, to) = (Place(a.0, a.1), Place(b.0, b.1))
  expect straight_line(from, to) == straight_line(to, from)
  expect straight_line(from, from) == 0
}

// The length of one way over the ground: at a steady rate in both latitude and longitude. It adds
// up small steps by how WGS 84 curves at each, and shares nothing with the code.
fn walk(lat: F64, lon: F64, to_lat: F64, to_lon: F64) -> F64 {
  steps = 200
  (equator, pole) = (6_378_137.0, 6_356_752.314245)
  north = (to_lat - lat).to_radians() / F64(steps)
  east = (to_lon - lon).to_radians() / F64(steps)
  var meters = 0.0
  for step in 0..steps {
    angle = lat.to_radians() + north * (F64(step) + 0.5)
    scale = (equator * angle.cos()).hypot(pole * angle.sin())
    meridian_radius = (equator * pole).powi(2) / scale.powi(3)
    parallel_radius = equator * equator * angle.cos() / scale
    meters += (meridian_radius * north).hypot(parallel_radius * east)
  }

  meters
}

// Each end is rounded to the meter along three axes, and the line is rounded down.
const rounding_meters = 3.0

test "no straight line is longer than a way over the ground" (
  a: (Latitude, Longitude),
  b: (Latitude, Longitude),
) {
  line = F64(straight_line(Place(a.0, a.1), Place(b.0, b.1)))
  expect line <= walk(a.0, a.1, b.0, b.1) + rounding_meters
}

test "all over the Earth, a short straight line is as long as the way over the ground" {
  (lat, lon) = (F64(each(-8..=8)) * 10.3, F64(each(-3..=3)) * 55.7)
  (north, east) = each((0.1, 0.0), (0.0, 0.1), (-0.1, 0.1), (0.1, 0.1))
  line = F64(straight_line(Place(lat, lon), Place(lat + north, lon + east)))
  expect (line - walk(lat, lon, lat + north, lon + east)).abs() <= rounding_meters
}

test "places that are written the same are the same" {
  angle = F64(each(-50..50)) * 1.700001
  expect Place(angle - 4e-7, angle + 4e-7) == Place(angle + 4e-7, angle - 4e-7)
}

expect "{Place(41.8781, -87.62980049).coordinates}" == "41.878100,-87.629800"
expect format_miles(160_934) == "100.0"
