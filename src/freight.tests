import ./samples { load, spaces, start, truck }

test "a truck hauls loads for its trailer, up to its weight" {
  van = truck("T1", 0.0)
  expect van.can_haul(Load { ..load("L1", 0.0), weight: 45_000, trailer: Trailer(" VAN") })
  expect not van.can_haul(Load { ..load("L1", 0.0), weight: 45_001 })
  expect not van.can_haul(Load { ..load("L1", 0.0), trailer: Trailer("reefer") })
}

test "a truck leaves when it's free, and never in the past" {
  van = truck("T1", 0.0)
  expect van.arrival(1h, start() - 5h) == start() + 1h
  expect van.arrival(1h, start() + 5h) == start() + 6h
}

test "arriving as pickup closes is too late" {
  van = truck("T1", 0.0)
  expect van.is_in_time(load("L1", 0.0), 12h - 1ms, start())
  expect not van.is_in_time(load("L1", 0.0), each(12h, forever), start())
}

test "inside a name, each space of any kind is one ordinary space" {
  kinds = spaces.char_list()
  space = kinds[each(0..kinds.size)]
  expect Id("L{space}2{space}{space}b").text == "L 2  b"
  expect Trailer("dry{space}van") == Trailer("dry van")

  // It isn't left out, or merged with the next.
  expect Trailer("dry{space}van") != Trailer(each("dryvan", "dry  van"))
}
