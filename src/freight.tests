import ./samples { load, start, truck }

test "a truck hauls loads for its trailer, up to its weight" {
  van = truck("T1", 0.0)
  expect van.can_haul(Load { ..load("L1", 0.0), weight: 45_000, trailer: Trailer(" VAN") })
  expect not van.can_haul(Load { ..load("L1", 0.0), weight: 45_001 })
  expect not van.can_haul(Load { ..load("L1", 0.0), trailer: Trailer("reefer") })
}

test "a truck leaves when it's free, and never in the past" {
  van = truck("T1", 0.0)
  expect van.arrival(1h, start() - 5h) == start() + 1h
  expect van.arrival(1h, start() + 5h) == start() + 6h
}

test "arriving as pickup closes is too late" {
  van = truck("T1", 0.0)
  expect van.is_in_time(load("L1", 0.0), 12h - 1ms, start())
  expect not van.is_in_time(load("L1", 0.0), each(12h, forever), start())
}
