import ./samples { truck }

const header = "id,lat,lon,trailer,max_weight_lb,free_at\n"

fn problem(rows: Str) -> Text {
  _ = parse(header + rows) catch e { return "{e}" }
  "none"
}

test "trucks are read in order, whatever their spacing, case and time zone" {
  rows =
    "T1,0,1.5,van,45000,2027-03-01T09:00:00Z\n\nT2, 0, -2, Van, 45000, 2027-03-01T03:00:00-06:00"
  expect parse(header + rows) == [truck("T1", 1.5), truck("T2", -2.0)]
  expect parse(header).is_empty()
}

test "a truck that's listed twice is refused" {
  row = "T1,0,0,van,45000,2027-03-01T09:00:00Z\n"
  expect parse(header + row + " " + row) fails RepeatedTruck { id: "T1" }
}

test "a bad cell is refused, with its line and column" {
  (row, column) = each(
    (" ,0,0,van,1,2027-03-01T09:00:00Z", "id"),
    ("T1,90.1,0,van,1,2027-03-01T09:00:00Z", "lat"),
    ("T1,NaN,0,van,1,2027-03-01T09:00:00Z", "lat"),
    ("T1,0,-181,van,1,2027-03-01T09:00:00Z", "lon"),
    ("T1,0,0,,1,2027-03-01T09:00:00Z", "trailer"),
    ("T1,0,0,van,-1,2027-03-01T09:00:00Z", "max_weight_lb"),
    ("T1,0,0,van,1,2027-03-01T09:00:00", "free_at"),
  )
  expect problem(row).contains("line 2") and problem(row).contains(column)
}

test "a booking is read as an id, and a cell that looks blank is no booking" {
  (cell, booked_load): (Str, Id?) = each(
    (each("L1", " L1 ", "\" L1\"", "L\u{200b}1\u{a0}"), Id("L1")),
    ("l1", Id("l1")),
    (each("", " ", "\"\"", "\u{a0}\u{200b}"), none),
  )
  text = header.replace("\n", ",booked_load\n") + "T1,0,0,van,45000,2027-03-01T09:00:00Z,{cell}\n"
  expect parse(text) == [Truck { ..truck("T1", 0.0), booked_load }]
}
