import ../samples { start }

const sample = "41.000000,-88.000000,41.100000,-88.000000,14000,700,2027-03-01T09:00:00Z"

fn sample_row() -> RouteRow {
  RouteRow {
    leg: Leg { from: Place(41.0, -88.0), to: Place(41.1, -88.0) },
    route: Route { meters: 14_000, drive: 700s },
    bought_at: start(),
  }
}

test "a row has six decimals and whole seconds, and no route has empty cells" {
  expect RouteRow { ..sample_row(), bought_at: start() + 999ms }.line() == "{sample}\n"
  expect RouteRow { ..sample_row(), route: none }.line() == "{sample.replace("14000,700", ",")}\n"
}

type Seconds = Int where 0 <= it <= 1_000_000_000

test "a row reads back as it was written, and no part of it does" (
  from: (Latitude, Longitude),
  to: (Latitude, Longitude),
  length: (geo.Meters, Seconds)?,
  bought_after: Seconds,
) {
  row = RouteRow {
    leg: Leg { from: Place(from.0, from.1), to: Place(to.0, to.1) },
    route: length.map(((meters, seconds)) => Route { meters, drive: 1s * seconds }),
    bought_at: start() + 1s * bought_after,
  }

  line = row.line().trim_end()
  expect parse(line) == row
  for size in 0..line.size { expect parse(line[..size]) fails BadRow { .. } }
}

test "a row may be spelled as other programs would" {
  (usual, other) = each(
    ("41.000000,-88.000000", "41,-88.0"),
    ("41.100000", "41.1000004"),
    ("14000,700", "13999.1, 699.9 "),
    ("14000", `"14000"`),
    ("09:00:00Z", "03:00:00-06:00"),
    ("Z", "Z\r"),
  )
  expect parse(sample.replace(usual, other)) == sample_row()
}

test "a row with values that would make a bad reply, or that isn't a row, is refused" {
  (usual, other) = each(
    ("14000", each("", "-1", "100000001", "nan", "inf", "far", `"14000`, "14000,1")),
    ("700", each("", "-0.1", "1000000001")),
    ("41.000000", each("", "90.1", "nan")),
    ("-88.000000,14", "-180.1,14"),
    ("Z", each("", "Z,", "Z\u{0}")),
    ("2027-03-01T09:00:00Z", each("", "2027-02-30T09:00:00Z")),
  )
  expect parse(sample.replace(usual, other)) fails BadRow { .. }
}

expect parse([0xff]) fails BadRow { why: "it isn't UTF-8" }

expect parse(sample.replace("700", "-1")) fails BadRow {
  why: "seconds: must be from 0 to a billion",
}

test "the header has just these names, in this order" {
  expect is_header(each(header, "\u{feff}{header}\r", header.replace("meters", `"meters"`)))
  expect not is_header(
    each(
      "",
      sample,
      "{header},note",
      header[..20],
      header.replace("meters,seconds", "seconds,meters"),
    )
  )
}
