import random
import ./samples { spaces, truck }

const header = "id,lat,lon,trailer,max_weight_lb,free_at\n"

fn problem(rows: Str) -> Text {
  _ = parse(header + rows) catch e { return "{e}" }
  "none"
}

test "trucks are read in order, whatever their spacing, case and time zone" {
  rows =
    "T1,0,1.5,van,45000,2027-03-01T09:00:00Z\n\nT2, 0, -2, Van, 45000, 2027-03-01T03:00:00-06:00"
  expect parse(header + rows) == [truck("T1", 1.5), truck("T2", -2.0)]
  expect parse(header).is_empty()
}

test "a truck that's listed twice is refused" {
  row = "T1,0,0,van,45000,2027-03-01T09:00:00Z\n"
  expect parse(header + row + " " + row) fails RepeatedTruck { id: "T1" }
}

test "a bad cell is refused, with its line and column" {
  (row, column) = each(
    (" ,0,0,van,1,2027-03-01T09:00:00Z", "id"),
    ("T1,90.1,0,van,1,2027-03-01T09:00:00Z", "lat"),
    ("T1,NaN,0,van,1,2027-03-01T09:00:00Z", "lat"),
    ("T1,0,-181,van,1,2027-03-01T09:00:00Z", "lon"),
    ("T1,0,0,,1,2027-03-01T09:00:00Z", "trailer"),
    ("T1,0,0,van,-1,2027-03-01T09:00:00Z", "max_weight_lb"),
    ("T1,0,0,van,1,2027-03-01T09:00:00", "free_at"),
  )
  expect problem(row).contains("line 2") and problem(row).contains(column)
}

test "a booking is read as an id, and a cell that looks blank is no booking" {
  (cell, booked_load): (Str, Id?) = each(
    (each("L1", " L1 ", "\" L1\"", "L\u{200b}1\u{a0}"), Id("L1")),
    ("l1", Id("l1")),
    (each("", " ", "\"\"", "\u{a0}\u{200b}"), none),
  )
  text = header.replace("\n", ",booked_load\n") + "T1,0,0,van,45000,2027-03-01T09:00:00Z,{cell}\n"
  expect parse(text) == [Truck { ..truck("T1", 0.0), booked_load }]
}

const headings: List<Text> = [
  "id", "lat", "lon", "trailer", "max_weight_lb", "free_at", "booked_load",
]

const booked_row = "T1,0,0,van,45000,2027-03-01T09:00:00Z,L1"

fn booked_truck() -> Truck { Truck { ..truck("T1", 0.0), booked_load: Id("L1") } }

// A quoted cell that has the heading's letters in any case, with anything that doesn't count
// before, between and after them.
fn respelled(heading: Str, edit rng: random.Rng) -> Text {
  invisible = "\u{ad}\u{34f}\u{200b}\u{200d}\u{200e}\u{2060}\u{fe0f}\u{feff}"
  fillers = "{spaces}{invisible}-\u{2010}\u{2011}\u{2013}_\u{ff3f}".char_list()
  var cell = ""
  for char in "\"{heading.replace("_", "")}\"".chars {
    while not cell.is_empty() and rng.below(5) == 0 {
      cell.push_char(fillers[rng.below(fillers.size)])
    }

    cell += if rng.below(2) == 0 { "{char}" } else { "{char}".upper_ascii() }
  }

  cell
}

test "how the headings are capitalized or spaced makes no difference to a truck" (seed: u32) {
  var rng = random.new(seed)
  cells = headings.map(heading => respelled(heading, edit rng))
  expect parse("{cells.join(",")}\n{booked_row}\n") == [booked_truck()]
}

test "a second column for any heading is refused, however it's written" (seed: u32) {
  var rng = random.new(seed)
  header_row = "{headings.join(",")},{respelled(headings[each(0..7)], edit rng)}\n"
  expect parse(header_row + each("", booked_row + ",")) fails csv.ParseError {
    line: 1,
    kind: :duplicate_column,
  }
}

test "other columns are ignored, even if they nearly match ours or each other" {
  others = "booked,booked_loads,id.,notes,Notes,no-tes,-,_,,"
  expect parse("{headings.join(",")},{others}\n{booked_row},L2,L2,T2,,,,,,,\n") == [booked_truck()]
}

test "a missing column is named, even if there are no trucks" {
  expect parse("\n" + header.replace("lon", "long")) fails csv.RecordError {
    column: "lon",
    line: 2,
    hint: "no field matches 'long'",
    ..,
  }
}

test "a spreadsheet's blank row is skipped" {
  expect parse("{headings.join(",")}\n,,,,,,\n{booked_row}\n,,,,,,\n") == [booked_truck()]
}

// A header and four booked trucks, as cells. With notes, there are some at each end and between.
fn fleet_cells(has_notes: Bool) -> List<List<Text>> {
  var rows: List<List<Text>> = [headings]
  for at in 1..=4 {
    rows.push(booked_row.replace("T1", "T{at}").replace("L1", "L{at}").split(',').map(c => "{c}"))
  }

  if not has_notes { return rows }
  rows.map(row => ["a"] + row[..3] + ["b"] + row[3..] + ["c"])
}

test "wherever stray quotes are, the file is refused or has every truck and booking" (seed: u32) {
  var rng = random.new(seed), rows = fleet_cells(has_notes: each(false, true))
  line_ending = each("\n", "\r\n")
  expect parse(rows.map(row => row.join(",")).join(line_ending)).size == 4

  // Quotes in one column are the likeliest to pair up into a valid cell.
  usual_column = rng.below(rows[0].size)
  for _ in 0..each(1..=4) {
    column = if rng.below(4) == 0 { rng.below(rows[0].size) } else { usual_column }
    edit cell = rows[rng.below(rows.size)][column]
    cell = if rng.below(2) == 0 { "\"{cell}" } else { "{cell}\"" }
  }

  trucks = parse(rows.map(row => row.join(",")).join(line_ending)) catch _ { return }
  expect trucks.size == 4 and trucks.all(truck => truck.booked_load is not none)
}

test "a stray quote in a heading, as a spreadsheet saves it, doesn't drop the bookings" {
  heading = each(`"""booked_load"`, `"booked_load"""`)
  expect parse(header.replace("\n", ",{heading}\n") + booked_row) == [booked_truck()]
}

test "a cell is refused just if it has a line break and five commas, with its row's line" {
  (line_break, commas) = (each("", "\n", "\r\n", "\r"), each(0, 4, 5, 6))
  cell = "\"a{line_break}{",".repeat(commas)}b\""
  (heading, note, line) = each((cell[..], "", 2), ("notes", cell[..], 6))

  // The blank lines and the first truck's note all count as lines.
  other_row = booked_row.replace("T1", "T2")
  text = "\n{headings.join(",")},{heading}\n{other_row},\"a\nb\"\n\n{booked_row},{note}\n"
  is_refused = line_break != "" and commas >= 5
  trucks = parse(text) catch e {
    expect is_refused and "{e}".contains("line {line} ")
    return
  }

  expect not is_refused and trucks.size == 2
}
