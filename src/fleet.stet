// Reads the available trucks from a CSV file.
import csv
import unicode
import ./freight { Id, Name, Pounds, Trailer, Truck }
import ./geo { Latitude, Longitude, Place }

data TruckRow is csv.Csv {
  id: Name,
  lat: Latitude,
  lon: Longitude,
  trailer: Name,
  max_weight_lb: Pounds,
  free_at: Moment,
  booked_load: Text?,
}

fn row_options() -> csv.RecordOptions {
  csv.RecordOptions { allow_missing: ["booked_load"], trim_cells: true }
}

pub data RepeatedTruck { id: Text }

RepeatedTruck is Shown {
  fn text(self) -> LogLine { "truck {@id} is listed twice" }
}

// Two stray quotes make one cell of all that's between them, which is valid CSV. If that takes in
// a truck's row, it takes in a line break and the commas between a row's six or more cells.
const commas_in_a_row = 5

pub data StrayQuotes { line: Size }

StrayQuotes is Shown {
  fn text(self) -> LogLine {
    problem: LogLine = "a cell with a line break and {commas_in_a_row} or more commas"
    "the row that begins on line {@line} has {problem}, so stray quotes may be hiding a truck"
  }
}

pub fn parse(text: Str) -> List<Truck> {
  // A truck that was listed twice could be sent to two loads.
  claim if succeeds { result.all_distinct(truck => truck.id) }

  var reader = csv.named_reader(text, ',')
  check_quotes(reader.names, reader.line)
  reader.rename_columns(column_for)
  check_columns(reader)

  var trucks = List<Truck>(), ids = Set<Id>()
  while reader.next() {
    invariant every truck in trucks { ids.has(truck.id) }

    check_quotes(reader.row, reader.line)
    if reader.row.all(cell => cell.is_empty()) { continue }  // It's a spreadsheet's blank row.
    row = reader.decode<TruckRow>(row_options())
    id = Id(row.id)
    if not ids.add(id) { fail RepeatedTruck { id: id.text } }
    trucks.push(Truck {
      id,
      place: Place(row.lat, row.lon),
      trailer: Trailer(row.trailer),
      max_weight: row.max_weight_lb,
      free_at: row.free_at,
      booked_load: booking_in(row.booked_load),
    })
  }

  trucks
}

fn check_quotes(cells: [Text], line: Size) {
  for cell in cells {
    has_line_break = cell.has('\n') or cell.has('\r')
    if has_line_break and cell.count(",") >= commas_in_a_row { fail StrayQuotes { line } }
  }
}

// The column of a TruckRow that the heading matches, or else the heading as it is.
fn column_for(heading: Str) -> Text {
  key = heading_key(heading)
  columns = csv.column_names<TruckRow>()
  columns.first_where(column => heading_key(column) == key) else heading
}

fn heading_key(heading: Str) -> Text {
  var key = ""
  for char in heading.chars {
    is_filler = char.is_space()
      or char == '"'
      or unicode.is_default_ignorable(char)
      or unicode.category(char) is :control | :format | :dash_punctuation | :connector_punctuation
    if not is_filler { key.push_char(char) }
  }

  unicode.name_key(key)
}

// A Reader only notices a missing column in a row, and there may be none. So the header is decoded
// by itself, on the line that it has in the file.
fn check_columns(reader: csv.Reader) {
  var header = csv.Writer.for_programs(',')
  header.write_row(reader.names)
  _ = csv.decode<TruckRow>("\n".repeat(reader.line - 1) + header.take_text(), ',', row_options())
}

// A cell that only looks blank is blank too.
fn booking_in(cell: Text?) -> Id? {
  id = Id(try cell)
  if id.text.is_empty() { none } else { id }
}
