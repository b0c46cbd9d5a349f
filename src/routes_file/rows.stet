// One row of the routes file. Each line is read by itself, so a damaged one can't spoil others.
import csv
import zone
import ../geo { Latitude, Longitude, Place }
import ../roads { Answer, Leg, Route, RouteMeters, RouteSeconds }

pub const header = "from_lat,from_lon,to_lat,to_lon,meters,seconds,bought_at"

// `route` is none if the server said that there's no route.
pub data RouteRow { leg: Leg, route: Route?, bought_at: Moment }

// The date comes last, and no part of one is a date. So a row that's cut off can't pass as whole.
data Cells {
  from_lat: Latitude,
  from_lon: Longitude,
  to_lat: Latitude,
  to_lon: Longitude,
  meters: RouteMeters?,
  seconds: RouteSeconds?,
  bought_at: Moment,
}

Cells is csv.Csv { is_saved = true }

pub data BadRow { why: Text }

// A failure gets no row, so that the next run asks again.
pub fn RouteRow.for_answer(leg: Leg, answer: Answer, bought_at: Moment) -> RouteRow? {
  match answer {
    :road(route) => RouteRow { leg, route, bought_at }
    :no_road => RouteRow { leg, route: none, bought_at }
    :turned_down | :unanswered => none
  }
}

pub fn RouteRow.answer(self) -> Answer {
  if @route is some(route) { :road(route) } else { :no_road }
}

// The time is rounded down to a second, so that the next run doesn't find it in the future.
pub fn RouteRow.line(self) -> Text {
  length = if @route is some(route) { "{route.meters},{route.drive.seconds()}" } else { "," }
  bought_at = zone.format("%Y-%m-%dT%H:%M:%SZ", @bought_at)
  "{@leg.from.coordinates.text()},{@leg.to.coordinates.text()},{length},{bought_at}\n"
}

pub fn is_header(line: [u8]) -> Bool {
  text = line.trim_end().utf8() else return false
  [names] = csv.rows(text, ',') catch _ { return false } else return false
  names.map(name => copy name.trim()) == csv.column_names<Cells>()
}

pub fn parse(line: [u8]) -> RouteRow {
  cells = read_cells(line)
  route: Route? = match (cells.meters, cells.seconds) {
    (some(meters), some(seconds)) => Route.rounded_up(meters, seconds)
    (none, none) => none
    else => fail BadRow { why: "it has just one of meters and seconds" }
  }

  (from, to) = (Place(cells.from_lat, cells.from_lon), Place(cells.to_lat, cells.to_lon))
  RouteRow { leg: Leg { from, to }, route, bought_at: cells.bought_at }
}

fn read_cells(line: [u8]) -> Cells {
  text = line.trim_end().utf8() else fail BadRow { why: "it isn't UTF-8" }
  options = csv.RecordOptions { trim_cells: true }
  records = csv.decode<Cells>("{header}\n{text}", ',', options) catch e {
    fail match e {
      csv.ParseError(error) => BadRow { why: "{error.kind.message()}" }
      csv.RecordError(error) => BadRow { why: "{error.column}: {error.message}" }
    }
  }

  [cells] = records else fail BadRow { why: "it's empty" }
  cells
}
