// Reads the available trucks from a CSV file.
import csv
import ./freight { Id, Name, Pounds, Trailer, Truck }
import ./geo { Latitude, Longitude, Place }

data Row is csv.Csv {
  id: Name,
  lat: Latitude,
  lon: Longitude,
  trailer: Name,
  max_weight_lb: Pounds,
  free_at: Moment,
  booked_load: Text?,
}

pub data RepeatedTruck { id: Text }

RepeatedTruck is Shown {
  fn text(self) -> LogLine { "truck {@id} is listed twice" }
}

pub fn parse(text: Str) -> List<Truck> {
  // A truck that was listed twice could be sent to two loads.
  claim if succeeds { result.all_distinct(truck => truck.id) }

  options = csv.RecordOptions { allow_missing: ["booked_load"], trim_cells: true }
  var trucks = List<Truck>(), ids = Set<Id>()
  for row in csv.decode<Row>(text, ',', options) {
    invariant every truck in trucks { ids.has(truck.id) }

    id = Id(row.id)
    if not ids.add(id) { fail RepeatedTruck { id: id.text } }
    trucks.push(Truck {
      id,
      place: Place(row.lat, row.lon),
      trailer: Trailer(row.trailer),
      max_weight: row.max_weight_lb,
      free_at: row.free_at,
      booked_load: booking_in(row.booked_load),
    })
  }

  trucks
}

// A cell that only looks blank is blank too.
fn booking_in(cell: Text?) -> Id? {
  id = Id(try cell)
  if id.text.is_empty() { none } else { id }
}
