// Reads the available trucks from a CSV file.
import csv
import ./freight { Id, Name, Pounds, Trailer, Truck }
import ./geo { Latitude, Longitude, Place }

data Row is csv.Csv {
  id: Name,
  lat: Latitude,
  lon: Longitude,
  trailer: Name,
  max_weight_lb: Pounds,
  free_at: Moment,
}

pub data RepeatedTruck { id: Text }

RepeatedTruck is Shown {
  fn text(self) -> LogLine { "truck {@id} is listed twice" }
}

pub fn parse(text: Str) -> List<Truck> {
  // A truck that was listed twice could be sent to two loads.
  claim if succeeds { result.all_distinct(truck => truck.id) }

  var trucks = List<Truck>(), ids = Set<Id>()
  for row in csv.decode<Row>(text, ',', csv.RecordOptions { trim_cells: true }) {
    invariant every truck in trucks { ids.has(truck.id) }

    id = Id(row.id)
    if not ids.add(id) { fail RepeatedTruck { id: id.text } }
    trucks.push(Truck {
      id,
      place: Place(row.lat, row.lon),
      trailer: Trailer(row.trailer),
      max_weight: row.max_weight_lb,
      free_at: row.free_at,
    })
  }

  trucks
}
