// Reads the available trucks from a CSV file.
import csv
import ./freight { Name, Pounds, Trailer, Truck }
import ./geo { Latitude, Longitude, Place }

data Row is csv.Csv {
  id: Name,
  lat: Latitude,
  lon: Longitude,
  trailer: Name,
  max_weight_lb: Pounds,
  free_at: Moment,
}

pub data RepeatedTruck { id: Text }

RepeatedTruck is Shown {
  fn text(self) -> LogLine { "truck {@id} is listed twice" }
}

pub fn parse(text: Str) -> List<Truck> {
  // A truck that was listed twice could be sent to two loads.
  claim if succeeds { result.all_distinct(truck => truck.id) }

  var trucks = List<Truck>(), ids = Set<Text>()
  for row in csv.decode<Row>(text, ',', csv.RecordOptions { trim_cells: true }) {
    invariant every truck in trucks { ids.has(truck.id) }

    if not ids.add(row.id) { fail RepeatedTruck { id: row.id } }
    trucks.push(Truck {
      id: row.id,
      place: Place(row.lat, row.lon),
      trailer: Trailer(row.trailer),
      max_weight: row.max_weight_lb,
      free_at: row.free_at,
    })
  }

  trucks
}
