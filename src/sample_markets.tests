// Trucks, loads and roads for the fake servers. Every truck is free at 10:00, an hour into a test.
import ./geo { Latitude }
import ./samples { Point, Posting, on_equator, posting }
import ./servers { Road, Servers }

// A row of the trucks file.
pub fn truck_row(id: Str, place: Point, trailer: Str = "van") -> Text {
  "{id},{place.lat},{place.lon},{trailer},45000,2027-03-01T10:00:00Z\n"
}

fn trucks_file(rows: [Text]) -> Text {
  "id,lat,lon,trailer,max_weight_lb,free_at\n" + rows.join("")
}

// L1 looks nearest to T1, but it's across a lake, so L2 is nearer by road.
pub fn lake_country() -> Servers {
  Servers {
    trucks: trucks_file([truck_row("T1", on_equator(0.0)), truck_row("T2", on_equator(5.0))]),
    postings: [posting("L1", 1.0), posting("L2", -1.5), posting("L3", 6.0), posting("L4", 40.0)],
    roads: [
      Road { from: 0.0, to: 1.0, meters: 300_000, seconds: 14_400 },
      Road { from: 0.0, to: -1.5, meters: 200_000, seconds: 9000 },
      Road { from: 5.0, to: 6.0, meters: 130_000, seconds: 7200 },
    ],
  }
}

pub fn on_meridian(lat: Latitude) -> Point { Point { lat, lon: -88.0 } }

pub fn load_at(id: Str, lat: Latitude) -> Posting { Posting { id, place: on_meridian(lat) } }

// Each van is a tenth of a degree from its own load, and about a degree from the other's.
pub fn two_vans() -> Servers {
  Servers {
    trucks: trucks_file([truck_row("T1", on_meridian(41.0)), truck_row("T2", on_meridian(42.0))]),
    postings: [load_at("L1", 41.1), load_at("L2", 42.1)],
    terrain: :meridian,
  }
}

// They're placed as the two vans are, so the first round has over two groups of lookups.
pub fn nine_vans() -> Servers {
  Servers {
    trucks: trucks_file(List.filled_by(9, at => truck_row("T{at}", on_meridian(F64(41 + at))))),
    postings: List.filled_by(9, at => load_at("L{at}", F64(411 + 10 * at) / 10.0)),
    terrain: :meridian,
  }
}

// This is in Lake Michigan.
pub const lake = Point { lat: 42.2, lon: -87.2 }

// These vans' loads are a hundredth of a degree apart, south of the lake.
fn loads_in_a_line(prefix: Str, first: Int, count: Size) -> List<Posting> {
  List.filled_by(count, at => {
    place = Point { lat: F64(4100 + first + at) / 100.0, lon: lake.lon }
    Posting { id: "{prefix}{first + at}", place }
  })
}

// TX is in the lake, and the last of the van loads is nearest to it. T1 and R1 are reefers.
pub fn truck_in_the_lake(van_loads: Size) -> Servers {
  reefer = truck_row("T1", Point { lat: 41.88, lon: -87.63 }, "reefer")
  chilled = Posting { id: "R1", place: Point { lat: 41.78, lon: -87.63 }, trailer: "reefer" }
  Servers {
    trucks: trucks_file([truck_row("TX", lake), reefer]),
    postings: loads_in_a_line("V", 1, van_loads) + [chilled],
    terrain: :plains,
    blocked: [:place(lake)],
  }
}

fn twelve_trucks() -> Text {
  trucks_file(List.filled_by(12, at => truck_row("T{at}", Point {
    lat: F64(4200 + at) / 100.0,
    lon: -87.8,
  })))
}

// Twelve loads are at a dock that gets 400, and L1 is farther from every truck.
pub fn dock_in_the_lake() -> Servers {
  lost = List.filled_by(12, at => Posting { id: "X{at}", place: lake })
  Servers {
    trucks: twelve_trucks(),
    postings: lost + [Posting { id: "L1", place: Point { lat: 41.0, lon: -87.8 } }],
    terrain: :plains,
    blocked: [:place(lake)],
    blocked_status: 400,
  }
}

// There are 24 places, and every leg gets 400.
pub fn broken_server() -> Servers {
  postings = loads_in_a_line("L", 0, 12)
  Servers {
    trucks: twelve_trucks(),
    postings,
    terrain: :plains,
    blocked: postings.map(load => :place(load.place)),
    blocked_status: 400,
  }
}
