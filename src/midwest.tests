// Fake servers for trucks and loads around Chicago, some of which have landed in a lake.
import server/scenarios { FakeResponse, PeerRequest, Peers }
import ./geo { Latitude, Longitude, Place }
import ./samples { page }

// Where a truck or a load is.
pub data Spot {
  id: Text,
  lat: Latitude,
  lon: Longitude,
  trailer: Text = "van",
  weight: Int = 30_000,
}

pub fn Spot.place(self) -> Place { Place(@lat, @lon) }

// A leg to or from one of the `lakes` gets "no route", or `lake_status` if that isn't 200, unless
// its other end is one of the `ferries`. Any other is 1.2 times its straight line, at 24 m/s.
pub shared type Midwest {
  pub trucks: List<Spot>,
  pub loads: List<Spot>,
  pub lakes: List<Place> = [],
  pub lake_status: Int = 200,
  pub ferries: List<Place> = [],
  pub asked: List<List<Place>> = [],
}

pub Midwest is Peers {
  fn respond(edit self, request: PeerRequest) -> FakeResponse {
    if request.peer == "board" { return FakeResponse { body: page(@loads.map(posting)) } }

    ends: List<Place> = [place_in(request, "from"), place_in(request, "to")]
    @asked.push(ends)
    if ends.any(end => @lakes.has(end)) and not ends.any(end => @ferries.has(end)) {
      return FakeResponse { status: @lake_status, body: `{"status":"no_route"}` }
    }

    meters = geo.straight_line(ends[0], ends[1]) * 12 / 10
    FakeResponse { body: "\{\"status\":\"ok\",\"meters\":{meters},\"seconds\":{meters / 24}\}" }
  }
}

fn place_in(request: PeerRequest, name: Str) -> Place {
  place = request.query.get(name) else panic("a lookup names both ends")
  [lat, lon] = place.split(',').filter_map(angle => angle.to_float()) else panic("it's two angles")
  Place(lat, lon)
}

// Pickup stays open for a day.
pub fn posting(load: Spot) -> Text {
  place = "\"id\":\"{load.id}\",\"lat\":{load.lat},\"lon\":{load.lon}"
  window = `"opens_at":"2027-03-01T09:00:00Z","closes_at":"2027-03-02T09:00:00Z"`
  "\{{place},\"trailer\":\"{load.trailer}\",\"weight_lb\":{load.weight},{window}\}"
}

// Each truck is free in an hour.
pub fn Midwest.trucks_file(self) -> Text {
  var text = "id,lat,lon,trailer,max_weight_lb,free_at\n"
  for truck in @trucks {
    text += "{truck.id},{truck.lat},{truck.lon},{truck.trailer},45000,2027-03-01T10:00:00Z\n"
  }

  text
}

// TX is in the lake, and the last of the van loads is nearest to it. T1 and R1 are reefers.
pub fn truck_in_the_lake(van_loads: Int) -> Midwest {
  lost = Spot { id: "TX", lat: 42.2, lon: -87.2 }
  vans = List.filled_by(van_loads, at => {
    Spot { id: "V{at + 1}", lat: 41.01 + F64(at) / 100.0, lon: -87.2 }
  })

  Midwest {
    trucks: [lost, Spot { id: "T1", lat: 41.88, lon: -87.63, trailer: "reefer" }],
    loads: vans + [Spot { id: "R1", lat: 41.78, lon: -87.63, trailer: "reefer" }],
    lakes: [lost.place()],
  }
}

fn twelve_trucks() -> List<Spot> {
  List.filled_by(12, at => Spot { id: "T{at}", lat: 42.0 + F64(at) / 100.0, lon: -87.8 })
}

// Twelve loads are at a dock that gets 400, and L1 is farther from every truck.
pub fn dock_in_the_lake() -> Midwest {
  lost = List.filled_by(12, at => Spot { id: "X{at}", lat: 42.2, lon: -87.2 })
  Midwest {
    trucks: twelve_trucks(),
    loads: lost + [Spot { id: "L1", lat: 41.0, lon: -87.8 }],
    lakes: [lost[0].place()],
    lake_status: 400,
  }
}

// There are 24 places, and every leg gets 400.
pub fn broken_server() -> Midwest {
  loads = List.filled_by(12, at => Spot { id: "L{at}", lat: 41.0 + F64(at) / 100.0, lon: -87.2 })
  Midwest {
    trucks: twelve_trucks(),
    loads,
    lakes: loads.map(load => load.place()),
    lake_status: 400,
  }
}
