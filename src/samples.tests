// Trucks and loads for tests. They stand on the equator, where a degree is about 111 km.
import time
import ./freight { Load, Trailer, Truck }
import ./geo { Longitude, Place }
import ./routes { Answer, Leg, Route }

// This is when a scenario test begins.
pub fn start() -> Moment {
  time.parse("2027-03-01T09:00:00Z") else panic("that's a time")
}

pub fn truck(id: Str, lon: Longitude) -> Truck {
  Truck {
    id,
    place: Place(0.0, lon),
    trailer: Trailer("van"),
    max_weight: 45_000,
    free_at: start(),
  }
}

pub fn load(id: Str, lon: Longitude) -> Load {
  Load {
    id,
    place: Place(0.0, lon),
    trailer: Trailer("van"),
    weight: 30_000,
    opens_at: start(),
    closes_at: start() + 12h,
  }
}

pub fn leg(from: Longitude, to: Longitude) -> Leg {
  Leg { from: Place(0.0, from), to: Place(0.0, to) }
}

pub fn road(km: Int, drive: Duration) -> Answer { :road(Route { meters: km * 1000, drive }) }
