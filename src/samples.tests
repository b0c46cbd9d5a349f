// Trucks and loads for tests. They stand on the equator, where a degree is about 111 km.
import json
import time
import ./freight { Id, Load, Trailer, Truck }
import ./geo { Latitude, Longitude, Place }
import ./roads { Answer, Leg, Route }

// This is when a scenario test begins.
pub fn start() -> Moment {
  time.parse("2027-03-01T09:00:00Z") else panic("that's a time")
}

// Every character that Unicode counts as white space.
pub const spaces = "\t\n\u{b}\u{c}\r \u{85}\u{a0}\u{1680}\u{2000}\u{2001}\u{2002}\u{2003}\u{2004}"
  + "\u{2005}\u{2006}\u{2007}\u{2008}\u{2009}\u{200a}\u{2028}\u{2029}\u{202f}\u{205f}\u{3000}"

pub fn truck(id: Str, lon: Longitude) -> Truck {
  Truck {
    id: Id(id),
    place: Place(0.0, lon),
    trailer: Trailer("van"),
    max_weight: 45_000,
    free_at: start(),
  }
}

pub fn load(id: Str, lon: Longitude) -> Load {
  Load {
    id: Id(id),
    place: Place(0.0, lon),
    trailer: Trailer("van"),
    weight: 30_000,
    opens_at: start(),
    closes_at: start() + 12h,
  }
}

pub fn leg(from: Longitude, to: Longitude) -> Leg {
  Leg { from: Place(0.0, from), to: Place(0.0, to) }
}

pub fn road(km: Int, drive: Duration) -> Answer { :road(Route { meters: km * 1000, drive }) }

// A place as the servers see it, which owes nothing to the program's own rounding.
pub data Point { lat: Latitude, lon: Longitude }

pub fn on_equator(lon: Longitude) -> Point { Point { lat: 0.0, lon } }

pub fn Point.with_six_places(self) -> Text { "{@lat.to_fixed(6)},{@lon.to_fixed(6)}" }

// A load as the board lists it. By default, pickup stays open for a day.
pub data Posting {
  id: Text,
  place: Point,
  trailer: Text = "van",
  weight: Int = 30_000,
  opens_at: Text = "2027-03-01T09:00:00Z",
  closes_at: Text = "2027-03-02T09:00:00Z",
}

pub fn Posting.json(self) -> Text {
  place = "\"lat\":{@place.lat},\"lon\":{@place.lon}"
  cargo = "\"trailer\":{json.quote(@trailer)},\"weight_lb\":{@weight}"
  window = "\"opens_at\":\"{@opens_at}\",\"closes_at\":\"{@closes_at}\""
  "\{\"id\":{json.quote(@id)},{place},{cargo},{window}\}"
}

// How the board would list `load(id, lon)`.
pub fn posting(id: Str, lon: Longitude) -> Posting {
  Posting { id, place: on_equator(lon), closes_at: "2027-03-01T21:00:00Z" }
}

// `next` is JSON too. If it's none, the page has no such member.
pub fn page(postings: [Text], next: Str? = "null") -> Text {
  member = if next is some(cursor) { ",\"next\":{cursor}" } else { "" }
  "\{\"loads\":[{postings.join(",")}]{member}\}"
}
