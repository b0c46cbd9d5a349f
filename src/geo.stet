// Places on the Earth, and the straight lines between them.

// 100,000 km is more than twice around the Earth, so no real route is longer.
pub const max_meters = 100_000_000

pub type Meters = Int where 0 <= it <= max_meters
pub type Latitude = F64 where -90.0 <= it <= 90.0, "must be from -90 to 90"
pub type Longitude = F64 where -180.0 <= it <= 180.0, "must be from -180 to 180"

// Six places of a degree are about 10 cm.
type Degrees = Decimal(6)

// Two places with the same coordinates share their routes.
pub data Coordinates { lat: Degrees, lon: Degrees }

Coordinates is Shown {
  fn text(self) -> Text { "{@lat},{@lon}" }
}

// `x`, `y` and `z` are meters from the center of the Earth. They're worked out once, so that
// measuring millions of pairs takes no trigonometry.
pub type Place {
  pub readonly coordinates: Coordinates,
  pub readonly x: Offset,
  pub readonly y: Offset,
  pub readonly z: Offset,
}

// No place is farther from the center than the equator is.
pub type Offset = Int where -6_378_137 <= it <= 6_378_137

// The shape of the Earth in WGS 84, which is what GPS uses.
const equator_radius = 6_378_137.0
const eccentricity_squared = 0.00669437999014

pub fn Place.new(lat: Latitude, lon: Longitude) -> Place {
  place_at(Coordinates { lat: to_degrees(lat), lon: to_degrees(lon) })
}

// A place depends on its rounded coordinates alone. Otherwise two places that the routing server
// can't tell apart could differ here, and we'd pay for the same route twice.
fn place_at(coordinates: Coordinates) -> Place {
  north = F64(coordinates.lat).to_radians()
  east = F64(coordinates.lon).to_radians()
  radius = equator_radius / (1.0 - eccentricity_squared * north.sin() * north.sin()).sqrt()
  Place {
    coordinates,
    x: whole_meters(radius * north.cos() * east.cos()),
    y: whole_meters(radius * north.cos() * east.sin()),
    z: whole_meters(radius * (1.0 - eccentricity_squared) * north.sin()),
  }
}

fn to_degrees(angle: F64) -> Degrees {
  Degrees.from_float(angle, :half_even) else panic("an angle is at most 180 degrees")
}

fn whole_meters(length: F64) -> Offset {
  length.round().to_int() else panic("a length is at most the Earth's radius")
}

// The line goes through the ground, so no path over it is shorter, in any direction or latitude. A
// great circle on a round Earth wouldn't do, since it can be 0.5% too long.
pub fn straight_line(from: Place, to: Place) -> Meters {
  (x, y, z) = (from.x - to.x, from.y - to.y, from.z - to.z)
  (x * x + y * y + z * z).isqrt()
}

const millimeters_per_mile = 1_609_344

pub fn format_miles(meters: Int) -> Text {
  (F64(meters * 1000) / F64(millimeters_per_mile)).to_fixed(1)
}

pub fn miles_rounded_up(meters: Int) -> Int { (meters * 1000).ceil_div(millimeters_per_mile) }
