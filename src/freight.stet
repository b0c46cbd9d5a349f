// Trucks and loads, and what it takes for a truck to haul a load.
import unicode
import ./geo { Place }

// An id or a trailer, as somebody typed it.
pub type Name = Text where not as_seen(it).is_empty(), "can't be blank"
pub type Pounds = Int where it >= 0, "can't be negative"

// Leaves out the differences that a reader can't see.
fn as_seen(name: Str) -> Text {
  var visible = ""
  for char in name.chars {
    if unicode.is_default_ignorable(char) { continue }
    visible.push_char(if char.is_space() { ' ' } else { char })
  }

  unicode.nfc(unicode.trim(visible))
}

// Two ids that read the same are equal, or a report could seem to use one truck or load twice.
pub type Id { pub readonly text: Text }

pub fn Id.new(name: Str) -> Id { Id { text: as_seen(name) } }

// A kind of trailer, such as a van or a reefer. Boards have many, so there's no fixed list.
pub type Trailer { key: Text }

pub fn Trailer.new(name: Str) -> Trailer { Trailer { key: unicode.name_key(as_seen(name)) } }

// `booked_load` is the load that its driver has been told to take, which may have left the board.
pub data Truck {
  id: Id,
  place: Place,
  trailer: Trailer,
  max_weight: Pounds,
  free_at: Moment,
  booked_load: Id? = none,
}

// A load with a fixed appointment opens and closes at the same time.
pub data Load {
  id: Id,
  place: Place,
  trailer: Trailer,
  weight: Pounds,
  opens_at: Moment,
  closes_at: Moment,
} where opens_at <= closes_at

pub fn Truck.can_haul(self, load: Load) -> Bool {
  load.weight <= @max_weight and load.trailer == @trailer
}

// A truck that came free in the past is still where it was, and can't leave before now.
pub fn Truck.arrival(self, drive: Duration, now: Moment) -> Moment { max(@free_at, now) + drive }

pub fn Truck.is_in_time(self, load: Load, drive: Duration, now: Moment) -> Bool {
  @arrival(drive, now) < load.closes_at
}
