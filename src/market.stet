// One run's trucks and loads, and which of them are booked.
import ./assignment { Pair }
import ./freight { Load, Truck }
import ./geo { Place }
import ./roads { Leg }

// `unread_postings` counts the loads that the board lists, but that we couldn't read. `is_booked`
// says of each load whether a truck is booked on it. `trucks_at` and `loads_at` have their
// positions.
pub type Market {
  pub readonly trucks: List<Truck>,
  pub readonly loads: List<Load>,
  pub readonly unread_postings: Size,
  pub readonly is_booked: List<Bool>,
  pub readonly trucks_at: Map<Place, List<Size>>,
  pub readonly loads_at: Map<Place, List<Size>>,
}
  claim @is_booked.size == @loads.size
  claim every at, load in @loads {
    @is_booked[at] == any truck in @trucks { truck.booked_load == load.id }
  }
  claim every at, truck in @trucks { @trucks_at.get(truck.place) is some(all) and all.has(at) }
  claim every at, load in @loads { @loads_at.get(load.place) is some(all) and all.has(at) }

pub fn Market.new(
  take trucks: List<Truck>,
  take loads: List<Load>,
  unread_postings: Size = 0,
) -> Market {
  booked = Set.of(trucks.filter_map(truck => truck.booked_load))
  is_booked = loads.map(load => booked.has(load.id))
  trucks_at = positions_by_place(trucks.map(truck => truck.place))
  loads_at = positions_by_place(loads.map(load => load.place))
  Market { trucks, loads, unread_postings, is_booked, trucks_at, loads_at }
}

fn positions_by_place(places: [Place]) -> Map<Place, List<Size>> {
  claim every at, place in places { result.get(place) is some(all) and all.has(at) }

  var positions = Map<Place, List<Size>>()
  for at, place in places { positions.get_or_insert(place, []).push(at) }
  positions
}

pub fn Market.bookings(self) -> Int { @trucks.count(truck => truck.booked_load is not none) }

// A booked truck can only have its own load, and a booked load is kept from the other trucks. So a
// booking competes with nothing, and the best plan has it whenever its route is in time.
pub fn Market.bookings_allow(self, truck: Size, load: Size) -> Bool {
  match @trucks[truck].booked_load {
    some(id) => @is_booked[load] and id == @loads[load].id
    none => not @is_booked[load]
  }
}

pub fn Market.leg(self, pair: Pair) -> Leg {
  Leg { from: @trucks[pair.truck].place, to: @loads[pair.load].place }
}
