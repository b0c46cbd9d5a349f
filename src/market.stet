// The pairings that are open to the broker, given the routes that have been bought so far.
import ./assignment { Pair, includes }
import ./freight { Load, Truck }
import ./geo { Meters, Place }
import ./promises { is_confirmed, is_open, is_possible, is_untested }
import ./routes { Answer, Answers, Leg, Route }

// `unread_postings` counts the loads that the board lists, but that we couldn't read. `is_booked`
// says of each load whether a truck is booked on it. `trucks_at` and `loads_at` have their
// positions.
pub type Market {
  pub readonly trucks: List<Truck>,
  pub readonly loads: List<Load>,
  pub readonly unread_postings: Size,
  pub readonly is_booked: List<Bool>,
  pub readonly trucks_at: Map<Place, List<Size>>,
  pub readonly loads_at: Map<Place, List<Size>>,
}
  claim @is_booked.size == @loads.size
  claim every at, load in @loads {
    @is_booked[at] == any truck in @trucks { truck.booked_load == load.id }
  }
  claim every at, truck in @trucks { @trucks_at.get(truck.place) is some(all) and all.has(at) }
  claim every at, load in @loads { @loads_at.get(load.place) is some(all) and all.has(at) }

pub fn Market.new(
  take trucks: List<Truck>,
  take loads: List<Load>,
  unread_postings: Size = 0,
) -> Market {
  booked = Set.of(trucks.filter_map(truck => truck.booked_load))
  is_booked = loads.map(load => booked.has(load.id))
  trucks_at = positions_by_place(trucks.map(truck => truck.place))
  loads_at = positions_by_place(loads.map(load => load.place))
  Market { trucks, loads, unread_postings, is_booked, trucks_at, loads_at }
}

fn positions_by_place(places: [Place]) -> Map<Place, List<Size>> {
  claim every at, place in places { result.get(place) is some(all) and all.has(at) }

  var positions = Map<Place, List<Size>>()
  for at, place in places { positions.get_or_insert(place, []).push(at) }
  positions
}

pub fn Market.bookings(self) -> Int { @trucks.count(truck => truck.booked_load is not none) }

// A booked truck can only have its own load, and a booked load is kept from the other trucks. So a
// booking competes with nothing, and the best plan has it whenever its route is in time.
fn Market.bookings_allow(self, truck: Size, load: Size) -> Bool {
  match @trucks[truck].booked_load {
    some(id) => @is_booked[load] and id == @loads[load].id
    none => not @is_booked[load]
  }
}

// Which legs go by their guess when they have no route: none, those that haven't been asked about,
// or all.
pub type Guessing = nothing | unasked | untested

pub fn Market.leg(self, pair: Pair) -> Leg {
  Leg { from: @trucks[pair.truck].place, to: @loads[pair.load].place }
}

fn assumed_route(leg: Leg, answers: Answers, guessing: Guessing) -> Route? {
  match answers.get(leg) {
    some(:road(route)) => route
    some(:no_road) => none
    some(:turned_down | :unanswered) => if guessing is :untested { leg.guess() } else { none }
    none => if guessing is :nothing { none } else { leg.guess() }
  }
}

// Returns none unless the truck can haul the load, and would be in time.
fn assumed_meters(
  truck: Truck,
  load: Load,
  answers: Answers,
  guessing: Guessing,
  now: Moment,
) -> Meters? {
  if not truck.can_haul(load) { return none }
  route = try assumed_route(Leg { from: truck.place, to: load.place }, answers, guessing)
  if truck.is_in_time(load, route.drive, now) { route.meters } else { none }
}

// Whether a suitable truck might be in time for the load, whatever is booked.
pub fn Market.is_in_reach(self, load: Load, answers: Answers, now: Moment) -> Bool {
  @trucks.any(truck => assumed_meters(truck, load, answers, :untested, now) is not none)
}

// The pair's route hasn't been asked about, and never will be.
fn Market.is_set_aside(
  self,
  truck: Size,
  load: Size,
  answers: Answers,
  set_aside: Set<Place>,
) -> Bool {
  leg = Leg { from: @trucks[truck].place, to: @loads[load].place }
  leg.touches(set_aside) and not answers.has(leg)
}

// The pairs that the search can choose from.
pub fn Market.open_candidates(
  self,
  answers: Answers,
  set_aside: Set<Place>,
  now: Moment,
) -> List<Pair> {
  claim every pair: Pair {
    if is_open(self, answers, set_aside, now, pair) { includes(result, pair) }
  }

  var pairs = @candidates(answers, :unasked, now)
  pairs.retain(pair => not @is_set_aside(pair.truck, pair.load, answers, set_aside))
  pairs
}

// The meters of this truck and load as a candidate now, or none if they aren't one.
pub fn Market.latest_meters(
  self,
  truck: Size,
  load: Size,
  answers: Answers,
  set_aside: Set<Place>,
  now: Moment,
) -> Meters? {
  claim every pair: Pair {
    if pair.truck == truck and pair.load == load and result == pair.meters {
      is_open(self, answers, set_aside, now, pair)
    }
  }

  claim every pair: Pair {
    if pair.truck == truck and pair.load == load and is_open(self, answers, set_aside, now, pair) {
      result is some(meters) and meters <= pair.meters
    }
  }

  if not @bookings_allow(truck, load) { return none }
  if @is_set_aside(truck, load, answers, set_aside) { return none }
  assumed_meters(@trucks[truck], @loads[load], answers, :unasked, now)
}

// The pairs that the candidates mustn't leave out.
spec fn Market.is_owed(
  self,
  answers: Answers,
  guessing: Guessing,
  now: Moment,
  pair: Pair,
) -> Bool {
  is_confirmed(self, answers, now, pair)
    or (guessing is :untested and is_untested(self, answers, now, pair))
    or (guessing is :unasked
      and is_untested(self, answers, now, pair)
      and not answers.has(@leg(pair)))
}

// Every pair that the bookings allow, and whose truck can haul the load and would be in time.
pub fn Market.candidates(self, answers: Answers, guessing: Guessing, now: Moment) -> List<Pair> {
  claim if guessing is :nothing {
    every pair in result { is_confirmed(self, answers, now, pair) }
  }

  claim every pair in result { is_possible(self, answers, now, pair) }
  claim every pair: Pair {
    if @is_owed(answers, guessing, now, pair) { includes(result, pair) }
  }

  (by_start, no_answers) = (group_by_start(answers), Answers())
  var pairs = List<Pair>()
  for truck_at, truck in @trucks {
    invariant if guessing is :nothing {
      every pair in pairs { is_confirmed(self, answers, now, pair) }
    }

    invariant every pair in pairs { is_possible(self, answers, now, pair) }

    from_here = by_start.get(truck.place) else no_answers
    for load_at, load in @loads {
      // None of the pairs that come before this one was left out.
      invariant every pair: Pair {
        if (pair.truck < truck_at or (pair.truck == truck_at and pair.load < load_at))
            and @is_owed(answers, guessing, now, pair) {
          includes(pairs, pair)
        }
      }

      if not @bookings_allow(truck_at, load_at) { continue }
      meters = assumed_meters(truck, load, from_here, guessing, now) else continue
      pairs.push(Pair { truck: truck_at, load: load_at, meters })
    }
  }

  pairs
}

// A routes file can bring far more answers than fit in the processor's cache, but one truck's do.
fn group_by_start(answers: Answers) -> Map<Place, Answers> {
  claim every leg: Leg { result.get(leg.from)?.get(leg) == answers.get(leg) }

  var groups = Map<Place, Answers>()
  for leg, answer in answers {
    invariant every other: Leg {
      groups.get(other.from)?.get(other) == if _rest.has(other) { none } else { answers.get(other) }
    }

    groups.get_or_insert(leg.from, Answers()).put(leg, answer)
  }

  groups
}

pub fn Market.assign(self, candidates: [Pair]) -> List<Pair> {
  assignment.solve(candidates, @trucks.size, @loads.size)
}
