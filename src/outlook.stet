// Which pairs of a truck and a load are candidates, on what's known at one moment.
import ./assignment { Pair, includes }
import ./freight { Load, Truck }
import ./geo { Meters, Place }
import ./market { Market }
import ./promises
import ./roads { Answers, Leg, Route }

pub data Outlook {
  market: read Market,
  answers: read Answers,
  set_aside: read Set<Place> = no_places,
  now: Moment,
}

const no_places = Set<Place>()

// Which legs go by their guess when they have no route: none, those that can still be bought, or
// all. The search chooses among the second kind.
pub type Guessing = nothing | buyable | untested

// The meters of this truck and load as a candidate, or none if they aren't one.
pub fn Outlook.meters(self, truck_at: Size, load_at: Size, guessing: Guessing) -> Meters? {
  claim every pair: Pair {
    if pair.truck == truck_at and pair.load == load_at and result == pair.meters {
      @is_candidate(guessing, pair)
    }
  }

  claim every pair: Pair {
    if pair.truck == truck_at and pair.load == load_at and @is_candidate(guessing, pair) {
      result is some(meters) and meters <= pair.meters
    }
  }

  if not @market.bookings_allow(truck_at, load_at) { return none }
  @meters_ignoring_bookings(@market.trucks[truck_at], @market.loads[load_at], guessing)
}

// Returns none unless the truck can haul the load, and would be in time.
fn Outlook.meters_ignoring_bookings(self, truck: Truck, load: Load, guessing: Guessing) -> Meters? {
  if not truck.can_haul(load) { return none }
  route = try @assumed_route(Leg { from: truck.place, to: load.place }, guessing)
  if truck.is_in_time(load, route.drive, @now) { route.meters } else { none }
}

fn Outlook.assumed_route(self, leg: Leg, guessing: Guessing) -> Route? {
  is_guessed = match @answers.get(leg) {
    some(:road(route)) => return route
    some(:no_road) => false
    some(:turned_down | :unanswered) => guessing is :untested
    none => guessing is :untested or (guessing is :buyable and not leg.touches(@set_aside))
  }

  if is_guessed { leg.guess() } else { none }
}

// Whether a suitable truck might be in time for the load, whatever is booked.
pub fn Outlook.is_in_reach(self, load: Load) -> Bool {
  @market.trucks.any(truck => @meters_ignoring_bookings(truck, load, :untested) is not none)
}

// These are the terms of promises.stet, for this outlook.
pub spec fn Outlook.is_confirmed(self, pair: Pair) -> Bool {
  promises.is_confirmed(@market, @answers, @now, pair)
}

pub spec fn Outlook.is_open(self, pair: Pair) -> Bool {
  promises.is_open(@market, @answers, @set_aside, @now, pair)
}

pub spec fn Outlook.is_best_so_far(self, pairs: [Pair]) -> Bool {
  promises.is_best_so_far(@market, @answers, @set_aside, @now, pairs)
}

spec fn Outlook.is_candidate(self, guessing: Guessing, pair: Pair) -> Bool {
  match guessing {
    :nothing => @is_confirmed(pair)
    :buyable => @is_open(pair)
    :untested => promises.is_possible(@market, @answers, @now, pair)
  }
}

// They're in order of their trucks, and then of their loads.
pub fn Outlook.candidates(self, guessing: Guessing) -> List<Pair> {
  claim every pair in result { @is_candidate(guessing, pair) }
  claim every pair: Pair {
    if @is_candidate(guessing, pair) { includes(result, pair) }
  }

  (by_start, no_answers) = (group_by_start(@answers), Answers())
  var pairs = List<Pair>()
  for truck_at, truck in @market.trucks {
    invariant every pair in pairs { @is_candidate(guessing, pair) }

    from_here = Outlook { ..self, answers: by_start.get(truck.place) else no_answers }
    for load_at in 0..@market.loads.size {
      // None of the pairs that come before this one was left out.
      invariant every pair: Pair {
        if (pair.truck < truck_at or (pair.truck == truck_at and pair.load < load_at))
            and @is_candidate(guessing, pair) {
          includes(pairs, pair)
        }
      }

      meters = from_here.meters(truck_at, load_at, guessing) else continue
      pairs.push(Pair { truck: truck_at, load: load_at, meters })
    }
  }

  pairs
}

// A routes file can bring far more answers than fit in the processor's cache, but one truck's do.
fn group_by_start(answers: Answers) -> Map<Place, Answers> {
  claim every leg: Leg { result.get(leg.from)?.get(leg) == answers.get(leg) }

  var groups = Map<Place, Answers>()
  for leg, answer in answers {
    invariant every other: Leg {
      groups.get(other.from)?.get(other) == if _rest.has(other) { none } else { answers.get(other) }
    }

    groups.get_or_insert(leg.from, Answers()).put(leg, answer)
  }

  groups
}
