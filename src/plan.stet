// The plan to recommend, given the routes that were bought, and whether it's known to be the best.
import ./assignment { Pair, beats, uses_each_once }
import ./market { Market }
import ./outlook { Outlook }
import ./promises { could_be_plan, guesses_held, is_confirmed, is_timed_right, is_within }
import ./roads { Answers }

part proofs/plan

pub data Plan {
  made_at: Moment,
  pairings: List<Pairing>,
  uncovered: List<Uncovered>,
  unmet: List<Unmet>,
  doubts: List<Doubt>,
}

// A truck that's early waits for pickup to open.
pub data Pairing { pair: Pair, arrives_at: Moment, picks_up_at: Moment }

pub data Uncovered { load: Size, reason: Reason }
pub type Reason = closed | no_truck_fits | out_of_reach | trucks_taken | booked | unconfirmed

// A booked truck that has no pairing.
pub data Unmet { truck: Size, obstacle: Obstacle }
pub type Obstacle = not_posted | double_booked | doesnt_fit | out_of_reach | unconfirmed

// Why a plan isn't called the best. The first two hold the most that untested pairings could gain.
pub type Doubt =
  | could_cover(loads: Int)
  | could_save(meters: Int)
  | guess_was_beaten
  | unread_postings(Size)

pub fn Plan.is_best(self) -> Bool { @doubts.is_empty() }

pub fn Plan.pairs(self) -> List<Pair> { @pairings.map(pairing => pairing.pair) }

pub fn conclude(market: Market, answers: Answers, now: Moment) -> Plan {
  claim uses_each_once(result.pairs())
  claim every pairing in result.pairings { is_confirmed(market, answers, now, pairing.pair) }
  claim every pairing in result.pairings { is_timed_right(market, answers, now, pairing) }

  // Nobody is told to pick up at a dock that's shut, in the past, or before their truck is there.
  claim every pairing in result.pairings {
    load = market.loads[pairing.pair.load]
    load.opens_at <= pairing.picks_up_at <= load.closes_at
      and market.trucks[pairing.pair.truck].free_at <= pairing.arrives_at <= pairing.picks_up_at
      and now <= pairing.arrives_at < load.closes_at
  }

  // A booked truck is never sent to another load, and nobody else is sent to a booked load.
  claim every pairing in result.pairings {
    (booking, id) =
      (market.trucks[pairing.pair.truck].booked_load, market.loads[pairing.pair.load].id)
    booking == id or (booking is none and every truck in market.trucks { truck.booked_load != id })
  }

  // A booking that can be kept is never given up, unless another on the same load is kept instead.
  claim every booking: Pair {
    if is_confirmed(market, answers, now, booking)
        and market.trucks[booking.truck].booked_load is some(id) {
      any pair in result.pairs() {
        market.loads[pair.load].id == id and market.trucks[pair.truck].booked_load == id
      }
    }
  } by {
    booking_is_kept(market, answers, now, result.pairs(), booking)
  }

  // A truck is listed as unmet just if it's booked and has no pairing.
  claim every at, truck in market.trucks {
    result.unmet.any(each => each.truck == at)
      == (truck.booked_load is not none and not result.pairs().any(pair => pair.truck == at))
  }

  // However the search ended, the routes that were paid for are put to their best use.
  claim every rival: List<Pair> {
    if uses_each_once(rival) and every pair in rival { is_confirmed(market, answers, now, pair) } {
      not beats(rival, result.pairs())
    }
  }

  // A plan that's called the best can't be beaten, however the untested routes turn out. And it's
  // always called the best unless there's a reason not to.
  claim result.is_best()
    == (market.unread_postings == 0 and guesses_held(answers) and every rival: List<Pair> {
      if could_be_plan(market, answers, now, rival) { not beats(rival, result.pairs()) }
    })

  // Untested pairings can't gain more than the broker is told.
  claim every doubt in result.doubts {
    every rival: List<Pair> {
      if could_be_plan(market, answers, now, rival) { is_within(doubt, rival, result.pairs()) }
    }
  }

  // A load is listed as uncovered just if it has no truck.
  claim every load in 0..market.loads.size {
    result.uncovered.any(each => each.load == load) != result.pairs().any(pair => pair.load == load)
  }

  outlook = Outlook { market, answers, now }
  confirmed = best_confirmed(outlook)
  hopes = outlook.candidates(:untested)

  var doubts = List<Doubt>()
  if roads.any_beats_its_guess(answers) {
    doubts.push(:guess_was_beaten)
  } else if gain(best_of(hopes, market), confirmed) is some(doubt) {
    doubts.push(doubt)
  }

  if market.unread_postings > 0 { doubts.push(:unread_postings(market.unread_postings)) }

  Plan {
    made_at: now,
    pairings: confirmed.map(pair => schedule(market, answers, pair, now)),
    uncovered: uncovered_loads(outlook, confirmed, hopes),
    unmet: unmet_bookings(market, confirmed, hopes),
    doubts,
  }
}

pub fn best_confirmed(outlook: Outlook) -> List<Pair> {
  best_of(outlook.candidates(:nothing), outlook.market)
}

fn best_of(candidates: [Pair], market: Market) -> List<Pair> {
  assignment.solve(candidates, market.trucks.size, market.loads.size)
}

pub fn gain(hoped: [Pair], confirmed: [Pair]) -> Doubt? {
  if hoped.size > confirmed.size { return :could_cover(hoped.size - confirmed.size) }
  saving = confirmed.sum(pair => pair.meters) - hoped.sum(pair => pair.meters)
  if saving > 0 { :could_save(saving) } else { none }
}

fn schedule(market: Market, answers: Answers, pair: Pair, now: Moment) -> Pairing {
  some(:road(route)) = answers.get(market.leg(pair)) else panic("a confirmed pair has a route")
  arrives_at = market.trucks[pair.truck].arrival(route.drive, now)
  Pairing { pair, arrives_at, picks_up_at: max(arrives_at, market.loads[pair.load].opens_at) }
}

fn uncovered_loads(outlook: Outlook, chosen: [Pair], hopes: [Pair]) -> List<Uncovered> {
  claim every load in 0..outlook.market.loads.size {
    result.any(each => each.load == load) != chosen.any(pair => pair.load == load)
  }

  market = outlook.market
  busy_trucks = Set.of(chosen.map(pair => pair.truck))
  covered = Set.of(chosen.map(pair => pair.load))
  var in_reach = Set<Size>(), in_reach_of_idle = Set<Size>()
  for pair in hopes {
    in_reach.add(pair.load)
    if not busy_trucks.has(pair.truck) { in_reach_of_idle.add(pair.load) }
  }

  // Bookings keep pairs out of `hopes`, though their trucks might get there.
  has_bookings = market.bookings() > 0
  var uncovered = List<Uncovered>()
  for at, load in market.loads {
    invariant every each in uncovered { each.load < at and not covered.has(each.load) }

    if covered.has(at) { continue }
    reason = reason_for(
      load.closes_at <= outlook.now,
      market.trucks.any(truck => truck.can_haul(load)),
      in_reach.has(at) or (has_bookings and outlook.is_in_reach(load)),
      in_reach_of_idle.has(at),
      market.is_booked[at],
    )
    uncovered.push(Uncovered { load: at, reason })
  }

  uncovered
}

table reason_for(
  is_closed: Bool,
  any_fits: Bool,
  any_in_reach: Bool,
  any_idle: Bool,
  is_booked: Bool,
) -> Reason {
  true  | _     | _     | _     | _     => :closed
  false | false | _     | _     | _     => :no_truck_fits
  false | true  | false | _     | _     => :out_of_reach
  false | true  | true  | false | false => :trucks_taken
  false | true  | true  | false | true  => :booked
  false | true  | true  | true  | _     => :unconfirmed
}

fn unmet_bookings(market: Market, chosen: [Pair], hopes: [Pair]) -> List<Unmet> {
  claim every at, truck in market.trucks {
    result.any(each => each.truck == at)
      == (truck.booked_load is not none and not chosen.any(pair => pair.truck == at))
  }

  paired = Set.of(chosen.map(pair => pair.truck))
  var unmet = List<Unmet>()
  for at, truck in market.trucks {
    if truck.booked_load is none or paired.has(at) { continue }
    unmet.push(Unmet { truck: at, obstacle: obstacle_for(market, at, chosen, hopes) })
  }

  unmet
}

fn obstacle_for(market: Market, truck_at: Size, chosen: [Pair], hopes: [Pair]) -> Obstacle {
  truck = market.trucks[truck_at]
  load_at = market.loads.find_where(load => load.id == truck.booked_load) else return :not_posted
  if chosen.any(pair => pair.load == load_at) { return :double_booked }
  if not truck.can_haul(market.loads[load_at]) { return :doesnt_fit }

  // There can be millions of hopes, which are in order of their trucks.
  first = hopes.partition_point(pair => pair.truck < truck_at)
  if hopes.get(first)?.truck == truck_at { :unconfirmed } else { :out_of_reach }
}
