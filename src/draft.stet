// The latest solution, which is revised as routes are bought. A search can take thousands of rounds
// of one lookup each, and solving each from the start would take minutes.
import ./assignment { Pair, Solver }
import ./batches { Batch, batches_around, batches_on }
import ./geo { Place }
import ./market { Market }
import ./metering { differ_only_on }
import ./plan
import ./promises { are_wanted_for, is_best_so_far, is_confirmed, is_open }
import ./routes { Answers, Leg }

// A candidate in `solver` that becomes late or is set aside can only look better than it is, so it
// needn't be brought up to date until it's chosen. The other fields are from the latest round.
pub type Draft { solver: Solver? = none, made_at: Moment = Moment.epoch(), asked: List<Leg> = [] }

pub fn Draft.new() -> Draft { Draft {} }

// Nothing that the search may choose is missing from the draft or looks longer than it is, unless
// one of the latest legs beat its guess.
pub spec fn Draft.is_hopeful(
  self,
  market: Market,
  answers: Answers,
  set_aside: Set<Place>,
) -> Bool {
  if @solver is some(solver) {
    includes_all_but(solver, @asked, market, answers, set_aside, @made_at)
  } else {
    true
  }
}

// The solver has every open pair, except perhaps on those of these legs that beat their guess.
spec fn includes_all_but(
  solver: Solver,
  legs: [Leg],
  market: Market,
  answers: Answers,
  set_aside: Set<Place>,
  now: Moment,
) -> Bool {
  every pair: Pair {
    if is_open(market, answers, set_aside, now, pair) {
      solver.includes(pair)
        or (legs.has(market.leg(pair)) and market.leg(pair).guess_is_beaten(answers))
    }
  }
}

// Returns the chosen legs that nobody has asked about.
pub fn Draft.legs_to_confirm(
  edit self,
  market: Market,
  answers: Answers,
  set_aside: Set<Place>,
  now: Moment,
) -> List<Leg> {
  proved require @is_hopeful(market, answers, set_aside)
  claim result.all_distinct(leg => leg)
  claim every leg in result { not answers.has(leg) }

  // We only pay for routes that the best plan so far chose.
  claim any pairs: List<Pair> {
    is_best_so_far(market, answers, set_aside, now, pairs)
      and are_wanted_for(market, answers, now, result, pairs)
  }

  // It doesn't stop asking too soon.
  claim if result.is_empty() {
    any pairs: List<Pair> {
      is_best_so_far(market, answers, set_aside, now, pairs)
        and every pair in pairs { is_confirmed(market, answers, now, pair) }
    }
  }

  // If kept answers make a plan that nothing could beat, it asks for nothing.
  claim every pairs: List<Pair> {
    if old @solver is none
        and not answers.is_empty()
        and is_best_so_far(market, answers, set_aside, now, pairs)
        and every pair in pairs { is_confirmed(market, answers, now, pair) } {
      result.is_empty()
    }
  }

  // It's ready for the next round, whatever comes of these legs.
  claim every later: Answers, more: Set<Place> {
    if differ_only_on(result, later, answers) and every place in set_aside { more.has(place) } {
      @is_hopeful(market, later, more)
    }
  }

  starts_from_kept = @solver is none and not answers.is_empty()
  var chosen = @choose(market, answers, set_aside, now)
  if starts_from_kept { chosen = prefer_confirmed(chosen, market, answers, now) }
  legs = unasked_legs(market, chosen, answers)

  // So a pair that one of these legs confirms was open already, and the solver has it.
  prove every leg in legs { not leg.touches(set_aside) }

  if legs.is_empty() { @solver = none }  // Making the plan needs its memory.
  @asked = legs
  legs
}

// On a tie the solver may choose an untested pair, though kept answers already make as good a plan.
fn prefer_confirmed(chosen: [Pair], market: Market, answers: Answers, now: Moment) -> List<Pair> {
  confirmed = market.assign(market.candidates(answers, :nothing, now))
  if plan.gain(chosen, confirmed) is none { confirmed } else { copy chosen }
}

// Bookings come first, so that a small budget doesn't give one up for a shorter pair. Then the
// shortest do, as the most promising.
fn unasked_legs(market: Market, pairs: [Pair], answers: Answers) -> List<Leg> {
  claim result.all_distinct(leg => leg)
  claim every leg in result {
    not answers.has(leg) and any pair in pairs { leg == market.leg(pair) }
  }

  claim if result.is_empty() {
    every pair in pairs { answers.has(market.leg(pair)) }
  }

  var legs = List<Leg>()
  for pair in pairs.sorted_by(pair => (not market.is_booked[pair.load], pair.meters)) {
    leg = market.leg(pair)
    if not answers.has(leg) { legs.push_unique(leg) }
  }

  legs
}

fn Draft.choose(
  edit self,
  market: Market,
  answers: Answers,
  set_aside: Set<Place>,
  now: Moment,
) -> List<Pair> {
  proved require @is_hopeful(market, answers, set_aside)
  claim is_best_so_far(market, answers, set_aside, now, result)
  claim @made_at == now
    and @solver is some(solver)
    and includes_all_but(solver, [], market, answers, set_aside, now)

  // If the clock goes back, pairs that were too late may be in time.
  went_back = now < @made_at
  @made_at = now
  if not went_back
      and edit @solver is some(solver)
      and catch_up(edit solver, @asked, market, answers, set_aside, now) is some(pairs) {
    return pairs
  }

  @solver = none  // This frees its memory first.
  candidates = market.open_candidates(answers, set_aside, now)
  var solver = Solver(candidates, market.trucks.size, market.loads.size)
  pairs = catch_up(edit solver, [], market, answers, set_aside, now)
    else panic("a new draft is up to date")
  @solver = solver
  pairs
}

// Revising a pair looks up its answer and edits two sorted lists, where starting over only adds to
// their ends. So one revision is reckoned to cost as much as this many pairs of a new draft. The
// figure only decides which way is taken, and both ways find a best plan.
const revision_cost = 8

// It's quicker to start over than to revise more pairs than this, as when one route changes those
// of a whole yard and a busy dock. One truck's and one load's always fit.
fn max_revisions(market: Market) -> Int {
  (trucks, loads) = (market.trucks.size, market.loads.size)
  trucks * loads / revision_cost + trucks + loads
}

// Revises the pairs on the legs that were asked about, and then others until all the chosen pairs
// are up to date. Checks that those are the best, and returns them. Returns none if it's quicker to
// start over.
fn catch_up(
  edit solver: Solver,
  asked: [Leg],
  market: Market,
  answers: Answers,
  set_aside: Set<Place>,
  now: Moment,
) -> List<Pair>? {
  proved require includes_all_but(solver, asked, market, answers, set_aside, now)
  claim if result is some(pairs) {
    includes_all_but(solver, [], market, answers, set_aside, now)
      and is_best_so_far(market, answers, set_aside, now, pairs)
  }

  var batches = batches_on(market, asked), revisions = 0
  loop {
    invariant every pair: Pair {
      if is_open(market, answers, set_aside, now, pair) {
        solver.includes(pair) or any batch in batches { batch.has(pair) }
      }
    }

    revisions += batches.sum(batch => batch.size())
    if revisions > max_revisions(market) { return none }
    for batch in batches { revise(edit solver, batch, market, answers, set_aside, now) }
    solver.settle()

    stale = solver.unchecked_pairs().filter(pair => {
      market.latest_meters(pair.truck, pair.load, answers, set_aside, now) != pair.meters
    })

    if stale.is_empty() { return solver.best_pairs() }

    // Otherwise a load that has closed would be chosen for each truck in turn.
    batches = batches_around(market, stale)
  }
}

fn revise(
  edit solver: Solver,
  batch: Batch,
  market: Market,
  answers: Answers,
  set_aside: Set<Place>,
  now: Moment,
) {
  claim every pair: Pair {
    if is_open(market, answers, set_aside, now, pair)
        and (batch.has(pair) or (old solver).includes(pair)) {
      solver.includes(pair)
    }
  }

  // The solver's lists are in the same order, and it's quickest to withdraw from their ends.
  for truck in reverse batch.trucks {
    for load in reverse batch.loads {
      if not market.trucks[truck].can_haul(market.loads[load]) { continue }
      solver.revise(truck, load, market.latest_meters(truck, load, answers, set_aside, now))
    }
  }
}
