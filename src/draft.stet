// The latest solution, which is revised as routes are bought. A search can take thousands of rounds
// of one lookup each, and solving each from the start would take minutes.
import ./assignment { Pair, Solver }
import ./batches { Batch, batches_around, batches_on }
import ./geo { Place }
import ./market { Market }
import ./metering { differ_only_on }
import ./outlook { Outlook }
import ./plan
import ./promises { are_wanted_for }
import ./roads { Answers, Leg }

// A candidate in `solver` that becomes late or is set aside can only look better than it is, so it
// needn't be brought up to date until it's chosen. The other fields are from the latest round.
pub type Draft { solver: Solver? = none, made_at: Moment = Moment.epoch(), asked: List<Leg> = [] }

pub fn Draft.new() -> Draft { Draft {} }

// Nothing that the search may choose is missing from the draft or looks longer than it is, unless
// one of the latest legs beat its guess.
pub spec fn Draft.is_hopeful(
  self,
  market: Market,
  answers: Answers,
  set_aside: Set<Place>,
) -> Bool {
  if @solver is some(solver) {
    includes_all_but(solver, @asked, Outlook { market, answers, set_aside, now: @made_at })
  } else {
    true
  }
}

// The solver has every open pair, except perhaps on those of these legs that beat their guess.
spec fn includes_all_but(solver: Solver, legs: [Leg], outlook: Outlook) -> Bool {
  every pair: Pair {
    if outlook.is_open(pair) {
      leg = outlook.market.leg(pair)
      solver.includes(pair) or (legs.has(leg) and leg.guess_is_beaten(outlook.answers))
    }
  }
}

// Returns the chosen legs that nobody has asked about.
pub fn Draft.legs_to_confirm(edit self, outlook: Outlook) -> List<Leg> {
  proved require @is_hopeful(outlook.market, outlook.answers, outlook.set_aside)
  claim result.all_distinct(leg => leg)
  claim every leg in result { not outlook.answers.has(leg) }

  // We only pay for routes that the best plan so far chose.
  claim any pairs: List<Pair> {
    outlook.is_best_so_far(pairs)
      and are_wanted_for(outlook.market, outlook.answers, outlook.now, result, pairs)
  }

  // It doesn't stop asking too soon.
  claim if result.is_empty() {
    any pairs: List<Pair> {
      outlook.is_best_so_far(pairs) and every pair in pairs { outlook.is_confirmed(pair) }
    }
  }

  // If kept answers make a plan that nothing could beat, it asks for nothing.
  claim every pairs: List<Pair> {
    if old @solver is none
        and not outlook.answers.is_empty()
        and outlook.is_best_so_far(pairs)
        and every pair in pairs { outlook.is_confirmed(pair) } {
      result.is_empty()
    }
  }

  // It's ready for the next round, whatever comes of these legs.
  claim every later: Answers, more: Set<Place> {
    if differ_only_on(result, later, outlook.answers)
        and every place in outlook.set_aside { more.has(place) } {
      @is_hopeful(outlook.market, later, more)
    }
  }

  starts_from_kept = @solver is none and not outlook.answers.is_empty()
  var chosen = @choose(outlook)
  if starts_from_kept { chosen = prefer_confirmed(chosen, outlook) }
  legs = unasked_legs(chosen, outlook.market, outlook.answers)

  // So a pair that one of these legs confirms was open already, and the solver has it.
  prove every leg in legs { not leg.touches(outlook.set_aside) }

  if legs.is_empty() { @solver = none }  // Making the plan needs its memory.
  @asked = legs
  legs
}

// On a tie the solver may choose an untested pair, though kept answers already make as good a plan.
fn prefer_confirmed(chosen: [Pair], outlook: Outlook) -> List<Pair> {
  proved require outlook.is_best_so_far(chosen)
  claim outlook.is_best_so_far(result)
  claim every pairs: List<Pair> {
    if outlook.is_best_so_far(pairs) and every pair in pairs { outlook.is_confirmed(pair) } {
      every pair in result { outlook.is_confirmed(pair) }
    }
  }

  confirmed = plan.best_confirmed(outlook)
  if plan.gain(chosen, confirmed) is none { confirmed } else { copy chosen }
}

// Bookings come first, so that a small budget doesn't give one up for a shorter pair. Then the
// shortest do, as the most promising.
fn unasked_legs(pairs: [Pair], market: Market, answers: Answers) -> List<Leg> {
  claim result.all_distinct(leg => leg)
  claim every leg in result {
    not answers.has(leg) and any pair in pairs { leg == market.leg(pair) }
  }

  claim if result.is_empty() {
    every pair in pairs { answers.has(market.leg(pair)) }
  }

  var legs = List<Leg>()
  for pair in pairs.sorted_by(pair => (not market.is_booked[pair.load], pair.meters)) {
    leg = market.leg(pair)
    if not answers.has(leg) { legs.push_unique(leg) }
  }

  legs
}

fn Draft.choose(edit self, outlook: Outlook) -> List<Pair> {
  proved require @is_hopeful(outlook.market, outlook.answers, outlook.set_aside)
  claim outlook.is_best_so_far(result)
  claim @made_at == outlook.now
    and @solver is some(solver)
    and includes_all_but(solver, [], outlook)

  // If the clock goes back, pairs that were too late may be in time.
  went_back = outlook.now < @made_at
  @made_at = outlook.now
  if not went_back
      and edit @solver is some(solver)
      and catch_up(edit solver, @asked, outlook) is some(pairs) {
    return pairs
  }

  @solver = none  // This frees its memory first.
  candidates = outlook.candidates(:buyable)
  var solver = Solver(candidates, outlook.market.trucks.size, outlook.market.loads.size)
  pairs = catch_up(edit solver, [], outlook) else panic("a new draft is up to date")
  @solver = solver
  pairs
}

// Revising a pair looks up its answer and edits two sorted lists, where starting over only adds to
// their ends. So one revision is reckoned to cost as much as this many pairs of a new draft. The
// figure only decides which way is taken, and both ways find a best plan.
const revision_cost = 8

// It's quicker to start over than to revise more pairs than this, as when one route changes those
// of a whole yard and a busy dock. One truck's and one load's always fit.
fn max_revisions(market: Market) -> Int {
  (trucks, loads) = (market.trucks.size, market.loads.size)
  trucks * loads / revision_cost + trucks + loads
}

// Revises the pairs on the legs that were asked about, and then others until all the chosen pairs
// are up to date. Checks that those are the best, and returns them. Returns none if it's quicker to
// start over.
fn catch_up(edit solver: Solver, asked: [Leg], outlook: Outlook) -> List<Pair>? {
  proved require includes_all_but(solver, asked, outlook)
  claim if result is some(pairs) {
    includes_all_but(solver, [], outlook) and outlook.is_best_so_far(pairs)
  }

  market = outlook.market
  var batches = batches_on(market, asked), revisions = 0
  loop {
    invariant every pair: Pair {
      if outlook.is_open(pair) {
        solver.includes(pair) or any batch in batches { batch.has(pair) }
      }
    }

    revisions += batches.sum(batch => batch.size())
    if revisions > max_revisions(market) { return none }
    for batch in batches { revise(edit solver, batch, outlook) }
    solver.settle()

    stale = solver.unchecked_pairs().filter(pair => {
      outlook.meters(pair.truck, pair.load, :buyable) != pair.meters
    })

    if stale.is_empty() { return solver.best_pairs() }

    // Otherwise a load that has closed would be chosen for each truck in turn.
    batches = batches_around(market, stale)
  }
}

fn revise(edit solver: Solver, batch: Batch, outlook: Outlook) {
  claim every pair: Pair {
    if outlook.is_open(pair) and (batch.has(pair) or (old solver).includes(pair)) {
      solver.includes(pair)
    }
  }

  market = outlook.market

  // The solver's lists are in the same order, and it's quickest to withdraw from their ends.
  for truck in reverse batch.trucks {
    for load in reverse batch.loads {
      if not market.trucks[truck].can_haul(market.loads[load]) { continue }
      solver.revise(truck, load, outlook.meters(truck, load, :buyable))
    }
  }
}
