// The latest solution, which is revised as routes are bought. A search can take thousands of rounds
// of one lookup each, and solving each from the start would take minutes.
import ./assignment { Pair, Solver }
import ./geo { Place }
import ./market { Market }
import ./promises { are_wanted_for, is_best_so_far, is_possible, none_given_up, settles_it }
import ./routes { Answers, Leg }

// A candidate in `solver` is only brought up to date once it's chosen. Until then it can only
// look better than it is, unless a guess was beaten or the clock went back.
pub type Draft { solver: Solver? = none }

pub fn Draft.new() -> Draft { Draft {} }

// Returns the chosen legs that nobody has asked about.
pub fn Draft.legs_to_confirm(
  edit self,
  market: Market,
  answers: Answers,
  set_aside: Set<Place>,
  now: Moment,
) -> List<Leg> {
  claim result.all_distinct(leg => leg)
  claim every leg in result { not answers.has(leg) }

  // Each leg is for a pair that the solver chose, and that suits and could be in time.
  claim any Draft.choose returned pairs { are_wanted_for(market, answers, now, result, pairs) }
    or any assignment.solve returned pairs { are_wanted_for(market, answers, now, result, pairs) }

  // We only pay for routes that the best plan so far chose.
  claim any pairs: List<Pair> {
    is_best_so_far(market, answers, set_aside, now, pairs)
      and are_wanted_for(market, answers, now, result, pairs)
  }

  // It doesn't stop asking too soon.
  claim if result.is_empty() and none_given_up(answers) and set_aside.is_empty() {
    any pairs: List<Pair> { settles_it(market, answers, now, pairs) }
  }

  legs = market.unasked_legs(@choose(market, answers, set_aside, now), answers)
  if not legs.is_empty() { return legs }

  // A draft isn't checked, so only a solution from the start may end the search.
  @solver = none
  market.legs_to_confirm(answers, set_aside, now)
}

fn Draft.choose(
  edit self,
  market: Market,
  answers: Answers,
  set_aside: Set<Place>,
  now: Moment,
) -> List<Pair> {
  claim every pair in result { is_possible(market, answers, now, pair) }

  if edit @solver is some(solver)
      and catch_up(edit solver, market, answers, set_aside, now) is some(pairs) {
    return pairs
  }

  @solver = none  // This frees its memory first.
  candidates = market.open_candidates(answers, set_aside, now)
  var solver = Solver(candidates, market.trucks.size, market.loads.size)
  pairs =
    catch_up(edit solver, market, answers, set_aside, now) else panic("a new draft is up to date")
  @solver = solver
  pairs
}

// Revises the solver until all of its pairs are up to date, and returns them. Returns none if
// it's quicker to start over, as when one route changes the pairs of every truck in a yard.
fn catch_up(
  edit solver: Solver,
  market: Market,
  answers: Answers,
  set_aside: Set<Place>,
  now: Moment,
) -> List<Pair>? {
  var revisions = 0
  loop {
    pairs = solver.unchecked_pairs()
    stale = pairs.filter(pair => market.latest_meters(pair, answers, set_aside, now) != pair.meters)
    if stale.is_empty() { return pairs }

    revisions += stale.size
    if revisions > min(market.trucks.size, market.loads.size) { return none }
    for pair in stale {
      solver.revise(pair.truck, pair.load, market.latest_meters(pair, answers, set_aside, now))
    }
  }
}
