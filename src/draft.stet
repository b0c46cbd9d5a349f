// The latest solution, which is revised as routes are bought. A search can take thousands of rounds
// of one lookup each, and solving each from the start would take minutes.
import ./assignment { Pair, Solver }
import ./geo { Place }
import ./market { Market }
import ./promises { are_wanted_for, is_best_so_far }
import ./routes { Answers, Leg }

// Most candidates in `solver` are only brought up to date once they're chosen, since until then
// they can only look better than they are. The other fields are from the latest round.
pub type Draft { solver: Solver? = none, made_at: Moment = Moment.epoch(), asked: List<Leg> = [] }

pub fn Draft.new() -> Draft { Draft {} }

// Returns the chosen legs that nobody has asked about. Only those may have been answered by the
// next call.
pub fn Draft.legs_to_confirm(
  edit self,
  market: Market,
  answers: Answers,
  set_aside: Set<Place>,
  now: Moment,
) -> List<Leg> {
  claim result.all_distinct(leg => leg)
  claim every leg in result { not answers.has(leg) }

  // We only pay for routes that the best plan so far chose.
  claim any pairs: List<Pair> {
    is_best_so_far(market, answers, set_aside, now, pairs)
      and are_wanted_for(market, answers, now, result, pairs)
  }

  legs = market.unasked_legs(@choose(market, answers, set_aside, now), answers)
  if legs.is_empty() { @solver = none }  // Making the plan needs its memory.
  @asked = legs
  legs
}

fn Draft.choose(
  edit self,
  market: Market,
  answers: Answers,
  set_aside: Set<Place>,
  now: Moment,
) -> List<Pair> {
  // If the clock goes back, pairs that were too late may be in time.
  if replace(edit @made_at, now) <= now
      and edit @solver is some(solver)
      and add_shortcuts(edit solver, market, answers, @asked, now)
      and catch_up(edit solver, market, answers, set_aside, now) is some(pairs) {
    return pairs
  }

  @solver = none  // This frees its memory first.
  candidates = market.open_candidates(answers, set_aside, now)
  var solver = Solver(candidates, market.trucks.size, market.loads.size)
  pairs =
    catch_up(edit solver, market, answers, set_aside, now) else panic("a new draft is up to date")
  @solver = solver
  pairs
}

// It's quicker to start over than to make more revisions than this, as when one route changes the
// pairs of every truck in a yard.
fn max_revisions(market: Market) -> Int { min(market.trucks.size, market.loads.size) }

// A route that beat its guess makes each pair on its leg better than it looks, so those can't wait
// until they're chosen. Returns false if it's quicker to start over.
fn add_shortcuts(
  edit solver: Solver,
  market: Market,
  answers: Answers,
  asked: [Leg],
  now: Moment,
) -> Bool {
  var revisions = 0
  for leg in asked {
    if not leg.guess_is_beaten(answers) { continue }
    pairs = market.confirmed_on(leg, answers, now)
    revisions += pairs.size
    if revisions > max_revisions(market) { return false }
    for pair in pairs { solver.revise(pair.truck, pair.load, pair.meters) }
  }

  true
}

// Revises the solution until all of its pairs are up to date, checks that they're the best, and
// returns them. Returns none if it's quicker to start over.
fn catch_up(
  edit solver: Solver,
  market: Market,
  answers: Answers,
  set_aside: Set<Place>,
  now: Moment,
) -> List<Pair>? {
  var revisions = 0
  loop {
    pairs = solver.unchecked_pairs()
    stale = pairs.filter(pair => market.latest_meters(pair, answers, set_aside, now) != pair.meters)
    if stale.is_empty() { return solver.best_pairs() }

    revisions += stale.size
    if revisions > max_revisions(market) { return none }
    for pair in stale {
      solver.revise(pair.truck, pair.load, market.latest_meters(pair, answers, set_aside, now))
    }
  }
}
