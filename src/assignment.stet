// Chooses among candidate pairs of a truck and a load: as many as possible, and then the shortest.
// The Hungarian method proposes an answer, and the prices that come with it show that none is
// better. Only that check is proved, so the method is free to change.
import ./geo { Meters, max_meters }
import ./hungarian { Matching }

part proofs/assignment

// `truck` and `load` are positions in the caller's lists.
pub data Pair { truck: Size, load: Size, meters: Meters }

pub spec fn uses_each_once(pairs: [Pair]) -> Bool {
  pairs.all_distinct(pair => pair.truck) and pairs.all_distinct(pair => pair.load)
}

// The pair is one of the candidates, though it may be longer than that candidate says.
pub spec fn offers(candidates: [Pair], pair: Pair) -> Bool {
  any candidate in candidates {
    candidate.truck == pair.truck
      and candidate.load == pair.load
      and candidate.meters <= pair.meters
  }
}

pub spec fn is_drawn_from(pairs: [Pair], candidates: [Pair]) -> Bool {
  every pair in pairs { offers(candidates, pair) }
}

pub spec fn beats(rival: [Pair], pairs: [Pair]) -> Bool {
  rival.size > pairs.size
    or (rival.size == pairs.size and rival.sum(p => p.meters) < pairs.sum(p => p.meters))
}

// This is more than any assignment's meters, so no saving makes up for one pair fewer.
fn reward_for(trucks: Size, loads: Size) -> Int { min(trucks, loads) * max_meters + 1 }

// An answer that hasn't been checked, but can be revised as the candidates change.
pub fn propose(candidates: [Pair], trucks: Size, loads: Size) -> Matching {
  Matching(candidates, trucks, loads, reward_for(trucks, loads))
}

// The candidates have to be in order of their trucks, and then of their loads.
pub fn solve(candidates: [Pair], trucks: Size, loads: Size) -> List<Pair> {
  claim uses_each_once(result)
  claim every pair in result { candidates.has(pair) }
  claim every rival: List<Pair> {
    if uses_each_once(rival) and is_drawn_from(rival, candidates) { not beats(rival, result) }
  }

  reward = reward_for(trucks, loads)
  proposal = propose(candidates, trucks, loads)
  pairs = proposal.pairs()
  prices = Prices { trucks: proposal.truck_prices(), loads: proposal.load_prices() }
  is_best = prices.trucks.size == trucks
    and prices.loads.size == loads
    and prices.cover(candidates, reward)
    and prices.are_earned_by(pairs, reward)
    and is_one_to_one(pairs)
    and are_among(pairs, candidates)
  if not is_best { panic("the solver's answer failed its check") }

  prove every rival: List<Pair> {
    if uses_each_once(rival) and is_drawn_from(rival, candidates) { not beats(rival, pairs) }
  } by {
    prices_rule_out(rival, pairs, candidates, prices, reward)
  }

  pairs
}

// A pair earns the reward less its meters. If no candidate earns more than its truck's price and
// its load's together, then no assignment earns more than all the prices.
data Prices { trucks: List<Int>, loads: List<Int> }

fn Prices.cover(self, candidates: [Pair], reward: Int) -> Bool {
  @trucks.all(price => price >= 0) and @loads.all(price => price >= 0) and candidates.all(pair => {
    pair.truck < @trucks.size
      and pair.load < @loads.size
      and reward - pair.meters <= @trucks[pair.truck] + @loads[pair.load]
  })
}

fn Prices.are_earned_by(self, pairs: [Pair], reward: Int) -> Bool {
  pairs.size * reward - pairs.sum(pair => pair.meters) == @trucks.sum() + @loads.sum()
}

fn are_among(pairs: [Pair], candidates: [Pair]) -> Bool {
  claim if result {
    every pair in pairs { candidates.has(pair) }
  }

  pairs.all(pair => {
    at = candidates.partition_point(each => (each.truck, each.load) < (pair.truck, pair.load))
    candidates.get(at) == pair
  })
}

fn is_one_to_one(pairs: [Pair]) -> Bool {
  claim if result { uses_each_once(pairs) }

  var trucks = Set<Size>(), loads = Set<Size>()
  for at, pair in pairs {
    invariant every done in pairs[..at] { trucks.has(done.truck) and loads.has(done.load) }

    if not trucks.add(pair.truck) or not loads.add(pair.load) { return false }
  }

  true
}
