// Chooses among candidate pairs of a truck and a load: as many as possible, and then the shortest.
// The Hungarian method proposes an answer, and the prices that come with it show that none is
// better. Only that check is proved, so the method is free to change.
import ./geo { Meters, max_meters }
import ./hungarian { Matching, Offer, reward_for }

part proofs/assignment

// `truck` and `load` are positions in the caller's lists.
pub data Pair { truck: Size, load: Size, meters: Meters }

pub spec fn uses_each_once(pairs: [Pair]) -> Bool {
  pairs.all_distinct(pair => pair.truck) and pairs.all_distinct(pair => pair.load)
}

// The pair is one of the candidates, though it may be longer than that candidate says.
pub spec fn includes(candidates: [Pair], pair: Pair) -> Bool {
  any candidate in candidates {
    candidate.truck == pair.truck
      and candidate.load == pair.load
      and candidate.meters <= pair.meters
  }
}

pub spec fn is_drawn_from(pairs: [Pair], candidates: [Pair]) -> Bool {
  every pair in pairs { includes(candidates, pair) }
}

pub spec fn beats(rival: [Pair], pairs: [Pair]) -> Bool {
  rival.size > pairs.size
    or (rival.size == pairs.size and rival.sum(p => p.meters) < pairs.sum(p => p.meters))
}

// The candidates have to be in order of their trucks, and then of their loads.
pub fn solve(candidates: [Pair], trucks: Size, loads: Size) -> List<Pair> {
  claim uses_each_once(result)
  claim every pair in result { candidates.has(pair) }
  claim every rival: List<Pair> {
    if uses_each_once(rival) and is_drawn_from(rival, candidates) { not beats(rival, result) }
  }

  var solver = Solver(candidates, trucks, loads)
  pairs = solver.best_pairs()
  if not are_among(pairs, candidates) { panic("the solver's answer failed its check") }
  pairs
}

// A pair earns the reward less its meters. If no candidate earns more than its truck's price and
// its load's together, then no assignment earns more than all the prices.
data Prices { trucks: List<Int>, loads: List<Int> }

spec fn Prices.cover(self, pair: Pair, reward: Int) -> Bool {
  pair.truck < @trucks.size
    and pair.load < @loads.size
    and reward - pair.meters <= @trucks[pair.truck] + @loads[pair.load]
}

// An answer that can be revised as the candidates change. `covering` holds prices that are known to
// cover every candidate, so a check only has to look where a price has fallen below those. The
// check goes by its own `reward`, so that its proof takes nothing from the method on trust.
pub type Solver { matching: Matching, reward: Int, covering: Prices }
  claim @reward > min(@covering.trucks.size, @covering.loads.size) * max_meters
  claim every pair: Pair {
    if @matching.includes(pair) { @covering.cover(pair, @reward) }
  }

pub spec fn Solver.includes(self, pair: Pair) -> Bool { @matching.includes(pair) }

// The candidates have to be in order, as for `solve`.
pub fn Solver.new(candidates: [Pair], trucks: Size, loads: Size) -> Solver {
  claim every pair: Pair {
    if includes(candidates, pair) { result.includes(pair) }
  }

  reward = reward_for(trucks, loads)
  Solver {
    matching: Matching(candidates, trucks, loads),
    reward,
    covering: Prices { trucks: List.filled(trucks, reward), loads: List.filled(loads, 0) },
  }
}

// Makes the pair a candidate with these meters, or withdraws it if there are none. The pairs may
// not be the best again until `settle`.
pub fn Solver.revise(edit self, truck: Size, load: Size, meters: Meters?) {
  claim every pair: Pair {
    if pair.truck == truck and pair.load == load {
      if meters is some(length) and pair.meters >= length { @includes(pair) }
    } else {
      @includes(pair) == (old self).includes(pair)
    }
  }

  @matching.revise(truck, load, meters)
  if meters is some(length) {
    @covering.trucks[truck] = max(@covering.trucks[truck], @reward - length - @covering.loads[load])
  }
}

pub fn Solver.settle(edit self) {
  claim every pair: Pair { @includes(pair) == (old self).includes(pair) }

  @matching.settle()
}

pub fn Solver.unchecked_pairs(self) -> List<Pair> { @matching.pairs() }

// Panics unless no assignment of the candidates beats the pairs. That they're candidates themselves
// is for the caller to check.
pub fn Solver.best_pairs(edit self) -> List<Pair> {
  claim result == (old self).unchecked_pairs() and uses_each_once(result)
  claim every rival: List<Pair> {
    if uses_each_once(rival) and every pair in rival { @includes(pair) } {
      not beats(rival, result)
    }
  }

  claim identical(@matching, old @matching)

  pairs = @matching.pairs()
  prices = Prices { trucks: @matching.truck_prices(), loads: @matching.load_prices() }
  is_best = @is_covered_by(prices) and prices.are_earned_by(pairs, @reward) and is_one_to_one(pairs)
  if not is_best { panic("the solver's answer failed its check") }

  prove every rival: List<Pair> {
    if uses_each_once(rival) and every pair in rival { @includes(pair) } { not beats(rival, pairs) }
  } by {
    prices_rule_out(rival, pairs, prices, @reward)
  }

  @covering = prices
  pairs
}

// A price only falls when a search or a bid visits that truck or load, so a small revision is quick
// to check.
fn Solver.is_covered_by(self, prices: Prices) -> Bool {
  claim if result {
    every pair: Pair {
      if @includes(pair) { prices.cover(pair, @reward) }
    }
  }

  if prices.trucks.size != @covering.trucks.size or prices.loads.size != @covering.loads.size {
    return false
  }

  for truck, price in prices.trucks {
    if price < @covering.trucks[truck]
        and not covers(@matching.truck_offers(truck), price, prices.loads, @reward) {
      return false
    }
  }

  for load, price in prices.loads {
    if price < @covering.loads[load]
        and not covers(@matching.load_offers(load), price, prices.trucks, @reward) {
      return false
    }
  }

  prices.trucks.all(price => price >= 0) and prices.loads.all(price => price >= 0)
}

fn covers(offers: [Offer], price: Int, partner_prices: [Int], reward: Int) -> Bool {
  offers.all(offer => reward - offer.meters <= price + partner_prices[offer.partner])
}

fn Prices.are_earned_by(self, pairs: [Pair], reward: Int) -> Bool {
  pairs.size * reward - pairs.sum(pair => pair.meters) == @trucks.sum() + @loads.sum()
}

fn are_among(pairs: [Pair], candidates: [Pair]) -> Bool {
  claim if result {
    every pair in pairs { candidates.has(pair) }
  }

  pairs.all(pair => {
    at = candidates.partition_point(each => (each.truck, each.load) < (pair.truck, pair.load))
    candidates.get(at) == pair
  })
}

fn is_one_to_one(pairs: [Pair]) -> Bool {
  claim if result { uses_each_once(pairs) }

  var trucks = Set<Size>(), loads = Set<Size>()
  for at, pair in pairs {
    invariant every done in pairs[..at] { trucks.has(done.truck) and loads.has(done.load) }

    if not trucks.add(pair.truck) or not loads.add(pair.load) { return false }
  }

  true
}
