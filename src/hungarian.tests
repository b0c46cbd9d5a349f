import random
import ./geo { max_meters }

type Count = Int where 0 <= it <= 8

fn score(pairs: [Pair]) -> (Int, Int) { (pairs.size, pairs.sum(pair => pair.meters)) }

// Markets this small never call for an auction by themselves.
test "after an auction, the prices cover every candidate and lead to the best pairs" (
  trucks: Count,
  loads: Count,
  seed: u32,
) {
  var rng = random.new(seed), candidates = List<Pair>()
  (longest, percent) = (each(2, 100, max_meters), each(35, 90))
  for truck in 0..trucks {
    for load in 0..loads {
      if rng.below(100) >= percent { continue }
      candidates.push(Pair { truck, load, meters: rng.below(longest + 1) })
    }
  }

  reward = reward_for(trucks, loads)
  var matching = Matching(candidates, trucks, loads)
  if each(false, true) {
    matching.trucks.prices.fill(reward)
    matching.loads.prices.fill(0)
  }

  hold_auction(edit matching.trucks, edit matching.loads)
  (truck_prices, load_prices) = (matching.truck_prices(), matching.load_prices())
  expect candidates.all(p => reward - p.meters <= truck_prices[p.truck] + load_prices[p.load])

  matching.settle()
  expect score(matching.pairs()) == score(assignment.solve(candidates, trucks, loads))
}

// These call for one, unless the trucks are all alike. `solve` panics unless its answer passes the
// check that it's the best.
test "trucks that all want the same loads get the nearest ones" {
  (trucks, loads, spread) = each((700, 900, 0), (700, 700, 1), (900, 700, 1000))
  var rng = random.new(1), candidates = List<Pair>()
  for truck in 0..trucks {
    for load in 0..loads {
      candidates.push(Pair { truck, load, meters: 1000 * load + rng.below(spread + 1) })
    }
  }

  pairs = assignment.solve(candidates, trucks, loads)
  expect pairs.size == 700 and pairs.all(pair => pair.load < 700)
}

test "a shortlist is used until its member's offers change" {
  candidates = [
    Pair { truck: 0, load: 0, meters: 10 },
    Pair { truck: 0, load: 1, meters: 20 },
    Pair { truck: 0, load: 2, meters: 900 },
    Pair { truck: 1, load: 0, meters: 15 },
  ]
  var matching = Matching(candidates, 2, 3)
  expect matching.trucks.shortcuts.shortlists[0].offers.map(offer => offer.meters) == [10, 20]

  (load, meters, best): (Size, Meters?, Int) = each((1, none, 900), (1, 950, 900), (2, 5, 5))
  matching.revise(0, load, meters)
  matching.settle()
  expect matching.pairs() == [Pair { truck: 0, load: 2, meters: best }, candidates[3]]
}

test "trucks share a fingerprint just while their offers are the same" (seed: u32) {
  var rng = random.new(seed), matching = Matching([], 3, 2)
  for _ in 0..30 {
    meters: Meters? = if rng.below(3) == 0 { none } else { rng.below(2) }
    matching.revise(rng.below(3), rng.below(2), meters)
    (offers, fingerprints) = (matching.trucks.offers, matching.trucks.shortcuts.fingerprints)
    expect (offers[0] == offers[1]) == (fingerprints[0] == fingerprints[1])
  }
}
