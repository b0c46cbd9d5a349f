import random

fn pair(truck: Size, load: Size, meters: Meters) -> Pair { Pair { truck, load, meters } }

test "a truck gives up its nearest load if that's shorter in all" {
  candidates = [pair(0, 0, 10), pair(0, 1, 20), pair(1, 0, 15), pair(1, 1, 100)]
  expect solve(candidates, 2, 2) == [pair(0, 1, 20), pair(1, 0, 15)]
}

test "one more load is worth any distance" {
  candidates = [pair(0, 0, 0), pair(0, 1, max_meters), pair(1, 0, max_meters)]
  expect solve(candidates, 2, 2) == [pair(0, 1, max_meters), pair(1, 0, max_meters)]
}

test "a nearer truck leaves an earlier one idle" {
  expect solve([pair(0, 0, 9), pair(1, 0, 5), pair(2, 0, 7)], 3, 1) == [pair(1, 0, 5)]
}

expect solve([], each(0, 2), each(0, 2)).is_empty()

// Tries every assignment, and returns the best one's number of pairs and its meters.
fn best_by_trying_all(candidates: [Pair]) -> (Int, Int) {
  first = candidates.first() else return (0, 0)
  others = candidates[1..]
  without = best_by_trying_all(others)
  rest = best_by_trying_all(others.filter(p => p.truck != first.truck and p.load != first.load))
  including = (rest.0 + 1, rest.1 + first.meters)
  if (-including.0, including.1) < (-without.0, without.1) { including } else { without }
}

type Side = Int where 0 <= it <= 6

test "it matches a search of every assignment" (trucks: Side, loads: Side, seed: u32) {
  var rng = random.new(seed), candidates = List<Pair>()
  longest = each(2, 100, max_meters)  // A small range makes ties.
  percent = each(35, 90)
  for truck in 0..trucks {
    for load in 0..loads {
      if rng.below(100) < percent { candidates.push(pair(truck, load, rng.below(longest + 1))) }
    }
  }

  chosen = solve(candidates, trucks, loads)
  expect (chosen.size, chosen.sum(p => p.meters)) == best_by_trying_all(candidates)
  expect chosen.all(p => candidates.has(p))
  expect Set.of(chosen.map(p => p.truck)).size == chosen.size
  expect Set.of(chosen.map(p => p.load)).size == chosen.size
}

test "an answer that's revised is as good as a new one" (trucks: Side, loads: Side, seed: u32) {
  var rng = random.new(seed), candidates = List<Pair>()
  longest = each(2, 100, max_meters)
  for truck in 0..trucks {
    for load in 0..loads {
      if rng.below(100) < 80 { candidates.push(pair(truck, load, rng.below(longest + 1))) }
    }
  }

  // Any candidate may get longer or shorter, or be withdrawn, until there are none. Some revisions
  // wait to be settled with the next.
  waiting_percent = each(0, 70)
  var solver = Solver(candidates.filter(p => p.load % 2 == 0), trucks, loads)
  for late in candidates.filter(p => p.load % 2 == 1) {
    solver.revise(late.truck, late.load, late.meters)
  }

  while not candidates.is_empty() {
    at = rng.below(candidates.size)
    Pair { truck, load, .. } = candidates[at]
    if rng.below(3) == 0 {
      _ = candidates.remove(at)
      solver.revise(truck, load, none)
    } else {
      candidates[at].meters = rng.below(longest + 1)
      solver.revise(truck, load, candidates[at].meters)
    }

    if not candidates.is_empty() and rng.below(100) < waiting_percent { continue }
    solver.settle()
    (revised, fresh) = (solver.best_pairs(), solve(candidates, trucks, loads))
    expect revised.size == fresh.size and revised.sum(p => p.meters) == fresh.sum(p => p.meters)
    expect revised.all(p => candidates.has(p))
    expect Set.of(revised.map(p => p.load)).size == revised.size
  }
}

test "the check refuses a wrong answer" {
  candidates = [pair(0, 0, 9), pair(1, 0, 5)]
  solver = Solver { ..Solver(candidates, 2, 1), reward: 100 }
  prices = Prices { trucks: [0, 0], loads: [95] }
  expect solver.is_covered_by(prices) and prices.are_earned_by([pair(1, 0, 5)], 100)

  expect not prices.are_earned_by([pair(0, 0, 9)], 100) and not prices.are_earned_by([], 100)
  expect not solver.is_covered_by(Prices { trucks: [0, 0], loads: [91] })
  expect not solver.is_covered_by(Prices { trucks: [-4, 0], loads: [95] })
  expect not is_one_to_one(candidates) and not is_one_to_one([pair(0, 0, 1), pair(0, 1, 1)])
  expect not are_among([each(pair(1, 0, 4), pair(0, 1, 5), pair(2, 0, 5))], candidates)
}

test "prices that passed once don't pass after one falls, or after a candidate gets shorter" {
  var solver = Solver([pair(0, 0, 9), pair(0, 1, 12), pair(1, 0, 5)], 2, 2)
  _ = solver.best_pairs()
  passed = copy solver.covering
  var lower = copy passed
  expect solver.is_covered_by(lower)

  if each(false, true) { lower.trucks[each(0, 1)] -= 1 } else { lower.loads[each(0, 1)] -= 1 }
  expect not solver.is_covered_by(lower)

  solver.revise(1, each(0, 1), 0)
  expect not solver.is_covered_by(passed)
}
