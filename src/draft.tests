import random
import ./freight { Load }
import ./routes { Route }
import ./samples { load, start, truck }

type Count = Int where 0 <= it <= 12

fn score(pairs: [Pair]) -> (Int, Int) { (pairs.size, pairs.sum(pair => pair.meters)) }

// Otherwise we'd pay for routes that the best plan has no use for.
test "in every round, the draft is as good as a solution from the start" (
  trucks: Count,
  loads: Count,
  seed: u32,
) {
  var rng = random.new(seed), market = Market { trucks: [], loads: [] }
  places = each(3, 60)  // With few places, trucks share yards and loads share docks.
  for at in 0..trucks {
    market.trucks.push(truck("T{at}", F64(rng.below(places)) / 10.0))
  }

  for at in 0..loads {
    closes_at = start() + 1h * rng.below(12)
    market.loads.push(Load { ..load("L{at}", F64(rng.below(places)) / 10.0), closes_at })
  }

  var draft = Draft(), answers = Answers(), set_aside = Set<Place>(), now = start()
  loop {
    best = market.assign(market.open_candidates(answers, set_aside, now))
    expect score(draft.choose(market, answers, set_aside, now)) == score(best)

    legs = draft.legs_to_confirm(market, answers, set_aside, now)
    if legs.is_empty() { break }
    for leg in legs {
      if rng.below(20) == 0 {
        set_aside.add(if rng.below(2) == 0 { leg.from } else { leg.to })
      }

      meters = leg.guess().meters + rng.below(200_000)
      answers[leg] = match rng.below(8) {
        0 => :no_road
        1 => :unanswered
        else => :road(Route { meters, drive: Duration.from_seconds(meters / 25) })
      }
    }

    now += 1m * rng.below(20)
  }
}
