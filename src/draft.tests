import random
import ./freight { Id, Load, Trailer, Truck }
import ./roads { Answer, Route }
import ./samples { leg, load, road, start, truck }

fn first_legs(market: Market, answers: Answers) -> List<Leg> {
  var draft = Draft()
  draft.legs_to_confirm(Outlook { market, answers, now: start() })
}

test "only the chosen legs are asked about, shortest first" {
  market = Market(
    [truck("T1", 0.0), truck("T2", 5.0)],
    [load("L1", 1.0), load("L2", 5.5), load("L3", 3.0)],
  )

  expect first_legs(market, Map()) == [leg(5.0, 5.5), leg(0.0, 1.0)]
}

test "the next load is only asked about while it could be better" {
  market = Market([truck("T1", 0.0)], [load("L1", 1.0), load("L2", 2.0)])
  near = Map.of_pairs([(leg(0.0, 1.0), road(200, 3h))])
  expect first_legs(market, near).is_empty()

  setback: Answer = each(road(250, 3h), road(120, 12h), :no_road, :turned_down, :unanswered)
  expect first_legs(market, Map.of_pairs([(leg(0.0, 1.0), setback)])) == [leg(0.0, 2.0)]
}

test "two trucks from one yard to one dock need one lookup" {
  market = Market([truck("T1", 0.0), truck("T2", 0.0)], [load("L1", 1.0), load("L2", 1.0)])

  expect first_legs(market, Map()) == [leg(0.0, 1.0)]
}

test "nothing is asked about a load that doesn't fit, has closed or is too far at top speed" {
  hopeless = each(
    Load { ..load("L1", 1.0), weight: 45_001 },
    Load { ..load("L1", 1.0), trailer: Trailer("flatbed") },
    Load { ..load("L1", 0.0), closes_at: start() },
    load("L1", 16.0),
  )
  market = Market([truck("T1", 0.0)], [hopeless])
  expect first_legs(market, Map()).is_empty()
}

type Count = Int where 0 <= it <= 12

fn score(pairs: [Pair]) -> (Int, Int) { (pairs.size, pairs.sum(pair => pair.meters)) }

// Otherwise we'd pay for routes that the best plan has no use for.
test "in every round, the draft is as good as a solution from the start" (
  trucks: Count,
  loads: Count,
  seed: u32,
) {
  var rng = random.new(seed), fleet = List<Truck>(), board = List<Load>()
  places = each(3, 60)  // With few places, trucks share yards and loads share docks.
  (beats_guesses, clock_goes_back) = (each(false, true), each(false, true))
  has_bookings = each(false, true)
  for at in 0..trucks {
    booked_load = if has_bookings and rng.below(3) == 0 { Id("L{rng.below(12)}") } else { none }
    fleet.push(Truck { ..truck("T{at}", F64(rng.below(places)) / 10.0), booked_load })
  }

  for at in 0..loads {
    closes_at = start() + 1h * rng.below(12)
    board.push(Load { ..load("L{at}", F64(rng.below(places)) / 10.0), closes_at })
  }

  market = Market(fleet, board)
  var draft = Draft(), answers = Answers(), set_aside = Set<Place>(), now = start()
  loop {
    outlook = Outlook { market, answers, set_aside, now }
    best = assignment.solve(outlook.candidates(:buyable), trucks, loads)
    expect score(draft.choose(outlook)) == score(best)

    legs = draft.legs_to_confirm(outlook)
    if legs.is_empty() { break }
    for leg in legs {
      if rng.below(20) == 0 {
        set_aside.add(if rng.below(2) == 0 { leg.from } else { leg.to })
      }

      (meters, speed) = if beats_guesses and rng.below(3) == 0 {
        (rng.below(leg.guess().meters + 1), 25 + rng.below(200))
      } else {
        (leg.guess().meters + rng.below(200_000), 25)
      }

      answers[leg] = match rng.below(8) {
        0 => :no_road
        1 => :unanswered
        else => :road(Route { meters, drive: Duration.from_seconds(meters / speed) })
      }
    }

    now += 1m * (rng.below(20) - if clock_goes_back { 15 } else { 0 })
  }
}

test "a route that beats its guess counts for every pair on its leg" {
  // Only the two trucks in the yard can carry L2.
  market = Market(
    [
      Truck { ..truck("T1", 0.0), max_weight: 50_000 },
      Truck { ..truck("T2", 0.0), max_weight: 50_000 },
      truck("T3", 3.0),
      truck("T4", 3.5),
    ],
    [load("L1", 2.0), Load { ..load("L2", 2.0), weight: 50_000 }],
  )

  var draft = Draft()
  expect draft.legs_to_confirm(Outlook { market, answers: Map(), now: start() })
    == [leg(3.0, 2.0), leg(0.0, 2.0)]

  // The yard turns out to be nearer than T4 could be, so T4's route is of no use.
  answers = Map.of_pairs([(leg(3.0, 2.0), Answer.no_road), (leg(0.0, 2.0), road(50, 1h))])
  expect draft.legs_to_confirm(Outlook { market, answers, now: start() }).is_empty()
}
