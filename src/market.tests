import ./draft { Draft }
import ./freight { Trailer }
import ./samples { leg, load, road, start, truck }

fn legs_to_confirm(market: Market, answers: Answers) -> List<Leg> {
  var draft = Draft()
  draft.legs_to_confirm(market, answers, Set(), start())
}

test "only the chosen legs are asked about, shortest first" {
  market = Market(
    [truck("T1", 0.0), truck("T2", 5.0)],
    [load("L1", 1.0), load("L2", 5.5), load("L3", 3.0)],
  )

  expect legs_to_confirm(market, Map()) == [leg(5.0, 5.5), leg(0.0, 1.0)]
}

test "the next load is only asked about while it could be better" {
  market = Market([truck("T1", 0.0)], [load("L1", 1.0), load("L2", 2.0)])
  near = Map.of_pairs([(leg(0.0, 1.0), road(200, 3h))])
  expect legs_to_confirm(market, near).is_empty()

  setback: Answer = each(road(250, 3h), road(120, 12h), :no_road, :turned_down, :unanswered)
  expect legs_to_confirm(market, Map.of_pairs([(leg(0.0, 1.0), setback)])) == [leg(0.0, 2.0)]
}

test "two trucks from one yard to one dock need one lookup" {
  market = Market([truck("T1", 0.0), truck("T2", 0.0)], [load("L1", 1.0), load("L2", 1.0)])

  expect legs_to_confirm(market, Map()) == [leg(0.0, 1.0)]
}

test "nothing is asked about a load that doesn't fit, has closed or is too far at top speed" {
  hopeless = each(
    Load { ..load("L1", 1.0), weight: 45_001 },
    Load { ..load("L1", 1.0), trailer: Trailer("flatbed") },
    Load { ..load("L1", 0.0), closes_at: start() },
    load("L1", 16.0),
  )
  market = Market([truck("T1", 0.0)], [hopeless])
  expect legs_to_confirm(market, Map()).is_empty()
}
