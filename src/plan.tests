import ./freight { Id, Load, Truck }
import ./geo { Longitude }
import ./roads { Answer, Leg }
import ./samples { leg, load, road, start, truck }

fn one_truck(take loads: List<Load>) -> Market { Market([truck("T1", 0.0)], loads) }

test "a truck picks up when it arrives, or when pickup opens" {
  (opens_in, picks_up_in) = each((1h, 2h), (5h, 5h))
  market = one_truck([Load { ..load("L1", 1.0), opens_at: start() + opens_in }])
  plan = conclude(market, Map.of_pairs([(leg(0.0, 1.0), road(130, 2h))]), start())
  pair = Pair { truck: 0, load: 0, meters: 130_000 }
  expect plan.pairings
    == [Pairing { pair, arrives_at: start() + 2h, picks_up_at: start() + picks_up_in }]
  expect plan.is_best() and plan.uncovered.is_empty()
}

test "a truck that came free hours ago leaves now, and one that's busy leaves when it's free" {
  (planned_in, arrives_in) = each((-3h, 2h), (0h, 2h), (3h, 5h))
  answers = Map.of_pairs([(leg(0.0, 1.0), road(130, 2h))])
  plan = conclude(one_truck([load("L1", 1.0)]), answers, start() + planned_in)
  expect plan.pairings.map(pairing => pairing.arrives_at) == [start() + arrives_in]
}

test "a guess is never recommended" {
  var answers = Answers()
  if each(false, true) { answers[leg(0.0, 1.0)] = each(:turned_down, :unanswered) }
  plan = conclude(one_truck([load("L1", 1.0)]), answers, start())
  expect plan.pairings.is_empty() and plan.doubts == [:could_cover(1)]
  expect plan.uncovered == [Uncovered { load: 0, reason: :unconfirmed }]
}

test "a plan is the best until an untested pairing could be shorter" {
  market = one_truck([load("L1", 1.0), load("L2", 2.0)])
  extra = each(0, 1)
  route = roads.Route { meters: leg(0.0, 2.0).guess().meters + extra, drive: 3h }
  plan = conclude(market, Map.of_pairs([(leg(0.0, 1.0), Answer.road(route))]), start())
  expect plan.pairings.size == 1
  expect plan.doubts == if extra == 0 { List<Doubt>() } else { [:could_save(1)] }
}

test "a route that beats its guess is used, but the plan isn't called the best" {
  market = one_truck([load("L1", 1.0), load("L2", 2.0)])
  plan = conclude(market, Map.of_pairs([(leg(0.0, 1.0), road(50, 1h))]), start())
  expect plan.pairings.size == 1 and plan.doubts == [:guess_was_beaten]
}

test "one route that beats its guess is enough, among others and outside the plan" {
  market = one_truck([load("L1", 1.0), load("L2", 2.0), load("L3", 3.0)])
  var bought: List<(Leg, Answer)> = [(leg(0.0, 1.0), road(130, 2h)), (leg(0.0, 3.0), :no_road)]
  bought.insert(each(0..=2), (leg(0.0, 2.0), each(road(200, 4h), road(250, 1h))))
  plan = conclude(market, Map.of_pairs(bought), start())
  expect plan.pairs().map(pair => pair.load) == [0] and plan.doubts == [:guess_was_beaten]
}

test "a route that was in time when it was bought may be too late now" {
  answers = Map.of_pairs([(leg(0.0, 1.0), road(130, 2h))])
  expect conclude(one_truck([load("L1", 1.0)]), answers, start() + 10h).pairings.is_empty()
}

test "each uncovered load has its reason" {
  market = one_truck([
    load("covered", 1.0),
    Load { ..load("closed", 0.0), closes_at: start() },
    Load { ..load("heavy", 0.0), weight: 50_000 },
    load("far", 20.0),
    load("island", 0.5),
    load("second best", 2.0),
  ])
  answers = Map.of_pairs([(leg(0.0, 1.0), road(130, 2h)), (leg(0.0, 0.5), Answer.no_road)])
  plan = conclude(market, answers, start())
  expect plan.uncovered.map(it => it.load) == [1, 2, 3, 4, 5]
  expect plan.uncovered.map(it => it.reason)
    == [:closed, :no_truck_fits, :out_of_reach, :out_of_reach, :trucks_taken]
  expect plan.is_best()
}

test "a posting that couldn't be read might have improved the plan" {
  market = Market([truck("T1", 0.0)], [], unread_postings: 2)
  expect conclude(market, Map(), start()).doubts == [:unread_postings(2)]
}

expect conclude(Market([], []), Map(), start()).is_best()

fn booked(id: Str, lon: Longitude, load: Str) -> Truck {
  Truck { ..truck(id, lon), booked_load: Id(load) }
}

test "a truck that's booked elsewhere has another load, if it might get there" {
  market = Market(
    [booked("T1", 0.0, each("gone", "far"))],
    [
      load("near", 1.0),
      Load { ..load("heavy", 0.0), weight: 50_000 },
      load("far", 20.0),
      load("island", 0.5),
    ],
  )
  answers = Map.of_pairs([(leg(0.0, 1.0), road(130, 2h)), (leg(0.0, 0.5), Answer.no_road)])
  plan = conclude(market, answers, start())
  expect plan.uncovered.map(it => it.reason)
    == [:trucks_taken, :no_truck_fits, :out_of_reach, :out_of_reach]
  expect plan.pairings.is_empty() and plan.is_best()
}

test "a booked load isn't given to another truck, whatever comes of its own route" {
  market = Market([booked("T1", 0.0, "L1"), truck("T2", 2.0)], [load("L1", 1.0)])
  (answer, reason): (Answer?, Reason) = each(
    (each(Answer.no_road, road(130, 12h)), :booked),
    (each(none, Answer.turned_down, Answer.unanswered), :unconfirmed),
  )
  var answers = Map.of_pairs([(leg(2.0, 1.0), road(130, 2h))])
  if answer is some(known) { answers[leg(0.0, 1.0)] = known }
  plan = conclude(market, answers, start())
  expect plan.pairings.is_empty() and plan.uncovered == [Uncovered { load: 0, reason }]
  expect plan.doubts == if reason is :booked { List<Doubt>() } else { [:could_cover(1)] }
}
