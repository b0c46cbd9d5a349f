// The terms in which a plan's claims are made. They spell out the rules afresh, and don't call the
// code that applies them, so that one slip can't change both.
import ./assignment { Pair }
import ./market { Market }
import ./plan { Pairing }
import ./routes { Answers, Leg }

pub spec fn suits(market: Market, pair: Pair) -> Bool {
  pair.truck < market.trucks.size
    and pair.load < market.loads.size
    and market.trucks[pair.truck].trailer == market.loads[pair.load].trailer
    and market.trucks[pair.truck].max_weight >= market.loads[pair.load].weight
}

// The pair has its bought route's meters, and on that route it arrives before pickup closes.
pub spec fn is_confirmed(market: Market, answers: Answers, now: Moment, pair: Pair) -> Bool {
  if not suits(market, pair) { return false }
  truck = market.trucks[pair.truck]
  load = market.loads[pair.load]
  answers.get(Leg { from: truck.place, to: load.place }) is some(:road(route))
    and pair.meters == route.meters
    and truck.free_at + route.drive < load.closes_at
    and now + route.drive < load.closes_at
}

// The truck leaves as soon as it can, drives its bought route, and picks up as soon as it may.
pub spec fn is_timed_right(
  market: Market,
  answers: Answers,
  now: Moment,
  pairing: Pairing,
) -> Bool {
  if not suits(market, pairing.pair) { return false }
  truck = market.trucks[pairing.pair.truck]
  load = market.loads[pairing.pair.load]
  answers.get(Leg { from: truck.place, to: load.place }) is some(:road(route))
    and pairing.arrives_at == max(truck.free_at + route.drive, now + route.drive)
    and pairing.picks_up_at == max(pairing.arrives_at, load.opens_at)
}

// All that's taken for granted of a route is that it's no shorter than the straight line less
// 400 m, and averages no more than 40 m/s over that length. These figures are from NOTES.md.
pub spec fn least_meters(leg: Leg) -> Int {
  (x, y, z) = (leg.to.x - leg.from.x, leg.to.y - leg.from.y, leg.to.z - leg.from.z)
  max((x * x + y * y + z * z).isqrt() - 400, 0)
}

pub spec fn least_drive(leg: Leg) -> Duration { Duration.from_seconds(least_meters(leg) / 40) }

// The pair has no route yet, and could turn out to be this long and in time.
pub spec fn is_untested(market: Market, answers: Answers, now: Moment, pair: Pair) -> Bool {
  if not suits(market, pair) { return false }
  truck = market.trucks[pair.truck]
  load = market.loads[pair.load]
  leg = Leg { from: truck.place, to: load.place }
  answers.get(leg) is none | some(:unanswered)
    and pair.meters >= least_meters(leg)
    and truck.free_at + least_drive(leg) < load.closes_at
    and now + least_drive(leg) < load.closes_at
}

pub spec fn is_possible(market: Market, answers: Answers, now: Moment, pair: Pair) -> Bool {
  is_confirmed(market, answers, now, pair) or is_untested(market, answers, now, pair)
}
