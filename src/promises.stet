// The terms in which a plan's claims are made. They spell out the rules afresh, and don't call the
// code that applies them, so that one slip can't change both.
import ./assignment { Pair }
import ./market { Market }
import ./routes { Answers, Leg }

pub spec fn suits(market: Market, pair: Pair) -> Bool {
  pair.truck < market.trucks.size
    and pair.load < market.loads.size
    and market.trucks[pair.truck].trailer == market.loads[pair.load].trailer
    and market.trucks[pair.truck].max_weight >= market.loads[pair.load].weight
}

// The pair has its bought route's meters, and on that route it arrives before pickup closes.
pub spec fn is_confirmed(market: Market, answers: Answers, now: Moment, pair: Pair) -> Bool {
  if not suits(market, pair) { return false }
  truck = market.trucks[pair.truck]
  load = market.loads[pair.load]
  answers.get(Leg { from: truck.place, to: load.place }) is some(:road(route))
    and pair.meters == route.meters
    and truck.free_at + route.drive < load.closes_at
    and now + route.drive < load.closes_at
}

// The pair has no route yet, and could turn out to be this long and in time. All that's taken for
// granted is that no route is shorter or quicker than its guess.
pub spec fn is_untested(market: Market, answers: Answers, now: Moment, pair: Pair) -> Bool {
  if not suits(market, pair) { return false }
  truck = market.trucks[pair.truck]
  load = market.loads[pair.load]
  leg = Leg { from: truck.place, to: load.place }
  answers.get(leg) is none | some(:unanswered)
    and pair.meters >= leg.guess().meters
    and truck.free_at + leg.guess().drive < load.closes_at
    and now + leg.guess().drive < load.closes_at
}

pub spec fn is_possible(market: Market, answers: Answers, now: Moment, pair: Pair) -> Bool {
  is_confirmed(market, answers, now, pair) or is_untested(market, answers, now, pair)
}
