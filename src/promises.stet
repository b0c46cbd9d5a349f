// The terms in which a plan's claims are made. They spell out the rules afresh, and don't call the
// code that applies them, so that one slip can't change both.
import ./assignment { Pair, beats, uses_each_once }
import ./geo { Place }
import ./market { Market }
import ./plan { Doubt, Pairing }
import ./roads { Answers, Leg }

pub spec fn suits(market: Market, pair: Pair) -> Bool {
  pair.truck < market.trucks.size
    and pair.load < market.loads.size
    and market.trucks[pair.truck].trailer == market.loads[pair.load].trailer
    and market.trucks[pair.truck].max_weight >= market.loads[pair.load].weight
}

// The pair suits, and either it's a booking or neither its truck nor its load has one.
pub spec fn is_allowed(market: Market, pair: Pair) -> Bool {
  if not suits(market, pair) { return false }
  id = market.loads[pair.load].id
  if market.trucks[pair.truck].booked_load is some(booked) {
    booked == id
  } else {
    every truck in market.trucks { truck.booked_load != id }
  }
}

// The pair has its bought route's meters, and on that route it arrives before pickup closes.
pub spec fn is_confirmed(market: Market, answers: Answers, now: Moment, pair: Pair) -> Bool {
  if not is_allowed(market, pair) { return false }
  truck = market.trucks[pair.truck]
  load = market.loads[pair.load]
  answers.get(Leg { from: truck.place, to: load.place }) is some(:road(route))
    and pair.meters == route.meters
    and truck.free_at + route.drive < load.closes_at
    and now + route.drive < load.closes_at
}

// The truck leaves as soon as it can, drives its bought route, and picks up as soon as it may.
pub spec fn is_timed_right(
  market: Market,
  answers: Answers,
  now: Moment,
  pairing: Pairing,
) -> Bool {
  if not suits(market, pairing.pair) { return false }
  truck = market.trucks[pairing.pair.truck]
  load = market.loads[pairing.pair.load]
  answers.get(Leg { from: truck.place, to: load.place }) is some(:road(route))
    and pairing.arrives_at == max(truck.free_at + route.drive, now + route.drive)
    and pairing.picks_up_at == max(pairing.arrives_at, load.opens_at)
}

// All that's taken for granted of a route is that it's no shorter than the straight line less
// 400 m, and averages no more than 40 m/s over that length. These figures are from README.md.
pub spec fn least_meters(leg: Leg) -> Int {
  (x, y, z) = (leg.to.x - leg.from.x, leg.to.y - leg.from.y, leg.to.z - leg.from.z)
  max((x * x + y * y + z * z).isqrt() - 400, 0)
}

pub spec fn least_drive(leg: Leg) -> Duration { Duration.from_seconds(least_meters(leg) / 40) }

// No route that was bought shows that to be wrong.
pub spec fn guesses_held(answers: Answers) -> Bool {
  every leg, answer in answers {
    if answer is :road(route) {
      route.meters >= least_meters(leg) and route.drive >= least_drive(leg)
    }
  }
}

pub spec fn none_given_up(answers: Answers) -> Bool {
  every _, answer in answers { answer is not :turned_down | :unanswered }
}

// The pair has no route yet, and could turn out to be this long and in time.
pub spec fn is_untested(market: Market, answers: Answers, now: Moment, pair: Pair) -> Bool {
  if not is_allowed(market, pair) { return false }
  truck = market.trucks[pair.truck]
  load = market.loads[pair.load]
  leg = Leg { from: truck.place, to: load.place }
  answers.get(leg) is none | some(:turned_down | :unanswered)
    and pair.meters >= least_meters(leg)
    and truck.free_at + least_drive(leg) < load.closes_at
    and now + least_drive(leg) < load.closes_at
}

pub spec fn is_possible(market: Market, answers: Answers, now: Moment, pair: Pair) -> Bool {
  is_confirmed(market, answers, now, pair) or is_untested(market, answers, now, pair)
}

// The search may choose the pair, since its route is confirmed or can still be bought.
pub spec fn is_open(
  market: Market,
  answers: Answers,
  set_aside: Set<Place>,
  now: Moment,
  pair: Pair,
) -> Bool {
  if not is_allowed(market, pair) { return false }
  (from, to) = (market.trucks[pair.truck].place, market.loads[pair.load].place)
  can_be_bought =
    not answers.has(Leg { from, to }) and not set_aside.has(from) and not set_aside.has(to)
  is_confirmed(market, answers, now, pair)
    or (is_untested(market, answers, now, pair) and can_be_bought)
}

// These pairs are a plan that the search may choose, and no other such plan beats it.
pub spec fn is_best_so_far(
  market: Market,
  answers: Answers,
  set_aside: Set<Place>,
  now: Moment,
  pairs: [Pair],
) -> Bool {
  uses_each_once(pairs)
    and every pair in pairs { is_open(market, answers, set_aside, now, pair) }
    and every rival: List<Pair> {
      if uses_each_once(rival)
          and every pair in rival { is_open(market, answers, set_aside, now, pair) } {
        not beats(rival, pairs)
      }
    }
}

// Each leg is for one of the pairs, and that pair is untested.
pub spec fn are_wanted_for(
  market: Market,
  answers: Answers,
  now: Moment,
  legs: [Leg],
  pairs: [Pair],
) -> Bool {
  every leg in legs {
    any pair in pairs {
      is_untested(market, answers, now, pair)
        and leg.from == market.trucks[pair.truck].place
        and leg.to == market.loads[pair.load].place
    }
  }
}

// These pairs could be a plan, if the untested routes turned out that way.
pub spec fn could_be_plan(market: Market, answers: Answers, now: Moment, pairs: [Pair]) -> Bool {
  uses_each_once(pairs) and every pair in pairs { is_possible(market, answers, now, pair) }
}

// The rival gains no more over these pairs than the doubt says that it could.
pub spec fn is_within(doubt: Doubt, rival: [Pair], pairs: [Pair]) -> Bool {
  saving = pairs.sum(pair => pair.meters) - rival.sum(pair => pair.meters)
  match doubt {
    :could_cover(loads) => rival.size <= pairs.size + loads
    :could_save(meters) =>
      rival.size < pairs.size or (rival.size == pairs.size and saving <= meters)
    :guess_was_beaten | :unread_postings(_) => true
  }
}
