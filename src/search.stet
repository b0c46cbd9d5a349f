// Solves, buys the chosen routes, and solves again.
import ./assignment { Pair, beats, uses_each_once }
import ./draft { Draft }
import ./lookup
import ./market { Market }
import ./metering { are_all_bought, are_all_kept, are_all_saved, billed, was_answered }
import ./outlook { Outlook }
import ./plan { Plan }
import ./promises { are_wanted_for, guesses_held, is_best_so_far, is_open, none_given_up }
import ./router { Router }

// Ends when every chosen pairing is confirmed, or when the router has to stop. Each round settles
// at least one leg, so one of those comes.
pub fn find_plan(market: Market, edit router: Router) -> Plan {
  // So all that `conclude` promises holds of this plan, for every route that was bought.
  claim result == plan.conclude(market, router.answers, result.made_at)
  claim are_all_bought(router.answers, old router.answers)

  // If nothing goes wrong, the search doesn't end until it has the best plan.
  claim if router.stop is none
      and none_given_up(router.answers)
      and router.misses.set_aside.is_empty()
      and guesses_held(router.answers)
      and market.unread_postings == 0 {
    result.is_best()
  }

  // Legs that are given up or set aside don't keep it from making the best of all the others.
  claim if router.stop is none {
    every rival: List<Pair> {
      if uses_each_once(rival) and every pair in rival {
        is_open(market, router.answers, router.misses.set_aside, result.made_at, pair)
      } {
        not beats(rival, result.pairs())
      }
    }
  }

  claim router.budget.used == old router.budget.used + billed()
  claim router.budget.limit == old router.budget.limit

  // Each route that's asked for was chosen by the latest solution, and we don't have it yet.
  claim never uses lookup.look_up except [lookup.look_up_all]
  claim before lookup.look_up_all(_, legs) {
    last Draft.legs_to_confirm returned chosen and every leg in legs { chosen.has(leg) }
  }

  claim before lookup.look_up_all(_, legs) {
    legs.all_distinct(leg => leg) and every leg in legs { not was_answered(leg) }
  }

  // We never pay for a leg that has a kept answer.
  claim before lookup.look_up_all(_, legs) {
    every leg in legs { not (old router.answers).has(leg) }
  }

  // If there's a routes file, all that was bought is in it before any more lookups are sent, and in
  // the end too unless saving failed.
  claim router.has_saved_since(old router)
  claim before Router.try_once(buyer, _) {
    if (old router).has_file() { are_all_saved(buyer.answers, old router.answers) }
  }

  // That solution is the best on all that's known as its round begins.
  claim before Router.buy(buyer, legs) {
    last Draft.legs_to_confirm(_, known) returned chosen
      and legs == chosen
      and any pairs: List<Pair> {
        is_best_so_far(market, buyer.answers, buyer.misses.set_aside, known.now, pairs)
          and are_wanted_for(market, buyer.answers, known.now, legs, pairs)
      }
  }

  // Once a place is set aside, no lookup begins that's to or from it.
  claim never uses lookup.look_up except [Router.try_once]
  claim before Router.try_once(buyer, legs) {
    every leg in legs {
      not buyer.misses.set_aside.has(leg.from) and not buyer.misses.set_aside.has(leg.to)
    }
  }

  var solution = Draft()
  loop {
    invariant are_all_kept(router.answers), are_all_bought(router.answers, old router.answers)
    invariant every leg, _ in old router.answers { router.answers.has(leg) }
    invariant router.has_saved_since(old router)
    invariant solution.is_hopeful(market, router.answers, router.misses.set_aside)

    // Lookups take time, and a truck that could have made it when we began may not now.
    now = Clock.now()
    legs = if router.stop is none {
      solution.legs_to_confirm(Outlook {
        market,
        answers: router.answers,
        set_aside: router.misses.set_aside,
        now,
      })
    } else {
      []
    }

    if legs.is_empty() { return plan.conclude(market, router.answers, now) }

    router.buy(legs)
  }
}
