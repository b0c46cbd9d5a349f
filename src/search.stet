// Solves, buys the chosen routes, and solves again.
import ./market { Market }
import ./plan { Plan }
import ./router { Router }
import ./routes { Answers }

// Ends when every chosen pairing is confirmed, or when the router has to stop. Each round settles
// at least one leg, so one of those comes.
pub fn find_plan(market: Market, edit router: Router) -> Plan {
  var answers = Answers()
  loop {
    // Lookups take time, and a truck that could have made it when we began may not now.
    now = Clock.now()
    legs = if router.stop is none { market.legs_to_confirm(answers, now) } else { [] }
    if legs.is_empty() { return plan.conclude(market, answers, now) }
    router.buy(legs, edit answers)
  }
}
