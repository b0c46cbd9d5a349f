// Solves, buys the chosen routes, and solves again.
import ./market { Market }
import ./metering { billed }
import ./plan { Plan }
import ./router { Router }

// Ends when every chosen pairing is confirmed, or when the router has to stop. Each round settles
// at least one leg, so one of those comes.
pub fn find_plan(market: Market, edit router: Router) -> Plan {
  // So all that `conclude` promises holds of this plan, for every route that was bought.
  claim result == plan.conclude(market, router.answers, result.made_at)

  claim router.lookups == old router.lookups + billed()
  claim router.max_lookups == old router.max_lookups

  loop {
    // Lookups take time, and a truck that could have made it when we began may not now.
    now = Clock.now()
    legs = if router.stop is none { market.legs_to_confirm(router.answers, now) } else { [] }
    if legs.is_empty() { return plan.conclude(market, router.answers, now) }
    router.buy(legs)
  }
}
