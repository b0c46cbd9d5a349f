// The terms in which claims about lookups are made. They're about the requests themselves, and not
// about what the router notes of them.
import web
import ./router

// Only a request that's known not to have left is free.
pub spec fn may_be_billed(result: web.SendResult?) -> Bool {
  result is not some(:not_sent(_) | :invalid(_))
}

// How many of the requests so far may be on the bill.
pub spec fn billed() -> Int {
  router.look_up.calls.count(call => may_be_billed(call.result))
}
