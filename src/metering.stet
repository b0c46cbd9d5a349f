// The terms in which claims about lookups are made. They're about the requests themselves, and not
// about what the router notes of them.
import web
import ./lookup
import ./roads { Answer, Answers, Leg }
import ./routes_file/file { RoutesFile }

// Only a request that's known not to have left is free.
pub spec fn may_be_billed(result: web.SendResult?) -> Bool {
  result is not some(:not_sent(_) | :invalid(_))
}

// How many of the requests so far may be on the bill.
pub spec fn billed() -> Int {
  lookup.look_up.calls.count(call => may_be_billed(call.result))
}

// The server gave its verdict on the leg, so asking again would only cost money.
pub spec fn is_final(result: web.SendResult) -> Bool {
  result is :response(response) and response.status is not 401..=403 | 408 | 429 | 500..=599
}

pub spec fn was_answered(leg: Leg) -> Bool {
  any lookup.look_up(_, asked) returned result { asked == leg and is_final(result) }
}

// Each leg that the server has answered so far is among these.
pub spec fn are_all_kept(answers: Answers) -> Bool {
  every lookup.look_up(_, leg) returned result {
    if is_final(result) { answers.has(leg) }
  }
}

// The server said this of that very leg.
pub spec fn was_given(leg: Leg, answer: Answer) -> Bool {
  any lookup.look_up(_, asked) returned result { asked == leg and lookup.says(result, answer) }
}

// No route or lack of one has been added to `before` unless the server gave it.
pub spec fn are_all_bought(answers: Answers, before: Answers) -> Bool {
  every leg, answer in answers {
    answer is :turned_down | :unanswered or before.get(leg) == answer or was_given(leg, answer)
  }
}

// Every other leg has the answer that it had before, or still has none.
pub spec fn differ_only_on(legs: [Leg], answers: Answers, before: Answers) -> Bool {
  every leg: Leg { legs.has(leg) or answers.get(leg) == before.get(leg) }
}

// A row with this answer for this leg was written and synced.
pub spec fn was_saved(leg: Leg, answer: Answer) -> Bool {
  any RoutesFile.add(_, bought) returned _ {
    any row in bought { row.leg == leg and row.answer() == answer }
  }
}

// No route or lack of one has been added to `before` without being saved.
pub spec fn are_all_saved(answers: Answers, before: Answers) -> Bool {
  every leg, answer in answers {
    answer is :turned_down | :unanswered or before.get(leg) == answer or was_saved(leg, answer)
  }
}
