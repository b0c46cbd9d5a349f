import random
import ./samples { leg, road }

const found = `{"status":"ok","meters":129999.2,"seconds":7199.1}`

data Purchase { router: Router, answers: List<Answer>, urls: List<Text>, took: Duration }

fn waiting_reply(seconds: Int) -> web.SendResult {
  web.reply(429, headers: [("retry-after", "{seconds}")])
}

// Tries to buy this many legs from a server that gives these replies.
fn purchase(legs: Int, take replies: List<web.SendResult>, max_lookups: Size? = none) -> Purchase {
  var http = web.FakeHttp { replies }
  var router = Router(web.site("https://router.example"), none, max_lookups)
  began = Clock.monotonic()
  with Http = edit http { router.buy(List.filled_by(legs, at => leg(-1.0, F64(at)))) }

  urls = http.sent.map(sent => "{sent.url}")
  Purchase { router, answers: router.answers.values(), urls, took: Clock.monotonic() - began }
}

test "a route is rounded up, and no route is an answer too" {
  bought = purchase(2, [web.reply(200, found), web.reply(200, `{"status":"no_route"}`)])
  expect bought.answers == [road(130, 2h), :no_road] and bought.router.budget.used == 2
  expect bought.urls[0].ends_with("/route?from=0.000000%2C-1.000000&to=0.000000%2C0.000000")
}

test "a useless reply confirms nothing, and isn't paid for twice" {
  reply = each(
    web.reply(each(204, 301, 409, 499), found),
    :too_large(200, :body),
    web.reply(404),
    web.reply(200, "<html>"),
    web.reply(200, `{"status":"ok","meters":5}`),
    web.reply(200, found.replace("129999.2", each("-1", "1e300"))),
    web.reply(200, found.replace("7199.1", each("-1", "1e300"))),
  )
  bought = purchase(1, [reply])
  expect bought.answers == [:unanswered] and bought.urls.size == 1 and bought.router.stop is none
}

test "a leg that's turned down confirms nothing, and isn't paid for twice" {
  bought = purchase(1, [web.reply(400, found)])
  expect bought.answers == [:turned_down] and bought.urls.size == 1 and bought.router.stop is none
}

test "a failed lookup is tried again, and counts unless it was never sent" {
  (failure, lookups): (web.SendResult, Int) = each(
    (web.reply(each(408, 429, 500, 599)), 2),
    (:timed_out, 2),
    (:lost(:no_response), 2),
    (:truncated(200, :ended_early), 2),
    (:not_sent(:timed_out), 1),
  )
  bought = purchase(1, [failure, web.reply(200, found)])
  expect bought.answers == [road(130, 2h)] and bought.router.budget.used == lookups
}

test "only the leg that failed is tried again, and not the rest of its group" {
  failing = each(0..4)
  replies =
    List.filled_by(5, at => if at == failing { web.reply(500) } else { web.reply(200, found) })
  bought = purchase(4, replies)
  expect bought.urls.size == 5 and bought.urls[4] == bought.urls[failing]
  expect bought.answers == List.filled(4, road(130, 2h)) and bought.router.budget.used == 5
}

test "we wait as long as the server asks, within reason" {
  expect purchase(1, [waiting_reply(30), web.reply(200, found)]).took >= 30s
  expect purchase(1, [waiting_reply(3600)]).router.stop == :refused
}

test "the longest wait in a group is kept to, and two minutes is the most" {
  waits = [waiting_reply(each(5, 120)), waiting_reply(120), waiting_reply(5)]
  bought = purchase(3, waits[..] + List.filled(3, web.reply(200, found)))
  expect 120s <= bought.took < 121s and bought.router.stop is none and bought.answers.size == 3
  expect purchase(1, [waiting_reply(121)]).router.stop == :refused
}

test "a server that can never be reached stops the buying, and costs nothing" {
  bought = purchase(1, [each(:not_sent(:denied), :invalid("a bad header"))])
  expect bought.router.stop == :refused and bought.urls.size == 1 and bought.router.budget.used == 0
}

test "a group is tried for as long as it makes progress" {
  (failure, route) = (web.reply(503), web.reply(200, found))

  // Two fruitless tries, the first route, two more fruitless tries, and then the second route.
  replies = List.filled(4, failure) + [route] + List.filled(3, failure) + [route]
  expect purchase(2, replies).answers == [road(130, 2h), road(130, 2h)]
}

test "failures that are scattered don't stop the buying" {
  answer = web.reply(200, each(found, `{"status":"no_route"}`))
  replies = List.filled_by(31, at => if at % 8 == 7 { answer } else { web.reply(404) })
  bought = purchase(31, replies)
  expect bought.router.stop is none and bought.answers.size == 31
}

test "eight failures in a row stop the buying, even over several rounds" {
  var http = web.FakeHttp {}, router = Router(web.site("https://router.example"), none, none)
  for round in 0..8 {
    expect router.stop is none
    with Http = edit http { router.buy([leg(-1.0, F64(round))]) }
  }

  expect router.stop == :keeps_failing
}

test "a leg is given up after three tries, and the server after eight legs" {
  one = purchase(1, List.filled(3, web.reply(503)))
  expect one.answers == [:unanswered] and one.router.budget.used == 3 and one.router.stop is none

  many = purchase(20, List.filled(24, web.reply(503)))
  expect many.router.stop == :keeps_failing and many.urls.size == 24
}

test "lookups that are under way as a place is set aside are kept and counted, but not retried" {
  replies = List.filled(5, web.reply(400)) + [web.reply(503), web.reply(200, found), web.reply(400)]
  bought = purchase(20, replies)
  expect bought.router.misses.set_aside.size == 1 and bought.router.stop is none
  expect bought.urls.size == 8 and bought.router.budget.used == 8
  expect bought.answers.size == 7 and bought.answers[5] == road(130, 2h)
}

test "legs that are set aside don't use up the budget" {
  expect purchase(20, List.filled(8, web.reply(200, `{"status":"no_route"}`)), 8).router.stop
    is none
}

test "a refusal stops the buying, but what came with it is kept" {
  refusal = web.reply(each(401, 402, 403))
  bought = purchase(9, [refusal, web.reply(200, found), refusal, refusal])
  expect bought.router.stop == :refused and bought.urls.size == 4
  expect bought.answers == [road(130, 2h)]
}

test "the budget holds, retries included" {
  limit = each(0..12)
  replies =
    List.filled_by(12, at => if at % 3 == 0 { web.reply(500) } else { web.reply(200, found) })
  bought = purchase(9, replies, limit)
  expect bought.urls.size == limit and bought.router.budget.used == limit
  expect bought.router.stop == :out_of_lookups
}

test "a budget that's just enough isn't a reason to stop" {
  expect purchase(5, List.filled(5, web.reply(200, found)), 5).router.stop is none
}

// What one request comes to.
type Fate = route | no_route | junk | busy | lost | not_sent | refusal
type LegCount = Int where 0 <= it <= 14
type Limit = Int where 0 <= it <= 30

// A route is as many kilometers long as there were requests before it, so that it can be traced.
fn reply_for(fate: Fate, request: Int) -> web.SendResult {
  match fate {
    :route => web.reply(200, "\{\"status\":\"ok\",\"meters\":{request * 1000},\"seconds\":60\}")
    :no_route => web.reply(200, `{"status":"no_route"}`)
    :junk => web.reply(404)
    :busy => web.reply(503)
    :lost => :timed_out
    :not_sent => :not_sent(:timed_out)
    :refusal => web.reply(402)
  }
}

test "whatever the replies, each goes to its own leg, and is paid for once and counted" (
  legs: LegCount,
  fates: List<Fate>,
  budget: Limit?,
) {
  script = fates + List.filled(legs, Fate.route)
  bought = purchase(legs, List.filled_by(script.size, at => reply_for(script[at], at)), budget)
  var settled = Map<Leg, Answer>(), billed = 0, misses = 0, is_set_aside = false
  for request, url in bought.urls {
    asked = leg(-1.0, url.cut_last('C').1?.to_float() else panic("a longitude comes last"))
    expect not settled.has(asked)
    if script[request] is not :not_sent { billed += 1 }
    match script[request] {
      :route => settled[asked] = road(request, 1m)
      :no_route => settled[asked] = :no_road
      :junk => settled[asked] = :unanswered
      :busy | :lost | :not_sent | :refusal => {}
    }

    // Every leg starts at the same place.
    if script[request] is :route { misses = 0 }
    if script[request] is :no_route { misses += 1 }
    if misses == 5 { is_set_aside = true }
  }

  expect bought.router.budget.used == billed and billed <= (budget else billed)
  expect settled.all((asked, _) => bought.router.answers.has(asked))
  expect bought.router.answers.all(
    (asked, answer) => answer == (settled.get(asked) else :unanswered)
  )

  // It only leaves a leg out for a reason.
  expect bought.router.misses.set_aside.size == if is_set_aside { 1 } else { 0 }
  match bought.router.stop {
    none => expect bought.answers.size == legs or is_set_aside
    some(:out_of_lookups) => expect budget == billed
    some(:refused) => expect script[..bought.urls.size].has(:refusal)
    some(:keeps_failing) => expect bought.answers
      .chunks_by(answer => answer is :unanswered)
      .any(run => run.size >= 8 and run[0] is :unanswered)
    some(:interrupted | :cant_save(_)) => expect false
  }
}

test "a wait that comes with a group's last try is kept to by the next group" {
  bought = purchase(5, List.filled(12, waiting_reply(60)) + [web.reply(200, found)])
  expect bought.urls.size == 13 and bought.took >= 3m
}

test "after Ctrl-C, lookups that haven't begun aren't sent or counted" {
  var http = web.FakeHttp {}, router = Router(web.site("https://router.example"), none, none)
  with Http = edit http {
    tasks.cancel_when(
      () => router.buy(List.filled_by(each(1, 9), at => leg(-1.0, F64(at)))),
      () => {},
    )
  }

  expect router.budget.used == 0 and http.sent.is_empty() and router.stop == :interrupted
}

test "buying stops just when eight legs in a row fail for reasons that no place explains" (
  seed: u32,
) {
  var rng = random.new(seed), router = Router(web.site("https://router.example"), none, none)
  places = each(8, 20, 60)

  // The ends of each leg since the last answer, and its status.
  var row = List<(List<Int>, Int)>()
  for _ in 0..40 {
    ends = List.filled_by(2, _ => rng.below(places))
    asked = leg(F64(ends[0]), F64(ends[1]))
    if router.answers.has(asked) { continue }

    status = if rng.below(12) == 0 { 200 } else if rng.below(4) == 0 { 404 } else { 400 }
    body = if rng.below(2) == 0 { found } else { `{"status":"no_route"}` }
    var http = web.FakeHttp { replies: [web.reply(u16(status), body)] }
    with Http = edit http { router.buy([asked]) }
    if not http.sent.is_empty() {
      if status == 200 { row.clear() } else { row.push((ends, status)) }
    }

    explained = List.filled_by(row.size, at => {
      row[at].1 == 400
        and row[..at].any(((earlier, got)) => got == 400 and earlier.any(end => row[at].0.has(end)))
    })

    expect (router.stop == :keeps_failing)
      == (explained.count(is_explained => not is_explained) >= 8)
  }
}
