import ./samples { leg, road }

const found = `{"status":"ok","meters":129999.2,"seconds":7199.1}`

data Purchase { router: Router, answers: List<Answer>, urls: List<Text>, took: Duration }

fn waiting_reply(seconds: Int) -> web.SendResult {
  web.reply(429, headers: [("retry-after", "{seconds}")])
}

// Tries to buy this many legs from a server that gives these replies.
fn purchase(legs: Int, take replies: List<web.SendResult>, max_lookups: Size? = none) -> Purchase {
  var http = web.FakeHttp { replies }
  var router = Router(web.site("https://router.example"), none, max_lookups)
  began = Clock.monotonic()
  with Http = edit http { router.buy(List.filled_by(legs, at => leg(-1.0, F64(at)))) }

  urls = http.sent.map(sent => "{sent.url}")
  Purchase { router, answers: router.answers.values(), urls, took: Clock.monotonic() - began }
}

test "a route is rounded up, and no route is an answer too" {
  bought = purchase(2, [web.reply(200, found), web.reply(200, `{"status":"no_route"}`)])
  expect bought.answers == [road(130, 2h), :no_road] and bought.router.lookups == 2
  expect bought.urls[0].ends_with("/route?from=0.000000%2C-1.000000&to=0.000000%2C0.000000")
}

test "a useless reply confirms nothing, and isn't paid for twice" {
  reply = each(
    web.reply(404),
    web.reply(200, "<html>"),
    web.reply(200, `{"status":"ok","meters":5}`),
    web.reply(200, found.replace("129999.2", each("-1", "1e300"))),
    web.reply(200, found.replace("7199.1", each("-1", "1e300"))),
  )
  bought = purchase(1, [reply])
  expect bought.answers == [:unanswered] and bought.urls.size == 1 and bought.router.stop is none
}

test "a failed lookup is tried again, and counts unless it was never sent" {
  (failure, lookups): (web.SendResult, Int) =
    each((web.reply(500), 2), (:timed_out, 2), (:not_sent(:timed_out), 1))
  bought = purchase(1, [failure, web.reply(200, found)])
  expect bought.answers == [road(130, 2h)] and bought.router.lookups == lookups
}

test "only the leg that failed is tried again, and not the rest of its group" {
  failing = each(0..4)
  replies =
    List.filled_by(5, at => if at == failing { web.reply(500) } else { web.reply(200, found) })
  bought = purchase(4, replies)
  expect bought.urls.size == 5 and bought.urls[4] == bought.urls[failing]
  expect bought.answers == List.filled(4, road(130, 2h)) and bought.router.lookups == 5
}

test "we wait as long as the server asks, within reason" {
  expect purchase(1, [waiting_reply(30), web.reply(200, found)]).took >= 30s
  expect purchase(1, [waiting_reply(3600)]).router.stop == :refused
}

test "a leg is given up after three tries, and the server after eight legs" {
  one = purchase(1, List.filled(3, web.reply(503)))
  expect one.answers == [:unanswered] and one.router.lookups == 3 and one.router.stop is none

  many = purchase(20, List.filled(24, web.reply(503)))
  expect many.router.stop == :keeps_failing and many.urls.size == 24
}

test "a refusal stops the buying, but what came with it is kept" {
  refusal = web.reply(each(401, 402, 403))
  bought = purchase(9, [refusal, web.reply(200, found), refusal, refusal])
  expect bought.router.stop == :refused and bought.urls.size == 4
  expect bought.answers == [road(130, 2h)]
}

test "the budget holds, retries included" {
  limit = each(0..12)
  replies =
    List.filled_by(12, at => if at % 3 == 0 { web.reply(500) } else { web.reply(200, found) })
  bought = purchase(9, replies, limit)
  expect bought.urls.size == limit and bought.router.lookups == limit
  expect bought.router.stop == :out_of_lookups
}

test "a budget that's just enough isn't a reason to stop" {
  expect purchase(5, List.filled(5, web.reply(200, found)), 5).router.stop is none
}
