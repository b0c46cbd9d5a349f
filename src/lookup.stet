// Asks the routing server about a leg, and reads its reply.
import json { Json }
import tasks
import web
import ./metering { billed, may_be_billed }
import ./roads { Answer, Leg, Route, RouteMeters, RouteSeconds }

// A server that asks for a longer wait has probably cut us off for the day.
const max_wait = 2m

pub fn look_up_all(api: web.Client, legs: [Leg]) -> List<web.SendResult> {
  // It asks about each leg once, and each result is in its leg's position.
  claim result.size == legs.size
  claim if succeeds { look_up.calls.size == legs.size }
  claim if succeeds { billed() == result.count(each => may_be_billed(each)) }
  claim every look_up(_, asked) returned sent {
    any at, leg in legs { asked == leg and sent == result[at] }
  }

  claim every at, leg in legs {
    any look_up(_, asked) returned sent { asked == leg and sent == result[at] }
  }

  tasks.map(legs, leg => look_up(api, leg))
}

// With `:once`, the client never repeats a request by itself, which we couldn't count. With
// `truncate_body`, an error keeps its status and its Retry-After even if its body breaks off.
pub fn look_up(api: web.Client, leg: Leg) -> web.SendResult {
  // It's one request at most, and it's only said to be free if it didn't leave.
  claim web.Http.send.calls.size <= 1
  claim every web.Http.send returned answer {
    may_be_billed(result) or not may_be_billed(web.outcome_of(answer))
  }

  // What it returns is what the client said, and nothing made up.
  claim any web.Client.send returned sent { result == sent }

  path: Url = "/route?from={leg.from.coordinates.text()}&to={leg.to.coordinates.text()}"
  api.send(path, web.Request { effect: :once, truncate_body: true })
}

// Only a request that's known not to have left is free.
pub fn is_counted(result: web.SendResult) -> Bool { result is not :not_sent(_) | :invalid(_) }

// `problem` says what went wrong with the lookup, if anything did.
pub data Outcome { verdict: Verdict, problem: Text? = none }

// A leg is also `settled` by a bad reply that would be the same if we paid for it again.
pub type Verdict = settled(Answer) | try_again(wait: Duration) | refused | canceled

pub fn interpret(result: web.SendResult, now: Moment) -> Outcome {
  verdict: Verdict = match result {
    :response(response) => return interpret_response(response, now)
    :canceled(_) => return Outcome { verdict: :canceled }
    :too_large(_, _) => :settled(:unanswered)
    :invalid(_) => :refused
    :not_sent(reason) if reason.is_lasting() => :refused
    :not_sent(_) | :lost(_) | :truncated(_, _) | :timed_out => :try_again(0s)
  }

  Outcome { verdict, problem: result.describe() }
}

fn interpret_response(response: web.Response, now: Moment) -> Outcome {
  claim if result.verdict is :settled(answer) and answer is :road(_) | :no_road {
    says(:response(response), answer)
  }

  claim (result.verdict == :settled(:turned_down)) == (response.status == 400)

  var problem = "status {response.status}"
  verdict: Verdict = match response.status {
    200 => return interpret_body(response.body)
    400 => :settled(:turned_down)
    401 | 402 | 403 => :refused
    408 | 429 | 500..=599 => {
      wait = response.retry_after(now) else 0s
      if wait > max_wait {
        problem += ", and a wait of {wait}"
        :refused
      } else {
        :try_again(wait)
      }
    }
    else => :settled(:unanswered)
  }

  Outcome { verdict, problem }
}

fn interpret_body(body: [u8]) -> Outcome {
  answer = read_answer(body) catch e {
    return Outcome { verdict: :settled(:unanswered), problem: "a bad reply: {e}" }
  }

  Outcome { verdict: :settled(answer) }
}

// "No route" has to be said in so many words. If a bare 404 could mean it, a wrong URL would make
// an empty plan the best.
type Reply = ok(Found) | no_route
Reply is Json { tag = :member("status") }

data Found is Json { meters: RouteMeters, seconds: RouteSeconds }

// It's a response with status 200, whose body reads as this answer.
pub spec fn says(sent: web.SendResult, answer: Answer) -> Bool {
  sent is :response(response)
    and response.status == 200
    and read_answer(response.body) returns answer
}

fn read_answer(body: [u8]) -> Answer {
  :ok(found) = json.decode<Reply>(body) else return :no_road
  :road(Route.rounded_up(found.meters, found.seconds))
}
