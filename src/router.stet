// Buys routes from the routing server, a group at a time, and tries again after a failure. Other
// modules read the replies (lookup), count the cost (budget), and say when to give up on a place
// (misses) or on the server (failures).
import tasks
import web
import ./budget { Budget }
import ./failures { Failures }
import ./lookup { Outcome, interpret, is_counted, look_up, look_up_all }
import ./market { Market }
import ./metering {
  are_all_bought, are_all_kept, billed, differ_only_on, is_final, was_saved, are_all_saved,
}
import ./misses { Misses }
import ./roads { Answer, Answers, Leg }
import ./routes_file/file { RoutesFile }
import ./routes_file/rows { RouteRow }

const legs_at_once = 4

// A group of legs is given up after this many tries in a row that brought no answer.
const max_fruitless_tries = 3

// A Ctrl-C that came while we were solving is only seen at a real wait, and a sleep of 0s is too
// short. If that wait were a request's, it would count as a lookup.
const least_pause = 100us

// Only this module can add to `answers`, so nothing else can pass off a guess as a bought route.
// `last_problem` says why the latest lookup failed. `pause` is how long to wait before the next
// one, whichever leg it's for. `file` is where answers are saved, until that fails.
pub type Router {
  api: web.Client,
  failures: Failures = Failures(),
  pause: Duration = 0s,
  file: RoutesFile? = none,
  pub readonly budget: Budget,
  pub readonly answers: Answers = Answers(),
  pub readonly misses: Misses = Misses(),
  pub readonly last_problem: Text? = none,
  pub readonly stop: Stop? = none,
}
  claim every method { @budget.limit == old @budget.limit }
  // An answer is never forgotten.
  claim every method {
    every leg, _ in old @answers { @answers.has(leg) }
  }
  // A place that's set aside stays so.
  claim every method {
    every place in old @misses.set_aside { @misses.set_aside.has(place) }
  }

// Why no more routes will be bought.
pub type Stop = out_of_lookups | refused | keeps_failing | interrupted | cant_save(problem: Text)

pub fn Router.new(site: web.Site, auth: web.Auth?, max_lookups: Size?) -> Router {
  Router { api: web.Client { site, auth }, budget: Budget(max_lookups) }
}

// Starts from the file's kept answers, and saves new ones there. Kept answers aren't recorded as
// bought ones are, since they count neither for nor against a place or the server.
pub fn Router.keep_in(edit self, take file: RoutesFile, market: Market) {
  proved require @answers.is_empty()

  @answers = file.contents.kept_answers(market)
  @file = file
}

pub spec fn Router.has_file(self) -> Bool { @file is not none }

pub spec fn Router.has_saved_since(self, before: Router) -> Bool {
  if before.has_file() and @stop is not some(:cant_save(_)) {
    @has_file() and are_all_saved(@answers, before.answers)
  } else {
    true
  }
}

// Tidies the file, unless saving has failed, and lets other runs have it.
pub fn Router.close_file(edit self) {
  if @file.take() is some(file) { file.close() }
}

// Records an answer for each leg in turn, unless it has to stop or one of the leg's places is set
// aside first.
pub fn Router.buy(edit self, legs: [Leg]) {
  proved require legs.all_distinct(leg => leg), every leg in legs { not @answers.has(leg) }
  claim are_all_kept(@answers), are_all_bought(@answers, old @answers)
  claim differ_only_on(legs, @answers, old @answers)
  claim @budget.used == old @budget.used + billed()
  claim @has_saved_since(old self)

  for first in 0..legs.size by legs_at_once {
    invariant are_all_kept(@answers), are_all_bought(@answers, old @answers)
    invariant differ_only_on(legs, @answers, old @answers)
    invariant @has_saved_since(old self)
    invariant every at in first..legs.size { not @answers.has(legs[at]) }
    invariant every leg, _ in old @answers { @answers.has(leg) }

    if @stop is none { @buy_group(legs[first..].first_items(legs_at_once)) }
  }
}

fn Router.buy_group(edit self, group: [Leg]) {
  proved require @stop is none
  proved require group.all_distinct(leg => leg), every leg in group { not @answers.has(leg) }
  claim are_all_kept(@answers), are_all_bought(@answers, old @answers)
  claim differ_only_on(group, @answers, old @answers)
  claim @budget.used == old @budget.used + billed()
  claim @has_saved_since(old self)

  var waiting = group.filter(leg => not leg.touches(@misses.set_aside)), fruitless_tries = 0
  if waiting.is_empty() { return }

  loop {
    invariant are_all_kept(@answers), are_all_bought(@answers, old @answers)
    invariant @budget.used == old @budget.used + billed()
    invariant @has_saved_since(old self), @stop is none
    invariant waiting.all_distinct(leg => leg)
    invariant every leg in waiting { not leg.touches(@misses.set_aside) }
    invariant every leg in waiting { group.has(leg) and not @answers.has(leg) }
    invariant every leg, _ in old @answers { @answers.has(leg) }
    invariant differ_only_on(group, @answers, old @answers)

    answered = @answers.size
    @try_once(waiting)

    // It only answers the waiting legs, which are all in the group.
    prove differ_only_on(group, @answers, old @answers)

    waiting.retain(leg => not @answers.has(leg) and not leg.touches(@misses.set_aside))
    if waiting.is_empty() or @stop is not none { return }

    fruitless_tries = if @answers.size > answered { 0 } else { fruitless_tries + 1 }
    if fruitless_tries == max_fruitless_tries {
      for leg in waiting {
        invariant are_all_bought(@answers, old @answers)
        invariant differ_only_on(group, @answers, old @answers)
        invariant @has_saved_since(old self), @stop is not some(:cant_save(_))

        @record(leg, :unanswered)
      }

      return
    }

    @pause = max(@pause, 1s * (fruitless_tries + 1))
  }
}

// Waits for its turn, and asks about as many of the legs as the budget allows.
fn Router.try_once(edit self, legs: [Leg]) {
  claim are_all_kept(@answers), are_all_bought(@answers, old @answers)
  claim every look_up(_, leg) returned _ { legs.has(leg) }
  claim differ_only_on(legs, @answers, old @answers)
  claim @budget.used == old @budget.used + billed()
  claim @has_saved_since(old self)

  affordable = @budget.affordable(legs)
  if affordable.is_empty() {
    @stop = :out_of_lookups
    return
  }

  if not @wait_for_turn() {
    @stop = :interrupted
    return
  }

  results = look_up_all(@api, affordable)
  @budget.spend(results.count(is_counted))

  for at, result in results {
    invariant are_all_bought(@answers, old @answers)
    invariant differ_only_on(legs, @answers, old @answers)
    invariant every done in 0..at {
      if is_final(results[done]) { @answers.has(affordable[done]) }
    }

    @act_on(affordable[at], interpret(result, Clock.now()))
  }

  @save(affordable)
}

// Returns false if it was interrupted.
fn Router.wait_for_turn(edit self) -> Bool {
  if tasks.sleep(max(@pause, least_pause)) is not :woke { return false }
  @pause = 0s
  true
}

fn Router.act_on(edit self, leg: Leg, outcome: Outcome) {
  if outcome.problem is some(problem) { @last_problem = problem }
  match outcome.verdict {
    :settled(answer) => @record(leg, answer)
    :try_again(wait) => @pause = max(@pause, wait)
    :refused => @stop = :refused
    :canceled => @stop = :interrupted
  }
}

// Gives a row to each of these legs that got a route or "no route".
fn Router.save(edit self, legs: [Leg]) {
  claim if old @has_file() and @stop is not some(:cant_save(_)) {
    @has_file() and every leg in legs {
      if @answers.get(leg) is some(answer) and answer is :road(_) | :no_road {
        was_saved(leg, answer)
      }
    }
  }

  now = Clock.now()
  bought = legs.filter_map(leg => RouteRow.for_answer(leg, try @answers.get(leg), now))
  if bought.is_empty() { return }
  edit file = @file else return
  file.add(bought) catch e { (@file, @stop) = (none, :cant_save("{e}")) }
}

fn Router.record(edit self, leg: Leg, answer: Answer) {
  @answers[leg] = answer
  @misses.note(leg, answer)
  @failures.note(leg, answer)
  if @failures.are_too_many() { @stop = :keeps_failing }
}
