// empty-miles TRUCKS [--max-lookups N] [--routes FILE [--keep-days N]]
//
// BOARD_URL and ROUTER_URL say where the two servers are. BOARD_TOKEN and ROUTER_TOKEN are
// optional.
import cli
import error
import io
import settings
import sockets
import system
import web
import ./board { Board }
import ./fleet
import ./geo { Place }
import ./lookup
import ./market { Market }
import ./metering { billed }
import ./misses { max_misses }
import ./report
import ./router { Router }
import ./routes_file/contents
import ./routes_file/file { RoutesFile }
import ./search

// Pairs trucks with the loads at BOARD_URL, and buys as few routes from ROUTER_URL as it can.
data Options {
  // a CSV file with the columns id, lat, lon, trailer, max_weight_lb, free_at
  // and, for trucks that are booked, booked_load
  trucks: cli.File,
  max_lookups: Size?,  // use at most this many lookups
  routes: cli.File?,   // keep the routes that were paid for in this CSV file, and use them again
  keep_days: Days?,    // use a kept route for this many days, in place of 7
} where keep_days is none or routes is not none, "--keep-days needs --routes"

type Days = Int where 1 <= it <= 365, "must be from 1 to 365"
const default_keep_days = 7

Options is cli.Cli { trucks as "TRUCKS" }

type Failure = bad_input(LogLine) | no_board(LogLine) | output_lost(LogLine)

fn connect_board() -> Board {
  url = settings.url("BOARD_URL") else fail error.bad_request("BOARD_URL isn't set")
  auth = if settings.has("BOARD_TOKEN") { web.bearer_from_env("BOARD_TOKEN", url) } else { none }
  Board(web.site(url), auth)
}

fn connect_router(max_lookups: Size?) -> Router {
  url = settings.url("ROUTER_URL") else fail error.bad_request("ROUTER_URL isn't set")
  auth = if settings.has("ROUTER_TOKEN") { web.bearer_from_env("ROUTER_TOKEN", url) } else { none }
  Router(web.site(url), auth, max_lookups)
}

fn warn(message: Str) { Log.line("empty-miles: {system.unquoted_line(message)}") }

fn open_routes(options: Options) -> RoutesFile? {
  routes = try options.routes
  file = RoutesFile.open(routes.path(), 24h * (options.keep_days else default_keep_days))
  for skipped in file.contents.skipped {
    warn("skipped line {skipped.at + 1} of the routes file: {skipped.why}")
  }

  file
}

fn warn_of_set_aside(market: Market, places: Set<Place>) {
  why = "no route in {max_misses} lookups in a row"
  for truck in market.trucks {
    if places.has(truck.place) { warn("set aside truck {truck.id.text}: {why}") }
  }

  for load in market.loads {
    if places.has(load.place) { warn("set aside load {load.id.text}: {why}") }
  }
}

fn warn_about(router: Router) {
  if router.last_problem is some(problem) { warn("the last failed lookup: {problem}") }
  match router.stop {
    none => {}
    some(:out_of_lookups) => warn("stopped at the limit of --max-lookups")
    some(:refused) => warn("stopped, because the routing server can't be used")
    some(:keeps_failing) => warn("stopped, because the routing server keeps failing")
    some(:interrupted) => warn("interrupted")
    some(:cant_save(problem)) => warn("stopped, because routes can't be saved: {problem}")
  }
}

// Returns whether the plan that it printed is the best.
fn run(options: Options) -> Bool {
  // The search is given all the trucks and loads that were read, and knows what couldn't be.
  claim before search.find_plan(market, _) {
    any fleet.parse returned trucks { market.trucks == trucks }
      and any Board.list returned listing {
        market.loads == listing.loads and market.unread_postings == listing.problems.size
      }
  }

  // Every request that may be billed is within --max-lookups, and is reported.
  claim never uses network except [Board.list, lookup.look_up]
  claim if options.max_lookups is some(limit) { billed() <= limit }
  claim before report.render(_, _, lookups, _) { lookups == billed() }

  // There's one search, which starts with just the kept answers, and nothing else buys routes.
  claim search.find_plan.calls.size <= 1
  claim before search.find_plan(market, buyer) {
    if options.routes is none {
      buyer.answers.is_empty()
    } else {
      buyer.has_file() and any contents.read(_, _, max_age) returned found {
        max_age == 24h * (options.keep_days else 7) and buyer.answers == found.kept_answers(market)
      }
    }
  }

  claim never uses lookup.look_up except [search.find_plan]

  // The report is of the plan that was found.
  claim before report.render(market, plan, _, _) {
    any search.find_plan(searched, _) returned found { market == searched and plan == found }
  }

  claim if succeeds {
    any report.render returned text { io.printed() == text.bytes }
  }

  claim if succeeds {
    any search.find_plan returned plan { result == plan.is_best() }
  }

  load_board = connect_board() catch e { fail Failure.bad_input("{e}") }
  var routing = connect_router(options.max_lookups) catch e { fail Failure.bad_input("{e}") }
  trucks = fleet.parse(io.read_text(options.trucks.path())) catch e {
    fail Failure.bad_input("can't read the trucks: {e}")
  }

  routes = open_routes(options) catch e { fail Failure.bad_input("can't use the routes file: {e}") }
  listing = load_board.list() catch e { fail Failure.no_board("can't read the load board: {e}") }
  for problem in listing.problems { warn("skipped {problem}") }

  market = Market(trucks, listing.loads, unread_postings: listing.problems.size)
  var kept: Int? = none
  if take routes is some(file) {
    routing.keep_in(file, market)
    kept = routing.answers.size
  }

  // Ctrl-C only stops the buying, so that the routes that were paid for still make a plan.
  // That has no time limit, but a second Ctrl-C ends the run.
  (plan, _) =
    sockets.until_signal([:int, :term], forever, () => search.find_plan(market, edit routing))
  warn_of_set_aside(market, routing.misses.set_aside)
  for unmet in plan.unmet { warn(report.describe_unmet(market, unmet)) }
  warn_about(routing)
  routing.close_file() catch e { warn("the routes file couldn't be tidied: {e}") }
  io.write_stdout(report.render(market, plan, routing.budget.used, kept)) catch e {
    fail Failure.output_lost("the plan couldn't be printed: {e}")
  }

  plan.is_best()
}

fn main() -> u8 {
  // It exits with 0 just if the plan is the best, or it was only asked for help.
  claim run.calls.size <= 1
  claim not run called or (result == 0) == (run returned true)

  // Options that are accepted are always run, and with the budget and the days that they give.
  claim after cli.read<Options> returned _ { run called }
  claim before run(given) {
    any cli.read<Options> returned options {
      given.max_lookups == options.max_lookups
        and given.keep_days == options.keep_days
        and (given.routes is none) == (options.routes is none)
    }
  }

  options = cli.read<Options>("empty-miles") catch e { return cli.report(e) }
  is_best = run(options) catch failure {
    return match failure {
      :bad_input(message) => io.report(2, "empty-miles: {message}")
      :no_board(message) => io.report(3, "empty-miles: {message}")
      :output_lost(message) => io.report(4, "empty-miles: {message}")
    }
  }

  if is_best { 0 } else { 1 }
}
