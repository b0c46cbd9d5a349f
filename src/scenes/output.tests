// Reads what a run printed, for the tests in this folder and in main.tests.
import server/scenarios { CommandResult }

// What a report comes to. A pairing is its truck, its load and its miles, as in "T1 L1 8.7".
// `bookings` and `kept` are none if the report has no such line.
pub data Gist {
  pairings: List<Text>,
  miles: F64,
  bookings: Text? = none,
  lookups: Int,
  kept: Int? = none,
  exit_code: Int = 0,
}

// The two plans for `two_vans`, in which each takes its own load or the other's.
pub const nearest = Gist { pairings: ["T1 L1 8.7", "T2 L2 8.7"], miles: 17.4, lookups: 2 }
pub const crossed = Gist { pairings: ["T1 L2 95.7", "T2 L1 78.3"], miles: 174.0, lookups: 2 }

// It also checks that the summary is in order, and that 0 is the exit code of just the best plan.
pub fn gist(run: CommandResult) -> Gist {
  report = run.stdout
  expect report.contains("This is the best plan") == (run.exit_code == 0)

  rows = report.cut_text("\n\n").0.lines()
  miles = rest_of_line(report, ", with ")?.trim_suffix(" empty miles.").to_float()
    else panic("a report says how many miles")
  bookings = rest_of_line(report, " empty miles.\nBookings in the plan: ")
  lookups = reported_lookups(report)
  expect report.contains("{bookings else " empty miles."}\nLookups used: ")
  Gist {
    pairings: rows[1..].map(row => row.words().list()[..3].join(" ")),
    miles,
    bookings,
    lookups,
    kept: rest_of_line(report, "\nLookups used: {lookups}\nKept answers: ")?.to_int(),
    exit_code: run.exit_code,
  }
}

pub fn reported_lookups(report: Str) -> Int {
  rest_of_line(report, "\nLookups used: ")?.to_int() else panic("a report says how many")
}

pub fn reason_in(report: Str, load: Str) -> Text {
  rest_of_line(report, "\n{load} ")?.trim() else panic("{load} isn't listed as uncovered")
}

fn rest_of_line(report: Str, start: Str) -> Text? {
  rest = try report.cut_text(start).1
  rest.cut('\n').0
}

pub const trucks_taken = "each truck that might get there has another load"
pub const unconfirmed = "an idle truck might get there, but its route isn't confirmed"

pub fn set_aside_line(name: Str) -> Text {
  "empty-miles: set aside {name}: no route in 5 lookups in a row\n"
}

pub fn unmet_line(truck: Str, load: Str, obstacle: Str) -> Text {
  "empty-miles: truck {truck} is booked on load {load}, but {obstacle}\n"
}
