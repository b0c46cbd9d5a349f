// The trucks file's headings, rows and quotes.
import server/scenarios { Peers, run_command, write_file }
import ../main { with_servers }
import ../sample_markets { two_vans }
import ./output { Gist, crossed, gist, nearest, reason_in }
import ./setup { book, expect_trucks_refused }

with scenarios
with Peers = two_vans()

test "a booking is kept however its heading is written" {
  with_servers(() => {
    heading = each(
      "Booked_Load",
      "Booked Load",
      "booked-load",
      "BookedLoad",
      "booked_load\u{a0}",
      "booked_load\u{200b}",
    )
    book(["L2", ""], headings: heading)
    expect gist(run_command("trucks.csv")) == Gist { ..crossed, bookings: "1 of 1" }
  })
}

test "all the headings can be written as a spreadsheet has them" {
  with_servers(() => {
    lines = Peers.trucks.lines()
    headings = "ID,Lat,Lon,Trailer,Max Weight LB,Free At,Booked Load"
    write_file("trucks.csv", "{headings}\n{lines[1]},L2\n{lines[2]},\n")
    expect gist(run_command("trucks.csv")) == Gist { ..crossed, bookings: "1 of 1" }
  })
}

test "any other heading is ignored" {
  with_servers(() => {
    book(["L2", ""], headings: "booked")
    expect gist(run_command("trucks.csv")) == nearest
  })
}

test "two columns for the bookings are refused" {
  with_servers(() => {
    book(["L2,", ","], headings: "booked_load,Booked_Load")
    expect_trucks_refused("two columns have the same name")
    expect Peers.requests == 0
  })
}

test "a file with no rows covers nothing, and that's the best plan" {
  with_servers(() => {
    write_file("trucks.csv", "{Peers.trucks.lines()[0]}\n")
    run = run_command("trucks.csv")
    expect run.stdout.starts_with("No pairings.\n")
    expect gist(run) == Gist { pairings: [], miles: 0.0, lookups: 0 } and Peers.asked.is_empty()
    for load in ["L1", "L2"] {
      expect reason_in(run.stdout, load) == "no truck has the trailer and can carry the weight"
    }
  })
}

test "two stray quotes don't hide a truck" {
  with_servers(() => {
    (first, second) = each((`"`, `"`), (`"Big Al`, `doors 102"`))
    book([",{first}", "L1,{second}"], headings: "booked_load,notes")
    expect_trucks_refused("line 2")
    expect Peers.requests == 0
  })
}

test "a quoted note can have a line break, or many commas" {
  with_servers(() => {
    note = each("\"a, b, c\nd, e, f\"", `"a, b, c, d, e, f, g"`)
    book([",{note}", "L1,{note}"], headings: "booked_load,notes")
    expect gist(run_command("trucks.csv")) == Gist { ..crossed, bookings: "1 of 1" }
  })
}
