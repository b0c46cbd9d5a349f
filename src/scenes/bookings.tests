// Trucks that are already booked on a load. How the column is read is in trucks_file.tests.
import server/scenarios { CommandResult, Peers, run_command, write_file }
import ../main { with_servers }
import ../sample_markets { load_at, on_meridian, truck_row, two_vans }
import ./output { Gist, crossed, gist, nearest, reason_in, trucks_taken, unconfirmed, unmet_line }
import ./setup { block, book, header, keeping, t1_to_l1 }

with scenarios
with Peers = two_vans()

test "a booked truck takes its load, though that's more miles" {
  with_servers(() => {
    (second, bookings) = each(("", 1), ("L1", 2))
    book(["L2", second])
    expect run_command("trucks.csv") == CommandResult {
      stdout: """
        TRUCK  LOAD  EMPTY MILES  ARRIVES           PICKS UP          CLOSES
        T1     L2           95.7  2027-03-01 12:08  2027-03-01 12:08  2027-03-02 09:00
        T2     L1           78.3  2027-03-01 11:45  2027-03-01 11:45  2027-03-02 09:00

        Planned at 2027-03-01 09:00. All times are UTC.
        Covers 2 of 2 loads, with 174.0 empty miles.
        Bookings in the plan: {bookings} of {bookings}
        Lookups used: 2
        This is the best plan: no untested pairing could improve it.

        """,
    }
  })
}

test "blank bookings change nothing" {
  with_servers(() => {
    usual = run_command("trucks.csv")
    book(["", ""])
    expect run_command("trucks.csv") == usual
    expect gist(usual) == nearest and not usual.stdout.contains("Bookings")
  })
}

test "the other trucks share the other loads" {
  with_servers(() => {
    Peers.postings.push(load_at("L3", 41.9))
    Peers.trucks += truck_row("T3", on_meridian(41.2))
    book(["L2", "", ""])
    pairings: List<Text> = ["T1 L2 95.7", "T2 L3 8.7", "T3 L1 8.7"]
    expect gist(run_command("trucks.csv"))
      == Gist { pairings, miles: 113.1, bookings: "1 of 1", lookups: 3 }
  })
}

test "a rerun leaves a booked truck where it is, and pays for nothing" {
  with_servers(() => {
    expect gist(run_command(keeping)) == Gist { ..nearest, kept: 0 }
    book(["L1", ""])
    Peers.postings.push(load_at("L3", 41.05))
    run = run_command(keeping)
    expect gist(run) == Gist { ..nearest, bookings: "1 of 1", lookups: 0, kept: 2 }
    expect run.stdout.contains("WHY\nL3 ")
  })
}

test "a booking isn't given up to cover more loads" {
  with_servers(() => {
    Peers.postings[1].weight = 44_000
    Peers.trucks = Peers.trucks.replace("42,-88,van,45000", "42,-88,van,40000")
    book(["", ""])
    expect gist(run_command("trucks.csv")) == crossed

    book(["L1", ""])
    run = run_command("trucks.csv")
    expect gist(run) == Gist { pairings: ["T1 L1 8.7"], miles: 8.7, bookings: "1 of 1", lookups: 1 }
    expect reason_in(run.stdout, "L2") == trucks_taken
  })
}

test "a truck whose load has left the board gets no other" {
  with_servers(() => {
    load = each("L9", "l1")
    book([load, ""])
    run = run_command("trucks.csv")
    expect gist(run) == Gist { pairings: ["T2 L2 8.7"], miles: 8.7, bookings: "0 of 1", lookups: 1 }
    expect run.stderr == unmet_line("T1", load, "that load wasn't found on the board")
    expect reason_in(run.stdout, "L1") == trucks_taken

    book([" L1 ", ""])
    spaced = run_command("trucks.csv")
    expect gist(spaced) == Gist { ..nearest, bookings: "1 of 1" } and spaced.stderr == ""
  })
}

test "a booked load whose posting can't be read isn't on the board" {
  with_servers(() => {
    Peers.postings[1].weight = -1
    book(["L2", ""])
    run = run_command("trucks.csv")
    (skipped, rest) = run.stderr.cut('\n')
    expect skipped.starts_with("empty-miles: skipped posting 2 on page 1: ")
    expect rest == unmet_line("T1", "L2", "that load wasn't found on the board")
    expect gist(run) == Gist {
      pairings: ["T2 L1 78.3"],
      miles: 78.3,
      bookings: "0 of 1",
      lookups: 1,
      exit_code: 1,
    }

    expect run.stdout.contains("\nCovers 1 of 1 load, with 78.3 empty miles.\n")
    expect run.stdout.ends_with("\nThere may be a better plan: 1 posting couldn't be read.\n")
  })
}

test "a truck that can't take its booked load isn't sent anywhere" {
  with_servers(() => {
    unfit = "doesn't have the trailer or can't carry the weight"
    late = "can't get there in time"

    // The last of these would arrive just as pickup closes, which only its route shows.
    (truck, obstacle, lookups) = each(
      ("T1,41.0,-88.0,reefer,45000,2027-03-01T10:00:00Z", unfit, 1),
      ("T1,41.0,-88.0,van,29999,2027-03-01T10:00:00Z", unfit, 1),
      ("T1,41.0,-88.0,van,45000,2027-03-02T09:00:00Z", late, 1),
      ("T1,41.0,-88.0,van,45000,2027-03-02T06:51:40Z", late, 2),
    )

    // T2 is nearest to L2, but it's kept for T1.
    Peers.trucks = Peers.trucks.replace(Peers.trucks.lines()[1], truck)
    book(["L2", ""])
    run = run_command("trucks.csv")
    expect gist(run) == Gist { pairings: ["T2 L1 78.3"], miles: 78.3, bookings: "0 of 1", lookups }
    expect reason_in(run.stdout, "L2") == "it's booked for a truck that can't take it"
    expect run.stderr == unmet_line("T1", "L2", obstacle)
  })
}

test "a truck can't be in time for a booked load that has closed" {
  with_servers(() => {
    Peers.postings[1].opens_at = "2027-02-28T09:00:00Z"
    Peers.postings[1].closes_at = "2027-02-28T21:00:00Z"
    book(["L2", ""])
    run = run_command("trucks.csv")
    expect gist(run)
      == Gist { pairings: ["T2 L1 78.3"], miles: 78.3, bookings: "0 of 1", lookups: 1 }
    expect run.stderr == unmet_line("T1", "L2", "can't get there in time")
    expect reason_in(run.stdout, "L2") == "pickup has closed"
  })
}

test "a booked leg that's kept as having no route isn't asked about" {
  with_servers(() => {
    book(["L1", ""])
    write_file("routes.csv", header + t1_to_l1.replace("14000,700", ",").replace("T09", "T08"))
    run = run_command(keeping)
    expect gist(run)
      == Gist { pairings: ["T2 L2 8.7"], miles: 8.7, bookings: "0 of 1", lookups: 1, kept: 1 }
    expect run.stderr == unmet_line("T1", "L1", "can't get there in time")
    expect reason_in(run.stdout, "L1") == "it's booked for a truck that can't take it"
  })
}

test "a load that two trucks are booked on only gets one" {
  with_servers(() => {
    book(["L2", "L2"])
    run = run_command("trucks.csv")
    expect gist(run) == Gist { pairings: ["T2 L2 8.7"], miles: 8.7, bookings: "1 of 2", lookups: 1 }
    expect reason_in(run.stdout, "L1") == trucks_taken
    taken = "so is another truck, which has it in the plan"
    expect run.stderr == unmet_line("T1", "L2", taken)

    block(42.0, 42.1)
    next = run_command("trucks.csv")
    expect gist(next)
      == Gist { pairings: ["T1 L2 95.7"], miles: 95.7, bookings: "1 of 2", lookups: 2 }
    expect next.stderr == unmet_line("T2", "L2", taken)
  })
}

test "a booking whose route isn't confirmed leaves the plan in doubt" {
  with_servers(() => {
    block(41.0, 42.1)
    Peers.blocked_status = 400
    book(["L2", ""])
    run = run_command("trucks.csv")
    expect gist(run).pairings == ["T2 L1 78.3"] and reason_in(run.stdout, "L2") == unconfirmed
    expect run.stderr.starts_with(unmet_line("T1", "L2", "its route isn't confirmed"))
    expect run.exit_code == 1 and run.stdout.contains("could cover up to 1 more load")
  })
}

test "a booking can't add a line to standard error" {
  with_servers(() => {
    book(["\"L9\nL8\u{1b}[2J\"", ""])
    run = run_command("trucks.csv")
    expect gist(run) == Gist { pairings: ["T2 L2 8.7"], miles: 8.7, bookings: "0 of 1", lookups: 1 }
    expect run.stderr.lines().size == 1 and not run.stderr.contains("\u{1b}")
  })
}

test "a small budget goes to the bookings first" {
  with_servers(() => {
    book(["L2", ""])
    run = run_command("trucks.csv --max-lookups 1")
    expect gist(run).pairings == ["T1 L2 95.7"] and run.exit_code == 1
  })
}
