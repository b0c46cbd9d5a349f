// These tests run the real main against fake servers, on a simulated network and clock. The ones
// here are about the plan and the command line, and scenes/ has a file for each other subject.
import server/scenarios { CommandResult, Peers, run_command, set_peer, write_file }
import ./model { World }
import ./sample_markets { lake_country }
import ./servers { Road, count_legs, server_settings }
import ./scenes/output { reported_lookups }
import ./scenes/setup { set_up }

with scenarios
with Peers = lake_country()

// Runs a scene against the test's `Peers`, with their trucks in trucks.csv.
pub fn with_servers(scene: fn()) {
  (variables, trucks) = (server_settings(), Peers.trucks)
  scenarios.run(
    main,
    autostart: false,
    settings: variables.map(variable => variable[..]),
    files: [("trucks.csv", trucks)],
    scene,
  )
}

test "it solves again until every pairing is confirmed" {
  with_servers(() => {
    expect run_command("trucks.csv") == CommandResult {
      stdout: """
        TRUCK  LOAD  EMPTY MILES  ARRIVES           PICKS UP          CLOSES
        T1     L2          124.3  2027-03-01 12:30  2027-03-01 12:30  2027-03-01 21:00
        T2     L3           80.8  2027-03-01 12:00  2027-03-01 12:00  2027-03-01 21:00

        UNCOVERED  WHY
        L1         each truck that might get there has another load
        L4         no suitable truck can get there in time

        Planned at 2027-03-01 09:00. All times are UTC.
        Covers 2 of 4 loads, with 205.1 empty miles.
        Lookups used: 3
        This is the best plan: no untested pairing could improve it.

        """,
    }

    expect Peers.asked.size == 3
  })
}

test "a route that beats its guess leaves the plan in doubt" {
  with_servers(() => {
    Peers.roads[2].meters = 100_000
    run = run_command("trucks.csv")
    expect run.exit_code == 1 and run.stdout.contains("Covers 2 of 4") and Peers.asked.size == 3
    expect run.stdout.ends_with("a route beat its straight-line guess, so untested ones may too.\n")
  })
}

test "a truck that's made late by a slow lookup isn't sent" {
  with_servers(() => {
    write_file("trucks.csv", Peers.trucks.replace("T10", "T08"))
    Peers.roads = [Road { from: 0.0, to: 1.0, meters: 300_000, seconds: 43_195 }]
    expect run_command("trucks.csv").stdout.contains("Covers 1 of 4")

    set_peer("router", :slow(6s))
    expect run_command("trucks.csv").stdout.contains("Covers 0 of 4")
  })
}

test "a bad file, option or setting exits with 2" {
  with_servers(() => {
    write_file("twice.csv", Peers.trucks.replace("T2", "T1"))
    run = run_command(
      each(
        "",
        "missing.csv",
        "twice.csv",
        "trucks.csv --max-lookups -1",
        "ROUTER_URL=nonsense trucks.csv",
      )
    )
    expect run.exit_code == 2 and run.stdout == "" and Peers.asked.is_empty()
  })
}

test "the plan is as good as if every route had been bought" (seed: u32) {
  var world = World(seed, first_free: each(60, -90))  // In the second, most are free already.
  if each(false, true) { world = world.with_bookings(seed) }
  with_servers(() => {
    set_up(world)
    run = run_command("trucks.csv")
    expect run.exit_code == 0 and world.check_report(run.stdout, Peers.asked) == world.best_score()
    expect reported_lookups(run.stdout) == Peers.asked.size
    expect count_legs(Peers.asked) == Peers.asked.size
    named = run.stderr.lines().filter(line => line.contains("is booked"))
    expect named.map(line => "{line.trim_prefix("empty-miles: ").cut(',').0}")
      == world.unmet_bookings(run.stdout)
  })
}
