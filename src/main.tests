// These tests run the real main against fake servers, on a simulated network and clock.
import server/scenarios {
  CommandResult, Peers, run_command, set_peer, start_command, wait, write_file,
}
import ./model { World }
import ./sample_markets { lake_country, nine_vans }
import ./samples { Posting, posting }
import ./servers { Rebuff, Road, count_legs, server_settings }
import ./scenes/output { reported_lookups }
import ./scenes/setup { Budget, set_up }

with scenarios
with Peers = lake_country()

pub fn with_servers(scene: fn()) {
  (variables, trucks) = (server_settings(), Peers.trucks)
  scenarios.run(
    main,
    autostart: false,
    settings: variables.map(variable => variable[..]),
    files: [("trucks.csv", trucks)],
    scene,
  )
}

test "it solves again until every pairing is confirmed" {
  with_servers(() => {
    expect run_command("trucks.csv") == CommandResult {
      stdout: """
        TRUCK  LOAD  EMPTY MILES  ARRIVES           PICKS UP          CLOSES
        T1     L2          124.3  2027-03-01 12:30  2027-03-01 12:30  2027-03-01 21:00
        T2     L3           80.8  2027-03-01 12:00  2027-03-01 12:00  2027-03-01 21:00

        UNCOVERED  WHY
        L1         each truck that might get there has another load
        L4         no suitable truck can get there in time

        Planned at 2027-03-01 09:00. All times are UTC.
        Covers 2 of 4 loads, with 205.1 empty miles.
        Lookups used: 3
        This is the best plan: no untested pairing could improve it.

        """,
    }

    expect Peers.asked.size == 3
  })
}

test "when the budget runs out, it prints what's confirmed and what more could be gained" {
  with_servers(() => {
    run = run_command("trucks.csv --max-lookups 2")
    expect run.exit_code == 1 and Peers.asked.size == 2
    expect run.stdout.contains("T1     L1") and run.stdout.contains("could save up to 83 miles")
    expect run.stderr == "empty-miles: stopped at the limit of --max-lookups\n"

    expect run_command("trucks.csv --max-lookups 0").stdout.contains("up to 2 more loads")
    expect Peers.asked.size == 2
    expect run_command("trucks.csv --max-lookups 3").exit_code == 0
  })
}

test "a routing server that refuses us or is down leaves the plan in doubt" {
  with_servers(() => {
    set_peer("router", each(:status(402), :status(500), :stall, :drop, :down))
    run = run_command("trucks.csv")
    expect run.exit_code == 1 and run.stdout.starts_with("No pairings.")
    expect run.stderr.contains("the last failed lookup: ")
  })
}

test "a routing server that's only ever wrong is given up after eight lookups" {
  with_servers(() => {
    Peers.postings = List.filled_by(20, at => posting("L{at}", F64(at) / 4.0))
    set_peer("router", :status(404))
    run = run_command("trucks.csv")
    expect run.exit_code == 1 and reported_lookups(run.stdout) == 8
    expect run.stderr.ends_with("stopped, because the routing server keeps failing\n")
  })
}

test "four routes are asked for at once" with Peers = nine_vans() {
  with_servers(() => {
    set_peer("router", :slow(5s))
    process = start_command("trucks.csv")
    wait(2s)
    process.signal(:term)
    expect process.wait_for_exit(1s) == 1 and reported_lookups(process.stdout()) == 4
  })
}

test "a route that beats its guess leaves the plan in doubt" {
  with_servers(() => {
    Peers.roads[2].meters = 100_000
    run = run_command("trucks.csv")
    expect run.exit_code == 1 and run.stdout.contains("Covers 2 of 4") and Peers.asked.size == 3
    expect run.stdout.ends_with("a route beat its straight-line guess, so untested ones may too.\n")
  })
}

test "a truck that's made late by a slow lookup isn't sent" {
  with_servers(() => {
    write_file("trucks.csv", Peers.trucks.replace("T10", "T08"))
    Peers.roads = [Road { from: 0.0, to: 1.0, meters: 300_000, seconds: 43_195 }]
    expect run_command("trucks.csv").stdout.contains("Covers 1 of 4")

    set_peer("router", :slow(6s))
    expect run_command("trucks.csv").stdout.contains("Covers 0 of 4")
  })
}

test "a bad posting is named, and the plan isn't called the best" {
  with_servers(() => {
    Peers.postings.push(Posting { ..posting("L5", 0.0), weight: -1 })
    run = run_command("trucks.csv")
    expect run.exit_code == 1 and run.stdout.contains("Covers 2 of 4")
    expect run.stderr.contains("skipped posting 1 on page 3") and run.stderr.contains("weight_lb")
  })
}

test "nothing is bought if the board can't be read" {
  with_servers(() => {
    set_peer("board", each(:status(401), :status(503), :down))
    run = run_command("trucks.csv")
    expect run.exit_code == 3 and run.stdout == "" and Peers.asked.is_empty()
  })
}

test "a bad file, option or setting exits with 2" {
  with_servers(() => {
    write_file("twice.csv", Peers.trucks.replace("T2", "T1"))
    run = run_command(
      each(
        "",
        "missing.csv",
        "twice.csv",
        "trucks.csv --max-lookups -1",
        "ROUTER_URL=nonsense trucks.csv",
      )
    )
    expect run.exit_code == 2 and run.stdout == "" and Peers.asked.is_empty()
  })
}

test "the plan is as good as if every route had been bought" (seed: u32) {
  var world = World(seed, first_free: each(60, -90))  // In the second, most are free already.
  if each(false, true) { world = world.with_bookings(seed) }
  with_servers(() => {
    set_up(world)
    run = run_command("trucks.csv")
    expect run.exit_code == 0 and world.check_report(run.stdout, Peers.asked) == world.best_score()
    expect reported_lookups(run.stdout) == Peers.asked.size
    expect count_legs(Peers.asked) == Peers.asked.size
    named = run.stderr.lines().filter(line => line.contains("is booked"))
    expect named.map(line => "{line.trim_prefix("empty-miles: ").cut(',').0}")
      == world.unmet_bookings(run.stdout)
  })
}

test "with a budget and a flaky server, the plan is sound and the bill is no higher than reported" (
  seed: u32,
  budget: Budget,
) {
  world = if each(false, true) { World(seed).with_bookings(seed) } else { World(seed) }
  with_servers(() => {
    set_up(world)
    set_peer("router", :flaky(30), optional: true)
    run = run_command("trucks.csv --max-lookups {budget}")
    wait(1m)  // The server may act on a call late.
    _ = world.check_report(run.stdout, Peers.asked)
    expect run.exit_code == if run.stdout.contains("This is the best plan") { 0 } else { 1 }
    expect Peers.asked.size <= reported_lookups(run.stdout) <= budget
  })
}

test "whatever fails, a plan that's called the best is the best" {
  with_servers(() => {
    run = simulate(() => run_command("trucks.csv --max-lookups 4"))
    wait(1m)
    expect Peers.asked.size <= 4
    expect (run.exit_code == 0) == run.stdout.contains("This is the best plan")
    if run.exit_code == 0 {
      expect run.stdout.contains("Covers 2 of 4 loads, with 205.1 empty")
    }
  })
}

test "two trucks whose places agree to six places share a lookup" {
  with_servers(() => {
    // These are 1 cm apart, but round to 6 m and 7 m east of Greenwich.
    rows = Peers.trucks.replace("T1,0,0,", "T1,0,0.0000583,").replace("T2,0,5,", "T2,0,0.0000584,")
    write_file("trucks.csv", rows)
    Peers.postings = [posting("L1", 1.0), posting("L2", 1.0)]
    expect run_command("trucks.csv").exit_code == 0 and Peers.asked.size == 1
  })
}

test "a refusal whose body is cut off still stops the buying" {
  with_servers(() => {
    Peers.rebuffs = [Rebuff { status: 402, is_cut_off: true }]
    run = run_command("trucks.csv")
    expect run.stderr.contains("the routing server can't be used") and Peers.asked.size == 2
  })
}

// For a spell of lookups, the server turns each away in the same way, or else answers it.
data Spell { lookups: SpellLength, mood: Mood, wait: SpellWait, is_cut_off: Bool }
type SpellLength = Int where 1 <= it <= 13
type SpellWait = Int where 0 <= it <= 130
type Mood = throttled | overloaded | willing | unpaid

table status_for(mood: Mood) -> Int? {
  :throttled  => 429
  :overloaded => 503
  :willing    => none
  :unpaid     => 402
}

test "no lookup is sent while the server has told us to wait, or after it has told us to stop" (
  spells: List<Spell>,
) with Peers = nine_vans() {
  with_servers(() => {
    Peers.rebuffs = spells.flat_map(spell => {
      rebuff = status_for(spell.mood).map(status => {
        Rebuff { status, wait_seconds: spell.wait, is_cut_off: spell.is_cut_off }
      })

      List.filled(spell.lookups, rebuff)
    })

    // A reply takes a second, so lookups that are closer than that were sent before it came.
    set_peer("router", :slow(1s))
    process = start_command("trucks.csv")
    _ = process.wait_for_exit(2h)
    for at, lookup in Peers.asked {
      some(some(rebuff)) = Peers.rebuffs.get(at) else continue
      next = Peers.asked.first_where(later => later.at >= lookup.at + 1s) else continue
      expect rebuff.status != 402 and rebuff.wait_seconds <= 120
      expect next.at >= lookup.at + Duration.from_seconds(rebuff.wait_seconds)
    }
  })
}
