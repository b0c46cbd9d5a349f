// What's sent to the routing server: its budget, its failures and its waits.
import server/scenarios { Peers, run_command, set_peer, start_command, wait, write_file }
import ../main { with_servers }
import ../model { World }
import ../sample_markets { lake_country, nine_vans }
import ../samples { posting }
import ../servers { Rebuff }
import ./output { reported_lookups }
import ./setup { Budget, set_up }

with scenarios
with Peers = lake_country()

test "four routes are asked for at once" with Peers = nine_vans() {
  with_servers(() => {
    set_peer("router", :slow(5s))
    process = start_command("trucks.csv")
    wait(2s)
    process.signal(:term)
    expect process.wait_for_exit(1s) == 1 and reported_lookups(process.stdout()) == 4
  })
}

test "two trucks whose places agree to six places share a lookup" {
  with_servers(() => {
    // These are 1 cm apart, but round to 6 m and 7 m east of Greenwich.
    rows = Peers.trucks.replace("T1,0,0,", "T1,0,0.0000583,").replace("T2,0,5,", "T2,0,0.0000584,")
    write_file("trucks.csv", rows)
    Peers.postings = [posting("L1", 1.0), posting("L2", 1.0)]
    expect run_command("trucks.csv").exit_code == 0 and Peers.asked.size == 1
  })
}

test "when the budget runs out, it prints what's confirmed and what more could be gained" {
  with_servers(() => {
    run = run_command("trucks.csv --max-lookups 2")
    expect run.exit_code == 1 and Peers.asked.size == 2
    expect run.stdout.contains("T1     L1") and run.stdout.contains("could save up to 83 miles")
    expect run.stderr == "empty-miles: stopped at the limit of --max-lookups\n"

    expect run_command("trucks.csv --max-lookups 0").stdout.contains("up to 2 more loads")
    expect Peers.asked.size == 2
    expect run_command("trucks.csv --max-lookups 3").exit_code == 0
  })
}

test "with a budget and a flaky server, the plan is sound and the bill is no higher than reported" (
  seed: u32,
  budget: Budget,
) {
  world = if each(false, true) { World(seed).with_bookings(seed) } else { World(seed) }
  with_servers(() => {
    set_up(world)
    set_peer("router", :flaky(30), optional: true)
    run = run_command("trucks.csv --max-lookups {budget}")
    wait(1m)  // The server may act on a call late.
    _ = world.check_report(run.stdout, Peers.asked)
    expect run.exit_code == if run.stdout.contains("This is the best plan") { 0 } else { 1 }
    expect Peers.asked.size <= reported_lookups(run.stdout) <= budget
  })
}

test "a routing server that refuses us or is down leaves the plan in doubt" {
  with_servers(() => {
    set_peer("router", each(:status(402), :status(500), :stall, :drop, :down))
    run = run_command("trucks.csv")
    expect run.exit_code == 1 and run.stdout.starts_with("No pairings.")
    expect run.stderr.contains("the last failed lookup: ")
  })
}

test "a routing server that's only ever wrong is given up after eight lookups" {
  with_servers(() => {
    Peers.postings = List.filled_by(20, at => posting("L{at}", F64(at) / 4.0))
    set_peer("router", :status(404))
    run = run_command("trucks.csv")
    expect run.exit_code == 1 and reported_lookups(run.stdout) == 8
    expect run.stderr.ends_with("stopped, because the routing server keeps failing\n")
  })
}

test "a refusal whose body is cut off still stops the buying" {
  with_servers(() => {
    Peers.rebuffs = [Rebuff { status: 402, is_cut_off: true }]
    run = run_command("trucks.csv")
    expect run.stderr.contains("the routing server can't be used") and Peers.asked.size == 2
  })
}

test "whatever fails, a plan that's called the best is the best" {
  with_servers(() => {
    run = simulate(() => run_command("trucks.csv --max-lookups 4"))
    wait(1m)
    expect Peers.asked.size <= 4
    expect (run.exit_code == 0) == run.stdout.contains("This is the best plan")
    if run.exit_code == 0 {
      expect run.stdout.contains("Covers 2 of 4 loads, with 205.1 empty")
    }
  })
}

// For a spell of lookups, the server turns each away in the same way, or else answers it.
data Spell { lookups: SpellLength, mood: Mood, wait: SpellWait, is_cut_off: Bool }
type SpellLength = Int where 1 <= it <= 13
type SpellWait = Int where 0 <= it <= 130
type Mood = throttled | overloaded | willing | unpaid

table status_for(mood: Mood) -> Int? {
  :throttled  => 429
  :overloaded => 503
  :willing    => none
  :unpaid     => 402
}

test "no lookup is sent while the server has told us to wait, or after it has told us to stop" (
  spells: List<Spell>,
) with Peers = nine_vans() {
  with_servers(() => {
    Peers.rebuffs = spells.flat_map(spell => {
      rebuff = status_for(spell.mood).map(status => {
        Rebuff { status, wait_seconds: spell.wait, is_cut_off: spell.is_cut_off }
      })

      List.filled(spell.lookups, rebuff)
    })

    // A reply takes a second, so lookups that are closer than that were sent before it came.
    set_peer("router", :slow(1s))
    process = start_command("trucks.csv")
    _ = process.wait_for_exit(2h)
    for at, lookup in Peers.asked {
      some(some(rebuff)) = Peers.rebuffs.get(at) else continue
      next = Peers.asked.first_where(later => later.at >= lookup.at + 1s) else continue
      expect rebuff.status != 402 and rebuff.wait_seconds <= 120
      expect next.at >= lookup.at + Duration.from_seconds(rebuff.wait_seconds)
    }
  })
}
