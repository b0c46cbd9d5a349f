// Places that are set aside, since they keep getting no route.
import random
import server/scenarios { CommandResult, Peers, main_host, run_command, start_command, write_file }
import ../main { with_servers }
import ../model { World, town, towns }
import ../sample_markets {
  broken_server, dock_in_the_lake, lake, load_at, truck_in_the_lake, two_vans,
}
import ../samples { on_equator }
import ../servers { Ends, Lookup, Rebuff }
import ./output {
  Gist, gist, reason_in, reported_lookups, set_aside_line, trucks_taken, unconfirmed, unmet_line,
}
import ./setup { book, set_up }

with scenarios
with Peers = truck_in_the_lake(20)

test "a truck in a lake is set aside after five lookups" {
  with_servers(() => {
    run = run_command("trucks.csv")
    expect gist(run) == Gist { pairings: ["T1 R1 8.3"], miles: 8.3, lookups: 6, exit_code: 1 }
    expect Peers.asked.size == 6
    expect run.stdout.ends_with("untested pairings could cover up to 1 more load.\n")
    expect run.stderr == set_aside_line("truck TX")
  })
}

test "if that truck's legs get 400, they stay untested" {
  with_servers(() => {
    usual = run_command("trucks.csv")
    Peers.blocked_status = 400
    stderr = set_aside_line("truck TX") + "empty-miles: the last failed lookup: status 400\n"
    stdout = usual.stdout.replace("no suitable truck can get there in time", unconfirmed)
    expect stdout != usual.stdout
    expect run_command("trucks.csv") == CommandResult { ..usual, stdout, stderr }
  })
}

test "a load whose only leg got 400 might still be reached" with Peers = truck_in_the_lake(5) {
  with_servers(() => {
    write_file("trucks.csv", Peers.trucks.lines()[..2].join("\n"))
    Peers.postings.truncate(5)
    Peers.blocked_status = 400
    run = run_command("trucks.csv")
    expect run.stdout == """
      No pairings.

      UNCOVERED  WHY
      V1         {unconfirmed}
      V2         {unconfirmed}
      V3         {unconfirmed}
      V4         {unconfirmed}
      V5         {unconfirmed}

      Planned at 2027-03-01 09:00. All times are UTC.
      Covers 0 of 5 loads, with 0.0 empty miles.
      Lookups used: 5
      There may be a better plan: untested pairings could cover up to 1 more load.

      """
    expect run.stderr.starts_with(set_aside_line("truck TX")) and run.exit_code == 1
    expect main_host().edit_disk(disk => disk.files.keys()) == ["trucks.csv"]
  })
}

test "a plan is the best if setting aside leaves nothing out" with Peers = truck_in_the_lake(5) {
  with_servers(() => {
    run = run_command("trucks.csv")
    expect gist(run) == Gist { pairings: ["T1 R1 8.3"], miles: 8.3, lookups: 6 }
    expect run.stderr == set_aside_line("truck TX")

    // A 400 doesn't say that there's no route, so it leaves its leg untested.
    Peers.blocked_status = 400
    turned_down = run_command("trucks.csv")
    expect turned_down.exit_code == 1 and turned_down.stdout.contains("up to 1 more load")
  })
}

test "a route starts the count again, and can still be used" {
  with_servers(() => {
    out_of_reach = Peers.postings.filter(load => load.id != "V16")
    Peers.blocked = out_of_reach.map(load => :leg(lake, load.place))
    run = run_command("trucks.csv")
    expect gist(run).pairings == ["TX V16 86.1", "T1 R1 8.3"] and gist(run).lookups == 11
    expect run.stdout.contains("untested pairings could save up to")
    expect run.stderr == set_aside_line("truck TX") and run.exit_code == 1
  })
}

test "a truck that's set aside is named before an unmet booking" with Peers = two_vans() {
  with_servers(() => {
    Peers.postings = List.filled_by(6, at => load_at("L{at + 1}", F64(421 + at) / 10.0))
    Peers.blocked = Peers.postings.map(load => :place(load.place))
    book(["L9", ""])
    run = run_command("trucks.csv")
    expect run.stderr
      == set_aside_line("truck T2") + unmet_line("T1", "L9", "that load wasn't found on the board")
    expect gist(run)
      == Gist { pairings: [], miles: 0.0, bookings: "0 of 1", lookups: 5, exit_code: 1 }
    for number in 1..=5 { expect reason_in(run.stdout, "L{number}") == trucks_taken }
    expect reason_in(run.stdout, "L6") == unconfirmed
    expect run.stdout.ends_with("untested pairings could cover up to 1 more load.\n")
  })
}

test "a dock that gets 400 doesn't stop the buying" with Peers = dock_in_the_lake() {
  with_servers(() => {
    run = run_command("trucks.csv")
    expect gist(run).pairings == ["T0 L1 82.8"] and run.exit_code == 1
    expect Peers.asked.count(lookup => lookup.ends.has(lake)) <= 8

    names = List.filled_by(12, at => set_aside_line("load X{at}"))
    expect run.stderr == names.join("") + "empty-miles: the last failed lookup: status 400\n"
  })
}

test "a server that answers 400 to everything stops the buying" with Peers = broken_server() {
  with_servers(() => {
    run = run_command("trucks.csv")
    expect reported_lookups(run.stdout) == 8 and Peers.asked.size == 8 and run.exit_code == 1
    expect run.stderr.contains("keeps failing") and not run.stderr.contains("set aside")
  })
}

// Lookups that are sent together can reach the server in any order, but the shortest was asked
// first. A reply has to take a second, so that they can be told from the next.
fn in_order_asked() -> List<Lookup> {
  lookups = Peers.asked
  lookups.sorted_by(lookup => {
    sent_before = lookups.count(other => other.at < lookup.at - 500ms)
    (sent_before, (lookup.ends.from.lon - lookup.ends.to.lon).abs())
  })
}

// When the reply came that was this place's fifth miss in a row, going by the server's own log.
fn fifth_miss_at(place: F64, order: [Lookup]) -> Moment? {
  var misses = 0
  for lookup in order {
    if not lookup.ends.has(on_equator(place)) { continue }
    reply = lookup.reply
    if reply.body.contains("meters") { misses = 0 }
    if reply.body.contains("no_route") or reply.status == 400 { misses += 1 }
    if misses == 5 { return lookup.at + Duration.from_ms(reply.delay_ms) }
  }

  none
}

// Every leg to or from one of these towns gets 400.
fn turn_down(places: [F64]) {
  Peers.blocked = places.map(place => :place(on_equator(place)))
  Peers.blocked_status = 400
}

test "wherever the lakes are, nothing is bought for a place after its fifth miss in a row" (
  seed: u32,
) {
  var rng = random.new(seed +% 1)
  (lakes, rejected) = (List.filled_by(3, _ => town(rng.below(towns))), [town(rng.below(towns))])
  world = World.lopsided(seed, lakes[..] + rejected)
  with_servers(() => {
    set_up(world)
    turn_down(rejected)

    // Replies overtake each other, and some lookups fail for reasons that aren't a place's fault.
    Peers.delays_ms = List.filled_by(99, _ => 1000 + rng.below(3000))
    Peers.rebuffs = List.filled_by(99, _ => {
      if rng.below(6) == 0 { Rebuff { status: [404, 503, 503][rng.below(3)] } } else { none }
    })

    process = start_command("trucks.csv")
    _ = process.wait_for_exit(1h)
    _ = world.check_report(process.stdout(), Peers.asked)
    expect reported_lookups(process.stdout()) == Peers.asked.size

    order = in_order_asked()
    set_aside = List.filled_by(towns, town).filter(place => fifth_miss_at(place, order) is not none)
    for lookup in Peers.asked {
      Ends { from, to } = lookup.ends
      deadlines = [from.lon, to.lon].filter_map(place => fifth_miss_at(place, order))
      expect deadlines.all(time => lookup.at < time)
    }

    named = process.stderr().lines().filter(line => line.contains("set aside"))
    expect named.map(line => "{line}\n")
      == world.names_at(set_aside).map(name => set_aside_line(name))
  })
}

test "while the server works, a few bad places don't keep a truck from a good load" (seed: u32) {
  var rng = random.new(seed +% 1)
  rejected = List.filled_by(rng.below(8), _ => town(rng.below(towns)))
  world = World.lopsided(seed, rejected)
  with_servers(() => {
    set_up(world)
    turn_down(rejected)
    Peers.delays_ms = List.filled(99, 1000)
    run = run_command("trucks.csv")
    expect not run.stderr.contains("stopped")

    // The plan is at least as good as any that keeps clear of the places that were set aside.
    order = in_order_asked()
    set_aside = List.filled_by(towns, town).filter(place => fifth_miss_at(place, order) is not none)
    (score, rival) =
      (world.check_report(run.stdout, Peers.asked), world.without_roads_to(set_aside).best_score())
    expect (-score.covered, score.meters) <= (-rival.covered, rival.meters)
  })
}
