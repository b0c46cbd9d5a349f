// These tests run the real main against fake servers, on a simulated network and clock.
import server/scenarios {
  CommandResult, Peers, run_command, set_disk_fault, set_peer, start_command, wait, write_file,
}
import ./model { World }
import ./sample_markets { lake_country, nine_vans, two_vans }
import ./samples { Posting, posting }
import ./servers { Rebuff, Road, count_legs, server_settings, stalling_after }
import ./scenes/output { gist, nearest, reported_lookups }
import ./scenes/setup {
  Budget, book, expect_trucks_refused, header, keeping, saved, set_up, t1_to_l1, t2_to_l2,
}

with scenarios
with Peers = lake_country()

pub fn with_servers(scene: fn()) {
  (variables, trucks) = (server_settings(), Peers.trucks)
  scenarios.run(
    main,
    autostart: false,
    settings: variables.map(variable => variable[..]),
    files: [("trucks.csv", trucks)],
    scene,
  )
}

test "it solves again until every pairing is confirmed" {
  with_servers(() => {
    expect run_command("trucks.csv") == CommandResult {
      stdout: """
        TRUCK  LOAD  EMPTY MILES  ARRIVES           PICKS UP          CLOSES
        T1     L2          124.3  2027-03-01 12:30  2027-03-01 12:30  2027-03-01 21:00
        T2     L3           80.8  2027-03-01 12:00  2027-03-01 12:00  2027-03-01 21:00

        UNCOVERED  WHY
        L1         each truck that might get there has another load
        L4         no suitable truck can get there in time

        Planned at 2027-03-01 09:00. All times are UTC.
        Covers 2 of 4 loads, with 205.1 empty miles.
        Lookups used: 3
        This is the best plan: no untested pairing could improve it.

        """,
    }

    expect Peers.asked.size == 3
  })
}

test "when the budget runs out, it prints what's confirmed and what more could be gained" {
  with_servers(() => {
    run = run_command("trucks.csv --max-lookups 2")
    expect run.exit_code == 1 and Peers.asked.size == 2
    expect run.stdout.contains("T1     L1") and run.stdout.contains("could save up to 83 miles")
    expect run.stderr == "empty-miles: stopped at the limit of --max-lookups\n"

    expect run_command("trucks.csv --max-lookups 0").stdout.contains("up to 2 more loads")
    expect Peers.asked.size == 2
    expect run_command("trucks.csv --max-lookups 3").exit_code == 0
  })
}

test "a routing server that refuses us or is down leaves the plan in doubt" {
  with_servers(() => {
    set_peer("router", each(:status(402), :status(500), :stall, :drop, :down))
    run = run_command("trucks.csv")
    expect run.exit_code == 1 and run.stdout.starts_with("No pairings.")
    expect run.stderr.contains("the last failed lookup: ")
  })
}

test "a routing server that's only ever wrong is given up after eight lookups" {
  with_servers(() => {
    Peers.postings = List.filled_by(20, at => posting("L{at}", F64(at) / 4.0))
    set_peer("router", :status(404))
    run = run_command("trucks.csv")
    expect run.exit_code == 1 and reported_lookups(run.stdout) == 8
    expect run.stderr.ends_with("stopped, because the routing server keeps failing\n")
  })
}

test "four routes are asked for at once" with Peers = nine_vans() {
  with_servers(() => {
    set_peer("router", :slow(5s))
    process = start_command("trucks.csv")
    wait(2s)
    process.signal(:term)
    expect process.wait_for_exit(1s) == 1 and reported_lookups(process.stdout()) == 4
  })
}

test "a route that beats its guess leaves the plan in doubt" {
  with_servers(() => {
    Peers.roads[2].meters = 100_000
    run = run_command("trucks.csv")
    expect run.exit_code == 1 and run.stdout.contains("Covers 2 of 4") and Peers.asked.size == 3
    expect run.stdout.ends_with("a route beat its straight-line guess, so untested ones may too.\n")
  })
}

test "a truck that's made late by a slow lookup isn't sent" {
  with_servers(() => {
    write_file("trucks.csv", Peers.trucks.replace("T10", "T08"))
    Peers.roads = [Road { from: 0.0, to: 1.0, meters: 300_000, seconds: 43_195 }]
    expect run_command("trucks.csv").stdout.contains("Covers 1 of 4")

    set_peer("router", :slow(6s))
    expect run_command("trucks.csv").stdout.contains("Covers 0 of 4")
  })
}

test "Ctrl-C prints a plan from the routes that were already bought" {
  with_servers(() => {
    set_peer("router", :slow(5s))
    process = start_command("trucks.csv")
    wait(7s)
    process.signal(:int)
    expect process.wait_for_exit(1s) == 1 and process.stderr().contains("interrupted")
    expect process.stdout().contains("T1     L1") and reported_lookups(process.stdout()) == 3
  })
}

test "a bad posting is named, and the plan isn't called the best" {
  with_servers(() => {
    Peers.postings.push(Posting { ..posting("L5", 0.0), weight: -1 })
    run = run_command("trucks.csv")
    expect run.exit_code == 1 and run.stdout.contains("Covers 2 of 4")
    expect run.stderr.contains("skipped posting 1 on page 3") and run.stderr.contains("weight_lb")
  })
}

test "nothing is bought if the board can't be read" {
  with_servers(() => {
    set_peer("board", each(:status(401), :status(503), :down))
    run = run_command("trucks.csv")
    expect run.exit_code == 3 and run.stdout == "" and Peers.asked.is_empty()
  })
}

test "a bad file, option or setting exits with 2" {
  with_servers(() => {
    write_file("twice.csv", Peers.trucks.replace("T2", "T1"))
    run = run_command(
      each(
        "",
        "missing.csv",
        "twice.csv",
        "trucks.csv --max-lookups -1",
        "ROUTER_URL=nonsense trucks.csv",
      )
    )
    expect run.exit_code == 2 and run.stdout == "" and Peers.asked.is_empty()
  })
}

test "the plan is as good as if every route had been bought" (seed: u32) {
  var world = World(seed, first_free: each(60, -90))  // In the second, most are free already.
  if each(false, true) { world = world.with_bookings(seed) }
  with_servers(() => {
    set_up(world)
    run = run_command("trucks.csv")
    expect run.exit_code == 0 and world.check_report(run.stdout, Peers.asked) == world.best_score()
    expect reported_lookups(run.stdout) == Peers.asked.size
    expect count_legs(Peers.asked) == Peers.asked.size
    named = run.stderr.lines().filter(line => line.contains("is booked"))
    expect named.map(line => "{line.trim_prefix("empty-miles: ").cut(',').0}")
      == world.unmet_bookings(run.stdout)
  })
}

test "with a budget and a flaky server, the plan is sound and the bill is no higher than reported" (
  seed: u32,
  budget: Budget,
) {
  world = if each(false, true) { World(seed).with_bookings(seed) } else { World(seed) }
  with_servers(() => {
    set_up(world)
    set_peer("router", :flaky(30), optional: true)
    run = run_command("trucks.csv --max-lookups {budget}")
    wait(1m)  // The server may act on a call late.
    _ = world.check_report(run.stdout, Peers.asked)
    expect run.exit_code == if run.stdout.contains("This is the best plan") { 0 } else { 1 }
    expect Peers.asked.size <= reported_lookups(run.stdout) <= budget
  })
}

test "whatever fails, a plan that's called the best is the best" {
  with_servers(() => {
    run = simulate(() => run_command("trucks.csv --max-lookups 4"))
    wait(1m)
    expect Peers.asked.size <= 4
    expect (run.exit_code == 0) == run.stdout.contains("This is the best plan")
    if run.exit_code == 0 {
      expect run.stdout.contains("Covers 2 of 4 loads, with 205.1 empty")
    }
  })
}

test "two trucks whose places agree to six places share a lookup" {
  with_servers(() => {
    // These are 1 cm apart, but round to 6 m and 7 m east of Greenwich.
    rows = Peers.trucks.replace("T1,0,0,", "T1,0,0.0000583,").replace("T2,0,5,", "T2,0,0.0000584,")
    write_file("trucks.csv", rows)
    Peers.postings = [posting("L1", 1.0), posting("L2", 1.0)]
    expect run_command("trucks.csv").exit_code == 0 and Peers.asked.size == 1
  })
}

test "a truck or a load whose id is repeated with a stray space isn't used twice" {
  with_servers(() => {
    Peers.postings = [posting("L1", 1.0), posting("L1 ", 1.0)]
    Peers.roads.push(Road { from: 5.0, to: 1.0, meters: 500_000, seconds: 20_000 })
    expect run_command("trucks.csv").stdout.contains("Covers 1 of 1 load,")

    write_file("trucks.csv", Peers.trucks.replace("T2", "T1\u{a0}"))
    run = run_command("trucks.csv")
    expect run.exit_code == 2 and run.stderr.contains("truck T1 is listed twice")
  })
}

// Ways to change a name that a reader of the report wouldn't see.
type Disguise =
  | space_before(Space)
  | space_after(Space)
  | other_space(Space)
  | hidden(Hidden, at: u8)
  | split_accent

table Space | text: Str {
  plain     | " "
  tab       | "\t"
  no_break  | "\u{a0}"
  thin      | "\u{2009}"
  wide      | "\u{3000}"
}

table Hidden      | char: Char {
  soft_hyphen     | '\u{ad}'
  zero_width      | '\u{200b}'
  left_to_right   | '\u{200e}'
  byte_order_mark | '\u{feff}'
}

fn disguised(name: Str, disguises: [Disguise]) -> Text {
  var text = copy name
  for disguise in disguises {
    match disguise {
      :space_before(space) => text = "{space.text}{text}"
      :space_after(space) => text += space.text
      :other_space(space) => text = text.replace(" ", space.text)
      :hidden(hidden, at) => {
        var chars = text.char_list()
        chars.insert(Int(at) % (chars.size + 1), hidden.char)
        text = chars.map(char => "{char}").join("")
      }
      :split_accent => text = text.replace("\u{e9}", "e\u{301}")
    }
  }

  text
}

test "names that read the same are the same, and those that don't are not" (
  disguises: List<Disguise>,
) {
  (id, van) = (disguised("Jos\u{e9} 1", disguises), disguised("van", disguises))
  trucks = Peers.trucks.replace("T1,", "Jos\u{e9} 1,")
  with_servers(() => {
    Peers.postings = [posting("Jos\u{e9} 1", 1.0), posting("Jose 1", 6.0)]
    write_file("trucks.csv", trucks)
    plain = run_command("trucks.csv")
    expect plain.stdout.contains("Covers 2 of 2 loads")

    Peers.postings.push(Posting { ..posting(id, 1.0), trailer: van })
    write_file("trucks.csv", Peers.trucks.replace("T1,", "{id},").replace("van", van))
    expect run_command("trucks.csv") == plain

    write_file("trucks.csv", trucks.replace("T2", id))
    expect run_command("trucks.csv").stderr.contains("is listed twice")

    write_file("trucks.csv", trucks.replace("T2", disguised("", disguises)))
    expect run_command("trucks.csv").stderr.contains("can't be blank")
  })
}

test "a refusal whose body is cut off still stops the buying" {
  with_servers(() => {
    Peers.rebuffs = [Rebuff { status: 402, is_cut_off: true }]
    run = run_command("trucks.csv")
    expect run.stderr.contains("the routing server can't be used") and Peers.asked.size == 2
  })
}

// For a spell of lookups, the server turns each away in the same way, or else answers it.
data Spell { lookups: SpellLength, mood: Mood, wait: SpellWait, is_cut_off: Bool }
type SpellLength = Int where 1 <= it <= 13
type SpellWait = Int where 0 <= it <= 130
type Mood = throttled | overloaded | willing | unpaid

table status_for(mood: Mood) -> Int? {
  :throttled  => 429
  :overloaded => 503
  :willing    => none
  :unpaid     => 402
}

test "no lookup is sent while the server has told us to wait, or after it has told us to stop" (
  spells: List<Spell>,
) with Peers = nine_vans() {
  with_servers(() => {
    Peers.rebuffs = spells.flat_map(spell => {
      rebuff = status_for(spell.mood).map(status => {
        Rebuff { status, wait_seconds: spell.wait, is_cut_off: spell.is_cut_off }
      })

      List.filled(spell.lookups, rebuff)
    })

    // A reply takes a second, so lookups that are closer than that were sent before it came.
    set_peer("router", :slow(1s))
    process = start_command("trucks.csv")
    _ = process.wait_for_exit(2h)
    for at, lookup in Peers.asked {
      some(some(rebuff)) = Peers.rebuffs.get(at) else continue
      next = Peers.asked.first_where(later => later.at >= lookup.at + 1s) else continue
      expect rebuff.status != 402 and rebuff.wait_seconds <= 120
      expect next.at >= lookup.at + Duration.from_seconds(rebuff.wait_seconds)
    }
  })
}

test "a reply that came before Ctrl-C is saved" with Peers = two_vans() {
  with_servers(() => {
    Peers.delays_ms = stalling_after(1)
    write_file("routes.csv", header + "junk\n")
    process = start_command(keeping)
    wait(2s)
    process.signal(each(:int, :term))
    expect process.wait_for_exit(1s) == 1 and process.stderr().ends_with("interrupted\n")

    // It's dated when the lookup that was sent with it ended.
    row = if Peers.asked[0].ends.from.lat == 41.0 { t1_to_l1 } else { t2_to_l2 }
    expect saved() == header + row.replace("09:00:00", "09:00:02")
  })
}

// The simulated clock doesn't count computing, so a slow disk stands in for a large market.
test "whenever Ctrl-C comes, and however long the rest takes, there's a sound plan" (seed: u32) {
  world = World.lopsided(seed, [])
  with_servers(() => {
    set_up(world)
    _ = run_command("trucks.csv")
    needed = replace(edit Peers.asked, []).size
    if needed == 0 { return }

    // The signal comes during this lookup.
    Peers.delays_ms = List.filled(Int(seed) % needed, 0) + [5000]
    process = start_command(keeping)
    wait(2s)
    set_disk_fault(:slow(each(2m, 20m)), optional: true)
    process.signal(each(:int, :term))
    exit_code = process.wait_for_exit(24h)
    expect exit_code == if process.stdout().contains("is the best") { 0 } else { 1 }
    _ = world.check_report(process.stdout(), Peers.asked)
    expect reported_lookups(process.stdout()) == Peers.asked.size
  })
}

test "a second Ctrl-C doesn't wait for the plan" with Peers = two_vans() {
  with_servers(() => {
    Peers.delays_ms = stalling_after(1)
    process = start_command(keeping)
    wait(2s)
    set_disk_fault(:slow(1h))
    process.signal(:int)
    wait(1m)
    process.signal(:int)
    expect process.wait_for_exit(1s) == 130 and process.stdout() == ""
  })
}

test "a trailer's name matches whichever space it has" with Peers = two_vans() {
  with_servers(() => {
    write_file("trucks.csv", Peers.trucks.replace("van", "dry van"))
    trailer = each("dry\u{a0}van", "dry\u{2009}van", "dry\u{202f}van")
    for edit load in Peers.postings { load.trailer = trailer }
    expect gist(run_command("trucks.csv")) == nearest
  })
}

test "a booking matches its load whichever space it has" with Peers = two_vans() {
  with_servers(() => {
    Peers.postings[1].id = "L 2"
    book(["L\u{a0}2", ""])
    run = run_command("trucks.csv")
    expect run.stdout.contains("\nT1     L 2 ") and run.stdout.contains("\nT2     L1 ")
    expect run.stdout.contains(
      "174.0 empty miles.\nBookings in the plan: 1 of 1\nLookups used: 2\n"
    )
    expect run.exit_code == 0
  })
}

test "ids that only differ in their kind of space are one truck" with Peers = two_vans() {
  with_servers(() => {
    write_file("trucks.csv", Peers.trucks.replace("T1", "T 1").replace("T2", "T\u{a0}1"))
    expect_trucks_refused("is listed twice")
  })
}
