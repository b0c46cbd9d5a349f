// Which spellings are the same id or trailer.
import server/scenarios { Peers, run_command, write_file }
import ../main { with_servers }
import ../sample_markets { lake_country, two_vans }
import ../samples { Posting, posting }
import ../servers { Road }
import ./output { gist, nearest }
import ./setup { book, expect_trucks_refused }

with scenarios
with Peers = lake_country()

test "a truck or a load whose id is repeated with a stray space isn't used twice" {
  with_servers(() => {
    Peers.postings = [posting("L1", 1.0), posting("L1 ", 1.0)]
    Peers.roads.push(Road { from: 5.0, to: 1.0, meters: 500_000, seconds: 20_000 })
    expect run_command("trucks.csv").stdout.contains("Covers 1 of 1 load,")

    write_file("trucks.csv", Peers.trucks.replace("T2", "T1\u{a0}"))
    run = run_command("trucks.csv")
    expect run.exit_code == 2 and run.stderr.contains("truck T1 is listed twice")
  })
}

test "a trailer's name matches whichever space it has" with Peers = two_vans() {
  with_servers(() => {
    write_file("trucks.csv", Peers.trucks.replace("van", "dry van"))
    trailer = each("dry\u{a0}van", "dry\u{2009}van", "dry\u{202f}van")
    for edit load in Peers.postings { load.trailer = trailer }
    expect gist(run_command("trucks.csv")) == nearest
  })
}

test "a booking matches its load whichever space it has" with Peers = two_vans() {
  with_servers(() => {
    Peers.postings[1].id = "L 2"
    book(["L\u{a0}2", ""])
    run = run_command("trucks.csv")
    expect run.stdout.contains("\nT1     L 2 ") and run.stdout.contains("\nT2     L1 ")
    expect run.stdout.contains(
      "174.0 empty miles.\nBookings in the plan: 1 of 1\nLookups used: 2\n"
    )
    expect run.exit_code == 0
  })
}

test "ids that only differ in their kind of space are one truck" with Peers = two_vans() {
  with_servers(() => {
    write_file("trucks.csv", Peers.trucks.replace("T1", "T 1").replace("T2", "T\u{a0}1"))
    expect_trucks_refused("is listed twice")
  })
}

// Ways to change a name that a reader of the report wouldn't see.
type Disguise =
  | space_before(Space)
  | space_after(Space)
  | other_space(Space)
  | hidden(Hidden, at: u8)
  | split_accent

table Space | text: Str {
  plain     | " "
  tab       | "\t"
  no_break  | "\u{a0}"
  thin      | "\u{2009}"
  wide      | "\u{3000}"
}

table Hidden      | char: Char {
  soft_hyphen     | '\u{ad}'
  zero_width      | '\u{200b}'
  left_to_right   | '\u{200e}'
  byte_order_mark | '\u{feff}'
}

fn disguised(name: Str, disguises: [Disguise]) -> Text {
  var text = copy name
  for disguise in disguises {
    match disguise {
      :space_before(space) => text = "{space.text}{text}"
      :space_after(space) => text += space.text
      :other_space(space) => text = text.replace(" ", space.text)
      :hidden(hidden, at) => {
        var chars = text.char_list()
        chars.insert(Int(at) % (chars.size + 1), hidden.char)
        text = chars.map(char => "{char}").join("")
      }
      :split_accent => text = text.replace("\u{e9}", "e\u{301}")
    }
  }

  text
}

test "names that read the same are the same, and those that don't are not" (
  disguises: List<Disguise>,
) {
  (id, van) = (disguised("Jos\u{e9} 1", disguises), disguised("van", disguises))
  trucks = Peers.trucks.replace("T1,", "Jos\u{e9} 1,")
  with_servers(() => {
    Peers.postings = [posting("Jos\u{e9} 1", 1.0), posting("Jose 1", 6.0)]
    write_file("trucks.csv", trucks)
    plain = run_command("trucks.csv")
    expect plain.stdout.contains("Covers 2 of 2 loads")

    Peers.postings.push(Posting { ..posting(id, 1.0), trailer: van })
    write_file("trucks.csv", Peers.trucks.replace("T1,", "{id},").replace("van", van))
    expect run_command("trucks.csv") == plain

    write_file("trucks.csv", trucks.replace("T2", id))
    expect run_command("trucks.csv").stderr.contains("is listed twice")

    write_file("trucks.csv", trucks.replace("T2", disguised("", disguises)))
    expect run_command("trucks.csv").stderr.contains("can't be blank")
  })
}
