// What the routes file held when it was read, and which of its rows count.
import ./market { Market }
import ./routes { Answers, Leg }
import ./rows { Row }

// `counted` has the row that counts for each leg.
pub data Sheet { counted: Map<Leg, Entry> = Map(), skipped: List<Skipped> = [] }

// `at` is a position among the file's lines, where the header's is 0.
pub data Entry { row: Row, at: Size }
pub data Skipped { at: Size, why: Text }

// The first line is the header, which isn't looked at.
pub fn read(lines: [[u8]], now: Moment, max_age: Duration) -> Sheet {
  var counted = Map<Leg, Entry>(), skipped = List<Skipped>()
  for at in 1..lines.size {
    row = rows.parse(lines[at]) catch e {
      if not is_blank(lines[at]) { skipped.push(Skipped { at, why: e.why }) }
      continue
    }

    if row.bought_at > now {
      skipped.push(Skipped { at, why: "it's dated in the future" })
      continue
    }

    is_replaced = counted.get(row.leg) is some(rival) and rival.row.bought_at > row.bought_at
    if now - row.bought_at < max_age and not is_replaced { counted[row.leg] = Entry { row, at } }
  }

  Sheet { counted, skipped }
}

// Other rows are left out, since one that beat its guess would put this market's plan in doubt.
pub fn Sheet.kept_answers(self, market: Market) -> Answers {
  yards = Set.of(market.trucks.map(truck => truck.place))
  docks = Set.of(market.loads.map(load => load.place))
  var answers = Answers()
  for leg, entry in @counted {
    if yards.has(leg.from) and docks.has(leg.to) { answers[leg] = entry.row.answer() }
  }

  answers
}

// The header and the rows that count, as they were written and in their order. It's none if there
// are no other rows.
pub fn Sheet.tidied(self, lines: [[u8]]) -> List<u8>? {
  if lines.count(line => not is_blank(line)) == 1 + @counted.size { return none }

  var contents = concat([lines[0], "\n"])
  for at in @counted.map((_, entry) => entry.at).sorted() {
    contents.extend(lines[at])
    contents.push('\n')
  }

  contents
}

fn is_blank(line: [u8]) -> Bool { line.trim().is_empty() }
