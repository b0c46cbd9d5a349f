// What the routes file held when it was read, and which of its rows count.
import ../market { Market }
import ../roads { Answers, Leg }
import ./rows { RouteRow }

// `counted` has the row that counts for each leg.
pub data Contents { counted: Map<Leg, Entry> = Map(), skipped: List<Skipped> = [] }

// `at` is a position among the file's lines, where the header's is 0.
pub data Entry { row: RouteRow, at: Size }
pub data Skipped { at: Size, why: Text }

spec fn is_good(row: RouteRow, now: Moment, max_age: Duration) -> Bool {
  row.bought_at <= now and now - row.bought_at < max_age
}

spec fn counts_or_gives_way(row: RouteRow, at: Int, counted: Map<Leg, Entry>) -> Bool {
  counted.get(row.leg) is some(entry)
    and (entry.row.bought_at > row.bought_at
      or (entry.row.bought_at == row.bought_at and entry.at >= at))
}

// The first line is the header, which isn't looked at.
pub fn read(lines: [[u8]], now: Moment, max_age: Duration) -> Contents {
  // What counts for a leg is a good row of the file, for that very leg.
  claim every leg, entry in result.counted {
    1 <= entry.at < lines.size
      and rows.parse(lines[entry.at]) returns entry.row
      and entry.row.leg == leg
      and is_good(entry.row, now, max_age)
  }

  // A good row only gives way to one that's newer, or as new and later.
  claim every at in 1..lines.size {
    if rows.parse(lines[at]) returns row and is_good(row, now, max_age) {
      counts_or_gives_way(row, at, result.counted)
    }
  }

  var counted = Map<Leg, Entry>(), skipped = List<Skipped>()
  for at in 1..lines.size {
    invariant every leg, entry in counted {
      1 <= entry.at < at
        and rows.parse(lines[entry.at]) returns entry.row
        and entry.row.leg == leg
        and is_good(entry.row, now, max_age)
    }

    invariant every done in 1..at {
      if rows.parse(lines[done]) returns row and is_good(row, now, max_age) {
        counts_or_gives_way(row, done, counted)
      }
    }

    row = rows.parse(lines[at]) catch e {
      if not is_blank(lines[at]) { skipped.push(Skipped { at, why: e.why }) }
      continue
    }

    if row.bought_at > now {
      skipped.push(Skipped { at, why: "it's dated in the future" })
      continue
    }

    is_replaced = counted.get(row.leg) is some(rival) and rival.row.bought_at > row.bought_at
    if now - row.bought_at < max_age and not is_replaced { counted[row.leg] = Entry { row, at } }
  }

  Contents { counted, skipped }
}

// Other rows are left out, since one that beat its guess would put this market's plan in doubt.
pub fn Contents.kept_answers(self, market: Market) -> Answers {
  claim every leg: Leg {
    result.has(leg)
      == (@counted.has(leg)
        and market.trucks.any(truck => truck.place == leg.from)
        and market.loads.any(load => load.place == leg.to))
  }

  claim every leg, answer in result {
    @counted.get(leg) is some(entry) and match answer {
      :road(route) => entry.row.route == route
      :no_road => entry.row.route is none
      :turned_down | :unanswered => false
    }
  }

  yards = Set.of(market.trucks.map(truck => truck.place))
  docks = Set.of(market.loads.map(load => load.place))
  var answers = Answers()
  for leg, entry in @counted {
    if yards.has(leg.from) and docks.has(leg.to) { answers[leg] = entry.row.answer() }
  }

  answers
}

// The header and the rows that count, as they were written and in their order. It's none if there
// are no other rows.
pub fn Contents.tidied(self, lines: [[u8]]) -> List<u8>? {
  if lines.count(line => not is_blank(line)) == 1 + @counted.size { return none }

  var text = concat([lines[0], "\n"])
  for at in @counted.map((_, entry) => entry.at).sorted() {
    text.extend(lines[at])
    text.push('\n')
  }

  text
}

fn is_blank(line: [u8]) -> Bool { line.trim().is_empty() }
