import ../roads { Answer, Route }
import ../samples { leg, load, road, start, truck }

const week = 24h * 7

// The line for a route of this many kilometers, which takes an hour.
fn line(leg: Leg, km: Int, age: Duration) -> Text {
  route = Route { meters: km * 1000, drive: 1h }
  copy RouteRow { leg, route, bought_at: start() - age }.line().trim_end()
}

fn contents_of(lines: [Text]) -> Contents {
  text = "{rows.header}\n{lines.join("\n")}"
  read(text.bytes.split('\n').list(), start(), week)
}

fn kept_of(lines: [Text]) -> Answers {
  contents_of(lines).kept_answers(Market([truck("T1", 0.0)], [load("L1", 1.0)]))
}

test "a row is good from when it was bought until just before it's too old" {
  (age, kept, skipped) =
    each((-1s, 0, 1), (0s, 1, 0), (week - 1s, 1, 0), (week, 0, 0), (week * 9999, 0, 0))
  lines: List<Text> = [line(leg(0.0, 1.0), 130, age)]
  expect kept_of(lines).size == kept and contents_of(lines).skipped.size == skipped
}

test "the newest good row counts, and on a tie the later" {
  (second_age, km) = each((1h, 140), (2h, 140), (3h, 130), (-1h, 130))
  kept = kept_of([line(leg(0.0, 1.0), 130, 2h), line(leg(0.0, 1.0), 140, second_age)])
  expect kept.values() == [road(km, 1h)]
}

test "only a row from a truck's place to a load's is kept" {
  other = each(leg(1.0, 0.0), leg(0.0, 0.0), leg(1.0, 1.0), leg(0.0, 1.000001), leg(0.000001, 1.0))
  expect kept_of([line(other, 130, 1h)]).is_empty()
}

test "no route is an answer too" {
  kept = kept_of([line(leg(0.0, 1.0), 130, 1h).replace("130000,3600", ",")])
  expect kept.values() == [Answer.no_road]
}

test "a bad line is skipped and spoils no other, and a blank one isn't a row" {
  lines: List<Text> = [`0,0,"0`, "", " \r", line(leg(0.0, 1.0), 130, 1h), `1",2`, ""]
  expect contents_of(lines).skipped.map(skipped => skipped.at) == [1, 5]
  expect kept_of(lines).values() == [road(130, 1h)]
}

// Some of these are in the future, some are too old, and many are for one leg on one day.
data Scribble { dock: Dock, days_old: DaysOld, is_cut_off: Bool }
type Dock = Int where 0 <= it <= 2
type DaysOld = Int where -1 <= it <= 8

test "tidying leaves the newest good row of each leg, and nothing else" (
  scribbles: List<Scribble>,
) {
  var text = "{rows.header}\n", expected = text
  for at, it in scribbles {
    written = line(leg(0.0, F64(it.dock)), at, 24h * it.days_old)
    text += if it.is_cut_off { "{written[..50]}\n" } else { "{written}\n" }
    is_replaced = scribbles[..at].any(
      other => other.is_rival_of(it) and other.days_old < it.days_old
    ) or scribbles[at + 1..].any(other => other.is_rival_of(it) and other.days_old <= it.days_old)
    if it.is_good() and not is_replaced { expected += "{written}\n" }
  }

  lines = text.bytes.split('\n').list()
  tidied = read(lines, start(), week).tidied(lines)
  expect tidied?.utf8_lossy() == if expected == text { none } else { some(expected) }
}

fn Scribble.is_good(self) -> Bool { not @is_cut_off and 0 <= @days_old < 7 }
fn Scribble.is_rival_of(self, other: Scribble) -> Bool { @is_good() and @dock == other.dock }
