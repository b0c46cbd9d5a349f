// Small random markets in which every road is known, and a search of every plan for them. This is
// written from the spec, and calls none of the program's code.
import random
import ./samples { Posting, on_equator }
import ./servers { Ends, Lookup, Road }

// Times are minutes after 09:00. Every pickup closes on half a minute, so the few seconds that a
// run takes don't change who is in time.
data ModelTruck { lon: F64, trailer: Text, max_weight: Int, free: Int, booked: Int? = none }
data ModelLoad { lon: F64, trailer: Text, weight: Int, opens: Int, closes: Int }
pub type World { trucks: List<ModelTruck>, loads: List<ModelLoad>, pub roads: List<Road> }

// By default no truck is free until 10:00, so a run that failures slow down has the same answer.
pub fn World.new(seed: u32, first_free: Int = 60) -> World {
  var rng = random.new(seed), world = World { trucks: [], loads: [], roads: [] }
  for _ in 0..rng.below(6) {
    world.trucks.push(ModelTruck {
      lon: F64(rng.below(6)),
      trailer: if rng.below(5) == 0 { "reefer" } else { "van" },
      max_weight: 2 + rng.below(2),
      free: first_free + 60 * rng.below(3),
    })
  }

  for _ in 0..rng.below(7) {
    closes = 60 * rng.below(14)
    world.loads.push(ModelLoad {
      lon: F64(rng.below(6)),
      trailer: if rng.below(5) == 0 { "reefer" } else { "van" },
      weight: 1 + rng.below(3),
      opens: rng.below(closes + 1),
      closes,
    })
  }

  // A degree is under 112 km, and a truck drives a kilometer a minute.
  for from in 0..6 {
    for to in 0..6 {
      if rng.below(8) == 0 { continue }
      km = (from - to).abs() * (112 + rng.below(150))
      world.roads.push(Road { from: F64(from), to: F64(to), meters: km * 1000, seconds: km * 60 })
    }
  }

  world
}

// A few trucks among many loads, or the other way around, so that one place can have many legs.
// All of them suit each other. No road reaches the `lakes`, and many others are missing too.
pub fn World.lopsided(seed: u32, lakes: [F64]) -> World {
  var rng = random.new(seed), world = World { trucks: [], loads: [], roads: [] }
  (trucks, loads) = if rng.below(2) == 0 { (3, 12) } else { (12, 3) }
  for _ in 0..trucks {
    lon = town(rng.below(towns))
    world.trucks.push(ModelTruck { lon, trailer: "van", max_weight: 1, free: 60 })
  }

  for _ in 0..loads {
    lon = town(rng.below(towns))
    world.loads.push(ModelLoad { lon, trailer: "van", weight: 1, opens: 0, closes: 800 })
  }

  missing_percent = 25 * rng.below(4)
  for from in 0..towns {
    for to in from..towns {
      if rng.below(100) < missing_percent { continue }
      km = (to - from) * (15 + rng.below(30))
      road = Road { from: town(from), to: town(to), meters: km * 1000, seconds: km * 60 }
      world.roads.extend([road, Road { ..road, from: road.to, to: road.from }])
    }
  }

  world.without_roads_to(lakes)
}

// The places of a lopsided world. Each is under 15 km from the next, and no two gaps are the same.
pub const towns = 14

pub fn town(number: Int) -> F64 { F64(number * (1250 + number)) / 10_000.0 }

// Books about half of the trucks, with no care for what they can take, for each other's bookings,
// or for whether the load is posted.
pub fn World.with_bookings(take self, seed: u32) -> World {
  var rng = random.new(seed +% 2), world = self
  for at in 0..world.trucks.size {
    if rng.below(2) == 0 { world.trucks[at].booked = rng.below(world.loads.size + 1) }
  }

  world
}

pub fn World.without_roads_to(self, places: [F64]) -> World {
  World {
    ..self,
    roads: @roads.filter(road => not places.has(road.from) and not places.has(road.to)),
  }
}

// The trucks and then the loads that are at these places, as in "truck T1".
pub fn World.names_at(self, places: [F64]) -> List<Text> {
  var names = List<Text>()
  for at, truck in @trucks {
    if places.has(truck.lon) { names.push("truck T{at}") }
  }

  for at, load in @loads {
    if places.has(load.lon) { names.push("load L{at}") }
  }

  names
}

fn clock(minutes: Int, separator: Str = "T") -> Text {
  of_day = 9 * 60 + minutes
  "2027-03-01{separator}{(of_day / 60).zero_pad(2)}:{(of_day % 60).zero_pad(2)}"
}

pub fn World.trucks_file(self) -> Text {
  var text = "id,lat,lon,trailer,max_weight_lb,free_at,booked_load\n"
  for at, truck in @trucks {
    text += "T{at},0,{truck.lon},{truck.trailer},{truck.max_weight},{clock(truck.free)}:00Z,"
    text += if truck.booked is some(load) { "L{load}\n" } else { "\n" }
  }

  text
}

pub fn World.postings(self) -> List<Posting> {
  List.filled_by(@loads.size, at => {
    load = @loads[at]
    Posting {
      id: "L{at}",
      place: on_equator(load.lon),
      trailer: load.trailer,
      weight: load.weight,
      opens_at: "{clock(load.opens)}:00Z",
      closes_at: "{clock(load.closes)}:30Z",
    }
  })
}

// Returns none if the pairing isn't allowed.
fn World.meters(self, truck_at: Int, load_at: Int) -> Int? {
  (truck, load) = (@trucks[truck_at], @loads[load_at])
  road = try @roads.first_where(road => road.from == truck.lon and road.to == load.lon)
  is_allowed = truck.trailer == load.trailer
    and truck.max_weight >= load.weight
    and max(truck.free, 0) + road.seconds / 60 <= load.closes
  if is_allowed { road.meters } else { none }
}

// What the report should say of a pairing, with one space between its words.
fn World.row(self, truck_at: Int, load_at: Int, meters: Int) -> Text {
  load = @loads[load_at]
  arrives = max(@trucks[truck_at].free, 0) + meters / 1000
  times = [arrives, max(arrives, load.opens), load.closes].map(minutes => clock(minutes, " "))
  "T{truck_at} L{load_at} {miles(meters)} {times.join(" ")}"
}

fn miles(meters: Int) -> Text { (F64(meters) / 1609.344).to_fixed(1) }

pub data Score { covered: Int = 0, meters: Int = 0 }

// The bookings are settled first, and the other trucks share the other loads.
pub fn World.best_score(self) -> Score {
  var score = @best_of_unbooked(0, @trucks.filter_map(truck => truck.booked))
  for load in 0..@loads.size {
    meters = @booked_on(load).filter_map(truck => @meters(truck, load)).min() else continue
    score = Score { covered: score.covered + 1, meters: score.meters + meters }
  }

  score
}

fn World.booked_on(self, load: Int) -> List<Int> {
  List.filled_by(@trucks.size, at => at).filter(at => @trucks[at].booked == load)
}

fn World.best_of_unbooked(self, truck: Int, taken: [Int]) -> Score {
  if truck == @trucks.size { return Score {} }
  var best = @best_of_unbooked(truck + 1, taken)
  if @trucks[truck].booked is not none { return best }
  for load in 0..@loads.size {
    if taken.has(load) { continue }
    meters = @meters(truck, load) else continue
    rest = @best_of_unbooked(truck + 1, taken + [load])
    score = Score { covered: rest.covered + 1, meters: rest.meters + meters }
    if (-score.covered, score.meters) < (-best.covered, best.meters) { best = score }
  }

  best
}

// Checks what must be true of any report, and returns its plan's score.
pub fn World.check_report(self, report: Str, asked: [Lookup]) -> Score {
  var score = Score {}, trucks = Set<Int>(), loads = Set<Int>(), bookings_met = 0
  for line in report.lines() {
    [first, second, ..] = line.words().list() else continue
    if first.strip_prefix("L")?.to_int() is some(uncovered) { expect loads.add(uncovered) }
    truck = first.strip_prefix("T")?.to_int() else continue
    load = second.strip_prefix("L")?.to_int() else panic("a truck is followed by its load")
    expect trucks.add(truck) and loads.add(load)
    if @trucks[truck].booked is not none or not @booked_on(load).is_empty() {
      expect @trucks[truck].booked == load
      bookings_met += 1
    }

    ends = Ends { from: on_equator(@trucks[truck].lon), to: on_equator(@loads[load].lon) }
    expect asked.any(lookup => lookup.ends == ends)
    meters = @meters(truck, load) else panic("{line} isn't allowed")
    expect line.words().list().join(" ") == @row(truck, load, meters)
    score.covered += 1
    score.meters += meters
  }

  expect loads.size == @loads.size
  expect report.contains("Covers {score.covered} of {@loads.size} load")
  expect report.contains("with {miles(score.meters)} empty miles")
  bookings = @trucks.count(truck => truck.booked is not none)
  line = if bookings > 0 { "Bookings in the plan: {bookings_met} of {bookings}\n" } else { "" }
  expect report.contains("empty miles.\n{line}Lookups used")
  if report.contains("This is the best plan") { expect score == @best_score() }
  score
}

// How standard error should begin its line for each booked truck that has no row.
pub fn World.unmet_bookings(self, report: Str) -> List<Text> {
  var unmet = List<Text>()
  for at, truck in @trucks {
    load = truck.booked else continue
    if not report.contains("\nT{at} ") { unmet.push("truck T{at} is booked on load L{load}") }
  }

  unmet
}
