// Sets the scene, for the tests in this folder. Call these inside `with_servers`.
import server/scenarios { Peers, read_file, run_command, write_file }
import ../model { World }
import ../sample_markets { on_meridian, two_vans }

with scenarios
with Peers = two_vans()

// Puts a random world in the place of the sample market.
pub fn set_up(world: World) {
  write_file("trucks.csv", world.trucks_file())
  Peers.postings = world.postings()
  (Peers.terrain, Peers.roads, Peers.blocked) = (:equator, world.roads, [])
}

pub type Budget = Int where 0 <= it <= 12

// Gives the leg between these latitudes no route.
pub fn block(from: F64, to: F64) { Peers.blocked.push(:leg(on_meridian(from), on_meridian(to))) }

// Writes the trucks file, with these cells added to its rows under these headings.
pub fn book(cells: [Str], headings: Str = "booked_load") {
  trucks = Peers.trucks
  lines = trucks.lines()
  rows = List.filled_by(cells.size, at => "{lines[at + 1]},{cells[at]}\n")
  write_file("trucks.csv", "{lines[0]},{headings}\n{rows.join("")}")
}

pub fn expect_trucks_refused(problem: Str) {
  run = run_command("trucks.csv")
  expect run.exit_code == 2 and run.stdout == "" and run.stderr.contains(problem)
}

pub const keeping = "trucks.csv --routes routes.csv"
pub const header = "from_lat,from_lon,to_lat,to_lon,meters,seconds,bought_at\n"
pub const t1_to_l1 = "41.000000,-88.000000,41.100000,-88.000000,14000,700,2027-03-01T09:00:00Z\n"
pub const t2_to_l2 = "42.000000,-88.000000,42.100000,-88.000000,14000,700,2027-03-01T09:00:00Z\n"

pub fn saved() -> Text {
  read_file("routes.csv") else panic("the routes file is missing")
}

pub fn saved_rows() -> Int { saved().lines().size - 1 }
