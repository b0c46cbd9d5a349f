// The fake load board and routing server, for every test that runs the real main. Start from one of
// the markets in sample_markets.tests, and change the fields that your test is about.
import server/scenarios { FakeResponse, PeerRequest, Peers, peer_address }
import ./geo { Longitude, Place }
import ./samples { Point, Posting, page }

const board_token = "placeholder-board"
const router_token = "placeholder-router"

// The two ends of a leg, as the routing server reads them.
pub data Ends { from: Point, to: Point }

// Which roads there are, and how long.
pub type Terrain =
  | equator   // There are just those in `roads`.
  | meridian  // Each tenth of a degree north or south takes 14,000 m and 700 seconds.
  | plains    // A road is 1.2 times its straight line, at 24 m/s.

// A road along the equator.
pub data Road { from: Longitude, to: Longitude, meters: Int, seconds: Int }

// One leg, or every leg to or from a place.
pub type Blocked = leg(from: Point, to: Point) | place(Point)

// An error that's no fault of the leg's. If it's cut off, its headers arrive but not all its body.
pub data Rebuff { status: Int, wait_seconds: Int = 0, is_cut_off: Bool = false }

pub data Lookup { ends: Ends, at: Moment, reply: FakeResponse }

pub shared type Servers {
  pub trucks: Text = "",  // This isn't served. It's what trucks.csv holds as a test begins.
  pub postings: List<Posting> = [],
  pub last_next: Text? = "null",  // the JSON of the last page's `next`, if it has one

  // A leg that's blocked gets "no route", or `blocked_status` if that isn't 200.
  pub terrain: Terrain = :equator,
  pub roads: List<Road> = [],
  pub blocked: List<Blocked> = [],
  pub blocked_status: Int = 200,

  // What becomes of the first lookups, in the order that they arrive.
  pub rebuffs: List<Rebuff?> = [],
  pub delays_ms: List<Int> = [],

  // What the program has sent. `requests` counts those to both servers.
  pub asked: List<Lookup> = [],
  pub requests: Int = 0,
}

pub fn server_settings() -> List<Text> {
  [
    "BOARD_URL={peer_address("board")}",
    "BOARD_TOKEN={board_token}",
    "ROUTER_URL={peer_address("router")}",
    "ROUTER_TOKEN={router_token}",
  ]
}

// The delays with which every lookup after the first few takes a minute.
pub fn stalling_after(lookups: Size) -> List<Int> {
  List.filled(lookups, 0) + List.filled(99, 60_000)
}

// How many different legs the lookups were for.
pub fn count_legs(lookups: [Lookup]) -> Int { Set.of(lookups.map(lookup => "{lookup.ends}")).size }

pub Servers is Peers {
  fn respond(edit self, request: PeerRequest) -> FakeResponse {
    @requests += 1
    token = if request.peer == "board" { board_token } else { router_token }
    if request.header("authorization") != "Bearer {token}" { return FakeResponse { status: 401 } }

    match request.route {
      ["GET", "loads"] if request.peer == "board" => @loads_page(request)
      ["GET", "route"] if request.peer == "router" => @look_up(request)
      else => FakeResponse { status: 404 }
    }
  }
}

// A page has two postings.
fn Servers.loads_page(self, request: PeerRequest) -> FakeResponse {
  first = (request.query.get("cursor") else "0").to_int() else panic("we made that cursor")
  postings = @postings[first..].first_items(2).map(posting => posting.json())
  next: Text? = if first + 2 < @postings.size { "\"{first + 2}\"" } else { @last_next }
  FakeResponse { body: page(postings, next) }
}

fn Servers.look_up(edit self, request: PeerRequest) -> FakeResponse {
  ends = Ends { from: point_in(request, "from"), to: point_in(request, "to") }
  reply = FakeResponse { ..@reply_to(ends), delay_ms: @delays_ms.get(@asked.size) else 0 }
  @asked.push(Lookup { ends, at: Clock.now(), reply })
  reply
}

fn point_in(request: PeerRequest, name: Str) -> Point {
  text = request.query.get(name) else panic("a lookup names both ends")
  [lat, lon] = text.split(',').filter_map(angle => angle.to_float()) else panic("it's two angles")
  point = Point { lat, lon }
  expect text == point.with_six_places()
  point
}

fn Servers.reply_to(self, ends: Ends) -> FakeResponse {
  if @rebuffs.get(@asked.size) is some(some(rebuff)) { return rebuff.response() }

  no_route = FakeResponse { body: `{"status":"no_route"}` }
  if @blocked.any(blocked => blocked.stops(ends)) {
    return FakeResponse { ..no_route, status: @blocked_status }
  }

  (meters, seconds) = @drive(ends) else return no_route
  FakeResponse { body: "\{\"status\":\"ok\",\"meters\":{meters},\"seconds\":{seconds}\}" }
}

fn Rebuff.response(self) -> FakeResponse {
  var headers: List<(Text, Text)> = [("retry-after", "{@wait_seconds}")]
  if @is_cut_off { headers.push(("content-length", "500")) }
  FakeResponse { status: @status, headers }
}

fn Blocked.stops(self, ends: Ends) -> Bool {
  match self {
    :leg(from, to) => ends == Ends { from, to }
    :place(point) => ends.has(point)
  }
}

pub fn Ends.has(self, point: Point) -> Bool { @from == point or @to == point }

// The meters and seconds of the road between the ends, if there is one.
pub fn Servers.drive(self, ends: Ends) -> (Int, Int)? {
  Ends { from, to } = ends
  match @terrain {
    :equator => {
      expect from.lat == 0.0 and to.lat == 0.0
      road = try @roads.first_where(road => road.from == from.lon and road.to == to.lon)
      (road.meters, road.seconds)
    }
    :meridian => {
      expect from.lon == -88.0 and to.lon == -88.0
      tenths = ((from.lat - to.lat).abs() * 10.0).round().to_int() else panic("it's at most 1,800")
      (tenths * 14_000, tenths * 700)
    }
    :plains => {
      meters = geo.straight_line(Place(from.lat, from.lon), Place(to.lat, to.lon)) * 12 / 10
      (meters, meters / 24)
    }
  }
}
