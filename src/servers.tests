// A fake load board and a fake routing server, for tests that run the real main.
import server/scenarios { FakeResponse, PeerRequest, Peers, peer_address }
import ./geo { Longitude }
import ./samples { page }

pub const board_token = "placeholder-board"
pub const router_token = "placeholder-router"

pub data Road { from: Longitude, to: Longitude, meters: Int, seconds: Int }

// A reply that turns a lookup away. If it's cut off, its headers arrive but not all of its body.
pub data Rebuff { status: Int, wait_seconds: Int = 0, is_cut_off: Bool = false }

// There's no route but along `roads`, and a leg to or from a place in `rejected` gets 400.
// `rebuffs` says which of the first lookups are turned away, and `delays_ms` how long they take.
// `asked` has the two longitudes of each lookup, `asked_at` its time, and `replies` what it got.
pub shared type Servers {
  pub postings: List<Text> = [],
  pub roads: List<Road> = [],
  pub rejected: List<F64> = [],
  pub rebuffs: List<Rebuff?> = [],
  pub delays_ms: List<Int> = [],
  pub asked: List<(F64, F64)> = [],
  pub asked_at: List<Moment> = [],
  pub replies: List<FakeResponse> = [],
}

pub Servers is Peers {
  fn respond(edit self, request: PeerRequest) -> FakeResponse {
    token = if request.peer == "board" { board_token } else { router_token }
    if request.header("authorization") != "Bearer {token}" { return FakeResponse { status: 401 } }

    match request.route {
      ["GET", "loads"] if request.peer == "board" => @loads_page(request)
      ["GET", "route"] if request.peer == "router" => @route(request)
      else => FakeResponse { status: 404 }
    }
  }
}

// A page has two postings.
fn Servers.loads_page(self, request: PeerRequest) -> FakeResponse {
  first = (request.query.get("cursor") else "0").to_int() else panic("we made that cursor")
  next = if first + 2 < @postings.size { "\"{first + 2}\"" } else { "null" }
  FakeResponse { body: page(@postings[first..].first_items(2), next) }
}

fn Servers.route(edit self, request: PeerRequest) -> FakeResponse {
  (from, to) = (longitude(request, "from"), longitude(request, "to"))
  reply = FakeResponse { ..@reply(from, to), delay_ms: @delays_ms.get(@asked.size) else 0 }
  @asked.push((from, to))
  @asked_at.push(Clock.now())
  @replies.push(reply)
  reply
}

fn Servers.reply(self, from: F64, to: F64) -> FakeResponse {
  if @rebuffs.get(@asked.size) is some(some(rebuff)) { return rebuff.response() }
  if @rejected.has(from) or @rejected.has(to) { return FakeResponse { status: 400 } }

  road = @roads.first_where(road => road.from == from and road.to == to)
    else return FakeResponse { body: `{"status":"no_route"}` }
  FakeResponse { body: "\{\"status\":\"ok\",\"meters\":{road.meters},\"seconds\":{road.seconds}\}" }
}

fn Rebuff.response(self) -> FakeResponse {
  var headers: List<(Text, Text)> = [("retry-after", "{@wait_seconds}")]
  if @is_cut_off { headers.push(("content-length", "500")) }
  FakeResponse { status: @status, headers }
}

fn longitude(request: PeerRequest, name: Str) -> F64 {
  place = request.query.get(name) else panic("a lookup names both ends")
  place.trim_prefix("0.000000,").to_float() else panic("every place is on the equator")
}

pub fn server_settings() -> List<Text> {
  [
    "BOARD_URL={peer_address("board")}",
    "BOARD_TOKEN={board_token}",
    "ROUTER_URL={peer_address("router")}",
    "ROUTER_TOKEN={router_token}",
  ]
}
