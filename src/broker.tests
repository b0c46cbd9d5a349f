// Fake servers for a broker who reruns all day. Every place is due north or south of the others.
import server/scenarios { FakeResponse, PeerRequest, Peers }
import ./midwest { Spot, posting }
import ./samples { page }

pub const two_vans = """
  id,lat,lon,trailer,max_weight_lb,free_at
  T1,41.0,-88.0,van,45000,2027-03-01T10:00:00Z
  T2,42.0,-88.0,van,45000,2027-03-01T10:00:00Z
  """

pub fn load_at(id: Str, lat: F64) -> Spot { Spot { id, lat, lon: -88.0 } }

// A road takes 14,000 m and 700 seconds for each tenth of a degree. A leg is its two latitudes.
// One that's `blocked` gets "no route", or `blocked_status` if that isn't 200. Once there have been
// `holds_after` lookups, a reply takes a minute.
pub shared type Meridian {
  pub loads: List<Spot> = [load_at("L1", 41.1), load_at("L2", 42.1)],
  pub blocked: List<(F64, F64)> = [],
  pub blocked_status: Int = 200,
  pub holds_after: Int? = none,
  pub asked: List<(F64, F64)> = [],
  pub requests: Int = 0,  // to either server
}

pub Meridian is Peers {
  fn respond(edit self, request: PeerRequest) -> FakeResponse {
    @requests += 1
    if request.peer == "board" { return FakeResponse { body: page(@loads.map(posting)) } }

    (from, to) = (latitude(request, "from"), latitude(request, "to"))
    delay_ms = if @holds_after is some(limit) and @asked.size >= limit { 60_000 } else { 0 }
    @asked.push((from, to))
    if @blocked.has((from, to)) {
      return FakeResponse { status: @blocked_status, body: `{"status":"no_route"}`, delay_ms }
    }

    tenths = ((from - to).abs() * 10.0).round()
    body = "\{\"status\":\"ok\",\"meters\":{tenths * 14_000.0},\"seconds\":{tenths * 700.0}\}"
    FakeResponse { body, delay_ms }
  }
}

fn latitude(request: PeerRequest, name: Str) -> F64 {
  place = request.query.get(name) else panic("a lookup names both ends")
  place.trim_suffix(",-88.000000").to_float() else panic("every place is on one meridian")
}
