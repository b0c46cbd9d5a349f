// The load board, which lists posted loads a page at a time.
import backoff
import error
import json { Json, RawJson }
import web
import ./freight { Id, Load, Name, Pounds, Trailer }
import ./geo { Latitude, Longitude, Place }

// A board that asks for a longer wait has probably cut us off for the day.
const max_wait = 2m

pub type Board { api: web.Client }

// `problems` has a line for each posting that couldn't be read.
pub data Listing { loads: List<Load>, problems: List<Text> }

// Other people write the postings, so each is read by itself, and a bad one doesn't spoil its page.
data Page is Json { loads: List<RawJson>, next: Text? }

data Posting is Json {
  id: Name,
  lat: Latitude,
  lon: Longitude,
  trailer: Name,
  weight_lb: Pounds,
  opens_at: Moment,
  closes_at: Moment,
} where opens_at <= closes_at, "pickup closes before it opens"

data PostingId is Json { id: Name }

pub fn Board.new(site: web.Site, auth: web.Auth?) -> Board {
  Board { api: web.Client { site, auth } }
}

// Fails unless every page can be read, since a plan for half a board would waste its lookups.
pub fn Board.list(self) -> Listing {
  // A load that was listed twice could be given to two trucks.
  claim if succeeds { result.loads.all_distinct(load => load.id) }

  var loads = Map<Id, Load>(), problems = List<Text>()
  var cursor: Text? = none, cursors = Set<Text>()
  loop {
    invariant every id, load in loads { load.id == id }

    page = @read_page(cursor)
    for at, raw in page.loads {
      load = read_posting(raw) catch e {
        problems.push("posting {at + 1} on page {cursors.size + 1}: {e}")

        // The load has changed, so an earlier copy can't be trusted.
        if read_id(raw) is some(id) { _ = loads.swap_remove(id) }
        continue
      }

      // Pages shift as loads are posted, so one may show up again. The later copy is fresher.
      loads[load.id] = load
    }

    next = page.next else break
    if next.is_empty() { break }
    if not cursors.add(next) { fail error.new(502, "its pages go around in a circle") }
    cursor = next
  }

  Listing { loads: loads.values(), problems }
}

// Reading the board is free, so a call that fails is simply made again. The client's own retries
// would give up sooner, as at a minute's wait or on a board that fails often.
fn Board.read_page(self, cursor: Text?) -> Page {
  first_page: Url = "/loads"
  path = first_page.add_query_param("cursor", cursor)
  backoff.retry(() => @api.get_json<Page>(path), may_pass, max_attempts: 4, first_delay: 500ms)
}

fn may_pass(failure: error.Error) -> Bool {
  is_refusal =
    failure.code.to_int() is some(status) and status is 400..=499 and status is not 408 | 429
  not is_refusal and failure.wait() <= max_wait
}

fn read_id(raw: RawJson) -> Id? {
  Id(raw.decode<PostingId>().id) catch _ { none }
}

fn read_posting(raw: RawJson) -> Load {
  posting = raw.decode<Posting>()
  Load {
    id: Id(posting.id),
    place: Place(posting.lat, posting.lon),
    trailer: Trailer(posting.trailer),
    weight: posting.weight_lb,
    opens_at: posting.opens_at,
    closes_at: posting.closes_at,
  }
}
