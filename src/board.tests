import ./samples { load, page, posting, start }

fn list_from(edit http: web.FakeHttp) -> Listing {
  board = Board(web.site("https://board.example"), none)
  with Http = edit http { board.list() }
}

fn serving(pages: [Text]) -> web.FakeHttp {
  web.FakeHttp { replies: pages.map(body => web.reply(200, body)) }
}

test "every page is read, even after an empty one" {
  var http = serving([
    page([posting("L1", 1.0).json()], `"a&b"`),
    page([], `"c"`),
    page([posting("L2", 2.0).json()], each("null", `""`)),
  ])
  expect list_from(edit http) == Listing { loads: [load("L1", 1.0), load("L2", 2.0)], problems: [] }
  expect http.sent.size == 3 and http.sent[1].url.ends_with("/loads?cursor=a%26b")
}

test "a load that's on two pages counts once, as it was seen last" {
  var http = serving([page([posting("L1", 1.0).json()], `"a"`), page([posting("L1", 1.5).json()])])
  expect list_from(edit http).loads == [load("L1", 1.5)]
}

test "a bad posting is reported, and the rest are kept" {
  good = posting("L1", 1.0).json()
  bad: Text = each(
    good.replace(`"lat":0`, `"lat":91`),
    good.replace("30000", "-1"),
    good.replace("30000", "null"),
    good.replace("T21", "T08"),
    good.replace("L1", ""),
    "7",
  )
  var http = serving([page([bad, posting("L2", 2.0).json()])])
  listing = list_from(edit http)
  expect listing.loads == [load("L2", 2.0)]
  expect listing.problems.size == 1 and listing.problems[0].starts_with("posting 1 on page 1: ")
}

test "a page gets four tries" {
  failure: web.SendResult = each(web.reply(each(429, 500, 502, 503, 504)), :timed_out)
  good = web.reply(200, page([posting("L1", 1.0).json()]))
  var recovers = web.FakeHttp { replies: List.filled(3, failure) + [good] }
  expect list_from(edit recovers).loads == [load("L1", 1.0)]

  var stays_down = web.FakeHttp { replies: List.filled(4, failure) + [good] }
  expect list_from(edit stays_down) fails error.Error { .. }
}

test "a load with a fixed appointment is read" {
  var http = serving([page([posting("L1", 1.0).json().replace("T09", "T21")])])
  expect list_from(edit http).loads == [Load { ..load("L1", 1.0), opens_at: start() + 12h }]
}

test "pages that go around in a circle are refused" {
  var http = serving([page([], `"a"`), page([], `"b"`), page([], `"a"`)])
  expect list_from(edit http) fails error.Error { reason: "its pages go around in a circle", .. }
}

test "a page that isn't a list of loads isn't taken for an empty board" {
  var http = serving([page([posting("L1", 1.0).json()], `"a"`), each("\{\}", "<html>")])
  expect list_from(edit http) fails error.Error { .. }
}

test "a load whose latest posting can't be read isn't kept as it used to be" {
  heavier = posting("L1", 1.0).json().replace("30000", "60000.5")
  var http = serving([page([posting("L1", 1.0).json()], `"a"`), page([heavier])])
  listing = list_from(edit http)
  expect listing.loads.is_empty() and listing.problems.size == 1
}

type LoadNumber = Int where 0 <= it <= 3
type Flaw = place | trailer | weight | window
data Post { load: LoadNumber, flaw: Flaw?, ends_page: Bool }

// Each post is at a place of its own, so that it can be traced.
fn place_of(post: Int) -> F64 { F64(post % 1000) / 10.0 }

fn Post.json(self, at: Int) -> Text {
  good = posting("L{@load}", place_of(at)).json()
  match @flaw {
    none => good
    some(:place) => good.replace(`"lat":0,`, "")
    some(:trailer) => good.replace(`"van"`, "null")
    some(:weight) => good.replace("30000", "0.5")
    some(:window) => good.replace("T21", "T08")
  }
}

test "a load is as its last posting says, or is left out if that can't be read" (
  posts: List<Post>,
) {
  var pages = List<Text>(), postings = List<Text>()
  for at, post in posts {
    postings.push(post.json(at))
    if post.ends_page { pages.push(page(replace(edit postings, []), "\"{at}\"")) }
  }

  var http = serving(pages + [page(postings)])
  listing = list_from(edit http)
  expected = [0, 1, 2, 3].filter_map(number => {
    last = try posts.find_last_where(post => post.load == number)
    if posts[last].flaw is none { load("L{number}", place_of(last)) } else { none }
  })

  expect listing.loads.sorted_by(load => load.id.text[..]) == expected
  expect listing.problems.size == posts.count(post => post.flaw is not none)
}

test "a board that asks for a minute's wait is tried again" {
  busy = web.reply(429, headers: [("retry-after", "60")])
  var http = web.FakeHttp { replies: [busy, web.reply(200, page([posting("L1", 1.0).json()]))] }
  expect list_from(edit http).loads == [load("L1", 1.0)]
}

// Ways that one try at a page can go wrong, and the next go right.
type Hiccup = status(ServerError) | slow_down(Wait) | request_timeout | timeout | lost | cut_off
type ServerError = u16 where 500 <= it <= 599
type Wait = Int where 0 <= it <= 120
type Hiccups = List<Hiccup> where it.size <= 4

fn Hiccup.reply(self) -> web.SendResult {
  match self {
    :status(status) => web.reply(status)
    :slow_down(wait) => web.reply(429, headers: [("retry-after", "{wait}")])
    :request_timeout => web.reply(408)
    :timeout => :timed_out
    :lost => :lost(:no_response)
    :cut_off =>
      :response(web.Response { status: 200, body: copy `{"loads":[`.bytes, maybe_truncated: true })
  }
}

test "the board is read unless a page goes wrong four times, and each wait is kept to" (
  pages: List<Hiccups>,
) {
  var http = web.FakeHttp {}, waits = 0s
  for at, hiccups in pages {
    for hiccup in hiccups {
      http.replies.push(hiccup.reply())
      if hiccup is :slow_down(wait) { waits += Duration.from_seconds(wait) }
    }

    http.replies.push(web.reply(200, page([posting("L{at}", 1.0).json()], "\"{at}\"")))
  }

  http.replies.push(web.reply(200, page([])))
  began = Clock.monotonic()
  if pages.any(hiccups => hiccups.size == 4) {
    expect list_from(edit http) fails error.Error { .. }
  } else {
    expect list_from(edit http).loads.size == pages.size and Clock.monotonic() - began >= waits
  }
}

test "a page is given up at once if we're refused, or asked to wait over two minutes" {
  refusal =
    each(web.reply(each(400, 401, 403, 404)), web.reply(429, headers: [("retry-after", "121")]))
  var http = web.FakeHttp { replies: [refusal, web.reply(200, page([]))] }
  expect list_from(edit http) fails error.Error { .. }
  expect http.sent.size == 1
}
