// An auction, which brings the prices close to their final values.
//
// When trucks are close together they all want the same loads, so each search visits every truck
// that has one. A bid only reads its own member's offers, and raises a price by a step or more, so
// that rivals soon look elsewhere. The steps begin large and shrink. The prices cover every
// candidate throughout, so the searches that follow find the best pairs however the bidding went.
part of hungarian

// A pass is as many visits as a side has members. The pace of the searches is judged over several,
// since a scattered market has a few long ones too.
const passes_per_auction = 40
const passes_per_sample = 8

// Does what `Side.settle` does, but stops and returns false if, at the pace of the latest searches,
// the rest would take longer than an auction.
fn Side.settle_if_quick(edit self, edit others: Side) -> Bool {
  newcomers = @unsettled()
  var searches = 0, visits = 0
  for at, newcomer in newcomers {
    if visits >= passes_per_sample * @size() {
      passes_left = (newcomers.size - at) * passes_per_sample / searches
      if passes_left > passes_per_auction { return false }
      (searches, visits) = (0, 0)
    }

    searches += 1
    visits += @make_room(newcomer, edit others).tried.size
  }

  true
}

// Each sale's step is this many times smaller than the last one's.
const step_ratio = 8

// The best that a member can do at its partners' prices. A cost is a price and a candidate's meters
// together. Being left out costs the whole reward.
type Bid { offer: Offer? = none, cost: Int, next_cost: Int }

// Leaves every member without a partner.
fn hold_auction(edit few: Side, edit many: Side) {
  var step = few.reward(many)
  loop {
    few.choices.fill(none)
    many.choices.fill(none)
    if step == 1 { return }

    step = step.ceil_div(step_ratio)
    few.bid_until_settled(edit many, step)
    many.bid_until_settled(edit few, step)
  }
}

fn Side.bid_until_settled(edit self, edit others: Side, step: Int) {
  for newcomer in @unsettled() {
    var bidder: Size? = newcomer
    while bidder is some(member) { bidder = @bid(member, edit others, step) }
  }
}

// Takes the best partner, at a price that makes it a step worse than the next best. Returns the
// member that had it.
fn Side.bid(edit self, member: Size, edit others: Side, step: Int) -> Size? {
  reward = @reward(others)
  var bid = Bid(@shortcuts.shortlists[member].offers, others.prices, reward)
  if bid.next_cost > @shortcuts.shortlists[member].reach {
    bid = Bid(@offers[member], others.prices, reward)
    @widen_shortlist(member, bid.next_cost, others)
  }

  @prices[member] = reward - bid.next_cost
  offer = try bid.offer
  others.prices[offer.partner] += bid.next_cost - bid.cost + step

  outbid = others.release(offer.partner)
  if outbid is some(rival) { @choices[rival] = none }
  @choices[member] = offer
  others.choices[offer.partner] = Offer(member, offer.meters)
  outbid
}

fn Bid.new(offers: [Offer], prices: [Int], reward: Int) -> Bid {
  var bid = Bid { cost: reward, next_cost: reward }
  for offer in offers {
    cost = prices[offer.partner] + offer.meters
    if cost >= bid.next_cost { continue }
    bid.next_cost = max(cost, bid.cost)
    if cost < bid.cost { (bid.offer, bid.cost) = (offer, cost) }
  }

  bid
}
