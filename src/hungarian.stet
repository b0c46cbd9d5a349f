// The Hungarian method, by shortest augmenting paths. It finds the pairs that earn the most, where
// each earns a fixed reward less its meters, and a truck or a load may be left out.
//
// It keeps a price for each truck and each load. No candidate earns more than its two prices, and
// each chosen one earns exactly that much. The difference is called a candidate's slack. The pairs
// are the best once all that's left out has a price of 0. Until then, such a member is unsettled.
// For each of those, `make_room` finds the chain of swaps that has the least slack, changes the
// prices until it has none, and makes the swaps.
//
// This file has that plain method. It's slow when trucks are close together, so it has speedups,
// each of which says why it's safe. The answer is checked in assignment.stet all the same.
// - hungarian/shortcuts.stet has two ways for a search to skip offers that can't matter.
// - hungarian/auction.stet finds rough prices first, if the searches are getting long.
import ./assignment { Pair }
import ./geo { Meters, max_meters }

part hungarian/shortcuts, hungarian/auction

pub type Matching { trucks: Side, loads: Side }

// The trucks or the loads. The method treats both alike, and calls each a member of its side. A
// member's offers are in order of their partners.
type Side {
  offers: List<List<Offer>>,
  choices: List<Offer?>,
  prices: List<Int>,
  shortcuts: Shortcuts,
}

// A candidate, as one of its members sees it. There are millions, so it's kept small.
pub data Offer { partner: u32, meters: u32 }

// Making room for a member starts a chain of members that each take the next one's partner. It ends
// when one of them takes a free partner or is left out.
type ChainEnd = free_partner(Size) | left_out(Size)

// The state of Dijkstra's search for the chain that has the least slack.
type Search {
  slacks: List<Int>,        // the least that's known of a chain to each partner
  reached_by: List<Offer>,  // the last candidate in that chain, as that partner sees it
  held_partners: Heap<(Int, Size)> = Heap(),
  visited: List<(Int, Size)> = [],  // members, each after the slack of the chain to it
  end: ChainEnd,
  end_slack: Int,
  tried: Set<u64> = Set(),  // the visited members' fingerprints, which only the speedups use
}

// This is more than any assignment's meters, so no saving makes up for one pair fewer.
pub fn reward_for(trucks: Size, loads: Size) -> Int { min(trucks, loads) * max_meters + 1 }

// Both the truck and the load have the pair as a candidate, though it may be longer than they say.
pub spec fn Matching.includes(self, pair: Pair) -> Bool {
  @trucks.includes(pair.truck, pair.load, pair.meters)
    and @loads.includes(pair.load, pair.truck, pair.meters)
}

spec fn Side.includes(self, member: Int, partner: Int, meters: Int) -> Bool {
  0 <= member < @offers.size
    and any offer in @offers[member] { offer.partner == partner and offer.meters <= meters }
}

pub fn Matching.new(candidates: [Pair], trucks: Size, loads: Size) -> Matching {
  claim every pair: Pair {
    if assignment.includes(candidates, pair) { result.includes(pair) }
  }

  claim every pair: Pair {
    if result.includes(pair) { pair.truck < trucks and pair.load < loads }
  }

  var matching = Matching { trucks: Side(trucks, reward_for(trucks, loads)), loads: Side(loads, 0) }
  for pair in candidates {
    matching.trucks.add_offer(pair.truck, Offer(pair.load, pair.meters))
    matching.loads.add_offer(pair.load, Offer(pair.truck, pair.meters))
  }

  matching.settle()
  matching
}

// They're in order of their trucks.
pub fn Matching.pairs(self) -> List<Pair> {
  var pairs = List<Pair>()
  for truck, choice in @trucks.choices {
    offer = choice else continue
    pairs.push(Pair { truck, load: offer.partner, meters: offer.meters })
  }

  pairs
}

pub fn Matching.truck_prices(self) -> [Int] { @trucks.prices }

pub fn Matching.load_prices(self) -> [Int] { @loads.prices }

pub fn Matching.truck_offers(self, truck: Size) -> [Offer] { @trucks.offers[truck] }

pub fn Matching.load_offers(self, load: Size) -> [Offer] { @loads.offers[load] }

// Makes the pair a candidate with these meters, or withdraws it if there are none. That may leave
// the truck and its load unsettled.
pub fn Matching.revise(edit self, truck: Size, load: Size, meters: Meters?) {
  claim every pair: Pair {
    is_revised = pair.truck == truck and pair.load == load
    if is_revised and meters is some(length) and pair.meters >= length {
      @includes(pair)
    } else if is_revised {
      not @includes(pair) or (old self).includes(pair)
    } else {
      @includes(pair) == (old self).includes(pair)
    }
  }

  @trucks.change_offer(truck, load, meters)
  @loads.change_offer(load, truck, meters)

  reward = @trucks.reward(@loads)
  least_price = if meters is some(length) { reward - length - @loads.prices[load] } else { 0 }
  is_upset = match @trucks.choices[truck] {
    some(choice) if choice.partner == load => meters != choice.meters
    else => least_price > @trucks.prices[truck]
  }

  if is_upset {
    @trucks.prices[truck] = max(@trucks.prices[truck], least_price)
    if @trucks.release(truck) is some(former) { @loads.choices[former] = none }
  }
}

// Makes the pairs the best. That takes at most one search for each unsettled member, or an auction.
pub fn Matching.settle(edit self) {
  claim every pair: Pair { @includes(pair) == (old self).includes(pair) }

  if @trucks.size() <= @loads.size() {
    settle_sides(edit @trucks, edit @loads)
  } else {
    settle_sides(edit @loads, edit @trucks)
  }
}

fn settle_sides(edit few: Side, edit many: Side) {
  // The larger side goes first. If a pair only got longer, its search then ends at once, with the
  // partner that it lost.
  if many.settle_if_quick(edit few) and few.settle_if_quick(edit many) { return }

  hold_auction(edit few, edit many)
  few.settle(edit many)
  many.settle(edit few)
}

fn Offer.new(partner: Size, meters: Int) -> Offer {
  Offer { partner: u32(partner), meters: u32(meters) }
}

fn Side.new(members: Size, price: Int) -> Side {
  Side {
    offers: List.filled(members, []),
    choices: List.filled(members, none),
    prices: List.filled(members, price),
    shortcuts: Shortcuts(members),
  }
}

fn Side.size(self) -> Size { @prices.size }

fn Side.reward(self, others: Side) -> Int { reward_for(@size(), others.size()) }

fn Side.add_offer(edit self, member: Size, offer: Offer) {
  @offers[member].push(offer)
  @shortcuts.note_offer(member, offer)
}

fn Side.change_offer(edit self, member: Size, partner: Size, meters: Meters?) {
  edit offers = @offers[member]
  at = offers.partition_point(offer => offer.partner < partner)
  former = if at < offers.size and offers[at].partner == partner { offers[at] } else { none }
  latest = meters.map(length => Offer(partner, length))
  match latest {
    some(offer) if former is none => offers.insert(at, offer)
    some(offer) => offers[at] = offer
    none => if former is not none { _ = offers.remove(at) }
  }

  @shortcuts.note_change(member, former, latest)
}

fn Side.unsettled(self) -> List<Size> {
  var members = List<Size>()
  for member, price in @prices {
    if price > 0 and @choices[member] is none { members.push(member) }
  }

  members
}

fn Side.settle(edit self, edit others: Side) {
  for member in @unsettled() { _ = @make_room(member, edit others) }
}

// Finds a partner for a member that has none, or else brings its price down to 0. Returns the
// search that it took.
fn Side.make_room(edit self, newcomer: Size, edit others: Side) -> Search {
  search = @search_from(newcomer, others)
  @reprice(edit others, search)
  @shift_partners(edit others, search)
  search
}

fn Side.search_from(edit self, newcomer: Size, others: Side) -> Search {
  var search = Search {
    slacks: List.filled(others.prices.size, Int.max_value()),
    reached_by: List.filled(others.prices.size, Offer(0, 0)),
    end: :left_out(newcomer),
    end_slack: @prices[newcomer],
  }

  @visit(edit search, others, newcomer, 0)
  while search.held_partners.pop((a, b) => a < b) is some((slack, partner))
      and slack < search.end_slack {
    if slack > search.slacks[partner] { continue }  // A better chain to this partner came later.
    holder = others.choices[partner] else panic("only held partners are queued")
    @visit(edit search, others, holder.partner, slack)
  }

  search
}

// Tries each way to go on from a chain that leaves this member without a partner.
fn Side.visit(edit self, edit search: Search, others: Side, member: Size, chain_slack: Int) {
  search.visited.push((chain_slack, member))
  left_out_slack = chain_slack + @prices[member]
  if left_out_slack < search.end_slack {
    search.end = :left_out(member)
    search.end_slack = left_out_slack
  }

  // Without the shortcuts, this would be `search.try_offers` on all of the member's offers.
  @try_offers_that_matter(edit search, others, member, left_out_slack - @reward(others))
}

// The slack of a chain that goes on by an offer is `base_slack`, its meters and its partner's
// price.
fn Search.try_offers(edit self, offers: [Offer], others: Side, member: Size, base_slack: Int) {
  for offer in offers {
    partner = offer.partner
    slack = base_slack + others.prices[partner] + offer.meters
    if slack >= @end_slack or slack >= @slacks[partner] { continue }

    @slacks[partner] = slack
    @reached_by[partner] = Offer(member, offer.meters)
    if others.choices[partner] is none {
      @end = :free_partner(partner)
      @end_slack = slack
    } else {
      @held_partners.push((slack, partner), (a, b) => a < b)
    }
  }
}

// Moves money from the visited members to their partners, so that the best chain has no slack left.
fn Side.reprice(edit self, edit others: Side, search: Search) {
  for (slack, member) in search.visited {
    change = search.end_slack - slack
    @prices[member] -= change
    if @choices[member] is some(offer) { others.prices[offer.partner] += change }
  }
}

// Follows the best chain back from its end, and hands each partner to the member that reached it.
fn Side.shift_partners(edit self, edit others: Side, search: Search) {
  var freed: Size? = match search.end {
    :free_partner(partner) => partner
    :left_out(member) => @release(member)
  }

  while freed is some(partner) {
    taker = search.reached_by[partner]
    others.choices[partner] = taker
    freed = @release(taker.partner)
    @choices[taker.partner] = Offer(partner, taker.meters)
  }
}

// Returns the partner that the member had.
fn Side.release(edit self, member: Size) -> Size? {
  offer = try @choices[member].take()
  offer.partner
}
