// Two shortcuts, by which a search reads fewer offers. Each only skips offers that couldn't have
// made a better chain.
//
// Twins are members whose offers are the same, as like trucks in one yard are. A search would read
// those offers again for each truck in the yard. But the first twin that it visits makes every
// chain that a later one could, with no more slack, so it only reads that one's.
//
// A shortlist has a member's nearer offers. A yard's trucks compete for a small part of a large
// board, but a visit would read all of it. No price is negative, so an offer costs at least its
// meters, and those beyond the shortlist can't matter unless one that costs so much would do.
part of hungarian

// These are worked out from each member's offers. Twins have the same fingerprint.
type Shortcuts { fingerprints: List<u64>, shortlists: List<Shortlist> }

// A member's offers that are under `reach` meters.
type Shortlist { reach: Int = 0, offers: List<Offer> = [] }

fn Shortcuts.new(members: Size) -> Shortcuts {
  Shortcuts {
    fingerprints: List.filled(members, 0),
    shortlists: List.filled(members, Shortlist {}),
  }
}

// This is for the first offers, which come before any shortlist does.
fn Shortcuts.note_offer(edit self, member: Size, offer: Offer) {
  @fingerprints[member] ^= offer.fingerprint()
}

fn Shortcuts.note_change(edit self, member: Size, former: Offer?, latest: Offer?) {
  @shortlists[member] = Shortlist {}
  if former is some(offer) { @fingerprints[member] ^= offer.fingerprint() }
  if latest is some(offer) { @fingerprints[member] ^= offer.fingerprint() }
}

// A member's fingerprint is the exclusive or of these, so one offer is quick to add or take out.
// If two members' were equal by chance, the answer might fail its check, but couldn't be wrong and
// pass.
fn Offer.fingerprint(self) -> u64 {
  // Unmixed bits would cancel, as for two trucks that have the same two distances to opposite
  // loads. Multiplying by an odd number (2^64 over the golden ratio) spreads each bit upward, and
  // the shifts spread it downward. The 1 keeps partner 0 at 0 meters from leaving no mark.
  var bits = (u64(@partner) << 32) | u64(@meters)
  for _ in 0..2 { bits = (bits ^ (bits >> 31) ^ 1) *% 0x9e37_79b9_7f4a_7c15 }
  bits ^ (bits >> 32)
}

// Stands in for `search.try_offers` on all of the member's offers.
fn Side.try_offers_that_matter(
  edit self,
  edit search: Search,
  others: Side,
  member: Size,
  base_slack: Int,
) {
  is_first_twin = search.tried.add(@shortcuts.fingerprints[member])
  if not is_first_twin { return }

  search.try_offers(@shortcuts.shortlists[member].offers, others, member, base_slack)
  if search.reach(base_slack) <= @shortcuts.shortlists[member].reach { return }
  search.try_offers(@offers[member], others, member, base_slack)

  // Most searches end at their first visit, and then a shortlist wouldn't pay for itself.
  if search.visited.size > 1 { @widen_shortlist(member, search.reach(base_slack), others) }
}

// A member's offer can only improve on the best chain if it's shorter than this.
fn Search.reach(self, base_slack: Int) -> Int { @end_slack - base_slack }

// Prices creep up, so a shortlist that only reached as far as is needed now would be made again at
// the next visit. A much longer one would be slow to read. So it has a margin, which is the span
// from its nearest offer to what's needed, divided by this. Any margin is safe.
const margin_divisor = 8

// The larger side has no use for a shortlist, since any of its few partners may be the best.
fn Side.widen_shortlist(edit self, member: Size, needed: Int, others: Side) {
  if @size() > others.size() { return }
  nearest = @offers[member].min_by(offer => offer.meters) else return
  reach = needed + max(needed - nearest.meters, 0) / margin_divisor
  offers = @offers[member].filter(offer => offer.meters < reach)
  @shortcuts.shortlists[member] = Shortlist { reach, offers }
}
