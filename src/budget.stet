// How many lookups were used, and how many may be.
import ./roads { Leg }

// `used` counts every request that may have reached the server, answered or not, since any of them
// may be billed.
pub type Budget { pub readonly limit: Size?, pub readonly used: Size = 0 }
  claim if @limit is some(most) { @used <= most }
  claim every method { @limit == old @limit }

pub fn Budget.new(limit: Size?) -> Budget { Budget { limit } }

// The first of the legs, as many as there are lookups left for.
pub fn Budget.affordable(self, legs: [Leg]) -> [Leg] {
  from legs

  if @limit is some(most) { legs.first_items(most - @used) } else { legs }
}

pub fn Budget.spend(edit self, lookups: Size) {
  proved require if @limit is some(most) { @used + lookups <= most }

  @used += lookups
}
