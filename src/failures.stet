// Whether the routing server is failing. misses.stet asks the same of a place.
import ./geo { Place }
import ./roads { Answer, Leg }

// The server is given up after this many legs in a row.
const max_failed_legs = 8

// The legs that were given up since the last answer. One that's turned down isn't counted if it
// shares an end with an earlier one that was, since one bad place could explain both.
pub type Failures { counted: Size = 0, turned_down_ends: Set<Place> = Set() }

pub fn Failures.new() -> Failures { Failures {} }

pub fn Failures.are_too_many(self) -> Bool { @counted >= max_failed_legs }

pub fn Failures.note(edit self, leg: Leg, answer: Answer) {
  match answer {
    :road(_) | :no_road => self = Failures {}
    :turned_down => {
      if not leg.touches(@turned_down_ends) { @counted += 1 }
      @turned_down_ends.extend([leg.from, leg.to])
    }
    :unanswered => @counted += 1
  }
}
