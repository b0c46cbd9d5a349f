// Which places are probably wrong, such as a truck whose position is in a lake.
import ./geo { Place }
import ./roads { Answer, Leg }

// A place is set aside at this many misses in a row.
pub const max_misses = 5

// A miss is a leg that gets "no route" or status 400. It counts against both of its ends.
pub type Misses { in_a_row: Map<Place, Size> = Map(), pub readonly set_aside: Set<Place> = Set() }
  // A place stays set aside, even if a lookup that was under way then brings a route.
  claim every method {
    every place in old @set_aside { @set_aside.has(place) }
  }

pub fn Misses.new() -> Misses { Misses {} }

fn Misses.count_at(self, place: Place) -> Size { @in_a_row.get(place) else 0 }

// Answers have to be noted in the order that they were asked for.
pub fn Misses.note(edit self, leg: Leg, answer: Answer) {
  claim every place: Place {
    (before, is_end) = ((old self).count_at(place), place == leg.from or place == leg.to)
    is_miss = is_end and answer is :no_road | :turned_down
    @count_at(place)
        == (if is_miss { before + 1 } else if is_end and answer is :road(_) { 0 } else { before })
      and @set_aside.has(place) == ((old @set_aside).has(place) or (is_miss and before + 1 >= 5))
  }

  @note_at(leg.from, answer)
  if leg.to != leg.from { @note_at(leg.to, answer) }
}

fn Misses.note_at(edit self, place: Place, answer: Answer) {
  match answer {
    :road(_) => _ = @in_a_row.swap_remove(place)
    :no_road | :turned_down => {
      @in_a_row[place] = @count_at(place) + 1
      if @count_at(place) >= max_misses { @set_aside.add(place) }
    }
    :unanswered => {}
  }
}
