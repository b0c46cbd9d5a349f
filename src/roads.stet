// What's known of the roads between places, and what can be guessed.
import ./geo { Meters, Place, max_meters }
import ./promises { guesses_held, least_drive, least_meters }

// Routes are bought by leg, so trucks in one yard share them, and so do loads at one dock.
pub data Leg { from: Place, to: Place }
pub data Route { meters: Meters, drive: Duration } where drive >= 0s

// What a reply or a row of the routes file may say of a route.
pub type RouteMeters = F64 where 0.0 <= it <= F64(max_meters), "must be from 0 to 100,000 km"
pub type RouteSeconds = F64 where 0.0 <= it <= 1e9, "must be from 0 to a billion"

// A leg is `turned_down` if it got status 400, and `unanswered` if we gave it up for any other
// reason. Either way it's still untested, but isn't asked for again.
pub type Answer = road(Route) | no_road | turned_down | unanswered

// Every leg that we've asked about.
pub type Answers = Map<Leg, Answer>

// A routing server moves each end of a leg to the nearest road, which can make it a little shorter.
const snapping_meters = 400

// That's 89 mph, which is over every speed limit in the US.
const top_meters_per_second = 40

// Fractions are rounded up, so that rounding never puts a late truck in time.
pub fn Route.rounded_up(meters: RouteMeters, seconds: RouteSeconds) -> Route {
  whole_meters = meters.ceil().to_int() else panic("its range was checked")
  whole_seconds = seconds.ceil().to_int() else panic("its range was checked")
  Route { meters: whole_meters, drive: Duration.from_seconds(whole_seconds) }
}

pub fn Leg.touches(self, places: Set<Place>) -> Bool { places.has(@from) or places.has(@to) }

// An optimistic guess: no real route should be shorter or quicker.
pub fn Leg.guess(self) -> Route {
  // A guess that's too long or too slow would hide a better plan, and one that's too hopeful would
  // waste lookups.
  claim result.meters == least_meters(self) and result.drive == least_drive(self)

  meters = max(geo.straight_line(@from, @to) - snapping_meters, 0)
  Route { meters, drive: Duration.from_seconds(meters / top_meters_per_second) }
}

// If one route beat its guess then others may, and the guesses can't rule anything out.
pub fn any_beats_its_guess(answers: Answers) -> Bool {
  claim result == not guesses_held(answers)

  answers.any((leg, _) => leg.guess_is_beaten(answers))
}

pub fn Leg.guess_is_beaten(self, answers: Answers) -> Bool {
  some(:road(route)) = answers.get(self) else return false
  guess = @guess()
  route.meters < guess.meters or route.drive < guess.drive
}
