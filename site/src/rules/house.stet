// A house, where it is at each beat of the town's clock, and what it needs of other houses.
import ./land { Way, end_of }
import ./spot { Spot, Width, both_fit }

pub const trailer_count = 40
pub type Trailer = Int where 0 <= it < trailer_count

// It takes this many beats to jack a house up, and as many to let it down.
pub const jacking_beats = 3

// A trailer leaves at the beat `departs`, and then rolls one step at each beat without stopping.
pub data Trip { trailer: Trailer, way: Way, departs: Size }

pub fn Trip.arrives(self) -> Int { @departs + @way.size - 1 }

pub fn Trip.spot_at(self, beat: Int) -> Spot { @way[beat.clamp(@departs, @arrives()) - @departs] }

pub type Place = lot(Spot) | trailer(Trip)

// `route` is the way that's kept for the house, from where it next rests to its new lot. It's none
// until the house is given a lot, and is just that lot once the house has set out for it.
//
// A house that's parked before it has a route keeps a `way_out` until then, from its bay to a road.
// One that has a lot saved for it keeps a `way_in` until then, from a road to that lot.
pub data House {
  width: Width,
  place: Place,
  route: Way? = none,
  way_out: Way? = none,
  way_in: Way? = none,
  has_moved: Bool = false,
}

// The new lot that the house has been given, or that's saved for it.
pub fn House.lot(self) -> Spot? { end_of(try @approach()) }

// As much as is kept of the route to its lot.
pub fn House.approach(self) -> read Way? {
  if @route is none { @way_in } else { @route }
}

// Where the house stands, or where its trailer will set it down.
pub fn House.rest(self) -> Spot {
  match @place {
    :lot(at) => at
    :trailer(trip) => end_of(trip.way)
  }
}

pub fn House.spot_at(self, beat: Int) -> Spot {
  match @place {
    :lot(at) => at
    :trailer(trip) => trip.spot_at(beat)
  }
}

pub fn House.trailer(self) -> Trailer? {
  if @place is :trailer(trip) { trip.trailer } else { none }
}

pub fn House.is_home(self) -> Bool { @place is :lot(at) and @lot() == at }

pub fn House.is_waiting(self) -> Bool { @place is :lot(at) and @lot() != at }

pub fn House.is_rolling_at(self, beat: Int) -> Bool {
  @place is :trailer(trip) and trip.departs <= beat <= trip.arrives()
}

// The house doesn't move from this beat on.
fn House.still_from(self) -> Int {
  if @place is :trailer(trip) { trip.arrives() + 1 } else { 0 }
}

// Two rolling houses keep a spot between them, or they could clip each other between beats.
pub fn are_clear_at(a: House, b: House, beat: Int) -> Bool {
  (here, there) = (a.spot_at(beat), b.spot_at(beat))
  if a.is_rolling_at(beat) and b.is_rolling_at(beat) { return here.spacing(there) >= 2 }
  both_fit(here, a.width, there, b.width)
}

// Whether two houses stay clear of each other from now on, for ever.
pub fn stay_clear(a: House, b: House, now: Int) -> Bool {
  claim result == every beat: Int {
    if beat >= now { are_clear_at(a, b, beat) }
  }

  last = max(now, max(a.still_from(), b.still_from()))
  for beat in now..last {
    if not are_clear_at(a, b, beat) { return false }
  }

  are_clear_at(a, b, last)
}

// The house is still on its old lot, and has a new one to go to.
pub fn House.is_leaving(self) -> Bool { not @has_moved and @route is not none }

// Whether this house stands, or is going to be set down, too near the route that's kept for
// another. Only one that's leaving may be in the way, though any on an old lot may be by a way in.
pub fn House.cuts_off(self, other: House) -> Bool {
  (not @is_leaving() and other.is_blocked_by(@rest(), @width))
    or (@has_moved and other.is_shut_out_by(@rest(), @width))
}

// Whether a house of this width on this lot would be too near the route that's kept for this one.
pub fn House.is_blocked_by(self, lot: Spot, width: Width) -> Bool {
  (@route is some(route) and route.any(at => not both_fit(at, @width, lot, width)))
    or @is_shut_in_by(lot, width)
}

// The same for its way out alone.
pub fn House.is_shut_in_by(self, lot: Spot, width: Width) -> Bool {
  @way_out is some(out) and out.any(at => not both_fit(at, @width, lot, width))
}

// And for its way in.
pub fn House.is_shut_out_by(self, lot: Spot, width: Width) -> Bool {
  @way_in is some(way) and way.any(at => not both_fit(at, @width, lot, width))
}

// How far the clock is from one beat to the next, in hundredths.
pub type Part = Int where 0 <= it <= 100

// The middle of the house, in centimeters. This is where it's drawn.
pub fn House.center_at(self, beat: Size, part: Part) -> (Int, Int) {
  (from, to) = (@spot_at(beat), @spot_at(beat + 1))
  (between(from.x, to.x, part), between(from.y, to.y, part))
}

fn between(from: Int, to: Int, part: Part) -> Int {
  (from * 100 + (to - from) * part) * spot.meters_per_step
}
