// A plain flood fill, by which tests check where a house could go. It knows nothing of the ways
// that the town keeps, and must never share a search with the code that it checks.
import ./house { House }
import ./land { Land }
import ./spot { Spot }

// The spots that are joined to any of `starts` by spots that can be crossed.
pub fn fill(starts: [Spot], can_cross: fn(Spot) -> Bool) -> Set<Spot> {
  var filled = Set<Spot>(), edge: List<Spot> = starts
  while edge.pop() is some(at) {
    if filled.has(at) or not can_cross(at) { continue }
    filled.add(at)
    edge.append(at.beside())
  }

  filled
}

pub fn touches(filled: Set<Spot>, at: Spot) -> Bool { at.beside().any(near => filled.has(near)) }

// The spots that these houses leave too narrow for one of this width.
pub fn pinched_by(houses: [House], width: Int) -> Set<Spot> {
  Set.of(houses.filter(one => one.width + width > 14).flat_map(one => one.rest().around()))
}

// The lanes that a house could roll along from any of `starts`, with these houses standing.
pub fn lanes_for(one: House, map: Land, starts: [Spot], past: [House]) -> Set<Spot> {
  pinched = pinched_by(past.filter(other => other != one), one.width)
  fill(starts, at => map.at(at).room >= one.width and not pinched.has(at))
}

// Whether it could get to its lot from there, past all the houses that have moved.
pub fn reaches_lot(one: House, map: Land, starts: [Spot], houses: [House]) -> Bool {
  lanes = lanes_for(one, map, starts, houses.filter(other => other.has_moved))
  one.lot() is some(lot) and touches(lanes, lot)
}
