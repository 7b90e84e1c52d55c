// Finds a way to the lot that the player has chosen for a house, or says why there's none.
import ../rules/land { Land, Way }
import ../rules/spot { Spot }
import ../rules/town { Town }
import ../valley
import ./chart { Chart, Load }
import ./order
import ./search

pub table Refusal | message: Str {
  taken           | "That lot is taken."
  out_of_reach    | "It couldn't get there."
  would_block     | "It would block another house."
}

// The way is a whole route for a house that has one, and a way in for any other.
pub type Verdict = way(Way) | refused(Refusal)

// The houses that a way mustn't pass, or they'd wait in a circle: the lots of some, and the old
// lots of others.
data Shunned { arriving: Set<Int> = Set(), leaving: Set<Int> = Set() }

pub fn consider(place: Town, id: Int, lot: Spot) -> Verdict {
  require 0 <= id < place.houses.size and place.land.at(lot) == :new_lot
  claim (result == :refused(:taken))
    == any j, other in place.houses { j != id and other.lot() == lot }
  claim if result is :way(way) { goes_to(place, id, way, lot) }

  if place.is_taken(lot) and place.houses[id].lot() != lot { return :refused(:taken) }
  if way_without_circles(place.land, place, id, lot) is some(way) {
    return if place.would_shut_in(id, lot) { :refused(:would_block) } else { :way(way) }
  }

  :refused(
    if way_shunning(place.land, place, id, lot, Shunned {}) is none {
      :out_of_reach
    } else {
      :would_block
    }
  )
}

spec fn goes_to(place: Town, id: Int, way: Way, lot: Spot) -> Bool {
  0 <= id < place.houses.size
    and land.end_of(way) == lot
    and (place.houses[id].route is not none or valley.is_on_west_road(way[0]))
}

// A way to the lot by the lanes of this map, which has no houses wait in a circle.
pub fn way_without_circles(map: Land, place: Town, id: Int, lot: Spot) -> Way? {
  shunned = Shunned {
    arriving: order.arriving_before(place, id, lot),
    leaving: order.leaving_after(place, id),
  }

  way_shunning(map, place, id, lot, shunned)
}

// The cheapest route or way in to the lot that keeps away from these houses.
fn way_shunning(map: Land, place: Town, id: Int, lot: Spot, shunned: Shunned) -> Way? {
  claim if result is some(way) { goes_to(place, id, way, lot) }

  (chart, load, has_route) =
    (Chart.of(place), Load.of(place, id), place.houses[id].route is not none)

  // The whole west road is kept open for a house that has no route, so any part of it will do.
  start = if has_route { place.houses[id].rest() } else { valley.town_gate }
  paths = search.explore(start, at => {
    if at == lot { return 0 }
    if map.at(at).room < load.width { return none }
    if chart.closes_too_soon(at, load, other => shunned.arriving.has(other)) { return none }
    for other in chart.standing.pinching(at, load) {
      if place.houses[other].has_moved or shunned.leaving.has(other) { return none }
      if has_route and not place.houses[other].is_leaving() { return none }
    }

    try chart.waiting_toll(place, at, load) + chart.delaying_toll(at, load)
  })

  way = try paths.way_to(lot)
  if has_route { way } else { way[try way.find_last_where(valley.is_on_west_road)..] }
}
