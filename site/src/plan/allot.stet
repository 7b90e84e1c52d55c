// Chooses a new lot for a house. It takes the farthest that it can reach, so that a street fills
// from its far end and the houses that come later needn't squeeze past.
import ../rules/access { Move }
import ../rules/land { Way }
import ../rules/spot { Spot, both_fit }
import ../rules/town { Town }
import ../valley
import ./chart { Chart, Load }
import ./order
import ./search

// Why a house has no route: no lane joins it to the roads, there's no lot that it can reach, a
// corner is too tight for it, or it's behind a house that has no route either.
pub type Snag = no_lane | no_lot | corner(Spot) | behind(Int)

pub type Offer = route(Way) | snag(Snag)

const widening_toll = 400

// If there's no lot for a house that `has_first_pick`, the snag is whatever keeps it from the
// roads. That has to be seen to first, or other houses would take the lots that were staked for it.
pub fn find_lot(place: Town, id: Int, has_first_pick: Bool = false) -> Offer {
  (chart, load) = (Chart.of(place), Load.of(place, id))
  if place.houses[id].lot() is some(saved) { return offer_saved_lot(place, chart, load, saved) }
  paths = search.explore(place.houses[id].rest(), at => toll_at(place, chart, at, load))
  free = paths.reached.filter(at => place.land.at(at) == :new_lot)
  for lot in free.sorted_by(at => paths.tolls_to(at) - paths.steps_to(at)) {
    way = paths.way_to(lot) else continue
    if chart.would_shut_in(place, lot, load) or would_make_circle(place, chart, way, load) {
      continue
    }

    return offer_of(place, chart, way, load)
  }

  road = paths.reached.first_where(at => place.land.at(at) == :road)
  if has_first_pick and road is some(nearest) and paths.way_to(nearest) is some(way_out) {
    if offer_of(place, chart, way_out, load) is :snag(snag) { return :snag(snag) }
  }

  :snag(if free.is_empty() and road is none { :no_lane } else { :no_lot })
}

// A saved lot has a way in, so only the old town can keep its house from it.
fn offer_saved_lot(place: Town, chart: Chart, load: Load, saved: Spot) -> Offer {
  earlier = order.arriving_before(place, load.id, saved)
  paths = search.explore(place.houses[load.id].rest(), at => {
    if at == saved { return 0 }
    if valley.is_safe(at) and place.land.at(at).room < load.width { return none }
    if chart.closes_too_soon(at, load, other => earlier.has(other)) { return none }
    toll_at(place, chart, at, load)
  })

  way = paths.way_to(saved) else return :snag(:no_lane)
  offer_of(place, chart, way, load)
}

fn offer_of(place: Town, chart: Chart, way: Way, load: Load) -> Offer {
  if load.first_tight_corner(place.land, way) is some(corner) { return :snag(:corner(corner)) }

  routeless = chart.standing.along(way, load).last_where(other => place.houses[other].route is none)
  if routeless is some(other) { :snag(:behind(other)) } else { :route(way) }
}

fn toll_at(place: Town, chart: Chart, at: Spot, load: Load) -> Int? {
  if chart.is_free_lot(place.land, at) { return 0 }
  ground = place.land.at(at)
  if not ground.is_lane() { return none }
  waiting = try chart.waiting_toll(place, at, load)
  waiting + chart.delaying_toll(at, load) + if ground.room < load.width { widening_toll } else { 0 }
}

// The houses whose lots pinch this way have to arrive after the load, and so do those whose lots
// pinch their ways. If the load's own lot is in the way of any of them, or would close the last
// open way of one, no order will do.
pub fn would_make_circle(place: Town, chart: Chart, way: Way, load: Load) -> Bool {
  lot = land.end_of(way)
  var later = chart.promised.along(way, load), seen = Set<Int>()
  while later.pop() is some(id) {
    if seen.has(id) { continue }
    seen.add(id)
    its_way = place.houses[id].approach() else continue
    follower = Load.of(place, id)
    if its_way.any(at => not both_fit(at, follower.width, lot, load.width)) { return true }
    is_saved = place.houses[id].way_in is not none
    if is_saved
        and Move { id: load.id, to: lot }.would_close_last_way(place.land, place.houses, id) {
      return true
    }

    later.append(order.followers(place, chart, id, its_way))
  }

  false
}
