// Finds a house a way, a trailer and a gap in the traffic.
import ../rules/house { House, Trailer, Trip, jacking_beats, stay_clear, trailer_count }
import ../rules/land { Land, Way, end_of }
import ../rules/spot { Spot, Width, both_fit }
import ../rules/town { Town }
import ../valley
import ./chart { Chart, Load }
import ./search

// A loaded trailer may wait this many beats for a gap.
const longest_wait = 6

// While fewer trailers than this are out, this many houses may be sent round a bay to free it. Each
// takes a search, and more would hold up a frame.
const quiet_traffic = 10
const most_detours = 16

pub fn send_home(edit place: Town, id: Int) -> ignorable Bool {
  route = place.houses[id].route else return false
  send(edit place, id, route, [end_of(route)])
}

// `no_bay` means that the house could get out, but has no bay where it would be in nobody's way.
pub type Parking = sent | boxed_in | no_bay | busy

// Sends a house to the nearest bay that's in nobody's way, and from which it can still reach its
// lot, or the roads if it has no route. Routes can run along every street, so failing that, it
// takes the nearest bay that the others can go round.
pub fn park(edit place: Town, id: Int) -> Parking {
  (chart, load) = (Chart.of(place), Load.of(place, id))
  paths = search.explore(place.houses[id].rest(), at => {
    if chart.is_free_bay(place.land, at) { return 0 }
    if place.land.at(at).room >= load.width and chart.is_clear_now(at, load) { 0 } else { none }
  })

  is_quiet = trailers_out(place) < quiet_traffic
  allowances: List<Int> = if is_quiet { [0, most_detours] } else { [0] }
  for allowance in allowances {
    for bay in paths.reached.filter(at => place.land.at(at) == :parking) {
      if place.would_close_road(id, bay) { continue }
      passers = blocked_from(place, load, bay, allowance) else continue
      is_routeless = place.houses[id].route is none
      onward = (if is_routeless {
        way_out(place.land, chart, load, bay)
      } else {
        replacement_route(place, id, bay)
      }) else continue

      if place.would_close_last_way(id, bay) { continue }
      way = paths.way_to(bay) else continue
      if not divert(edit place, passers, load, bay) { continue }
      return if send(edit place, id, way, onward) { :sent } else { :busy }
    }
  }

  if paths.reached.any(at => place.land.at(at) == :road) { :no_bay } else { :boxed_in }
}

// The way back to a road on the old town's side of the fields, since a nearer one might be hemmed
// in by lots. It keeps no house off its lot.
pub fn way_out(map: Land, chart: Chart, load: Load, bay: Spot) -> Way? {
  paths = search.explore(bay, at => {
    if map.at(at).room >= load.width and chart.is_clear_for_good(at, load) { 0 } else { none }
  })

  paths.way_to(try paths.reached.first_where(at => map.at(at) == :road and not valley.is_safe(at)))
}

// The houses whose routes a load in this bay would block. It's none if there are more than `most`.
fn blocked_from(place: Town, load: Load, bay: Spot, most: Int) -> List<Int>? {
  var found = List<Int>()
  for id, other in place.houses {
    is_blocked = other.is_blocked_by(bay, load.width) or other.is_shut_out_by(bay, load.width)
    if id != load.id and is_blocked { found.push(id) }
    if found.size > most { return none }
  }

  found
}

// Gives each of these houses a route that's clear of a load in this bay. Returns false if it can't.
fn divert(edit place: Town, passers: [Int], load: Load, bay: Spot) -> Bool {
  var detours = List<(Int, Way)>()
  for id in passers {
    route = replacement_route(place, id, place.houses[id].rest(), avoiding: (bay, load.width))
      else return false
    detours.push((id, route))
  }

  for (id, route) in detours {
    if not place.keep_route(id, route) { return false }
  }

  true
}

fn send(edit place: Town, id: Int, way: Way, onward: Way) -> Bool {
  trailer = free_trailer(place) else return false
  for wait in 0..=longest_wait {
    trip = Trip { trailer, way: copy way, departs: place.now + jacking_beats + wait }
    loaded = House { width: place.houses[id].width, place: :trailer(trip) }
    if place.houses.all(other => other.trailer() is none or stay_clear(loaded, other, place.now)) {
      return place.send(id, trip, onward)
    }
  }

  false
}

pub fn trailers_out(place: Town) -> Int { place.houses.count(one => one.trailer() is not none) }

pub fn free_trailer(place: Town) -> Trailer? {
  busy = place.houses.filter_map(one => one.trailer())
  for trailer in 0..trailer_count {
    if not busy.has(trailer) { return trailer }
  }

  none
}

// Lanes open up as houses leave and works are done, so a house that's held up looks again.
pub fn reroute(edit place: Town, id: Int) {
  if replacement_route(place, id, place.houses[id].rest()) is some(route) {
    _ = place.keep_route(id, route)
  }
}

// The best route to a house's lot. It keeps no house off its lot that the old route didn't, so it
// can't upset the order in which the new streets have to fill. It also keeps clear of a house of
// some width in the bay that it's `avoiding`.
fn replacement_route(place: Town, id: Int, start: Spot, avoiding: (Spot, Width)? = none) -> Way? {
  (chart, load) = (Chart.of(place), Load.of(place, id))
  old_route = try place.houses[id].route
  (lot, followers) = (end_of(old_route), chart.promised.along(old_route, load))
  paths = search.explore(start, at => {
    if at == lot { return 0 }
    if place.land.at(at).room < load.width { return none }
    if avoiding is some((bay, width)) and not both_fit(at, load.width, bay, width) { return none }
    if chart.closes_too_soon(at, load, other => not followers.has(other)) { return none }
    if not chart.standing.pinching(at, load).all(other => place.houses[other].is_leaving()) {
      return none
    }

    // Any open way is better than one that's blocked, in case the blocker is waiting for this
    // house.
    1000 * try chart.waiting_toll(place, at, load) + chart.delaying_toll(at, load)
  })

  paths.way_to(lot)
}
