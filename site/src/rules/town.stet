// The town and its rules. Other modules can only change a Town through these methods, each of which
// refuses whatever would break a rule. So the planner can be as clever, or as wrong, as it likes.
import ./access { Move, has_open_way }
import ./house { House, Trip, are_clear_at, jacking_beats, stay_clear }
import ./land { Ground, Land, Way, end_of }
import ./queue { Wait, is_ranked, rerank, would_be_ranked }
import ./spot { Spot, Width, both_fit }

pub type Town {
  pub readonly land: Land,
  pub readonly houses: List<House> = [],
  pub readonly now: Size = 0,
  pub readonly leaving_ranks: List<Int> = [],
  pub readonly arriving_ranks: List<Int> = [],
}
  // Each house is on a lot, or on a trailer whose lanes are wide enough for it.
  claim every one in @houses { is_well_placed(one, @land) }
  // A house that has been given a lot has a route to it, and it's one of the new lots. One that has
  // moved without a route has a way out to a road, and a saved lot has a way in from one.
  claim every one in @houses { has_sound_ways(one, @land) }
  claim every i, one in @houses {
    every j, other in @houses { i == j or leaves_alone(one, other, @now) }
  }
  // No houses wait in a circle for each other to leave, or to go by.
  claim is_ranked(:to_leave, @houses, @leaving_ranks)
  claim is_ranked(:to_arrive, @houses, @arriving_ranks)

pub fn is_well_placed(one: House, ground: Land) -> Bool {
  // A house starts on an old lot, and never goes back to one.
  if one.has_moved == (ground.at(one.rest()) == :old_lot) { return false }

  // It waits only in a bay, so the one new lot that it's ever on is its own.
  if ground.at(one.rest()) == :new_lot and one.lot() != one.rest() { return false }
  match one.place {
    :lot(at) => ground.at(at).is_lot
    :trailer(trip) =>
      one.has_moved and ground.at(trip.way[0]) != :new_lot and ground.carries(trip.way, one.width)
  }
}

pub fn has_sound_ways(one: House, ground: Land) -> Bool {
  if one.way_in is some(way_in) {
    if one.route is not none or not ground.leads_in(way_in, one.width) { return false }
  }

  if one.way_out is some(out) {
    return one.route is none and out[0] == one.rest() and ground.leads_out(out, one.width)
  }

  route = one.route else return not one.has_moved
  route[0] == one.rest()
    and ground.at(end_of(route)) == :new_lot
    and ground.carries(route, one.width)
}

// One house doesn't share another's trailer or lot, cut it off, or ever touch it.
pub spec fn leaves_alone(one: House, other: House, now: Int) -> Bool {
  (one.trailer() is none or one.trailer() != other.trailer())
    and (one.lot() is none or one.lot() != other.lot())
    and not one.cuts_off(other)
    and every beat: Int {
      if beat >= now { are_clear_at(one, other, beat) }
    }
}

fn get_along(one: House, other: House, now: Int) -> Bool {
  claim result == (leaves_alone(one, other, now) and leaves_alone(other, one, now))

  if one.trailer() is not none and one.trailer() == other.trailer() { return false }
  if one.lot() is not none and one.lot() == other.lot() { return false }
  not one.cuts_off(other) and not other.cuts_off(one) and stay_clear(one, other, now)
}

pub fn Town.new(take ground: Land) -> Town { Town { land: ground } }

// Whether the rules, apart from those on circles, would hold if house `id` were as proposed.
pub fn Town.allows(self, id: Int, proposed: House) -> Bool {
  claim result
    == (is_well_placed(proposed, @land)
      and has_sound_ways(proposed, @land)
      and every j, other in @houses { j == id or get_along(proposed, other, @now) })

  if not is_well_placed(proposed, @land) or not has_sound_ways(proposed, @land) { return false }
  for j, other in @houses {
    if j != id and not get_along(proposed, other, @now) { return false }
  }

  true
}

fn Town.change(edit self, id: Int, proposed: House) -> Bool {
  require 0 <= id < @houses.size
  claim result == ((old self).allows(id, proposed) and makes_no_circle(old @houses, id, proposed))
  claim @houses.size == old @houses.size and @land == old @land and @now == old @now
  claim every j, one in @houses {
    one == if result and j == id { proposed } else { (old @houses)[j] }
  }

  if not @allows(id, proposed) { return false }
  leaving = rerank(:to_leave, @houses, @leaving_ranks, id, proposed) else return false
  arriving = rerank(:to_arrive, @houses, @arriving_ranks, id, proposed) else return false
  (@leaving_ranks, @arriving_ranks) = (leaving, arriving)
  @houses[id] = proposed
  true
}

pub spec fn makes_no_circle(houses: [House], id: Int, proposed: House) -> Bool {
  (any ranks: List<Int> { would_be_ranked(:to_leave, houses, ranks, id, proposed) })
    and any ranks: List<Int> { would_be_ranked(:to_arrive, houses, ranks, id, proposed) }
}

// Puts up one of the old town's houses.
pub fn Town.build(edit self, at: Spot, width: Width) -> Bool {
  claim @houses
    == if result { old @houses + [House { width, place: :lot(at) }] } else { old @houses }
  claim @land == old @land and @now == old @now

  built = House { width, place: :lot(at) }
  if not @allows(@houses.size, built) { return false }
  @houses.push(built)
  @leaving_ranks.push(0)
  @arriving_ranks.push(0)
  true
}

// Gives a house the lot at the end of `route`, or a route to the lot that it has, saved or given.
pub fn Town.keep_route(edit self, id: Int, route: Way) -> Bool {
  require 0 <= id < @houses.size
  claim carries_on(old self, self) and changes_only(id, old self, self)
  claim if result {
    @houses[id] == House { ..(old @houses)[id], route, way_out: none, way_in: none }
  } else {
    @houses == old @houses
  }

  if @houses[id].lot() is some(lot) and lot != end_of(route) { return false }
  @change(id, House { ..@houses[id], route, way_out: none, way_in: none })
}

// Gives a house the route, the way out and the way in that `proposed` has, if that's all that
// differs.
pub fn Town.divert(edit self, id: Int, proposed: House) -> Bool {
  require 0 <= id < @houses.size
  claim changes_only(id, old self, self) and is_same_but_for_ways((old @houses)[id], @houses[id])
  claim @houses[id] == if result { proposed } else { (old @houses)[id] }

  is_same_but_for_ways(@houses[id], proposed) and @change(id, proposed)
}

// It's where it was, has the same lot or none, and has a route just if it had one.
pub fn is_same_but_for_ways(was: House, one: House) -> Bool {
  one == House { ..was, route: one.route, way_out: one.way_out, way_in: one.way_in }
    and one.lot() == was.lot()
    and (one.route is none) == (was.route is none)
}

// Makes the end of `way` a waiting house's lot, in place of any that it had. That's its new
// route if it had one, and otherwise its way in. Only this and `release` can take a lot from a
// house.
pub fn Town.choose(edit self, id: Int, way: Way) -> Bool {
  require 0 <= id < @houses.size
  claim changes_only(id, old self, self)
  claim result == (old self).accepts(id, way)
  claim if result {
    @houses[id] == choosing((old @houses)[id], way)
  } else {
    @houses == old @houses
  }

  // A house that had a route still has one, and no parked house is shut in.
  claim if result {
    @houses[id].lot() == end_of(way) and @houses[id].place == (old @houses)[id].place
  }

  claim (@houses[id].route is none) == ((old @houses)[id].route is none)
  claim if result {
    every j, other in @houses {
      j == id or not other.is_shut_in_by(end_of(way), @houses[id].width)
    }
  }

  if not @houses[id].is_waiting() or @would_shut_in(id, end_of(way)) { return false }
  @change(id, choosing(@houses[id], way))
}

pub spec fn Town.accepts(self, id: Int, way: Way) -> Bool {
  0 <= id < @houses.size
    and @houses[id].is_waiting()
    and not @would_shut_in(id, end_of(way))
    and @allows(id, choosing(@houses[id], way))
    and makes_no_circle(@houses, id, choosing(@houses[id], way))
}

fn choosing(one: House, way: Way) -> House {
  if one.route is none { House { ..one, way_in: way } } else { House { ..one, route: way } }
}

// Whether house `id` on this lot would be in the way out that's kept for a parked house.
pub fn Town.would_shut_in(self, id: Int, lot: Spot) -> Bool {
  require 0 <= id < @houses.size
  claim result
    == any j, other in @houses { j != id and other.is_shut_in_by(lot, @houses[id].width) }

  for j, other in @houses {
    if j != id and other.is_shut_in_by(lot, @houses[id].width) { return true }
  }

  false
}

// Frees a house's lot, if it's only saved.
pub fn Town.release(edit self, id: Int) -> Bool {
  require 0 <= id < @houses.size
  claim changes_only(id, old self, self)
  claim result == ((old @houses)[id].way_in is not none)
  claim @houses[id] == House { ..(old @houses)[id], way_in: none }

  if @houses[id].way_in is none { return false }
  @houses[id].way_in = none
  true
}

// Loads a standing house onto a trailer. `onward` goes from the end of the trip to its lot, or to a
// road if it's to be parked without a route there.
pub fn Town.send(edit self, id: Int, trip: Trip, onward: Way) -> Bool {
  require 0 <= id < @houses.size
  claim carries_on(old self, self) and changes_only(id, old self, self)
  claim if result { @houses[id].place == :trailer(trip) } else { @houses == old @houses }
  claim if result {
    @houses[id].has_moved and (@houses[id].route == onward or @houses[id].way_out == onward)
  }

  // No other house loses its last open way to its lot, whether that's saved or given.
  claim every j in 0..@houses.size {
    if j != id and has_open_way(@land, old @houses, j) { has_open_way(@land, @houses, j) }
  }

  claim if result and @houses[id].lot() != @houses[id].rest() { leaves_roads_open(self, id) }
  claim if is_free_to_go(old self, id)
      and (old @houses)[id].route == trip.way
      and trip.departs >= old @now
      and onward == [end_of(trip.way)] {
    result
  }

  if @houses[id].is_home() { return false }
  var sent = House { width: @houses[id].width, place: :trailer(trip), has_moved: true }
  if @land.at(end_of(onward)) == :road {
    (sent.way_out, sent.way_in) = (onward, @houses[id].way_in)
  } else {
    sent.route = onward
  }

  if @houses[id].place != :lot(trip.way[0]) or trip.departs < @now { return false }
  if @houses[id].lot() is some(lot) and sent.lot() != lot { return false }
  if sent.lot() != sent.rest() and @would_close_road(id, sent.rest()) { return false }
  if @would_close_last_way(id, sent.rest()) { return false }

  // A house that sets out for home waits for none, and none wait for it, so the ranks still do.
  prove if onward == [end_of(trip.way)] and @allows(id, sent) {
    would_be_ranked(:to_leave, @houses, @leaving_ranks, id, sent)
      and would_be_ranked(:to_arrive, @houses, @arriving_ranks, id, sent)
  }

  spec before = self
  if not @change(id, sent) { return false }
  prove every j in 0..@houses.size {
    if j != id and has_open_way(@land, before.houses, j) { has_open_way(@land, @houses, j) }
  } by {
    keeps_an_open_way(before, self, id, j)
  }

  true
}

// House `j` has a route, which is an open way, or else a search has found it one.
proof fn keeps_an_open_way(before: Town, after: Town, id: Int, j: Int) {
  require 0 <= id < after.houses.size and 0 <= j < after.houses.size and j != id
  require changes_only(id, before, after) and after.houses[id].has_moved
  require after.houses[id].width == before.houses[id].width
  require not closes_last_way(before, id, after.houses[id].rest())
  claim if has_open_way(after.land, before.houses, j) { has_open_way(after.land, after.houses, j) }

  spec move = Move { id, to: after.houses[id].rest() }
  if after.houses[j].route is some(route) {
    prove access.is_open_way(after.land, after.houses, j, route)
  } else if has_open_way(after.land, before.houses, j) {
    prove before.houses[j].way_in is not none
    prove every way: Way {
      access.is_open_after(before.land, before.houses, j, way, move)
        == access.is_open_way(after.land, after.houses, j, way)
    }
  }
}

// House `id`, set down here, would close another's last open way to its saved lot. A lot that has
// been given needs no search, since the route that's kept to it stays open.
spec fn closes_last_way(town: Town, id: Int, to: Spot) -> Bool {
  any j, other in town.houses {
    j != id
      and other.way_in is not none
      and Move { id, to }.closes_last_way(town.land, town.houses, j)
  }
}

// Searches for what `closes_last_way` specifies.
pub fn Town.would_close_last_way(self, id: Int, to: Spot) -> Bool {
  claim result == closes_last_way(self, id, to)

  for j, other in @houses {
    if j != id
        and other.way_in is not none
        and Move { id, to }.would_close_last_way(@land, @houses, j) {
      return true
    }
  }

  false
}

// Whether house `id`, parked here, would leave a road too narrow for a house that has no route.
pub fn Town.would_close_road(self, id: Int, bay: Spot) -> Bool {
  require 0 <= id < @houses.size
  claim result or every j, other in @houses {
    j == id or other.route is not none or every at: Spot {
      if at != bay and @land.at(at) == :road { both_fit(at, other.width, bay, @houses[id].width) }
    }
  }

  roads = bay.around().filter(at => @land.at(at) == :road)
  for j, other in @houses {
    if j == id or other.route is not none { continue }
    if roads.any(at => not both_fit(at, other.width, bay, @houses[id].width)) { return true }
  }

  false
}

// A house that has no route may need any road, even if a lot is saved for it. Each of them could
// use every road, with house `id` where it rests.
pub spec fn leaves_roads_open(town: Town, id: Int) -> Bool {
  0 <= id < town.houses.size and every j, other in town.houses {
    j == id or other.route is not none or every at: Spot {
      if town.land.at(at) == :road {
        both_fit(at, other.width, town.houses[id].rest(), town.houses[id].width)
      }
    }
  }
}

// The lanes are empty, and the house is waiting, but for no other house.
pub spec fn is_free_to_go(town: Town, id: Int) -> Bool {
  0 <= id < town.houses.size
    and town.houses[id].is_waiting()
    and town.houses[id].lot() is some(lot)
    and not closes_last_way(town, id, lot)
    and every j, other in town.houses {
      other.place is :lot(_)
        and (j == id
          or (not Wait.to_leave.holds(town.houses[id], other)
            and not Wait.to_arrive.holds(town.houses[id], other)))
    }
}

// Moves the clock on a beat, and frees the trailers whose houses have been let down.
pub fn Town.tick(edit self) {
  claim @now == old @now + 1 and @land == old @land
  claim carries_on(old self, self)
  claim every id, was in old @houses {
    @houses[id] == was or @houses[id] == House { ..was, place: :lot(was.rest()) }
  }

  claim every one in @houses {
    if one.place is :trailer(trip) { @now < trip.arrives() + jacking_beats }
  }

  now = @now + 1
  @houses = @houses.map(one => unloaded(one, now))
  @now = now
}

fn unloaded(one: House, now: Int) -> House {
  if one.place is :trailer(trip) and now >= trip.arrives() + jacking_beats {
    return House { ..one, place: :lot(one.rest()) }
  }

  one
}

// Whether this lot is saved for some house, given to one, or lived on.
pub fn Town.is_taken(self, lot: Spot) -> Bool { @houses.any(one => one.lot() == lot) }

// Changes the ground at a spot, unless a house needs it as it is.
pub fn Town.set_ground(edit self, at: Spot, ground: Ground) -> Bool {
  claim @houses == old @houses and @now == old @now
  claim if result { @land.at(at) == ground } else { @land == old @land }
  claim every other: Spot { other == at or @land.at(other) == (old @land).at(other) }
  claim if (old @land).at(at) == :field { result }
  claim if (old @land).at(at) == :tight_corner and ground == :wide_corner { result }
  claim if (old @land).at(at) == :new_lot and not (old self).is_taken(at) { result }

  was = @land.at(at)
  is_no_worse = ground == was or (ground.room >= was.room and not was.is_lot and was != :road)
  if not is_no_worse and @houses.any(one => needs(one, at)) { return false }
  @land.set(at, ground)
  true
}

// Changes the ground at any number of spots at once, unless a house couldn't do with the result.
pub fn Town.set_land(edit self, take ground: Land) -> Bool {
  claim result == every one in old @houses { can_do_with(one, ground) }
  claim @houses == old @houses and @now == old @now
  claim if result { @land == ground } else { identical(self, old self) }

  if not @houses.all(one => can_do_with(one, ground)) { return false }
  @land = ground
  true
}

pub fn can_do_with(one: House, ground: Land) -> Bool {
  is_well_placed(one, ground) and has_sound_ways(one, ground)
}

fn needs(one: House, at: Spot) -> Bool {
  if one.route is some(route) and route.has(at) { return true }
  if one.way_out is some(out) and out.has(at) { return true }
  if one.way_in is some(way_in) and way_in.has(at) { return true }
  match one.place {
    :lot(lot) => lot == at
    :trailer(trip) => trip.way.has(at)
  }
}

// No house appears, vanishes, shrinks, jumps, forgets that it has moved, loses its lot or its
// route, or leaves home.
pub spec fn carries_on(before: Town, after: Town) -> Bool {
  after.houses.size == before.houses.size and every id, was in before.houses {
    after.houses[id].width == was.width
      and after.houses[id].spot_at(after.now) == was.spot_at(after.now)
      and (after.houses[id].has_moved or not was.has_moved)
      and (was.lot() is none or after.houses[id].lot() == was.lot())
      and (was.route is none or after.houses[id].route is not none)
      and (after.houses[id].is_home() or not was.is_home())
  }
}

// The ground, the clock and every house but this one are as they were.
pub spec fn changes_only(id: Int, before: Town, after: Town) -> Bool {
  after.land == before.land
    and after.now == before.now
    and after.houses.size == before.houses.size
    and every j, was in before.houses { j == id or after.houses[j] == was }
}

// The clock and the houses are as they were, except perhaps for the ways that are kept.
pub spec fn only_diverts(before: Town, after: Town) -> Bool {
  after.now == before.now
    and after.houses.size == before.houses.size
    and every id, was in before.houses { is_same_but_for_ways(was, after.houses[id]) }
}
