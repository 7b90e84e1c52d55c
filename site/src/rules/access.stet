// Whether a house can get to its lot by any lanes at all, whatever route is kept for it.
import ./house { House }
import ./land { Land, Way, end_of }
import ./spot { Spot, Width, both_fit, spot_count }

// House `id` sets off for the lot or the bay at `to`.
pub data Move { id: Int, to: Spot }

// The way goes from where house `id` rests to its lot, by lanes that have room for it, and clear of
// every other house that has left its old lot.
pub spec fn is_open_way(map: Land, houses: [House], id: Int, way: Way) -> Bool {
  0 <= id < houses.size
    and way[0] == houses[id].rest()
    and houses[id].lot() == end_of(way)
    and (every k in 1..way.size { way[k - 1].steps_to(way[k]) == 1 })
    and every k in 1..way.size - 1 {
      map.at(way[k]).room >= houses[id].width and every j, other in houses {
        j == id
          or not other.has_moved
          or both_fit(way[k], houses[id].width, other.rest(), other.width)
      }
    }
}

pub spec fn has_open_way(map: Land, houses: [House], id: Int) -> Bool {
  any way: Way { is_open_way(map, houses, id, way) }
}

// The same, once a move has been made.
pub spec fn is_open_after(map: Land, houses: [House], id: Int, way: Way, move: Move?) -> Bool {
  0 <= id < houses.size
    and houses[id].lot() is some(lot)
    and joins(way, houses[id].rest(), lot)
    and every k in 1..way.size - 1 {
      map.at(way[k]).room >= houses[id].width and is_clear(houses, id, way[k], move)
    }
}

spec fn joins(way: [Spot], start: Spot, end: Spot) -> Bool {
  way.size > 0
    and way[0] == start
    and way[way.size - 1] == end
    and every k in 1..way.size { way[k - 1].steps_to(way[k]) == 1 }
}

spec fn is_clear(houses: [House], id: Int, at: Spot, move: Move?) -> Bool {
  0 <= id < houses.size and every j, other in houses {
    if j != id and set_down_at(other, j, move) is some(lot) {
      both_fit(at, houses[id].width, lot, other.width)
    }
  }
}

// House `id` has an open way, and would have none after this move.
pub spec fn Move.closes_last_way(self, map: Land, houses: [House], id: Int) -> Bool {
  has_open_way(map, houses, id) and not any way: Way { is_open_after(map, houses, id, way, self) }
}

// Searches for what `closes_last_way` specifies.
pub fn Move.would_close_last_way(self, map: Land, houses: [House], id: Int) -> Bool {
  require 0 <= id < houses.size
  claim result == @closes_last_way(map, houses, id)

  prove every way: Way {
    is_open_after(map, houses, id, way, none) == is_open_way(map, houses, id, way)
  }

  open_way(map, houses, id, after: self) is none and open_way(map, houses, id) is not none
}

// Some way that's open for house `id`, now or `after` a move.
pub fn open_way(map: Land, houses: [House], id: Int, after: Move? = none) -> Way? {
  require 0 <= id < houses.size
  claim if result is some(way) { is_open_after(map, houses, id, way, after) }
  claim if result is none {
    every way: Way { not is_open_after(map, houses, id, way, after) }
  }

  one = houses[id]
  search_depth_first(map, closed_to(houses, id, after), one.width, one.rest(), try one.lot())
}

// The spots where house `id` would be too near another that has left its old lot.
fn closed_to(houses: [House], id: Int, after: Move?) -> Spots {
  require 0 <= id < houses.size
  claim every at: Spot { result.has(at) == not is_clear(houses, id, at, after) }

  var closed = Spots()
  for j, other in houses {
    if j != id and set_down_at(other, j, after) is some(lot) {
      closed.add(lot)
      if houses[id].width + other.width > 2 * spot.meters_per_step { closed.add_all(lot.around()) }
    }
  }

  closed
}

// Where a house counts as standing, if it has left its old lot.
fn set_down_at(one: House, id: Int, after: Move?) -> Spot? {
  if after is some(move) and move.id == id { return move.to }
  if one.has_moved { one.rest() } else { none }
}

// Some way from `start` to `end` that keeps off the closed spots, and not always a short one.
fn search_depth_first(map: Land, closed: Spots, width: Width, start: Spot, end: Spot) -> Way? {
  claim if result is some(way) { is_way(map, closed, width, start, end, way) }
  claim if result is none {
    every way: Way { not is_way(map, closed, width, start, end, way) }
  }

  var way: List<Spot> = [start], seen = Spots()
  seen.add(start)
  while way.last() is some(here) {
    invariant seen.has(start)
      and (way.is_empty() or is_way(map, closed, width, start, way[way.size - 1], way))
    invariant every k in 1..way.size { way[k] == end or can_cross(map, closed, width, way[k]) }

    // A spot only leaves the way once it has no step left to try.
    invariant every at: Spot {
      if seen.has(at) and not way.has(at) { is_dead_end(map, closed, seen, width, at, end) }
    }

    if here == end { return way }
    if next_step(map, closed, seen, width, here, end) is some(next) {
      seen.add(next)
      way.push(next)
    } else {
      _ = way.pop()
    }
  }

  prove every tried: Way { not is_way(map, closed, width, start, end, tried) } by {
    if is_way(map, closed, width, start, end, tried) {
      stays_in(map, closed, seen, width, tried, tried.size - 1)
    }
  }

  none
}

spec fn is_way(
  map: Land,
  closed: Spots,
  width: Width,
  start: Spot,
  end: Spot,
  way: [Spot],
) -> Bool {
  joins(way, start, end) and every k in 1..way.size - 1 { can_cross(map, closed, width, way[k]) }
}

fn can_cross(map: Land, closed: Spots, width: Width, at: Spot) -> Bool {
  map.at(at).room >= width and not closed.has(at)
}

spec fn is_dead_end(
  map: Land,
  closed: Spots,
  seen: Spots,
  width: Width,
  at: Spot,
  end: Spot,
) -> Bool {
  at != end and every next: Spot {
    if at.steps_to(next) == 1 and (next == end or can_cross(map, closed, width, next)) {
      seen.has(next)
    }
  }
}

proof fn stays_in(map: Land, closed: Spots, seen: Spots, width: Width, way: Way, k: Int) {
  require 0 <= k < way.size
    and seen.has(way[0])
    and is_way(map, closed, width, way[0], end_of(way), way)
  require every at: Spot {
    if seen.has(at) { is_dead_end(map, closed, seen, width, at, end_of(way)) }
  }

  claim seen.has(way[k])

  if k > 0 { stays_in(map, closed, seen, width, way, k - 1) }
}

// A step to a spot that hasn't been seen, and toward the end if there's one.
fn next_step(map: Land, closed: Spots, seen: Spots, width: Width, here: Spot, end: Spot) -> Spot? {
  claim if result is some(next) {
    here.steps_to(next) == 1 and (next == end or can_cross(map, closed, width, next))
  }

  claim if result is none and here != end { is_dead_end(map, closed, seen, width, here, end) }

  var best: Spot? = none
  for (dx, dy) in spot.directions {
    next = Spot.at(here.x + dx, here.y + dy) else continue
    if seen.has(next) or (next != end and not can_cross(map, closed, width, next)) { continue }
    if next.steps_to(end) < here.steps_to(end) { return next }
    best = next
  }

  best
}

// This is much quicker than a Set.
type Spots { is_in: List<Bool> } where is_in.size == spot_count

fn Spots.new() -> Spots { Spots { is_in: List.filled(spot_count, false) } }

fn Spots.has(self, at: Spot) -> Bool { @is_in[at.index()] }

fn Spots.add(edit self, at: Spot) {
  claim every other: Spot { @has(other) == (other == at or (old self).has(other)) }

  @is_in[at.index()] = true
}

fn Spots.add_all(edit self, spots: [Spot]) {
  claim every other: Spot { @has(other) == (spots.has(other) or (old self).has(other)) }

  for at in spots { @add(at) }
}
