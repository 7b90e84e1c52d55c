import ./rules/spot { Spot }

// Whether a house can get to its lot past all that have been set down. This floods the lanes, and
// knows nothing of the ways that the town keeps.
fn can_get_home(place: Town, id: Int) -> Bool {
  one = place.houses[id]
  lot = one.lot() else return true
  var closed = Set<Spot>(), edge: List<Spot> = [one.rest()]
  for other_id, other in place.houses {
    if other_id != id and other.has_moved and other.width + one.width > 14 {
      for at in other.rest().around() { closed.add(at) }
    }
  }

  while edge.pop() is some(at) {
    for next in at.beside() {
      if next == lot { return true }
      if place.land.at(next).room >= one.width and not closed.has(next) {
        closed.add(next)
        edge.push(next)
      }
    }
  }

  false
}

fn finish(edit played: World) {
  while not played.is_done() and played.seconds < 1200.0 {
    played.advance(30.0)
    expect planner.waiting_houses(played.town).all(id => can_get_home(played.town, id))
  }

  expect played.is_done()
  expect played.town.houses.all(one => played.town.land.at(one.rest()) == :new_lot)
}

test "left to the surveyor, the whole town moves and nobody is ever cut off" {
  set_time_limit(3m)
  var played = World(each(1, 2, 3))
  played.advance(20.0)
  expect played.town.houses.count(one => one.trailer() is not none) >= 15
  finish(edit played)
}

test "the surveyor can finish after a player who scribbles" {
  set_time_limit(3m)

  // In town 68, the scribbles leave too few places for bays beside the roads.
  seed = each(4, 5, 68)
  var played = World(seed), rng = random.new(seed)
  corners = spot.everywhere.filter(at => at.is_corner())
  for _ in 0..25 {
    (from, to) = (corners[rng.below(corners.size)], corners[rng.below(corners.size)])
    _ = played.order(
      if rng.chance(0.8) { :street(from.line_to(to)) } else { :road(from.line_to(to)) }
    )
    _ = played.order(:bay(spot.everywhere[rng.below(spot.spot_count)]))
    played.advance(3.0)
  }

  finish(edit played)
}

test "without the surveyor, the move stops when the lots run out" {
  set_time_limit(2m)
  var played = World(1)
  played.has_surveyor = false
  lots = played.town.land.spots_of(:new_lot)
  played.advance(150.0)
  expect played.town.land.spots_of(:new_lot) == lots
  expect lots.size - 8 <= played.town.houses.count(one => one.is_home()) <= lots.size
}

test "the same things happen at the same times, however long the frames are" {
  var smooth = World(1), jerky = World(1)
  for _ in 0..160 { smooth.advance(0.0625) }
  jerky.advance(10.0)
  expect smooth.town == jerky.town and smooth.history == jerky.history
}
