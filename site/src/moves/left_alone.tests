// Whole moves in which the player lays nothing.
import ../plan/planner
import ../playing { finish }
import ../world { World }

test "left to the surveyor, the whole town moves and nobody is ever cut off" {
  set_time_limit(3m)

  // The times are exact, so that any change to the order of a move shows here.
  (seed, seconds) = each((1, 460.4), (2, 450.0), (3, 431.6), (4, 416.0), (5, 452.0), (6, 470.4))
  var played = World(seed)
  played.advance(20.0)
  expect played.town.houses.count(one => one.trailer() is not none) >= 15
  finish(edit played)
  expect played.history.finished == seconds
}

test "without the surveyor, the move stops when the lots run out" {
  set_time_limit(2m)
  var played = World(1)
  played.has_surveyor = false
  lots = played.town.land.spots_of(:new_lot)
  played.advance(150.0)
  expect played.town.land.spots_of(:new_lot) == lots
  expect lots.size - 8 <= played.town.houses.count(one => one.is_home()) <= lots.size
}

test "new streets free the houses that the river marooned while they had no lots" {
  set_time_limit(3m)
  var played = World(each(4, 11))
  played.has_surveyor = false
  played.advance(300.0)
  expect planner.waiting_houses(played.town).any(id => played.planner.snag(id) == :no_lane)
  expect played.town.houses.any(one => one.way_out is not none)
  played.has_surveyor = true
  finish(edit played)
}
