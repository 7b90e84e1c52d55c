// Whole moves after a player's streets and roads, however badly they're laid.
import random
import ../playing { finish, order_roads, rows_to }
import ../rules/spot { Spot }
import ../valley
import ../works { Work }
import ../world { World }

test "the surveyor can finish after a player who scribbles" {
  set_time_limit(3m)

  // In town 68, the scribbles leave too few places for bays beside the roads.
  seed = each(4, 5, 20, 68)
  var played = World(seed), rng = random.new(seed)
  corners = spot.everywhere.filter(at => at.is_corner())
  for _ in 0..25 {
    (from, to) = (corners[rng.below(corners.size)], corners[rng.below(corners.size)])
    _ = played.order(
      if rng.chance(0.8) { :street(from.line_to(to)) } else { :road(from.line_to(to)) }
    )
    _ = played.order(:bay(spot.everywhere[rng.below(spot.spot_count)]))
    played.advance(3.0)
  }

  finish(edit played)
}

fn columns_in_fields() -> List<List<Spot>> {
  List.filled_by(5, k => Spot { x: 40 + 4 * k, y: 0 }.line_to(Spot { x: 40 + 4 * k, y: 48 }))
}

// None of these leaves a secluded plot in the fields, and each town ties a knot that takes a bay.
test "the surveyor can finish after a player who builds up the fields" {
  set_time_limit(5m)
  (seed, built) = each(
    (16, rows_to(valley.east_road).map(line => Work.street(line))),
    (11, rows_to(valley.east_road).map(line => Work.road(line))),
    (48, columns_in_fields().map(line => Work.street(line))),
    (23, rows_to(96).map(line => Work.street(line))),
  )

  var played = World(seed)
  for work in built { expect played.order(work) }
  finish(edit played)
}

test "the surveyor can finish after a player who lays streets across the whole map" {
  set_time_limit(3m)
  var played = World(each(60..=72))
  for line in rows_to(96) { expect played.order(:street(line)) }
  finish(edit played)
  expect played.history.finished is some(seconds) and seconds <= 1200.0
}

test "the surveyor can finish after a player who orders roads across the whole map" {
  set_time_limit(3m)
  var played = World(1)
  expect played.town.houses.size == 277 and works.room(played.town.land) == 555
  expect order_roads(edit played) == [(2, 499), (6, 461), (10, 421), (14, 371), (22, 340)]
  finish(edit played)

  played = World(2)
  laid = order_roads(edit played)
  expect played.town.houses.size == 269 and works.room(played.town.land) == 329
  expect laid.map(road => road.0) == [2, 6, 10, 14, 18]
  finish(edit played)
}
