// What a player's parking bays do to a whole town.
import random
import ../playing { finish, order_roads, shut_out }
import ../rules/spot { Spot }
import ../surveyor
import ../valley
import ../works { Work }
import ../world { World }

test "bays may take the room down to the number of houses, and no further" {
  var played = World(1)
  _ = order_roads(edit played)
  plots = spot.everywhere.filter(at => works.suits_a_lot(played.town.land, at))
  for plot in plots[..63] { expect played.order(:bay(plot)) }
  expect works.room(played.town.land) == 277
  expect Work.bay(plots[63]).preview(played.town).refusal == :too_little_room
  expect not played.order(:bay(plots[63])) and played.town.land.at(plots[63]) == :field

  // The surveyor has the same limit.
  var rng = random.new(1)
  expect surveyor.new_bay(played.town, edit rng) is none

  // A bay beside a road takes no room, and nor does a road in the old town.
  expect played.order(:bay(Spot { x: 41, y: 3 }))
  expect played.order(:road(Spot { x: 20, y: 0 }.line_to(Spot { x: 30, y: 0 })))
  expect works.room(played.town.land) == 277
}

test "a lot that's made into a bay is never a house's home" {
  set_time_limit(3m)
  var played = World(1)
  lot = Spot { x: 71, y: 19 }
  expect played.order(:street(Spot { x: 70, y: 24 }.line_to(Spot { x: 70, y: 18 })))
  expect played.town.land.at(lot) == :new_lot and works.room(played.town.land) == 555
  expect played.order(:bay(lot)) and works.room(played.town.land) == 554
  finish(edit played)
  expect played.town.land.at(lot) == :parking and not played.town.is_taken(lot)
}

test "bays beside the roads shut no house out of the new ground" {
  set_time_limit(2m)
  seed = each(3, 7, 8)
  var played = World(seed), rng = random.new(seed)
  played.has_surveyor = false
  roadside = spot.everywhere.filter(
    at => at.is_plot()
      and valley.west_road < at.x < valley.east_road
      and at.beside().any(near => played.town.land.at(near) == :road)
  )

  for plot in rng.sample(roadside, 10) { _ = played.order(:bay(plot)) }
  for _ in 0..4 {
    played.advance(30.0)
    expect shut_out(played.town) == []
  }
}
