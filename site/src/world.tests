// The world's clock, and the surveyor's wait. Whole moves are tested in moves/.
import ./places { church }

test "the same things happen at the same times, however long the frames are" {
  var smooth = World(1), jerky = World(1)
  for _ in 0..160 { smooth.advance(0.0625) }
  jerky.advance(10.0)
  expect smooth.town == jerky.town and smooth.history == jerky.history
}

test "the surveyor stands back for 20 seconds after a work, but not after one that's refused" {
  set_time_limit(2m)
  var played = World(1)
  played.advance(15.0)
  is_laid = each(true, false)
  expect played.order(:bay(if is_laid { Spot { x: 47, y: 17 } } else { Spot { x: 21, y: 21 } }))
    == is_laid
  lots = played.town.land.spots_of(:new_lot)
  played.advance(19.5)
  expect (played.town.land.spots_of(:new_lot) == lots) == is_laid
  played.advance(1.0)
  expect played.town.land.spots_of(:new_lot) != lots
}

test "neither a choice nor a flag restarts the surveyor's 20 seconds" {
  set_time_limit(2m)
  var played = World(1)
  played.advance(15.0)
  id = played.town.houses.find_where(one => one.is_waiting() and one.route is not none)
    else panic("none")
  expect played.choose(id, played.town.houses[id].lot() else panic("no lot")) is none
  played.set_flag(church, true)
  corner = Spot { x: 32, y: 24 }
  played.advance(4.5)
  expect played.town.land.at(corner) == :tight_corner
  played.advance(1.0)
  expect played.town.land.at(corner) == :wide_corner
}
