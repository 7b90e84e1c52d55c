import ../playing { run }
import ../rules/sketch { along_lane, by_back_lane, through, town_of }

test "a tight lane is emptied from its mouth, and a tight street is filled from its far end" {
  var place = town_of(["", " 8 8 8     o o o", " -+-+-+-+-+-+-+-"]), boss = Planner(place)
  expect run(edit place, edit boss) == [2, 1, 0]
  expect place.houses.map(one => Int(one.rest().x)) == [11, 13, 15]
}

test "a wide house moves once its corner is widened" {
  var place = town_of(["", " 8   o", " -+-x-"]), boss = Planner(place)
  expect run(edit place, edit boss) == []
  expect boss.snag(0) == :corner(Spot { x: 4, y: 2 })
  expect place.set_ground(Spot { x: 4, y: 2 }, :wide_corner)
  expect run(edit place, edit boss) == [0]
  expect boss.snag(0) is none
}

test "with too few lots, the rest of the houses stay where they are" {
  var place = town_of(["", " 5 5   o", " -+-=-+-"]), boss = Planner(place)
  expect run(edit place, edit boss) == [0]
  expect boss.snag(1) == :no_lot and place.houses[1].place == :lot(Spot { x: 3, y: 1 })
}

test "a new lot goes to the house nearest the river, even partway through a round" {
  var place = town_of(["", " 5 5 5 5 5 5", " ============="]), boss = Planner(place)
  boss.work(edit place)
  expect place.set_ground(Spot { x: 13, y: 1 }, :new_lot)
  expect run(edit place, edit boss) == [0]
}

test "a new lot starts a new round, even if a bay took another at the same time" {
  var place = town_of(["", " 5 5 5 5 5 5", " =============", "", "", " o"]), boss = Planner(place)
  boss.work(edit place)
  expect place.set_ground(Spot { x: 1, y: 5 }, :parking)
  expect place.set_ground(Spot { x: 13, y: 1 }, :new_lot)
  expect run(edit place, edit boss) == [0]
}

test "a house goes to its saved lot, though the planner would have chosen a farther one" {
  var place = town_of(["", " 8     o o", " -+-==-+-+"])
  expect place.choose(0, through([(5, 2), (7, 2), (7, 1)]))
  var boss = Planner(place)
  expect run(edit place, edit boss) == [0] and place.houses[0].rest() == Spot { x: 7, y: 1 }
}

// The house at the back has to arrive first, and the one at the mouth has to leave first.
fn knot() -> Town {
  var place = town_of(["", " 9 8         o o", " -+-+=====+-+-+-", "      |", "      +", "      |"])
  expect place.keep_route(1, along_lane((3, 1), (13, 1)))
  expect place.keep_route(0, along_lane((1, 1), (15, 1)))
  place
}

test "a parking bay undoes a knot" {
  var place = knot(), boss = Planner(place)
  expect run(edit place, edit boss) == []
  expect boss.turns[0].behind == [1] and boss.turns[1].after == [0]
  expect boss.wants_bay(place, 1) and not boss.wants_bay(place, 0)
  expect place.set_ground(Spot { x: 7, y: 5 }, :parking)
  expect run(edit place, edit boss) == [0, 1]
}

test "a bay isn't used if a house there would cut off another" {
  var place = knot(), boss = Planner(place)
  expect place.set_ground(Spot { x: 7, y: 1 }, :parking)
  expect run(edit place, edit boss) == []
  expect boss.wants_bay(place, 1) and not place.houses[1].has_moved
}

test "two houses that block each other don't hold up the rest" {
  var place = town_of(["", " 8   5 o", " -+-+-+-", " 8"]), boss = Planner(place)
  expect run(edit place, edit boss) == [1]
}

test "a house that's parked without a lot isn't shut in by the next one to be given a lot" {
  var place = town_of(["", " 6 9           P", " ======-+-+-+-+-"])
  expect haul.park(edit place, 1) == :sent
  expect place.set_ground(Spot { x: 13, y: 1 }, :new_lot)
  expect allot.find_lot(place, 0) == :snag(:no_lot)
  var boss = Planner(place)
  expect run(edit place, edit boss) == [1]
  expect place.set_ground(Spot { x: 9, y: 1 }, :new_lot)
  expect run(edit place, edit boss) == [1, 0]
}

test "two houses that face each other get home, though the river takes every lane that it may" {
  var place = town_of([" -+-+-", " 8   o", " -+-+-+-+-", " 8       o", " -+-+-+-+-"])
  var boss = Planner(place)
  boss.do_chore(edit place, :allot)
  for id in 0..2 {
    (from, to) = (place.houses[id].rest(), place.houses[id].lot() else panic("no lot"))
    expect place.keep_route(id, along_lane((from.x, from.y), (to.x, to.y))) == (id == 0)
  }

  for at in spot.everywhere { _ = place.set_ground(at, :water) }
  expect place.land.at(Spot { x: 1, y: 0 }) == :water
  expect run(edit place, edit boss).sorted() == [0, 1]
}

test "a house whose lot pinches a way in waits, for as long as that house has no route" {
  var place = town_of(["", " 8   8   o o", " -x-+-==-+-+"])
  expect place.choose(0, through([(7, 2), (11, 2), (11, 1)]))
  var boss = Planner(place)
  expect run(edit place, edit boss) == [] and boss.turns[1].after == [0]
  expect boss.snag(0) == :corner(Spot { x: 2, y: 2 })

  // Now it's in the way of the house that it's waiting for, which takes a bay.
  expect place.set_ground(Spot { x: 2, y: 2 }, :wide_corner)
  expect run(edit place, edit boss) == [] and boss.wants_bay(place, 1)
}

test "a house waits while its lot would close another's last open way, and no longer" {
  var place = by_back_lane(11)
  :route(route) = allot.find_lot(place, 1) else panic("no lot")
  expect place.keep_route(1, route) and order.turns(place)[1].after == [0]
  expect not haul.send_home(edit place, 1)
  if each(false, true) {
    bypass = through([(1, 2), (2, 2), (2, 4), (7, 4)])
    for at in bypass { expect place.set_ground(at, :street) }
    expect order.turns(place)[1].after == [] and haul.send_home(edit place, 1)
  }

  var boss = Planner(place)
  expect run(edit place, edit boss).sorted() == [0, 1]
}
