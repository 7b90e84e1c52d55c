import ./sketch { along_lane, through, town_of }

fn Town.drive(edit self, id: Int, route: Way, trailer: Int = 0, wait: Int = 0) -> Bool {
  @send(id, Trip { trailer, way: route, departs: @now + wait }, [end_of(route)])
}

test "a house leaves its lot for a trailer, and the trailer for its new lot" {
  var town = town_of(["", " 8   o", " -+-+-"])
  route = along_lane((1, 1), (5, 1))
  expect town.keep_route(0, route) and town.drive(0, route)
  expect not town.drive(0, route, trailer: 1)
  for _ in 0..3 { town.tick() }
  expect town.houses[0].spot_at(town.now) == Spot { x: 3, y: 2 }
  for _ in 0..5 { town.tick() }
  expect town.houses[0].trailer() == 0
  town.tick()
  expect town.houses[0].is_home()
}

test "a house passes a standing one only if there's room" {
  (neighbor, fits) = each(("6", true), ("7", false))
  var town = town_of(["", " 8 {neighbor} o", " -+-+-"])
  expect town.drive(0, along_lane((1, 1), (5, 1))) == fits
}

test "a wide house waits for its corner to be widened" {
  var town = town_of(["", " 8   o", " -x-+-"])
  expect not town.drive(0, along_lane((1, 1), (5, 1)))
  expect town.set_ground(Spot { x: 2, y: 2 }, :wide_corner)
  expect town.drive(0, along_lane((1, 1), (5, 1)))
}

test "a house isn't set down in a waiting house's way, but may follow it in" {
  var town = town_of(["", " 8   8   o o", " -+-+-+-+-+-"])
  (near, far) = (along_lane((1, 1), (9, 1)), along_lane((5, 1), (11, 1)))
  expect town.keep_route(1, far) and town.keep_route(0, near)
  expect town.drive(1, far)
  expect not town.drive(0, near, trailer: 0)
  expect town.drive(0, near, trailer: 1)

  // Here the house that's free to go has the nearer lot.
  town = town_of(["", " 8   8   o o", " -+-+-+-+-+-"])
  var careless = copy town
  expect careless.drive(1, along_lane((5, 1), (9, 1)))
  expect not careless.keep_route(0, along_lane((1, 1), (11, 1)))
  expect town.keep_route(1, along_lane((5, 1), (9, 1)))
  expect town.keep_route(0, along_lane((1, 1), (11, 1)))
  expect not town.drive(1, along_lane((5, 1), (9, 1)))
}

test "trailers can't meet head on, but can take turns" {
  var town = town_of(["", " 5     5", " -+-+-+-", " o     o"])
  expect town.drive(0, along_lane((1, 1), (7, 3)))
  expect not town.drive(1, along_lane((7, 1), (1, 3)), trailer: 1)
  expect town.drive(1, along_lane((7, 1), (1, 3)), trailer: 1, wait: 9)
}

test "two houses aren't sent to one lot" {
  var town = town_of(["", " 5 5   o", " -+-+-+-"])
  expect town.drive(1, along_lane((3, 1), (7, 1)))
  expect not town.drive(0, along_lane((1, 1), (7, 1)), trailer: 1, wait: 50)
}

test "a house keeps the lot that it was given" {
  var town = town_of(["", " 5 o o", " -+-+-"])
  expect town.keep_route(0, along_lane((1, 1), (5, 1)))
  expect not town.keep_route(0, along_lane((1, 1), (3, 1)))
  expect not town.drive(0, along_lane((1, 1), (3, 1)))
}

test "a house that's home isn't taken away again" {
  var town = town_of(["", " 5 o P", " -+-+-"])
  expect town.drive(0, along_lane((1, 1), (3, 1)))
  for _ in 0..10 { town.tick() }
  trip = Trip { trailer: 0, way: along_lane((3, 1), (5, 1)), departs: town.now }
  expect town.houses[0].is_home() and not town.send(0, trip, along_lane((5, 1), (3, 1)))
}

test "the river can't take a house's lot or its route" {
  var town = town_of(["", " 5 o", " -+-+-"])
  expect town.keep_route(0, along_lane((1, 1), (3, 1)))
  expect not town.set_ground(Spot { x: 1, y: 1 }, :water)
  expect not town.set_ground(Spot { x: 2, y: 2 }, :water)
  expect town.set_ground(Spot { x: 5, y: 2 }, :water)
}

test "two houses aren't given one lot" {
  var town = town_of(["", " 5 5   o", " -+-+-+-"])
  expect town.keep_route(1, along_lane((3, 1), (7, 1)))
  expect not town.keep_route(0, along_lane((1, 1), (7, 1)))
  expect town.drive(1, along_lane((3, 1), (7, 1)))
}

test "a house can't be given an old lot or a bay as its home" {
  var town = town_of(["", " 5 5 P o", " -+-+-+-"])
  expect town.drive(1, along_lane((3, 1), (7, 1)))
  expect not town.keep_route(0, [Spot { x: 1, y: 1 }])
  expect not town.keep_route(0, along_lane((1, 1), (3, 1)))
  expect not town.keep_route(0, along_lane((1, 1), (5, 1)))
}

test "a house is built on an old lot, and is never set down on one" {
  var town = town_of(["", " 5   P o", " -+-+-+-"])
  expect not town.build(Spot { x: 5, y: 1 }, 5) and not town.build(Spot { x: 7, y: 1 }, 5)
  expect town.set_ground(Spot { x: 3, y: 1 }, :old_lot)
  expect town.keep_route(0, along_lane((1, 1), (7, 1)))
  (stop, is_bay) = each((3, false), (5, true))
  trip = Trip { trailer: 0, way: along_lane((1, 1), (stop, 1)), departs: 0 }
  expect town.send(0, trip, along_lane((stop, 1), (7, 1))) == is_bay
}

test "a house waits in a bay, and not on a spare lot" {
  (stop, is_bay) = each(("o", false), ("P", true))
  var town = town_of(["", " 5 {stop} o", " -+-+-"])
  trip = Trip { trailer: 0, way: along_lane((1, 1), (3, 1)), departs: 0 }
  expect town.send(0, trip, along_lane((3, 1), (5, 1))) == is_bay
}

test "a lot that has been given out stays a new lot" {
  var town = town_of(["", " 5 o o", " -+-+-"])
  expect town.keep_route(0, along_lane((1, 1), (3, 1)))
  ground = each(Ground.old_lot, Ground.parking)
  expect not town.set_ground(Spot { x: 3, y: 1 }, ground)
  expect town.set_ground(Spot { x: 5, y: 1 }, ground)
}

// Parks the second house in a bay at the end of the lane, with a way out as far as column 5.
fn Town.park_second(edit self) -> Bool {
  trip = Trip { trailer: 1, way: along_lane((3, 1), (11, 1)), departs: @now }
  @send(1, trip, along_lane((11, 1), (5, 1))[..8])
}

test "a house with no lot isn't parked without a way out to a road" {
  var town = town_of(["", " 6 9   o o P", " -+-+-+-+-+-"])
  expect not town.drive(1, along_lane((3, 1), (11, 1)))
  expect not town.park_second()
  expect town.set_ground(Spot { x: 5, y: 2 }, :road) and town.park_second()
}

test "nothing takes the way out of a parked house, until it has a lot" {
  var town = town_of(["", " 6 9   o o P o", " -+-+=+-+-+-+-"])
  expect town.park_second()
  for _ in 0..20 { town.tick() }
  expect not town.drive(0, along_lane((1, 1), (9, 1)))
  expect not town.set_ground(Spot { x: 8, y: 2 }, :water)
  expect not town.set_ground(Spot { x: 5, y: 2 }, :street)
  expect town.keep_route(1, along_lane((11, 1), (13, 1)))
  expect town.drive(0, along_lane((1, 1), (9, 1)))
}

test "a house is parked beside a road only once the wider ones have lots" {
  var town = town_of(["", " 9 o 6 P   o", " -+-+===-+-+"])
  (trip, onward) =
    (Trip { trailer: 0, way: along_lane((5, 1), (7, 1)), departs: 0 }, along_lane((7, 1), (11, 1)))
  expect not town.send(1, trip, onward)
  expect town.keep_route(0, along_lane((1, 1), (3, 1))) and town.send(1, trip, onward)
}

test "a route doesn't run past a house that has nowhere to go" {
  var town = town_of(["", " 8   8   o o", " -+-+-+-+-+-"])
  expect not town.keep_route(0, along_lane((1, 1), (9, 1)))
  expect town.keep_route(1, along_lane((5, 1), (11, 1)))
  expect town.keep_route(0, along_lane((1, 1), (9, 1)))
}

test "two houses can't each hold a route that runs past the other" {
  var town = town_of([" -+-+-+-+-", " 8       o", " -+-+-+-+-", " 8   o", " -+-+-"])
  by_north = through([(1, 1), (1, 0), (9, 0), (9, 1)])
  by_south = through([(1, 3), (1, 4), (5, 4), (5, 3)])
  expect town.keep_route(0, by_north) and town.keep_route(1, by_south)
  expect town.keep_route(0, along_lane((1, 1), (9, 1)))
  expect not town.keep_route(1, along_lane((1, 3), (5, 3)))
  expect not town.set_ground(Spot { x: 2, y: 4 }, :water)

  // Either of them may be the one that waits.
  expect town.keep_route(0, by_north) and town.keep_route(1, along_lane((1, 3), (5, 3)))
}

test "two houses can't each be given a lot in the other's way" {
  (width, fits) = each(("6", true), ("7", false))
  var town = town_of(["", " 8   o   {width}", " -+-+-+-+-", "     o"])
  expect town.keep_route(0, along_lane((1, 1), (5, 1)))
  expect town.keep_route(1, along_lane((9, 1), (5, 3))) == fits
}

test "a house that has a route can be given one to another lot, which frees the first" {
  var town = town_of(["", " 5 5 o o", " -+-+-+-"])
  expect town.keep_route(0, along_lane((1, 1), (7, 1)))
  expect town.choose(0, along_lane((1, 1), (5, 1))) and not town.release(0)
  expect town.houses[0].route == along_lane((1, 1), (5, 1))
  expect town.keep_route(1, along_lane((3, 1), (7, 1)))
  expect not town.choose(0, along_lane((1, 1), (7, 1)))
}

test "no lot is chosen for a house that's on a trailer, or home" {
  var town = town_of(["", " 5 o o", " -+-+-"])
  expect town.drive(0, along_lane((1, 1), (3, 1)))
  for _ in 0..each(0, 10) { town.tick() }
  expect not town.choose(0, along_lane((3, 1), (5, 1)))
}

// A way in along row 2, from a road in that column.
fn way_in(from: Int, lot: (Int, Int)) -> Way { through([(from, 2), (lot.0, 2), lot]) }

test "a saved lot goes to no other house, and its way in is kept, until it's released" {
  var town = town_of(["", " 8 8   o o", " -+-==-+-+"])
  (lot, lane) = (Spot { x: 9, y: 1 }, Spot { x: 8, y: 2 })
  expect not town.choose(0, way_in(6, (9, 1)))
  expect town.choose(0, way_in(5, (9, 1))) and town.houses[0].lot() == lot
  expect not town.choose(1, way_in(5, (9, 1)))
    and not town.keep_route(1, along_lane((3, 1), (9, 1)))
  expect not town.set_ground(lot, :parking) and not town.set_ground(lane, :tight_corner)

  // In the old town it's still like a house with no lot.
  expect not town.houses[0].is_leaving() and town.set_ground(Spot { x: 1, y: 2 }, :water)
  expect town.release(0) and town.keep_route(1, along_lane((3, 1), (9, 1)))
}

test "a house whose lot pinches a way in waits until that house has passed" {
  var town = town_of(["", " 8     o o", " -+-==-+-+", "     8"])
  near = along_lane((5, 3), (7, 1))
  expect town.choose(0, way_in(4, (9, 1))) and town.keep_route(1, near)
  expect not town.drive(1, near)
  expect town.release(0) and town.drive(1, near)
}

test "a house is given a route to its saved lot, and to no other" {
  var town = town_of(["", " 8     o o", " -+-==-+-+"])
  expect town.choose(0, way_in(4, (9, 1))) and not town.keep_route(0, along_lane((1, 1), (7, 1)))
  expect town.keep_route(0, along_lane((1, 1), (9, 1))) and town.houses[0].way_in is none
}

test "two saved lots can't each pinch the other's way in" {
  (width, fits) = each(("6", true), ("7", false))
  var town = town_of(["", " 8 {width}     o", " -+-+==-+-", "         o"])
  expect town.choose(0, way_in(5, (9, 1)))
  expect town.choose(1, way_in(5, (9, 3))) == fits
}

test "a house keeps its saved lot while it's parked, and no chosen lot shuts it in" {
  var town = town_of(["", " 6 9   o o P o", " -+-+=+-+-+-+-"])
  expect town.choose(1, way_in(5, (13, 1))) and town.park_second()
  expect town.houses[1].lot() == Spot { x: 13, y: 1 } and town.houses[1].way_out is not none
  expect town.release(1) and not town.choose(0, way_in(5, (9, 1)))
}

test "a road is kept open for a house whose lot is only saved" {
  var town = town_of(["", " 9 o 6 P   o", " -=-+===-+-+"])
  trip = Trip { trailer: 0, way: along_lane((5, 1), (7, 1)), departs: 0 }
  expect town.choose(0, way_in(2, (3, 1)))
  expect not town.send(1, trip, along_lane((7, 1), (11, 1)))
}

test "new ground is taken whole or not at all, and only a wide house needs a wide corner" {
  (width, fits) = each(("7", true), ("8", false))
  var town = town_of(["", " {width}   o o", " -+-+-+-"])
  expect town.keep_route(0, along_lane((1, 1), (5, 1)))
  if each(true, false) { expect town.drive(0, along_lane((1, 1), (5, 1))) }
  (before, narrower) = (copy town, town_of(["", " {width}   o", " -x-+-"]).land)
  expect town.set_land(narrower) == fits
  expect town.land == (if fits { narrower } else { before.land }) and town.houses == before.houses
}

test "a diverted house keeps its lot and its place" {
  var town = town_of([" -+-+-+-", " 5   o o", " -+-+-+-"])
  expect town.keep_route(0, along_lane((1, 1), (5, 1)))
  one = copy town.houses[0]
  expect not town.divert(0, House { ..one, route: along_lane((1, 1), (7, 1)) })
  expect not town.divert(0, House { ..one, route: none })
  expect not town.divert(0, House { ..one, width: 6 })
  expect town.divert(0, House { ..one, route: through([(1, 1), (1, 0), (5, 0), (5, 1)]) })
}
