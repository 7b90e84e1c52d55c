import ../rules/sketch { along_lane, town_of }

// The needs of these houses once they're flagged, before any time has gone by.
fn needs_of(place: Town, flagged: [Int]) -> List<(Need, Int)> {
  var boss = Planner(place)
  for id in flagged { boss.set_flag(place, id, true) }
  of_flagged(place, boss).map((need, id) => (need, id))
}

test "needs come in the order of the flags, and an unflagged house has none" {
  place = town_of([
    "", " 8   o o", " -x=====", "", "", " 8", " ===", "", "", " 8", " -", "", "", " 8", " -",
  ])
  expect needs_of(place, [2, 0, 1])
    == [(Need.lane(2), 2), (Need.corner(Spot { x: 2, y: 2 }), 0), (Need.lot(1), 1)]
  expect needs_of(place, []) == []
}

test "what holds up a house that a flagged one waits for is put down to the flagged one" {
  var place = town_of(["", " 8 8 8   o", " -+-+-===="])
  expect needs_of(place, [0]) == []

  // The first has to arrive first, but has no route yet.
  place = town_of(["", " 8   8   o o", " -x-+-==-+-+"])
  expect place.choose(0, sketch.through([(7, 2), (11, 2), (11, 1)]))
  expect place.keep_route(1, along_lane((5, 1), (9, 1)))
  expect needs_of(place, [1, 0]) == [(Need.corner(Spot { x: 2, y: 2 }), 1)]
}

test "a house that's in a flagged one's way may need a bay" {
  var place = town_of(["", " 9 8   o o", " -+-===-+-"])
  expect place.keep_route(1, along_lane((3, 1), (7, 1)))
  expect place.keep_route(0, along_lane((1, 1), (9, 1)))
  var boss = Planner(place)
  boss.work(edit place)
  boss.set_flag(place, 0, true)
  expect of_flagged(place, boss).keys() == [Need.bay(1)]
}

test "houses that box each other in need a lane" {
  expect needs_of(town_of(["", " 8   o o", " =======", " 8"]), [1])
    == [(Need.lane(1), 1), (Need.lane(0), 1)]
}
