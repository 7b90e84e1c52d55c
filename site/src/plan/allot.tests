import ../rules/sketch { along_lane, by_back_lane, through, town_of }

test "a street's lots are given out from its far end" {
  var place = town_of(["", " 8   8   o o", " -+-+-+-+-+-"])
  far = along_lane((5, 1), (11, 1))
  expect find_lot(place, 0) == :snag(:behind(1))
  expect find_lot(place, 1) == :route(far)
  expect place.keep_route(1, far)
  expect find_lot(place, 0) == :route(along_lane((1, 1), (9, 1)))
}

test "a house that's too wide for a corner names it" {
  expect find_lot(town_of(["", " 8   o", " -+-x-"]), 0) == :snag(:corner(Spot { x: 4, y: 2 }))
  expect find_lot(town_of(["", " 7   o", " -+-x-"]), 0) is :route(_)
}

test "two wide houses aren't given lots that face each other" {
  (width, fits) = each(("6", true), ("7", false))
  var place = town_of(["", " {width}   8   o", " -+-+-+-+-", "         o"])
  expect place.keep_route(1, along_lane((5, 1), (9, 1)))
  expect find_lot(place, 0)
    == if fits { :route(along_lane((1, 1), (9, 3))) } else { :snag(:no_lot) }
}

test "a house whose lane has fallen into the river says so" {
  expect find_lot(town_of(["", " 5     o", " -~====="]), 0) == :snag(:no_lane)
  expect find_lot(town_of(["", " 5", " -+====="]), 0) == :snag(:no_lot)
}

test "no lot is offered that would have a house and a saved one wait for each other" {
  (width, fits) = each(("6", true), ("7", false))
  var place = town_of(["", " 8 {width}     o", " -+-+==-+-", "         o"])
  expect place.choose(0, through([(6, 2), (9, 2), (9, 1)]))
  expect find_lot(place, 1)
    == if fits { :route(along_lane((3, 1), (9, 3))) } else { :snag(:no_lot) }
}

test "a route to a saved lot goes round the lot of a house that has to arrive first" {
  var place =
    town_of(["", " 8     o o     8", " -+==-+-+-+-+-+-", "    |       |", "    +-+-+-+-+"])
  expect place.keep_route(1, along_lane((15, 1), (7, 1)))
  expect place.choose(0, through([(4, 2), (4, 4), (12, 4), (12, 2), (9, 2), (9, 1)]))
  expect find_lot(place, 0)
    == :route(through([(1, 1), (1, 2), (4, 2), (4, 4), (12, 4), (12, 2), (9, 2), (9, 1)]))
}

test "with no lot to be had, a house with first pick names what keeps it from the roads" {
  place = town_of(["", " 8   8", " -+-+-x-="])
  expect find_lot(place, 1) == :snag(:no_lot)
  expect find_lot(place, 1, has_first_pick: true) == :snag(:corner(Spot { x: 6, y: 2 }))
  expect find_lot(town_of(["", " 8   8", " -+-+-+-="]), 0, has_first_pick: true)
    == :snag(:behind(1))
  expect find_lot(town_of(["", " 8", " -+-="]), 0, has_first_pick: true) == :snag(:no_lot)
}

test "no lot is offered that would close the last way of a house that has to arrive later" {
  expect find_lot(by_back_lane(9), 1) == :snag(:no_lot)
}
