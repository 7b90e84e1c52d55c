import ./planner { Planner }
import ../playing { run }
import ../rules/sketch { along_lane, by_back_lane, through, town_of }

test "a house without a lot isn't parked behind a lot that has been given out" {
  (width, outcome) = each(("5", Parking.sent), ("6", Parking.no_bay))
  var place = town_of(["", " 9       o P {width}", " ======-+-+-+-"])
  expect place.keep_route(1, along_lane((13, 1), (9, 1)))
  expect park(edit place, 0) == outcome
}

test "a house isn't parked where it would close the road to one that has no lot yet" {
  (width, outcome) = each(("5", Parking.sent), ("6", Parking.no_bay))
  var place = town_of(["", " 9   {width} P     o", " ===========-+-"])
  expect park(edit place, 1) == outcome
}

test "a bay that would close the road is passed over for one that wouldn't" {
  var place =
    town_of(["", " 9   6 P", " ===========", "          |", "          +", "          |P"])
  expect park(edit place, 1) == :sent
  expect place.houses[1].rest() == Spot { x: 11, y: 5 }
}

test "a bay that's in another's way is used if that house can go round" {
  var place =
    town_of(["", " 9 8     P   o o", " -+-+=+-+-+-+-+-", "      |     |", "      +-+-+-+"])
  route = along_lane((1, 1), (15, 1))
  expect place.keep_route(1, along_lane((3, 1), (13, 1))) and place.keep_route(0, route)
  has_bypass = each(true, false)
  if not has_bypass { expect place.set_ground(Spot { x: 9, y: 4 }, :water) }
  expect park(edit place, 1) == if has_bypass { Parking.sent } else { :no_bay }
  expect (place.houses[0].route == route) == not has_bypass
  var boss = Planner(place)
  expect run(edit place, edit boss).size == if has_bypass { 2 } else { 0 }
}

test "nobody is sent round a bay while another is in nobody's way" {
  var place = town_of([
    "", " 9 8     P   o o", " -+-+-+-+-+-+-+-", "      |     |", "      +-+-+-+", "      |",
    "      +", "      |P",
  ])
  route = along_lane((1, 1), (15, 1))
  expect place.keep_route(1, along_lane((3, 1), (13, 1))) and place.keep_route(0, route)
  expect park(edit place, 1) == :sent
  expect place.houses[1].rest() == Spot { x: 7, y: 7 } and place.houses[0].route == route
}

test "a bay that would cut off a way in isn't used" {
  var place = town_of(["", " 9 6   P o", " -+-==-+-+"])
  is_saved = each(true, false)
  expect place.choose(0, through([(5, 2), (9, 2), (9, 1)]))
  if not is_saved { expect place.release(0) }
  expect park(edit place, 1) == if is_saved { Parking.no_bay } else { :sent }
}

test "a bay that would close another's last open way isn't used" {
  var place = by_back_lane(11)
  expect place.set_ground(Spot { x: 5, y: 1 }, :parking)
  is_saved = each(true, false)
  if not is_saved { expect place.release(0) }
  expect park(edit place, 1) == if is_saved { Parking.no_bay } else { :sent }
}
