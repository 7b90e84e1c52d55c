import ../rules/sketch { town_of }
import ../rules/spot { Spot }

test "a parked house with no lot is given another way out, if there is one" {
  (loop_lane, has_loop) = each(("      +-+-+", true), ("", false))
  var place = town_of(["", " 9         P", " ======-+-+-", "      |   |", loop_lane])
  expect haul.park(edit place, 0) == :sent
  var map = copy place.land
  map.set(Spot { x: 8, y: 2 }, :field)
  while place.houses[0].trailer() is not none { place.tick() }
  expect not place.set_land(map)
  expect keep_to(map, edit place) == has_loop and place.set_land(map) == has_loop
  expect place.houses[0].way_out is some(out) and out.has(Spot { x: 8, y: 4 }) == has_loop
}
