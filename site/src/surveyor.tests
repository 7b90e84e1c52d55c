import ./plan/haul
import ./rules/sketch { town_of }

test "a bay goes near a road, or else anywhere in the fields that's secluded" {
  var map = Land(), rng = random.new(1)
  some(:bay(anywhere)) = new_bay(map, edit rng) else panic("no bay")
  expect valley.west_road < anywhere.x < valley.east_road

  road = Spot { x: 44, y: 11 }
  map.set(road, :road)
  some(:bay(handy)) = new_bay(map, edit rng) else panic("no bay")
  expect handy.steps_to(road) == 3
}

test "a house gets a new street if the only free lot would shut in a parked house" {
  var place = town_of(["", " 6 9{" ".repeat(55)}o P", " {"=".repeat(58)}-+-"])
  expect haul.park(edit place, 1) == :sent
  expect way_through(place, 0) is some(:street(_))
}
