test "a bay goes near a road, or else anywhere in the fields that's secluded" {
  var map = Land(), rng = random.new(1)
  some(:bay(anywhere)) = new_bay(map, edit rng) else panic("no bay")
  expect valley.west_road < anywhere.x < valley.east_road

  road = Spot { x: 44, y: 11 }
  map.set(road, :road)
  some(:bay(handy)) = new_bay(map, edit rng) else panic("no bay")
  expect handy.steps_to(road) == 3
}
