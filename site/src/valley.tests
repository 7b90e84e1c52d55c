import ./rules/flood { fill }

test "a valley has hundreds of houses of every width, all waiting by the river" {
  var rng = random.new(each(1..=6))
  town = found_town(edit rng)
  expect town.houses.size >= 200
  expect Set.of(town.houses.map(one => one.width)).size == 6
  expect town.houses.count(one => one.width == 10) == landmarks.size
  expect town.houses.all(one => one.is_waiting() and one.rest().x < west_road)
}

test "every old lane joins the roads" {
  var rng = random.new(each(1..=6))
  ground = found_town(edit rng).land
  reached = fill([Spot { x: east_road, y: middle_row }], at => ground.at(at).is_lane())
  expect reached.size == spot.everywhere.count(at => ground.at(at).is_lane())
}
