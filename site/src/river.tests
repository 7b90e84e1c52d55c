fn bare_bank() -> Town {
  var map = Land()
  for at in spot.everywhere.filter(at => at.x < 4) { map.set(at, :water) }
  Town(map)
}

fn after_ages(edit place: Town) -> River {
  var flow = River(place.land), rng = random.new(1)
  for _ in 0..1500 {
    _ = flow.gnaw(edit place, edit rng)
    place.tick()
  }

  flow
}

test "the river cuts deepest at the middle of its bend, and then stops" {
  var place = bare_bank()
  bank = after_ages(edit place).bank
  expect (bank[0], bank[12], bank[24], bank[48]) == (4, 12, 15, 4)
  expect place.land.spots_of(:water).size == bank.sum()
}

test "a house that stays is left on a headland" {
  var place = bare_bank()
  lot = Spot { x: 9, y: 25 }
  expect place.set_ground(lot, :old_lot) and place.build(lot, 8)
  expect not is_on_brink(place.land, lot)
  expect after_ages(edit place).bank[22..29] == [10, 9, 8, 8, 8, 9, 10]
  expect is_on_brink(place.land, lot)
}
