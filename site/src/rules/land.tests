import ./spot { both_fit }

const way: List<Spot> = [
  Spot { x: 1, y: 1 },
  Spot { x: 1, y: 2 },
  Spot { x: 2, y: 2 },
  Spot { x: 3, y: 2 },
  Spot { x: 3, y: 3 },
]

fn land_with(corner: Ground) -> Land {
  var land = Land()
  for i, ground in [Ground.old_lot, :street, corner, :street, :new_lot] { land.set(way[i], ground) }

  land
}

test "a tight corner lets a 7 m house by, and a widened one any house" {
  expect land_with(:tight_corner).carries(way, 7)
  expect not land_with(:tight_corner).carries(way, 8)
  expect land_with(:wide_corner).carries(way, 10)
}

test "nothing rolls over water, a field or a lot" {
  expect not land_with(each(Ground.water, Ground.field, Ground.new_lot)).carries(way, 5)
}

test "a way can't skip a spot, or begin or end in a lane" {
  land = land_with(:street)
  expect not land.carries([way[0], way[1], way[3], way[4]], 5)
  expect not land.carries(way[1..], 5)
  expect not land.carries(way[..4], 5)
}

test "a house in a lane and one on the lot beside it have 14 m between them" {
  expect both_fit(way[0], 6, way[1], 8)
  expect not both_fit(way[0], 7, way[1], 8)
  expect not both_fit(way[0], 7, way[2], 8)
  expect both_fit(way[0], 10, way[3], 10)
  expect not both_fit(way[0], 5, way[0], 5)
}
