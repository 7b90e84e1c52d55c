import shading { vec2 }

test "a drag snaps to corners, and goes along its longer leg first" {
  some(:street(line)) = Tool.street.work(Land(), vec2(12, 3), vec2(30, 33)) else panic("no street")
  expect line.map(at => (at.x, at.y)) == [(2, 0), (2, 1), (2, 2), (2, 3), (2, 4), (3, 4), (4, 4)]
  expect Tool.street.work(Land(), vec2(12, 3), vec2(16, 5)) is none
}

test "a drag stops at the map's edge, and a bay can't be beyond it" {
  some(:road(line)) = Tool.road.work(Land(), vec2(14, 0), vec2(-900, -900)) else panic("no road")
  expect line.last() == Spot { x: 0, y: 0 }
  expect Tool.parking.work(Land(), vec2(680, 9), vec2(680, 9)) is none
  expect Tool.parking.work(Land(), vec2(670, 9), vec2(670, 9)) == :bay(Spot { x: 95, y: 1 })
}
