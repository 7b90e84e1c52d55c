const start = Spot { x: 0, y: 0 }
const end = Spot { x: 4, y: 0 }

test "a path pays a toll only if going round would cost more" {
  (charge, steps) = each((3, 4), (9, 8))
  paths = explore(start, at => if at == Spot { x: 2, y: 0 } { charge } else { 0 })
  way = paths.way_to(end) else panic("no way")
  expect way.size == steps + 1 and way[0] == start and way[steps] == end
  expect not way.any(at => at.is_plot())
}

test "there's no way through a wall" {
  expect explore(start, at => if at.x == 2 { none } else { 0 }).way_to(end) is none
}
