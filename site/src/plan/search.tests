const start = Spot { x: 0, y: 0 }
const end = Spot { x: 4, y: 0 }

test "a path pays a toll only if going round would cost more" {
  (charge, steps) = each((3, 4), (9, 8))
  paths = explore(start, at => if at == Spot { x: 2, y: 0 } { charge } else { 0 })
  route = paths.route_to(end) else panic("no route")
  expect route.size == steps + 1 and route[0] == start and route[steps] == end
  expect not route.any(at => at.is_plot())
}

test "there's no route through a wall" {
  expect explore(start, at => if at.x == 2 { none } else { 0 }).route_to(end) is none
}
