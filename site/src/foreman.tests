import ./plan/allot
import ./rules/sketch { along_lane, town_of }
import ./rules/spot { Spot }

test "the foreman follows a house from its old lot to its new one" {
  var place = town_of(["", " 8", " =x==="]), boss = Planner(place)
  boss.work(edit place)
  expect status_of(place, boss, 0) == "There's no free lot that it can reach."
  expect advice(place, boss) == "Drag a street out from a road in the east: no lot yet for 1 house."

  expect place.set_ground(Spot { x: 5, y: 1 }, :new_lot)
  boss.work(edit place)
  expect status_of(place, boss, 0) == "It's too wide for a corner on its way."
  expect advice(place, boss) == "Tap the yellow rings to widen 1 tight corner."

  expect place.set_ground(Spot { x: 2, y: 2 }, :wide_corner)
  boss.work(edit place)
  expect status_of(place, boss, 0) == "It's on trailer 1, bound for its new lot."
  expect advice(place, boss) == "Every house has a lot. Tap one to see its plan."

  for _ in 0..12 { place.tick() }
  expect status_of(place, boss, 0) == "It's home."
}

test "the foreman explains a knot, and asks for a bay" {
  var place = town_of(["", " 9 8   o o", " -+-===-+-"])
  expect place.keep_route(1, along_lane((3, 1), (7, 1)))
  expect place.keep_route(0, along_lane((1, 1), (9, 1)))
  var boss = Planner(place)
  boss.work(edit place)
  expect status_of(place, boss, 0) == "It's waiting for 1 house to get out of its way."
  expect status_of(place, boss, 1) == "It's waiting for 1 house to pass its new lot first."
  expect advice(place, boss) == "Add parking in the fields for 1 house ringed in blue."
}

test "the farewell gives the time in minutes and seconds" {
  expect farewell(town_of(["", " 5 5"]), 383.6) == "All 2 houses are home, in 6 min 23 s."
}

test "the foreman notices two houses that block each other" {
  var place = town_of(["", " 8   o o", " =======", " 8"]), boss = Planner(place)
  boss.work(edit place)
  expect advice(place, boss).starts_with("Some houses block each other.")
}

test "the foreman says that a lot is saved, and then what its house is waiting for" {
  var place = town_of(["", " 8   o", " x====="]), boss = Planner(place)
  expect place.choose(0, sketch.through([(4, 2), (5, 2), (5, 1)]))
  expect status_of(place, boss, 0) == "A lot is saved for it. It's waiting for a route there."
  boss.work(edit place)
  expect status_of(place, boss, 0)
    == "A lot is saved for it. It's too wide for a corner on its way."
}

test "the foreman asks first for what would help a flagged house, and names it" {
  var place = town_of(["", " 8   o", " =x===", "", "", " 5", " -"]), boss = Planner(place)
  boss.work(edit place)
  usual = "Drag a new street to the red rings: no lane left for 1 house."
  expect advice(place, boss) == usual
  boss.set_flag(place, 0, true)
  expect advice(place, boss)
    == "The church is held up. Tap the double yellow ring to widen a tight corner."
  expect place.set_ground(Spot { x: 2, y: 2 }, :wide_corner) and advice(place, boss) == usual
  boss.set_flag(place, 1, true)
  expect advice(place, boss)
    == "The town hall is held up. Drag a new street to the house with the double red ring."
}

test "the foreman says that a house is waiting for one whose last open way it would close" {
  var place = sketch.by_back_lane(11), boss = Planner(place)
  :route(route) = allot.find_lot(place, 1) else panic("no lot")
  expect place.keep_route(1, route)
  boss.do_chore(edit place, :send)
  expect status_of(place, boss, 1) == "It's waiting for 1 house to pass its new lot first."
}
