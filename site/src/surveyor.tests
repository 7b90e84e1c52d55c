import ./rules/sketch { town_of }

test "a bay goes in the fields, a short way from a road" {
  var place = town_of([]), rng = random.new(1)
  expect new_bay(place, edit rng) is none

  road = Spot { x: 44, y: 11 }
  expect place.set_ground(road, :road)
  some(:bay(handy)) = new_bay(place, edit rng) else panic("no bay")
  expect handy.steps_to(road) == 3
}

test "failing that, it goes on any safe ground where it would take the house" {
  // Of the plots that are left, one is beside the road, which the wider house will need.
  var place = town_of(["", " 9 6", " {"=".repeat(70)}---"]), rng = random.new(each(1..=5))
  (roadside, clear) = (Spot { x: 41, y: 1 }, Spot { x: 73, y: 1 })

  // Two more are islands, which are the room for the two houses.
  islands = [Spot { x: 81, y: 9 }, Spot { x: 85, y: 9 }]
  for at in place.land.spots_of(:field).filter(at => at.x > 36 and at != roadside and at != clear) {
    if not islands.has(at) { expect place.set_ground(at, :water) }
  }

  expect bay_for(place, 1, edit rng) == :bay(clear)
  var cramped = copy place
  expect cramped.set_ground(islands[0], :water) and bay_for(cramped, 1, edit rng) is none
  expect place.set_ground(clear, :water) and bay_for(place, 1, edit rng) is none
}

test "it goes on a free lot when no field is left" {
  var place = town_of(["", " 6{" ".repeat(39)}o o", " {"=".repeat(38)}-----"])
  var rng = random.new(each(1..=5))
  for at in place.land.spots_of(:field) { expect place.set_ground(at, :water) }
  expect place.keep_way(0, sketch.along_lane((1, 1), (43, 1)))
  expect bay_for(place, 0, edit rng) == :bay(Spot { x: 41, y: 1 })
}

test "a house gets a new street if the only free lot would shut in a parked house" {
  var place = town_of(["", " 6 9{" ".repeat(55)}o P", " {"=".repeat(58)}-+-"])
  expect haul.park(edit place, 1) == :sent
  expect way_through(place, 0) is some(:street(_))
}

test "the works that flagged houses need come first, in the order of the flags" {
  var place =
    town_of(["", " 8   o", " =x===", "", "", " 8   o", " =x===", "", "", " 8   o", " =x==="])
  var boss = Planner(place), rng = random.new(each(1..=5))
  boss.work(edit place)
  for id in [2, 0] { boss.set_flag(place, id, true) }
  for row in [10, 2] {
    work = Work.widening(Spot { x: 2, y: row })
    expect propose(place, boss, edit rng) == work and work.carry_out(edit place)
  }

  // The town is short of lots, which is what would have come first.
  expect propose(place, boss, edit rng) is some(:street(_))
}
