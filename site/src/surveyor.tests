import ./plan/choice
import ./rules/flood
import ./rules/house { House }
import ./rules/sketch { town_of }

test "a bay goes in the fields, a short way from a road" {
  var place = town_of([]), rng = random.new(1)
  expect new_bay(place, edit rng) is none

  road = Spot { x: 44, y: 11 }
  expect place.set_ground(road, :road)
  some(:bay(handy)) = new_bay(place, edit rng) else panic("no bay")
  expect handy.steps_to(road) == 3
}

test "with no secluded plot, a bay goes on any safe ground that would take the house" {
  // Of the plots that are left, one is beside the road, which the wider house will need.
  var place = town_of(["", " 9 6", " {"=".repeat(70)}---"]), rng = random.new(each(1..=5))
  (roadside, clear) = (Spot { x: 41, y: 1 }, Spot { x: 73, y: 1 })

  // Two more are islands, which are the room for the two houses.
  islands = [Spot { x: 81, y: 9 }, Spot { x: 85, y: 9 }]
  for at in place.land.spots_of(:field).filter(at => at.x > 36 and at != roadside and at != clear) {
    if not islands.has(at) { expect place.set_ground(at, :water) }
  }

  expect bay_for(place, 1, edit rng) == :bay(clear)
  var cramped = copy place
  expect cramped.set_ground(islands[0], :water) and bay_for(cramped, 1, edit rng) is none
  expect place.set_ground(clear, :water) and bay_for(place, 1, edit rng) is none
}

test "a bay goes on a free lot when no field is left" {
  var place = town_of(["", " 6{" ".repeat(39)}o o", " {"=".repeat(38)}-----"])
  var rng = random.new(each(1..=5))
  for at in place.land.spots_of(:field) { expect place.set_ground(at, :water) }
  expect place.keep_route(0, sketch.along_lane((1, 1), (43, 1)))
  expect bay_for(place, 0, edit rng) == :bay(Spot { x: 41, y: 1 })
}

test "a house gets a new street if the only free lot would shut in a parked house" {
  var place = town_of(["", " 6 9{" ".repeat(55)}o P", " {"=".repeat(58)}-+-"])
  expect haul.park(edit place, 1) == :sent
  expect work_for_clear_way(place, 0) is some(:street(_))
}

test "the works that flagged houses need come first, in the order of the flags" {
  var place =
    town_of(["", " 8   o", " =x===", "", "", " 8   o", " =x===", "", "", " 8   o", " =x==="])
  var boss = Planner(place), rng = random.new(each(1..=5))
  boss.work(edit place)
  for id in [2, 0] { boss.set_flag(place, id, true) }
  for row in [10, 2] {
    work = Work.widening(Spot { x: 2, y: row })
    expect propose(place, boss, edit rng) == work and work.carry_out(edit place)
  }

  // The town is short of lots, which is what would have come first.
  expect propose(place, boss, edit rng) is some(:street(_))
}

fn any_corner(west: Int, east: Int, edit rng: Rng) -> Spot {
  Spot { x: west + 2 * rng.below((east - west) / 2 + 1), y: 2 * rng.below(6) }
}

// The end of a move: up to nine houses, mostly wide, with the river round them and few lanes left.
// The player has laid some streets.
fn last_few(edit rng: Rng) -> Town {
  var ground = Land()
  for at in spot.everywhere.filter(at => at.x <= 32) {
    if at.x < 26 or at.y > 6 or (not at.is_plot() and rng.chance(0.12)) {
      ground.set(at, :water)
    } else if at.is_plot() {
      if rng.chance(0.7) { ground.set(at, :old_lot) }
    } else if rng.chance(0.5) {
      ground.set(at, if at.is_corner() and rng.chance(0.2) { :tight_corner } else { :street })
    }
  }

  roads = Spot { x: 36, y: 6 }.line_to(Spot { x: 66, y: 6 })
    + Spot { x: 36, y: 6 }.line_to(valley.town_gate)
    + Spot { x: 58, y: 6 }.line_to(valley.crossroads)
  for at in roads { ground.set(at, :road) }
  var place = Town(ground)
  for at in place.land.spots_of(:old_lot) { expect place.build(at, 6 + rng.below(5)) }
  for west in [32, 40, 48] {
    Work.street(any_corner(west, west + 4, edit rng).line_to(any_corner(40, 66, edit rng)))
      .carry_out(edit place)
  }

  place
}

// Whether the houses could get to the fields one after another, if all dry ground were paved.
fn could_all_leave(place: Town) -> Bool {
  var left = copy place.houses
  while left.find_where(one => could_leave(place, one, left)) is some(k) { _ = left.remove(k) }
  left.is_empty()
}

fn could_leave(place: Town, one: House, past: [House]) -> Bool {
  pinched = flood.pinched_by(past.filter(other => other != one), one.width)
  dry = flood.fill(
    one.rest().beside(),
    at => not at.is_plot() and place.land.at(at) != :water and not pinched.has(at),
  )
  dry.any(at => at.x > 32)
}

test "whatever lots are chosen, the surveyor gets home any houses that streets could" {
  set_time_limit(5m)
  var tried = 0, stuck = List<Int>()

  // In the last of these, the house that needs the street has a route already.
  for seed in List.filled_by(300, k => k) + [7907] {
    var rng = random.new(seed), place = last_few(edit rng)
    if not could_all_leave(place) { continue }
    tried += 1
    for id in rng.sample(waiting_houses(place), rng.below(6)) {
      lot = rng.choice(place.land.spots_of(:new_lot)) else break
      if choice.consider(place, id, lot) is :way(way) { expect place.choose(id, way) }
    }

    var boss = Planner(place)
    while place.now < 3000 and not place.houses.all(one => one.is_home()) {
      boss.work(edit place)
      place.tick()
      if place.now % 8 == 0 and propose(place, boss, edit rng) is some(work) {
        work.carry_out(edit place)
        boss.notice_work()
      }
    }

    if not place.houses.all(one => one.is_home()) { stuck.push(seed) }
  }

  expect stuck == [] and tried >= 100
}

test "a flagged house that's boxed in gets its lane without waiting for a standstill" {
  var place = town_of(["~~~~~~", "~8~8~~ o o", "~- - -=====", "~~~~~~"]), boss = Planner(place)
  var rng = random.new(1)
  expect work_for(place, :lane(0), edit rng) is some(street) and street.carry_out(edit place)
  expect allot.find_lot(place, 0) == :snag(:behind(1))
}

test "a long way round is laid if the short one would have houses wait in a circle" {
  // The first house's only lane runs past the nearer lot, and the second's runs past the farther,
  // which is saved for the first. There's no ground left for lots in the east.
  (river, gap) = ("~".repeat(62), " ".repeat(70))
  var place = town_of([
    " {"-".repeat(70)}",
    " 7 {river}o~~~o|",
    "   {river}~~~~~=",
    "   {river}~~~~~=",
    "{gap}=",
    "{gap}=8",
  ])
  for at in place.land.spots_of(:field).filter(valley.is_new_ground) {
    if at.is_plot() or at.x > 70 { expect place.set_ground(at, :water) }
  }

  expect place.choose(0, sketch.through([(70, 2), (70, 1), (69, 1)]))
  (id, snag) = each((0, allot.Snag.no_lane), (1, allot.Snag.no_lot))
  if id == 0 {
    expect place.keep_route(1, sketch.through([(71, 5), (70, 5), (70, 0), (65, 0), (65, 1)]))
  }

  expect allot.find_lot(place, id) == :snag(snag) and work_for_clear_way(place, id) is none
  while work_for_way_past_neighbors(place, id) is some(work) { expect work.carry_out(edit place) }
  expect allot.find_lot(place, id) is :route(_)
}
