import random { Rng }
import ../rules/land { Ground, Land }
import ./haul
import ./planner { Chore, Planner }

// Three rows of lanes across the west road, with gaps and tight corners at random. There are up to
// six houses to the west, and eight plots to the east for lots and bays.
fn small_town(edit rng: Rng) -> Town {
  var ground = Land()
  area = spot.everywhere.filter(at => 28 <= at.x <= 46 and 22 <= at.y <= 26)
  for at in area {
    if at.x == valley.west_road {
      ground.set(at, :road)
    } else if at.is_corner() {
      ground.set(at, if rng.chance(0.1) { :tight_corner } else { :street })
    } else if not at.is_plot() {
      if rng.chance(if at.y % 2 == 0 { 0.9 } else { 0.3 }) { ground.set(at, :street) }
    } else if at.x <= 33 {
      ground.set(at, :old_lot)
    } else if at.x >= 39 {
      ground.set(at, if rng.chance(0.2) { :parking } else { :new_lot })
    }
  }

  var place = Town(ground)
  for at in place.land.spots_of(:old_lot) { expect place.build(at, 5 + rng.below(5)) }
  place
}

// Every way that goes on from this one to the lot by lanes, and never crosses itself.
fn all_ways(map: Land, way: [Spot], lot: Spot) -> List<Way> {
  var found = List<Way>()
  for next in land.end_of(way).beside() {
    if next == lot { found.push(way + [next]) }
    if map.at(next).is_lane() and not way.has(next) {
      found.append(all_ways(map, way + [next], lot))
    }
  }

  found
}

// README.md's rules for a choice, tried on every way. The town is proved to refuse just those that
// would close a circle or shut a house in, of those that are wide enough.
fn slow_refusal(place: Town, id: Int, lot: Spot) -> Refusal? {
  one = place.houses[id]
  others = place.houses.filter(other => other != one)
  if others.any(other => other.lot() == lot) { return :taken }

  starts: List<Spot> = if one.route is none { place.land.spots_of(:road) } else { [one.rest()] }
  fixed = others.filter(other => other.has_moved or (one.route is not none and other.route is none))
  closed =
    fixed.filter(other => other.width + one.width > 14).flat_map(other => other.rest().around())
  wide = starts
    .flat_map(start => all_ways(place.land, [start], lot))
    .filter(
      way => way.all(
        at => not closed.has(at) and (one.width <= 7 or place.land.at(at) != :tight_corner)
      )
    )
  if wide.is_empty() { return :out_of_reach }

  var trial = copy place
  for way in wide {
    if trial.choose(id, way) { return none }
  }

  :would_block
}

test "a choice is refused just when trying every way says so" {
  set_time_limit(3m)
  var seen = Set<(Refusal?, Bool)>()
  for seed in 0..60 {
    var rng = random.new(seed), place = small_town(edit rng), boss = Planner(place)
    for _ in 0..25 {
      id = rng.choice(planner.waiting_houses(place)) else break
      lot = rng.choice(place.land.spots_of(:new_lot)) else break
      expected = slow_refusal(place, id, lot)
      seen.add((expected, place.houses[id].route is none))
      match consider(place, id, lot) {
        :refused(refusal) => expect expected == refusal
        :way(way) => {
          expect expected is none and way.last() == lot
          expect place.houses[id].route is not none or way[0].x == 36
          expect place.choose(id, way)
        }
      }

      match rng.below(8) {
        0 => boss.do_chore(edit place, :allot)
        1 => boss.do_chore(edit place, :send)
        2 => if not place.houses[id].has_moved { _ = haul.park(edit place, id) }
        3 => _ = place.release(id)
        4 => for _ in 0..20 { place.tick() }
        else => {}
      }
    }
  }

  // Each answer came up, both for a house that had a route and for one that hadn't.
  expect seen.size == 8
}

test "a way in starts on the valley's own west road, and not on another in that column" {
  var place = Town(Land())
  (lot, stub) = (Spot { x: 39, y: 1 }, Spot { x: 36, y: 2 })
  for at in Spot { x: 36, y: 6 }.line_to(valley.town_gate) + stub.line_to(Spot { x: 39, y: 2 }) {
    expect place.set_ground(at, if at.x == 36 { :road } else { :street })
  }

  expect place.set_ground(lot, :new_lot) and place.set_ground(Spot { x: 1, y: 1 }, :old_lot)
  expect place.build(Spot { x: 1, y: 1 }, 5)
  expect consider(place, 0, lot) == :refused(:out_of_reach)
  for y in 3..=5 { expect place.set_ground(Spot { x: 36, y }, :street) }
  expect consider(place, 0, lot) is :way(way) and way[0] == Spot { x: 36, y: 6 }
}
