import random { Rng }
import ../plan/choice
import ../plan/haul
import ../plan/planner { Chore, Planner }
import ../valley
import ./flood
import ./spot { Spot }
import ./town { Town }

// Lanes with gaps and tight corners at random, round the north end of the west road, so that a way
// can miss that. Old lots are to the west of it, and new lots and bays to the east.
fn patchy_town(edit rng: Rng) -> Town {
  var ground = Land()
  for at in spot.everywhere.filter(at => 28 <= at.x <= 46 and at.y <= 6) {
    if at.is_corner() {
      ground.set(at, if rng.chance(0.05) { :tight_corner } else { :street })
    } else if not at.is_plot() {
      if rng.chance(if at.y % 2 == 0 { 0.85 } else { 0.3 }) { ground.set(at, :street) }
    } else if at.x <= 33 {
      if rng.chance(0.8) { ground.set(at, :old_lot) }
    } else if at.x >= 39 {
      ground.set(at, if rng.chance(0.2) { :parking } else { :new_lot })
    }
  }

  for at in Spot { x: valley.west_road, y: 6 }.line_to(valley.town_gate) { ground.set(at, :road) }
  var place = Town(ground)
  for at in place.land.spots_of(:old_lot) { expect place.build(at, 5 + rng.below(6)) }
  place
}

// Whether a house has an open way to its lot, from where it rests.
fn can_get_home(place: Town, id: Int) -> Bool {
  one = place.houses[id]
  flood.reaches_lot(one, place.land, one.rest().beside(), place.houses)
}

test "no house that sets off takes another's last open way to its lot" {
  set_time_limit(3m)
  for seed in 0..150 {
    var rng = random.new(seed), place = patchy_town(edit rng), boss = Planner(place)
    for _ in 0..4 {
      id = rng.choice(planner.waiting_houses(place)) else break
      lot = rng.choice(place.land.spots_of(:new_lot)) else break
      if choice.consider(place, id, lot) is :way(way) { expect place.choose(id, way) }
    }

    for _ in 0..60 {
      served = planner.waiting_houses(place).filter(id => can_get_home(place, id))
      mover = rng.choice(planner.waiting_houses(place)) else break
      before = place.houses.map(one => one.rest())
      match rng.below(6) {
        0 => _ = haul.park(edit place, mover)
        1 => haul.send_home(edit place, mover)
        2 => for _ in 0..10 { place.tick() }
        else => boss.do_chore(edit place, Chore.all[rng.below(4)])
      }

      expect served.filter(
        id => place.houses[id].rest() == before[id] and not can_get_home(place, id)
      ) == []
    }
  }
}
