// What the townspeople are promised, in their own terms. These follow from the claims on a Town,
// and would fail if those had the wrong idea of what keeps two houses apart.
import ./house { House, Part, are_clear_at }
import ./land { Way, end_of }
import ./spot { Spot }
import ./town { Town }

// No two houses overlap by even a centimeter, on a beat or at any hundredth of one. So no house is
// ever in a gap between houses that's narrower than itself.
pub proof fn houses_never_touch(town: Town, i: Size, j: Size, part: Part) {
  require i < town.houses.size and j < town.houses.size and i != j

  spec a = town.houses[i].center_at(town.now, part)
  spec b = town.houses[j].center_at(town.now, part)
  spec reach = (town.houses[i].width + town.houses[j].width) * 50
  claim a.0 - b.0 >= reach or b.0 - a.0 >= reach or a.1 - b.1 >= reach or b.1 - a.1 >= reach
}

// Those centimeters are where the house really is: on its spot at each beat, and between that and
// the next one meanwhile, never gaining more than 7 cm in a hundredth of a beat.
pub proof fn houses_glide(town: Town, i: Size, part: Part) {
  require i < town.houses.size and part < 100

  spec one = town.houses[i]
  spec from = one.spot_at(town.now)
  spec to = one.spot_at(town.now + 1)
  spec here = one.center_at(town.now, part)
  spec next = one.center_at(town.now, part + 1)
  claim one.center_at(town.now, 0) == (from.x * 700, from.y * 700)
  claim one.center_at(town.now, 100) == (to.x * 700, to.y * 700)
  claim (next.0 - here.0).abs() + (next.1 - here.1).abs() <= 7
}

pub proof fn nothing_is_shared(town: Town, i: Size, j: Size) {
  require i < town.houses.size and j < town.houses.size and i != j
  claim match (town.houses[i].place, town.houses[j].place) {
    (:lot(a), :lot(b)) => a != b
    (:trailer(a), :trailer(b)) => a.trailer != b.trailer
    else => true
  }

  claim if town.houses[i].lot() is some(lot) {
    town.houses[j].lot() != lot and town.houses[j].rest() != lot
  }

  prove are_clear_at(town.houses[i], town.houses[j], town.now)
}

// A house is never in the river or a field, and only one of 7 m or less is in a tight corner.
pub proof fn the_ground_is_fit(town: Town, i: Size) {
  require i < town.houses.size

  spec ground = town.land.at(town.houses[i].spot_at(town.now))
  claim ground != :water and ground != :field
  claim if ground == :tight_corner { town.houses[i].width <= 7 }
}

// A house that counts as home has really moved, and isn't on the riverbank or in a bay.
pub proof fn home_is_a_new_lot(town: Town, i: Size) {
  require i < town.houses.size and town.houses[i].is_home()
  claim town.houses[i].has_moved and town.land.at(town.houses[i].spot_at(town.now)) == :new_lot
}

// A house that has left its old lot, and isn't home, waits in a bay and never on a spare lot.
pub proof fn houses_wait_in_bays(town: Town, i: Size) {
  require i < town.houses.size and town.houses[i].has_moved and town.houses[i].is_waiting()
  claim town.land.at(town.houses[i].spot_at(town.now)) == :parking
}

spec fn kept_for(one: House) -> Way? {
  if one.route is none { one.way_out } else { one.route }
}

// Only a house that's on its old lot, and has no new one or just a saved one, is without a route.
// Any other has one from where it rests, by lanes that are wide enough, to the lot that it was
// given or else to a road.
pub proof fn a_route_is_kept(town: Town, i: Size) {
  require i < town.houses.size

  spec one = town.houses[i]
  claim if kept_for(one) is some(way) {
    way[0] == one.rest()
      and (if one.way_in is none and one.lot() is some(lot) {
        end_of(way) == lot
      } else {
        town.land.at(end_of(way)) == :road
      })
      and every k in 1..way.size { way[k - 1].steps_to(way[k]) == 1 }
      and every k in 1..way.size - 1 { town.land.at(way[k]).room >= one.width }
  } else {
    (one.lot() is none or one.way_in is not none) and town.land.at(one.rest()) == :old_lot
  }
}

// A saved lot has a way in from a road, by lanes that are wide enough. Its house could be put
// anywhere along that without touching one that has been set down, or is on its way to be.
pub proof fn a_way_in_is_kept(town: Town, i: Size) {
  require i < town.houses.size

  spec one = town.houses[i]
  claim if one.route is none and one.lot() is some(lot) {
    one.way_in is some(way)
      and town.land.at(way[0]) == :road
      and end_of(way) == lot
      and town.land.at(lot) == :new_lot
      and every k in 1..way.size { way[k - 1].steps_to(way[k]) == 1 }
      and every k in 1..way.size - 1 { town.land.at(way[k]).room >= one.width }
      and every j, other in town.houses {
        j == i or not other.has_moved or gets_past(one, other, other.rest())
      }
  }
}

// A house could be put anywhere along its route without touching one that has been set down.
pub proof fn nobody_is_cut_off(town: Town, waiting: Size, moved: Size) {
  require waiting < town.houses.size and moved < town.houses.size and waiting != moved

  spec reach = (town.houses[waiting].width + town.houses[moved].width) * 50
  claim if kept_for(town.houses[waiting]) is some(way)
      and town.houses[moved].has_moved
      and town.houses[moved].place is :lot(lot) {
    every at in way {
      (at.x - lot.x).abs() * 700 >= reach or (at.y - lot.y).abs() * 700 >= reach
    }
  }
}

// Whether a house could go all along its route, or its way in, with another standing at this spot.
spec fn gets_past(one: House, other: House, spot: Spot) -> Bool {
  reach = (one.width + other.width) * 50
  if (if one.route is none { one.way_in } else { one.route }) is some(way) {
    every at in way {
      (at.x - spot.x).abs() * 700 >= reach or (at.y - spot.y).abs() * 700 >= reach
    }
  } else {
    true
  }
}

// The old town is never gridlocked: of the houses there that have routes, one has a route that's
// clear of every other house.
pub proof fn somebody_can_leave(town: Town) {
  require town.houses.any(one => one.is_leaving())
  claim any i, one in town.houses {
    one.is_leaving()
      and every j, other in town.houses { i == j or gets_past(one, other, other.rest()) }
  }

  spec first = first_to_leave(town, town.houses.size)
  prove every j, other in town.houses {
    first == j or gets_past(town.houses[first], other, other.rest())
  } by {
    prove first == j or not other.cuts_off(town.houses[first])
  }
}

// Of the first `count` houses, the leaving one of lowest rank, or -1.
spec fn first_to_leave(town: Town, count: Int) -> Int {
  require 0 <= count <= town.houses.size
  claim result == -1 or (0 <= result < count and town.houses[result].is_leaving())
  claim every j in 0..count {
    if town.houses[j].is_leaving() {
      result >= 0 and town.leaving_ranks[result] <= town.leaving_ranks[j]
    }
  }

  if count == 0 { return -1 }
  (best, last) = (first_to_leave(town, count - 1), count - 1)
  is_lower = best == -1 or town.leaving_ranks[last] < town.leaving_ranks[best]
  if town.houses[last].is_leaving() and is_lower { last } else { best }
}

// Nor are the new streets: of any houses that have lots, one has a lot that's in none of their
// routes, or their ways in.
pub proof fn somebody_can_arrive(town: Town, group: [Size]) {
  require group.size > 0
    and every i in group { i < town.houses.size and town.houses[i].lot() is not none }
  claim any i in group {
    town.houses[i].lot() is some(lot)
      and every j in group { i == j or gets_past(town.houses[j], town.houses[i], lot) }
  }

  if group.min_by(i => town.arriving_ranks[i]) is some(i) and town.houses[i].lot() is some(lot) {
    prove every j in group { i == j or gets_past(town.houses[j], town.houses[i], lot) }
  }
}
