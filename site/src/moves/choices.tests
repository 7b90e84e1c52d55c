// Whole towns in which the player chooses lots.
import random
import ../foreman
import ../places {
  bend, bent_street, church, east_lot, hall, lot_past_bend, school, short_line, short_street,
  west_lot,
}
import ../plan/planner
import ../playing { cut_off, finish, home_at, house_at, rows_to, shut_out, with_works }
import ../rules/flood
import ../rules/house { House }
import ../rules/spot { Spot }
import ../rules/town { Town }
import ../surveyor
import ../works { Work }
import ../world { World }

test "a lot is saved for the church, and goes to no other house or to a bay" {
  set_time_limit(3m)
  var played = with_works([short_street])
  expect played.choose(church, east_lot) is none and works.room(played.town.land) == 555
  expect played.town.houses[church].route is none and played.town.houses[church].lot() == east_lot
  expect Work.bay(east_lot).preview(played.town).refusal == :lot_taken
  expect played.choose(school, east_lot) == :taken
  finish(edit played)
  expect played.town.houses[church].rest() == east_lot
}

test "one street can be filled with wide buildings, in either order" {
  set_time_limit(3m)
  var played = with_works([short_street])
  wishes: List<(Int, Spot)> = [
    (church, east_lot),
    (school, Spot { x: 71, y: 19 }),
    (hall, Spot { x: 69, y: 21 }),
  ]
  expect played.town.houses[hall].lot() == Spot { x: 85, y: 15 }
  for (id, lot) in if each(true, false) { wishes.reversed() } else { wishes } {
    expect played.choose(id, lot) is none
    if id == church {
      before = copy played.town
      expect played.choose(school, west_lot) == :would_block and played.town == before
    }
  }

  expect played.town.houses[hall].route is some(way) and way.last() == Spot { x: 69, y: 21 }
  expect not played.town.is_taken(Spot { x: 85, y: 15 })
  finish(edit played)
  for (id, lot) in wishes { expect played.town.houses[id].rest() == lot }
}

test "a lot beyond a tight corner can be chosen once that's widened" {
  var played = with_works([bent_street])
  expect played.choose(church, lot_past_bend) == :out_of_reach
  expect played.order(:widening(bend)) and played.choose(church, lot_past_bend) is none
}

test "choosing again frees the lot chosen before, and so does a release" {
  var played = with_works([short_street])
  expect played.choose(church, east_lot) is none and played.choose(church, west_lot) is none
  expect played.order(:bay(east_lot))
  played.release(church)
  expect played.town.houses[church].lot() is none and played.chosen.size == 0
  expect played.choose(school, west_lot) is none

  // A lot that has a route isn't released.
  expect played.choose(hall, Spot { x: 69, y: 21 }) is none
  played.release(hall)
  expect played.town.houses[hall].lot() == Spot { x: 69, y: 21 } and played.chosen.has(hall)
}

test "the surveyor frees houses that are boxed in behind one that's waiting for them" {
  set_time_limit(3m)
  var played = World(73)
  expect played.order(short_street)
  wishes = [
    (house_at(played, Spot { x: each(9, 11), y: 17 }), Spot { x: 69, y: 19 }),
    (house_at(played, Spot { x: 13, y: 17 }), Spot { x: 69, y: 21 }),
  ]
  for (id, lot) in wishes { expect played.choose(id, lot) is none }
  finish(edit played)
  for (id, lot) in wishes { expect played.town.houses[id].rest() == lot }
}

test "a manor that's boxed in, with a chosen lot, is the last house of town 73 to get home" {
  set_time_limit(3m)
  var played = World(73)
  expect played.order(short_street)
  (villa, manor) = (house_at(played, Spot { x: 9, y: 17 }), house_at(played, Spot { x: 13, y: 17 }))
  expect played.choose(villa, Spot { x: 69, y: 19 }) is none
  expect played.choose(manor, Spot { x: 69, y: 21 }) is none
  finish(edit played)
  expect home_at(played, villa) == 470.8 and home_at(played, manor) == 482.0
  expect played.history.finished == 482.0
}

test "a marooned house isn't cut off from its saved lot by the houses on its new street" {
  set_time_limit(5m)
  var played = World(4)
  played.has_surveyor = false
  played.advance(400.0)
  id = house_at(played, Spot { x: 7, y: 3 })
  expect played.order(short_street) and played.choose(id, east_lot) is none
  expect played.planner.snag(id) == :no_lane

  var laid = copy short_line
  for end in [Spot { x: 8, y: 4 }, Spot { x: 58, y: 4 }] {
    line = Spot { x: 58, y: 0 }.line_to(end)
    expect played.order(:street(line))
    laid += line
  }

  has_bay = each(false, true)
  if has_bay { expect played.order(:bay(Spot { x: 45, y: 1 })) }

  // It's 7 m wide, so it can't pass a wider house.
  (beside, deadline) = (Set.of(laid.flat_map(at => at.around())), played.seconds + 180.0)
  while played.town.houses[id].rest() != east_lot and played.seconds < deadline {
    expect not played.town.houses.any(
      one => one.has_moved and one.width > 7 and beside.has(one.rest())
    )
    played.advance(0.1)
  }

  expect played.planner.snag(id) is none
  played.advance(deadline - played.seconds)
  expect played.town.houses[id].place == :lot(east_lot)
  played.has_surveyor = true
  finish(edit played)
}

test "a marooned house with a saved lot gets home soon after new streets reach it" {
  set_time_limit(5m)
  var played = World(4)
  played.has_surveyor = false
  played.advance(400.0)
  id = house_at(played, Spot { x: 7, y: 3 })
  expect played.seconds == 418.0 and foreman.name_of(played.town, id) == "The Greencroft townhouse"
  expect foreman.status_of(played.town, played.planner, id)
    == "It needs a new street to join it to the roads."

  expect played.order(short_street)
  expect played.choose(id, east_lot) is none
  for end in [Spot { x: 8, y: 4 }, Spot { x: 58, y: 4 }] {
    expect played.order(:street(Spot { x: 58, y: 0 }.line_to(end)))
  }

  // Its neighbor has no lot, so no street is kept open for that, and wider houses close this one.
  played.has_surveyor = true
  while played.seconds < 628.0 {
    played.advance(30.0)
    expect cut_off(played.town) == []
    expect shut_out(played.town).map(one => (one.rest(), one.lot()))
      == [(Spot { x: 9, y: 3 }, none)]
  }

  finish(edit played)
  expect home_at(played, id) == 462.8 and played.history.finished == 741.2
}

// Whether a house could get from the west road to its lot, past all the houses that have moved.
fn can_get_in(place: Town, one: House) -> Bool {
  flood.reaches_lot(one, place.land, [Spot { x: 36, y: 6 }], place.houses)
}

test "the surveyor can finish after a player who chooses, releases and flags at random" {
  set_time_limit(5m)
  (seed, has_streets, has_flags) = each((1, false, true), (2, false, false), (3, true, true))
  var played = World(seed), rng = random.new(seed), accepted = 0
  if has_streets {
    for line in rows_to(96) { expect played.order(:street(line)) }
  }

  for round in 0..60 {
    // Otherwise the planner would seldom leave a lot free.
    if round % 6 == 0 and surveyor.new_street(played.town, edit rng) is some(street) {
      expect played.order(street)
    }

    for _ in 0..8 {
      before = copy played.town
      id = rng.choice(planner.waiting_houses(before)) else break
      lot = rng.choice(before.land.spots_of(:new_lot).filter(at => not before.is_taken(at)))
        else break
      if played.choose(id, lot) is none {
        accepted += 1
        expect played.town.houses[id].lot() == lot
      }

      if rng.chance(0.1) { played.release(id) }
      if has_flags and rng.chance(0.2) { played.set_flag(id, rng.chance(0.8)) }
    }

    lots = played.town.houses.map(one => one.lot())
    played.advance(4.0)
    for id, one in played.town.houses {
      expect lots[id] is none or one.lot() == lots[id]
      expect one.way_in is none or can_get_in(played.town, one)
    }
  }

  expect accepted >= 50
  finish(edit played)
}
