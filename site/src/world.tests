import ./foreman
import ./plan/order
import ./rules/flood
import ./rules/house { House }
import ./places {
  bend, bent_street, church, east_lot, hall, lot_past_bend, school, short_line, short_street,
  west_lot,
}
import ./playing { all_down, cut_off, finish, home_at, house_at, shut_out, with_works }
import ./rules/spot { Spot }

test "left to the surveyor, the whole town moves and nobody is ever cut off" {
  set_time_limit(3m)

  // These are the times from before a lot could be chosen or a house flagged.
  (seed, seconds) = each((1, 460.4), (2, 450.0), (3, 431.6), (4, 416.0), (5, 452.0), (6, 470.4))
  var played = World(seed)
  played.advance(20.0)
  expect played.town.houses.count(one => one.trailer() is not none) >= 15
  finish(edit played)
  expect played.history.finished == seconds
}

test "the surveyor can finish after a player who scribbles" {
  set_time_limit(3m)

  // In town 68, the scribbles leave too few places for bays beside the roads.
  seed = each(4, 5, 20, 68)
  var played = World(seed), rng = random.new(seed)
  corners = spot.everywhere.filter(at => at.is_corner())
  for _ in 0..25 {
    (from, to) = (corners[rng.below(corners.size)], corners[rng.below(corners.size)])
    _ = played.order(
      if rng.chance(0.8) { :street(from.line_to(to)) } else { :road(from.line_to(to)) }
    )
    _ = played.order(:bay(spot.everywhere[rng.below(spot.spot_count)]))
    played.advance(3.0)
  }

  finish(edit played)
}

// Lines from the west road to column `east`, with two rows of plots between each and the next.
fn rows_to(east: Int) -> List<List<Spot>> {
  List.filled_by(12, k => Spot { x: valley.west_road, y: 2 + 4 * k }.line_to(Spot {
    x: east,
    y: 2 + 4 * k,
  }))
}

fn columns_in_fields() -> List<List<Spot>> {
  List.filled_by(5, k => Spot { x: 40 + 4 * k, y: 0 }.line_to(Spot { x: 40 + 4 * k, y: 48 }))
}

// None of these leaves a secluded plot in the fields, and each town ties a knot that takes a bay.
test "the surveyor can finish after a player who builds up the fields" {
  set_time_limit(5m)
  (seed, built) = each(
    (16, rows_to(valley.east_road).map(line => Work.street(line))),
    (11, rows_to(valley.east_road).map(line => Work.road(line))),
    (48, columns_in_fields().map(line => Work.street(line))),
    (23, rows_to(96).map(line => Work.street(line))),
  )

  var played = World(seed)
  for work in built { expect played.order(work) }
  finish(edit played)
}

test "the surveyor can finish after a player who lays streets across the whole map" {
  set_time_limit(3m)
  var played = World(each(60..=72))
  for line in rows_to(96) { expect played.order(:street(line)) }
  finish(edit played)
  expect played.history.finished is some(seconds) and seconds <= 1200.0
}

// Orders twelve roads across the map. Returns the row of each that was laid, and the room it left.
fn order_roads(edit played: World) -> List<(Int, Int)> {
  var laid = List<(Int, Int)>()
  for line in rows_to(96) {
    (before, refusal) = (copy played.town, Work.road(line).preview(played.town).refusal)
    if played.order(:road(line)) {
      laid.push((line[0].y, works.room(played.town.land)))
    } else {
      expect refusal == :too_little_room and played.town == before
    }
  }

  laid
}

test "the surveyor can finish after a player who orders roads across the whole map" {
  set_time_limit(3m)
  var played = World(1)
  expect played.town.houses.size == 277 and works.room(played.town.land) == 555
  expect order_roads(edit played) == [(2, 499), (6, 461), (10, 421), (14, 371), (22, 340)]
  finish(edit played)

  played = World(2)
  laid = order_roads(edit played)
  expect played.town.houses.size == 269 and works.room(played.town.land) == 329
  expect laid.map(road => road.0) == [2, 6, 10, 14, 18]
  finish(edit played)
}

test "bays may take the room down to the number of houses, and no further" {
  var played = World(1)
  _ = order_roads(edit played)
  plots = spot.everywhere.filter(at => works.suits_a_lot(played.town.land, at))
  for plot in plots[..63] { expect played.order(:bay(plot)) }
  expect works.room(played.town.land) == 277
  expect Work.bay(plots[63]).preview(played.town).refusal == :too_little_room
  expect not played.order(:bay(plots[63])) and played.town.land.at(plots[63]) == :field

  // The surveyor has the same limit.
  var rng = random.new(1)
  expect surveyor.new_bay(played.town, edit rng) is none

  // A bay beside a road takes no room, and nor does a road in the old town.
  expect played.order(:bay(Spot { x: 41, y: 3 }))
  expect played.order(:road(Spot { x: 20, y: 0 }.line_to(Spot { x: 30, y: 0 })))
  expect works.room(played.town.land) == 277
}

test "a lot that's made into a bay is never a house's home" {
  set_time_limit(3m)
  var played = World(1)
  lot = Spot { x: 71, y: 19 }
  expect played.order(:street(Spot { x: 70, y: 24 }.line_to(Spot { x: 70, y: 18 })))
  expect played.town.land.at(lot) == :new_lot and works.room(played.town.land) == 555
  expect played.order(:bay(lot)) and works.room(played.town.land) == 554
  finish(edit played)
  expect played.town.land.at(lot) == :parking and not played.town.is_taken(lot)
}

test "the surveyor stands back for 20 seconds after a work, but not after one that's refused" {
  set_time_limit(2m)
  var played = World(1)
  played.advance(15.0)
  is_laid = each(true, false)
  expect played.order(:bay(if is_laid { Spot { x: 47, y: 17 } } else { Spot { x: 21, y: 21 } }))
    == is_laid
  lots = played.town.land.spots_of(:new_lot)
  played.advance(19.5)
  expect (played.town.land.spots_of(:new_lot) == lots) == is_laid
  played.advance(1.0)
  expect played.town.land.spots_of(:new_lot) != lots
}

test "bays beside the roads shut no house out of the new ground" {
  set_time_limit(2m)
  seed = each(3, 7, 8)
  var played = World(seed), rng = random.new(seed)
  played.has_surveyor = false
  roadside = spot.everywhere.filter(
    at => at.is_plot()
      and valley.west_road < at.x < valley.east_road
      and at.beside().any(near => played.town.land.at(near) == :road)
  )

  for plot in rng.sample(roadside, 10) { _ = played.order(:bay(plot)) }
  for _ in 0..4 {
    played.advance(30.0)
    expect shut_out(played.town) == []
  }
}

test "without the surveyor, the move stops when the lots run out" {
  set_time_limit(2m)
  var played = World(1)
  played.has_surveyor = false
  lots = played.town.land.spots_of(:new_lot)
  played.advance(150.0)
  expect played.town.land.spots_of(:new_lot) == lots
  expect lots.size - 8 <= played.town.houses.count(one => one.is_home()) <= lots.size
}

test "new streets free the houses that the river marooned while they had no lots" {
  set_time_limit(3m)
  var played = World(each(4, 11))
  played.has_surveyor = false
  played.advance(300.0)
  expect planner.waiting_houses(played.town).any(id => played.planner.snag(id) == :no_lane)
  expect played.town.houses.any(one => one.way_out is not none)
  played.has_surveyor = true
  finish(edit played)
}

test "the same things happen at the same times, however long the frames are" {
  var smooth = World(1), jerky = World(1)
  for _ in 0..160 { smooth.advance(0.0625) }
  jerky.advance(10.0)
  expect smooth.town == jerky.town and smooth.history == jerky.history
}

test "a lot is saved for the church, and goes to no other house or to a bay" {
  set_time_limit(3m)
  var played = with_works([short_street])
  expect played.choose(church, east_lot) is none and works.room(played.town.land) == 555
  expect played.town.houses[church].route is none and played.town.houses[church].lot() == east_lot
  expect Work.bay(east_lot).preview(played.town).refusal == :lot_taken
  expect played.choose(school, east_lot) == :taken
  finish(edit played)
  expect played.town.houses[church].rest() == east_lot
}

test "one street can be filled with wide buildings, in either order" {
  set_time_limit(3m)
  var played = with_works([short_street])
  wishes: List<(Int, Spot)> = [
    (church, east_lot),
    (school, Spot { x: 71, y: 19 }),
    (hall, Spot { x: 69, y: 21 }),
  ]
  expect played.town.houses[hall].lot() == Spot { x: 85, y: 15 }
  for (id, lot) in if each(true, false) { wishes.reversed() } else { wishes } {
    expect played.choose(id, lot) is none
    if id == church {
      before = copy played.town
      expect played.choose(school, west_lot) == :would_block and played.town == before
    }
  }

  expect played.town.houses[hall].route is some(way) and way.last() == Spot { x: 69, y: 21 }
  expect not played.town.is_taken(Spot { x: 85, y: 15 })
  finish(edit played)
  for (id, lot) in wishes { expect played.town.houses[id].rest() == lot }
}

test "a lot beyond a tight corner can be chosen once that's widened" {
  var played = with_works([bent_street])
  expect played.choose(church, lot_past_bend) == :out_of_reach
  expect played.order(:widening(bend)) and played.choose(church, lot_past_bend) is none
}

test "choosing again frees the lot chosen before, and so does a release" {
  var played = with_works([short_street])
  expect played.choose(church, east_lot) is none and played.choose(church, west_lot) is none
  expect played.order(:bay(east_lot))
  played.release(church)
  expect played.town.houses[church].lot() is none and played.chosen.size == 0
  expect played.choose(school, west_lot) is none

  // A lot that has a route isn't released.
  expect played.choose(hall, Spot { x: 69, y: 21 }) is none
  played.release(hall)
  expect played.town.houses[hall].lot() == Spot { x: 69, y: 21 } and played.chosen.has(hall)
}

// The valley's seconds from the town's opening until this house leaves, and until it's home.
fn times_when_flagged(seed: Int, id: Int) -> (F64, F64) {
  var played = World(seed)
  opening = played.seconds
  played.set_flag(id, true)
  finish(edit played)
  expect played.planner.flagged == [] and played.history.finished is some(end) and end <= 1200.0
  story = played.history.stories[id]
  (
    (story.left else panic("never left")) - opening,
    (story.got_home else panic("not home")) - opening,
  )
}

test "a flagged church is home in 3 minutes on average, and each town still finishes" {
  set_time_limit(10m)
  times = List.filled_by(10, k => times_when_flagged(k + 1, church).1)
  expect times[0] <= 180.0 and times.sum() / 10.0 <= 180.0
}

test "a flagged house on the brink leaves sooner" {
  set_time_limit(3m)
  id = World(1).town.houses.find_where(one => one.rest() == Spot { x: 7, y: 5 }) else panic("none")
  expect times_when_flagged(1, id).0 <= 220.0
}

test "neither a choice nor a flag restarts the surveyor's 20 seconds" {
  set_time_limit(2m)
  var played = World(1)
  played.advance(15.0)
  id = played.town.houses.find_where(one => one.is_waiting() and one.route is not none)
    else panic("none")
  expect played.choose(id, played.town.houses[id].lot() else panic("no lot")) is none
  played.set_flag(church, true)
  corner = Spot { x: 32, y: 24 }
  played.advance(4.5)
  expect played.town.land.at(corner) == :tight_corner
  played.advance(1.0)
  expect played.town.land.at(corner) == :wide_corner
}

// Whether a house could get from the west road to its lot, past all the houses that have moved.
fn can_get_in(place: Town, one: House) -> Bool {
  flood.reaches_lot(one, place.land, [Spot { x: 36, y: 6 }], place.houses)
}

test "the surveyor can finish after a player who chooses, releases and flags at random" {
  set_time_limit(5m)
  (seed, has_streets, has_flags) = each((1, false, true), (2, false, false), (3, true, true))
  var played = World(seed), rng = random.new(seed), accepted = 0
  if has_streets {
    for line in rows_to(96) { expect played.order(:street(line)) }
  }

  for round in 0..60 {
    // Otherwise the planner would seldom leave a lot free.
    if round % 6 == 0 and surveyor.new_street(played.town, edit rng) is some(street) {
      expect played.order(street)
    }

    for _ in 0..8 {
      before = copy played.town
      id = rng.choice(planner.waiting_houses(before)) else break
      lot = rng.choice(before.land.spots_of(:new_lot).filter(at => not before.is_taken(at)))
        else break
      if played.choose(id, lot) is none {
        accepted += 1
        expect played.town.houses[id].lot() == lot
      }

      if rng.chance(0.1) { played.release(id) }
      if has_flags and rng.chance(0.2) { played.set_flag(id, rng.chance(0.8)) }
    }

    lots = played.town.houses.map(one => one.lot())
    played.advance(4.0)
    for id, one in played.town.houses {
      expect lots[id] is none or one.lot() == lots[id]
      expect one.way_in is none or can_get_in(played.town, one)
    }
  }

  expect accepted >= 50
  finish(edit played)
}

test "a marooned house isn't cut off from its saved lot by the houses on its new street" {
  set_time_limit(5m)
  var played = World(4)
  played.has_surveyor = false
  played.advance(400.0)
  id = house_at(played, Spot { x: 7, y: 3 })
  expect played.order(short_street) and played.choose(id, east_lot) is none
  expect played.planner.snag(id) == :no_lane

  var laid = copy short_line
  for end in [Spot { x: 8, y: 4 }, Spot { x: 58, y: 4 }] {
    line = Spot { x: 58, y: 0 }.line_to(end)
    expect played.order(:street(line))
    laid += line
  }

  has_bay = each(false, true)
  if has_bay { expect played.order(:bay(Spot { x: 45, y: 1 })) }

  // It's 7 m wide, so it can't pass a wider house.
  (beside, deadline) = (Set.of(laid.flat_map(at => at.around())), played.seconds + 180.0)
  while played.town.houses[id].rest() != east_lot and played.seconds < deadline {
    expect not played.town.houses.any(
      one => one.has_moved and one.width > 7 and beside.has(one.rest())
    )
    played.advance(0.1)
  }

  expect played.planner.snag(id) is none
  played.advance(deadline - played.seconds)
  expect played.town.houses[id].place == :lot(east_lot)
  played.has_surveyor = true
  finish(edit played)
}

// Plays until a house is home. Returns each of its waits for a trailer and a gap as three times:
// when it began, when the trailers that were then out were all down, and when the house set off.
fn waits_for_gaps(edit played: World, id: Int) -> List<(F64, F64, F64)> {
  var waits = List<(F64, F64, F64)>(), wait: (F64, F64)? = none
  while not played.town.houses[id].is_home() and played.seconds < 1200.0 {
    played.advance(0.4)
    if played.town.houses[id].place is :trailer(trip) and wait is some((began, down)) {
      waits.push((began, down, valley_time(trip.departs)))
      wait = none
    }

    if wait is none
        and foreman.status_of(played.town, played.planner, id).contains("a gap in the traffic")
        and order.turns(played.town)[id].has_come() {
      wait = (valley_time(played.town.now), valley_time(all_down(played.town)))
    }
  }

  waits
}

fn valley_time(beat: Int) -> F64 { F64(beat) / beats_per_second - head_start_seconds }

test "a flagged bungalow isn't kept waiting by the stream of other houses" {
  set_time_limit(3m)
  var played = World(1)
  id = house_at(played, Spot { x: 31, y: 29 })
  played.set_flag(id, true)
  [(began, down, left)] = waits_for_gaps(edit played, id) else panic("not one wait")
  expect 20.0 < began <= 21.0 and down <= 62.0
  expect left <= down + 3.0
  expect valley_time(played.town.now) < 149.0
  finish(edit played)
}

test "nor is a flagged townhouse, on its old lot or in a bay" {
  set_time_limit(3m)
  var played = World(5)
  id = house_at(played, Spot { x: 21, y: 43 })
  played.set_flag(id, true)
  waits = waits_for_gaps(edit played, id)
  expect not waits.is_empty()
  for (_, down, left) in waits { expect left <= down + 3.0 }
  finish(edit played)
}

test "the surveyor frees houses that are boxed in behind one that's waiting for them" {
  set_time_limit(3m)
  var played = World(73)
  expect played.order(short_street)
  wishes = [
    (house_at(played, Spot { x: each(9, 11), y: 17 }), Spot { x: 69, y: 19 }),
    (house_at(played, Spot { x: 13, y: 17 }), Spot { x: 69, y: 21 }),
  ]
  for (id, lot) in wishes { expect played.choose(id, lot) is none }
  finish(edit played)
  for (id, lot) in wishes { expect played.town.houses[id].rest() == lot }
}

test "with every house flagged, the surveyor leaves ground for the widest" {
  set_time_limit(5m)
  var played = World(each(51, 96))
  for id in 0..played.town.houses.size { played.set_flag(id, true) }
  finish(edit played)
}

test "a bungalow and the church, flagged in that order, get home in that order" {
  set_time_limit(3m)
  var played = World(1)
  bungalow = house_at(played, Spot { x: 31, y: 29 })
  expect foreman.name_of(played.town, bungalow) == "The Ashford bungalow"
  for id in [bungalow, church] { played.set_flag(id, true) }
  finish(edit played)
  expect home_at(played, bungalow) == 85.6 and home_at(played, church) == 88.4
  expect played.history.finished is some(end)
    and end == 377.2
    and foreman.farewell(played.town, end) == "All 277 houses are home, in 6 min 17 s."
}

test "a manor that's boxed in, with a chosen lot, is the last house of town 73 to get home" {
  set_time_limit(3m)
  var played = World(73)
  expect played.order(short_street)
  (villa, manor) = (house_at(played, Spot { x: 9, y: 17 }), house_at(played, Spot { x: 13, y: 17 }))
  expect played.choose(villa, Spot { x: 69, y: 19 }) is none
  expect played.choose(manor, Spot { x: 69, y: 21 }) is none
  finish(edit played)
  expect home_at(played, villa) == 470.8 and home_at(played, manor) == 482.0
  expect played.history.finished == 482.0
}

test "a marooned house with a saved lot gets home soon after new streets reach it" {
  set_time_limit(5m)
  var played = World(4)
  played.has_surveyor = false
  played.advance(400.0)
  id = house_at(played, Spot { x: 7, y: 3 })
  expect played.seconds == 418.0 and foreman.name_of(played.town, id) == "The Greencroft townhouse"
  expect foreman.status_of(played.town, played.planner, id)
    == "It needs a new street to join it to the roads."

  expect played.order(short_street)
  expect played.choose(id, east_lot) is none
  for end in [Spot { x: 8, y: 4 }, Spot { x: 58, y: 4 }] {
    expect played.order(:street(Spot { x: 58, y: 0 }.line_to(end)))
  }

  // Its neighbor has no lot, so no street is kept open for that, and wider houses close this one.
  played.has_surveyor = true
  while played.seconds < 628.0 {
    played.advance(30.0)
    expect cut_off(played.town) == []
    expect shut_out(played.town).map(one => (one.rest(), one.lot()))
      == [(Spot { x: 9, y: 3 }, none)]
  }

  finish(edit played)
  expect home_at(played, id) == 462.8 and played.history.finished == 741.2
}
