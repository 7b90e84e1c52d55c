import random
import ../playing { all_down, finish }
import ../world { World }
import ../rules/sketch { along_lane, by_back_lane, through, town_of }

// Runs for a while, and returns the houses in the order that they got home.
fn run(edit place: Town, edit boss: Planner) -> List<Int> {
  var arrivals = List<Int>()
  for _ in 0..200 {
    boss.work(edit place)
    place.tick()
    for id, one in place.houses {
      if one.is_home() and not arrivals.has(id) { arrivals.push(id) }
    }
  }

  arrivals
}

test "a tight lane is emptied from its mouth, and a tight street is filled from its far end" {
  var place = town_of(["", " 8 8 8     o o o", " -+-+-+-+-+-+-+-"]), boss = Planner(place)
  expect run(edit place, edit boss) == [2, 1, 0]
  expect place.houses.map(one => Int(one.rest().x)) == [11, 13, 15]
}

test "a wide house moves once its corner is widened" {
  var place = town_of(["", " 8   o", " -+-x-"]), boss = Planner(place)
  expect run(edit place, edit boss) == []
  expect boss.snag(0) == :corner(Spot { x: 4, y: 2 })
  expect place.set_ground(Spot { x: 4, y: 2 }, :wide_corner)
  expect run(edit place, edit boss) == [0]
  expect boss.snag(0) is none
}

test "with too few lots, the rest of the houses stay where they are" {
  var place = town_of(["", " 5 5   o", " -+-=-+-"]), boss = Planner(place)
  expect run(edit place, edit boss) == [0]
  expect boss.snag(1) == :no_lot and place.houses[1].place == :lot(Spot { x: 3, y: 1 })
}

// The house at the back has to arrive first, and the one at the mouth has to leave first.
fn knot() -> Town {
  var place = town_of(["", " 9 8         o o", " -+-+=====+-+-+-", "      |", "      +", "      |"])
  expect place.keep_route(1, along_lane((3, 1), (13, 1)))
  expect place.keep_route(0, along_lane((1, 1), (15, 1)))
  place
}

test "a parking bay undoes a knot" {
  var place = knot(), boss = Planner(place)
  expect run(edit place, edit boss) == []
  expect boss.turns[0].behind == [1] and boss.turns[1].after == [0]
  expect boss.wants_bay(place, 1) and not boss.wants_bay(place, 0)
  expect place.set_ground(Spot { x: 7, y: 5 }, :parking)
  expect run(edit place, edit boss) == [0, 1]
}

test "a bay isn't used if a house there would cut off another" {
  var place = knot(), boss = Planner(place)
  expect place.set_ground(Spot { x: 7, y: 1 }, :parking)
  expect run(edit place, edit boss) == []
  expect boss.wants_bay(place, 1) and not place.houses[1].has_moved
}

test "two houses that block each other don't hold up the rest" {
  var place = town_of(["", " 8   5 o", " -+-+-+-", " 8"]), boss = Planner(place)
  expect run(edit place, edit boss) == [1]
}

test "a new lot goes to the house nearest the river, even partway through a round" {
  var place = town_of(["", " 5 5 5 5 5 5", " ============="]), boss = Planner(place)
  boss.work(edit place)
  expect place.set_ground(Spot { x: 13, y: 1 }, :new_lot)
  expect run(edit place, edit boss) == [0]
}

test "a house that's parked without a lot isn't shut in by the next one to be given a lot" {
  var place = town_of(["", " 6 9           P", " ======-+-+-+-+-"])
  expect haul.park(edit place, 1) == :sent
  expect place.set_ground(Spot { x: 13, y: 1 }, :new_lot)
  expect allot.find_lot(place, 0) == :snag(:no_lot)
  var boss = Planner(place)
  expect run(edit place, edit boss) == [1]
  expect place.set_ground(Spot { x: 9, y: 1 }, :new_lot)
  expect run(edit place, edit boss) == [1, 0]
}

test "a house without a lot isn't parked behind a lot that has been given out" {
  (width, outcome) = each(("5", haul.Parking.sent), ("6", haul.Parking.no_bay))
  var place = town_of(["", " 9       o P {width}", " ======-+-+-+-"])
  expect place.keep_route(1, along_lane((13, 1), (9, 1)))
  expect haul.park(edit place, 0) == outcome
}

test "two houses that face each other get home, though the river takes every lane that it may" {
  var place = town_of([" -+-+-", " 8   o", " -+-+-+-+-", " 8       o", " -+-+-+-+-"])
  var boss = Planner(place)
  boss.do_chore(edit place, :allot)
  for id in 0..2 {
    (from, to) = (place.houses[id].rest(), place.houses[id].lot() else panic("no lot"))
    expect place.keep_route(id, along_lane((from.x, from.y), (to.x, to.y))) == (id == 0)
  }

  for at in spot.everywhere { _ = place.set_ground(at, :water) }
  expect place.land.at(Spot { x: 1, y: 0 }) == :water
  expect run(edit place, edit boss).sorted() == [0, 1]
}

test "a house isn't parked where it would close the road to one that has no lot yet" {
  (width, outcome) = each(("5", haul.Parking.sent), ("6", haul.Parking.no_bay))
  var place = town_of(["", " 9   {width} P     o", " ===========-+-"])
  expect haul.park(edit place, 1) == outcome
}

test "a bay that would close the road is passed over for one that wouldn't" {
  var place =
    town_of(["", " 9   6 P", " ===========", "          |", "          +", "          |P"])
  expect haul.park(edit place, 1) == :sent
  expect place.houses[1].rest() == Spot { x: 11, y: 5 }
}

test "a bay that's in another's way is used if that house can go round" {
  var place =
    town_of(["", " 9 8     P   o o", " -+-+=+-+-+-+-+-", "      |     |", "      +-+-+-+"])
  route = along_lane((1, 1), (15, 1))
  expect place.keep_route(1, along_lane((3, 1), (13, 1))) and place.keep_route(0, route)
  has_bypass = each(true, false)
  if not has_bypass { expect place.set_ground(Spot { x: 9, y: 4 }, :water) }
  expect haul.park(edit place, 1) == if has_bypass { haul.Parking.sent } else { :no_bay }
  expect (place.houses[0].route == route) == not has_bypass
  var boss = Planner(place)
  expect run(edit place, edit boss).size == if has_bypass { 2 } else { 0 }
}

test "nobody is sent round a bay while another is in nobody's way" {
  var place = town_of([
    "", " 9 8     P   o o", " -+-+-+-+-+-+-+-", "      |     |", "      +-+-+-+", "      |",
    "      +", "      |P",
  ])
  route = along_lane((1, 1), (15, 1))
  expect place.keep_route(1, along_lane((3, 1), (13, 1))) and place.keep_route(0, route)
  expect haul.park(edit place, 1) == :sent
  expect place.houses[1].rest() == Spot { x: 7, y: 7 } and place.houses[0].route == route
}

test "a new lot starts a new round, even if a bay took another at the same time" {
  var place = town_of(["", " 5 5 5 5 5 5", " =============", "", "", " o"]), boss = Planner(place)
  boss.work(edit place)
  expect place.set_ground(Spot { x: 1, y: 5 }, :parking)
  expect place.set_ground(Spot { x: 13, y: 1 }, :new_lot)
  expect run(edit place, edit boss) == [0]
}

test "a house goes to its saved lot, though the planner would have chosen a farther one" {
  var place = town_of(["", " 8     o o", " -+-==-+-+"])
  expect place.choose(0, through([(5, 2), (7, 2), (7, 1)]))
  var boss = Planner(place)
  expect run(edit place, edit boss) == [0] and place.houses[0].rest() == Spot { x: 7, y: 1 }
}

test "a house whose lot pinches a way in waits, for as long as that house has no route" {
  var place = town_of(["", " 8   8   o o", " -x-+-==-+-+"])
  expect place.choose(0, through([(7, 2), (11, 2), (11, 1)]))
  var boss = Planner(place)
  expect run(edit place, edit boss) == [] and boss.turns[1].after == [0]
  expect boss.snag(0) == :corner(Spot { x: 2, y: 2 })

  // Now it's in the way of the house that it's waiting for, which takes a bay.
  expect place.set_ground(Spot { x: 2, y: 2 }, :wide_corner)
  expect run(edit place, edit boss) == [] and boss.wants_bay(place, 1)
}

test "a bay that would cut off a way in isn't used" {
  var place = town_of(["", " 9 6   P o", " -+-==-+-+"])
  is_saved = each(true, false)
  expect place.choose(0, through([(5, 2), (9, 2), (9, 1)]))
  if not is_saved { expect place.release(0) }
  expect haul.park(edit place, 1) == if is_saved { haul.Parking.no_bay } else { :sent }
}

// Houses of 5 m along a lane, with as many lots beyond them.
fn row_of(houses: Int, lots: Int) -> Town {
  town_of(["", " 5".repeat(houses) + " o".repeat(lots), " " + "=".repeat(2 * (houses + lots))])
}

fn flag(place: Town, ids: [Int]) -> Planner {
  var boss = Planner(place)
  for id in ids { boss.set_flag(place, id, true) }
  boss
}

test "flagged houses get first pick of the lots, in the order that they were flagged" {
  var place = row_of(9, 2), boss = flag(place, [7, 8, 5, 6])
  boss.set_flag(place, 7, true)
  is_lowered = each(false, true)
  if is_lowered { boss.set_flag(place, 8, false) }
  expect run(edit place, edit boss).sorted() == if is_lowered { [5, 7] } else { [7, 8] }

  // A flag comes down when its house is home, and can't go up again.
  boss.set_flag(place, 7, true)
  expect not boss.flagged.has(7) and boss.flagged.has(6)
}

test "so do the houses that a flagged one is waiting for, directly or through others" {
  var place = town_of([
    "", " 5 5 5 5 5 5 5 5       o o o", " ===================-+-+-+-+", "                  |",
    "                  +", "             8 8 8|", "             -+-+-+",
  ])
  var boss = flag(place, [8])
  expect boss.first_pick().houses == [8, 10]
  expect run(edit place, edit boss) == [10, 9, 8]
}

test "a flag takes no lot from anyone" {
  var place = row_of(2, 1), boss = Planner(place)
  boss.do_chore(edit place, :allot)
  boss.set_flag(place, 1, true)
  expect run(edit place, edit boss) == [0]
}

test "a flagged house gets first pick of the bays" {
  var place = town_of(["", " ~ 5     P", "   ========", " ~ 5"])
  flagged = each(0, 1)
  var boss = flag(place, [flagged])
  _ = run(edit place, edit boss)
  expect place.houses[flagged].has_moved and boss.wants_bay(place, 1 - flagged)
}

// Each house has a lane and a lot to itself, and there are more houses than trailers. The last is
// on the brink, and if it's `lotless`, it has a bay in place of a lot.
fn own_lanes(is_lotless: Bool) -> Town {
  var lines = List<Text>()
  for _ in 0..6 {
    lines.extend(["", " 5     o  ".repeat(9), " =======  ".repeat(9), ""])
  }

  lines.extend(["", " ~ 5   {if is_lotless { "P" } else { "o" }}", "   ====="])
  var place = town_of(lines.map(line => line[..]))
  for id in 0..if is_lotless { 54 } else { 55 } {
    :route(route) = allot.find_lot(place, id) else panic("no lot")
    expect place.keep_route(id, route)
  }

  place
}

test "a flagged house gets the next trailer, to go home or to a bay" {
  var place = own_lanes(each(false, true)), boss = Planner(place)
  for _ in 0..5 { boss.do_chore(edit place, :send) }
  expect haul.free_trailer(place) is none and not place.houses[54].has_moved
  boss.set_flag(place, 54, true)
  while place.houses.count(one => one.has_moved) == 40 {
    boss.work(edit place)
    place.tick()
  }

  expect place.houses[54].has_moved
}

test "a house waits while its lot would close another's last open way, and no longer" {
  var place = by_back_lane(11)
  :route(route) = allot.find_lot(place, 1) else panic("no lot")
  expect place.keep_route(1, route) and order.turns(place)[1].after == [0]
  expect not haul.send_home(edit place, 1)
  if each(false, true) {
    bypass = through([(1, 2), (2, 2), (2, 4), (7, 4)])
    for at in bypass { expect place.set_ground(at, :street) }
    expect order.turns(place)[1].after == [] and haul.send_home(edit place, 1)
  }

  var boss = Planner(place)
  expect run(edit place, edit boss).sorted() == [0, 1]
}

test "no lot is offered that would close the last way of a house that has to arrive later" {
  expect allot.find_lot(by_back_lane(9), 1) == :snag(:no_lot)
}

test "a bay that would close another's last open way isn't used" {
  var place = by_back_lane(11)
  expect place.set_ground(Spot { x: 5, y: 1 }, :parking)
  is_saved = each(true, false)
  if not is_saved { expect place.release(0) }
  expect haul.park(edit place, 1) == if is_saved { haul.Parking.no_bay } else { :sent }
}

// The houses with first pick that are waiting only for a trailer and a gap, to go home or to a bay
// that has been found for them.
fn waiting_for_gaps(place: Town, boss: Planner) -> List<Int> {
  fresh = Planner { ..boss, turns: order.turns(place) }
  boss.first_pick().houses.filter(
    id => fresh.is_ready(place, id)
      or (boss.notes[id].parking == :busy and fresh.should_park(place, id))
  )
}

// 3 s is seven and a half beats.
const beats_of_grace = 7

// Plays for a while, and checks each such wait. Returns how many of them there were.
fn check_waits(edit played: World, seconds: F64) -> Int {
  var deadlines = Map<Int, Int>(), count = 0
  end = played.seconds + seconds
  while played.seconds < end and not played.planner.flagged.is_empty() {
    (before, first_pick) = (copy played.town.houses, played.planner.first_pick().houses)
    played.advance(0.1)
    place = played.town
    sent = first_pick.filter(id => place.houses[id].rest() != before[id].rest())
    for id in sent {
      :trailer(trip) = place.houses[id].place else panic("no trailer")
      if deadlines.swap_remove(id) is some(deadline) {
        expect trip.departs <= deadline
        count += 1
      }

      // Only another house with first pick may keep one longer, by being on the road itself.
      for _, edit deadline in deadlines {
        deadline = max(deadline, trip.arrives() + beats_of_grace)
      }
    }

    // Or it may take the other's bay, or get a route that the other has to wait for.
    waiting = waiting_for_gaps(place, played.planner)
    if first_pick.any(id => place.houses[id] != before[id]) {
      deadlines.retain((id, _) => waiting.has(id))
    }

    deadlines.retain((id, _) => played.planner.first_pick().houses.has(id))
    for id in waiting {
      _ = deadlines.get_or_insert(id, all_down(place) + beats_of_grace)
    }

    expect deadlines.filter((_, deadline) => deadline < place.now).is_empty()
  }

  count
}

test "whichever houses are flagged, no others keep them waiting for a gap beyond the limit" {
  set_time_limit(10m)
  seed = each(1..=8)
  var played = World(seed), rng = random.new(seed), count = 0
  for _ in 0..5 {
    for id in rng.sample(waiting_houses(played.town), 1 + seed % 3) { played.set_flag(id, true) }
    count += check_waits(edit played, 80.0)
  }

  expect count >= 3
  finish(edit played)
}

test "no house is given a route past the lot of a flagged one that's waiting for a gap" {
  // The middle house goes first, and the last has to wait until it has come by.
  var place =
    town_of(["", " 8 5     o         8 o", " =====================", "                 o"])
  expect place.keep_route(1, along_lane((3, 1), (17, 3))) and haul.send_home(edit place, 1)
  expect place.keep_route(2, along_lane((19, 1), (9, 1)))
  is_flagged = each(true, false)
  var boss = flag(place, if is_flagged { [2] } else { [] })
  boss.work(edit place)
  expect place.houses[2].is_waiting() and (place.houses[0].route is none) == is_flagged
}
