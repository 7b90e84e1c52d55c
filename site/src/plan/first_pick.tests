import random
import ../playing { all_down, finish, run }
import ../rules/sketch { along_lane, town_of }
import ../world { World }

// Houses of 5 m along a lane, with as many lots beyond them.
fn row_of(houses: Int, lots: Int) -> Town {
  town_of(["", " 5".repeat(houses) + " o".repeat(lots), " " + "=".repeat(2 * (houses + lots))])
}

fn flag(place: Town, ids: [Int]) -> Planner {
  var boss = Planner(place)
  for id in ids { boss.set_flag(place, id, true) }
  boss
}

test "flagged houses get first pick of the lots, in the order that they were flagged" {
  var place = row_of(9, 2), boss = flag(place, [7, 8, 5, 6])
  boss.set_flag(place, 7, true)
  is_lowered = each(false, true)
  if is_lowered { boss.set_flag(place, 8, false) }
  expect run(edit place, edit boss).sorted() == if is_lowered { [5, 7] } else { [7, 8] }

  // A flag comes down when its house is home, and can't go up again.
  boss.set_flag(place, 7, true)
  expect not boss.flagged.has(7) and boss.flagged.has(6)
}

test "first pick goes to all that a flagged house is waiting for, even through others" {
  var place = town_of([
    "", " 5 5 5 5 5 5 5 5       o o o", " ===================-+-+-+-+", "                  |",
    "                  +", "             8 8 8|", "             -+-+-+",
  ])
  var boss = flag(place, [8])
  expect boss.first_pick().houses == [8, 10]
  expect run(edit place, edit boss) == [10, 9, 8]
}

test "a flag takes no lot from anyone" {
  var place = row_of(2, 1), boss = Planner(place)
  boss.do_chore(edit place, :allot)
  boss.set_flag(place, 1, true)
  expect run(edit place, edit boss) == [0]
}

test "a flagged house gets first pick of the bays" {
  var place = town_of(["", " ~ 5     P", "   ========", " ~ 5"])
  flagged = each(0, 1)
  var boss = flag(place, [flagged])
  _ = run(edit place, edit boss)
  expect place.houses[flagged].has_moved and boss.wants_bay(place, 1 - flagged)
}

// Each house has a lane and a lot to itself, and there are more houses than trailers. The last is
// on the brink, and if it's `lotless`, it has a bay in place of a lot.
fn own_lanes(is_lotless: Bool) -> Town {
  var lines = List<Text>()
  for _ in 0..6 {
    lines.extend(["", " 5     o  ".repeat(9), " =======  ".repeat(9), ""])
  }

  lines.extend(["", " ~ 5   {if is_lotless { "P" } else { "o" }}", "   ====="])
  var place = town_of(lines.map(line => line[..]))
  for id in 0..if is_lotless { 54 } else { 55 } {
    :route(route) = allot.find_lot(place, id) else panic("no lot")
    expect place.keep_route(id, route)
  }

  place
}

test "a flagged house gets the next trailer, to go home or to a bay" {
  var place = own_lanes(each(false, true)), boss = Planner(place)
  for _ in 0..5 { boss.do_chore(edit place, :send) }
  expect haul.free_trailer(place) is none and not place.houses[54].has_moved
  boss.set_flag(place, 54, true)
  while place.houses.count(one => one.has_moved) == 40 {
    boss.work(edit place)
    place.tick()
  }

  expect place.houses[54].has_moved
}

test "no house is given a route past the lot of a flagged one that's waiting for a gap" {
  // The middle house goes first, and the last has to wait until it has come by.
  var place =
    town_of(["", " 8 5     o         8 o", " =====================", "                 o"])
  expect place.keep_route(1, along_lane((3, 1), (17, 3))) and haul.send_home(edit place, 1)
  expect place.keep_route(2, along_lane((19, 1), (9, 1)))
  is_flagged = each(true, false)
  var boss = flag(place, if is_flagged { [2] } else { [] })
  boss.work(edit place)
  expect place.houses[2].is_waiting() and (place.houses[0].route is none) == is_flagged
}

// The houses with first pick that are waiting only for a trailer and a gap, to go home or to a bay
// that has been found for them.
fn waiting_for_gaps(place: Town, boss: Planner) -> List<Int> {
  fresh = Planner { ..boss, turns: order.turns(place) }
  boss.first_pick().houses.filter(
    id => fresh.is_ready(place, id)
      or (boss.notes[id].parking == :busy and fresh.should_park(place, id))
  )
}

// 3 s is seven and a half beats.
const beats_of_grace = 7

// Plays for a while, and checks each such wait. Returns how many of them there were.
fn check_waits(edit played: World, seconds: F64) -> Int {
  var deadlines = Map<Int, Int>(), count = 0
  end = played.seconds + seconds
  while played.seconds < end and not played.planner.flagged.is_empty() {
    (before, first_pick) = (copy played.town.houses, played.planner.first_pick().houses)
    played.advance(0.1)
    place = played.town
    sent = first_pick.filter(id => place.houses[id].rest() != before[id].rest())
    for id in sent {
      :trailer(trip) = place.houses[id].place else panic("no trailer")
      if deadlines.swap_remove(id) is some(deadline) {
        expect trip.departs <= deadline
        count += 1
      }

      // Only another house with first pick may keep one longer, by being on the road itself.
      for _, edit deadline in deadlines {
        deadline = max(deadline, trip.arrives() + beats_of_grace)
      }
    }

    // Or it may take the other's bay, or get a route that the other has to wait for.
    waiting = waiting_for_gaps(place, played.planner)
    if first_pick.any(id => place.houses[id] != before[id]) {
      deadlines.retain((id, _) => waiting.has(id))
    }

    deadlines.retain((id, _) => played.planner.first_pick().houses.has(id))
    for id in waiting {
      _ = deadlines.get_or_insert(id, all_down(place) + beats_of_grace)
    }

    expect deadlines.filter((_, deadline) => deadline < place.now).is_empty()
  }

  count
}

test "whichever houses are flagged, no others keep them waiting for a gap beyond the limit" {
  set_time_limit(10m)
  seed = each(1..=8)
  var played = World(seed), rng = random.new(seed), count = 0
  for _ in 0..5 {
    for id in rng.sample(waiting_houses(played.town), 1 + seed % 3) { played.set_flag(id, true) }
    count += check_waits(edit played, 80.0)
  }

  expect count >= 3
  finish(edit played)
}
