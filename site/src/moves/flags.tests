// Whole moves in which the player sends houses first.
import ../foreman
import ../places { church }
import ../plan/order
import ../playing { all_down, finish, home_at, house_at }
import ../rules/spot { Spot }
import ../world { World }

// The valley's seconds from the town's opening until this house leaves, and until it's home.
fn times_when_flagged(seed: Int, id: Int) -> (F64, F64) {
  var played = World(seed)
  opening = played.seconds
  played.set_flag(id, true)
  finish(edit played)
  expect played.planner.flagged == [] and played.history.finished is some(end) and end <= 1200.0
  story = played.history.stories[id]
  (
    (story.left else panic("never left")) - opening,
    (story.got_home else panic("not home")) - opening,
  )
}

test "a flagged church is home in 3 minutes on average, and each town still finishes" {
  set_time_limit(10m)
  times = List.filled_by(10, k => times_when_flagged(k + 1, church).1)
  expect times[0] <= 180.0 and times.sum() / 10.0 <= 180.0
}

test "a flagged house on the brink leaves within 220 seconds" {
  set_time_limit(3m)
  id = World(1).town.houses.find_where(one => one.rest() == Spot { x: 7, y: 5 }) else panic("none")
  expect times_when_flagged(1, id).0 <= 220.0
}

test "a bungalow and the church, flagged in that order, get home in that order" {
  set_time_limit(3m)
  var played = World(1)
  bungalow = house_at(played, Spot { x: 31, y: 29 })
  expect foreman.name_of(played.town, bungalow) == "The Ashford bungalow"
  for id in [bungalow, church] { played.set_flag(id, true) }
  finish(edit played)
  expect home_at(played, bungalow) == 85.6 and home_at(played, church) == 88.4
  expect played.history.finished is some(end)
    and end == 377.2
    and foreman.farewell(played.town, end) == "All 277 houses are home, in 6 min 17 s."
}

test "with every house flagged, the surveyor leaves ground for the widest" {
  set_time_limit(5m)
  var played = World(each(51, 96))
  for id in 0..played.town.houses.size { played.set_flag(id, true) }
  finish(edit played)
}

// Plays until a house is home. Returns each of its waits for a trailer and a gap as three times:
// when it began, when the trailers that were then out were all down, and when the house set off.
fn waits_for_gaps(edit played: World, id: Int) -> List<(F64, F64, F64)> {
  var waits = List<(F64, F64, F64)>(), wait: (F64, F64)? = none
  while not played.town.houses[id].is_home() and played.seconds < 1200.0 {
    played.advance(0.4)
    if played.town.houses[id].place is :trailer(trip) and wait is some((began, down)) {
      waits.push((began, down, valley_time(trip.departs)))
      wait = none
    }

    if wait is none
        and foreman.status_of(played.town, played.planner, id).contains("a gap in the traffic")
        and order.turns(played.town)[id].has_come() {
      wait = (valley_time(played.town.now), valley_time(all_down(played.town)))
    }
  }

  waits
}

// The seconds from the town's opening, when its clock reads 18 s.
fn valley_time(beat: Int) -> F64 { F64(beat) / world.beats_per_second - 18.0 }

test "a flagged bungalow isn't kept waiting by the stream of other houses" {
  set_time_limit(3m)
  var played = World(1)
  id = house_at(played, Spot { x: 31, y: 29 })
  played.set_flag(id, true)
  [(began, down, left)] = waits_for_gaps(edit played, id) else panic("not one wait")
  expect 20.0 < began <= 21.0 and down <= 62.0
  expect left <= down + 3.0
  expect valley_time(played.town.now) < 149.0
  finish(edit played)
}

test "a flagged townhouse gets each gap within the limit, on its old lot and in a bay" {
  set_time_limit(3m)
  var played = World(5)
  id = house_at(played, Spot { x: 21, y: 43 })
  played.set_flag(id, true)
  waits = waits_for_gaps(edit played, id)
  expect not waits.is_empty()
  for (_, down, left) in waits { expect left <= down + 3.0 }
  finish(edit played)
}
