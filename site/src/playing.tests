// Helpers for the tests that play a town through.
import ./plan/planner { Planner }
import ./rules/flood
import ./rules/house { House }
import ./rules/spot { Spot }
import ./rules/town { Town }
import ./valley
import ./works { Work }
import ./world { World }

// Plays until every house is home, and checks every 30 seconds that none has been cut off.
pub fn finish(edit played: World) {
  while not played.is_done() and played.seconds < 1200.0 {
    before = copy played.town.houses
    played.advance(30.0)
    expect played.town.houses.map(one => one.width) == before.map(one => one.width)
    for id, was in before {
      expect was.lot() is none or played.town.houses[id].lot() == was.lot()
      expect was.route is none or played.town.houses[id].route is not none
      expect not was.is_home() or played.town.houses[id] == was
    }

    expect works.room(played.town.land) >= played.town.houses.size
    expect cut_off(played.town) == []
    expect shut_out(played.town) == []
  }

  expect played.is_done()
  expect played.town.houses.all(one => played.town.land.at(one.rest()) == :new_lot)
}

// Whether a house can get to its lot, or to the west road if it has no route, past these houses.
fn can_get_out(place: Town, one: House, past: [House]) -> Bool {
  lanes = flood.lanes_for(one, place.land, one.rest().beside(), past)
  (one.lot() is some(lot) and flood.touches(lanes, lot))
    or (one.route is none
      and lanes.any(at => place.land.at(at) == :road and at.x <= valley.west_road))
}

// The waiting houses, of those that are parked or have routes, that couldn't get out in any order.
// A house on its old lot is in the way until it has been shown to get out itself.
pub fn cut_off(place: Town) -> List<House> {
  var left =
    place.houses.filter(one => one.is_waiting() and (one.has_moved or one.route is not none))
  var standing = copy place.houses
  loop {
    freed = left.filter(one => can_get_out(place, one, standing))
    if freed.is_empty() { return left }
    left.retain(one => not freed.has(one))
    standing.retain(one => one.has_moved or not freed.has(one))
  }
}

// The lanes from which a house of this width could get to the new ground past these houses, once
// the corners on its way were widened.
fn open_to_east(place: Town, width: Int, past: [House]) -> Set<Spot> {
  pinched = flood.pinched_by(past, width)
  flood.fill([valley.crossroads], at => place.land.at(at).is_lane() and not pinched.has(at))
}

// The houses with no routes yet that could get to the new ground, but for those that have moved.
pub fn shut_out(place: Town) -> List<House> {
  (moved, routeless) = (
    place.houses.filter(one => one.has_moved),
    place.houses.filter(one => not one.has_moved and one.route is none),
  )

  var found = List<House>()
  for width in Set.of(routeless.map(one => one.width)) {
    (before, after) = (open_to_east(place, width, []), open_to_east(place, width, moved))
    found.append(
      routeless.filter(
        one => one.width == width
          and flood.touches(before, one.rest())
          and not flood.touches(after, one.rest())
      )
    )
  }

  found
}

pub fn house_at(played: World, at: Spot) -> Int {
  played.town.houses.find_where(one => one.rest() == at) else panic("no house there")
}

pub fn home_at(played: World, id: Int) -> F64? { played.history.stories[id].got_home }

// The beat at which the last of the trailers that are out gets to its lot or bay.
pub fn all_down(place: Town) -> Int {
  ends = place.houses.map(one => if one.place is :trailer(trip) { trip.arrives() } else { 0 })
  max(ends.max() else 0, place.now)
}

// Town 1, as it opens, with these works laid.
pub fn with_works(laid: [Work]) -> World {
  var played = World(1)
  for work in laid { expect played.order(work) }
  played
}

// Lines from the west road to column `east`, with two rows of plots between each and the next.
pub fn rows_to(east: Int) -> List<List<Spot>> {
  List.filled_by(12, k => Spot { x: valley.west_road, y: 2 + 4 * k }.line_to(Spot {
    x: east,
    y: 2 + 4 * k,
  }))
}

// Orders twelve roads across the map. Returns the row of each that was laid, and the room it left.
pub fn order_roads(edit played: World) -> List<(Int, Int)> {
  var laid = List<(Int, Int)>()
  for line in rows_to(96) {
    (before, refusal) = (copy played.town, Work.road(line).preview(played.town).refusal)
    if played.order(:road(line)) {
      laid.push((line[0].y, works.room(played.town.land)))
    } else {
      expect refusal == :too_little_room and played.town == before
    }
  }

  laid
}

// Runs a small town for a while, with no river or surveyor, and returns the houses in the order
// that they got home.
pub fn run(edit place: Town, edit boss: Planner) -> List<Int> {
  var arrivals = List<Int>()
  for _ in 0..200 {
    boss.work(edit place)
    place.tick()
    for id, one in place.houses {
      if one.is_home() and not arrivals.has(id) { arrivals.push(id) }
    }
  }

  arrivals
}
