import ./plan/allot
import ./plan/haul
import ./rules/flood
import ./rules/sketch { along_lane, line, town_of }

test "a street has lots on both sides, except beside a road" {
  var place = Town(Land())
  expect Work.road(line(60, 0, 60, 10)).carry_out(edit place)
  expect place.land.spots_of(:new_lot) == []
  expect Work.street(line(60, 4, 66, 4)).carry_out(edit place)
  expect place.land.spots_of(:street) == line(61, 4, 66, 4)
  expect place.land.spots_of(:new_lot).map(at => (at.x, at.y))
    == [(63, 3), (65, 3), (63, 5), (65, 5)]
  expect not Work.street(line(60, 4, 66, 4)).carry_out(edit place)
}

test "no lot is staked in the old town" {
  expect not Work.street(line(10, 4, 36, 4)).preview(Town(Land())).changes.values().has(:new_lot)
  expect Work.street(line(10, 4, 38, 4)).preview(Town(Land())).changes.values().has(:new_lot)
}

test "a street's bend is tight until it's widened" {
  var place = Town(Land())
  bend = Spot { x: 96, y: 0 }
  Work.street(line(90, 0, 96, 6)).carry_out(edit place)
  expect place.land.spots_of(:tight_corner) == [bend]
  expect Work.widening(bend).carry_out(edit place)
  expect place.land.at(bend) == :wide_corner
  expect not Work.widening(Spot { x: 92, y: 0 }).carry_out(edit place)
}

test "a bay is joined to the nearest lane, and can't be in the old town" {
  var place = Town(Land())
  Work.road(line(30, 10, 50, 10)).carry_out(edit place)
  expect not Work.bay(Spot { x: 31, y: 13 }).carry_out(edit place)
  expect Work.bay(Spot { x: 51, y: 13 }).carry_out(edit place)
  expect place.land.spots_of(:parking) == [Spot { x: 51, y: 13 }]
  expect place.land.spots_of(:street) == line(30, 10, 35, 10) + line(50, 11, 50, 13)
}

test "a street along a bay's track stakes lots beside it" {
  var place = Town(Land())
  Work.road(line(30, 10, 50, 10)).carry_out(edit place)
  Work.bay(Spot { x: 51, y: 13 }).carry_out(edit place)
  expect Work.street(line(50, 10, 50, 13)).carry_out(edit place)
  expect place.land.spots_of(:new_lot) == [Spot { x: 49, y: 13 }]
}

// With few columns and rows, the works run into each other, the old town and the river.
type Near = Int where 0 <= it <= 12

type Scribble =
  | street(Near, Near, Near, Near)
  | road(Near, Near, Near, Near)
  | widening(Near, Near)
  | bay(Near, Near)

fn Scribble.work(self) -> Work {
  match self {
    :street(x, y, to_x, to_y) => :street(line(32 + x, y, 32 + to_x, to_y))
    :road(x, y, to_x, to_y) => :road(line(32 + x, y, 32 + to_x, to_y))
    :widening(x, y) => :widening(Spot { x: 32 + x, y })
    :bay(x, y) => :bay(Spot { x: 32 + x, y })
  }
}

test "a work does what its preview shows, and only takes fields, a tight corner or a free lot" (
  scribbles: List<Scribble>,
) {
  var place = Town(Land())
  for at in line(32, 0, 32, 12) { expect place.set_ground(at, :water) }
  expect place.set_ground(Spot { x: 33, y: 1 }, :old_lot) and place.build(Spot { x: 33, y: 1 }, 8)
  for scribble in scribbles {
    var expected = copy place.land
    for at, ground in scribble.work().preview(place).changes {
      expect (place.land.at(at), ground) is (
        :field,
        :street | :road | :tight_corner | :new_lot | :parking,
      )
        | (:tight_corner, :wide_corner)
        | (:new_lot, :parking)

      // The planner looks for houses on plots alone, and for lanes between them.
      expect ground.is_lot == at.is_plot()
      expect valley.is_safe(at) or not ground.is_lot
      expected.set(at, ground)
    }

    scribble.work().carry_out(edit place)
    expect place.land == expected
  }
}

test "a scrap of road doesn't hide that a house has no lane out of the old town" {
  var place = town_of(["", " 5", " -+"])
  expect allot.find_lot(place, 0) == :snag(:no_lane)
  expect Work.road(line(2, 2, 6, 2)).carry_out(edit place)
  expect allot.find_lot(place, 0) == :snag(:no_lane)
  expect haul.park(edit place, 0) == :boxed_in
  expect Work.road(line(6, 2, valley.west_road, 2)).carry_out(edit place)
  expect allot.find_lot(place, 0) == :snag(:no_lot)
  expect haul.park(edit place, 0) == :no_bay
}

// A town whose only lane is a road from the middle of the new ground to (44, 12).
fn with_one_road() -> Town {
  var place = Town(Land())
  Work.road(line(valley.east_road, valley.middle_row, 44, 12)).carry_out(edit place)
  place
}

test "a work that only joins a stranded street is stranded too" {
  var place = with_one_road()
  Work.street(line(70, 4, 76, 4)).carry_out(edit place)
  expect each(Work.street(line(76, 4, 76, 10)), Work.bay(Spot { x: 79, y: 3 })).is_stranded(place)
}

test "a street that carries on from the end of a bay's track isn't stranded" {
  var place = with_one_road()
  Work.bay(Spot { x: 45, y: 9 }).carry_out(edit place)
  expect place.land.at(Spot { x: 44, y: 9 }) == :street
  expect not Work.street(line(44, 8, 44, 2)).is_stranded(place)
}

// Scribbles that run along the lanes, as the player's do.
fn Scribble.snapped(self) -> Work {
  match self {
    :street(x, y, to_x, to_y) => Scribble.street(even(x), even(y), even(to_x), even(to_y)).work()
    :road(x, y, to_x, to_y) => Scribble.road(even(x), even(y), even(to_x), even(to_y)).work()
    else => @work()
  }
}

fn even(near: Near) -> Near { near / 2 * 2 }

test "a work is called stranded just when no house could drive to it afterward" (
  scribbles: List<Scribble>,
) {
  var place = with_one_road()
  for work in scribbles.map(scribble => scribble.snapped()) {
    (is_warned, built) = (work.is_stranded(place), work.preview(place).changes.keys())
    if not work.carry_out(edit place) { continue }
    lanes = flood.fill([Spot { x: 44, y: 12 }], at => place.land.at(at).is_lane())
    expect is_warned == not built.any(at => flood.touches(lanes, at))
  }
}

test "the room is how many lots there would be with a street along every row" (
  scribbles: List<Scribble>,
) {
  var place = with_one_road()
  for scribble in scribbles { scribble.snapped().carry_out(edit place) }
  counted = room(place.land)
  for row in 0..spot.rows by 2 { Work.street(line(0, row, 96, row)).carry_out(edit place) }
  expect place.land.spots_of(:new_lot).size == counted
}

// A town of one house, with room for only the first `count` plots, from the northwest.
fn with_room_for(count: Int) -> Town {
  var place = town_of(["", " 5"])
  for at in spot.everywhere.filter(at => suits_a_lot(place.land, at))[count..] {
    expect place.set_ground(at, :water)
  }

  place
}

test "a road may leave room for just 50 lots more than there are houses" {
  (count, is_laid) = each((54, true), (53, false))
  var place = with_room_for(count)
  (road, before) = (Work.road(line(42, 0, 44, 0)), copy place)
  expect road.preview(place).refusal == if is_laid { none } else { Refusal.too_little_room }

  // Only a road that's going to be laid gets the warning that it joins nothing.
  expect road.is_stranded(place) == is_laid
  expect road.carry_out(edit place) == is_laid
  expect if is_laid { room(place.land) == 51 } else { place == before }
}

test "a bay may go on a free lot, but not on one that's given or lived on" {
  var place = town_of(["", " 5 o o", " -+-+-"])
  (given, free) = (Spot { x: 3, y: 1 }, Spot { x: 5, y: 1 })
  expect place.keep_route(0, along_lane((1, 1), (3, 1)))
  stage = each("given", "on its way", "home")
  if stage != "given" { expect haul.send_home(edit place, 0) }
  if stage == "home" {
    while not place.houses[0].is_home() { place.tick() }
  }

  before = copy place
  expect Work.bay(given).preview(place).refusal == :lot_taken
  expect not Work.bay(given).carry_out(edit place) and place == before
  expect Work.bay(free).carry_out(edit place) and place.land.at(free) == :parking
  expect room(place.land) == room(before.land) - 1 and place.houses == before.houses
}

test "a bay doesn't take the last lot that the town has room for" {
  var place = with_room_for(2)
  expect Work.street(line(36, 2, 40, 2)).carry_out(edit place)
  expect Work.bay(Spot { x: 37, y: 1 }).carry_out(edit place)
  expect Work.bay(Spot { x: 39, y: 1 }).preview(place).refusal == :too_little_room
}
