import random { Rng }
import ./places { bend, bent_street, church, east_lot, hall, lot_past_bend, short_street }
import ./playing { finish, home_at, with_works }
import ./rules/sketch { line }
import ./plan/order
import ./plan/planner
import ./world { World }

fn new_lots(played: World) -> Int {
  played.town.land.spots_of(:new_lot).size - World(1).town.land.spots_of(:new_lot).size
}

fn expect_refusal(edit played: World, refusal: Refusal) {
  before = copy played
  expect played.undo() == :refused(refusal)
  expect played.town == before.town and played.history == before.history
}

test "Undo leaves the opening works, and takes back a street with its lots" {
  var played = World(1)
  expect_refusal(edit played, :nothing_left)
  expect played.order(short_street) and new_lots(played) == 8
  expect played.undo() == :undone(short_street) and played.town == World(1).town
  expect line(70, 14, 70, 23).all(at => played.town.land.at(at) == :field)
  expect played.town.land.at(Spot { x: 70, y: 24 }) == :road
}

test "Undo gives a road's room back, and counts only a work that laid something" {
  road = Work.road(line(64, 24, 64, 8))
  var played = with_works([road])
  expect works.room(played.town.land) == 539
  expect not played.order(:bay(Spot { x: 85, y: 15 }))
  expect not played.order(:street(line(60, 24, 68, 24)))
  expect played.choose(hall, Spot { x: 87, y: 15 }) is none
  played.set_flag(church, true)
  expect played.undo() == :undone(road) and works.room(played.town.land) == 555
  expect played.town.houses[hall].lot() == Spot { x: 87, y: 15 }
  expect played.planner.flagged == [church]
  expect_refusal(edit played, :nothing_left)
}

test "Undo takes back a widening first, and then its street" {
  var played = with_works([bent_street, :widening(bend)])
  expect played.undo() == :undone(:widening(bend))
  expect played.town.land.at(bend) == :tight_corner and new_lots(played) == 9
  expect played.town == with_works([bent_street]).town
  expect played.undo() == :undone(bent_street) and played.town == World(1).town
  expect_refusal(edit played, :nothing_left)
}

test "an undone bay takes its track along, or is a free lot again if it was one" {
  (lot, plot, track) = (Spot { x: 87, y: 15 }, Spot { x: 65, y: 19 }, line(64, 19, 64, 23))
  var played = with_works([:bay(lot), :bay(plot)])
  expect works.room(played.town.land) == 553 and track.all(at => played.town.land.at(at) == :street)
  expect played.undo() == :undone(:bay(plot)) and works.room(played.town.land) == 554
  expect (track + [plot]).all(at => played.town.land.at(at) == :field)
  expect played.undo() == :undone(:bay(lot)) and works.room(played.town.land) == 555
  expect played.town.land.at(lot) == :new_lot and played.choose(hall, lot) is none
}

test "undoing a street that crosses another leaves that one whole" {
  across = Work.street(line(66, 18, 74, 18))
  var played = with_works([short_street, across])
  expect new_lots(played) == 12
  expect played.undo() == :undone(across) and played.town == with_works([short_street]).town
  expect played.town.land.at(Spot { x: 70, y: 18 }) == :street and new_lots(played) == 8
}

// The ground outside the river's reach.
fn dry_ground(played: World) -> List<Ground> {
  spot.everywhere.filter(at => at.x > 20).map(at => played.town.land.at(at))
}

test "the surveyor's works stay, and it stands back for 20 seconds after an undo" {
  set_time_limit(3m)
  stranded = Work.street(line(42, 2, 50, 2))
  var played = with_works([stranded])
  played.advance(60.0)
  var untouched = copy played
  before = copy played.town.land
  expect before.spots_of(:wide_corner).size > 0 and new_lots(played) > 8
  expect played.undo() == :undone(stranded)
  gone = spot.everywhere.filter(at => played.town.land.at(at) != before.at(at))
  expect gone.all(at => played.town.land.at(at) == :field and 42 <= at.x <= 50 and at.y <= 3)
  expect gone.size == 9 + 8 and gone.count(at => before.at(at) == :new_lot) == 8

  left = dry_ground(played)
  played.advance(20.0)
  expect dry_ground(played) == left
  left_alone = dry_ground(untouched)
  untouched.advance(20.0)
  expect dry_ground(untouched) != left_alone
  finish(edit played)
}

test "a corner or a bay that the surveyor made of a street is undone with it" {
  var place = World(1).town
  deed = Deed(bent_street, place)
  for work in [bent_street, :widening(bend), :bay(lot_past_bend)] {
    expect work.carry_out(edit place)
  }

  expect deed.take_back(edit place) is none and place == World(1).town
}

test "ground that the river has taken stays river after an undo" {
  set_time_limit(2m)
  lane = line(6, 44, 8, 44)
  var played = World(1)
  laid = Work.road(lane).preview(played.town).changes.keys()
  played.has_surveyor = false
  expect played.order(:road(lane))
  while not laid.any(at => played.town.land.at(at) == :water) and played.seconds < 200.0 {
    played.advance(5.0)
  }

  sunk = laid.filter(at => played.town.land.at(at) == :water)
  expect 0 < sunk.size < laid.size and played.undo() == :undone(:road(lane))
  for at in laid {
    expect played.town.land.at(at) == if sunk.has(at) { Ground.water } else { :field }
  }
}

test "a street can't be undone while one of its lots is saved, given or lived on" {
  set_time_limit(2m)
  var played = with_works([:bay(Spot { x: 47, y: 17 }), short_street])
  expect played.choose(church, east_lot) is none
  expect_refusal(edit played, :lot_taken)
  played.release(church)
  var released = copy played
  expect released.undo() == :undone(short_street)

  played.advance(12.0)
  id = played.town.houses.find_where(one => one.lot() == east_lot) else panic("not given")
  expect_refusal(edit played, :lot_taken)
  while not played.town.houses[id].is_home() { played.advance(10.0) }
  expect_refusal(edit played, :lot_taken)
}

test "a bay can't be undone until the house that was in it has been set down elsewhere" {
  set_time_limit(3m)
  plot = Spot { x: 39, y: 17 }
  var played = with_works([:bay(plot)]), stages = Set<Text>()
  while played.seconds < 600.0 and not stages.has("left") {
    played.advance(2.0)
    for one in played.town.houses {
      has_left = one.place is :trailer(trip) and trip.way[0] == plot
      if not has_left and one.rest() != plot { continue }
      stages.add(if has_left { "left" } else if one.is_waiting() { "parked" } else { "bound" })
      var tried = copy played
      expect_refusal(edit tried, :in_use)
    }
  }

  expect stages.size == 3
  finish(edit played)
  expect played.undo() == :undone(:bay(plot)) and played.is_done()
}

test "a road can't be undone while it's the only way to a lot that's saved or given" {
  // The first street is joined to nothing, and the road then joins it.
  var played = with_works([:street(line(70, 18, 70, 12)), :road(line(70, 24, 70, 19))])
  expect played.choose(each(church, hall), Spot { x: 71, y: 13 }) is none
  expect_refusal(edit played, :no_other_way)
}

test "an undo restarts the surveyor's 20 seconds, and one that's refused doesn't" {
  set_time_limit(2m)
  (laid, seconds_left): (List<Work>, F64) =
    each(([], 5.0), ([short_street], 5.0), ([Work.street(line(42, 2, 50, 2))], 20.0))
  var played = with_works(laid)
  played.advance(15.0)
  expect (played.undo() is :undone(_)) == (seconds_left == 20.0)
  before = dry_ground(played)
  played.advance(seconds_left - 0.5)
  expect dry_ground(played) == before
  played.advance(1.0)
  expect dry_ground(played) != before
}

test "a house whose route or way in runs over a road is sent round, and gets to the same lot" {
  set_time_limit(3m)
  shortcut = Work.road(line(36, 18, 70, 18))
  var played = with_works([short_street, shortcut])
  (id, on_shortcut) = (each(church, hall), Spot { x: 64, y: 18 })
  expect played.choose(id, east_lot) is none
  before = copy played.town.houses
  expect before[id].approach() is some(way) and way.has(on_shortcut)
  expect played.undo() == :undone(shortcut) and played.town.land.at(on_shortcut) == :field
  expect played.town.houses[id].approach() is some(way) and way.has(Spot { x: 64, y: 24 })
  for other, one in played.town.houses { expect other == id or one == before[other] }
  expect played.planner.turns == order.turns(played.town)
  finish(edit played)
  expect played.town.houses[id].rest() == east_lot
}

test "the church gets home to its saved lot after the road of its way in is undone" {
  set_time_limit(3m)
  shortcut = Work.road(line(36, 18, 70, 18))
  var played = with_works([short_street, shortcut])
  expect played.choose(church, east_lot) is none and played.undo() == :undone(shortcut)
  finish(edit played)
  expect home_at(played, church) == 355.2 and played.history.finished == 439.6
}

test "an undo sends no house round unless all can be" {
  // The road is a shortcut to the first street, and the only way to the second.
  var played =
    with_works([short_street, :street(line(64, 18, 64, 12)), :road(line(36, 18, 70, 18))])
  expect played.choose(church, east_lot) is none
  expect played.choose(hall, Spot { x: 65, y: 13 }) is none
  expect_refusal(edit played, :no_other_way)
  expect played.choose(hall, Spot { x: 85, y: 15 }) is none
  way = copy played.town.houses[church].way_in
  expect played.undo() is :undone(:road(_)) and played.town.houses[church].way_in != way
}

test "only a house over 7 m keeps a widening from being undone" {
  var played = with_works([bent_street, :widening(bend)])
  width = each(7, 8)
  id = played.town.houses.find_where(one => one.is_waiting() and one.width == width)
    else panic("no such house")
  expect played.choose(id, lot_past_bend) is none
  before = copy played.town.houses
  expect played.undo()
    == if width == 7 { :undone(:widening(bend)) } else { :refused(:no_other_way) }
  expect played.town.houses == before
}

// A work of any kind, in a part of the map that's small enough for works to run into each other.
fn any_work(place: Town, edit rng: Rng) -> Work? {
  west = [4, 30, 56, 66][rng.below(4)]
  ends = List.filled_by(2, _ => Spot { x: west + 2 * rng.below(8), y: 14 + 2 * rng.below(8) })
  match rng.below(5) {
    0 => :street(ends[0].line_to(ends[1]))
    1 => :road(ends[0].line_to(ends[1]))
    2 => :widening(try rng.choice(place.land.spots_of(:tight_corner)))
    3 => :bay(try rng.choice(place.land.spots_of(:new_lot)))
    else => :bay(Spot { x: ends[0].x + 1, y: ends[0].y + 1 })
  }
}

// Whether a house has this spot for its lot, or stands on it, or would drive over it.
fn is_used(place: Town, at: Spot) -> Bool {
  place.houses.any(
    one => one.rest() == at
      or [one.route, one.way_in, one.way_out].any(kept => kept is some(way) and way.has(at))
      or (one.place is :trailer(trip) and trip.way.has(at))
  )
}

// Presses Undo, and compares that with README.md's rules. `noted` has the player's works, with
// what each spot that they changed had been.
fn undo_and_check(edit played: World, edit noted: List<(Work, Map<Spot, Ground>)>) -> Outcome {
  before = copy played.town
  outcome = played.undo()
  if outcome is :refused(refusal) {
    expect played.town == before and (refusal == :nothing_left) == noted.is_empty()
    if noted.last() is some((_, was)) { expect was.any((at, _) => is_used(before, at)) }
    return outcome
  }

  (work, was) = noted.pop() else panic("no work was left to undo")
  expect outcome == :undone(work)
  for at in spot.everywhere {
    expected = if before.land.at(at) == :water { none } else { was.get(at) }
    expect played.town.land.at(at) == (expected else before.land.at(at))
  }

  expect works.room(played.town.land) >= works.room(before.land)
  expect played.town.houses.map(one => (one.place, one.lot(), one.route is none))
    == before.houses.map(one => (one.place, one.lot(), one.route is none))
  outcome
}

// Builds, chooses lots and undoes at random, for about three minutes. Returns what came of each
// undo.
fn build_and_undo(edit played: World, edit rng: Rng) -> List<Outcome> {
  var noted = List<(Work, Map<Spot, Ground>)>(), outcomes = List<Outcome>()
  for _ in 0..60 {
    for _ in 0..rng.below(4) {
      (work, before) = (any_work(played.town, edit rng) else continue, copy played.town.land)
      _ = played.order(work)
      changed = spot.everywhere.filter(at => played.town.land.at(at) != before.at(at))
      if not changed.is_empty() {
        noted.push((work, Map.of(changed, at => (at, before.at(at)))))
      }
    }

    if rng.choice(planner.waiting_houses(played.town)) is some(id)
        and rng.choice(played.town.land.spots_of(:new_lot)) is some(lot) {
      _ = played.choose(id, lot)
    }

    played.advance([0.0, 0.0, 0.0, 0.5, 0.5, 2.0, 2.0, 24.0][rng.below(8)])
    for _ in 0..rng.below(5) { outcomes.push(undo_and_check(edit played, edit noted)) }
  }

  outcomes
}

test "the surveyor can finish after a player who builds and undoes at random" {
  set_time_limit(5m)
  seed = each(1..=6)
  var played = World(seed), rng = random.new(seed)
  outcomes = build_and_undo(edit played, edit rng)
  expect outcomes.count(outcome => outcome is :undone(_)) >= 10
  finish(edit played)
}
