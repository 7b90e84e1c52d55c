// The works that the player can order: streets, roads, wider corners and parking bays.
import ./plan/search
import ./rules/land { Ground, Land }
import ./rules/spot { Spot }
import ./rules/town { Town }
import ./valley

pub type Work = street(List<Spot>) | road(List<Spot>) | widening(Spot) | bay(Spot)

// A road has to leave room for this many lots more than there are houses.
const spare_lots = 50

pub table Refusal | message: Str {
  no_ground       | "A bay needs open ground, east of the old town."
  lot_taken       | "That lot is taken."
  too_little_room | "That would leave too little ground for lots."
}

// The ground that a work would change, and what it would become, or else why it's refused.
pub type Preview {
  pub readonly changes: Map<Spot, Ground> = Map(),
  pub readonly refusal: Refusal? = none,
}
  claim @refusal is none or @changes.size == 0

pub fn Work.preview(self, place: Town) -> Preview {
  // While there's room to spare, streets can't use up the ground for bays.
  claim if self is :bay(plot)
      and place.land.at(plot) == :new_lot
      and every one in place.houses { one.lot() != plot }
      and room(place.land) > place.houses.size {
    result.changes.get(plot) == :parking
  }

  claim (result.refusal == :lot_taken)
    == (self is :bay(plot) and any one in place.houses { one.lot() == plot })
  claim if result.refusal is none { result.changes == @layout(place.land) }
  claim if result.refusal == :no_ground { self is :bay(_) }

  // Only a road or a bay is refused for room, and only if it would take some that's needed.
  spec room_left = room(changed(place.land, @layout(place.land)))
  claim if result.refusal is none | some(:too_little_room) {
    (result.refusal == :too_little_room)
      == (room_left < room(place.land)
        and room_left < place.houses.size + if self is :road(_) { 50 } else { 0 })
  }

  claim if self is :street(_) | :widening(_) { result.refusal is none }

  if self is :bay(plot) and place.is_taken(plot) { return Preview { refusal: :lot_taken } }
  changes = @layout(place.land)
  if self is :bay(_) and changes.is_empty() { return Preview { refusal: :no_ground } }
  needed = match self {
    :road(_) => place.houses.size + spare_lots
    :bay(_) => place.houses.size
    :street(_) | :widening(_) => {
      proof staking_takes_no_room(place.land, changes)
      return Preview { changes }
    }
  }

  if self is :bay(plot) and place.land.at(plot) == :new_lot {
    proof a_bay_takes_one_lot(place.land, changed(place.land, changes), plot)
  }

  left = room(changed(place.land, changes))
  if left < needed and left < room(place.land) { return Preview { refusal: :too_little_room } }
  Preview { changes }
}

fn changed(map: Land, changes: Map<Spot, Ground>) -> Land {
  claim every at: Spot { result.at(at) == (changes.get(at) else map.at(at)) }

  var after = copy map
  for at, ground in changes {
    invariant every other: Spot {
      after.at(other)
        == if _rest.has(other) { map.at(other) } else { changes.get(other) else map.at(other) }
    }

    after.set(at, ground)
  }

  after
}

// What a work would change if it weren't refused.
fn Work.layout(self, map: Land) -> Map<Spot, Ground> {
  claim every at, ground in result {
    map.at(at) == if ground == :wide_corner { Ground.tight_corner } else { :field }
      or (map.at(at) == :new_lot and ground == :parking and self == :bay(at))
  }

  // No new lot is in the old town, or so near a road that a house on it could close that.
  claim every at, ground in result {
    if ground == :new_lot {
      at.x > valley.west_road and every road: Spot {
        if map.at(road) == :road { spot.both_fit(road, 10, at, 10) }
      }
    }
  }

  // The planner takes a house that can reach a road to be out of the old town and the river's
  // reach.
  claim every at, ground in result {
    if ground == :road { at.x >= valley.west_road }
  }

  claim if self is :street(_) | :widening(_) { only_stakes(map, result) }

  match self {
    :street(line) => street_changes(map, line)
    :road(line) => road_changes(map, line)
    :widening(at) if map.at(at) == :tight_corner =>
      Map.of([at], corner => (corner, Ground.wide_corner))
    :widening(_) => Map()
    // A lot is beside its street already, so it needs no track.
    :bay(at) if map.at(at) == :new_lot => Map.of([at], lot => (lot, Ground.parking))
    :bay(at) => bay_changes(map, at) else Map()
  }
}

// Returns false if it was refused, or there was nothing to do.
pub fn Work.carry_out(self, edit place: Town) -> ignorable Bool {
  // A work does just what its preview showed.
  claim every at: Spot {
    place.land.at(at) == (@preview(old place).changes.get(at) else (old place.land).at(at))
  }

  claim place.houses == old place.houses
  claim if @preview(old place).refusal is not none { identical(place, old place) and not result }

  // No work takes the ground that the houses need, and a road leaves some to spare.
  claim room(place.land) >= min(room(old place.land), place.houses.size)
  claim if self is :road(_) {
    room(place.land) >= min(room(old place.land), place.houses.size + 50)
  }

  changes = @preview(place).changes
  spec before = place
  for at, ground in changes {
    invariant place.houses == before.houses and every other: Spot {
      place.land.at(other)
        == if _rest.has(other) {
          before.land.at(other)
        } else {
          changes.get(other) else before.land.at(other)
        }
    }

    _ = place.set_ground(at, ground)
  }

  proof same_ground_same_room(place.land, changed(before.land, changes))
  if changes.size == 0 {
    proof same_ground_same_room(before.land, place.land)
  }

  changes.size > 0
}

// Whether the work would build something, and no lanes would join any of it to the valley's roads.
pub fn Work.is_stranded(self, place: Town) -> Bool {
  (map, built) = (place.land, @preview(place).changes)
  paths = search.explore(valley.crossroads, at => if map.at(at).is_lane() or built.has(at) {
    0
  } else {
    none
  })

  built.size > 0 and not built.any((at, _) => paths.reaches(at))
}

fn paveable(map: Land, line: [Spot]) -> List<Spot> {
  line.filter(at => map.at(at) == :field and not at.is_plot())
}

fn paving(map: Land, line: [Spot]) -> Map<Spot, Ground> {
  Map.of(paveable(map, line), at => (at, Ground.street))
}

// In the old town, a road is one more lane.
fn road_changes(map: Land, line: [Spot]) -> Map<Spot, Ground> {
  Map.of(
    paveable(map, line),
    at => (at, if at.x < valley.west_road { Ground.street } else { :road }),
  )
}

// A street has lots on both sides, and a tight corner wherever it bends.
fn street_changes(map: Land, line: [Spot]) -> Map<Spot, Ground> {
  claim every at, ground in result {
    map.at(at) == :field
      and (ground is :street | :tight_corner or (ground == :new_lot and suits_a_lot(map, at)))
      and (ground == :new_lot) == at.is_plot()
  }

  var changes = paving(map, line)
  for i, at in line {
    is_bend = 0 < i < line.size - 1 and line[i - 1].spacing(line[i + 1]) == 1
    if is_bend and changes.get(at) == :street { changes[at] = :tight_corner }

    for plot in at.beside() {
      if suits_a_lot(map, plot) { changes[plot] = :new_lot }
    }
  }

  changes
}

// No lot is staked beside a road, which leaves room for the widest house.
pub fn suits_a_lot(map: Land, at: Spot) -> Bool {
  at.is_plot() and map.at(at) == :field and valley.is_safe(at) and not is_by_road(map, at)
}

fn is_by_road(map: Land, at: Spot) -> Bool { at.around().any(near => map.at(near) == :road) }

// The staked lots, and the plots on which a street could still stake one.
pub fn room(map: Land) -> Int { spot.everywhere.count(at => is_room(map, at)) }

fn is_room(map: Land, at: Spot) -> Bool { map.at(at) == :new_lot or suits_a_lot(map, at) }

// A bay comes with a track to the nearest lane. It has to be on safe ground, outside the old town.
fn bay_changes(map: Land, plot: Spot) -> Map<Spot, Ground>? {
  if not plot.is_plot() or map.at(plot) != :field or not valley.is_safe(plot) { return none }
  paths = search.explore(plot, at => if map.at(at) == :water { none } else { 0 })
  track = try paths.way_to(try paths.reached.first_where(at => map.at(at).is_lane()))
  var changes = paving(map, track)
  changes[plot] = :parking
  changes
}

proof fn same_ground_same_room(a: Land, b: Land) {
  require every at: Spot { a.at(at) == b.at(at) }
  claim room(a) == room(b)

  prove every at: Spot { is_room(a, at) == is_room(b, at) } by { same_roads(a, b, at) }

  count_same(spot.everywhere, at => is_room(a, at), at => is_room(b, at))
}

// These changes leave the roads alone, and stake every plot that they touch which suits a lot.
spec fn only_stakes(map: Land, changes: Map<Spot, Ground>) -> Bool {
  every at, ground in changes {
    map.at(at) is :field | :tight_corner
      and ground is not :road | :field
      and (ground == :new_lot) == suits_a_lot(map, at)
  }
}

proof fn staking_takes_no_room(map: Land, changes: Map<Spot, Ground>) {
  require only_stakes(map, changes)
  claim room(changed(map, changes)) == room(map)

  spec after = changed(map, changes)
  prove every at: Spot { is_room(map, at) == is_room(after, at) } by { same_roads(map, after, at) }
  count_same(spot.everywhere, at => is_room(map, at), at => is_room(after, at))
}

proof fn a_bay_takes_one_lot(before: Land, after: Land, lot: Spot) {
  require before.at(lot) == :new_lot and after.at(lot) == :parking
  require every at: Spot { at == lot or before.at(at) == after.at(at) }
  claim room(after) == room(before) - 1

  prove every at: Spot { at == lot or is_room(before, at) == is_room(after, at) } by {
    same_roads(before, after, at)
  }

  count_differs_at(
    spot.everywhere,
    lot.index(),
    at => is_room(before, at),
    at => is_room(after, at),
  )
}

proof fn same_roads(a: Land, b: Land, at: Spot) {
  require every near: Spot { (a.at(near) == :road) == (b.at(near) == :road) }
  claim is_by_road(a, at) == is_by_road(b, at)
}

pub proof fn still_suits_a_lot(before: Land, after: Land, at: Spot) {
  require every near: Spot { after.at(near) != :road or before.at(near) == :road }
  claim if suits_a_lot(before, at) and after.at(at) == :field { suits_a_lot(after, at) }
}

// No road is added, no field is taken, and any lot that goes could be staked again.
pub proof fn keeps_room(before: Land, after: Land) {
  require every at: Spot { after.at(at) != :road or before.at(at) == :road }
  require every at: Spot { before.at(at) != :field or after.at(at) == :field }
  require every at: Spot {
    before.at(at) != :new_lot or after.at(at) == :new_lot or suits_a_lot(after, at)
  }

  claim room(after) >= room(before)

  prove every at: Spot { is_room(after, at) or not is_room(before, at) } by {
    still_suits_a_lot(before, after, at)
  }

  count_no_fewer(spot.everywhere, at => is_room(before, at), at => is_room(after, at))
}

proof fn count_no_fewer(spots: [Spot], was: fn(Spot) -> Bool, now: fn(Spot) -> Bool) {
  require every at in spots { now(at) or not was(at) }
  claim spots.count(now) >= spots.count(was)

  if spots.size > 0 { count_no_fewer(spots[..spots.size - 1], was, now) }
}
