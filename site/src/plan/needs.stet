// The works that would help the flagged houses. The surveyor, the foreman and the rings all go by
// this.
import ../rules/spot { Spot }
import ../rules/town { Town }
import ./planner { Planner }

// A corner needs widening, or a house needs a bay, a new lane out, or a lot that it can reach.
pub type Need = corner(Spot) | bay(Int) | lane(Int) | lot(Int)

// Each need, from the most pressing, with the first flagged house that it holds up.
pub fn of_flagged(place: Town, boss: Planner) -> Map<Need, Int> {
  var found = Map<Need, Int>()
  for id, flagged in boss.with_awaited(boss.flagged) {
    if for_snag(place, boss, id) is some(need) and not found.has(need) { found[need] = flagged }

    // A bay is no help for a house that only has to pass a flagged one's lot.
    var parkable = boss.in_way_of(id)
    if boss.flagged.has(id) { parkable.push(id) }
    for other in parkable {
      if boss.wants_bay(place, other) and not found.has(:bay(other)) {
        found[:bay(other)] = flagged
      }
    }
  }

  found
}

fn for_snag(place: Town, boss: Planner, id: Int) -> Need? {
  if not place.houses[id].is_waiting() { return none }
  match try boss.snag(id) {
    :corner(at) => if place.land.at(at) == :tight_corner { :corner(at) } else { none }
    :no_lot => :lot(id)
    :no_lane => :lane(id)
    :behind(_) => if is_behind_itself(boss, id) { :lane(id) } else { none }
  }
}

// Houses that box each other in need a lane to the back of one.
fn is_behind_itself(boss: Planner, id: Int) -> Bool {
  var ahead = Set<Int>(), last = id
  while boss.snag(last) is some(:behind(other)) and not ahead.has(other) {
    ahead.add(other)
    last = other
  }

  ahead.has(id)
}
