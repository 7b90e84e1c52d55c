// Who has to wait for whom.
import ../rules/access { Move }
import ../rules/house { House }
import ../rules/queue { Wait }
import ../rules/spot { Spot }
import ../rules/town { Town }
import ./chart { Chart, Load }

// `behind` has the houses that stand in this one's way, and `after` has those that must pass its
// new lot before it's set down there. `blocks` counts the houses whose way it stands in, and
// `weight` adds up the widths of all that wait for it for either reason.
pub data Turn { behind: List<Int> = [], after: List<Int> = [], blocks: Int = 0, weight: Int = 0 }

pub fn Turn.has_come(self) -> Bool { @behind.is_empty() and @after.is_empty() }

// Each house's turn, by its id.
pub fn turns(place: Town) -> List<Turn> {
  chart = Chart.of(place)
  var found = List.filled(place.houses.size, Turn {})
  for id, one in place.houses {
    way = one.approach() else continue
    if one.route is not none {
      for other in chart.standing.along(way, Load.of(place, id)) {
        found[id].behind.push(other)
        found[other].blocks += 1
        found[other].weight += one.width
      }
    }

    for other in followers(place, chart, id, way) {
      found[other].after.push(id)
      found[id].weight += place.houses[other].width
    }
  }

  found
}

// The houses that can't go home until this one has passed. Their lots pinch the way that's kept for
// it, or all of its open ways.
pub fn followers(place: Town, chart: Chart, id: Int, kept: [Spot]) -> List<Int> {
  load = Load.of(place, id)
  var found = chart.promised.along(kept, load)
  if place.houses[id].way_in is none { return found }

  // A lot that closes every open way has to pinch this one.
  open = access.open_way(place.land, place.houses, id) else return found
  for other in chart.promised.along(open, load) {
    if not found.has(other)
        and place.houses[other].lot() is some(to)
        and Move { id: other, to }.would_close_last_way(place.land, place.houses, id) {
      found.push(other)
    }
  }

  found
}

// The houses that would have to arrive before house `id` could be set down on this lot. Its way
// there can't be pinched by their lots, or they'd wait for each other in a circle.
pub fn arriving_before(place: Town, id: Int, lot: Spot) -> Set<Int> {
  bound = House { ..place.houses[id], route: none, way_in: [lot] }
  linked(place, id, bound, (later, earlier) => Wait.to_arrive.holds(later, earlier))
}

// The houses that can't leave until house `id` has. Its route can't run past them, for the same
// reason.
pub fn leaving_after(place: Town, id: Int) -> Set<Int> {
  linked(place, id, place.houses[id], (earlier, later) => Wait.to_leave.holds(later, earlier))
}

// The houses that are linked to house `id`, as it would be, directly or through others.
fn linked(place: Town, id: Int, proposed: House, are_linked: fn(House, House) -> Bool) -> Set<Int> {
  var found = Set<Int>(), edge: List<Int> = [id]
  while edge.pop() is some(next) {
    known = if next == id { proposed } else { place.houses[next] }
    for other, one in place.houses {
      if other != id and not found.has(other) and are_linked(known, one) {
        found.add(other)
        edge.push(other)
      }
    }
  }

  found
}
