// Who has to wait for whom.
import ../rules/town { Town }
import ./chart { Chart, Load }

// `behind` has the houses that stand in this one's way, and `after` has those that must pass its
// new lot before it's set down there. `blocks` counts the houses whose way it stands in, and
// `weight` adds up the widths of all that wait for it for either reason.
pub data Turn { behind: List<Int> = [], after: List<Int> = [], blocks: Int = 0, weight: Int = 0 }

pub fn Turn.has_come(self) -> Bool { @behind.is_empty() and @after.is_empty() }

// Each house's turn, by its id.
pub fn turns(place: Town) -> List<Turn> {
  lots = Chart.of(place)
  var found = List.filled(place.houses.size, Turn {})
  for id, one in place.houses {
    way = one.way else continue
    for other in lots.standing.along(way, Load.of(place, id)) {
      found[id].behind.push(other)
      found[other].blocks += 1
      found[other].weight += one.width
    }

    for other in lots.promised.along(way, Load.of(place, id)) {
      found[other].after.push(id)
      found[id].weight += place.houses[other].width
    }
  }

  found
}
