// Sends houses round by other lanes, so that those they were going to use can be taken up.
import ../rules/house { House }
import ../rules/land { Land }
import ../rules/town { Town, has_sound_ways }
import ./chart { Chart, Load }
import ./choice
import ./haul

// Replaces each kept way that this map has no lanes for. It stops, and returns false, at a house
// for which it finds no other.
pub fn keep_to(map: Land, edit place: Town) -> Bool {
  claim town.only_diverts(old place, place)
  claim if every one in old place.houses { has_sound_ways(one, map) } {
    result and place.houses == old place.houses
  }

  for id in 0..place.houses.size {
    if has_sound_ways(place.houses[id], map) { continue }
    diverted = sent_round(map, place, id) else return false
    if not place.divert(id, diverted) { return false }
  }

  true
}

fn sent_round(map: Land, place: Town, id: Int) -> House? {
  var one = place.houses[id]
  if one.route is not none {
    one.route = try choice.way_without_circles(map, place, id, try one.lot())
  }

  if one.way_in is some(way_in) and not map.leads_in(way_in, one.width) {
    one.way_in = try choice.way_without_circles(map, place, id, try one.lot())
  }

  if one.way_out is some(out) and not map.leads_out(out, one.width) {
    one.way_out = try haul.way_out(map, Chart.of(place), Load.of(place, id), one.rest())
  }

  one
}
