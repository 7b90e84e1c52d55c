// Whether a house can get to its lot by any lanes at all, whatever route is kept for it.
import ./house { House }
import ./land { Land, Route, end_of }
import ./spot { both_fit }

// The way goes from where house `id` rests to its lot, by lanes that have room for it, and clear of
// every other house that has left its old lot.
pub spec fn is_open_way(map: Land, houses: [House], id: Int, way: Route) -> Bool {
  0 <= id < houses.size
    and way[0] == houses[id].rest()
    and houses[id].lot() == end_of(way)
    and (every k in 1..way.size { way[k - 1].steps_to(way[k]) == 1 })
    and every k in 1..way.size - 1 {
      map.at(way[k]).room >= houses[id].width and every j, other in houses {
        j == id
          or not other.has_moved
          or both_fit(way[k], houses[id].width, other.rest(), other.width)
      }
    }
}

pub spec fn has_open_way(map: Land, houses: [House], id: Int) -> Bool {
  any way: Route { is_open_way(map, houses, id, way) }
}
