// Which houses are beside each lane, and which are going to be.
import ../rules/house { House }
import ../rules/land { Land }
import ../rules/spot { Spot, Width, both_fit, spot_count }
import ../rules/town { Town }

// A house, as far as fitting it through a gap goes.
pub data Load { id: Int, width: Width }

pub fn Load.of(place: Town, id: Int) -> Load { Load { id, width: place.houses[id].width } }

pub fn Load.first_tight_corner(self, map: Land, way: [Spot]) -> Spot? {
  way.first_where(at => 0 < map.at(at).room < @width)
}

// The house, if any, that holds each lot.
pub type Holders { by_spot: List<Load?> }

fn Holders.of(place: Town, lot_of: fn(House) -> Spot?) -> Holders {
  var by_spot: List<Load?> = List.filled(spot_count, none)
  for id, one in place.houses {
    if lot_of(one) is some(at) { by_spot[at.index()] = Load.of(place, id) }
  }

  Holders { by_spot }
}

fn Holders.has(self, at: Spot) -> Bool { @by_spot[at.index()] is not none }

// The houses that leave too little room for a load at this spot.
pub fn Holders.pinching(self, at: Spot, load: Load) -> List<Int> {
  var found = List<Int>()
  for y in at.y - 1 + at.y % 2..=at.y + 1 by 2 {
    for x in at.x - 1 + at.x % 2..=at.x + 1 by 2 {
      plot = Spot.at(x, y) else continue
      holder = @by_spot[plot.index()] else continue
      if holder.id != load.id and not both_fit(at, load.width, plot, holder.width) {
        found.push(holder.id)
      }
    }
  }

  found
}

// The same for a whole way, in the order that the load would meet them.
pub fn Holders.along(self, way: [Spot], load: Load) -> List<Int> {
  var found = List<Int>()
  for at in way {
    for id in @pinching(at, load) {
      if not found.has(id) { found.push(id) }
    }
  }

  found
}

// `standing` has each house where it stands or is about to be set down, and `promised` has the lots
// of those that have yet to set out for them. `parked_routeless` has the houses that keep a way
// out.
pub data Chart { standing: Holders, promised: Holders, parked_routeless: List<Int> }

pub fn Chart.of(place: Town) -> Chart {
  Chart {
    standing: Holders.of(place, one => one.rest()),
    promised: Holders.of(place, one => if one.lot() == one.rest() { none } else { one.lot() }),
    parked_routeless: List
      .filled_by(place.houses.size, id => id)
      .filter(id => place.houses[id].way_out is not none),
  }
}

pub fn Chart.is_free_lot(self, map: Land, at: Spot) -> Bool {
  map.at(at) == :new_lot and not @standing.has(at) and not @promised.has(at)
}

pub fn Chart.is_free_bay(self, map: Land, at: Spot) -> Bool {
  map.at(at) == :parking and not @standing.has(at)
}

// No house pinches this lane for the load.
pub fn Chart.is_clear_now(self, at: Spot, load: Load) -> Bool {
  @standing.pinching(at, load).is_empty()
}

// Nor will any once it's on its lot.
pub fn Chart.is_clear_for_good(self, at: Spot, load: Load) -> Bool {
  @is_clear_now(at, load) and @promised.pinching(at, load).is_empty()
}

// Whether this lane is pinched by the lot of a house that `arrives_first`, and so would be closed
// by the time that the load came to it.
pub fn Chart.closes_too_soon(self, at: Spot, load: Load, arrives_first: fn(Int) -> Bool) -> Bool {
  @promised.pinching(at, load).any(arrives_first)
}

// The same answer as Town.would_shut_in, which is the proved rule. That goes through every house,
// which is too slow for a search that asks at every plot.
pub fn Chart.would_shut_in(self, place: Town, lot: Spot, load: Load) -> Bool {
  @parked_routeless.any(id => id != load.id and place.houses[id].is_shut_in_by(lot, load.width))
}

// What it costs to plan on waiting for other things, in steps of detour.
const follower_toll = 25
const leaver_toll = 12
const routeless_toll = 2000

// The toll for waiting until the houses at a spot have left. It's none if one was set down there.
pub fn Chart.waiting_toll(self, place: Town, at: Spot, load: Load) -> Int? {
  var toll = 0
  for id in @standing.pinching(at, load) {
    if place.houses[id].has_moved { return none }
    toll += if place.houses[id].route is none { routeless_toll } else { leaver_toll }
  }

  toll
}

// The toll for keeping houses off their lots until this load has gone by.
pub fn Chart.delaying_toll(self, at: Spot, load: Load) -> Int {
  @promised.pinching(at, load).size * follower_toll
}
