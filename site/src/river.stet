// The river, which eats into the old town a spot at a time. It never takes a house: sandbags hold
// the ground around each one, and the town refuses to give up a lane that's part of a kept way.
import random { Rng }
import ./rules/land { Ground, Land }
import ./rules/spot { Row, Spot, rows }
import ./rules/town { Town }

// At the middle of the bend, the river gains a spot in this many beats, until it has gone this far.
const beats_per_spot = 50
const longest_reach = 12
const tries_per_beat = 3

// Each list has the first dry column of each row.
pub type River { first_bank: List<Int>, pub readonly bank: List<Int> }

pub fn River.new(map: Land) -> River {
  water = map.spots_of(:water)
  bank = List.filled_by(rows, row => Int(water.count(at => at.y == row)))
  River { first_bank: bank, bank }
}

// Returns the spots that fell in.
pub fn River.gnaw(edit self, edit place: Town, edit rng: Rng) -> List<Spot> {
  claim place.houses == old place.houses and place.now == old place.now
  claim every at: Spot {
    place.land.at(at) == if result.has(at) { Ground.water } else { (old place.land).at(at) }
  }

  var fallen = List<Spot>()
  for _ in 0..tries_per_beat {
    row = rng.below(rows)
    at = Spot { x: @bank[row], y: row }
    if not @is_undercut(row, place.now) { continue }
    if place.houses.any(one => one.spot_at(place.now).spacing(at) <= 1) { continue }
    if place.set_ground(at, :water) {
      @bank[row] += 1
      fallen.push(at)
    }
  }

  fallen
}

// A row never gets more than one spot ahead of its neighbors, so no house is left on an island.
fn River.is_undercut(self, row: Row, beat: Int) -> Bool {
  bend = (F64(row) / F64(rows - 1) * 3.14).sin()
  reach = min(1.0 + F64(beat) / F64(beats_per_spot), F64(longest_reach)) * bend
  F64(@bank[row] + 1 - @first_bank[row]) <= reach
    and @bank[row] <= min(@bank[max(row - 1, 0)], @bank[min(row + 1, rows - 1)])
}

pub fn is_on_brink(map: Land, lot: Spot) -> Bool {
  [-1, 0, 1].any(dy => Spot.at(lot.x - 2, lot.y + dy) is some(near) and map.at(near) == :water)
}
