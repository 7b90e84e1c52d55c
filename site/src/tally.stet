// How the move is going.
import ./river
import ./rules/town { Town }

pub data Tally { waiting: Int, rolling: Int, parked: Int, home: Int, on_brink: Int }

pub fn Tally.of(place: Town) -> Tally {
  claim result.total() == place.houses.size

  Tally {
    waiting: place.houses.count(one => not one.has_moved),
    rolling: place.houses.count(one => one.trailer() is not none),
    parked: place.houses.count(one => one.has_moved and one.is_waiting()),
    home: place.houses.count(one => one.is_home()),
    on_brink: place.houses.count(one => river.is_on_brink(place.land, one.rest())),
  }
}

pub fn Tally.total(self) -> Int { @waiting + @rolling + @parked + @home }
