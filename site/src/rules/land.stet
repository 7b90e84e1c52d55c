// What the ground is at each spot, and which ways it can carry.
import ./spot { Spot, Width, spot_count }

// `room` is the widest house that can roll over this ground, if no other house is near.
pub table Ground | room: Int | is_lot: Bool {
  water          | 0         | false
  field          | 0         | false
  road           | 14        | false
  street         | 14        | false
  tight_corner   | 7         | false
  wide_corner    | 14        | false
  old_lot        | 0         | true
  new_lot        | 0         | true
  parking        | 0         | true
}

pub fn Ground.is_lane(self) -> Bool { @room > 0 }

// A way is a line of spots. Those that the town keeps for a house are in house.stet.
pub type Way = List<Spot> where it.size >= 1

pub fn end_of(way: [Spot]) -> Spot { way[way.size - 1] }

pub type Land { grounds: List<Ground> } where grounds.size == spot_count

pub fn Land.new() -> Land { Land { grounds: List.filled(spot_count, Ground.field) } }

pub fn Land.at(self, at: Spot) -> Ground { @grounds[at.index()] }

pub fn Land.set(edit self, at: Spot, ground: Ground) {
  claim every other: Spot {
    @at(other) == if other == at { ground } else { (old self).at(other) }
  }

  @grounds[at.index()] = ground
}

pub fn Land.spots_of(self, ground: Ground) -> List<Spot> {
  spot.everywhere.filter(at => @at(at) == ground)
}

// Whether a way goes from a lot to a lot, a step at a time, by lanes with room for this width.
pub fn Land.carries(self, way: Way, width: Width) -> Bool {
  claim result
    == (@at(way[0]).is_lot
      and @at(end_of(way)).is_lot
      and every i in 1..way.size { way[i - 1].steps_to(way[i]) == 1 }
      and every i in 1..way.size - 1 { @at(way[i]).room >= width })

  @at(way[0]).is_lot and @at(end_of(way)).is_lot and @has_lanes_for(way, width)
}

// Whether a way goes from a bay to a road in the same way.
pub fn Land.leads_out(self, way: Way, width: Width) -> Bool {
  @at(way[0]) == :parking and @at(end_of(way)) == :road and @has_lanes_for(way, width)
}

// And whether it goes from a road to a new lot.
pub fn Land.leads_in(self, way: Way, width: Width) -> Bool {
  @at(way[0]) == :road and @at(end_of(way)) == :new_lot and @has_lanes_for(way, width)
}

fn Land.has_lanes_for(self, way: Way, width: Width) -> Bool {
  claim result
    == (every i in 1..way.size { way[i - 1].steps_to(way[i]) == 1 }
      and every i in 1..way.size - 1 { @at(way[i]).room >= width })

  for i in 1..way.size {
    if way[i - 1].steps_to(way[i]) != 1 { return false }
    if i < way.size - 1 and @at(way[i]).room < width { return false }
  }

  true
}
