// Where a house is between beats, for drawing it and for pointing at it.
import shading { Vec2, smoothstep, vec2 }
import ./camera { meters }
import ./rules/house { House, Trip, jacking_beats }
import ./world { World }

pub fn center_of(valley: World, one: House) -> Vec2 {
  (x, y) = one.center_at(valley.town.now, valley.part_of_beat())
  vec2(F32(x), F32(y)) / 100
}

// This goes from 0 to 1 as a house is jacked up, and back as it's let down.
pub fn jacked(trip: Trip, beats: F64) -> F32 {
  from_rolling = max(F64(trip.departs) - beats, beats - F64(trip.arrives()))
  smoothstep(F32(jacking_beats), 0.5, F32(from_rolling))
}

// The point that's this many steps along a trip.
pub fn along(trip: Trip, steps: F64) -> Vec2 {
  beat = trip.departs + steps.floor().to_int_clamped(-1, trip.way.size)
  meters(trip.spot_at(beat)).mix(meters(trip.spot_at(beat + 1)), F32(steps - steps.floor()))
}

// Which way the trip runs there. It swings smoothly round a corner.
pub fn heading(trip: Trip, steps: F64) -> Vec2 {
  within = steps.clamp(0.0, F64(trip.way.size - 1))
  (along(trip, within + 0.4) - along(trip, within - 0.4)).normalize_or_zero()
}

pub fn steps_gone(trip: Trip, beats: F64) -> F64 {
  (beats - F64(trip.departs)).clamp(0.0, F64(trip.way.size - 1))
}

pub fn house_at(valley: World, place: Vec2) -> Int? {
  try valley.town.houses.find_where(
    one => (center_of(valley, one) - place).max_abs_component() <= F32(one.width) / 2 + 2
  )
}
