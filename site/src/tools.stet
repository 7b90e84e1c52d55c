// Turns what the player points at into a work.
import shading { Vec2 }
import ./camera { meters }
import ./rules/land { Land }
import ./rules/spot { Spot, columns, meters_per_step, rows }
import ./works { Work }

pub table Tool | label: Str | draws_lines: Bool | tip: Str {
  look         | "Look"     | false             | "Drag the map, or tap a house to see its plan"
  street       | "Street"   | true              | "Drag out a street, with lots on both sides"
  road         | "Road"     | true              | "Drag out a road, which has no lots and so stays clear"
  widen        | "Widen"    | false             | "Tap a corner that has red bollards"
  parking      | "Parking"  | false             | "Tap a field or a free lot to add a bay where a house can wait"
}

const block = F32(2 * meters_per_step)

// The work for a drag between two places, or for a tap if they're the same.
pub fn Tool.work(self, map: Land, from: Vec2, to: Vec2) -> Work? {
  match self {
    :look => none
    :street => :street(try line_between(from, to))
    :road => :road(try line_between(from, to))
    :widen => :widening(try tight_corner_near(map, to, block))
    :parking => :bay(try plot_at(to))
  }
}

pub fn tight_corner_near(map: Land, place: Vec2, reach: F32) -> Spot? {
  near = map.spots_of(:tight_corner).filter(at => (meters(at) - place).length() <= reach)
  near.min_by(at => (meters(at) - place).length_squared().to_int_clamped())
}

// The staked lot at this place. The lanes between the lots are no part of them.
pub fn lot_at(map: Land, place: Vec2) -> Spot? {
  plot = try plot_at(place)
  if map.at(plot) == :new_lot and (meters(plot) - place).max_abs_component() <= 6 {
    plot
  } else {
    none
  }
}

pub fn spot_near(place: Vec2) -> Spot {
  steps = place / F32(meters_per_step)
  Spot {
    x: steps.x.round().to_int_clamped(0, columns - 1),
    y: steps.y.round().to_int_clamped(0, rows - 1),
  }
}

fn corner_near(place: Vec2) -> Spot {
  Spot {
    x: 2 * (place.x / block).round().to_int_clamped(0, columns / 2),
    y: 2 * (place.y / block).round().to_int_clamped(0, rows / 2),
  }
}

fn plot_at(place: Vec2) -> Spot? {
  column = (place.x / block).floor().to_int_clamped(-1, columns)
  row = (place.y / block).floor().to_int_clamped(-1, rows)
  Spot.at(2 * column + 1, 2 * row + 1)
}

// A line has at most one bend, and its longer leg comes first.
fn line_between(from: Vec2, to: Vec2) -> List<Spot>? {
  (start, end) = (corner_near(from), corner_near(to))
  if start == end { return none }
  if (end.x - start.x).abs() >= (end.y - start.y).abs() { return start.line_to(end) }
  end.line_to(start).reversed()
}
