// Makes a valley from a seed. From west to east it has the river, the old town, the fields with
// three roads across them, and the new ground.
import random { Rng }
import ./plan/search
import ./rules/land { Land }
import ./rules/spot { Spot, Width }
import ./rules/town { Town }

// A road runs from north to south on each side of the fields.
pub const west_road = 36
pub const east_road = 58
pub const middle_row = 24

const west_road_north = Spot { x: west_road, y: 6 }
const west_road_south = Spot { x: west_road, y: 42 }
pub const town_gate = Spot { x: west_road, y: middle_row }

// All of the valley's own roads lead here.
pub const crossroads = Spot { x: east_road, y: middle_row }

pub table Kind | width: Width | share: F64 | title: Str {
  cottage      | 5            | 22.0       | "cottage"
  bungalow     | 6            | 26.0       | "bungalow"
  townhouse    | 7            | 27.0       | "townhouse"
  villa        | 8            | 17.0       | "villa"
  manor        | 9            | 8.0        | "manor"
  hall         | 10           | 0.0        | "hall"
}

// The widest buildings aren't left to chance. They're the first houses of every town.
pub const landmarks: List<Text> = ["The church", "The town hall", "The school"]
const landmark_sites = [Spot { x: 21, y: 23 }, Spot { x: 25, y: 9 }, Spot { x: 29, y: 39 }]

// The river will never get as far as the fields.
pub fn is_safe(at: Spot) -> Bool { at.x > west_road }

// The player may lay more road in that column, but it needn't be joined to this.
pub fn is_on_west_road(at: Spot) -> Bool {
  at.x == west_road and west_road_north.y <= at.y <= west_road_south.y
}

pub fn is_new_ground(at: Spot) -> Bool { at.x > east_road }

pub fn found_town(edit rng: Rng) -> Town {
  var ground = Land()
  flood(edit ground, edit rng)
  lay_roads(edit ground, edit rng)
  plots = old_plots(ground, edit rng)
  lay_old_lanes(edit ground, Set.of(plots), edit rng)

  var founded = Town(ground)
  for (at, width) in old_houses(founded.land, plots, edit rng) {
    if not founded.set_ground(at, :old_lot) or not founded.build(at, width) {
      panic("an old house didn't fit its plot")
    }
  }

  founded
}

// Where each house stands and how wide it is, with the landmarks first. Widths are chosen from the
// back of the town forward, so that each house can get past all that were chosen before it. Then
// the town can always be emptied in the opposite order, once its corners are widened.
fn old_houses(ground: Land, plots: [Spot], edit rng: Rng) -> List<(Spot, Width)> {
  paths = search.explore(town_gate, at => {
    if ground.at(at) == :road { return 0 }
    if ground.at(at).is_lane() or plots.has(at) { 5 } else { none }
  })

  served = paths.reached.filter(at => at.is_plot())
  sites = landmark_sites.filter_map(site => served.min_by(at => at.steps_to(site)))
  var widths = Map.of(sites, at => (at, Kind.hall.width)), chosen = Set<Spot>()
  for at in served.reversed() {
    way = paths.way_to(at) else continue
    passed = way.flat_map(step => step.around()).filter(near => chosen.has(near))
    room = 2 * spot.meters_per_step - (passed.filter_map(near => widths.get(near)).max() else 5)
    if sites.has(at) {
      // A landmark gets a green in place of the houses that would box it in.
      widths.retain((near, _) => sites.has(near) or not passed.has(near))
    } else if Width.of(min(any_width(edit rng), room)) is some(width) {
      widths[at] = width
    }

    chosen.add(at)
  }

  widths.map((at, width) => (at, width))
}

fn any_width(edit rng: Rng) -> Width {
  Kind.all[rng.weighted(Kind.all.map(kind => kind.share)) else panic("no shares")].width
}

fn has_frontage(ground: Land, plot: Spot) -> Bool {
  plot.beside().any(near => ground.at(near).is_lane())
}

// The town stands on the outside of a bend, where a river cuts hardest.
fn flood(edit ground: Land, edit rng: Rng) {
  phase = rng.float() * 6.0
  for at in spot.everywhere {
    y = F64(at.y)
    if F64(at.x) < 4.5 + (y / 15.3).sin() * 3.0 + (y * 0.25 + phase).sin() {
      ground.set(at, :water)
    }
  }
}

fn lay_roads(edit ground: Land, edit rng: Rng) {
  lay_road(edit ground, west_road_north, west_road_south)
  lay_road(edit ground, Spot { x: east_road, y: 4 }, Spot { x: east_road, y: 44 })
  lay_road(edit ground, Spot { x: east_road, y: middle_row }, Spot { x: 92, y: middle_row })
  for row in [10, middle_row, 38] {
    start = Spot { x: west_road, y: row + if rng.chance(0.5) { 4 } else { -4 } }
    jog = Spot { x: west_road + 6 + 2 * rng.below(6), y: row }
    lay_road(edit ground, start, jog)
    lay_road(edit ground, jog, Spot { x: east_road, y: row })
  }
}

fn lay_road(edit ground: Land, from: Spot, to: Spot) {
  for at in from.line_to(to) { ground.set(at, :road) }
}

// The town has a ragged, rounded edge, and a few gardens in it.
fn old_plots(ground: Land, edit rng: Rng) -> List<Spot> {
  var plots = List<Spot>()
  for at in ground.spots_of(:field) {
    if not at.is_plot() or at.x > west_road - 3 or is_wet(ground, at) { continue }
    outwardness = (F64(at.x - 19) / 16.5).powi(4) + (F64(at.y - middle_row) / 22.5).powi(4)
    if outwardness < 0.8 + rng.float() * 0.5 and rng.chance(0.95) { plots.push(at) }
  }

  plots
}

fn is_wet(ground: Land, at: Spot) -> Bool { at.around().any(near => ground.at(near) == :water) }

// Old lanes were never planned. A few run in from the road, and each of the rest branches off
// another, to reach plots that have no lane yet. The last few are shortcuts, which needn't reach
// any.
fn lay_old_lanes(edit ground: Land, plots: Set<Spot>, edit rng: Rng) {
  var corners = List<Spot>()
  for row in 8..=40 by 8 {
    line = Spot { x: west_road, y: row }.line_to(Spot { x: 28 - 2 * rng.below(6), y: row })
    lay_old_lane(edit ground, edit corners, line, edit rng)
  }

  for (plots_per_step, attempts) in [(0.6, 200), (0.35, 1000), (0.1, 1000), (0.0, 40)] {
    for _ in 0..attempts {
      line = any_line(corners[rng.below(corners.size)], edit rng) else continue
      is_in_town = line.all(at => at.around().any(near => plots.has(near)))
      if is_in_town and F64(newly_served(ground, plots, line)) >= plots_per_step * F64(line.size) {
        lay_old_lane(edit ground, edit corners, line, edit rng)
      }
    }
  }
}

fn any_line(from: Spot, edit rng: Rng) -> List<Spot>? {
  ((dx, dy), steps) = (spot.directions[rng.below(4)], 2 + 2 * rng.below(4))
  from.line_to(try Spot.at(from.x + steps * dx, from.y + steps * dy))
}

fn newly_served(ground: Land, plots: Set<Spot>, line: [Spot]) -> Int {
  line.sum(at => at.beside().count(near => plots.has(near) and not has_frontage(ground, near)))
}

fn lay_old_lane(edit ground: Land, edit corners: List<Spot>, line: [Spot], edit rng: Rng) {
  for at in line {
    if ground.at(at) != :field { continue }
    ground.set(at, if at.is_corner() and rng.chance(0.14) { :tight_corner } else { :street })
    if at.is_corner() { corners.push(at) }
  }
}
