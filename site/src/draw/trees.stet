// The woods around the map, and the trees on plots that nobody has a use for.
import shading { Quad, Rgba, Vec2, noise, random, sin, smoothstep, srgb, vec2 }
import ../camera { meters }
import ../rules/land { Land }
import ../rules/spot { Spot }
import ../valley
import ./paint { Look, Paint, Painted, box, disc, round_box }
import ./shadows { Shadow }

const leaves = [srgb(0x3f7d4a), srgb(0x59933f), srgb(0x2f6b4f), srgb(0x4b8745), srgb(0xa8a63e)]
const bark = srgb(0x5a4330)
const map_middle = meters(Spot { x: spot.columns / 2, y: spot.rows / 2 })

pub data Tree { at: Vec2, radius: F32, quirk: F32 }

pub Tree is Painted {
  fn quad(self) -> Quad { Quad.square(@crown(), @radius * 1.35) }

  fn color_at(self, place: Vec2, look: Look) -> Rgba {
    at = place - @crown() - vec2(sin(look.time * 1.3 + @at.x * 0.05) * 0.15, 0)
    clumps = noise(at * (2.6 / @radius) + @quirk * 70)
    light = 0.7 + clumps * 0.5 - (at.x * 0.3 + at.y * 0.5) / @radius
    var coat = Paint(look)
    coat.fill(box(place - @at + vec2(0, 1), @radius * 0.12, 1), bark)
    coat.fill(
      disc(at, @radius * (0.82 + clumps * 0.3)),
      leaves[(@quirk * 4.4).to_int_clamped(0, 4)] * max(light, 0.3),
    )
    coat.color
  }
}

pub fn on_map(map: Land) -> List<Tree> {
  var found = List<Tree>()
  for at in map.spots_of(:field) {
    if at.is_plot() and random(at.index()) < likelihood(map, at) {
      quirk = random(at.index() + 7000)
      found.push(Tree { at: meters(at) + vec2(quirk - 0.5, 2), radius: 2 + quirk * 0.7, quirk })
    }
  }

  found
}

// Trees line the roads and fill the old town's gardens, but the farmers allow none in their crops.
fn likelihood(map: Land, plot: Spot) -> F32 {
  if valley.west_road < plot.x < valley.east_road { return 0 }
  if plot.beside().any(near => map.at(near) == :road) { return 0.85 }
  if valley.is_new_ground(plot) { 0.07 } else { 0.6 }
}

pub fn woods() -> List<Tree> {
  var found = List<Tree>()
  for k in 0..9000 {
    at = vec2(random(3 * k) * 1000 - 190, random(3 * k + 1) * 700 - 180)
    from_map = round_box(at - map_middle, map_middle.x, map_middle.y, 10)
    is_cleared = -85 < at.x < 50 or 250 < at.x < 408
    if not is_cleared and noise(at * 0.025) * smoothstep(2, 22, from_map) > 0.3 {
      quirk = random(3 * k + 2)
      found.push(Tree { at, radius: 3.2 + random(k + 50_000) * 2.8, quirk })
    }
  }

  found.sorted_by(tree => tree.at.y.to_int_clamped())
}

fn Tree.crown(self) -> Vec2 { @at - vec2(0, @radius * 1.25) }

pub fn Tree.shadow(self, look: Look) -> Shadow {
  half = @radius * 0.75
  Shadow { at: @at - vec2(0, half * 0.6), half, rounding: half, cast: look.sun * @radius }
}
