// Sheep graze the new ground until it's built on, and then what's left of the old town.
import shading { Quad, Rgba, Vec2, noise, random, sign, sin, srgb, vec2 }
import ../camera { meters }
import ../rules/spot { Spot }
import ../valley { is_new_ground }
import ../world { World }
import ./paint { Look, Paint, Painted, box, disc, round_box }

const wool = srgb(0xf8f4e8)
const soot = srgb(0x2e2a28)

// Sheep come to an old lot this long after its house has gone.
const shyness_seconds = 45.0

pub data Sheep { pasture: Vec2, quirk: F32 }

pub fn flock(place: World) -> List<Sheep> {
  map = place.town.land
  var plots = map.spots_of(:field).filter(at => at.is_plot() and is_new_ground(at))
  plots.retain(at => not at.beside().any(near => map.at(near) == :road))
  for story in place.history.stories {
    is_quiet = story.left is some(left) and place.seconds - left > shyness_seconds
    if is_quiet and map.at(story.old_lot) == :old_lot { plots.push(story.old_lot) }
  }

  plots.filter(is_lush).map(at => Sheep { pasture: meters(at), quirk: random(at.index() + 99) })
}

fn is_lush(at: Spot) -> Bool {
  noise(meters(at) * 0.02 + 3) + random(at.index()) * 0.3 > 0.8
}

fn Sheep.amble(self, time: F32) -> F32 { time * (0.1 + @quirk * 0.1) + @quirk * 50 }

pub fn Sheep.at(self, time: F32) -> Vec2 {
  @pasture + vec2(sin(@amble(time)), sin(@amble(time) * 0.63)) * 3
}

pub Sheep is Painted {
  fn quad(self) -> Quad { Quad.square(@pasture, 6) }

  fn color_at(self, place: Vec2, look: Look) -> Rgba {
    (amble, from_sheep) = (@amble(look.time), place - @at(look.time))
    at = vec2(from_sheep.x * sign(amble.cos()), from_sheep.y)
    var coat = Paint(look)
    coat.wash(round_box(from_sheep - vec2(0.4, 1.1), 1.3, 0.45, 0.45), soot, 0.3)
    coat.fill(box(vec2(at.x.abs() - 0.6, at.y - 0.8), 0.13, 0.4), soot)
    coat.fill(round_box(at, 1.1, 0.7, 0.7) - noise(at * 3) * 0.2, wool * (0.9 - at.y * 0.2))
    coat.fill(disc(at - vec2(1.3, sin(amble * 7) * 0.35), 0.42), soot)
    coat.color
  }
}
