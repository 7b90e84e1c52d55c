// Houses, seen from above and a little to the south, so that each shows its roof and its front.
// Both are drawn over the house's own square, so a house looks as wide as the rules say it is.
import shading { Quad, Rgb, Rgba, Vec2, fract, noise, random, smoothstep, srgb, vec2 }
import ./paint { Look, Paint, Painted, box, disc, repeat, speckle, stroke }
import ./shadows { Shadow }

// A roof's color tells its width, from 5 m to 10 m. The legend in style.css has the same ones.
const roofs = [
  srgb(0xe8bd5e), srgb(0xe2843f), srgb(0xc2473a), srgb(0x54789f), srgb(0x84508c), srgb(0x2fa79b),
]

const plasters = [srgb(0xfaf1dc), srgb(0xf6dfb4), srgb(0xf3d3c4), srgb(0xe2e8e0), srgb(0xfffaf0)]
const doors = [srgb(0x35605a), srgb(0x8c3a2e), srgb(0x3b4f7c), srgb(0x5e4430)]
const glass = srgb(0x41566b)
const lit_window = shading.rgb(4, 2.6, 0.5)
const brick = srgb(0x9a5a44)

pub type Shape = side_gable | front_gable | hipped | church | clock_hall

// `at` is the middle of the house on the ground, and `lift` is how far it's jacked up. `quirk` is a
// random number from 0 to 1, which picks its details.
pub data Figure { at: Vec2, half: F32, lift: F32, shape: Shape, roof: Rgb, quirk: F32 }

pub Figure is Painted {
  fn quad(self) -> Quad {
    headroom: F32 = if @shape is :church | :clock_hall { 9 } else { 3 }
    Quad.rectangle(@at - vec2(0, @lift + headroom / 2), vec2(1, 1 + headroom) + @half * 2, 0)
  }

  fn color_at(self, place: Vec2, look: Look) -> Rgba {
    at = place - @at + vec2(0, @lift)
    var coat = Paint(look)
    @paint_front(edit coat, at, look)
    @paint_roof(edit coat, at, look)
    match @shape {
      :church => @paint_tower(edit coat, at - vec2(0, @half), 9, 7, look)
      :clock_hall => @paint_tower(edit coat, at + vec2(0, 1), 3.4, 2.8, look)
      else => @paint_chimney(edit coat, at)
    }

    coat.fill(box(at - vec2(0, @half - 0.7), 0.42, 0.7), doors[@pick(31, 4)])
    coat.color
  }
}

pub fn Figure.of(id: Int, width: Int, at: Vec2, lift: F32) -> Figure {
  Figure {
    at,
    half: F32(width) / 2,
    lift,
    shape: shape_of(id),
    roof: roofs[width - 5] * (0.86 + random(id + 999) * 0.24),
    quirk: random(id),
  }
}

// The first three houses are valley.landmarks.
fn shape_of(id: Int) -> Shape {
  match id {
    0 => :church
    1 | 2 => :clock_hall
    else => Shape.all[id % 3]
  }
}

fn Figure.pick(self, salt: F32, count: Int) -> Int {
  (fract(@quirk * salt) * F32(count)).to_int_clamped(0, count - 1)
}

fn Figure.plaster(self) -> Rgb { plasters[@pick(7, 5)] }

// Where the front wall meets the roof. Houses of 7 m and more have a second floor.
fn Figure.eaves(self) -> F32 {
  @half - if @half > 3.2 { 3.1 } else { 1.9 }
}

// How far a gable raises the roof's edges at this x.
fn Figure.gable(self, x: F32) -> F32 {
  if @shape is :front_gable | :church { (1 - x.abs() / @half) * 1.7 } else { 0 }
}

fn Figure.paint_front(self, edit coat: Paint, at: Vec2, look: Look) {
  top = @eaves() - @gable(at.x)
  wall = max(at.x.abs() - @half + 0.4, max(top - 0.5 - at.y, at.y - @half))
  coat.wash(wall - 0.2, @plaster() * 0.1, 0.6)
  coat.fill(wall, @plaster() * (0.5 + smoothstep(0, 0.7, at.y - top) * 0.42 - look.night * 0.3))

  // The windows are in columns, with the door in the middle one.
  spacing = (@half * 2 - 0.8) / if @half > 4.2 { 5 } else { 3 }
  window = box(vec2(repeat(at.x, spacing), repeat(at.y - @half + 0.95, 1.35)), 0.38, 0.38)
  coat.fill(max(window, max(wall + 0.1, @eaves() + 0.2 - at.y)), glass.mix(lit_window, look.night))
}

fn Figure.paint_roof(self, edit coat: Paint, at: Vec2, look: Look) {
  half_depth = (@eaves() + @half + 0.5) / 2
  on_roof = vec2(at.x, at.y + @gable(at.x) - @eaves() + half_depth)
  edge = box(on_roof, @half - 0.15, half_depth)

  // The ridge looks nearer the back, since it's higher than the eaves.
  below_ridge = on_roof.y + half_depth * 0.35
  down_slope = max(below_ridge / 1.35, below_ridge / -0.65) / half_depth
  is_side = match @shape {
    :side_gable => false
    :front_gable | :church => true
    :hipped | :clock_hall => at.x.abs() / @half > 0.35 + down_slope * 0.65
  }

  (along, down) = if is_side { (on_roof.y, at.x) } else { (at.x, below_ridge) }
  far_side = paint.inside(-down, look.blur)
  light = if is_side { 1.16 - far_side * 0.52 } else { 1.3 - far_side * 0.42 }
  tiles = speckle(vec2(along * 1.6, down * 1.7)) * 0.16 - fract(down.abs() * 1.7).powi(3) * 0.3
  weathering = noise(at * 0.6 + @quirk * 90) * 0.14
  coat.wash(edge - 0.2, @roof * 0.15, 0.75)
  coat.fill(edge, @roof * (light * (0.93 + weathering + tiles * look.detail(0.9))))
}

// Where the top of the chimney is, from the middle of the house.
pub fn Figure.chimney(self) -> Vec2 {
  vec2(if @quirk < 0.5 { -0.45 } else { 0.45 }, -0.75) * @half - vec2(0, 0.9)
}

fn Figure.paint_chimney(self, edit coat: Paint, at: Vec2) {
  top = at - @chimney()
  coat.wash(box(top - vec2(0.4, 1), 0.45, 0.4), @roof * 0.2, 0.5)
  coat.fill(box(top - vec2(0, 0.6), 0.38, 0.65), brick)
  coat.fill(box(top, 0.46, 0.28), @plaster())
  coat.fill(box(top, 0.25, 0.13), brick * 0.1)
}

// `at` is measured from the foot of the tower.
fn Figure.paint_tower(self, edit coat: Paint, at: Vec2, height: F32, spire: F32, look: Look) {
  shaft = box(at + vec2(0, height / 2), 1.4, height / 2)
  coat.wash(shaft - 0.2, @plaster() * 0.1, 0.6)
  coat.fill(shaft, @plaster() * (0.9 - at.x * 0.08))

  above = -at.y - height
  cone = max(-above, at.x.abs() - 1.9 * (1 - above / spire))
  coat.wash(cone - 0.2, @roof * 0.15, 0.75)
  coat.fill(cone, @roof * (0.55 + paint.inside(at.x, look.blur) * 0.8))

  dial = at + vec2(0, height - 1.4)
  coat.fill(disc(dial, 0.95), glass)
  coat.fill(stroke(dial, shading.direction(look.time) * 0.7, 0.1), @plaster())
}

pub fn Figure.shadow(self, look: Look) -> Shadow {
  Shadow { at: @at, half: @half - 0.3, rounding: 0.5, cast: look.sun * (@half * 0.6 + @lift + 1) }
}
