// Lots: the foundations that the old town leaves, the new town's pegs and gardens, and parking
// bays.
import shading { Quad, Rgba, Vec2, fract, noise, random, saturate, srgb, vec2 }
import ../camera { meters }
import ../rules/land { Ground, Land }
import ../rules/spot { Spot }
import ./paint { Look, Paint, Painted, box, disc, outline, repeat, round_box, speckle, stroke }

const lawn = srgb(0x7fb05c)
const hedge = srgb(0x3d7343)
const path = srgb(0xd9cdb0)
const stone = srgb(0xd8d4c8)
const cellar = srgb(0x6b533f)
const soil = srgb(0xb39868)
const sacking = srgb(0xf3e2b0)
const chalk = srgb(0xfffdf2)
const asphalt = srgb(0x4a5f8a)
const blossoms = [srgb(0xf4778f), srgb(0xffe066), srgb(0xffffff), srgb(0xb48cf0)]

// `gate` leads from the middle to the lane. `half` is half the width of the house that was here or
// is coming, or 0 for none. `garden` goes from 0 for bare ground to 1 for a garden in full bloom.
pub data Lot {
  at: Vec2,
  gate: Vec2,
  ground: Ground,
  half: F32,
  garden: F32,
  quirk: F32,
  has_sandbags: Bool = false,
}

pub Lot is Painted {
  fn quad(self) -> Quad { Quad.square(@at, 7) }

  fn color_at(self, place: Vec2, look: Look) -> Rgba {
    at = place - @at
    var coat = Paint(look)
    if @ground == :parking {
      @paint_bay(edit coat, at)
    } else {
      @paint_garden(edit coat, at, noise(place * 0.9), look)
      if @ground == :old_lot {
        @paint_foundation(edit coat, at, noise(place * 0.5))
      } else {
        @paint_pegs(edit coat, at)
      }
    }

    if @has_sandbags { paint_sandbags(edit coat, at) }
    coat.color
  }
}

pub fn Lot.of(map: Land, at: Spot, width: Int, garden: F32) -> Lot {
  lane = at.beside().first_where(near => map.at(near).is_lane()) else at
  Lot {
    at: meters(at),
    gate: meters(lane) - meters(at),
    ground: map.at(at),
    half: F32(width) / 2,
    garden,
    quirk: random(at.index()),
  }
}

fn Lot.paint_garden(self, edit coat: Paint, at: Vec2, roughness: F32, look: Look) {
  border = round_box(at, 6.1, 6.1, 1.5)
  coat.wash(border, lawn * (0.8 + @quirk * 0.35), @garden * 0.85)
  coat.wash(
    outline(border, 0.4 + roughness * 0.8),
    hedge,
    @garden * (0.35 + look.detail(0.7) * 0.5),
  )
  flower = disc(vec2(repeat(at.x - 0.5, 1), repeat(at.y - 0.5, 1)), speckle(at + @at) * 0.42)
  bed = max(outline(border + 1, 1.2), 0.58 - roughness)
  coat.wash(
    max(flower, bed),
    blossoms[(fract(@quirk * 13) * 4).to_int_clamped(0, 3)],
    saturate(@garden * 3 - 2) * (0.25 + look.detail(0.6) * 0.7),
  )
  coat.wash(stroke(at, @gate, 0.6), path, saturate(@garden * 3))
}

fn Lot.paint_foundation(self, edit coat: Paint, at: Vec2, roughness: F32) {
  walls = box(at, @half - 0.5, @half - 0.5)
  coat.fill(walls, cellar * 0.45)
  coat.fill(max(walls, box(at - 1.2, @half - 0.5, @half - 0.5)), cellar * (0.8 + roughness * 0.6))
  coat.fill(
    max(walls, outline(at.x - shading.sign(@quirk - 0.5) * @half * 0.35, 0.35)),
    stone * 0.7,
  )
  coat.fill(outline(walls + 0.3, 0.7), stone * (0.8 + roughness * 0.3))
}

fn Lot.paint_pegs(self, edit coat: Paint, at: Vec2) {
  bare = 1 - saturate(@garden * 2)
  coat.wash(box(at, 5, 5), chalk, bare * 0.07)
  coat.wash(outline(box(at, 5, 5), 0.12), chalk, bare * 0.4)
  coat.wash(disc(at.abs() - 5, 0.4), chalk, bare)
  if @half == 0 { return }
  pad = box(at, @half - 0.5, @half - 0.5)
  coat.fill(pad, soil)
  coat.wash(outline(pad + 0.15, 0.3), chalk, 0.7)
}

fn paint_sandbags(edit coat: Paint, at: Vec2) {
  in_row = vec2(at.x + 6 - at.y * at.y * 0.02, repeat(at.y, 1.9))
  bag = max(round_box(in_row, 0.75, 0.85, 0.55), at.y.abs() - 6.6)
  coat.fill(bag - 0.2, cellar)
  coat.fill(bag, sacking)
}

fn Lot.paint_bay(self, edit coat: Paint, at: Vec2) {
  coat.fill(stroke(at, @gate, 1.6), path)
  coat.fill(round_box(at, 5.3, 5.3, 1), asphalt)
  coat.fill(outline(round_box(at, 4.7, 4.7, 0.7), 0.35), chalk)
  stem = box(at + vec2(1.2, 0), 0.4, 2.6)
  bowl = max(outline(round_box(at + vec2(0.8, 1), 2.3, 1.2, 1.2), 0.8), -1.2 - at.x)
  coat.fill(min(stem, bowl), chalk)
}
