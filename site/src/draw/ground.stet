// The meadows, and the patchwork of crops between the two towns.
import shading { Rgb, Vec2, fract, noise, sin, smoothstep, srgb, vec2 }
import ../rules/spot { meters_per_step }
import ../valley
import ./paint { Look, inside, speckle }

const lush = srgb(0x74a257)
const dry = srgb(0x9fbb6a)
const hedge = srgb(0x416f42)
const daisy = srgb(0xf6f0cf)
const wheat = srgb(0xd9c06c)
const barley = srgb(0xc9c777)
const clover = srgb(0x7fae5c)
const plowed = srgb(0xa89063)
const flax = srgb(0xa9b7ae)

const crops_west = F32(valley.west_road * meters_per_step) + 7
const crops_east = F32(valley.east_road * meters_per_step) - 7
const field_size = vec2((crops_east - crops_west) / 3, 41)

pub fn color_at(at: Vec2, look: Look) -> Rgb {
  grass = meadow(at, look)
  if at.x < crops_west - 2 or at.x > crops_east + 2 { return grass }

  // Each strip of fields is shifted and slanted, so that their hedges don't line up.
  across = (at.x - crops_west) / field_size.x
  cell =
    vec2(across, (at.y + at.x * sin(across.floor().clamp(0, 2) * 2 + 0.5) * 0.14) / field_size.y)
  to_edge = min(
    (0.5 - (fract(cell.x) - 0.5).abs()) * field_size.x,
    (0.5 - (fract(cell.y) - 0.5).abs()) * field_size.y,
  )

  beyond = max(crops_west - at.x, at.x - crops_east)
  bushiness = noise(at * 0.6)
  grass
    .mix(crop(at, speckle(cell), look), inside(2.4 - to_edge, look.blur + 0.5) * 0.8)
    .mix(
      hedge * (0.7 + bushiness * 0.7),
      inside(max(to_edge, beyond) - 0.35 - bushiness * 0.9, look.blur),
    )
}

pub fn meadow(at: Vec2, look: Look) -> Rgb {
  patches = noise(at * 0.013) * 0.65 + noise(at.rotate(vec2(0.04, 0.03))) * 0.35
  tufts = (noise(at.rotate(vec2(0.9, 0.7))) - 0.5) * 0.1
  is_flower = speckle(at * 0.8) > 1.02 - patches * 0.06
  petals = inside(((at * 0.8).map(fract) - 0.5).length() - 0.14, look.blur)
  (lush.mix(dry, smoothstep(0.2, 0.8, patches)) * (1 + tufts)).mix(
    daisy,
    if is_flower { petals * 0.7 } else { 0 },
  )
}

fn crop(at: Vec2, pick: F32, look: Look) -> Rgb {
  along = if fract(pick * 37) < 0.5 { at.x } else { at.y + at.x * 0.07 }
  furrows = sin(along * 2.6) * 0.09 * look.detail(2.4)
  [wheat, barley, clover, wheat, plowed, flax][(pick * 5.6).to_int_clamped(0, 5)]
    * (0.88 + furrows + noise(at * 0.08) * 0.16 + noise(at * 1.7) * 0.06)
}
