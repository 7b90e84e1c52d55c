// Day and night. The valley is painted in flat daylight, and then multiplied by a map of the light.
import math { tau }
import shading { Quad, Rgb, Rgba, Vec2, cos, fract, noise, rgb, sin, smoothstep, vec2, white }
import ../world { day_seconds }
import ./houses { Figure }
import ./paint { Look, Painted }
import ./rigs { Rig }

const moonlight = rgb(0.13, 0.17, 0.42)
const low_sun = rgb(1.15, 0.78, 0.6)
const night_haze = rgb(0, 0.004, 0.028)
const cloud_shade = rgb(0.76, 0.8, 0.88)
const lamplight = rgb(1, 0.55, 0.2)
const headlight = rgb(1.5, 1.2, 0.7)

// A day begins a while before noon, and the night is kept short, so that it's easy to work.
pub fn look_at(seconds: F64, blur: F32) -> Look {
  past_noon = (fract(F32(seconds / day_seconds)) - 0.25) * tau
  height = cos(past_noon)
  Look {
    time: F32(seconds),
    blur,
    sun: vec2(0.9 + sin(past_noon) * 0.5 - height * 0.2, 0.45),
    dusk: smoothstep(0.1, -0.45, height),
    night: smoothstep(-0.4, -0.8, height),
  }
}

pub fn from_sky(at: Vec2, look: Look) -> Rgb {
  drifted = at - vec2(3, 1) * look.time
  cloud = smoothstep(0.55, 0.72, noise(drifted * 0.007) * 0.75 + noise(drifted * 0.025) * 0.25)
  white.mix(low_sun, look.dusk).mix(moonlight, look.night) * white.mix(cloud_shade, cloud)
}

// The haze makes the night blue, even where there's little blue in the paint.
pub fn lit(color: Rgb, light: Rgb, look: Look) -> Rgb { color * light + night_haze * look.night }

// An oval pool of light. `along` reaches from its middle to one end.
pub data Glow { at: Vec2, along: Vec2, radius: F32, color: Rgb }

pub Glow is Painted {
  fn quad(self) -> Quad {
    Quad { center: @at, across: @along, down: @along.normalize_or_zero().perpendicular() * @radius }
  }

  // With no alpha, a premultiplied color adds to what's there.
  fn color_at(self, place: Vec2, look: Look) -> Rgba {
    at = place - @at
    outward =
      vec2(at.dot(@along) / @along.length_squared(), @along.normalize_or_zero().cross(at) / @radius)
    (@color * (smoothstep(1, 0, outward.length()) * look.night)).with_alpha(0)
  }
}

pub fn glows(figures: [Figure], rigs_out: [Rig]) -> List<Glow> {
  var found = figures.map(one => Glow {
    at: one.at + vec2(0, one.half * 0.8),
    along: vec2(one.half + 8, 0),
    radius: one.half + 7,
    color: lamplight * (0.4 + one.quirk * 0.35),
  })

  for rig in rigs_out {
    beam = rig.tractor_heading * 11
    found.push(Glow {
      at: rig.at + rig.tractor + beam * 0.7,
      along: beam,
      radius: 5,
      color: headlight * rig.presence,
    })
  }

  found
}
