// The shadows of houses and trees.
import shading { Quad, Rgba, Vec2, saturate, smoothstep, srgb }
import ./paint { Look, round_box }

const shade = srgb(0x14283c)

// The shadow of a rounded square, which is swept along `cast`.
pub data Shadow { at: Vec2, half: F32, rounding: F32, cast: Vec2 }

pub fn Shadow.quad(self) -> Quad {
  Quad.rectangle(@at + @cast / 2, @cast.abs() + (@half * 2 + 2), 0)
}

pub fn Shadow.color_at(self, place: Vec2, look: Look) -> Rgba {
  at = place - @at
  along = saturate(at.dot(@cast) / @cast.length_squared())
  edge = round_box(at - @cast * along, @half, @half, @rounding)
  shade.with_alpha(smoothstep(0.4 + look.blur / 2, -0.4, edge) * (0.42 - look.night * 0.3))
}
