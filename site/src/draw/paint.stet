// What the shaders paint with. A shape is the distance to its edge, which is negative inside it.
import shading { Quad, Rgb, Rgba, Vec2, random, saturate, transparent, vec2 }

// What every shader knows about the frame. `blur` is the size of a pixel, in meters.
// `sun` is the shadow of a post that's 1 m high. `dusk` and then `night` rise from 0 to 1 each
// evening.
pub data Look { time: F32, blur: F32, sun: Vec2, dusk: F32, night: F32 }

// A thing that's cut out of a quad. Its color is premultiplied.
pub trait Painted {
  quad(self) -> Quad
  color_at(self, place: Vec2, look: Look) -> Rgba
}

// A pixel's coats of paint, of which later ones cover earlier ones. The color is premultiplied.
pub type Paint { pub readonly color: Rgba = transparent, blur: F32 }

pub fn Paint.new(look: Look) -> Paint { Paint { blur: look.blur } }

pub fn Paint.fill(edit self, shape: F32, color: Rgb) { @wash(shape, color, 1) }

pub fn Paint.wash(edit self, shape: F32, color: Rgb, strength: F32) {
  @color = @color.mix(color.opaque(), inside(shape, @blur) * strength)
}

// How much of a pixel is inside a shape.
pub fn inside(shape: F32, blur: F32) -> F32 { saturate(0.5 - shape / blur) }

// How strongly to draw a pattern of this size, which would shimmer if it were finer than the
// pixels.
pub fn Look.detail(self, size: F32) -> F32 { saturate(size / @blur * 0.5 - 1) }

pub fn box(at: Vec2, half_width: F32, half_height: F32) -> F32 {
  max(at.x.abs() - half_width, at.y.abs() - half_height)
}

pub fn round_box(at: Vec2, half_width: F32, half_height: F32, radius: F32) -> F32 {
  out = at.abs() - vec2(half_width - radius, half_height - radius)
  out.max(Vec2.zero()).length() + min(max(out.x, out.y), 0) - radius
}

pub fn disc(at: Vec2, radius: F32) -> F32 { at.length() - radius }

// A line with round ends, from the origin to `end`.
pub fn stroke(at: Vec2, end: Vec2, radius: F32) -> F32 {
  disc(at - end * saturate(at.dot(end) / max(end.length_squared(), 0.0001)), radius)
}

pub fn outline(shape: F32, thickness: F32) -> F32 { shape.abs() - thickness / 2 }

// How far x is past the nearest multiple of `period`, for drawing one shape many times.
pub fn repeat(x: F32, period: F32) -> F32 { x - (x / period + 0.5).floor() * period }

// A random number from 0 to 1 for each square of side 1.
pub fn speckle(at: Vec2) -> F32 {
  column = at.x.floor().to_int_clamped(-20_000, 20_000)
  random(column + 40_009 * at.y.floor().to_int_clamped(-20_000, 20_000))
}
