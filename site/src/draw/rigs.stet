// A trailer and the tractor that pulls it. The house rides on a turntable, so only the rig turns.
import shading { Quad, Rgba, Vec2, sin, srgb, vec2 }
import ../motion
import ../rules/house { Trip }
import ../rules/spot { meters_per_step }
import ./paint { Look, Paint, Painted, box, disc, repeat, round_box, stroke }

const steel = srgb(0x3b3f48)
const tire = srgb(0x17181c)
const cab = srgb(0xfdfbf4)
const hood = srgb(0xffc21f)
const windshield = srgb(0x35526e)
const beacon = srgb(0xff8a1e)

// `tractor` is measured from the middle of the trailer, and `presence` fades the rig in and out.
pub data Rig {
  at: Vec2,
  heading: Vec2,
  half: F32,
  tractor: Vec2,
  tractor_heading: Vec2,
  presence: F32,
}

pub fn Rig.of(trip: Trip, width: Int, beats: F64) -> Rig {
  steps = motion.steps_gone(trip, beats)
  lead = (F64(width) / 2.0 + 3.4) / F64(meters_per_step)
  at = motion.along(trip, steps)
  tractor_heading = motion.heading(trip, steps + lead)

  // At the lot, the tractor drives on past the end of the route.
  overrun = max(steps + lead - F64(trip.way.size - 1), 0.0) * F64(meters_per_step)
  Rig {
    at,
    heading: motion.heading(trip, steps),
    half: F32(width) / 2,
    tractor: motion.along(trip, steps + lead) + tractor_heading * F32(overrun) - at,
    tractor_heading,
    presence: motion.jacked(trip, beats),
  }
}

pub Rig is Painted {
  fn quad(self) -> Quad { Quad.square(@at, @half + 6.5) }

  fn color_at(self, place: Vec2, look: Look) -> Rgba {
    var coat = Paint(look)
    coat.fill(stroke(place - @at, @tractor, 0.25), steel)
    @paint_trailer(edit coat, place - @at)
    paint_tractor(edit coat, facing(place - @at - @tractor, @tractor_heading), look)
    coat.color * @presence
  }
}

// Turns a place so that its x runs along `heading`.
fn facing(at: Vec2, heading: Vec2) -> Vec2 { vec2(at.dot(heading), heading.cross(at)) }

fn Rig.paint_trailer(self, edit coat: Paint, at: Vec2) {
  coat.fill(round_box(facing(at, @heading), @half + 0.9, 1.6, 0.5), steel)
  coat.fill(box(at - vec2(0, @half - 1), @half - 0.1, 0.6), steel)
  wheel = max(disc(vec2(repeat(at.x, 1.25), at.y - @half + 0.3), 0.52), at.x.abs() - @half + 0.4)
  coat.fill(wheel, tire)
  coat.fill(wheel + 0.33, hood)
}

fn paint_tractor(edit coat: Paint, at: Vec2, look: Look) {
  coat.fill(box(at.abs() - vec2(1.15, 1.25), 0.6, 0.35), tire)
  coat.fill(round_box(at, 2.25, 1.35, 0.6), steel)
  coat.fill(round_box(at, 2.05, 1.15, 0.5), hood)
  coat.fill(round_box(at + vec2(0.25, 0), 1.15, 1.05, 0.4), windshield)
  coat.fill(round_box(at + vec2(0.5, 0), 0.85, 0.95, 0.3), cab)
  coat.fill(disc(at + vec2(0.5, 0), 0.33), beacon * (1 + max(sin(look.time * 9), 0) * 6))
}
