// The fireworks over the new town, once every house is home.
import math { tau }
import shading { direction, fract, random, srgb, vec2 }
import ./marks { Mark }

const colors = [srgb(0xffd84a), srgb(0xff5a8a), srgb(0x7ae0ff), srgb(0xffffff), srgb(0xff8a3a)]
const rockets = 6
const sparks_per_rocket = 36
const burst_seconds = 2.6

pub fn sparks(seconds: F64) -> List<Mark> {
  List.filled_by(rockets * sparks_per_rocket, k => {
    rocket = k / sparks_per_rocket
    bursts = F32(seconds / burst_seconds) + F32(rocket) / F32(rockets)
    spark(bursts.to_int_clamped(0, 1_000_000) * rockets + rocket, k, fract(bursts))
  })
}

// A spark is a streak, which flies out, slows, droops and thins as `age` goes from 0 to 1.
fn spark(burst: Int, k: Int, age: F32) -> Mark {
  middle = vec2(430 + random(burst) * 220, 30 + random(burst + 5000) * 270 + age * age * 10)
  flight = direction(F32(k) * tau / F32(sparks_per_rocket)) * (20 + F32(k % 3) * 7)
  Mark {
    shape: :line,
    at: middle + flight * (1 - (1 - age).powi(4)),
    end: middle + flight * (1 - (1 - age).powi(2)),
    size: 0.9 - age * age * 1.1,
    color: colors[burst % colors.size],
  }
}
