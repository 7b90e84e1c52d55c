// The river, with the cliff that it cuts on one side and the sand that it leaves on the other.
import shading { Rgb, Rgba, Vec2, fract, mix, noise, sin, smoothstep, srgb, vec2 }
import ../rules/spot { meters_per_step, rows }
import ./paint { Look, Paint }

const deep = srgb(0x2f7089)
const shallow = srgb(0x74b5b0)
const muddy = srgb(0x8d8760)
const foam = srgb(0xeef6f0)
const sand = srgb(0xdfcf9f)
const clay = srgb(0xa5703f)
const breadth = 62

// Where the two banks are in one row, in meters from the west.
pub data Banks { near: F32, far: F32 }

pub fn banks_of(bank: [Int]) -> List<Banks> {
  edges = bank.map(column => (F32(column) - 0.5) * F32(meters_per_step))
  List.filled_by(rows, row => Banks { near: edges[row], far: mean_around(edges, row) - breadth })
}

fn mean_around(edges: [F32], row: Int) -> F32 {
  var sum: F32 = 0
  for other in row - 7..=row + 7 { sum += edges[other.clamp(0, rows - 1)] }
  sum / 15
}

// A bank that has crumbled slumps to its new place, and the far one follows slowly.
pub fn Banks.ease(edit self, goal: Banks, seconds: F32) {
  @near = mix(goal.near, @near, (seconds * -3).exp())
  @far = mix(goal.far, @far, (seconds * -0.3).exp())
}

fn banks_at(all: [Banks], y: F32) -> Banks {
  row = y / F32(meters_per_step)
  north = all[row.floor().to_int_clamped(0, rows - 1)]
  south = all[(row.floor() + 1).to_int_clamped(0, rows - 1)]

  // Beyond the map, the river bends away to the west.
  beyond = max(max(-row, row - F32(rows - 1)), 0)
  away = beyond * beyond * 3 / (beyond + 4)
  Banks {
    near: mix(north.near, south.near, smoothstep(0, 1, fract(row))) - away,
    far: mix(north.far, south.far, fract(row)) - away,
  }
}

pub fn color_at(at: Vec2, all: [Banks], look: Look) -> Rgba {
  var coat = Paint(look)
  banks = banks_at(all, at.y)
  if at.x > banks.near + 9 or at.x < banks.far - 70 { return coat.color }

  inland = at.x - banks.near + noise(at * 0.22) * 2.6 + noise(at * 0.9) * 0.8 - 1.2
  from_far = at.x - banks.far + noise(at * 0.045) * 9
  beach = 9 + max(banks.far + 25, 0) * 0.5
  coat.wash(
    inland,
    sand * (0.85 + noise(vec2(from_far * 0.4, at.y * 0.03)) * 0.25),
    smoothstep(-beach, -beach * 0.4, from_far + noise(at * 0.3) * 4),
  )
  coat.fill(max(inland, -from_far), surface(at, -inland, from_far, look.time))
  coat.fill(
    max(inland, -inland - 2.4),
    clay * (0.75 + inland * 0.18 + noise(at * vec2(0.4, 1.6)) * 0.4),
  )

  // The turf cracks where it's about to go.
  crack = (noise(at * vec2(0.3, 0.12)) - 0.5).abs() * 6 - 0.1
  coat.wash(max(crack, -inland), clay * 0.25, smoothstep(7, 1, inland) * 0.7)
  coat.color
}

fn surface(at: Vec2, from_near: F32, from_far: F32, time: F32) -> Rgb {
  swirl = noise(vec2(at.x * 0.07, at.y * 0.03 - time * 0.2))
  ripple = noise(vec2(from_far * 0.55 + swirl * 3, at.y * 0.09 - time * 0.9))
  glint = smoothstep(0.72, 0.95, ripple) * noise(vec2(at.x * 0.5, at.y * 0.4 - time * 2.4))
  surf = smoothstep(4.2 + sin(at.y * 0.4 - time * 3) * 0.6 + ripple * 1.5, 2.6, from_near)
  (shallow.mix(deep, smoothstep(0, 30, from_far)) * (0.88 + ripple * 0.24))
    .mix(muddy, smoothstep(8 + swirl * 22, 0, from_near) * 0.8)
    .mix(foam, max(max(glint * 0.45, surf * 0.6), smoothstep(1.2, 0, from_far) * 0.4))
}
