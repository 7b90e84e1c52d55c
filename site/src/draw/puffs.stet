// Dust, chimney smoke and spray. They have no state, since the time says where each puff is.
import shading { Quad, Rgb, Rgba, Vec2, direction, fract, random, smoothstep, srgb, vec2 }
import ../camera { meters }
import ../history { Event, event_seconds }
import ../motion
import ../rules/house { Trip }
import ../world { World }
import ./cast
import ./paint { Look, Painted }

const dust = srgb(0xf0dfb8)
const smoke = srgb(0xf4f4f8)
const spray = srgb(0xffffff)
const clod = srgb(0x6b4626)

// `age` goes from 0 to 1 as the puff swells and fades.
pub data Puff { at: Vec2, size: F32, age: F32, color: Rgb, strength: F32 }

fn Puff.radius(self) -> F32 { @size * (0.35 + @age * 0.65) }

pub Puff is Painted {
  fn quad(self) -> Quad { Quad.square(@at, @radius()) }

  fn color_at(self, place: Vec2, _: Look) -> Rgba {
    life = smoothstep(0, 0.08, @age) * (1 - @age)
    @color.opaque() * (smoothstep(1, 0.5, (place - @at).length() / @radius()) * life * @strength)
  }
}

// What's kicked up from the ground, and so is drawn under the houses.
pub fn low(valley: World) -> List<Puff> {
  var found = valley.history.recent.flat_map(event => burst(event, valley.seconds))
  for one in valley.town.houses {
    if one.place is :trailer(trip) { found.append(trail(valley, trip)) }
  }

  found
}

fn burst(event: Event, seconds: F64) -> List<Puff> {
  age = min(F32((seconds - event.seconds) / event_seconds), 1)
  is_collapse = event.kind == :collapse
  List.filled_by(if is_collapse { 14 } else { 5 }, k => {
    seed = event.at.index() * 14 + k
    at = meters(event.at)
      + direction(F32(k) * 1.26 + random(seed) * 0.6) * (1.5 + age.sqrt() * random(-seed) * 6)
    if not is_collapse {
      return Puff { at, size: 6.5, age, color: dust, strength: 0.7 }
    }

    (size, color): (F32, Rgb) = if k < 9 { (4.5, spray) } else { (1.8, clod) }
    Puff { at: at + vec2(-5, 7) * age, size, age, color, strength: 1 }
  })
}

// A trailer raises two puffs at each step along a dirt road.
fn trail(valley: World, trip: Trip) -> List<Puff> {
  half_steps = (valley.beats() - F64(trip.departs)) * 2.0
  latest = half_steps.to_int_clamped(0, 2 * trip.way.size)
  var found = List<Puff>()
  for raised in max(latest - 7, 0)..latest {
    if valley.town.land.at(trip.spot_at(trip.departs + raised / 2)) != :road { continue }
    age = min(F32(half_steps - F64(raised)) / 8, 1)
    at = motion.along(trip, F64(raised) / 2.0)
      + vec2(1, random(raised + trip.departs) * 6 - 4) * age
    found.push(Puff { at, size: 5.5, age, color: dust, strength: 0.55 })
  }

  found
}

// A family lights its fire once it's home.
pub fn chimney_smoke(valley: World) -> List<Puff> {
  var found = List<Puff>()
  for id, one in valley.town.houses {
    if not one.is_home() { continue }
    figure = cast.figure(valley, id)
    if figure.shape is :church | :clock_hall { continue }
    for k in 0..4 {
      age = fract(F32(valley.seconds) * 0.22 + figure.quirk + F32(k) / 4)
      at = figure.at + figure.chimney() + vec2(age * 4, -5) * age
      found.push(Puff { at, size: 1.7, age, color: smoke, strength: 0.5 })
    }
  }

  found
}
