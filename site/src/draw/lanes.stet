// Lanes, drawn as one square tile for each spot.
import shading { Quad, Rgb, Rgba, Vec2, noise, smoothstep, srgb, vec2 }
import ../camera { meters }
import ../rules/land { Ground, Land }
import ../rules/spot { Spot, meters_per_step }
import ../valley
import ./paint { Look, Paint, Painted, disc, outline, speckle, stroke }

const dirt = srgb(0xdcc090)
const cobbles = srgb(0xb9b1a2)
const gravel = srgb(0xe6dcc3)
const concrete = srgb(0xf1eee6)
const bollard_red = srgb(0xd6402f)

// `back` has how far the lane goes to the west and the north, and `ahead` to the east and the
// south.
pub data Tile { at: Vec2, back: Vec2, ahead: Vec2, ground: Ground, is_old: Bool }

pub Tile is Painted {
  fn quad(self) -> Quad { Quad.square(@at, F32(meters_per_step) / 2) }

  fn color_at(self, place: Vec2, look: Look) -> Rgba {
    at = place - @at
    from_middle = min(
      stroke(at + vec2(@back.x, 0), vec2(@back.x + @ahead.x, 0), 0),
      stroke(at + vec2(0, @back.y), vec2(0, @back.y + @ahead.y), 0),
    )

    edge = from_middle - if @ground == :road { 2.4 + noise(place * 0.5) * 0.5 } else { 1.8 }
    surface = @surface(place, from_middle, look)
    var coat = Paint(look)
    coat.wash(edge - 0.35, surface * 0.45, 0.6)
    coat.fill(edge, surface)
    if @ground == :wide_corner {
      coat.fill(disc(at, 3.3), concrete)
      coat.wash(outline(disc(at, 3.1), 0.3), cobbles * 0.6, 0.7)
    }

    if @ground == :tight_corner {
      bollard = disc(at.abs() - 1.9, 0.7)
      coat.fill(bollard - 0.3, concrete)
      coat.fill(bollard, bollard_red)
    }

    coat.color
  }
}

pub fn tiles(map: Land) -> List<Tile> {
  spot.everywhere.filter(at => map.at(at).is_lane()).map(at => Tile {
    at: meters(at),
    back: vec2(reach(map, at, -1, 0), reach(map, at, 0, -1)),
    ahead: vec2(reach(map, at, 1, 0), reach(map, at, 0, 1)),
    ground: map.at(at),
    is_old: at.x < valley.west_road,
  })
}

// A lane that heads for the river runs right off the bank.
fn reach(map: Land, from: Spot, dx: Int, dy: Int) -> F32 {
  next = map.at(Spot.at(from.x + dx, from.y + dy) else return 0)
  if next.is_lane() or (next == :water and dy == 0 and from.y % 2 == 0) {
    F32(meters_per_step)
  } else {
    0
  }
}

fn Tile.surface(self, place: Vec2, from_middle: F32, look: Look) -> Rgb {
  wear = 0.92 + noise(place * 0.35) * 0.14
  if @ground == :road {
    return dirt * (wear - smoothstep(0.5, 0.1, (from_middle - 1.1).abs()) * 0.16)
  }

  if not @is_old {
    return gravel * (wear + (noise(place * 5) - 0.5) * 0.1 * look.detail(0.5))
  }

  stone = speckle(vec2(place.x + (place.y * 2).floor() * 0.3, place.y) * vec2(1.5, 2))
  cobbles * (wear + (stone - 0.5) * 0.22 * look.detail(1))
}
