// What's drawn over the valley for the player: the work in hand, and what needs attention.
import shading { Quad, Rgb, Rgba, Vec2, sin, srgb, vec2 }
import ../camera { meters }
import ../plan/choice { Verdict }
import ../plan/needs
import ../plan/planner { waiting_houses }
import ../rules/spot { Spot }
import ../rules/town { Town }
import ../works { Work }
import ../world { World }
import ./cast
import ./paint { Look, Paint, Painted, disc, outline, round_box, stroke }

const white = srgb(0xffffff)
const amber = srgb(0xffd21f)
const blue = srgb(0x6fd0ff)
const red = srgb(0xff4d5e)
const pink = srgb(0xff3fa4)
const ink = srgb(0x1c2430)

pub type Shape = line | frame | beacon | pin | flag

// A line runs from `at` to `end`. The other shapes are around `at`.
pub data Mark { shape: Shape, at: Vec2, end: Vec2, size: F32, color: Rgb }

pub Mark is Painted {
  fn quad(self) -> Quad {
    Quad.rectangle((@at + @end) / 2, (@end - @at).abs() + (@size * 2 + 6), 0)
  }

  fn color_at(self, place: Vec2, look: Look) -> Rgba {
    (at, thickness) = (place - @at, min(0.4 + look.blur * 1.3, 1.6))
    edge = match @shape {
      :line => stroke(at, @end - @at, @size)
      :frame => outline(round_box(at, @size, @size, 1.5), thickness)
      :beacon => outline(disc(at, @size + sin(look.time * 4) * 0.7), thickness)
      :pin => pin_edge(at, @size)
      :flag => flag_edge(at, @size, look.time)
    }

    var coat = Paint(look)
    if @shape != :line { coat.wash(edge - thickness / 2, ink, 0.5) }
    coat.fill(edge, @color)
    coat.color
  }
}

// A ring on a spike, whose point is at the origin.
fn pin_edge(at: Vec2, size: F32) -> F32 {
  head = at + vec2(0, size * 0.7)
  spike = max(at.x.abs() * 0.86 + at.y * 0.5, size * 0.17 - head.y)
  max(min(disc(head, size * 0.35), spike), -disc(head, size * 0.13))
}

// A waving pennant, on a pole whose foot is at the origin.
fn flag_edge(at: Vec2, size: F32, time: F32) -> F32 {
  from_middle = (at.y + size * 0.72 + sin(at.x - time * 5) * at.x * 0.06).abs()
  pennant = max(from_middle + at.x * 0.35 - size * 0.28, -at.x)
  min(pennant, stroke(at, vec2(0, -size), 0.35))
}

fn around(shape: Shape, at: Vec2, size: F32, color: Rgb) -> Mark {
  Mark { shape, at, end: at, size, color }
}

fn along(line: [Spot], size: F32, color: Rgb) -> List<Mark> {
  List.filled_by(max(line.size - 1, 0), i => Mark {
    shape: :line,
    at: meters(line[i]),
    end: meters(line[i + 1]),
    size,
    color,
  })
}

// A line that would be refused is only a thin red thread.
pub fn for_work(work: Work, place: Town) -> List<Mark> {
  preview = work.preview(place)
  var marks = List<Mark>()
  if work is :street(line) | :road(line) {
    marks = if preview.refusal is none { along(line, 1.6, white) } else { along(line, 0.6, red) }
  }

  for at, ground in preview.changes {
    match ground {
      :new_lot => marks.push(around(:frame, meters(at), 4.4, white))
      :parking => marks.push(around(:frame, meters(at), 5, blue))
      :tight_corner => marks.push(around(:frame, meters(at), 2.6, red))
      :wide_corner => marks.push(around(:line, meters(at), 3.3, white))
      else => marks.push(around(:line, meters(at), 1.6, white))
    }
  }

  marks
}

// The lot that a tap would choose is framed in white, with the way there, or in red if it's
// refused.
pub fn for_choice(lot: Spot, verdict: Verdict) -> List<Mark> {
  :way(way) = verdict else return [around(:frame, meters(lot), 5.6, red)]
  along(way, 0.6, white) + [around(:frame, meters(lot), 5.6, white)]
}

// A pin on each lot that the player chose, until its house is home, and a flag on each house that's
// to go first.
pub fn for_wishes(valley: World) -> List<Mark> {
  var marks = List<Mark>()
  for id in valley.chosen {
    one = valley.town.houses[id]
    if one.lot() is some(lot) and not one.is_home() {
      marks.push(around(:pin, meters(lot) + vec2(0, 2), 10, pink))
    }
  }

  for id in valley.planner.flagged {
    figure = cast.figure(valley, id)
    marks.push(around(:flag, figure.at - vec2(0, figure.lift + 1), 12, pink))
  }

  marks
}

pub fn for_cursor(at: Vec2) -> Mark { around(:frame, at, 3.5, white) }

// Rings round each corner that should be widened, and each house that needs a bay or a lane. Those
// that hold up a flagged house are doubled.
pub fn for_needs(valley: World) -> List<Mark> {
  (place, boss) = (valley.town, valley.planner)
  var marks = List<Mark>()
  for corner in boss.wanted_corners(place) {
    marks.push(around(:beacon, meters(corner), 4.8, amber))
  }

  for id in waiting_houses(place) {
    at = meters(place.houses[id].rest())
    if boss.wants_bay(place, id) { marks.push(around(:beacon, at, 7, blue)) }
    if boss.snag(id) == :no_lane { marks.push(around(:beacon, at, 7, red)) }
  }

  for need, _ in needs.of_flagged(place, boss) {
    match need {
      :corner(at) => marks.append(double_ring(at, 4.8, amber))
      :bay(id) => marks.append(double_ring(place.houses[id].rest(), 7, blue))
      :lane(id) => marks.append(double_ring(place.houses[id].rest(), 7, red))
      :lot(_) => {}
    }
  }

  marks
}

fn double_ring(at: Spot, size: F32, color: Rgb) -> List<Mark> {
  [around(:beacon, meters(at), size, color), around(:beacon, meters(at), size + 4, color)]
}

// A house's route or way in, and its lot, with frames round the houses that it's waiting for.
pub fn for_house(valley: World, id: Int) -> List<Mark> {
  (one, turn) = (valley.town.houses[id], valley.planner.turns[id])
  var marks = List<Mark>()
  if one.place is :trailer(trip) {
    passed = (valley.town.now + 1 - trip.departs).clamp(0, trip.way.size)
    marks.append(along(trip.way[passed..], 0.6, pink))
  }

  if one.approach() is some(way) { marks.append(along(way, 0.6, pink)) }
  if one.lot() is some(lot) { marks.push(around(:frame, meters(lot), 5.6, pink)) }
  for other in turn.behind + turn.after { marks.push(framed(valley, other, amber)) }
  match valley.planner.snag(id) {
    some(:behind(other)) => marks.push(framed(valley, other, amber))
    some(:corner(at)) => marks.append(along([one.rest(), at], 0.4, amber))
    else => {}
  }

  marks.push(framed(valley, id, white))
  marks
}

fn framed(valley: World, id: Int, color: Rgb) -> Mark {
  figure = cast.figure(valley, id)
  around(:frame, figure.at - vec2(0, 0.6), figure.half + 2, color)
}
