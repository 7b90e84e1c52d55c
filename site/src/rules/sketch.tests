// Small towns for tests, drawn in text.
import ./land { Ground, Land, Way }
import ./spot { Spot }
import ./town { Town }

table ground_for(mark: u8) -> Ground {
  '-' or '|' or '+' => :street
  '='               => :road
  'x'               => :tight_corner
  'o'               => :new_lot
  'P'               => :parking
  '~'               => :water
  '5'..='9' or 'A'  => :old_lot
  else              => :field
}

// Each character is a spot. A digit is a house of that width, and A is 10. Houses are numbered in
// reading order.
pub fn town_of(lines: [Str]) -> Town {
  var drawn = Town(Land())
  for y, line in lines {
    for x, mark in line.bytes {
      expect drawn.set_ground(Spot { x, y }, ground_for(mark))
      if ground_for(mark) == :old_lot and mark.to_digit(16) is some(width) {
        expect drawn.build(Spot { x, y }, width)
      }
    }
  }

  drawn
}

// The way between two lots that are beside the lane in row 2.
pub fn along_lane(from: (Int, Int), to: (Int, Int)) -> Way {
  var way: List<Spot> = [Spot { x: from.0, y: from.1 }]
  for k in 0..=(to.0 - from.0).abs() {
    way.push(Spot { x: if to.0 > from.0 { from.0 + k } else { from.0 - k }, y: 2 })
  }

  way + [Spot { x: to.0, y: to.1 }]
}

// The way that goes in straight lines through these points.
pub fn through(points: [(Int, Int)]) -> Way {
  var way: List<Spot> = [Spot { x: points[0].0, y: points[0].1 }]
  for (x, y) in points { way.extend(land.end_of(way).line_to(Spot { x, y })[1..]) }
  way
}

// The spots along the row, and then along the column.
pub fn line(x: Int, y: Int, to_x: Int, to_y: Int) -> List<Spot> {
  Spot { x, y }.line_to(Spot { x: to_x, y: to_y })
}

// The first house's only way runs along the top, past the lot in column 5. The second comes from
// the road below. The first has the lot in this column saved.
pub fn by_back_lane(saved: Int) -> Town {
  var place = town_of([
    " -+-+-+-+",
    " 7   o  |{" ".repeat(saved - 9)}o",
    "        =-+-",
    "        =",
    "        =",
    "       8=",
  ])
  expect place.choose(0, through([(8, 2), (saved, 2), (saved, 1)]))
  place
}
