// The map is a grid of spots. Lanes run along the even rows and columns, and meet at corners. Each
// square between them is a plot, where a lot can be.
//
//     corner  lane  corner
//     lane    plot  lane
//     corner  lane  corner

pub const columns = 97
pub const rows = 49
pub const spot_count = columns * rows
pub const meters_per_step = 7

pub type Column = Int where 0 <= it < columns
pub type Row = Int where 0 <= it < rows

// A house is square, and this many meters on a side.
pub type Width = Int where 5 <= it <= 10

pub data Spot { x: Column, y: Row }

// Each spot once, at its index.
pub type AllSpots = List<Spot> where it.size == spot_count and every k, at in it { at.index() == k }

pub const everywhere: AllSpots =
  List.filled_by(spot_count, k => Spot { x: k % columns, y: k / columns })

pub const directions = [(1, 0), (0, 1), (0, -1), (-1, 0)]

// Returns none for a place that's off the map.
pub fn Spot.at(x: Int, y: Int) -> Spot? { Spot { x: try Column.of(x), y: try Row.of(y) } }

pub fn Spot.index(self) -> Int { @y * columns + @x }

pub fn Spot.is_corner(self) -> Bool { @x % 2 == 0 and @y % 2 == 0 }

pub fn Spot.is_plot(self) -> Bool { @x % 2 == 1 and @y % 2 == 1 }

pub fn Spot.steps_to(self, other: Spot) -> Int { (@x - other.x).abs() + (@y - other.y).abs() }

// The distance along whichever axis has more of it, which is what keeps two squares apart.
pub fn Spot.spacing(self, other: Spot) -> Int { max((@x - other.x).abs(), (@y - other.y).abs()) }

// The spots that touch this one, even diagonally.
pub fn Spot.around(self) -> List<Spot> {
  claim every other: Spot { result.has(other) == (@spacing(other) == 1) }

  var found = List<Spot>()
  for y in @y - 1..=@y + 1 {
    for x in @x - 1..=@x + 1 {
      if Spot.at(x, y) is some(near) and near != self { found.push(near) }
    }
  }

  found
}

// The spots that are one step away.
pub fn Spot.beside(self) -> List<Spot> { @around().filter(near => @steps_to(near) == 1) }

// Whether houses of these widths can be at these spots at once.
pub fn both_fit(a: Spot, a_width: Width, b: Spot, b_width: Width) -> Bool {
  a_width + b_width <= 2 * meters_per_step * a.spacing(b)
}

// Every spot from here to `end`, along the row and then along the column.
pub fn Spot.line_to(self, end: Spot) -> List<Spot> {
  var line: List<Spot> = [self], at = self
  while at != end {
    if at.x != end.x {
      at.x += (end.x - at.x).clamp(-1, 1)
    } else {
      at.y += (end.y - at.y).clamp(-1, 1)
    }

    line.push(at)
  }

  line
}
