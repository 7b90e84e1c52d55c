// Finds the cheapest paths from one spot, by Dijkstra's method.
import ../rules/land { Way }
import ../rules/spot { Spot, spot_count }

// Without this, a path across open ground would zigzag.
const turn_toll = 1

data Visit { at: Spot, from: Spot, steps: Int, tolls: Int }

fn Visit.cost(self) -> Int { @steps + @tolls }

// `reached` has every spot that can be reached, from the cheapest to the dearest.
pub type Paths { visits: List<Visit?>, pub readonly reached: List<Spot> = [] }

// Each step costs 1, and `toll` says what more it costs to enter a spot, or gives none if that's
// impossible. A path may end on a plot, but never crosses one.
pub fn explore(start: Spot, toll: fn(Spot) -> Int?) -> Paths {
  var paths = Paths { visits: List.filled(spot_count, none) }, edge = Heap<Visit>()
  edge.push(Visit { at: start, from: start, steps: 0, tolls: 0 }, is_cheaper)
  while edge.pop(is_cheaper) is some(visit) {
    here = visit.at
    if paths.reaches(here) { continue }
    paths.visits[here.index()] = visit
    paths.reached.push(here)
    if here.is_plot() and here != start { continue }
    for (dx, dy) in spot.directions {
      next = Spot.at(here.x + dx, here.y + dy) else continue
      if paths.reaches(next) { continue }
      charge = toll(next) else continue
      is_turn = next.x != visit.from.x and next.y != visit.from.y
      tolls = visit.tolls + charge + if is_turn { turn_toll } else { 0 }
      edge.push(Visit { at: next, from: here, steps: visit.steps + 1, tolls }, is_cheaper)
    }
  }

  paths
}

fn is_cheaper(a: Visit, b: Visit) -> Bool { a.cost() < b.cost() }

pub fn Paths.reaches(self, at: Spot) -> Bool { @visits[at.index()] is not none }

fn Paths.visit(self, at: Spot) -> Visit { @visits[at.index()] else panic("a spot wasn't reached") }

pub fn Paths.steps_to(self, at: Spot) -> Int { @visit(at).steps }

pub fn Paths.tolls_to(self, at: Spot) -> Int { @visit(at).tolls }

pub fn Paths.way_to(self, end: Spot) -> Way? {
  claim if result is some(way) { land.end_of(way) == end }

  if not @reaches(end) { return none }
  var backward: List<Spot> = [end], at = end
  while @steps_to(at) > 0 {
    at = @visit(at).from
    backward.push(at)
  }

  backward.reversed()
}
