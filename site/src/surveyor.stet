// The town's surveyor, who proposes the works that a player might, so that the move goes on while
// nobody is playing.
import random { Rng }
import ./plan/allot
import ./plan/chart { Chart, Load }
import ./plan/haul { Parking }
import ./plan/needs { Need }
import ./plan/order
import ./plan/planner { Planner, waiting_houses }
import ./plan/search
import ./rules/land { Land }
import ./rules/spot { Spot }
import ./rules/town { Town }
import ./valley
import ./works { Work }

// A street is laid when fewer houses than this have a lot to go to, or could be given one.
const backlog = 50

// Bays, and lanes for single houses, are only added while fewer trailers than this are out.
const light_traffic = 25

// How many places it tries for a bay or a street, and how many stuck houses it looks at, each time
// that it's asked. Each try takes a search or a preview, and more would hold up a frame.
const bay_trials = 4
const street_trials = 120
const stuck_trials = 2

// A street scores for each lot and loses for each step, so it has to stake more than two lots in
// five steps. A wide house can't pass the houses in one street to get to another, so one that
// branches off a road is better.
const lot_score = 5
const step_cost = 2
const road_bonus = 3

// The tolls for a step that has to be paved or widened, and for a lot that's in the fields.
const paving_toll = 30
const farmland_toll = 3000

// The chart's tolls for waiting are in steps along lanes that are already there. A way round may
// have to be paved, so those tolls are scaled up, or waiting would always look cheaper.
const waiting_scale = 20

pub fn propose(place: Town, boss: Planner, edit rng: Rng) -> Work? {
  claim result is not some(:road(_))

  if work_for_first_pick(place, boss, edit rng) is some(work) { return work }
  if is_short_of_lots(place) and new_street(place, edit rng) is some(work) { return work }
  work_for_holdups(place, boss, edit rng)
}

fn work_for_first_pick(place: Town, boss: Planner, edit rng: Rng) -> Work? {
  for need, _ in needs.of_flagged(place, boss) {
    if work_for(place, need, edit rng) is some(work) { return work }
  }

  none
}

// Any one of the corners that are wanted, a bay, or a way for a house that's stuck.
fn work_for_holdups(place: Town, boss: Planner, edit rng: Rng) -> Work? {
  var ideas = List<Work>()
  for corner in boss.wanted_corners(place) { ideas.push(:widening(corner)) }
  if wanted_bay(place, boss, edit rng) is some(bay) { ideas.push(bay) }
  stuck = rng.sample(stuck_houses(place, boss), stuck_trials)
  ideas.append(stuck.filter_map(id => work_for_clear_way(place, id)))
  rng.choice(ideas) else last_resort(place, stuck)
}

fn is_traffic_light(place: Town) -> Bool { haul.trailers_out(place) < light_traffic }

fn is_at_standstill(place: Town) -> Bool { haul.trailers_out(place) == 0 }

fn wanted_bay(place: Town, boss: Planner, edit rng: Rng) -> Work? {
  bayless = waiting_houses(place).filter(id => boss.wants_bay(place, id))
  if bayless.is_empty() or not is_traffic_light(place) { return none }
  new_bay(place, edit rng) else bay_for(place, bayless[rng.below(bayless.size)], edit rng)
}

fn stuck_houses(place: Town, boss: Planner) -> List<Int> {
  if is_at_standstill(place) { return waiting_houses(place) }
  if not is_traffic_light(place) { return [] }
  waiting_houses(place).filter(id => boss.snag(id) is some(:no_lot | :no_lane))
}

// Until the town is at a standstill, a house's neighbors may yet leave by themselves, or by a
// street of their own.
fn last_resort(place: Town, stuck: [Int]) -> Work? {
  if not is_at_standstill(place) { return none }
  work = try stuck.filter_map(id => work_for_way_past_neighbors(place, id)).first()
  if waiting_houses(place).all(id => work_for_clear_way(place, id) is none) { work } else { none }
}

// These works come before any others, however heavy the traffic. So a street or a bay is tried out
// first, or the surveyor might go on laying ones that are no help.
fn work_for(place: Town, need: Need, edit rng: Rng) -> Work? {
  match need {
    :corner(at) => Work.widening(at)
    :lane(id) => {
      if work_for_clear_way(place, id) is some(work) { return work }

      // Houses that only box each other in have a lane already, and would just be staked more lots.
      is_marooned = allot.find_lot(place, id) == :snag(:no_lane)
      if is_marooned { work_for_way_past_neighbors(place, id) } else { none }
    }
    :lot(id) => {
      if new_street(place, edit rng) is some(street) and has_lot_for(place, street, id) {
        return street
      }

      work_for_clear_way(place, id)
    }
    :bay(id) => {
      if new_bay(place, edit rng) is some(bay)
          and parking_after(place, bay, id) is some(:sent | :busy) {
        return bay
      }

      bay_for(place, id, edit rng, can_wait: true)
    }
  }
}

fn has_lot_for(place: Town, street: Work, id: Int) -> Bool {
  var trial = copy place
  street.carry_out(edit trial) and allot.find_lot(trial, id) != :snag(:no_lot)
}

// What would come of parking a house, if this bay were added. It's none if that's refused.
fn parking_after(place: Town, bay: Work, id: Int) -> Parking? {
  var trial = copy place
  if bay.carry_out(edit trial) { haul.park(edit trial, id) } else { none }
}

fn free_lots(place: Town) -> Int {
  place.land.spots_of(:new_lot).size - place.houses.count(one => one.lot() is not none)
}

fn is_short_of_lots(place: Town) -> Bool {
  queued = place.houses.count(one => one.is_waiting() and one.route is not none)
  lotless = place.houses.count(one => one.lot() is none)

  // Some free lots are ones that nothing can reach, so they count for half.
  free_lots(place) / 2 < min(lotless, backlog - queued)
}

// The corners of the new ground that a 7 m house will still be able to reach.
fn open_corners(place: Town) -> List<Spot> {
  (chart, load) = (Chart.of(place), Load { id: -1, width: 7 })
  paths = search.explore(valley.crossroads, at => {
    if at.x < valley.east_road or not place.land.at(at).is_lane() { return none }
    if chart.is_clear_for_good(at, load) { 0 } else { none }
  })

  paths.reached.filter(at => at.is_corner())
}

// The best of some straight streets, 4 to 22 steps long, that branch off at random.
pub fn new_street(place: Town, edit rng: Rng) -> Work? {
  claim result is none | some(:street(_))

  (starts, map) = (open_corners(place), place.land)
  var best: Work? = none, best_score = 0
  for _ in 0..street_trials {
    start = try rng.choice(starts)
    ((dx, dy), steps) = (spot.directions[rng.below(4)], 4 + 2 * rng.below(10))
    line = start.line_to(Spot.at(start.x + dx * steps, start.y + dy * steps) else continue)
    if not valley.is_new_ground(line[steps]) { continue }
    staked = Work.street(line).preview(place).changes.count((_, ground) => ground == :new_lot)
    bonus = if map.at(start) == :road { road_bonus } else { 1 }
    score = (staked * lot_score - steps * step_cost) * bonus
    if score > best_score { (best, best_score) = (Work.street(line), score) }
  }

  best
}

// A bay in the fields, on a short track of its own from a road, where no passing house can be
// pinched. It's none once all such places are taken, or are needed for lots.
pub fn new_bay(place: Town, edit rng: Rng) -> Work? {
  claim result is none | some(:bay(_))

  (map, roads) = (place.land, place.land.spots_of(:road))
  plots =
    map.spots_of(:field).filter(at => at.is_plot() and valley.west_road < at.x < valley.east_road)
  secluded = plots.filter(at => at.around().all(near => map.at(near) == :field))
  bay = Work.bay(try rng.choice(secluded.filter(at => roads.any(road => road.steps_to(at) == 3))))
  if bay.preview(place).refusal is none { bay } else { none }
}

// A bay on any field or free lot that would take this house, now or if it `can_wait` for the
// traffic. Most places may not, so it tries a few.
fn bay_for(place: Town, id: Int, edit rng: Rng, can_wait: Bool = false) -> Work? {
  claim result is none | some(:bay(_))

  var plots = place.land.spots_of(:field).filter(at => at.is_plot() and valley.is_safe(at))
  plots += place.land.spots_of(:new_lot).filter(at => not place.is_taken(at))
  for plot in rng.sample(plots, bay_trials) {
    outcome = parking_after(place, :bay(plot), id)
    if outcome == :sent or (can_wait and outcome == :busy) { return Work.bay(plot) }
  }

  none
}

// The first work on the cheapest way that would take a house to a lot today, if the fields could
// be paved. That frees two houses that block each other, or one that no street has room for.
fn work_for_clear_way(place: Town, id: Int) -> Work? {
  claim result is none | some(:street(_) | :widening(_))

  (chart, load) = (Chart.of(place), Load.of(place, id))
  paths = search.explore(place.houses[id].rest(), at => {
    if at.is_plot() { return plot_toll(place, chart, at, load) }
    if chart.is_clear_now(at, load) { lane_toll(place.land, chart, at, load) } else { none }
  })

  plot = try paths.reached[1..].first_where(at => at.is_plot())
  first_work_on(place.land, try paths.way_to(plot), load)
}

// The same for a way that the planner could give the house as its route. That may run past houses
// that have yet to leave, but mustn't have any wait in a circle.
fn work_for_way_past_neighbors(place: Town, id: Int) -> Work? {
  claim result is none | some(:street(_) | :widening(_))

  (chart, load) = (Chart.of(place), Load.of(place, id))
  earlier = place.houses[id].lot().map(lot => order.arriving_before(place, id, lot)) else Set()
  paths = search.explore(place.houses[id].rest(), at => {
    if at.is_plot() { return plot_toll(place, chart, at, load) }
    if chart.closes_too_soon(at, load, other => earlier.has(other)) { return none }
    waiting = try chart.waiting_toll(place, at, load)
    waiting_scale * waiting + try lane_toll(place.land, chart, at, load)
  })

  for plot in paths.reached[1..].filter(at => at.is_plot()) {
    way = paths.way_to(plot) else continue
    if not allot.would_make_circle(place, chart, way, load) {
      return first_work_on(place.land, way, load)
    }
  }

  none
}

// A way may end on the house's own lot, or if it has none, on any that is or could be staked.
fn plot_toll(place: Town, chart: Chart, plot: Spot, load: Load) -> Int? {
  toll = if valley.is_new_ground(plot) { 0 } else { farmland_toll }
  if place.houses[load.id].lot() is some(lot) {
    return if plot == lot { toll } else { none }
  }

  if chart.would_shut_in(place, plot, load) { return none }
  if chart.is_free_lot(place.land, plot) or works.suits_a_lot(place.land, plot) {
    toll
  } else {
    none
  }
}

// Any dry ground between the plots could be made a lane.
fn lane_toll(map: Land, chart: Chart, at: Spot, load: Load) -> Int? {
  if map.at(at) == :water { return none }
  paving = if map.at(at).room < load.width { paving_toll } else { 0 }
  paving + waiting_scale * chart.delaying_toll(at, load)
}

fn first_work_on(map: Land, way: [Spot], load: Load) -> Work? {
  if load.first_tight_corner(map, way) is some(corner) { return Work.widening(corner) }
  if way.any(at => map.at(at) == :field) { Work.street(way[1..way.size - 1]) } else { none }
}
