// The town's surveyor, who proposes the works that a player might, so that the move goes on while
// nobody is playing.
import random { Rng }
import ./plan/allot
import ./plan/chart { Chart, Load }
import ./plan/haul { Parking }
import ./plan/needs { Need }
import ./plan/order
import ./plan/planner { Planner, waiting_houses }
import ./plan/search
import ./rules/spot { Spot }
import ./rules/town { Town }
import ./valley
import ./works { Work }

// A street is laid when fewer houses than this have a lot to go to, or could be given one.
const backlog = 50

// Bays, and lanes for single houses, are only added while fewer trailers than this are out.
const light_traffic = 25

const bay_trials = 4
const paving_toll = 30
const farmland_toll = 3000

pub fn propose(place: Town, boss: Planner, edit rng: Rng) -> Work? {
  claim result is not some(:road(_))

  for need, _ in needs.of_flagged(place, boss) {
    if work_for(place, need, edit rng) is some(work) { return work }
  }

  if is_short_of_lots(place) and new_street(place, edit rng) is some(work) { return work }

  waiting = waiting_houses(place)
  rolling = haul.trailers_out(place)
  var ideas = List<Work?>()
  for corner in boss.wanted_corners(place) { ideas.push(Work.widening(corner)) }
  bayless = waiting.filter(id => boss.wants_bay(place, id))
  if rolling < light_traffic and not bayless.is_empty() {
    ideas.push(
      new_bay(place, edit rng) else bay_for(place, bayless[rng.below(bayless.size)], edit rng)
    )
  }

  stuck = waiting.filter(
    id => rolling == 0 or (boss.snag(id) is some(:no_lot | :no_lane) and rolling < light_traffic)
  )
  picked = rng.sample(stuck, 2)
  for id in picked { ideas.push(way_through(place, id)) }
  if rng.choice(ideas.filter_map(idea => idea)) is some(work) { return work }

  // Until the town is at a standstill, a house's neighbors may yet leave by themselves, or by a
  // street of their own.
  if rolling > 0 { return none }
  last_resort = try picked.filter_map(id => way_through(place, id, in_turn: true)).first()
  if waiting.all(id => way_through(place, id) is none) { last_resort } else { none }
}

// These works come before any others, however heavy the traffic. So a street or a bay is tried out
// first, or the surveyor might go on laying ones that are no help.
fn work_for(place: Town, need: Need, edit rng: Rng) -> Work? {
  match need {
    :corner(at) => Work.widening(at)
    :lane(id) => {
      // Houses that only box each other in have a lane already, and would just be staked more lots.
      is_marooned = allot.find_lot(place, id) == :snag(:no_lane)
      way_through(place, id) else way_through(place, id, in_turn: is_marooned)
    }
    :lot(id) => {
      if new_street(place, edit rng) is some(street) and has_lot_for(place, street, id) {
        return street
      }

      way_through(place, id)
    }
    :bay(id) => {
      if new_bay(place, edit rng) is some(bay)
          and parking_after(place, bay, id) is some(:sent | :busy) {
        return bay
      }

      bay_for(place, id, edit rng, can_wait: true)
    }
  }
}

fn has_lot_for(place: Town, street: Work, id: Int) -> Bool {
  var trial = copy place
  street.carry_out(edit trial) and allot.find_lot(trial, id) != :snag(:no_lot)
}

// What would come of parking a house, if this bay were added. It's none if that's refused.
fn parking_after(place: Town, bay: Work, id: Int) -> Parking? {
  var trial = copy place
  if bay.carry_out(edit trial) { haul.park(edit trial, id) } else { none }
}

fn free_lots(place: Town) -> Int {
  place.land.spots_of(:new_lot).size - place.houses.count(one => one.lot() is not none)
}

fn is_short_of_lots(place: Town) -> Bool {
  queued = place.houses.count(one => one.is_waiting() and one.route is not none)
  lotless = place.houses.count(one => one.lot() is none)

  // Some free lots are ones that nothing can reach, so they count for half.
  free_lots(place) / 2 < min(lotless, backlog - queued)
}

// The corners of the new ground that a 7 m house will still be able to reach.
fn open_corners(place: Town) -> List<Spot> {
  (chart, load) = (Chart.of(place), Load { id: -1, width: 7 })
  paths = search.explore(valley.crossroads, at => {
    if at.x < valley.east_road or not place.land.at(at).is_lane() { return none }
    if chart.is_clear_for_good(at, load) { 0 } else { none }
  })

  paths.reached.filter(at => at.is_corner())
}

// The best of some streets that branch off at random.
pub fn new_street(place: Town, edit rng: Rng) -> Work? {
  claim result is none | some(:street(_))

  (starts, map) = (open_corners(place), place.land)
  var best: Work? = none, best_score = 0
  for _ in 0..120 {
    start = try rng.choice(starts)
    ((dx, dy), steps) = (spot.directions[rng.below(4)], 4 + 2 * rng.below(10))
    line = start.line_to(Spot.at(start.x + dx * steps, start.y + dy * steps) else continue)
    if not valley.is_new_ground(line[steps]) { continue }
    staked = Work.street(line).preview(place).changes.count((_, ground) => ground == :new_lot)

    // A wide house can't pass the houses in one street to get to another, so roads are better.
    score = (staked * 5 - steps * 2) * if map.at(start) == :road { 3 } else { 1 }
    if score > best_score { (best, best_score) = (Work.street(line), score) }
  }

  best
}

// A bay in the fields, on a short track of its own from a road, where no passing house can be
// pinched. It's none once all such places are taken, or are needed for lots.
pub fn new_bay(place: Town, edit rng: Rng) -> Work? {
  claim result is none | some(:bay(_))

  (map, roads) = (place.land, place.land.spots_of(:road))
  plots =
    map.spots_of(:field).filter(at => at.is_plot() and valley.west_road < at.x < valley.east_road)
  secluded = plots.filter(at => at.around().all(near => map.at(near) == :field))
  bay = Work.bay(try rng.choice(secluded.filter(at => roads.any(road => road.steps_to(at) == 3))))
  if bay.preview(place).refusal is none { bay } else { none }
}

// A bay on any field or free lot that would take this house, now or if it `can_wait` for the
// traffic. Most places may not, so it tries a few.
fn bay_for(place: Town, id: Int, edit rng: Rng, can_wait: Bool = false) -> Work? {
  claim result is none | some(:bay(_))

  var plots = place.land.spots_of(:field).filter(at => at.is_plot() and valley.is_safe(at))
  plots += place.land.spots_of(:new_lot).filter(at => not place.is_taken(at))
  for plot in rng.sample(plots, bay_trials) {
    outcome = parking_after(place, :bay(plot), id)
    if outcome == :sent or (can_wait and outcome == :busy) { return Work.bay(plot) }
  }

  none
}

// The first work on the cheapest path that would take a house to a lot today, if the fields could
// be paved. That frees two houses that block each other, or one that no street has room for.
//
// Or it's a path that the planner could give the house `in_turn`. That may run past houses that
// have yet to leave, but mustn't have any wait in a circle.
fn way_through(place: Town, id: Int, in_turn: Bool = false) -> Work? {
  claim result is none | some(:street(_) | :widening(_))

  (chart, load, map) = (Chart.of(place), Load.of(place, id), place.land)
  var earlier = Set<Int>()
  if in_turn and place.houses[id].lot() is some(lot) {
    earlier = order.arriving_before(place, id, lot)
  }

  paths = search.explore(place.houses[id].rest(), at => {
    if at.is_plot() and not would_do(place, chart, id, at) { return none }
    if at.is_plot() {
      return if valley.is_new_ground(at) { 0 } else { farmland_toll }
    }

    waiting = try chart.waiting_toll(place, at, load)
    if map.at(at) == :water or (waiting > 0 and not in_turn) { return none }
    if chart.closes_too_soon(at, load, other => earlier.has(other)) { return none }
    20 * (waiting + chart.delaying_toll(at, load))
      + if map.at(at).room < load.width { paving_toll } else { 0 }
  })

  plot = try paths.reached[1..].first_where(
    at => at.is_plot()
      and not (in_turn
        and paths.way_to(at) is some(way)
        and allot.would_make_circle(place, chart, way, load))
  )
  way = try paths.way_to(plot)
  if load.first_tight_corner(map, way) is some(corner) { return Work.widening(corner) }

  if way.any(at => map.at(at) == :field) { Work.street(way[1..way.size - 1]) } else { none }
}

fn would_do(place: Town, chart: Chart, id: Int, plot: Spot) -> Bool {
  if place.houses[id].lot() is some(lot) { return plot == lot }
  if chart.would_shut_in(place, plot, Load.of(place, id)) { return false }
  chart.is_free_lot(place.land, plot) or works.suits_a_lot(place.land, plot)
}
