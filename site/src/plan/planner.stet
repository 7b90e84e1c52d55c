// Looks for an order in which to move the houses. It does a little at each beat, so that it keeps
// up with the player's works and never holds up a frame for long.
import ../river
import ../rules/house { House, trailer_count }
import ../rules/town { Town }
import ./allot { Snag }
import ./haul { Parking }
import ./order { Turn }
import ../rules/spot { Spot }

part first_pick

const searches_per_beat = 4
const reroutes_per_beat = 2
const sendings_per_beat = 8

// In the line for trailers, a house moves up a beat for this many meters of the houses that are
// waiting for it. That's about one house.
const weight_per_beat = 8

// What the planner remembers about a house. The numbers are the beats at which it last tried to
// find the house a better route, to send it home, and to park it. `is_tried` is whether it has been
// offered a lot since the last news that could help it, which only first pick goes by.
data Note {
  snag: Snag? = none,
  is_tried: Bool = false,
  parking: Parking? = none,
  last_reroute: Int = -1,
  last_send: Int = 0,
  last_park: Int = -1,
}

// A round offers a lot to each house that has no route, from the most urgent. `queue` has the
// houses that are still to come, and `stack` has those that come before any of them. In both, the
// next one is last. `lots` has the lots that were staked when it began.
data Round { lots: List<Spot> = [], queue: List<Int> = [], stack: List<Int> = [] }

// `flagged` has the houses to send first, in the order that the player flagged them.
pub type Planner {
  notes: List<Note>,
  pub readonly turns: List<Turn>,
  pub readonly flagged: List<Int> = [],
  round: Round = Round {},
  wants_new_round: Bool = false,
}

pub fn Planner.new(place: Town) -> Planner {
  Planner { notes: List.filled(place.houses.size, Note {}), turns: order.turns(place) }
}

// Why the house got no lot when it was last tried.
pub fn Planner.snag(self, id: Int) -> Snag? { @notes[id].snag }

// The tight corners that houses are waiting on.
pub fn Planner.wanted_corners(self, place: Town) -> Set<Spot> {
  var corners = Set<Spot>()
  for note in @notes {
    if note.snag is some(:corner(at)) and place.land.at(at) == :tight_corner { corners.add(at) }
  }

  corners
}

// Catches up with a change that the player has made to a house's lot, even if time stands still.
// The lot that it had is free, so a new round starts.
pub fn Planner.notice_choice(edit self, place: Town, id: Int) {
  (@turns, @wants_new_round) = (order.turns(place), true)
  @review(place, @flagged + [id])
}

// The same for an undo, which may have sent houses round by other lanes.
pub fn Planner.notice_undo(edit self, place: Town) {
  @turns = order.turns(place)
  @notice_work()
  @review_flagged(place)
}

// A work may have opened a way for a house that had none.
pub fn Planner.notice_work(edit self) { @retry_after(:work) }

// Notes why these houses, and all that they wait for, can't be given routes now. It gives out none.
fn Planner.review(edit self, place: Town, ids: [Int]) {
  var seen = Set<Int>()
  while @with_awaited(ids)
        .keys()
        .first_where(id => place.houses[id].route is none and not seen.has(id))
      is some(id) {
    seen.add(id)
    offer = allot.find_lot(place, id, has_first_pick: @first_pick().has(id))
    @notes[id].snag = if offer is :snag(snag) { snag } else { none }
    @retry_after(:reviewed(id))
  }
}

// Each of these houses in turn, and then those that it's waiting for, directly or through others.
// Each maps to the first of `ids` that it's there for.
pub fn Planner.with_awaited(self, ids: [Int]) -> Map<Int, Int> {
  var found = Map<Int, Int>()
  for first in ids {
    var edge: List<Int> = [first]
    while edge.pop() is some(id) {
      if found.has(id) { continue }
      found[id] = first
      edge.extend(@turns[id].after + @in_way_of(id))
    }
  }

  found
}

// The houses that have to leave before this one can.
pub fn Planner.in_way_of(self, id: Int) -> List<Int> {
  if @snag(id) is some(:behind(other)) { [other] } else { @turns[id].behind }
}

pub type Chore = allot | reroute | send | park

// Does a whole beat's chores at once, which suits a test that has no frames.
pub fn Planner.work(edit self, edit place: Town) {
  for chore in Chore.all { @do_chore(edit place, chore) }
}

pub fn Planner.do_chore(edit self, edit place: Town, chore: Chore) {
  claim place.land == old place.land

  if chore == :send or @needs_fresh_turns() { @turns = order.turns(place) }
  match chore {
    :allot => @allot_some(edit place)
    :reroute => @reroute_some(edit place)
    :send => @send_some(edit place)
    :park => @park_one(edit place)
  }
}

pub fn waiting_houses(place: Town) -> List<Int> {
  List.filled_by(place.houses.size, id => id).filter(id => place.houses[id].is_waiting())
}

// Wide houses come first, since they're the hardest to place, and so do those near the river.
fn urgency(one: House) -> Int { 4 * one.width - one.rest().x }

fn Planner.allot_some(edit self, edit place: Town) {
  // A change to the lots starts a new round, so that the most urgent houses choose first. A count
  // wouldn't do, since a bay may take one lot as a street stakes another.
  lots = place.land.spots_of(:new_lot)
  if @wants_new_round or lots != @round.lots { @start_round(lots) }
  for _ in 0..searches_per_beat { @allot_next(edit place) }
}

fn Planner.start_round(edit self, take lots: List<Spot>) {
  (@round, @wants_new_round) = (Round { lots }, false)
  @retry_after(:new_round)
  for edit note in @notes {
    if note.snag == :no_lot { note.snag = none }
  }
}

fn Planner.allot_next(edit self, edit place: Town) {
  @round.refill(place)
  first_pick = @first_pick()
  if first_pick.next_to_allot(self, place) is some(id) {
    @offer_lot(edit place, id, has_first_pick: true)
  } else if not first_pick.holds_others_back(self, place) and @round.next() is some(id) {
    @offer_lot(edit place, id, has_first_pick: first_pick.has(id))
  }
}

fn Planner.offer_lot(edit self, edit place: Town, id: Int, has_first_pick: Bool) {
  if place.houses[id].route is not none { return }
  @notes[id].is_tried = true
  match allot.find_lot(place, id, has_first_pick: has_first_pick) {
    :route(route) => if place.keep_route(id, route) {
      @notes[id].snag = none
      @retry_after(:given_route(id))
    }
    :snag(snag) => {
      @notes[id].snag = snag
      if snag is :behind(other) { @round.bring_forward(other, id) }
    }
  }
}

// Once every house has had its turn, those that still have no route line up again.
fn Round.refill(edit self, place: Town) {
  if not @queue.is_empty() or not @stack.is_empty() { return }
  routeless = waiting_houses(place).filter(id => place.houses[id].route is none)
  @queue = routeless.sorted_by(id => urgency(place.houses[id]))
}

fn Round.next(edit self) -> Int? { @stack.pop() else @queue.pop() }

// A house that's in the way jumps the queue, and then the one that it boxes in has another try.
fn Round.bring_forward(edit self, in_the_way: Int, boxed_in: Int) {
  position = @queue.find(in_the_way) else return
  _ = @queue.remove(position)
  @stack.extend([boxed_in, in_the_way])
}

fn Planner.reroute_some(edit self, edit place: Town) {
  blocked = @first_pick().unheld(self, place).filter(id => not @turns[id].behind.is_empty())
  for id in first_few(blocked.sorted_by(id => @notes[id].last_reroute), reroutes_per_beat) {
    @notes[id].last_reroute = place.now
    haul.reroute(edit place, id)
  }
}

fn Planner.send_some(edit self, edit place: Town) {
  @lower_flags(place)
  first_pick = @first_pick()
  ready = first_pick.unheld(self, place).filter(id => @is_ready(place, id))
  line = ready.sorted_by(id => (first_pick.ahead_of(id).size, @place_in_line(id)))
  for id in first_few(line, sendings_per_beat) {
    if first_pick.keeps_trailers_from(self, place, id) { return }
    @notes[id].last_send = place.now
    haul.send_home(edit place, id)
  }
}

// Houses take turns for the trailers, but those that free the most others get more of them.
fn Planner.place_in_line(self, id: Int) -> Int {
  @notes[id].last_send - @turns[id].weight / weight_per_beat
}

fn Planner.is_ready(self, place: Town, id: Int) -> Bool {
  place.houses[id].is_waiting() and place.houses[id].route is not none and @turns[id].has_come()
}

// A house is parked if it can't go home yet, and is in another's way or at the river's edge.
fn Planner.should_park(self, place: Town, id: Int) -> Bool {
  one = place.houses[id]
  is_pressed = @turns[id].blocks > 0 or river.is_on_brink(place.land, one.rest())
  is_held = one.route is none or not @turns[id].after.is_empty()
  not one.has_moved and is_held and @turns[id].behind.is_empty() and is_pressed
}

pub fn Planner.wants_bay(self, place: Town, id: Int) -> Bool {
  @notes[id].parking == :no_bay and @should_park(place, id)
}

// Houses take turns to look for a bay.
fn Planner.park_one(edit self, edit place: Town) {
  first_pick = @first_pick()
  wanting = first_pick.unheld(self, place).filter(id => @should_park(place, id))
  next = first_pick.next_to_park(self, place, wanting)
    else wanting.min_by(id => @notes[id].last_park)
    else return
  @notes[next].last_park = place.now
  first_pick.park_in_order(edit self, edit place, next)
}

fn Planner.park(edit self, edit place: Town, id: Int) -> Parking {
  outcome = haul.park(edit place, id)
  @notes[id].parking = outcome
  if outcome == :sent { @retry_after(:parked(id)) }
  outcome
}

// Notes what would come of parking a house, by trying it in a copy of the town. Returns whether it
// found a bay.
fn Planner.try_out_parking(edit self, place: Town, id: Int) -> Bool {
  var trial = copy place
  outcome = haul.park(edit trial, id)
  @notes[id].parking = outcome
  outcome is :sent | :busy
}

fn first_few(ids: [Int], count: Int) -> List<Int> { ids[..min(count, ids.size)] }
