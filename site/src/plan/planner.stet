// Looks for an order in which to move the houses. It does a little at each beat, so that it keeps
// up with the player's works and never holds up a frame for long.
import ../river
import ../rules/house { House, trailer_count }
import ../rules/town { Town }
import ./allot { Offer, Snag }
import ./haul { Parking }
import ./order { Turn }
import ../rules/spot { Spot }

const searches_per_beat = 4
const reroutes_per_beat = 2
const sendings_per_beat = 8

// In the line for trailers, a house moves up a beat for this many meters of the houses that are
// waiting for it. That's about one house.
const weight_per_beat = 8

// What the planner remembers about a house. The numbers are the beats at which it last tried to
// find the house a better way, to send it home, and to park it. `is_tried` is whether it has been
// offered a lot since anything last changed that might get it one.
data Note {
  snag: Snag? = none,
  is_tried: Bool = false,
  parking: Parking? = none,
  last_reroute: Int = -1,
  last_send: Int = 0,
  last_park: Int = -1,
}

// A round offers a lot to each house that has no way, from the most urgent. `queue` has the houses
// that are still to come, and `stack` has those that come before any of them. In both, the next one
// is last. `lots` has the lots that were staked when it began.
data Round { lots: List<Spot> = [], queue: List<Int> = [], stack: List<Int> = [] }

// `flagged` has the houses to send first, in the order that the player flagged them.
pub type Planner {
  notes: List<Note>,
  pub readonly turns: List<Turn>,
  pub readonly flagged: List<Int> = [],
  round: Round = Round {},
  wants_new_round: Bool = false,
}

pub fn Planner.new(place: Town) -> Planner {
  Planner { notes: List.filled(place.houses.size, Note {}), turns: order.turns(place) }
}

// Why the house got no lot when it was last tried.
pub fn Planner.snag(self, id: Int) -> Snag? { @notes[id].snag }

// The tight corners that houses are waiting on.
pub fn Planner.wanted_corners(self, place: Town) -> Set<Spot> {
  var corners = Set<Spot>()
  for note in @notes {
    if note.snag is some(:corner(at)) and place.land.at(at) == :tight_corner { corners.add(at) }
  }

  corners
}

// Catches up with a change that the player has made to a house's lot, even if time stands still.
// The lot that it had is free, so a new round starts.
pub fn Planner.notice_choice(edit self, place: Town, id: Int) {
  (@turns, @wants_new_round) = (order.turns(place), true)
  @review(place, @flagged + [id])
}

// The same for an undo, which may have sent houses round by other lanes.
pub fn Planner.notice_undo(edit self, place: Town) {
  @turns = order.turns(place)
  @notice_work()
  @review(place, copy @flagged)
}

// Gives the favored houses another try at the lots, before any others.
pub fn Planner.notice_work(edit self) {
  for edit note in @notes { note.is_tried = false }
}

pub fn Planner.set_flag(edit self, place: Town, id: Int, is_on: Bool) {
  if not is_on { @flagged.retain(other => other != id) }
  if not is_on or @flagged.has(id) or place.houses[id].is_home() { return }
  @flagged.push(id)
  @review(place, [id])
}

// Notes why these houses, and all that they wait for, can't be given ways now. It gives out none.
pub fn Planner.review(edit self, place: Town, ids: [Int]) {
  var seen = Set<Int>()
  while @with_awaited(ids)
        .keys()
        .first_where(id => place.houses[id].way is none and not seen.has(id))
      is some(id) {
    seen.add(id)
    @notes[id].snag = if @offer(place, id) is :snag(snag) { snag } else { none }
    @notes[id].is_tried = false
  }
}

// The houses that get first pick of lots, bays and trailers, in the order that they get it.
pub fn Planner.favored(self) -> List<Int> { @with_awaited(@flagged).keys() }

// Each of these houses in turn, and then those that it's waiting for, directly or through others.
// Each maps to the first of `ids` that it's there for.
pub fn Planner.with_awaited(self, ids: [Int]) -> Map<Int, Int> {
  var found = Map<Int, Int>()
  for first in ids {
    var edge: List<Int> = [first]
    while edge.pop() is some(id) {
      if found.has(id) { continue }
      found[id] = first
      edge.extend(@turns[id].after + @in_way_of(id))
    }
  }

  found
}

// The houses that have to leave before this one can.
pub fn Planner.in_way_of(self, id: Int) -> List<Int> {
  if @snag(id) is some(:behind(other)) { [other] } else { @turns[id].behind }
}

pub type Chore = allot | reroute | send | park

// Does a whole beat's chores at once, which suits a test that has no frames.
pub fn Planner.work(edit self, edit place: Town) {
  for chore in Chore.all { @do_chore(edit place, chore) }
}

pub fn Planner.do_chore(edit self, edit place: Town, chore: Chore) {
  claim place.land == old place.land

  // Any chore may leave a favored house with nothing to wait for, and the next has to know that.
  if chore == :send or not @flagged.is_empty() { @turns = order.turns(place) }
  match chore {
    :allot => @allot_some(edit place)
    :reroute => @reroute_some(edit place)
    :send => @send_some(edit place)
    :park => @park_one(edit place)
  }
}

pub fn waiting_houses(place: Town) -> List<Int> {
  List.filled_by(place.houses.size, id => id).filter(id => place.houses[id].is_waiting())
}

// Wide houses come first, since they're the hardest to place, and so do those near the river.
fn urgency(one: House) -> Int { 4 * one.width - one.rest().x }

fn Planner.allot_some(edit self, edit place: Town) {
  // A change to the lots starts a new round, so that the most urgent houses choose first. A count
  // wouldn't do, since a bay may take one lot as a street stakes another.
  lots = place.land.spots_of(:new_lot)
  if @wants_new_round or lots != @round.lots { @start_round(lots) }
  for _ in 0..searches_per_beat { @allot_next(edit place) }
}

fn Planner.start_round(edit self, take lots: List<Spot>) {
  (@round, @wants_new_round) = (Round { lots }, false)
  @notice_work()
  for edit note in @notes {
    if note.snag == :no_lot { note.snag = none }
  }
}

fn Planner.allot_next(edit self, edit place: Town) {
  @round.refill(place)
  favorite = @favored().first_where(id => place.houses[id].way is none and not @notes[id].is_tried)
  if favorite is none and @is_holding(place) { return }
  id = favorite else @round.next() else return
  if place.houses[id].way is not none { return }
  @notes[id].is_tried = true
  match @offer(place, id) {
    :way(way) => if place.keep_way(id, way) {
      @notes[id].snag = none
      @notice_gone(id)
    }
    :snag(snag) => {
      @notes[id].snag = snag
      if snag is :behind(other) { @round.bring_forward(other, id) }
    }
  }
}

// Once every house has had its turn, those that still have no way line up again.
fn Round.refill(edit self, place: Town) {
  if not @queue.is_empty() or not @stack.is_empty() { return }
  lotless = waiting_houses(place).filter(id => place.houses[id].way is none)
  @queue = lotless.sorted_by(id => urgency(place.houses[id]))
}

fn Round.next(edit self) -> Int? { @stack.pop() else @queue.pop() }

// A house that's in the way jumps the queue, and then the one that it boxes in has another try.
fn Round.bring_forward(edit self, in_the_way: Int, boxed_in: Int) {
  position = @queue.find(in_the_way) else return
  _ = @queue.remove(position)
  @stack.extend([boxed_in, in_the_way])
}

fn Planner.offer(self, place: Town, id: Int) -> Offer {
  allot.find_lot(place, id, in_a_hurry: @favored().has(id))
}

// This house no longer boxes any in.
fn Planner.notice_gone(edit self, id: Int) {
  for edit note in @notes {
    if note.snag == :behind(id) { note.is_tried = false }
  }
}

fn Planner.reroute_some(edit self, edit place: Town) {
  blocked = @unheld(place).filter(id => not @turns[id].behind.is_empty())
  for id in first_few(blocked.sorted_by(id => @notes[id].last_reroute), reroutes_per_beat) {
    @notes[id].last_reroute = place.now
    haul.reroute(edit place, id)
  }
}

// After the favored ones, houses take turns, but those that free the most others get more of them.
fn Planner.send_some(edit self, edit place: Town) {
  @flagged.retain(id => not place.houses[id].is_home())
  favored = @favored()
  ready = @unheld(place).filter(id => @is_ready(place, id))
  in_turn = ready.sorted_by(
    id => (ahead_of(favored, id).size, @notes[id].last_send - @turns[id].weight / weight_per_beat)
  )
  for id in first_few(in_turn, sendings_per_beat) {
    if @need_every_trailer(place, ahead_of(favored, id)) { return }
    @notes[id].last_send = place.now
    haul.send_home(edit place, id)
  }
}

fn Planner.is_ready(self, place: Town, id: Int) -> Bool {
  place.houses[id].is_waiting() and place.houses[id].way is not none and @turns[id].has_come()
}

// The favored houses that get their pick before this one.
fn ahead_of(favored: [Int], id: Int) -> [Int] { favored[..favored.find(id) else favored.size] }

// Whether a house lacks only a trailer or a gap in the traffic, to go home or to a bay.
fn Planner.wants_gap(self, place: Town, id: Int) -> Bool {
  @is_ready(place, id) or (@notes[id].parking == :busy and @should_park(place, id))
}

// While a favored house wants a gap, no other sets off, so it has one by the time that the trailers
// are down. Nor is any other given a route, which might run past its lot or its bay.
fn Planner.is_holding(self, place: Town) -> Bool { @favored().any(id => @wants_gap(place, id)) }

// The waiting houses that aren't held back for that.
fn Planner.unheld(self, place: Town) -> List<Int> {
  (waiting, favored) = (waiting_houses(place), @favored())
  if @is_holding(place) { waiting.filter(id => favored.has(id)) } else { waiting }
}

// A trailer is kept for each of these houses that wants a gap.
fn Planner.need_every_trailer(self, place: Town, ids: [Int]) -> Bool {
  kept = ids.count(id => @wants_gap(place, id))
  kept > 0 and haul.trailers_out(place) + kept >= trailer_count
}

// A house is parked if it can't go home yet, and is in another's way or at the river's edge.
fn Planner.should_park(self, place: Town, id: Int) -> Bool {
  one = place.houses[id]
  is_pressed = @turns[id].blocks > 0 or river.is_on_brink(place.land, one.rest())
  is_held = one.way is none or not @turns[id].after.is_empty()
  not one.has_moved and is_held and @turns[id].behind.is_empty() and is_pressed
}

pub fn Planner.wants_bay(self, place: Town, id: Int) -> Bool {
  @notes[id].parking == :no_bay and @should_park(place, id)
}

// Houses take turns to look for a bay. Every other turn goes to a favored one, and first to one
// that has found a bay and wants a gap.
fn Planner.park_one(edit self, edit place: Town) {
  wanting = @unheld(place).filter(id => @should_park(place, id))
  favored = @favored()
  pressing = wanting.filter(id => place.now % 2 == 0 and favored.has(id))
  next = pressing.min_by(id => (not @wants_gap(place, id), @notes[id].last_park))
    else wanting.min_by(id => @notes[id].last_park)
    else return
  @notes[next].last_park = place.now

  // A search can be long, so those ahead of this house only look if it would get a bay.
  ahead = ahead_of(favored, next).filter(id => wanting.has(id))
  if not ahead.is_empty() {
    var trial = copy place
    @notes[next].parking = haul.park(edit trial, next)
    if @notes[next].parking is some(:no_bay | :boxed_in) { return }
  }

  for id in ahead + [next] {
    if @need_every_trailer(place, ahead_of(favored, id)) { return }
    outcome = haul.park(edit place, id)
    @notes[id].parking = outcome
    if outcome == :sent {
      @notes[id].is_tried = false
      @notice_gone(id)
      return
    }

    // No later house takes the bay while this one waits for the traffic.
    if outcome == :busy and haul.trailers_out(place) > 0 { return }
  }
}

fn first_few(ids: [Int], count: Int) -> List<Int> { ids[..min(count, ids.size)] }
