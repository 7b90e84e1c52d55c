// First pick, which is all that a flag does to the plan. The chores in planner.stet ask this file
// who goes first and who is held back, and needs.stet lists the works that would help.
part of planner

// The flagged houses and all that they're waiting for, in the order that they get their pick of
// lots, bays and trailers.
type FirstPick { houses: List<Int> }

fn Planner.first_pick(self) -> FirstPick { FirstPick { houses: @with_awaited(@flagged).keys() } }

fn FirstPick.has(self, id: Int) -> Bool { @houses.has(id) }

// The houses that get their pick before this one.
fn FirstPick.ahead_of(self, id: Int) -> [Int] { @houses[..@houses.find(id) else @houses.size] }

pub fn Planner.set_flag(edit self, place: Town, id: Int, is_on: Bool) {
  if not is_on { @flagged.retain(other => other != id) }
  if not is_on or @flagged.has(id) or place.houses[id].is_home() { return }
  @flagged.push(id)
  @review(place, [id])
}

// A flag comes down when its house is home.
fn Planner.lower_flags(edit self, place: Town) {
  @flagged.retain(id => not place.houses[id].is_home())
}

// What holds up a flagged house is known at once, even if time stands still.
pub fn Planner.review_flagged(edit self, place: Town) { @review(place, copy @flagged) }

// Any chore may leave a house that has first pick with nothing to wait for, and the next chore has
// to know that.
fn Planner.needs_fresh_turns(self) -> Bool { not @flagged.is_empty() }

// A house that has first pick is offered a lot before any other, but just once, or one that can't
// have a lot would take every search. It gets another try after news that could help it.
fn FirstPick.next_to_allot(self, boss: Planner, place: Town) -> Int? {
  @houses.first_where(id => place.houses[id].route is none and not boss.notes[id].is_tried)
}

type News = work | new_round | reviewed(Int) | given_route(Int) | parked(Int)

fn Planner.retry_after(edit self, news: News) {
  for id, edit note in @notes {
    could_help = match news {
      :work | :new_round => true
      :reviewed(other) => other == id
      :given_route(other) => note.snag == :behind(other)
      :parked(other) => other == id or note.snag == :behind(other)
    }

    if could_help { note.is_tried = false }
  }
}

// While a house that has first pick wants a gap, no other sets off, so it has one by the time that
// the trailers are down. Nor is any other given a route, which might run past its lot or its bay.
fn FirstPick.holds_others_back(self, boss: Planner, place: Town) -> Bool {
  @houses.any(id => boss.wants_gap(place, id))
}

// The waiting houses that aren't held back for that.
fn FirstPick.unheld(self, boss: Planner, place: Town) -> List<Int> {
  waiting = waiting_houses(place)
  if @holds_others_back(boss, place) { waiting.filter(id => @has(id)) } else { waiting }
}

// Whether a house lacks only a trailer or a gap in the traffic, to go home or to a bay.
fn Planner.wants_gap(self, place: Town, id: Int) -> Bool {
  @is_ready(place, id) or (@notes[id].parking == :busy and @should_park(place, id))
}

// A trailer is kept for each house that's ahead of this one and wants a gap.
fn FirstPick.keeps_trailers_from(self, boss: Planner, place: Town, id: Int) -> Bool {
  kept = @ahead_of(id).count(other => boss.wants_gap(place, other))
  kept > 0 and haul.trailers_out(place) + kept >= trailer_count
}

// At every other beat, the turn to look for a bay goes to a house that has first pick, and first
// to one that has found a bay and wants a gap. The beats between keep the rest from being starved.
fn FirstPick.next_to_park(self, boss: Planner, place: Town, wanting: [Int]) -> Int? {
  if place.now % 2 != 0 { return none }
  wanting
    .filter(id => @has(id))
    .min_by(id => (not boss.wants_gap(place, id), boss.notes[id].last_park))
}

// Parks a house, unless one that's ahead of it would take the bay or needs the trailer.
fn FirstPick.park_in_order(self, edit boss: Planner, edit place: Town, last: Int) {
  // A search can be long, so those ahead of the house only look if it would get a bay.
  ahead = @ahead_of(last).filter(id => boss.should_park(place, id))
  if not ahead.is_empty() and not boss.try_out_parking(place, last) { return }
  for id in ahead + [last] {
    if @keeps_trailers_from(boss, place, id) { return }
    outcome = boss.park(edit place, id)

    // No later house takes the bay while this one waits for the traffic.
    if outcome == :sent or (outcome == :busy and haul.trailers_out(place) > 0) { return }
  }
}
