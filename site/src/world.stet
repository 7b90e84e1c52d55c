// Everything that goes on in the valley. It has no part on the GPU, so it outlasts losing that.
import random { Rng }
import ./history { History }
import ./plan/choice
import ./plan/planner { Chore, Planner }
import ./river { River }
import ./rules/house { Part }
import ./rules/spot { Spot }
import ./rules/town { Town }
import ./surveyor
import ./undo { Deed, Outcome }
import ./valley
import ./works { Work }

pub const beats_per_second = 2.5
pub const day_seconds = 140.0
const head_start_seconds = 18.0

// A beat's work is spread over its frames, so that none of them is late. It begins with the first.
const chores = [Chore.send, Chore.park, Chore.allot, Chore.reroute]

// The surveyor does one work in this many beats, and stands back for longer after the player's.
const surveyor_pace = 8
const surveyor_patience = 50

// `chosen` has the houses whose lots the player chose, and `deeds` has the player's works that
// still stand, with the latest last.
pub type World {
  pub readonly town: Town,
  pub readonly planner: Planner,
  pub readonly river: River,
  pub readonly history: History,
  pub readonly seconds: F64 = 0.0,
  pub readonly chosen: Set<Int> = Set(),
  pub has_surveyor: Bool = true,
  deeds: List<Deed> = [],
  surveyor_due: Int = surveyor_patience,
  chores_done: Size = 0,
  rng: Rng,
}
  // Only the river and the surveyor have changed the ground between one deed and the next, or
  // since.
  claim every i in 1..@deeds.size { @deeds[i - 1].is_latest_on(@deeds[i].before.value) }
  claim if @deeds.last() is some(deed) { deed.is_latest_on(@town.land) }

// A valley starts with three streets and a bay, and with the first houses already on the road.
pub fn World.new(seed: Int) -> World {
  claim result.deeds.is_empty()

  var rng = random.new(seed), place = valley.found_town(edit rng)
  for _ in 0..3 {
    if surveyor.new_street(place, edit rng) is some(work) { work.carry_out(edit place) }
  }

  if surveyor.new_bay(place, edit rng) is some(work) { work.carry_out(edit place) }
  var begun = World {
    planner: Planner(place),
    river: River(place.land),
    history: History(place),
    town: place,
    rng,
  }

  begun.advance(head_start_seconds)
  begun.surveyor_due += begun.town.now
  begun
}

pub fn World.advance(edit self, seconds: F64) {
  // These are the only ways to add a house, or to lose them all.
  claim Town.build never called and Town.new never called

  // Only the player can take a lot from a house.
  claim Town.choose never called and Town.release never called

  // So the surveyor has the same limits as the player.
  claim never uses Town.set_ground except [Work.carry_out, River.gnaw]
  claim Town.set_land never called

  // The surveyor's works aren't the player's to undo.
  claim @deeds == old @deeds

  @seconds += seconds
  while F64(@chores_done + 1) <= @beats() * F64(chores.size) {
    @chores_done += 1
    @do_chore(chores[@chores_done % chores.size])
  }
}

pub fn World.beats(self) -> F64 { @seconds * beats_per_second }

pub fn World.part_of_beat(self) -> Part {
  ((@beats() - F64(@town.now)) * 100.0).to_int_clamped(0, 100)
}

pub fn World.is_done(self) -> Bool { @history.finished is not none }

// Carries out one of the player's works. Returns false if it was refused, or there was nothing to
// do.
pub fn World.order(edit self, work: Work) -> Bool {
  claim @town.houses == old @town.houses and @town.now == old @town.now
  claim if work.preview(old @town).refusal is not none { identical(self, old self) }
  claim works.room(@town.land) >= min(works.room(old @town.land), @town.houses.size)
  claim notes_work(old self, self, work)

  if work.preview(@town).refusal is not none { return false }
  @surveyor_due = @town.now + surveyor_patience
  is_done = @carry_out(work, :player)
  @planner.review_flagged(@town)
  is_done
}

// Takes back the latest of the player's works, or says why not.
pub fn World.undo(edit self) -> Outcome {
  claim works.room(@town.land) >= works.room(old @town.land)
  claim town.only_diverts(old @town, @town)
  claim (result == :refused(:nothing_left)) == (old @deeds).is_empty()
  claim match result {
    :refused(_) => identical(self, old self)
    :undone(work) => (old @deeds).last() is some(deed)
      and work == deed.work
      and @deeds == (old @deeds)[..(old @deeds).size - 1]
      and @town.land == deed.taken_from(old @town.land)
      and @surveyor_due == @town.now + 50
  }

  // It's refused only for a house that needs the work.
  claim if (old @deeds).last() is some(deed)
      and every one in old @town.houses { town.can_do_with(one, deed.taken_from(old @town.land)) } {
    result is :undone(_) and @town.houses == old @town.houses
  }

  deed = @deeds.last() else return :refused(:nothing_left)
  proof undo.undoing_takes_no_room(deed, @town.land)
  if deed.take_back(edit @town) is some(refusal) { return :refused(refusal) }
  _ = @deeds.pop()
  @surveyor_due = @town.now + surveyor_patience
  @history.record(:digging, deed.changes.keys(), @seconds)
  @planner.notice_undo(@town)
  :undone(deed.work)
}

// Gives a waiting house the staked lot that the player chose for it, or says why not.
pub fn World.choose(edit self, id: Int, lot: Spot) -> choice.Refusal? {
  require 0 <= id < @town.houses.size and @town.houses[id].is_waiting()
  require @town.land.at(lot) == :new_lot
  claim if result is none { @town.houses[id].lot() == lot } else { identical(self, old self) }
  claim (result == :taken) == any j, other in old @town.houses { j != id and other.lot() == lot }
  claim town.changes_only(id, old @town, @town) and @surveyor_due == old @surveyor_due
  claim @deeds == old @deeds

  // A house that had a route has one to this lot, and any other has a way in from the west road.
  claim if result is none {
    if (old @town.houses)[id].route is none {
      @town.houses[id].way_in is some(way) and way[0].x == 36 and 6 <= way[0].y <= 42
    } else {
      @town.houses[id].route is not none
    }
  }

  match choice.consider(@town, id, lot) {
    :refused(refusal) => return refusal
    :way(way) => if not @town.choose(id, way) { panic("the town refused the way to a chosen lot") }
  }

  @chosen.add(id)
  @planner.notice_choice(@town, id)
  none
}

// Frees a house's lot if it's only saved, and leaves the choice to the planner.
pub fn World.release(edit self, id: Int) {
  require 0 <= id < @town.houses.size
  claim @town.houses[id] == house.House { ..(old @town.houses)[id], way_in: none }
  claim town.changes_only(id, old @town, @town) and @surveyor_due == old @surveyor_due
  claim @deeds == old @deeds

  if not @town.release(id) { return }
  _ = @chosen.swap_remove(id)
  @planner.notice_choice(@town, id)
}

// Switches Send first on or off for a house.
pub fn World.set_flag(edit self, id: Int, is_on: Bool) {
  require 0 <= id < @town.houses.size
  claim identical(self, World { ..old self, planner: @planner })

  @planner.set_flag(@town, id, is_on)
}

// A work is noted as the latest to undo just if it lays something.
spec fn notes_work(before: World, after: World, work: Work) -> Bool {
  changes = work.preview(before.town).changes
  if changes.size == 0 { return after.deeds == before.deeds }
  after.deeds.last() is some(deed)
    and after.deeds[..after.deeds.size - 1] == before.deeds
    and deed.work == work
    and deed.changes == changes
    and deed.before.value == before.town.land
}

type Builder = player | surveyor

fn World.carry_out(edit self, work: Work, builder: Builder) -> ignorable Bool {
  proved require builder == :player or work is not :road(_)

  deed = Deed(work, @town)
  @history.record(:digging, deed.changes.keys(), @seconds)
  @planner.notice_work()
  if builder == :player and deed.changes.size > 0 { @deeds.push(deed) }
  work.carry_out(edit @town)
}

fn World.do_chore(edit self, chore: Chore) {
  due = F64(@chores_done) / F64(chores.size) / beats_per_second
  if chore == :send { @town.tick() }
  @planner.do_chore(edit @town, chore)
  match chore {
    :send => @history.follow(@town, due)
    :park => @history.record(:collapse, @river.gnaw(edit @town, edit @rng), due)
    :allot => {}
    :reroute => @ask_surveyor()
  }
}

fn World.ask_surveyor(edit self) {
  if not @has_surveyor or @town.now < @surveyor_due { return }
  @surveyor_due = @town.now + surveyor_pace
  if surveyor.propose(@town, @planner, edit @rng) is some(work) { @carry_out(work, :surveyor) }
}
