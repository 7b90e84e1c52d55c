// Takes back the player's works, from the latest to the first.
import ./plan/detour
import ./rules/land { Ground, Land }
import ./rules/spot { Spot }
import ./rules/town { Town }
import ./works { Work }

pub table Refusal | message: Str {
  nothing_left    | "Nothing to undo."
  lot_taken       | "A house has a lot there."
  in_use          | "A house is using it."
  no_other_way    | "A house has no other way to go."
}

pub type Outcome = undone(Work) | refused(Refusal)

pub table report_of(work: Work) -> Str {
  :street(_)   => "Street undone."
  :road(_)     => "Road undone."
  :widening(_) => "Widening undone."
  :bay(_)      => "Bay undone."
}

// One of the player's works, with what it changed, and the ground as it found it.
pub data Deed { work: Work, changes: Map<Spot, Ground>, before: Frozen<Land> }

// The ground with this work taken up, along with anything that the surveyor has made of its spots.
fn Deed.taken_from(self, map: Land) -> Land {
  var after = copy map
  for at, _ in @changes {
    if map.at(at) != :water { after.set(at, @before.value.at(at)) }
  }

  after
}

// Takes up the whole work, or says why not.
pub fn Deed.take_back(self, edit place: Town) -> Refusal? {
  ground = @taken_from(place.land)
  if place.houses.any(one => one.lot() is some(lot) and @changes.has(lot)) { return :lot_taken }
  if not place.houses.all(one => town.is_well_placed(one, ground)) { return :in_use }
  var trial = copy place
  if not detour.keep_to(ground, edit trial) or not trial.set_land(ground) { return :no_other_way }
  place = trial
  none
}
