// Takes back the player's works, from the latest to the first.
import ./plan/detour
import ./rules/land { Ground, Land }
import ./rules/spot { Spot }
import ./rules/town { Town }
import ./works { Work }

pub table Refusal | message: Str {
  nothing_left    | "Nothing to undo."
  lot_taken       | "A house has a lot there."
  in_use          | "A house is using it."
  no_other_way    | "A house has no other way to go."
}

pub type Outcome = undone(Work) | refused(Refusal)

pub table report_of(work: Work) -> Str {
  :street(_)   => "Street undone."
  :road(_)     => "Road undone."
  :widening(_) => "Widening undone."
  :bay(_)      => "Bay undone."
}

// One of the player's works, with what it changed, and the ground as it found it.
pub type Deed {
  pub readonly work: Work,
  pub readonly changes: Map<Spot, Ground>,
  pub readonly before: Frozen<Land>,
}
  claim every at, ground in @changes {
    ground != :field
      and @before.value.at(at) != :road
      and if ground == :new_lot { works.suits_a_lot(@before.value, at) }
  }

// Notes a work that's about to be carried out.
pub fn Deed.new(take work: Work, place: Town) -> Deed {
  Deed { changes: work.preview(place).changes, work, before: Frozen.of(place.land) }
}

// What the river and the surveyor can make of a spot. Neither lays a road.
pub spec fn may_become(was: Ground, now: Ground) -> Bool {
  now == was
    or now == :water
    or (was == :field and now != :road)
    or (was == :tight_corner and now == :wide_corner)
    or (was == :new_lot and now == :parking)
}

// The ground is as this work left it, but for the river and the surveyor.
pub spec fn Deed.is_latest_on(self, map: Land) -> Bool {
  every at: Spot {
    may_become(@changes.get(at) else @before.value.at(at), map.at(at))
  }
}

// The ground with this work taken up, along with anything that the surveyor has made of its spots.
pub fn Deed.taken_from(self, map: Land) -> Land {
  claim every at: Spot {
    result.at(at)
      == if @changes.has(at) and map.at(at) != :water { @before.value.at(at) } else { map.at(at) }
  }

  var after = copy map
  for at, _ in @changes {
    invariant every other: Spot {
      after.at(other)
        == if @changes.has(other) and not _rest.has(other) and map.at(other) != :water {
          @before.value.at(other)
        } else {
          map.at(other)
        }
    }

    if map.at(at) != :water { after.set(at, @before.value.at(at)) }
  }

  after
}

// Takes up the whole work, or says why not.
pub fn Deed.take_back(self, edit place: Town) -> Refusal? {
  spec bare = @taken_from(old place.land)
  claim if result is none { place.land == bare } else { identical(place, old place) }
  claim town.only_diverts(old place, place) and result != :nothing_left
  claim (result == :lot_taken)
    == any one in old place.houses { one.lot() is some(lot) and @changes.has(lot) }

  // A work that no house needs can always be taken back, and then no route changes.
  claim if result != :lot_taken and every one in old place.houses { town.can_do_with(one, bare) } {
    result is none and place.houses == old place.houses
  }

  ground = @taken_from(place.land)
  if place.houses.any(one => one.lot() is some(lot) and @changes.has(lot)) { return :lot_taken }
  if not place.houses.all(one => town.is_well_placed(one, ground)) { return :in_use }
  var trial = copy place
  if not detour.keep_to(ground, edit trial) or not trial.set_land(ground) { return :no_other_way }
  place = trial
  none
}

// A lot that goes could be staked again, since any road that was laid beside it has gone first.
pub proof fn undoing_takes_no_room(deed: Deed, map: Land) {
  require deed.is_latest_on(map)
  claim works.room(deed.taken_from(map)) >= works.room(map)

  spec after = deed.taken_from(map)

  // The plot suited a lot when the work staked it, and there are no more roads now than then.
  prove every at: Spot {
    map.at(at) != :new_lot or after.at(at) == :new_lot or works.suits_a_lot(after, at)
  } by {
    works.still_suits_a_lot(deed.before.value, after, at)
  }

  works.keeps_room(map, after)
}
