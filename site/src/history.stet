// What has happened to each house and to the ground, which the rules have no need to remember.
import ./rules/spot { Spot }
import ./rules/town { Town }

// The times are in seconds.
pub data Story { old_lot: Spot, left: F64? = none, got_home: F64? = none }

pub type Happening = collapse | digging
pub data Event { kind: Happening, at: Spot, seconds: F64 }

// An event is kept for as long as its dust takes to settle.
pub const event_seconds = 1.6

pub type History {
  pub readonly stories: List<Story>,
  pub readonly recent: List<Event> = [],
  pub readonly finished: F64? = none,
}

pub fn History.new(place: Town) -> History {
  History { stories: place.houses.map(one => Story { old_lot: one.rest() }) }
}

pub fn History.record(edit self, kind: Happening, spots: [Spot], seconds: F64) {
  for at in spots { @recent.push(Event { kind, at, seconds }) }
}

pub fn History.follow(edit self, place: Town, seconds: F64) {
  @recent.retain(event => seconds - event.seconds < event_seconds)
  if @finished is none and place.houses.all(one => one.is_home()) { @finished = seconds }
  for id, one in place.houses {
    edit story = @stories[id]
    if one.has_moved and story.left is none { story.left = seconds }
    if one.is_home() and story.got_home is none { story.got_home = seconds }
  }
}
