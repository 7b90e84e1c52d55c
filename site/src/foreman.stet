// Puts the plan into words: what a house is waiting for, and what the player could do next.
import ./plan/needs { Need }
import ./plan/planner { Planner, waiting_houses }
import ./rules/town { Town }
import ./valley { Kind, landmarks }

const name_starts = [
  "Ash", "Black", "Brad", "Fair", "Green", "Hart", "Hay", "Lang", "Mar", "North", "Pem", "Rad",
  "Stan", "Thorn", "Under", "Wake", "Whit", "Win", "Yar",
]

const name_ends = [
  "by", "bury", "combe", "cott", "croft", "dale", "field", "ford", "ley", "low", "more", "ridge",
  "ton", "well", "wick", "wood",
]

pub fn name_of(place: Town, id: Int) -> Text {
  if landmarks.get(id) is some(name) { return name }
  kind =
    Kind.all.first_where(one => one.width == place.houses[id].width) else panic("no such width")
  "The {name_starts[id % name_starts.size]}{name_ends[id % name_ends.size]} {kind.title}"
}

pub fn status_of(place: Town, boss: Planner, id: Int) -> Text {
  doing = doing_of(place, boss, id)
  if place.houses[id].way_in is none { doing } else { "A lot is saved for it. {doing}" }
}

fn doing_of(place: Town, boss: Planner, id: Int) -> Text {
  (one, turn) = (place.houses[id], boss.turns[id])
  if one.is_home() { return "It's home." }
  if one.trailer() is some(trailer) {
    goal = if one.lot() == one.rest() { "its new lot" } else { "a parking bay" }
    return "It's on trailer {trailer + 1}, bound for {goal}."
  }

  if one.route is none { return why_no_route(place, boss, id) }
  if not turn.behind.is_empty() {
    return "It's waiting for {houses(turn.behind.size)} to get out of its way."
  }

  if not turn.after.is_empty() {
    return "It's waiting for {houses(turn.after.size)} to pass its new lot first."
  }

  "It's waiting for a trailer and a gap in the traffic."
}

fn why_no_route(place: Town, boss: Planner, id: Int) -> Text {
  match boss.snag(id) {
    none if place.houses[id].lot() is not none => "It's waiting for a route there."
    none => "It hasn't been given a lot yet."
    some(:no_lane) => "It needs a new street to join it to the roads."
    some(:no_lot) => "There's no free lot that it can reach."
    some(:corner(_)) => "It's too wide for a corner on its way."
    some(:behind(other)) if place.houses[other].way_in is not none =>
      "It's boxed in by a house that has no route yet."
    some(:behind(_)) => "It's boxed in by a house that has no lot yet."
  }
}

fn houses(count: Int) -> Text { count.with_noun("house", "houses") }

table request_for(need: Need) -> Str {
  :corner(_) => "Tap the double yellow ring to widen a tight corner."
  :bay(_)    => "Add parking in the fields for the house with the double blue ring."
  :lane(_)   => "Drag a new street to the house with the double red ring."
  :lot(_)    => "Drag a street out from a road in the east."
}

// The most useful thing to do now.
pub fn advice(place: Town, boss: Planner) -> Text {
  for need, flagged in needs.of_flagged(place, boss) {
    return "{name_of(place, flagged)} is held up. {request_for(need)}"
  }

  waiting = waiting_houses(place)
  marooned = waiting.count(id => boss.snag(id) == :no_lane)
  corners = boss.wanted_corners(place).size
  bayless = waiting.count(id => boss.wants_bay(place, id))
  lotless = place.houses.count(one => one.lot() is none)
  more_streets = "Drag a street out from a road in the east: no lot yet for {houses(lotless)}."
  if marooned > 0 {
    return "Drag a new street to the red rings: no lane left for {houses(marooned)}."
  }

  if waiting.any(id => boss.snag(id) == :no_lot) { return more_streets }
  if corners > 0 {
    return "Tap the yellow rings to widen {corners.with_noun("tight corner", "tight corners")}."
  }

  if bayless > 0 {
    return "Add parking in the fields for {houses(bayless)} ringed in blue."
  }

  if is_gridlocked(place, boss) {
    return "Some houses block each other. Drag a new street to the back of one."
  }

  if lotless > 0 { more_streets } else { "Every house has a lot. Tap one to see its plan." }
}

// This can happen once the river has taken the lane by which one of them would have left.
fn is_gridlocked(place: Town, boss: Planner) -> Bool {
  place.houses.all(one => one.trailer() is none)
    and waiting_houses(place)
      .any(id => boss.snag(id) is some(:behind(_)) or not boss.turns[id].behind.is_empty())
}

pub fn farewell(place: Town, seconds: F64) -> Text {
  whole = seconds.to_int_clamped()
  "All {place.houses.size} houses are home, in {whole / 60} min {whole % 60} s."
}
