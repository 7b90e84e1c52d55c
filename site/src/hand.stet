// What the pointer, or the keyboard's cursor, does on the map.
import shading { Vec2 }
import extra/gestures
import ./camera { meters }
import ./game
import ./motion
import ./plan/choice { Verdict }
import ./rules/spot { Spot }
import ./tools { Tool }
import ./works { Work }

pub var tool = Tool.street
var pointers = gestures.Pointers.new()

// Where the pointer is in the valley, and where it was pressed if it's drawing a line.
var hover: Vec2? = none
var anchor: Vec2? = none

// The spot that the keys last pointed at, and where they began a line to it. The pointer may zoom
// and pan meanwhile.
var cursor: Spot? = none
var cursor_anchor: Vec2? = none

// A tap this many meters from a tight corner widens it, unless the tool in hand has a use for taps.
const corner_reach = 4.5

pub fn choose(chosen: Tool) {
  @tool = chosen
  drop_line()
  game.stop_choosing()
}

pub fn start_choosing() {
  game.start_choosing()
  if game.is_choosing { drop_line() }
}

pub fn undo() {
  drop_line()
  game.undo_work()
}

// The tool is put aside while a lot is being chosen, so that a drag pans the map.
fn draws_lines() -> Bool { @tool.draws_lines and not game.is_choosing }

// The lot that a tap would choose, and what would come of that.
pub live prospect = prospect_at(@hover)

fn prospect_at(place: Vec2?) -> (Spot, Verdict)? {
  if not game.is_choosing { return none }
  lot = try tools.lot_at(game.valley.town.land, try place)
  (lot, choice.consider(game.valley.town, try game.selected, lot))
}

// The work that letting go, or tapping, would order.
pub fn draft() -> Work? {
  if game.is_choosing { return none }
  (at, map) = (try (shown_cursor() else @hover), game.valley.town.land)
  if @tool.work(map, @anchor else @cursor_anchor else at, at) is some(work) { return work }
  if tools.tight_corner_near(map, at, corner_reach) is some(corner) { return :widening(corner) }
  none
}

pub fn press(event: PointerEvent) {
  if event.button != 0 {
    drop()
    return
  }

  @pointers.press(event)
  @hover = game.eye.place_at(event.x, event.y)

  // A second finger turns the line into a pinch.
  @anchor = if draws_lines() and @pointers.count() == 1 { @hover } else { none }
}

pub fn move(event: PointerEvent) {
  if @pointers.count() == 0 { @anchor = none }
  if @pointers.move(event) is some(gesture) and @anchor is none { game.move_camera(gesture) }
  @hover = game.eye.place_at(event.x, event.y)
}

pub fn lift(event: PointerEvent) {
  // A tap may slip from nearer one corner to nearer another, but it's never a line.
  is_tap = @pointers.lift(event)
  if is_tap {
    drop_line()
    use_tool(game.eye.place_at(event.x, event.y))
  } else if @anchor is not none {
    if draft() is some(work) { game.order(work) }
    drop_line()
  }

  leave()
}

// Chooses a lot, or orders the work in hand, or if there's none, selects the house at this place.
fn use_tool(place: Vec2) {
  if game.is_choosing {
    if tools.lot_at(game.valley.town.land, place) is some(lot) {
      game.choose_lot(lot)
    } else {
      game.stop_choosing()
    }
  } else if draft() is some(work) {
    game.order(work)
  } else {
    game.select(motion.house_at(game.valley, place))
  }
}

pub fn cancel(event: PointerEvent) {
  @pointers.cancel(event)
  leave()
}

// The pointer has gone, which leaves a line that the keys began.
pub fn leave() { (@hover, @anchor) = (none, none) }

fn drop_line() { (@anchor, @cursor_anchor) = (none, none) }

pub fn drop() {
  leave()
  drop_line()
}

pub fn wheel(event: PointerEvent) { game.move_camera(gestures.wheel(event, always_zooms: true)) }

// Moves the cursor by whole spots. If it's out of sight, and isn't the end of a line, it starts
// from the middle of the window.
pub fn move_cursor(east: Int, south: Int) -> ignorable Vec2 {
  var from = tools.spot_near(game.eye.middle)
  if @cursor is some(last) and (@cursor_anchor is not none or game.eye.shows(meters(last))) {
    from = last
  }

  to = Spot.at(from.x + east, from.y + south) else from
  (@cursor, @hover) = (to, meters(to))
  game.keep_in_view(meters(to))
  meters(to)
}

// Taps at the cursor. A tool that draws lines takes one of these at each end. If that would order a
// work that wasn't being previewed, it only shows the cursor, and so the preview.
pub fn tap_cursor() {
  previewed = draft()
  place = move_cursor(0, 0)
  if draws_lines() and @anchor is none and @cursor_anchor is none {
    @cursor_anchor = place
  } else if draft() is none or draft() == previewed {
    use_tool(place)
    drop_line()
  }
}

// Where to draw the cursor. It shows until the pointer takes over, which takes a press while the
// keys are drawing a line.
pub fn shown_cursor() -> Vec2? {
  place = meters(try @cursor)
  if @hover == place or (@cursor_anchor is not none and @anchor is none) { place } else { none }
}
