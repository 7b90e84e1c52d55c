// What the pointer, or the keyboard's cursor, does on the map.
import shading { Vec2 }
import extra/gestures
import ./camera { meters }
import ./game
import ./motion
import ./plan/choice { Verdict }
import ./rules/spot { Spot }
import ./tools { Tool }
import ./works { Work }

type Device = pointer | keys

// A line that has been begun, and not yet laid or dropped.
data Line { start: Vec2, begun_by: Device }

pub var tool = Tool.street
var pointers = gestures.Pointers.new()

// Where the pointer is in the valley, and the spot that the keys last pointed at.
var hover: Vec2? = none
var cursor: Spot? = none
var last_used = Device.pointer

// The last of these is the line in hand. There's a second only when the pointer is pressed during
// the keys' line, which is back in hand if that press turns out to be a pinch.
var lines: List<Line> = []

// A tap this many meters from a tight corner widens it, unless the tool in hand has a use for taps.
const corner_reach = 4.5

pub fn choose(chosen: Tool) {
  @tool = chosen
  drop_all_lines()
  game.stop_choosing()
}

pub fn start_choosing() {
  game.start_choosing()
  if game.is_choosing { drop_all_lines() }
}

pub fn undo() {
  drop_all_lines()
  game.undo_work()
}

// The tool is put aside while a lot is being chosen, so that a drag pans the map.
fn draws_lines() -> Bool { @tool.draws_lines and not game.is_choosing }

// The keys stay in charge while their line is in hand, so that the pointer may zoom and pan.
fn in_charge() -> Device {
  if @lines.last()?.begun_by == :keys { :keys } else { @last_used }
}

// The place that's being pointed at.
fn aim() -> Vec2? {
  match in_charge() {
    :pointer => @hover
    :keys => meters(try @cursor)
  }
}

// Where to draw the cursor, which shows only while the keys are in charge.
pub fn shown_cursor() -> Vec2? {
  if in_charge() == :keys { aim() } else { none }
}

fn has_line_by(device: Device) -> Bool { @lines.any(line => line.begun_by == device) }

fn drop_pointer_line() { @lines.retain(line => line.begun_by != :pointer) }

fn drop_all_lines() { @lines.clear() }

// The lot that a tap would choose, and what would come of that.
pub live prospect = prospect_at(aim())

fn prospect_at(place: Vec2?) -> (Spot, Verdict)? {
  if not game.is_choosing { return none }
  lot = try tools.lot_at(game.valley.town.land, try place)
  (lot, choice.consider(game.valley.town, try game.selected, lot))
}

// The work that letting go, or tapping, would order.
pub fn draft() -> Work? {
  if game.is_choosing { return none }
  (at, map) = (try aim(), game.valley.town.land)
  if @tool.work(map, @lines.last()?.start else at, at) is some(work) { return work }
  if tools.tight_corner_near(map, at, corner_reach) is some(corner) { return :widening(corner) }
  none
}

pub fn press(event: PointerEvent) {
  if event.button != 0 {
    clear()
    return
  }

  @pointers.press(event)
  place = game.eye.place_at(event.x, event.y)
  aim_pointer(place)

  // A second finger turns the line into a pinch.
  drop_pointer_line()
  if draws_lines() and @pointers.count() == 1 {
    @lines.push(Line { start: place, begun_by: :pointer })
  }
}

pub fn move(event: PointerEvent) {
  if @pointers.count() == 0 { drop_pointer_line() }
  if @pointers.move(event) is some(gesture) and not has_line_by(:pointer) {
    game.move_camera(gesture)
  }

  aim_pointer(game.eye.place_at(event.x, event.y))
}

fn aim_pointer(place: Vec2?) { (@hover, @last_used) = (place, :pointer) }

pub fn lift(event: PointerEvent) {
  // A tap may slip from nearer one corner to nearer another, but it's never a line.
  is_tap = @pointers.lift(event)
  if is_tap {
    drop_all_lines()
    use_tool(game.eye.place_at(event.x, event.y))
  } else if has_line_by(:pointer) {
    if draft() is some(work) { game.order(work) }
    drop_all_lines()
  }

  forget_pointer()
}

// Chooses a lot, or orders the work in hand, or if there's none, selects the house at this place.
fn use_tool(place: Vec2) {
  if game.is_choosing {
    if tools.lot_at(game.valley.town.land, place) is some(lot) {
      game.choose_lot(lot)
    } else {
      game.stop_choosing()
    }
  } else if draft() is some(work) {
    game.order(work)
  } else {
    game.select(motion.house_at(game.valley, place))
  }
}

pub fn cancel(event: PointerEvent) {
  @pointers.cancel(event)
  forget_pointer()
}

// The pointer has gone, and its line with it. A line that the keys began stays.
pub fn forget_pointer() {
  aim_pointer(none)
  drop_pointer_line()
}

// Nothing is pointed at or begun, as when the page opened. The tool stays in hand.
pub fn clear() {
  aim_pointer(none)
  drop_all_lines()
}

pub fn wheel(event: PointerEvent) { game.move_camera(gestures.wheel(event, always_zooms: true)) }

// Where the keys carry on from. That's the middle of the window if the cursor is out of sight, and
// isn't the end of a line.
fn cursor_or_middle() -> Spot {
  if @cursor is some(last) and (has_line_by(:keys) or game.eye.shows(meters(last))) { return last }
  tools.spot_near(game.eye.middle)
}

fn aim_keys(at: Spot) {
  (@cursor, @last_used) = (at, :keys)
  game.keep_in_view(meters(at))
}

// Moves the cursor by whole spots.
pub fn move_cursor(east: Int, south: Int) {
  from = cursor_or_middle()
  aim_keys(Spot.at(from.x + east, from.y + south) else from)
}

// Taps at the cursor. A tool that draws lines takes one of these at each end. If that would order a
// work that wasn't being previewed, it only shows the cursor, and so the preview.
pub fn tap_cursor() {
  (previewed, at) = (draft(), cursor_or_middle())
  aim_keys(at)
  if draws_lines() and @lines.is_empty() {
    @lines.push(Line { start: meters(at), begun_by: :keys })
  } else if draft() is none or draft() == previewed {
    use_tool(meters(at))
    drop_all_lines()
  }
}
