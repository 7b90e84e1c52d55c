// What the pointer does on the map.
import shading { Vec2 }
import extra/gestures
import ./game
import ./motion
import ./tools { Tool }
import ./works { Work }

pub var tool = Tool.street
var pointers = gestures.Pointers.new()

// Where the pointer is in the valley, and where it was pressed if it's drawing a line.
var hover: Vec2? = none
var anchor: Vec2? = none

// A tap this many meters from a tight corner widens it, unless the tool in hand has a use for taps.
const corner_reach = 4.5

pub fn choose(chosen: Tool) {
  @tool = chosen
  @anchor = none
}

// The work that letting go, or tapping, would order.
pub fn draft() -> Work? {
  (at, map) = (try @hover, game.valley.town.land)
  if @tool.work(map, @anchor else at, at) is some(work) { return work }
  if tools.tight_corner_near(map, at, corner_reach) is some(corner) { return :widening(corner) }
  none
}

pub fn press(event: PointerEvent) {
  if event.button != 0 { return }
  @pointers.press(event)
  @hover = game.eye.place_at(event.x, event.y)

  // A second finger turns the line into a pinch.
  @anchor = if @tool.draws_lines and @pointers.count() == 1 { @hover } else { none }
}

pub fn move(event: PointerEvent) {
  if @pointers.move(event) is some(gesture) and @anchor is none { game.move_camera(gesture) }
  @hover = game.eye.place_at(event.x, event.y)
}

pub fn lift(event: PointerEvent) {
  // A tap may slip from nearer one corner to nearer another, but it's never a line.
  is_tap = @pointers.lift(event)
  if is_tap { @anchor = none }
  if (is_tap or @anchor is not none) and draft() is some(work) {
    game.order(work)
  } else if is_tap {
    game.select(motion.house_at(game.valley, game.eye.place_at(event.x, event.y)))
  }

  drop()
}

pub fn cancel(event: PointerEvent) {
  @pointers.cancel(event)
  drop()
}

pub fn drop() { (@hover, @anchor) = (none, none) }

pub fn wheel(event: PointerEvent) { game.move_camera(gestures.wheel(event, always_zooms: true)) }
