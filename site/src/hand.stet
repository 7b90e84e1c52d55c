// What the pointer does on the map.
import extra/gestures
import ./game

var pointers = gestures.Pointers.new()

pub fn press(event: PointerEvent) { @pointers.press(event) }

pub fn move(event: PointerEvent) {
  if @pointers.move(event) is some(gesture) { game.move_camera(gesture) }
}

pub fn lift(event: PointerEvent) { @pointers.lift(event) }

pub fn cancel(event: PointerEvent) { @pointers.cancel(event) }

pub fn wheel(event: PointerEvent) { game.move_camera(gestures.wheel(event, always_zooms: true)) }
