// Which part of the valley the window shows. Places in the valley are in meters.
import shading { Camera2d, Vec2, vec2 }
import extra/gestures { Motion }
import ./rules/spot { Spot, meters_per_step }

// The map, with the river and a margin.
const valley_middle = vec2(316, 172)
const valley_size = vec2(730, 410)
pub const closest_zoom = 10

pub fn meters(at: Spot) -> Vec2 { vec2(F32(at.x), F32(at.y)) * F32(meters_per_step) }

// `window` is in the page's pixels. A zoom of 1 shows the whole valley.
pub type Camera {
  pub readonly window: Vec2 = vec2(1440, 810),
  pub readonly middle: Vec2 = valley_middle,
  pub readonly zoom: F32 = 1,
}

pub fn Camera.new() -> Camera { Camera {} }

pub fn Camera.resize(edit self, width: F64, height: F64) {
  @window = vec2(F32(max(width, 1.0)), F32(max(height, 1.0)))
  @stay_in_valley()
}

pub fn Camera.meters_per_pixel(self) -> F32 {
  max(valley_size.x / @window.x, valley_size.y / @window.y) / @zoom
}

pub fn Camera.shown(self) -> Camera2d {
  size = @window * @meters_per_pixel()
  Camera2d { top_left: @middle - size / 2, size }
}

// A tall window would show the whole valley as a thin strip, so it starts on the old town instead.
pub fn Camera.open(edit self) {
  @zoom = 1
  if @window.y > @window.x {
    @zoom = min(@shown().size.y / valley_size.y * 0.7, closest_zoom)
  }

  @middle = vec2(170, valley_middle.y)
  @stay_in_valley()
}

// The place in the valley that's under a pixel of the window.
pub fn Camera.place_at(self, x: F64, y: F64) -> Vec2 {
  @shown().top_left + vec2(F32(x), F32(y)) * @meters_per_pixel()
}

// Pans and zooms, so that what was under a gesture stays under it, as far as the valley's edge.
pub fn Camera.follow(edit self, gesture: Motion) {
  held = @place_at(gesture.x - gesture.dx, gesture.y - gesture.dy)
  @zoom = (@zoom * F32(gesture.scale)).clamp(1, closest_zoom)
  @middle += held - @place_at(gesture.x, gesture.y)
  @stay_in_valley()
}

pub fn Camera.zoom_by(edit self, scale: F64) {
  @follow(Motion { x: F64(@window.x) / 2.0, y: F64(@window.y) / 2.0, scale })
}

// Eases toward a place, for following a house.
pub fn Camera.drift_to(edit self, place: Vec2, seconds: F64) {
  @middle = place.mix(@middle, F32((seconds * -4.0).exp()))
  @stay_in_valley()
}

pub fn Camera.shows(self, place: Vec2) -> Bool {
  ((place - @middle) / @shown().size).max_abs_component() <= 0.5
}

// Pans just enough to keep a place well away from the window's edges, where the panels are.
pub fn Camera.keep_in_view(edit self, place: Vec2) {
  reach = @shown().size * 0.3
  @middle = @middle.max(place - reach).min(place + reach)
  @stay_in_valley()
}

fn Camera.stay_in_valley(edit self) {
  slack = ((valley_size - @shown().size) / 2).max(Vec2.zero())
  @middle = @middle.max(valley_middle - slack).min(valley_middle + slack)
}
