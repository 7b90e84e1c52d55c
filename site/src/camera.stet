// Which part of the valley the window shows. Places in the valley are in meters.
import shading { Camera2d, Vec2, vec2 }
import ./rules/spot { Spot, meters_per_step }

// The map, with the river and a margin.
const valley_middle = vec2(316, 172)
const valley_size = vec2(730, 410)

pub fn meters(at: Spot) -> Vec2 { vec2(F32(at.x), F32(at.y)) * F32(meters_per_step) }

// `window` is in the page's pixels. A zoom of 1 shows the whole valley.
pub type Camera {
  window: Vec2 = vec2(1440, 810),
  middle: Vec2 = valley_middle,
  pub readonly zoom: F32 = 1,
}

pub fn Camera.new() -> Camera { Camera {} }

pub fn Camera.resize(edit self, width: F64, height: F64) {
  @window = vec2(F32(max(width, 1.0)), F32(max(height, 1.0)))
}

pub fn Camera.meters_per_pixel(self) -> F32 {
  max(valley_size.x / @window.x, valley_size.y / @window.y) / @zoom
}

pub fn Camera.shown(self) -> Camera2d {
  size = @window * @meters_per_pixel()
  Camera2d { top_left: @middle - size / 2, size }
}
