// Opens the page in a tab that has a GPU, and finds places of the valley in its picture.
import test_tabs { BrowserTab, TestColor, css, open_blank_tab, wait }
import ./rules/spot { Spot }

pub fn open_valley(has_touch: Bool = false) -> BrowserTab {
  tab = open_blank_tab()
  tab.add_gpu()
  if has_touch { tab.add_touch_screen() }
  tab.resize(1095, 615)
  tab.set_frame_rate(4)
  tab.set_gpu_drawing(false)
  tab.visit("/")
  tab
}

// Drawing is slow without a real GPU, so it's only on for the frames that a test looks at.
pub fn redraw(tab: BrowserTab) {
  tab.set_gpu_drawing(true)
  wait(500ms)
  tab.set_gpu_drawing(false)
}

// This is worked out by hand for the window above, and not by the page's camera.
pub fn pixel_of(x_meters: F64, y_meters: F64) -> (F64, F64) {
  ((x_meters + 49.0) * 1.5, (y_meters + 33.0) * 1.5)
}

// The color at some meters east and south of a spot's middle.
pub fn color_near(tab: BrowserTab, at: Spot, east: F64 = 0.0, south: F64 = 0.0) -> TestColor {
  (x, y) = pixel_of(F64(at.x * 7) + east, F64(at.y * 7) + south)
  tab.color_at(css("canvas"), x, y)
}

pub fn point_at(tab: BrowserTab, at: Spot) {
  (x, y) = pixel_of(F64(at.x * 7), F64(at.y * 7))
  tab.point_at(css("canvas"), x, y)
}

pub fn tap(tab: BrowserTab, at: Spot) {
  point_at(tab, at)
  tab.pointer_down()
  tab.pointer_up()
}

// Moves the keyboard's cursor by whole spots. It starts at (45, 25), in the middle of the window.
pub fn steer(tab: BrowserTab, east: Int, south: Int) {
  for _ in 0..east.abs() {
    tab.press(if east > 0 { "d" } else { "a" })
  }

  for _ in 0..south.abs() {
    tab.press(if south > 0 { "s" } else { "w" })
  }
}

// Whether some pixel passes a test, along a short line that runs east from a spot.
pub fn any_east_of(
  tab: BrowserTab,
  at: Spot,
  from: F64,
  to: F64,
  passes: fn(TestColor) -> Bool,
) -> Bool {
  var east = from
  while east <= to {
    if passes(color_near(tab, at, east: east)) { return true }
    east += 0.6
  }

  false
}

pub fn is_white(color: TestColor) -> Bool { min(color.r, min(color.g, color.b)) > 205 }

pub fn is_water(color: TestColor) -> Bool { color.b > color.g > color.r + 30 }

pub fn is_green(color: TestColor) -> Bool { color.g > color.r + 10 and color.g > color.b + 30 }

pub fn is_sandy(color: TestColor) -> Bool { color.r > color.g > color.b + 25 and color.b > 90 }

pub fn is_gray(color: TestColor) -> Bool { color.r >= color.g >= color.b > color.r - 50 }

// Roofs go from straw through orange, red, blue and plum to teal.
pub fn has_roof_for(color: TestColor, width: Int) -> Bool {
  TestColor { r, g, b, .. } = color
  match width {
    5 => r > g > b + 50 and g * 4 > r * 3
    6 => r > g > b + 30 and g * 3 < r * 2
    7 => r > g * 2 and r > b * 2
    8 => b > g > r + 15
    9 => b > g + 25 and r > g + 25
    else => g > r * 2 and b > r * 2
  }
}
