// Opens the page in a tab that has a GPU, works it as a player would, and finds places of the
// valley in its picture.
import test_tabs { BrowserTab, TestColor, css, open_blank_tab, wait }
import ./places { short_line }
import ./rules/land { end_of }
import ./rules/spot { Spot }

pub const dust_settles = 1500ms
pub const stranded_warning = "No house can get there until it's joined to a road."
pub const nothing_to_undo = "Nothing to undo."

pub fn open_valley(has_touch: Bool = false, width: Int = 1095, height: Int = 615) -> BrowserTab {
  tab = open_blank_tab()
  tab.add_gpu()
  if has_touch { tab.add_touch_screen() }
  tab.resize(width, height)
  tab.set_frame_rate(4)
  tab.set_gpu_drawing(false)
  tab.visit("/")
  tab
}

pub fn open_paused() -> BrowserTab {
  tab = open_valley()
  tab.click("Pause")
  tab
}

pub fn open_with_short_street() -> BrowserTab {
  tab = open_paused()
  lay_short_street(tab)
  tab
}

// It's paused, and shows the whole valley.
pub fn open_on_phone(width: Int = 390, height: Int = 800) -> BrowserTab {
  tab = open_valley(has_touch: true, width: width, height: height)
  for control in ["Pause", "Show all"] { tab.tap(control) }
  tab
}

// Drawing is slow without a real GPU, so it's only on for the frames that a test looks at.
pub fn redraw(tab: BrowserTab) {
  tab.set_gpu_drawing(true)
  wait(500ms)
  tab.set_gpu_drawing(false)
}

// This is worked out by hand for the usual window, and not by the page's camera.
pub fn pixel_of(x_meters: F64, y_meters: F64) -> (F64, F64) {
  ((x_meters + 49.0) * 1.5, (y_meters + 33.0) * 1.5)
}

// The color at some meters east and south of a spot's middle.
pub fn color_near(tab: BrowserTab, at: Spot, east: F64 = 0.0, south: F64 = 0.0) -> TestColor {
  (x, y) = pixel_of(F64(at.x * 7) + east, F64(at.y * 7) + south)
  tab.color_at(css("canvas"), x, y)
}

pub fn point_at(tab: BrowserTab, at: Spot) {
  (x, y) = pixel_of(F64(at.x * 7), F64(at.y * 7))
  tab.point_at(css("canvas"), x, y)
}

pub fn tap(tab: BrowserTab, at: Spot) {
  point_at(tab, at)
  tab.pointer_down()
  tab.pointer_up()
}

// Drags from one spot to another, and doesn't let go.
pub fn begin_drag(tab: BrowserTab, from: Spot, to: Spot) {
  point_at(tab, from)
  tab.pointer_down()
  point_at(tab, to)
}

pub fn drag(tab: BrowserTab, from: Spot, to: Spot) {
  begin_drag(tab, from, to)
  tab.pointer_up()
}

pub fn lay_short_street(tab: BrowserTab) { drag(tab, short_line[0], end_of(short_line)) }

// Touches a spot while a phone's window shows the whole valley. This is worked out by hand.
pub fn touch(tab: BrowserTab, at: Spot) {
  scale = 390.0 / 730.0
  tab.finger_down(
    css("canvas"),
    195.0 + F64(at.x * 7 - 316) * scale,
    400.0 + F64(at.y * 7 - 172) * scale,
  )
  tab.finger_up()
}

// Moves the keyboard's cursor by whole spots. It starts at (45, 25), in the middle of the window.
pub fn steer(tab: BrowserTab, east: Int, south: Int) {
  for _ in 0..east.abs() {
    tab.press(if east > 0 { "d" } else { "a" })
  }

  for _ in 0..south.abs() {
    tab.press(if south > 0 { "s" } else { "w" })
  }
}

pub fn choose(tab: BrowserTab, house: Spot, lot: Spot) {
  tap(tab, house)
  tab.click("Choose lot")
  tap(tab, lot)
}

// Whether the foreman's panel has these words.
pub fn says(tab: BrowserTab, words: Str) -> Bool { tab.has_text(css(".foreman"), words) }

// All that the toasts say. It waits until they've gone, so the next call has just the new ones.
pub fn news(tab: BrowserTab) -> Text {
  said = tab.texts(css(".toasts [data-kind]")).join(" ").replace(" ×", "")
  wait(6s)
  said
}

// Whether some pixel passes a test, along a short line that runs east from a spot.
pub fn any_east_of(
  tab: BrowserTab,
  at: Spot,
  from: F64,
  to: F64,
  passes: fn(TestColor) -> Bool,
) -> Bool {
  var east = from
  while east <= to {
    if passes(color_near(tab, at, east: east)) { return true }
    east += 0.6
  }

  false
}

pub fn is_white(color: TestColor) -> Bool { min(color.r, min(color.g, color.b)) > 205 }

pub fn is_water(color: TestColor) -> Bool { color.b > color.g > color.r + 30 }

pub fn is_green(color: TestColor) -> Bool { color.g > color.r + 10 and color.g > color.b + 30 }

pub fn is_sandy(color: TestColor) -> Bool { color.r > color.g > color.b + 25 and color.b > 90 }

pub fn is_gray(color: TestColor) -> Bool { color.r >= color.g >= color.b > color.r - 50 }

pub fn is_pink(color: TestColor) -> Bool { color.r > color.b > color.g + 40 }

pub fn is_red(color: TestColor) -> Bool { color.r > color.g + 80 and not is_pink(color) }

pub fn is_yellow(color: TestColor) -> Bool { color.r > 230 and color.g > 170 and color.b < 100 }

// Roofs go from straw through orange, red, blue and plum to teal.
pub fn has_roof_for(color: TestColor, width: Int) -> Bool {
  TestColor { r, g, b, .. } = color
  match width {
    5 => r > g > b + 50 and g * 4 > r * 3
    6 => r > g > b + 30 and g * 3 < r * 2
    7 => r > g * 2 and r > b * 2
    8 => b > g > r + 15
    9 => b > g + 25 and r > g + 25
    else => g > r * 2 and b > r * 2
  }
}
