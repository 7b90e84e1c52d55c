// The page's state, and what the player can do to it.
import router
import shading { Vec2 }
import extra/gestures { Motion }
import widgets/toasts
import ./camera { Camera }
import ./motion
import ./rules/spot { Spot }
import ./tally { Tally }
import ./undo
import ./works { Work }
import ./world { World }

pub table Pace | rate: F64 | label: Str {
  paused       | 0.0       | "Pause"
  steady       | 1.0       | "Play"
  hurried      | 3.0       | "Hurry"
}

const following_zoom = 4.0

pub var town_number = 1
pub var valley = World(1)
pub var eye = Camera()
pub var pace = Pace.steady
pub var selected: Int? = none
pub var is_following = false

// Whether the next tap is to pick a lot for the selected house.
pub var is_choosing = false
pub live counts = Tally.of(@valley.town)

var has_played = false

// A town isn't saved, so leaving the page loses it.
task guard_works {
  run while @has_played and not @valley.is_done()

  await router.ask_before_leaving("Leave this town? It isn't saved.")
}

pub fn advance(seconds: F64) {
  @valley.advance(seconds * @pace.rate)
  if not can_choose() { @is_choosing = false }
  if @is_following and @selected is some(id) {
    @eye.drift_to(motion.center_of(@valley, @valley.town.houses[id]), seconds)
  }
}

pub fn set_pace(chosen: Pace) { @pace = chosen }

pub fn resize(width: F64, height: F64) { @eye.resize(width, height) }

pub fn open_camera() { @eye.open() }

pub fn move_camera(gesture: Motion) {
  if gesture.dx != 0.0 or gesture.dy != 0.0 { @is_following = false }
  @eye.follow(gesture)
}

pub fn keep_in_view(place: Vec2) {
  @is_following = false
  @eye.keep_in_view(place)
}

pub fn zoom_by(scale: F64) { @eye.zoom_by(scale) }

pub fn set_surveyor(is_on: Bool) { @valley.has_surveyor = is_on }

pub fn order(work: Work) {
  if work.preview(@valley.town).refusal is some(refusal) {
    toasts.show(refusal.message, kind: :warning)
  } else if work.is_stranded(@valley.town) {
    toasts.show("No house can get there until it's joined to a road.", kind: :warning)
  }

  if @valley.order(work) { @has_played = true }
}

pub fn undo_work() {
  match @valley.undo() {
    :undone(work) => toasts.show(undo.report_of(work))
    :refused(refusal) => toasts.show(refusal.message, kind: :warning)
  }
}

pub fn select(id: Int?) {
  (@selected, @is_following, @is_choosing) = (id, false, false)
}

pub fn can_choose() -> Bool {
  @selected is some(id) and @valley.town.houses[id].is_waiting()
}

pub fn start_choosing() { @is_choosing = can_choose() }

pub fn stop_choosing() { @is_choosing = false }

// After a refusal, the player may try another lot.
pub fn choose_lot(lot: Spot) {
  id = @selected else return
  if @valley.choose(id, lot) is some(refusal) {
    toasts.show(refusal.message, kind: :warning)
  } else {
    (@is_choosing, @has_played) = (false, true)
  }
}

pub fn release_lot() {
  if @selected is some(id) { @valley.release(id) }
}

pub live is_flagged = @selected is some(id) and @valley.planner.flagged.has(id)

pub fn set_flag(is_on: Bool) {
  id = @selected else return
  @valley.set_flag(id, is_on)
  if @valley.planner.flagged.has(id) { @has_played = true }
}

pub fn follow_selected() {
  @is_following = true
  @eye.zoom_by(max(following_zoom / F64(@eye.zoom), 1.0))
}

pub fn next_town() {
  @town_number += 1
  has_surveyor = @valley.has_surveyor
  @valley = World(@town_number)
  @valley.has_surveyor = has_surveyor
  (@pace, @has_played) = (:steady, false)
  select(none)
}
