// The page: it moves the world on at each frame, and draws it.
import browser
import gpu
import graphics
import extra/zoomable/buttons
import widgets/dialog
import widgets/toasts
import widgets/tooltips
import ./camera { closest_zoom }
import ./draw/fireworks
import ./draw/marks { Mark }
import ./draw/scene { Scene }
import ./game
import ./hand
import ./help
import ./panels

var screen: HTMLCanvasElement? = none
var has_gpu: Bool? = none

// A browser may take its GPU away, as after a long sleep, and then have none for a while.
task find_gpu {
  loop {
    @has_gpu = await gpu.start()
    if @has_gpu == true {
      await gpu.lost()
      @has_gpu = none
    }

    await sleep(2s)
  }
}

// The view belongs to the town, so it outlasts the GPU.
task open_view {
  run while @screen is some(canvas)
  restart on game.town_number

  fit_camera(canvas)
  game.open_camera()
}

// A line that was begun in one town isn't laid in the next.
task clear_hand {
  restart on game.town_number

  hand.clear()
}

task play {
  run while @has_gpu == true and @screen is some(canvas)
  restart on game.town_number

  var picture = Scene(game.valley)
  var last_frame = await Window.next_frame()
  loop {
    now = await Window.next_frame()

    // A hidden tab gets no frames, so the gap is limited.
    seconds = min(now - last_frame, 250.0) / 1000.0
    game.advance(seconds)
    last_frame = now
    graphics.resize_to_display(canvas)
    fit_camera(canvas)
    picture.follow(game.valley, seconds)
    picture.draw(canvas, game.valley, game.eye, overlay())
  }
}

fn fit_camera(canvas: HTMLCanvasElement) {
  game.resize(F64(canvas.client_width), F64(canvas.client_height))
}

fn overlay() -> List<Mark> {
  var shown = marks.for_needs(game.valley)
  if game.valley.is_done() { shown.append(fireworks.sparks(game.valley.seconds)) }
  if game.selected is some(id) { shown.append(marks.for_house(game.valley, id)) }
  shown.append(marks.for_wishes(game.valley))
  if hand.prospect is some((lot, verdict)) { shown.append(marks.for_choice(lot, verdict)) }
  if hand.draft() is some(work) { shown.append(marks.for_work(work, game.valley.town)) }
  if hand.shown_cursor() is some(at) { shown.push(marks.for_cursor(at)) }
  shown
}

view Page() {
  <main class="light" on.keydown={help.press(event)}>
    <canvas
      class.looking={hand.tool == :look and not game.is_choosing}
      role="img"
      aria-label="A valley, with an old town by the river in the west and new ground in the east."
      on.mount={@screen = element}
      on.pointerdown={hand.press(event)}
      on.pointermove={hand.move(event)}
      on.pointerup={hand.lift(event)}
      on.pointercancel={hand.cancel(event)}
      on.pointerleave={hand.forget_pointer()}
      on.wheel.prevent={hand.wheel(event)}
    ></canvas>
    <header class="bar">
      <panels.Progress/>
      <div class="panel"><panels.SurveyorSwitch/><panels.Paces/><panels.Restart/><help.Help/></div>
    </header>
    <footer class="bar"><panels.Tools/><panels.Foreman/></footer>
    <buttons.Buttons
      can_zoom_in={game.eye.zoom < closest_zoom}
      can_zoom_out={game.eye.zoom > 1}
      on.zoom={game.zoom_by(value)}
    />
    <dialog.ConfirmDialog/>
    <toasts.ToastList/>
    <tooltips.Tooltips/>
    if @has_gpu == false { <p class="panel no-gpu">"This page needs WebGPU."</p> }
  </main>
}
