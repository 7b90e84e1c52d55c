// The page: it moves the world on at each frame, and draws it.
import browser
import gpu
import graphics
import ./draw/scene { Scene }
import ./game

var screen: HTMLCanvasElement? = none
var has_gpu: Bool? = none

// A browser may take its GPU away, as after a long sleep, and then have none for a while.
task find_gpu {
  loop {
    @has_gpu = await gpu.start()
    if @has_gpu == true {
      await gpu.lost()
      @has_gpu = none
    }

    await sleep(2s)
  }
}

task play {
  run while @has_gpu == true and @screen is some(canvas)

  var picture = Scene(game.valley)
  var last_frame = await Window.next_frame()
  loop {
    now = await Window.next_frame()

    // A hidden tab gets no frames, so the gap is limited.
    seconds = min(now - last_frame, 250.0) / 1000.0
    game.advance(seconds)
    last_frame = now
    graphics.resize_to_display(canvas)
    game.resize(F64(canvas.client_width), F64(canvas.client_height))
    picture.follow(game.valley, seconds)
    picture.draw(canvas, game.valley, game.eye)
  }
}

view Page() {
  <main>
    <canvas
      role="img"
      aria-label="A valley, with an old town by the river in the west and new ground in the east."
      on.mount={@screen = element}
    ></canvas>
    if @has_gpu == false { <p class="no-gpu">"This page needs WebGPU."</p> }
  </main>
}
