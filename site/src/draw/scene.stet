// Draws the valley, from the ground up.
import browser
import gpu { Buffer }
import graphics { Frame }
import shading { black }
import ../camera { Camera }
import ../world { World }
import ./ground
import ./lanes
import ./paint { Look }

pub fn draw(canvas: HTMLCanvasElement, valley: World, eye: Camera) {
  frame = Frame.new(canvas)
  look = Look { time: F32(valley.seconds), blur: eye.shown().size.y / F32(frame.height) }
  frame.render_to_screen(black, (edit pass) => {
    pass.camera = eye.shown()
    pass.fill(pixel => ground.color_at(pixel.position_2d(), look))
    pass.draw_quads(
      Buffer.of(lanes.tiles(valley.town.land)),
      :premultiplied,
      tile => tile.quad(),
      (pixel, tile) => tile.color_at(pixel.position_2d(), look),
    )
  })
}
