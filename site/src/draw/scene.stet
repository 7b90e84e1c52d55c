// Draws the valley, from the ground up.
import browser
import gpu { Buffer }
import graphics { Frame, RenderPass }
import shading { black, vec2 }
import ../camera { Camera, meters }
import ../world { World }
import ./ground
import ./houses { Figure }
import ./lanes { Tile }
import ./lots { Lot }
import ./paint { Look }
import ./trees { Tree }

// What seldom changes, and so is kept on the GPU from frame to frame.
pub type Scene { tiles: Buffer<Tile>, lots: Buffer<Lot>, trees: Buffer<Tree> }

pub fn Scene.new(valley: World) -> Scene {
  map = valley.town.land
  Scene {
    tiles: Buffer.of(lanes.tiles(map)),
    lots: Buffer.of(valley.town.houses.map(one => Lot.of(map, one.rest(), one.width, 1))),
    trees: Buffer.of(trees.trees(map)),
  }
}

pub fn Scene.draw(self, canvas: HTMLCanvasElement, valley: World, eye: Camera) {
  frame = Frame.new(canvas)
  look = Look { time: F32(valley.seconds), blur: eye.shown().size.y / F32(frame.height) }
  figures = Buffer.of(figures_in(valley))
  frame.render_to_screen(black, (edit pass) => {
    pass.camera = eye.shown()
    @draw_ground(edit pass, look)
    @draw_shadows(edit pass, figures, look)
    draw_all(edit pass, @trees, look)
    draw_all(edit pass, figures, look)
  })
}

fn Scene.draw_ground(self, edit pass: RenderPass, look: Look) {
  pass.fill(pixel => ground.color_at(pixel.position_2d(), look))
  draw_all(edit pass, @lots, look)
  draw_all(edit pass, @tiles, look)
}

fn draw_all<T: paint.Painted + Plain>(edit pass: RenderPass, items: Buffer<T>, look: Look) {
  pass.draw_quads(
    items,
    :premultiplied,
    item => item.quad(),
    (pixel, item) => item.color_at(pixel.position_2d(), look),
  )
}

fn Scene.draw_shadows(self, edit pass: RenderPass, figures: Buffer<Figure>, look: Look) {
  pass.draw_quads(
    @trees,
    :alpha,
    tree => tree.shadow(look).quad(),
    (pixel, tree) => tree.shadow(look).color_at(pixel.position_2d(), look),
  )
  pass.draw_quads(
    figures,
    :alpha,
    one => one.shadow(look).quad(),
    (pixel, one) => one.shadow(look).color_at(pixel.position_2d(), look),
  )
}

// The houses, from north to south, so that nearer ones are drawn over farther ones.
fn figures_in(valley: World) -> List<Figure> {
  var figures = List<Figure>()
  for id, one in valley.town.houses {
    figures.push(Figure.of(id, one.width, meters(one.rest()), 0))
  }

  figures.sorted_by(one => one.at.y.to_int_clamped())
}
