// Draws the valley, from the ground up.
import browser
import gpu { Buffer }
import graphics { Frame, RenderPass }
import shading { black }
import ../camera { Camera }
import ../rules/land { Land }
import ../world { World }
import ./cast
import ./ground
import ./houses { Figure }
import ./lanes { Tile }
import ./light
import ./lots { Lot }
import ./marks { Mark }
import ./paint { Look }
import ./puffs
import ./rigs { Rig }
import ./sheep { Sheep }
import ./trees { Tree }
import ./water { Banks }

// What seldom changes, and so is kept on the GPU from frame to frame. It shows `land` at `beat`.
pub type Scene {
  land: Land,
  beat: Int,
  tiles: Buffer<Tile>,
  lots: Buffer<Lot>,
  flock: Buffer<Sheep>,
  trees: Buffer<Tree>,
  woods: List<Tree>,
  banks: List<Banks>,
}

pub fn Scene.new(valley: World) -> Scene {
  (map, woods) = (valley.town.land, trees.woods())
  Scene {
    land: map,
    beat: valley.town.now,
    tiles: Buffer.of(lanes.tiles(map)),
    lots: Buffer.of(cast.all_lots(valley)),
    flock: Buffer.of(sheep.flock(valley)),
    trees: Buffer.of(trees.on_map(map) + woods),
    woods,
    banks: water.banks_of(valley.river.bank),
  }
}

pub fn Scene.follow(edit self, valley: World, seconds: F64) {
  for row, goal in water.banks_of(valley.river.bank) { @banks[row].ease(goal, F32(seconds)) }

  map = valley.town.land
  if map == @land and valley.town.now == @beat { return }
  @beat = valley.town.now
  @lots = Buffer.of(cast.all_lots(valley))
  @flock = Buffer.of(sheep.flock(valley))

  if map == @land { return }
  @land = map
  @tiles = Buffer.of(lanes.tiles(map))
  @trees = Buffer.of(trees.on_map(map) + @woods)
}

pub fn Scene.draw(self, canvas: HTMLCanvasElement, valley: World, eye: Camera, overlay: [Mark]) {
  var frame = Frame.new(canvas)
  look = light.look_at(valley.seconds, eye.shown().size.y / F32(frame.height))
  (figures, rigs_out) = (cast.figures(valley), cast.rigs_out(valley))
  unlit = frame.render_to_texture(frame.width, frame.height, black.opaque(), (edit pass) => {
    pass.camera = eye.shown()
    @draw_ground(edit pass, look)
    draw_all(edit pass, Buffer.of(puffs.low(valley)), look)
    @draw_standing(edit pass, Buffer.of(figures), Buffer.of(rigs_out), look)
    draw_all(edit pass, Buffer.of(puffs.chimney_smoke(valley)), look)
  })

  lighting = frame.render_to_texture(
    frame.width / 3 + 1,
    frame.height / 3 + 1,
    black.opaque(),
    (edit pass) => {
      pass.camera = eye.shown()
      pass.fill(pixel => light.from_sky(pixel.position_2d(), look))
      draw_all(edit pass, Buffer.of(light.glows(figures, rigs_out)), look)
    },
  )

  frame.render_to_screen(black, (edit pass) => {
    pass.camera = eye.shown()
    pass.fill(
      pixel => light.lit(unlit.sample(pixel.uv).rgb(), lighting.sample(pixel.uv).rgb(), look)
    )
    draw_all(edit pass, Buffer.of(overlay), look)
  })
}

fn Scene.draw_standing(
  self,
  edit pass: RenderPass,
  figures: Buffer<Figure>,
  rigs_out: Buffer<Rig>,
  look: Look,
) {
  @draw_shadows(edit pass, figures, look)
  draw_all(edit pass, @flock, look)
  draw_all(edit pass, @trees, look)
  draw_all(edit pass, rigs_out, look)
  draw_all(edit pass, figures, look)
}

fn Scene.draw_ground(self, edit pass: RenderPass, look: Look) {
  pass.fill(pixel => ground.color_at(pixel.position_2d(), look))
  draw_all(edit pass, @lots, look)
  draw_all(edit pass, @tiles, look)
  banks = Buffer.of(@banks)
  pass.fill_with_alpha(
    :premultiplied,
    pixel => water.color_at(pixel.position_2d(), banks.items(), look),
  )
}

fn draw_all<T: paint.Painted + Plain>(edit pass: RenderPass, items: Buffer<T>, look: Look) {
  pass.draw_quads(
    items,
    :premultiplied,
    item => item.quad(),
    (pixel, item) => item.color_at(pixel.position_2d(), look),
  )
}

fn Scene.draw_shadows(self, edit pass: RenderPass, figures: Buffer<Figure>, look: Look) {
  pass.draw_quads(
    @trees,
    :alpha,
    tree => tree.shadow(look).quad(),
    (pixel, tree) => tree.shadow(look).color_at(pixel.position_2d(), look),
  )
  pass.draw_quads(
    figures,
    :alpha,
    one => one.shadow(look).quad(),
    (pixel, one) => one.shadow(look).color_at(pixel.position_2d(), look),
  )
}
