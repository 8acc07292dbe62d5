// Puts the picture together, from far to near.
import browser
import gpu
import graphics { Frame, RenderPass, Texture }
import shading { Camera2d, Quad, Vec2, black, vec2 }
import ../life/journey { Journey }
import ../life/stage
import ../life/world { World }
import ../rules/election { ScoutId }
import ../rules/hollow { Site }
import ./bee { Bee }
import ./carving
import ./cutaway
import ./evening
import ./landscape
import ./leaf { Leaf }
import ./lens { Lens, Ring }
import ./light { Light }
import ./limb { Limb }
import ./plants { Plants }
import ./signs
import ./swarm

// What the viewer is busy with.
pub data Attention { carving: Site?, lens: Lens?, followed: ScoutId? }

// What never changes is sent to the GPU once.
pub type Scene { limbs: gpu.Buffer<Limb>, leaves: gpu.Buffer<Leaf>, seats: gpu.Buffer<Vec2> }

pub fn Scene.new() -> Scene {
  grown = Plants()
  Scene {
    limbs: gpu.Buffer.of(grown.limbs),
    leaves: gpu.Buffer.of(grown.leaves),
    seats: gpu.Buffer.of(swarm.worker_seats()),
  }
}

// The view from a canvas of this size. It has the whole stage in its middle, and more of the sky
// and the meadow wherever there's room. style.css places the labels in the same way.
pub fn camera_for(canvas_size: Vec2) -> Camera2d {
  size = canvas_size * max(stage.size.x / canvas_size.x, stage.size.y / canvas_size.y)
  Camera2d { top_left: (stage.size - size) / 2, size }
}

pub fn Scene.draw(self, canvas: HTMLCanvasElement, world: World, attention: Attention) {
  var frame = Frame.new(canvas)
  camera = camera_for(vec2(F32(frame.width), F32(frame.height)))
  light = Light(world, camera.size.y / F32(frame.height))
  followed = attention.followed.map(id => swarm.scouts(world, light)[id])
  close_up = attention.lens.map(lens => @magnify(edit frame, lens, followed, world, light))
  frame.render_to_screen(black, (edit pass) => {
    pass.camera = camera
    @draw_world(edit pass, world, light)
    if attention.carving is some(site) {
      leaf.draw_all(edit pass, gpu.Buffer.of(carving.chips(site, light.time)), light)
    }

    if attention.lens is some(lens) and close_up is some(picture) {
      draw_lens(edit pass, lens, picture, light)
      if followed is some(scout) { draw_ring(edit pass, lens.ring_around(scout), light) }
    }
  })
}

fn Scene.magnify(
  self,
  edit frame: Frame,
  lens: Lens,
  followed: Bee?,
  world: World,
  light: Light,
) -> Texture {
  // It has twice the pixels that it needs, since it seldom lines up with the screen's.
  side = (4 * lens.radius / light.pixel).to_int_clamped(1, 2048)
  frame.render_to_texture(side, side, black.opaque(), (edit pass) => {
    pass.camera = lens.camera()
    near_light = Light { ..light, pixel: lens.camera().size.y / F32(side) }
    @draw_world(edit pass, world, near_light)

    // In a crowd, her ring would otherwise show the color of whoever is on top of her.
    if followed is some(scout) { draw_bees(edit pass, gpu.Buffer.of([scout]), near_light) }
  })
}

fn Scene.draw_world(self, edit pass: RenderPass, world: World, light: Light) {
  @draw_wood(edit pass, light)
  draw_hollows(edit pass, world, light)
  draw_core(edit pass, world)
  draw_bees(edit pass, swarm.workers(@seats, world, light), light)
  draw_signs(edit pass, world, light)
  draw_bees(edit pass, gpu.Buffer.of(swarm.scouts(world, light)), light)
  draw_sparks(edit pass, world, light)
  draw_glows(edit pass, world, light)
}

fn Scene.draw_wood(self, edit pass: RenderPass, light: Light) {
  pass.fill(pixel => landscape.color_at(pixel.position_2d(), light))
  pass.draw_quads(
    @limbs,
    :alpha,
    limb => limb.quad(),
    (pixel, limb) => limb.color_at(pixel.position_2d(), light),
  )
  leaf.draw_all(edit pass, @leaves, light)
}

fn draw_hollows(edit pass: RenderPass, world: World, light: Light) {
  pass.draw_quads(
    gpu.Buffer.of(carving.marks(world)),
    :alpha,
    mark => mark.quad(),
    (pixel, mark) => mark.color_at(pixel.position_2d(), light),
  )
  pass.draw_quads(
    gpu.Buffer.of(cutaway.all_in(world)),
    :alpha,
    hollow => hollow.quad(),
    (pixel, hollow) => hollow.color_at(pixel.position_2d(), light),
  )
  pass.draw_quads(
    gpu.Buffer.of(carving.outlines(world)),
    :alpha,
    outline => outline.quad(),
    (pixel, outline) => outline.color_at(pixel.position_2d(), light),
  )
}

fn draw_core(edit pass: RenderPass, world: World) {
  pass.draw_quads(
    gpu.Buffer.of([Journey.of(world).density()]),
    :alpha,
    _ => Quad.square(stage.cluster_center, 24),
    (pixel, density) => swarm.core_color(pixel.position_2d(), density),
  )
}

fn draw_bees(edit pass: RenderPass, bees: gpu.Buffer<Bee>, light: Light) {
  pass.draw_quads(
    bees,
    :premultiplied,
    bee => bee.quad(),
    (pixel, bee) => bee.color_at(pixel.uv, light),
  )
}

fn draw_signs(edit pass: RenderPass, world: World, light: Light) {
  pass.draw_quads(
    gpu.Buffer.of(signs.ripples(world.debate)),
    :alpha,
    ripple => ripple.quad(),
    (pixel, ripple) => ripple.color_at(pixel.position_2d(), light),
  )
  pass.draw_quads(
    gpu.Buffer.of(signs.streaks(world.debate)),
    :alpha,
    streak => streak.quad(),
    (pixel, streak) => streak.color_at(pixel.uv),
  )
}

fn draw_sparks(edit pass: RenderPass, world: World, light: Light) {
  pass.draw_quads(
    gpu.Buffer.of(signs.sparks(world.debate)),
    :alpha,
    spark => spark.quad(),
    (pixel, spark) => spark.color_at(pixel.position_2d(), light),
  )
}

fn draw_glows(edit pass: RenderPass, world: World, light: Light) {
  pass.draw_quads(
    gpu.Buffer.of(evening.glows(world, light)),
    :add,
    glow => glow.quad(),
    (pixel, glow) => glow.color_at(pixel.position_2d()),
  )
}

fn draw_lens(edit pass: RenderPass, lens: Lens, close_up: Texture, light: Light) {
  pass.draw_quads(
    gpu.Buffer.of([lens]),
    :alpha,
    glass => glass.quad(),
    (pixel, glass) => glass.color_at(
      pixel.position_2d(),
      pixel.sample(close_up, pixel.uv).rgb(),
      light,
    ),
  )
}

fn draw_ring(edit pass: RenderPass, ring: Ring, light: Light) {
  pass.draw_quads(
    gpu.Buffer.of([ring]),
    :alpha,
    mark => mark.quad(),
    (pixel, mark) => mark.color_at(pixel.position_2d(), light),
  )
}
