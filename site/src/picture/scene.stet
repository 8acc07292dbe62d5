// Puts the picture together, from far to near.
import browser
import gpu
import graphics { Frame, RenderPass }
import shading { Camera2d, Vec2, black, vec2 }
import ../life/stage
import ../life/world { World }
import ./cutaway
import ./landscape
import ./leaf { Leaf }
import ./light { Light }
import ./limb { Limb }
import ./plants { Plants }

// What never changes is sent to the GPU once.
pub type Scene { limbs: gpu.Buffer<Limb>, leaves: gpu.Buffer<Leaf> }

pub fn Scene.new() -> Scene {
  grown = Plants()
  Scene { limbs: gpu.Buffer.of(grown.limbs), leaves: gpu.Buffer.of(grown.leaves) }
}

// The view from a canvas of this size. It has the whole stage in its middle, and more of the sky
// and the meadow wherever there's room.
pub fn camera_for(canvas_size: Vec2) -> Camera2d {
  size = canvas_size * max(stage.size.x / canvas_size.x, stage.size.y / canvas_size.y)
  Camera2d { top_left: (stage.size - size) / 2, size }
}

pub fn Scene.draw(self, canvas: HTMLCanvasElement, world: World) {
  frame = Frame.new(canvas)
  camera = camera_for(vec2(F32(frame.width), F32(frame.height)))
  light = Light(world, camera.size.y / F32(frame.height))
  frame.render_to_screen(black, (edit pass) => {
    pass.camera = camera
    @draw_wood(edit pass, light)
    draw_hollows(edit pass, world, light)
  })
}

fn Scene.draw_wood(self, edit pass: RenderPass, light: Light) {
  pass.fill(pixel => landscape.color_at(pixel.position_2d(), light))
  pass.draw_quads(
    @limbs,
    :alpha,
    limb => limb.quad(),
    (pixel, limb) => limb.color_at(pixel.position_2d(), light),
  )
  pass.draw_quads(
    @leaves,
    :alpha,
    leaf => leaf.quad(light),
    (pixel, leaf) => leaf.color_at(pixel.uv, light),
  )
}

fn draw_hollows(edit pass: RenderPass, world: World, light: Light) {
  pass.draw_quads(gpu.Buffer.of(cutaway.all_in(world)), :alpha, hollow => hollow.quad(), (pixel, hollow) => hollow.color_at(pixel.position_2d(), light))
}
