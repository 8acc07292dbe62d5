// Puts the picture together, from far to near.
import browser
import graphics { Frame }
import shading { Camera2d, Vec2, black, vec2 }
import ../life/stage
import ../life/world { World }
import ./landscape
import ./light { Light }

// The view from a canvas of this size. It has the whole stage in its middle, and more of the sky
// and the meadow wherever there's room.
pub fn camera_for(canvas_size: Vec2) -> Camera2d {
  size = canvas_size * max(stage.size.x / canvas_size.x, stage.size.y / canvas_size.y)
  Camera2d { top_left: (stage.size - size) / 2, size }
}

pub fn draw(canvas: HTMLCanvasElement, world: World) {
  frame = Frame.new(canvas)
  camera = camera_for(vec2(F32(frame.width), F32(frame.height)))
  light = Light(world, camera.size.y / F32(frame.height))
  frame.render_to_screen(black, (edit pass) => {
    pass.camera = camera
    pass.fill(pixel => landscape.color_at(pixel.position_2d(), light))
  })
}
