// What the viewer's pointer is doing on the picture.
import shading { Vec2, vec2 }
import ../life/chisel { Chisel }
import ../picture/scene { Attention }
import ./session

var pointing_at: Vec2? = none
var tool: Chisel? = none

pub live hovered = chisel.site_at(@pointing_at else Vec2.zero())
pub live attention = Attention { carving: @tool?.site }

fn on_stage(event: PointerEvent) -> Vec2 {
  size = vec2(F32(event.width), F32(event.height)).max(vec2(1, 1))
  camera = scene.camera_for(size)
  camera.top_left + vec2(F32(event.x), F32(event.y)) / size * camera.size
}

pub fn press(event: PointerEvent) {
  if event.button != 0 { return }
  at = on_stage(event)
  if chisel.site_at(at) is some(site) and session.current.can_carve(site) {
    @tool = Chisel(site, session.current.setup.hollows.get(site), at)
  }

  move(event)
}

pub fn move(event: PointerEvent) {
  @pointing_at = on_stage(event)
  if edit @tool is some(held) { held.move_to(on_stage(event)) }
  cut()
}

pub fn pass_time(seconds: F64) {
  if edit @tool is some(held) { held.hold(F32(seconds)) }
  cut()
}

pub fn release() { @tool = none }

pub fn leave() { (@tool, @pointing_at) = (none, none) }

fn cut() {
  if @tool is some(held) { session.carve(held.site, held.hollow()) }
}
