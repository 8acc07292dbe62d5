// What the viewer's pointer is doing on the picture and the sliders.
import browser
import shading { Vec2, vec2 }
import ../life/chisel { Chisel }
import ../life/setup { Setting }
import ../life/stage
import ../picture/lens { Lens }
import ../picture/scene { Attention }
import ../rules/election { ScoutId, scout_count }
import ./session

const click_reach: F32 = 3

var pointing_at: Vec2? = none
var tool: Chisel? = none
var carving_pointer = 0
var wild_dawns_at_press = 0
pub var followed: ScoutId? = none

pub live hovered = chisel.site_at(@pointing_at else Vec2.zero())
pub live attention = Attention { carving: @tool?.site, lens: place_lens(), followed: @followed }

// The lens stays with the scout who's being followed, or else with a pointer over the cluster.
fn place_lens() -> Lens? {
  if @followed is some(id) {
    return Lens { at: session.current.debate.bodies[id].trail[1], radius: 9 }
  }

  at = try @pointing_at
  if is_on_cluster(at) { Lens { at, radius: 14 } } else { none }
}

// For the keyboard, which goes through the scouts by number.
pub fn follow_another(stride: Int) {
  if session.current.phase() != :debating { return }
  @followed = if @followed is some(id) { (id + stride).floor_mod(scout_count) } else { 0 }
}

pub fn let_go() { @followed = none }

fn is_on_cluster(at: Vec2) -> Bool {
  session.current.phase() == :debating and stage.depth_in_cluster(at) > 0
}

// Any click on the cluster finds the nearest scout. Elsewhere it has to be close to her.
fn scout_shown_at(pointer: Vec2) -> ScoutId? {
  if session.current.phase() != :debating { return none }
  at = place_lens()?.seen_at(pointer) else pointer
  debate = session.current.debate
  id = try debate.nearest(at, _ => true)
  if is_on_cluster(at) or (debate.bodies[id].at - at).length() < click_reach { id } else { none }
}

fn on_stage(event: PointerEvent) -> Vec2 {
  size = vec2(F32(event.width), F32(event.height)).max(vec2(1, 1))
  camera = scene.camera_for(size)
  camera.top_left + vec2(F32(event.x), F32(event.y)) / size * camera.size
}

// While one finger holds the chisel, the others are ignored.
fn is_bystander(event: PointerEvent) -> Bool { @tool is not none and event.id != @carving_pointer }

pub fn press(event: PointerEvent) {
  if event.button != 0 or is_bystander(event) { return }
  at = on_stage(event)
  @pointing_at = at
  if chisel.site_at(at) is some(site) and session.current.can_carve(site) {
    @tool = Chisel(site, session.current.setup.hollows.get(site), at)
    (@carving_pointer, @wild_dawns_at_press) = (event.id, session.current.wild_dawns)
    grab(event, :hollow(site))
  } else {
    @followed = scout_shown_at(at)
  }

  cut()
}

pub fn move(event: PointerEvent) {
  if is_bystander(event) { return }
  @pointing_at = on_stage(event)
  if edit @tool is some(held) { held.move_to(on_stage(event)) }
  cut()
}

pub fn pass_time(seconds: F64) {
  if session.current.phase() != :debating { @followed = none }
  if edit @tool is some(held) { held.hold(F32(seconds)) }
  cut()
}

pub fn release(event: PointerEvent) {
  if not is_bystander(event) { @tool = none }
}

pub fn leave(event: PointerEvent) {
  if not is_bystander(event) { (@tool, @pointing_at) = (none, none) }
}

pub fn grab(event: PointerEvent, setting: Setting) {
  if event.button == 0 { session.grab(event.id, setting) }
}

// The window hears a pointer let go wherever it is by then, even if its slider has closed.
pub fn listen_for_releases() {
  window.on_pointerup(event => session.release(event.pointer_id))
  window.on_pointercancel(event => session.release(event.pointer_id))
}

fn cut() {
  held = @tool else return
  if session.current.wild_dawns != @wild_dawns_at_press {
    // The hollow that it began on is gone, so the press is over.
    @tool = none
    session.release(@carving_pointer)
  } else if session.current.can_carve(held.site) {
    session.carve(held.site, held.hollow())
  } else {
    @tool = none
  }
}
