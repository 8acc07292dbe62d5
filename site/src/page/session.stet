// The page's state: the world, and how time passes in it.
import ../life/opening
import ../life/setup { Lesson, Setting }
import ../life/unseen { Swarm }
import ../life/world { World }
import ../rules/day
import ../rules/election { Quorum }
import ../rules/hollow { Hollow, Site }

pub var current = first_world()
pub var speed = 1
pub var is_paused = false
var steps_owed = 0.25

// Every visit opens on the same debate, and the swarms after it are left to chance.
fn first_world() -> World {
  var first = opening.first_world()
  first.seed = Random.below(1_000_000_000)
  first
}

// Steps are all the same length. What's left over waits for the next frame.
pub fn pass_time(seconds: F64) {
  if @is_paused { return }
  @steps_owed += seconds * F64(@speed) * day.steps_per_second
  while @steps_owed >= 1 {
    @current.step()
    @steps_owed -= 1
  }
}

pub fn toggle_pause() { @is_paused = not @is_paused }

pub fn set_speed(times: Int) { @speed = times }

pub fn call_swarm() {
  @current.call_swarm()
  show_stage()
}

pub fn begin(lesson: Lesson) {
  @current.start_over(lesson.setup())
  show_stage()
}

pub fn watch(trial: Int, number: Int, swarm: Swarm) {
  @current.watch(trial, number, swarm)
  show_stage()
}

// On a phone, the stage and its labels are at the top of the page, and the toolbar is far below.
fn show_stage() { Window.scroll("html", 0, 0) }

pub fn set_quorum(quorum: Quorum) { @current.set_quorum(quorum) }

pub fn allow_butting(allows: Bool) { @current.allow_butting(allows) }

pub fn carve(site: Site, shape: Hollow) { @current.carve(site, shape) }

pub fn fill_in(site: Site) { @current.fill_in(site) }

pub fn grab(pointer: Int, setting: Setting) { @current.grab(pointer, setting) }

pub fn release(pointer: Int) { @current.release(pointer) }

pub fn undo() { @current.undo() }
