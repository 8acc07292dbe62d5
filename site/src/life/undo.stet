// What the viewer can take back: one change, however many moves of the hand it took.
import ./setup { Setting, Setup }

// How things stood just before the viewer changed one setting.
pub data Checkpoint { setting: Setting, setup: Setup, is_wild: Bool }

// `last` is from before the last whole change. `grips` has the setting that each pointer is
// holding, and `under_way` has where each of those began, once it has moved.
pub type History {
  pub readonly last: Checkpoint? = none,
  pub readonly grips: Map<Int, Setting> = Map(),
  pub readonly under_way: Map<Setting, Checkpoint> = Map(),
}
  claim every setting, start in @under_way {
    start.setting == setting and @grips.any((_, held) => held == setting)
  }

pub fn History.new() -> History { History {} }

pub spec fn History.is_blank(self) -> Bool { @last is none and @under_way.is_empty() }

fn is_held(grips: Map<Int, Setting>, setting: Setting) -> Bool {
  grips.any((_, held) => held == setting)
}

pub fn History.grab(edit self, pointer: Int, setting: Setting) {
  require not @grips.has(pointer)

  @grips[pointer] = setting
}

pub fn History.holds(self, setting: Setting) -> Bool { is_held(@grips, setting) }

// Whether a drag that's under way has this setting anywhere but where it began.
pub fn History.has_moved(self, setting: Setting, now: Setup) -> Bool {
  @under_way.get(setting) is some(start) and not now.agrees_on(setting, start.setup)
}

// A setting is about to move. That's a whole change unless it's being held.
pub fn History.note(edit self, take before: Checkpoint) {
  if not is_held(@grips, before.setting) {
    @last = before
  } else if not @under_way.has(before.setting) {
    @under_way[before.setting] = before
  }
}

// If that ends a drag, this gives where it began. It's a change unless it has come back there.
// Another change may have tamed the wood since, which an Undo of this one has to leave tame.
pub fn History.release(edit self, pointer: Int, now: Setup, is_wild: Bool) -> Checkpoint? {
  setting = try @grips.swap_remove(pointer)
  if is_held(@grips, setting) { return none }
  start = try @under_way.swap_remove(setting)
  if not now.agrees_on(setting, start.setup) { @last = Checkpoint { ..start, is_wild } }
  start
}

// Whatever is held stays held, and the rest of its drag is a change of its own.
pub fn History.forget(edit self) { (@last, @under_way) = (none, Map()) }
