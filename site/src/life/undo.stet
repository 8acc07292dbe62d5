// What the viewer can take back: one change, however many moves of the hand it took.
import ./setup { Setting, Setup }

// How things stood just before the viewer changed one setting.
pub data Checkpoint { setting: Setting, setup: Setup, is_wild: Bool }

// `last` is from before the last whole change.
pub type History { pub readonly last: Checkpoint? = none }

pub fn History.new() -> History { History {} }

pub fn History.note(edit self, take before: Checkpoint) { @last = before }

pub fn History.forget(edit self) { @last = none }
