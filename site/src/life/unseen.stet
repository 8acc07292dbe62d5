// An election that's held out of sight, where nobody can meddle.
import ../rules/day { steps_per_second }
import ../rules/election { full_honey }
import ../rules/hollow { Hollow, Site }
import ./debate { Debate, same_hollows_same_debate, steps_per_gram }
import ./setup { Setup }

pub const most_seconds = 180

// A swarm that has no `home` starved.
pub data Ending { home: Site?, seconds: Int }

// All that's needed to hold the same election again, and how it ends.
pub type Swarm { pub readonly setup: Setup, pub readonly seed: Int, pub readonly ending: Ending }
  claim ending_if_left_alone(@setup.open_debate(@seed)) == @ending
  claim if @ending.home is some(site) { @setup.hollows.has(site) }

pub spec fn ending_if_left_alone(debate: Debate) -> Ending? {
  ending_within(debate, most_seconds * steps_per_second - debate.steps)
}

spec fn ending_within(debate: Debate, steps: Int) -> Ending? {
  decreases max(steps, 0)

  seconds = debate.steps / steps_per_second
  match debate.election.outcome {
    :chosen(site) => Ending { home: site, seconds }
    :starved => Ending { home: none, seconds }
    :open if steps <= 0 => none
    :open => ending_within(try after_step(debate), steps - 1)
  }
}

// It's never none, but a spec function can use code that may panic only if its result is optional.
fn after_step(debate: Debate) -> Debate? {
  var next = copy debate
  next.step()
  next
}

// However the hollows are reshaped between two steps, if they get their old shapes back then it's
// the very same debate, down to where each scout is. So it ends as it would have.
pub proof fn reshaping_leaves_no_trace(debate: Debate, shapes: [(Site, Hollow)]) {
  claim if after_step(debate) is some(paused)
      and after_reshaping(paused, shapes) is some(resumed)
      and resumed.election.hollows == paused.election.hollows {
    identical(resumed, paused) and ending_if_left_alone(resumed) == ending_if_left_alone(paused)
  }

  paused = after_step(debate) else return
  resumed = after_reshaping(paused, shapes) else return
  if debate.election.outcome == :open and resumed.election.hollows == paused.election.hollows {
    same_hollows_same_debate(resumed, paused)
  }
}

// Like after_step, it's only for the proofs.
fn after_reshaping(debate: Debate, shapes: [(Site, Hollow)]) -> Debate? {
  claim if result is some(next) and debate.is_reshaped_from(debate) {
    next.is_reshaped_from(debate)
  }

  claim if result is some(next) and debate.election.outcome != :open { identical(next, debate) }

  var next = copy debate
  for (site, hollow) in shapes {
    invariant if debate.election.outcome != :open { identical(next, debate) }
    invariant if debate.is_reshaped_from(debate) { next.is_reshaped_from(debate) }

    next.carve(site, hollow)
  }

  next
}

pub fn hold_election(setup: Setup, seed: Int) -> Swarm {
  claim identical(result.setup, setup) and result.seed == seed

  Swarm { setup, seed, ending: play_out(setup, seed) }
}

// The page runs this as Wasm, which can return only plain data.
export fn play_out(setup: Setup, seed: Int) -> Ending {
  claim ending_if_left_alone(setup.open_debate(seed)) == result
  claim if result.home is some(site) { setup.hollows.has(site) }

  var debate = setup.open_debate(seed)
  while debate.election.outcome == :open {
    invariant ending_if_left_alone(debate) == ending_if_left_alone(setup.open_debate(seed))
    invariant identical(debate.election.hollows, setup.hollows)
    invariant if debate.election.outcome == :open {
      debate.steps >= 0 and debate.election.honey == full_honey - debate.steps / steps_per_gram
    }

    debate.step()
  }

  home = if debate.election.outcome is :chosen(site) { some(site) } else { none }
  Ending { home, seconds: debate.steps / steps_per_second }
}
