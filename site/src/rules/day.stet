// Each swarm has one day. This says which part of it the swarm is in.
import ./election { Outcome }
import ./hollow { Site }

pub const steps_per_second = 60

pub const arrival_steps = 7 * steps_per_second

// These count from the end of the election. Scouts pipe to rouse the cluster before it takes off.
const hush_steps = 90
pub const takeoff_step = 8 * steps_per_second
pub const settling_step = 22 * steps_per_second
pub const next_dawn_step = 42 * steps_per_second

pub type Phase = arriving | debating | piping(Site) | flying(Site) | settled(Site) | starved

pub data Day { steps: Size = 0, steps_since_outcome: Size = 0 }

// The scouts hold still for a moment when it ends, so that the viewer can see who was where.
pub fn Day.is_hushed(self, outcome: Outcome) -> Bool {
  outcome != :open and @steps_since_outcome < hush_steps
}

pub fn Day.phase(self, outcome: Outcome) -> Phase {
  claim if result is :piping(site) | :flying(site) | :settled(site) { outcome == :chosen(site) }
  claim if outcome is :chosen(site) and takeoff_step <= @steps_since_outcome < settling_step {
    result == :flying(site)
  }

  claim if outcome is :chosen(site) and @steps_since_outcome >= settling_step {
    result == :settled(site)
  }

  match outcome {
    :open => if @steps < arrival_steps { :arriving } else { :debating }
    :chosen(site) if @steps_since_outcome < takeoff_step => :piping(site)
    :chosen(site) if @steps_since_outcome < settling_step => :flying(site)
    :chosen(site) => :settled(site)
    :starved => :starved
  }
}
