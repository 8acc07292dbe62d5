// Trials, each of which offers the same hollows and rules to a hundred swarms, one after another.
import ./setup { Setup }
import ./unseen { Ending, Swarm }

pub const swarm_count = 100
pub const most_trials = 4

// `swarms` has those that have finished. Each has its own seed, which tells it from any other.
pub type Trial {
  pub readonly number: Int,
  pub readonly setup: Setup,
  pub readonly swarms: List<Swarm> = [],
  pub readonly is_stopped: Bool = false,
  first_seed: Int,
}
  // They're in the order that they started, and none is left out or there twice.
  claim @swarms.size <= swarm_count
  claim every k, swarm in @swarms { swarm.seed == @first_seed + k and swarm.setup == @setup }

pub fn Trial.is_running(self) -> Bool {
  claim result == (not @is_stopped and @swarms.size < 100)

  not @is_stopped and @swarms.size < swarm_count
}

pub fn Trial.next_seed(self) -> Int { @first_seed + @swarms.size }

pub fn Trial.endings(self) -> List<Ending> {
  claim result.size == @swarms.size and every k, swarm in @swarms { result[k] == swarm.ending }

  @swarms.map(swarm => swarm.ending)
}

// It's the same trial, which may have gone further unless it had ended.
spec fn Trial.continues(self, before: Trial) -> Bool {
  @number == before.number
    and identical(@setup, before.setup)
    and @swarms.size >= before.swarms.size
    and (before.is_running() or identical(self, before))
    and every k, swarm in before.swarms { identical(@swarms[k], swarm) }
}

pub type Trials { pub readonly kept: List<Trial> = [], started: Size = 0, first_seed: Int }
  // They're numbered from 1, the latest four are kept, and only the last can be running.
  claim @kept.size == min(@started, most_trials)
  claim every k, trial in @kept {
    trial.number == @started - @kept.size + k + 1
      and (k == @kept.size - 1 or not trial.is_running())
  }
  // No trial has another's swarms.
  claim every trial in @kept {
    trial.first_seed == @first_seed + (trial.number - 1) * swarm_count
  }
  claim every method {
    every trial in @kept {
      every before in old @kept { trial.number != before.number or trial.continues(before) }
    }
  }

pub fn Trials.new(first_seed: Int) -> Trials { Trials { first_seed } }

pub fn Trials.running(self) -> read Trial? {
  claim (result is none) == not @kept.any(trial => trial.is_running())

  latest = try @kept.last()
  if latest.is_running() { latest } else { none }
}

pub fn Trials.start(edit self, take setup: Setup) {
  claim if old @running() is not none {
    identical(self, old self)
  } else {
    @started == old @started + 1
      and @running() is some(trial)
      and identical(trial.setup, setup)
      and trial.swarms.is_empty()
  }

  if @running() is not none { return }
  if @kept.size == most_trials { @kept.remove(0) }
  first_seed = @first_seed + @started * swarm_count
  @started += 1
  @kept.push(Trial { number: @started, setup, first_seed })
}

pub fn Trials.stop(edit self) {
  claim @running() is none and @started == old @started
  claim every k, trial in @kept { identical(trial.swarms, (old @kept)[k].swarms) }

  if @running() is not none { @kept[@kept.size - 1].is_stopped = true }
}

// Counts a swarm if it's the one that's due, so one that finishes after a stop is ignored.
pub fn Trials.record(edit self, take swarm: Swarm) {
  claim @started == old @started
  claim if old @running() is some(was)
      and swarm.seed == was.next_seed()
      and swarm.setup == was.setup {
    @kept.last() is some(trial) and identical(trial.swarms, was.swarms + [swarm])
  } else {
    identical(self, old self)
  }

  trial = @running() else return
  if swarm.seed != trial.next_seed() or swarm.setup != trial.setup { return }
  @kept[@kept.size - 1].swarms.push(swarm)
}
