import ./setup { Lesson }

// These elections are the quickest.
const hasty = Lesson.hasty_vote.setup()

fn next_swarm(trials: Trials) -> Swarm {
  trial = trials.running() else panic("no trial is running")
  unseen.hold_election(trial.setup, trial.next_seed())
}

fn run_for(edit trials: Trials, swarms: Int) {
  for _ in 0..swarms { trials.record(next_swarm(trials)) }
}

fn sizes(trials: Trials) -> List<(Int, Int)> {
  trials.kept.map(trial => (trial.number, trial.swarms.size))
}

test "a trial ends at its hundredth swarm, and the next has other swarms" {
  set_time_limit(2m)
  var trials = Trials(0)
  trials.start(hasty)
  run_for(edit trials, 99)
  trials.start(hasty)
  expect sizes(trials) == [(1, 99)]

  run_for(edit trials, 1)
  trials.stop()
  expect trials.running() is none and not trials.kept[0].is_stopped

  trials.start(hasty)
  run_for(edit trials, 10)
  expect sizes(trials) == [(1, 100), (2, 10)]
  expect trials.kept[1].endings() != trials.kept[0].endings()[..10]
  expect trials.kept[1].swarms.all(swarm => trials.kept[0].swarms.all(it => it.seed != swarm.seed))
}

test "a swarm that finishes after a stop is counted by neither that trial nor the next" {
  var trials = Trials(0)
  trials.start(hasty)
  run_for(edit trials, 5)
  sixth = next_swarm(trials)
  trials.stop()
  trials.record(sixth)
  trials.start(hasty)
  trials.record(sixth)
  expect sizes(trials) == [(1, 5), (2, 0)]
}

test "a swarm isn't counted twice, or ahead of one that started before it" {
  var trials = Trials(0)
  trials.start(hasty)
  (first, second) = (unseen.hold_election(hasty, 0), unseen.hold_election(hasty, 1))
  for swarm in [second, first, first] { trials.record(swarm) }
  expect trials.kept[0].endings() == [first.ending]
}

test "a trial that's stopped at once is kept, until a fifth drops the oldest" {
  var trials = Trials(0)
  for _ in 0..4 {
    trials.start(hasty)
    trials.stop()
  }

  expect sizes(trials) == [(1, 0), (2, 0), (3, 0), (4, 0)]
  trials.start(hasty)
  expect sizes(trials) == [(2, 0), (3, 0), (4, 0), (5, 0)]
}
