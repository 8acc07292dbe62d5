import ../rules/election { Election, Outcome }
import ./world { World }

fn untouched_elections(start: Setup, swarms: Int) -> List<Election> {
  List.filled_by(swarms, seed => {
    var wood = World(start, seed)
    while wood.debate.election.outcome == :open { wood.step() }
    wood.debate.election
  })
}

// How many of twenty swarms end a lesson this way.
fn count_endings(lesson: Lesson, ending: Outcome) -> Int {
  untouched_elections(lesson.setup(), 20).count(vote => vote.outcome == ending)
}

test "each lesson shows what it sets out to" {
  set_time_limit(2m)
  expect count_endings(:far_prize, :chosen(:willow)) >= 17
  expect count_endings(:hasty_vote, :chosen(:willow)) <= 10
  expect count_endings(:goldilocks, :chosen(:cherry)) >= 17
  expect 3 <= count_endings(:deadlock, :starved) <= 17
  expect 3 <= count_endings(:hard_times, :starved) <= 17
}

test "no hasty swarm leaves for a tree with fewer than three backers, and most miss the willow" {
  set_time_limit(2m)
  votes = untouched_elections(Lesson.hasty_vote.setup(), 100)
  for vote in votes {
    :chosen(home) = vote.outcome else panic("a hasty swarm starved")
    expect vote.scouts.count(scout => scout.backs == home) >= 3
  }

  expect votes.count(vote => vote.outcome == :chosen(:willow)) < 50
}

test "at least 90 of 100 swarms take the far prize" {
  set_time_limit(2m)
  votes = untouched_elections(Lesson.far_prize.setup(), 100)
  expect votes.count(vote => vote.outcome == :chosen(:willow)) >= 90
}

fn starved_in_deadlock(allows_butting: Bool) -> Int {
  untouched_elections(Setup { ..Lesson.deadlock.setup(), allows_butting }, 200)
    .count(vote => vote.outcome == :starved)
}

test "a deadlock starves clearly fewer of 200 swarms with head-butts than without" {
  set_time_limit(5m)
  expect starved_in_deadlock(true) + 20 <= starved_in_deadlock(false)
}
