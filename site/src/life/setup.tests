import ../rules/election { Outcome }
import ./world { World }

// How many of twenty swarms end a lesson this way.
fn count_endings(lesson: Lesson, ending: Outcome) -> Int {
  List
    .filled_by(20, seed => {
      var wood = World(lesson.setup(), seed)
      while wood.debate.election.outcome == :open { wood.step() }
      wood.debate.election.outcome
    })
    .count(outcome => outcome == ending)
}

test "each lesson shows what it sets out to" {
  set_time_limit(2m)
  expect count_endings(:far_prize, :chosen(:willow)) >= 17
  expect count_endings(:hasty_vote, :chosen(:willow)) <= 10
  expect count_endings(:goldilocks, :chosen(:cherry)) >= 17
  expect 3 <= count_endings(:deadlock, :starved) <= 17
  expect 3 <= count_endings(:hard_times, :starved) <= 17
}
