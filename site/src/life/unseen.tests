import ./setup { Lesson }
import ./world { World }

test "an unseen election ends as it would on the stage" (lesson: Lesson, seed: Int) {
  set_time_limit(2m)
  var wood = World(lesson.setup(), seed)
  while wood.chronicle.results.is_empty() { wood.step() }
  seen = wood.chronicle.results[0]
  ending = hold_election(lesson.setup(), seed).ending
  expect ending.seconds == seen.seconds
  expect seen.outcome == if ending.home is some(site) { :chosen(site) } else { :starved }
}

expect hold_election(Lesson.bare_wood.setup(), 1).ending == Ending { home: none, seconds: 180 }
