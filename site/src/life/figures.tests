import ./setup { Lesson }

pub const five_deadlocks = [
  Ending { home: :pine, seconds: 71 },
  Ending { home: none, seconds: 180 },
  Ending { home: :cherry, seconds: 96 },
  Ending { home: :pine, seconds: 120 },
  Ending { home: :cherry, seconds: 83 },
]

test "twin hollows are both best, and the median leaves out the starved and rounds down" {
  twins = Lesson.deadlock.setup()
  expect rows(twins) == [:pine, :cherry, none]
  expect rows(twins).map(home => members(five_deadlocks, home)) == [[0, 3], [2, 4], [1]]
  expect chose_best(twins, five_deadlocks) == 4
  expect median_seconds(five_deadlocks) == 89
}

expect median_seconds(five_deadlocks[..4]) == 96
expect median_seconds(five_deadlocks[1..2]) is none
expect median_seconds([]) is none

expect rows(Lesson.bare_wood.setup()) == [none]
expect rows(Lesson.far_prize.setup()) == [:oak, :birch, :pine, :willow, none]
expect chose_best(Lesson.goldilocks.setup(), five_deadlocks) == 2

type Seconds = Int where 0 <= it <= 180

test "the median is what's left once the quickest and slowest are paired off" (
  swarms: List<(Site?, Seconds)>,
) {
  var left = swarms.filter(swarm => swarm.0 is not none).map(swarm => swarm.1)
  while left.size > 2 {
    left.remove(left.find_where(time => time == left.min()) else panic("none is quickest"))
    left.remove(left.find_where(time => time == left.max()) else panic("none is slowest"))
  }

  median = median_seconds(swarms.map(((home, seconds)) => Ending { home, seconds }))
  expect median == if left.is_empty() { none } else { some(left.sum() / left.size) }
}
