import ../life/figures { five_deadlocks }
import ../life/setup { Lesson }

test "each swarm has a mark in its own row" {
  rows = lay_out(Lesson.deadlock.setup(), five_deadlocks)
  expect rows.map(row => row.marks.map(mark => (mark.position, mark.seconds)))
    == [[(0, 71), (3, 120)], [(2, 96), (4, 83)], [(1, 180)]]
}

type Seconds = Int where 0 <= it <= 180
type Swarms = List<(Site?, Seconds)> where it.size <= 100

fn expect_marks_apart(setup: Setup, endings: [Ending], least_gap: F64) {
  rows = lay_out(setup, endings)
  expect rows.sum(row => row.marks.size) == endings.size
  expect rows.map(row => row.height() + 20).sum() < 361
  for row in rows {
    for mark in row.marks {
      expect radius < row.y(mark) < row.height() - radius
      neighbors =
        row.marks.filter(other => other != mark and (other.seconds - mark.seconds).abs() < 5)
      expect neighbors.all(other => (row.y(other) - row.y(mark)).abs() >= least_gap)
    }
  }
}

test "a hundred swarms that starve together make a tall pile" {
  starved = List.filled(100, Ending { home: none, seconds: 180 })
  expect_marks_apart(Lesson.bare_wood.setup(), starved, 3)
  expect_marks_apart(Lesson.goldilocks.setup(), starved, 1.8)
}

test "no mark hides another, and the picture keeps to its height" (swarms: Swarms) {
  endings = swarms.map(((home, seconds)) => Ending { home, seconds })
  expect_marks_apart(Lesson.goldilocks.setup(), endings, 1.8)
}
