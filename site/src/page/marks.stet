// Where a trial's marks go. Each is placed across by its seconds, and those that would overlap
// are piled up. Heights are in pixels.
import ../life/figures
import ../life/setup { Setup }
import ../life/unseen { Ending, most_seconds }
import ../rules/hollow { Site }

pub const radius = 3.5

// A mark is about this many seconds wide on the narrowest card.
const mark_seconds = 5

// The rows share this much height, and each takes some for its heading. Tall piles are squeezed to
// fit, like stacks of coins.
const picture_height = 360
const heading_height = 30
const widest_rise = 7.0
const margin = 5.0

// `position` is its swarm's place in the trial, and `level` is its place in the pile.
pub data Mark { key position: Size, seconds: Int, level: Int }

pub data Row { home: Site?, marks: List<Mark>, rise: F64 = widest_rise }

pub fn lay_out(setup: Setup, endings: [Ending]) -> List<Row> {
  claim result.size == figures.rows(setup).size
  claim every k, row in result {
    row.home == figures.rows(setup)[k] and marks_each(row.marks, endings, row.home)
  }

  var rows = figures.rows(setup).map(home => Row { home, marks: pile_up(endings, home) })
  levels = rows.sum(row => row.top_level())
  room = F64(picture_height - rows.size * heading_height)
  if F64(levels) * widest_rise > room {
    for edit row in rows { row.rise = room / F64(levels) }
  }

  rows
}

// There's one mark for each of the row's swarms, at that swarm's seconds.
spec fn marks_each(marks: [Mark], endings: [Ending], home: Site?) -> Bool {
  members = figures.members(endings, home)
  marks.size == members.size and every k, mark in marks {
    mark.position == members[k] and mark.seconds == endings[mark.position].seconds
  }
}

fn pile_up(endings: [Ending], home: Site?) -> List<Mark> {
  claim marks_each(result, endings, home)

  var marks = List<Mark>()
  for position in figures.members(endings, home) {
    seconds = endings[position].seconds
    marks.push(Mark { position, seconds, level: lowest_free_level(marks, seconds) })
  }

  marks
}

fn lowest_free_level(marks: [Mark], seconds: Int) -> Int {
  taken =
    marks.filter(mark => (mark.seconds - seconds).abs() < mark_seconds).map(mark => mark.level)
  var level = 0
  while taken.has(level) { level += 1 }
  level
}

fn Row.top_level(self) -> Int { @marks.map(mark => mark.level).max() else 0 }

pub fn Row.height(self) -> F64 { F64(@top_level()) * @rise + 2 * margin }

pub fn Row.y(self, mark: Mark) -> F64 { @height() - margin - F64(mark.level) * @rise }

pub fn percent_across(seconds: Int) -> F64 { F64(seconds) * 100 / most_seconds }

// The position of the swarm whose mark is nearest to a place in a row that's this wide.
pub fn Row.nearest(self, x: F64, y: F64, width: F64) -> Size? {
  @marks.min_by(
    mark => (percent_across(mark.seconds) / 100 * width - x).hypot(@y(mark) - y)
  )?.position
}
