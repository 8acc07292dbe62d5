// A line for each site's support, second by second.
import ../life/chronicle { Sample }
import ../picture/factions
import ../rules/hollow { Site }
import ./session

// The lines have a box of this size, with y running down. The scales and initials go around it.
const width = 166
const height = 90

const initial_height = 13
const most_intervals = 6

pub view Chart() {
  live samples = session.current.chronicle.samples
  live axes = Axes.fitting(@samples)
  live lines = lines_of(@samples, @axes)

  <svg
    class="chart"
    viewBox="-36 -9 228 130"
    role="img"
    aria-label="Each hollow's support over time"
  >
    <g class="backers">
      for count in @axes.backers.marks() {
        y = @axes.y(count)
        <line x1="0" y1={y} x2={width} y2={y}/>
        <text x="-4" y={y}>"{count}"</text>
      }
    </g>
    <g class="seconds">
      for second in @axes.seconds.marks() {
        x = @axes.x(second)
        <line x1={x} y1="0" x2={x} y2={height + 3}/>
        <text x={x} y={height + 11}>"{second}"</text>
      }
    </g>
    <text class="unit" transform="rotate(-90)" x={-height / 2} y="-29">"Backers"</text>
    <text class="unit" x={width / 2} y={height + 24}>"Seconds"</text>
    for line in @lines {
      (red, green, blue) = factions.channels(line.site)
      <g class="support" style.color="rgb({red} {green} {blue})">
        <polyline class={line.site.name} points={line.points}/>
        <line x1={line.end_x} y1={line.end_y} x2={line.end_x + 8} y2={line.initial_y}/>
        <text x={line.end_x + 15} y={line.initial_y}>{line.site.title.first_bytes(1)}</text>
      </g>
    }
  </svg>
}

// It has a mark at each `step` from 0 to `end`.
data Scale { step: Int, end: Int }

fn Scale.reaching(value: Int, finest_step: Int) -> Scale {
  var step = finest_step
  while value > step * most_intervals { step *= 2 }
  Scale { step, end: value.ceil_div(step) * step }
}

fn Scale.marks(self) -> List<Int> { List.filled_by(@end / @step + 1, k => k * @step) }

data Axes { seconds: Scale, backers: Scale }

// They reach a minute and 15 backers at first, and stretch to fit.
fn Axes.fitting(samples: [Sample]) -> Axes {
  peak = samples.filter_map(sample => sample.backing.max()).max() else 0
  Axes {
    seconds: Scale.reaching(max(samples.size - 1, 60), 15),
    backers: Scale.reaching(max(peak, 15), 5),
  }
}

fn Axes.x(self, second: Int) -> F64 { F64(second * width) / F64(@seconds.end) }

fn Axes.y(self, count: Int) -> F64 { F64((@backers.end - count) * height) / F64(@backers.end) }

data Line { key site: Site, points: Text, end_x: F64, end_y: F64, initial_y: F64 }

// A site that has never had a backer has no line.
fn lines_of(samples: [Sample], axes: Axes) -> List<Line> {
  var lines = List<Line>()
  for site in Site.all {
    counts = samples.map(sample => sample.backing[Int(site)])
    if counts.all(count => count == 0) { continue }
    places = List.filled_by(counts.size, second => (axes.x(second), axes.y(counts[second])))
    points = places.map(((x, y)) => "{x.to_fixed(1)},{y.to_fixed(1)}").join(" ")
    (end_x, end_y) = places[places.size - 1]
    lines.push(Line { site, points, end_x, end_y, initial_y: end_y })
  }

  part_initials(edit lines)
  lines
}

// Initials that would overlap are stacked in the order of their lines, within the chart's height.
fn part_initials(edit lines: [Line]) {
  from_top = List.filled_by(lines.size, k => k).sorted_by(k => lines[k].end_y)
  var highest = 0.0
  for rank, k in from_top {
    lowest = F64(height - (lines.size - 1 - rank) * initial_height)
    lines[k].initial_y = min(max(lines[k].end_y, highest), lowest)
    highest = lines[k].initial_y + initial_height
  }
}
