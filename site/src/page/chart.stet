// A line for each site's support, second by second.
import ../life/chronicle { Sample }
import ../picture/factions
import ../rules/hollow { Site }
import ./session

const width = 200
const height = 44

pub view Chart() {
  <svg
    viewBox="-1 -1 {width + 2} {height + 2}"
    role="img"
    aria-label="Each hollow's support over time"
  >
    <text x="0" y="7" font-size="7.5" fill="currentColor" opacity="0.7">"Support over time"</text>
    for site in Site.all {
      (red, green, blue) = factions.channels(site)
      <polyline
        class={site.name}
        points={points(session.current.chronicle.samples, site)}
        fill="none"
        stroke="rgb({red} {green} {blue})"
        stroke-width="1.4"
        stroke-linejoin="round"
      />
    }
  </svg>
}

// The axes reach a minute and 15 backers at first, and stretch to fit. A site that has never had a
// backer has no line.
fn points(samples: [Sample], site: Site) -> Text {
  counts = samples.map(sample => sample.backing[Int(site)])
  if counts.all(count => count == 0) { return "" }
  latest = max(samples.size - 1, 60)
  most = max(samples.filter_map(sample => sample.backing.max()).max() else 0, 15)
  List
    .filled_by(counts.size, second => {
      (across, up) = (F64(second) / F64(latest), F64(counts[second]) / F64(most))
      "{(across * width).to_fixed(1)},{((1 - up) * height).to_fixed(1)}"
    })
    .join(" ")
}

test "the leader's peak touches the top, and every line shares its scale" {
  samples = [Sample { backing: [0, 0, 0, 0, 0] }, Sample { backing: [40, 0, 10, 0, 0] }]
  expect points(samples, :oak) == "0.0,44.0 3.3,0.0"
  expect points(samples, :pine) == "0.0,44.0 3.3,33.0"
  expect points(samples, :birch) == ""
}
