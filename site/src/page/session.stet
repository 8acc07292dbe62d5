// The page's state: the world, and how time passes in it.
import ../life/world { Setup, World }
import ../rules/day
import ../rules/hollow { Hollow, Site }

// The first swarm has a head start, so that there are dances to see as soon as the page opens.
const head_start_seconds = 32

pub var current = first_world()
var steps_owed = 0.25

fn first_world() -> World {
  offers = [
    (Site.oak, Hollow { liters: 75, exposure: 10 }),
    (Site.pine, Hollow { liters: 40, exposure: 50 }),
    (Site.willow, Hollow { liters: 28, exposure: 5 }),
  ]
  var first = World(Setup { hollows: Map.of(offers, offer => offer) }, Random.below(1_000_000))
  for _ in 0..head_start_seconds * day.steps_per_second { first.step() }
  first
}

// Steps are all the same length. A hidden tab gets no frames, so the gap is limited.
pub fn pass_time(seconds: F64) {
  @steps_owed += min(seconds, 0.25) * day.steps_per_second
  while @steps_owed >= 1 {
    @current.step()
    @steps_owed -= 1
  }
}
