// The world as the page first shows it.
import ../rules/day
import ../rules/hollow { Hollow, Site }
import ./world { Setup, World }

// The first swarm has a head start, so that there are dances to see at once.
const head_start_seconds = 35
const lively_seed = 5

// Its hollows are only middling, so that the viewer can carve a better one.
pub fn first_world() -> World {
  offers = [
    (Site.oak, Hollow { liters: 75, exposure: 10 }),
    (Site.pine, Hollow { liters: 40, exposure: 50 }),
    (Site.willow, Hollow { liters: 28, exposure: 5 }),
  ]
  var first = World(Setup { hollows: Map.of(offers, offer => offer) }, lively_seed)
  for _ in 0..head_start_seconds * day.steps_per_second { first.step() }
  first
}
