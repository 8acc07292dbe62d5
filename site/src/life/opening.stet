// The world as the page first shows it.
import ../rules/day
import ./setup { Setup }
import ./world { World }

// The first swarm has a head start, so that there are dances to see at once.
const head_start_seconds = 35
const lively_seed = 5

// Its hollows are only middling, so that the viewer can carve a better one.
pub fn first_world() -> World {
  hollows = setup.hollows_of([(:oak, 75, 10), (:pine, 40, 50), (:willow, 28, 5)])
  var first = World(Setup { hollows }, lively_seed)
  for _ in 0..head_start_seconds * day.steps_per_second { first.step() }
  first
}
