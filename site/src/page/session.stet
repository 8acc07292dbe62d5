// The page's state: the world, and how time passes in it.
import ../life/opening
import ../life/world { World }
import ../rules/day
import ../rules/hollow { Hollow, Site }
import ../rules/hollow { Hollow, Site }

pub var current = first_world()
var steps_owed = 0.25

// Every visit opens on the same debate, and the swarms after it are left to chance.
fn first_world() -> World {
  var first = opening.first_world()
  first.seed = Random.below(1_000_000_000)
  first
}

// Steps are all the same length. What's left over waits for the next frame.
pub fn pass_time(seconds: F64) {
  @steps_owed += min(seconds, 0.25) * day.steps_per_second
  while @steps_owed >= 1 {
    @current.step()
    @steps_owed -= 1
  }
}

pub fn carve(site: Site, shape: Hollow) { @current.carve(site, shape) }

pub fn fill_in(site: Site) { @current.fill_in(site) }
