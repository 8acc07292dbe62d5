// The homes that a swarm can be offered, and what bees think of them.

// Each tree has room for one hollow. They're listed from the nearest to the farthest.
pub table Site | title: Str {
  oak          | "Oak"
  birch        | "Birch"
  pine         | "Pine"
  cherry       | "Cherry"
  willow       | "Willow"
}

pub const least_liters = 10
pub const ideal_liters = 40
pub const most_liters = 100

pub type Liters = Int where least_liters <= it <= most_liters
pub type Percent = Int where 0 <= it <= 100

// `exposure` says how wide the doorway stands open to the weather.
pub data Hollow { liters: Liters, exposure: Percent }

// How good a home this is. A small one can't hold a winter's honey, and a large or a drafty one
// can't be kept warm.
pub fn Hollow.quality(self) -> Percent {
  claim (result == 100) == (@liters == ideal_liters and @exposure == 0)

  room = if @liters < ideal_liters {
    100 - (ideal_liters - @liters) * 3
  } else {
    100 - (@liters - ideal_liters)
  }

  room * (125 - @exposure) / 125
}

pub proof fn shelter_never_hurts(liters: Liters, less: Percent, more: Percent) {
  require less <= more
  claim Hollow { liters, exposure: less }.quality() >= Hollow { liters, exposure: more }.quality()
}
