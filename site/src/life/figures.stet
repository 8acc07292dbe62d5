// What a trial shows. It's all counted afresh from how its swarms ended, so it can't drift.
import ../rules/hollow { Site }
import ./setup { Setup }
import ./trial { Trial }
import ./unseen { Ending }

// A trial has a row for each of its hollows, and then one for the swarms that found no home.
pub fn rows(setup: Setup) -> List<Site?> {
  claim every home: Site? {
    result.count(row => row == home) == Int(home is not some(site) or setup.hollows.has(site))
  }

  homes: List<Site?> = [:oak, :birch, :pine, :cherry, :willow, none]
  homes.filter(home => home is not some(site) or setup.hollows.has(site))
}

// The positions of the swarms that belong in a row.
pub fn members(endings: [Ending], home: Site?) -> List<Size> {
  claim result.size == endings.count(ending => ending.home == home)
  claim every k, ending in endings {
    result.count(member => member == k) == Int(ending.home == home)
  }

  claim every member in result { member < endings.size }

  var found = List<Size>()
  for k, ending in endings {
    if ending.home == home { found.push(k) }
  }

  found
}

pub proof fn every_swarm_counts_once(trial: Trial, position: Size) {
  require position < trial.swarms.size

  spec endings = trial.endings()
  claim rows(trial.setup).sum(home => members(endings, home).count(k => k == position)) == 1

  own = endings[position].home
  sum_same(
    rows(trial.setup),
    home => members(endings, home).count(k => k == position),
    home => Int(home == own),
  )
  prove rows(trial.setup).count(row => row == own) == 1
}

// A tie for best counts.
pub fn chose_best(setup: Setup, endings: [Ending]) -> Size {
  claim result == endings.count(ending => {
    ending.home is some(home)
      and setup.hollows.get(home) is some(chosen)
      and every _, other in setup.hollows { other.quality() <= chosen.quality() }
  })

  endings.count(ending => ending.home is some(home) and is_best(setup, home))
}

fn is_best(setup: Setup, site: Site) -> Bool {
  hollow = setup.hollows.get(site) else return false
  not setup.hollows.any((_, other) => other.quality() > hollow.quality())
}

// The median of those that found a home, rounded down.
pub fn median_seconds(endings: [Ending]) -> Int? {
  claim (result is none) == endings.all(ending => ending.home is none)
  claim if result is some(median) {
    found = endings.filter(ending => ending.home is not none).map(ending => ending.seconds)
    2 * found.count(time => time <= median) >= found.size
      and 2 * found.count(time => time >= median) >= found.size
  }

  times = endings.filter(ending => ending.home is not none).map(ending => ending.seconds).sorted()
  if times.is_empty() { return none }
  (lower, upper) = ((times.size - 1) / 2, times.size / 2)
  middle = (times[lower] + times[upper]) / 2
  prove times[..lower + 1].count(time => time <= middle) == lower + 1
  prove times[upper..].count(time => time >= middle) == times.size - upper
  middle
}
