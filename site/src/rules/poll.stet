// The figures that the page shows. They're counted afresh from the scouts, so they can't drift.
import ./hollow { Site }
import ./scout { Scout }

pub data Tally { backing: Size, dancing: Size, inside: Size }

pub fn tally(scouts: [Scout], site: Site) -> Tally {
  claim result.backing == scouts.count(scout => scout.backs == site)
  claim result.dancing == scouts.count(scout => scout.task == :dancing(site))
  claim result.inside == scouts.count(scout => scout.task == :inspecting(site))

  // No site is credited with more support than it has had inspectors.
  claim result.dancing <= result.backing <= scouts.count(scout => scout.inspected.has(site))

  Tally {
    backing: scouts.count(scout => scout.backs == site),
    dancing: scouts.count(scout => scout.task == :dancing(site)),
    inside: scouts.count(scout => scout.task == :inspecting(site)),
  }
}

pub fn undecided(scouts: [Scout]) -> Size { scouts.count(scout => scout.backs is none) }

pub proof fn every_scout_counts_once(scouts: [Scout]) {
  claim Site.all.sum(site => tally(scouts, site).backing) + undecided(scouts) == scouts.size
}
