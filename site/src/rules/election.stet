// One swarm's election: its scouts, the hollows on offer, its honey and the outcome. It's all in
// whole numbers, and knows nothing of where a bee is or how long anything takes.
import ./hollow { Hollow, Percent, Site }
import ./scout { Move, Scout }

pub const scout_count = 100
pub const full_honey = 1800

pub type ScoutId = Int where 0 <= it < scout_count
pub type Quorum = Int where 2 <= it <= 40
pub type Grams = Int where 0 <= it <= full_honey

pub type Outcome = open | chosen(Site) | starved

// Once it has an outcome an Election never changes, so it's a record of the deciding moment.
pub type Election {
  pub readonly scouts: List<Scout>,
  pub readonly hollows: Map<Site, Hollow>,
  pub readonly quorum: Quorum,
  pub readonly honey: Grams = full_honey,
  pub readonly outcome: Outcome = :open,
} where scouts.size == scout_count
  // A home is chosen when it has a quorum inside and a quorum of backers, neither sooner nor later.
  claim if @outcome is :chosen(site) {
    @hollows.has(site)
      and @scouts.count(scout => scout.task == :inspecting(site)) >= @quorum
      and @scouts.count(scout => scout.backs == site) >= @quorum
  }
  claim if @outcome == :open {
    every site: Site {
      count_inside(@scouts, site) < @quorum or count_backers(@scouts, site) < @quorum
    }
  }
  claim (@outcome == :starved) == (@honey == 0)
  // Nobody knows, backs or visits a hollow that isn't there.
  claim every scout in @scouts {
    every site: Site { @hollows.has(site) or not scout.is_involved_with(site) }
  }
  // These cover any method that's added later, too.
  claim every method { @honey <= old @honey }
  claim every method {
    every id in 0..scout_count { @scouts[id].follows_from((old @scouts)[id]) }
  }
  claim every method {
    if old @outcome != :open { identical(self, old self) }
  }

pub fn Election.new(take hollows: Map<Site, Hollow>, quorum: Quorum) -> Election {
  claim identical(result.hollows, hollows) and result.quorum == quorum
  claim result.outcome == :open and result.honey == full_honey
  claim every scout in result.scouts { scout.task == :resting and scout.inspected.is_empty() }

  Election { scouts: List.filled(scout_count, Scout()), hollows, quorum }
}

// A hollow's worth, against that of a worse one.
pub data Better { site: Site, worth: Percent, against: Percent }

// The best hollow on offer, if it's better than the one at this site.
pub fn Election.better_than(self, site: Site) -> Better? {
  claim (result is none) == every other: Site { @quality_at(other) <= @quality_at(site) }
  claim if result is some(best) {
    @hollows.get(best.site)?.quality() == best.worth
      and best.against == @quality_at(site)
      and every other: Site { @quality_at(other) <= best.worth }
  }

  best = try Site.all.max_by(other => @quality_at(other))
  (worth, against) = (@quality_at(best), @quality_at(site))
  if worth > against { Better { site: best, worth, against } } else { none }
}

pub fn Election.quality_at(self, site: Site) -> Percent { @hollows.get(site)?.quality() else 0 }

// Whether the election closed without choosing this hollow, though it had a quorum inside.
pub fn Election.has_passed_over(self, site: Site) -> Bool {
  @outcome != :open and @outcome != :chosen(site) and count_inside(@scouts, site) >= @quorum
}

fn count_inside(scouts: [Scout], site: Site) -> Int {
  // The claims above count with this too, so it needs its own.
  claim result == scouts.count(scout => scout.task == :inspecting(site))

  scouts.count(scout => scout.task == :inspecting(site))
}

fn count_backers(scouts: [Scout], site: Site) -> Int {
  claim result == scouts.count(scout => scout.backs == site)

  scouts.count(scout => scout.backs == site)
}

// Those inside needn't back it yet, and its backers may be anywhere.
fn can_win(scouts: [Scout], site: Site, quorum: Quorum) -> Bool {
  count_inside(scouts, site) >= quorum and count_backers(scouts, site) >= quorum
}

// Has one scout make a move. If that gives a hollow both of its quorums, the election is over.
pub fn Election.act(edit self, id: ScoutId, move: Move) {
  claim if old @outcome != :open { identical(self, old self) }
  claim identical(@hollows, old @hollows) and @quorum == old @quorum and @honey == old @honey
  claim every other in 0..scout_count {
    other == id or identical(@scouts[other], (old @scouts)[other])
  }

  // Without this, an election that dropped a butt or a verdict would keep every other rule.
  spec is_for_solid_tree = move is :watch(tree) | :visit(tree) and not (old @hollows).has(tree)
  claim if old @outcome == :open and not is_for_solid_tree {
    identical(@scouts[id], (old @scouts)[id].after(move))
  }

  if @outcome != :open { return }
  if move is :watch(site) | :visit(site) and not @hollows.has(site) { return }
  task_before = @scouts[id].task
  @scouts[id].act(move)

  // She adds to a hollow's crowd as she enters it, and to its backers as she leaves.
  if task_before is :flying_to(site) | :inspecting(site) and can_win(@scouts, site, @quorum) {
    @outcome = :chosen(site)
  }
}

// A lower quorum may let several hollows win. The fullest of those does, or else the nearest.
pub fn Election.set_quorum(edit self, quorum: Quorum) {
  claim if old @outcome == :open { @quorum == quorum } else { identical(self, old self) }
  claim identical(@scouts, old @scouts) and identical(@hollows, old @hollows)
  claim @honey == old @honey
  claim if old @outcome == :open and @outcome is :chosen(winner) {
    every other: Site {
      lead = count_inside(@scouts, winner) - count_inside(@scouts, other)
      is_short = count_backers(@scouts, other) < quorum
      is_short or lead > 0 or (lead == 0 and Int(winner) <= Int(other))
    }
  }

  if @outcome != :open { return }
  @quorum = quorum
  contenders = Site.all.filter(site => can_win(@scouts, site, quorum))
  if contenders.max_by(site => count_inside(@scouts, site)) is some(fullest) {
    @outcome = :chosen(fullest)
  }
}

pub fn Election.eat(edit self, grams: Grams) {
  claim if old @outcome == :open {
    @honey == max(old @honey - grams, 0)
  } else {
    identical(self, old self)
  }

  claim identical(@scouts, old @scouts) and identical(@hollows, old @hollows)
  claim @quorum == old @quorum

  if @outcome != :open { return }
  @honey = max(@honey - grams, 0)
  if @honey == 0 { @outcome = :starved }
}

// Only its hollows differ from the other's. None is gone, and they keep their order unless one is
// new.
pub spec fn Election.is_carved_from(self, other: Election) -> Bool {
  identical(self, Election { ..other, hollows: @hollows })
    and @hollows.size >= other.hollows.size
    and (@hollows.size > other.hollows.size or identical(@hollows.keys(), other.hollows.keys()))
}

// Makes a hollow or reshapes one. No scout knows of the change until she next goes inside.
pub fn Election.carve(edit self, site: Site, hollow: Hollow) {
  claim if old @outcome == :open { @hollows.get(site) == hollow } else { identical(self, old self) }
  claim every other: Site {
    other == site or @hollows.get(other) == (old @hollows).get(other)
  }

  claim identical(@scouts, old @scouts)
  claim @quorum == old @quorum and @honey == old @honey and @outcome == old @outcome
  claim @is_carved_from(old self)

  if @outcome == :open { @hollows[site] = hollow }
}

// Lists the same hollows in another order, which settles a scout's pick between two doors.
pub fn Election.reorder(edit self, hollows: Map<Site, Hollow>) {
  claim identical(self, Election { ..old self, hollows: @hollows }) and @hollows == old @hollows
  claim identical(
    @hollows,
    if @outcome == :open and @hollows == hollows { hollows } else { old @hollows },
  )

  if @outcome == :open and @hollows == hollows { @hollows = hollows }
}

pub fn Election.fill_in(edit self, site: Site) {
  claim if old @outcome == :open { not @hollows.has(site) } else { identical(self, old self) }
  claim every other: Site {
    other == site or @hollows.get(other) == (old @hollows).get(other)
  }

  claim if old @outcome == :open {
    every id in 0..scout_count { @scouts[id].keeps_all_but(site, (old @scouts)[id]) }
  }

  claim @quorum == old @quorum and @honey == old @honey and @outcome == old @outcome

  if @outcome != :open { return }
  for edit scout in @scouts { scout.forget(site) }
  _ = @hollows.swap_remove(site)
}
