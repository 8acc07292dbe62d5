// What one scout knows, wants and is doing. Other modules can change her only through these
// methods, so her rules hold whatever they ask of her.
import ./hollow { Percent, Site }

// A scout won't back a hollow that appeals to her less than this.
pub const least_appeal = 25

// She loses this much zeal with each return to her hollow, and with each butt from a rival.
pub const fading = 22

const zeal_per_run = 10

pub type Task =
  | resting
  | searching
  | watching(Site)
  | flying_to(Site)
  | inspecting(Site)
  | flying_home
  | dancing(Site)

pub type Move =
  | search
  | watch(Site)
  | visit(Site)
  | enter
  | judge(appeal: Percent)
  | turn_back
  | land
  | waggle
  | get_butted

// `backs` has room for only one site. `runs_left` counts the waggle runs that remain of her dance.
pub type Scout {
  pub readonly task: Task = :resting,
  pub readonly inspected: Set<Site> = Set(),
  pub readonly backs: Site? = none,
  pub readonly zeal: Percent = 0,
  pub readonly runs_left: Size = 0,
}
  claim if @task is :dancing(site) { @inspected.has(site) and @backs == site }
  claim if @backs is some(site) { @inspected.has(site) }
  claim (@backs is none) == (@zeal == 0)

pub fn Scout.new() -> Scout {
  claim result.task == :resting and result.inspected.is_empty()

  Scout {}
}

// What any one change may do to a scout.
pub spec fn Scout.follows_from(self, before: Scout) -> Bool {
  learns_inside = every site in @inspected {
    before.inspected.has(site) or before.task == :inspecting(site)
  }

  flies_there = every site: Site {
    @task != :inspecting(site) or before.task == @task or before.task == :flying_to(site)
  }

  // She has to give up one site before she can back another, and until then her zeal only fades.
  // To take one up, even one that she knows, she has to be inside it.
  backs_fairly = match (before.backs, @backs) {
    (some(was), some(now)) => now == was and @zeal <= before.zeal
    (none, some(now)) => before.task == :inspecting(now)
    (_, none) => true
  }

  learns_inside and flies_there and backs_fairly
}

pub spec fn Scout.after(self, move: Move) -> Scout {
  var moved = self
  moved.act(move)
  moved
}

// How many runs she would dance if she landed now.
spec fn Scout.next_dance(self) -> Int { @zeal.ceil_div(zeal_per_run) }

// Makes a move, unless it doesn't follow from what she's doing.
pub fn Scout.act(edit self, move: Move) {
  claim @follows_from(old self)
  claim every site in old @inspected { @inspected.has(site) }

  // A scout who refused every move would keep the other rules.
  claim if old @task is :flying_to(site) and move == :enter { @task == :inspecting(site) }
  claim if old @backs is none and old @task is :inspecting(site) and move is :judge(appeal) {
    (@backs == site) == (appeal >= least_appeal)
  }

  claim if old @backs is some(site) and old @task == :flying_home and move == :land {
    @task == :dancing(site)
  }

  claim if old @backs is not none and old @task is :inspecting(_) and move is :judge(_) {
    @zeal < old @zeal
  }

  claim if old @task is :dancing(_) and move == :get_butted {
    @task == :resting and @zeal < old @zeal
  }

  // Every dance runs down, and each return to her hollow shortens the next.
  claim if old @task == :flying_home and move == :land { @runs_left == old @next_dance() }
  claim if @task is :dancing(_) and move == :waggle { @runs_left == old @runs_left - 1 }
  claim if old @backs is not none and old @task is :inspecting(_) and move is :judge(_) {
    @next_dance() < old @next_dance()
  }

  match (@task, move) {
    (:resting, :search) if @backs is none => @task = :searching
    (:resting, :watch(site)) if @backs is none => @task = :watching(site)
    (:resting | :searching | :watching(_), :visit(site)) if (@backs else site) == site =>
      @task = :flying_to(site)
    (:flying_to(site), :enter) => @task = :inspecting(site)
    (:inspecting(site), :judge(appeal)) => @judge(site, appeal)
    (:searching, :turn_back) => @task = :flying_home
    (:flying_home, :land) => @land()
    (:dancing(_), :waggle) => if @runs_left > 1 { @runs_left -= 1 } else { @rest() }
    (:dancing(_), :get_butted) => {
      @rest()
      @cool_to(@zeal - fading)
    }
    else => {}
  }
}

fn Scout.judge(edit self, site: Site, appeal: Percent) {
  @task = :flying_home
  @inspected.add(site)
  if @backs is not none {
    // A hollow that has been spoiled since her last visit loses her at once.
    @cool_to(if appeal < least_appeal { 0 } else { min(@zeal - fading, appeal) })
  } else if appeal >= least_appeal {
    (@backs, @zeal) = (site, appeal)
  }
}

fn Scout.land(edit self) {
  site = @backs else return @rest()
  (@task, @runs_left) = (:dancing(site), @zeal.ceil_div(zeal_per_run))
}

fn Scout.rest(edit self) { (@task, @runs_left) = (:resting, 0) }

fn Scout.cool_to(edit self, zeal: Int) {
  require zeal <= @zeal and @task is not :dancing(_)

  if zeal > 0 { @zeal = zeal } else { (@backs, @zeal) = (none, 0) }
}

// Whether she knows the site, or is on her way to knowing it.
pub fn Scout.is_involved_with(self, site: Site) -> Bool {
  @inspected.has(site)
    or @task == :watching(site)
    or @task == :flying_to(site)
    or @task == :inspecting(site)
}

// A hollow that's carved where one was filled in is a new site, which she hasn't inspected.
pub fn Scout.forget(edit self, site: Site) {
  claim not @is_involved_with(site)
  claim @task == old @task or @task == :resting or @task == :flying_home
  claim @keeps_all_but(site, old self)

  if @task == :watching(site) or @task == :dancing(site) { @rest() }
  if @task == :flying_to(site) or @task == :inspecting(site) { @task = :flying_home }
  if @backs == site { @cool_to(0) }
  @inspected.swap_remove(site)
}

// She knows, backs and does all that she did before, apart from what had to do with this site.
pub spec fn Scout.keeps_all_but(self, site: Site, before: Scout) -> Bool {
  was_busy_with_it =
    before.task is :watching(at) | :flying_to(at) | :inspecting(at) | :dancing(at) and at == site
  carries_on = @task == before.task and @runs_left == before.runs_left
  knows_the_rest = every other: Site {
    other == site or @inspected.has(other) == before.inspected.has(other)
  }

  keeps_her_side = if before.backs == site {
    @backs is none
  } else {
    @backs == before.backs and @zeal == before.zeal
  }

  (was_busy_with_it or carries_on) and knows_the_rest and keeps_her_side
}
