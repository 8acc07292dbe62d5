// The wood, and the swarms that come to it one after another. Nothing here needs a GPU.
import shading { mix, smoothstep }
import ../rules/day { Day, Phase }
import ../rules/election { Election, Quorum, full_honey }
import ../rules/hollow { Hollow, Site }
import ./chronicle { Chronicle }
import ./debate { Debate, step_seconds }
import ./setup { Setup, wild_hollows }

// An open election follows each change to `setup`, and the next starts from it. The wood `is_wild`
// until the viewer changes a hollow, and while it's wild it has new hollows each morning.
pub type World {
  pub readonly setup: Setup,
  pub readonly debate: Debate,
  pub readonly day: Day = Day {},
  pub readonly chronicle: Chronicle = Chronicle {},
  is_wild: Bool = true,
  steps: Size = 0,
  pub seed: Int,
}

pub fn World.new(take setup: Setup, seed: Int) -> World {
  World { debate: open_debate(setup, seed), setup, seed }
}

fn open_debate(setup: Setup, seed: Int) -> Debate {
  var debate = Debate(Election(setup.hollows, setup.quorum), seed)
  debate.allows_butting = setup.allows_butting
  debate
}

pub fn World.call_swarm(edit self) {
  @seed += 1
  @chronicle.turn_page()
  (@debate, @day) = (open_debate(@setup, @seed), Day {})
}

pub fn World.step(edit self) {
  @steps += 1
  @day.steps += 1
  if @phase() != :arriving and not @day.is_hushed() {
    @debate.step(is_piping: @phase() is :piping(_))
  }

  @chronicle.note(@debate)
  if @debate.election.outcome != :open { @day.steps_since_outcome += 1 }
  if @day.steps_since_outcome >= day.next_dawn_step {
    if @is_wild { @setup.hollows = wild_hollows(@seed) }
    @call_swarm()
  }
}

pub fn World.phase(self) -> Phase {
  claim if result is :flying(site) | :settled(site) {
    @debate.election.scouts.count(scout => scout.task == :inspecting(site))
      >= @debate.election.quorum
  }

  @day.phase(@debate.election.outcome)
}

// ## Clocks

// Seconds, for whatever sways or drifts. It starts again each hour, so that an F32 stays precise.
pub fn World.time(self) -> F32 { F32(@steps % (3600 * day.steps_per_second)) * step_seconds }

// The time of day, from 0 at one dawn to 1 at the next. The sun keeps pace with the honey, and
// hurries on to the evening once the election is over.
pub fn World.hour(self) -> F32 {
  (morning, evening): (F32, F32) = (0.1, 0.7)
  eaten = 1 - F32(@debate.election.honey) / full_honey
  after = F32(@day.steps_since_outcome)
  by_honey = mix(morning, evening, eaten) * smoothstep(0, day.arrival_steps, F32(@day.steps))
  by_flight = mix(by_honey, evening, smoothstep(0, day.settling_step, after))
  mix(by_flight, 1, smoothstep(day.settling_step, day.next_dawn_step, after))
}

// ## What the viewer can do

pub fn World.start_over(edit self, take setup: Setup) {
  (@setup, @is_wild) = (setup, false)
  @call_swarm()
}

// The swarm's chosen home is left alone until the next morning.
pub fn World.can_carve(self, site: Site) -> Bool { @debate.election.outcome != :chosen(site) }

pub type Change = carving(Hollow) | reshaping(Hollow) | filling_in

// The wood on view is always the election's. This is what the viewer has done to a tree since the
// close, which waits for the next swarm.
pub fn World.waiting_change(self, site: Site) -> Change? {
  match (@debate.election.hollows.get(site), @setup.hollows.get(site)) {
    (none, some(next)) => :carving(next)
    (some(now), some(next)) if now != next => :reshaping(next)
    (some(_), none) => :filling_in
    else => none
  }
}

pub fn World.carve(edit self, site: Site, hollow: Hollow) {
  if not @can_carve(site) { return }
  @is_wild = false
  @setup.hollows[site] = hollow
  @debate.election.carve(site, hollow)
}

pub fn World.fill_in(edit self, site: Site) {
  if not @can_carve(site) { return }
  @is_wild = false
  _ = @setup.hollows.swap_remove(site)
  @debate.election.fill_in(site)
}

pub fn World.set_quorum(edit self, quorum: Quorum) {
  @setup.quorum = quorum
  @debate.election.set_quorum(quorum)
  @chronicle.note(@debate)
}

pub fn World.allow_butting(edit self, allows: Bool) {
  (@setup.allows_butting, @debate.allows_butting) = (allows, allows)
}
