// The wood, and the swarms that come to it one after another. Nothing here needs a GPU.
import shading { mix, smoothstep }
import ../rules/day { Day, Phase }
import ../rules/election { Election, Quorum, full_honey }
import ../rules/hollow { Hollow, Site }
import ./chronicle { Chronicle }
import ./debate { Debate, step_seconds, steps_per_gram }
import ./setup { Setting, Setup, wild_hollows }
import ./undo { Checkpoint, History }
import ./unseen { Swarm }

// One of a trial's swarms, on the stage. It `is_what_if` once the viewer has changed its election.
pub data Replay { trial: Int, number: Int, swarm: Swarm, is_what_if: Bool = false }

// An open election follows each change to `setup`, and the next starts from it. The wood `is_wild`
// until the viewer finishes a change to a hollow, and `wild_dawns` counts the mornings that have
// brought it new hollows.
pub type World {
  pub readonly setup: Setup,
  pub readonly debate: Debate,
  pub readonly day: Day = Day {},
  pub readonly chronicle: Chronicle = Chronicle {},
  pub readonly replay: Replay? = none,
  pub readonly wild_dawns: Size = 0,
  is_wild: Bool = true,
  history: History = History(),
  steps: Size = 0,
  pub seed: Int,
}
  claim if @debate.election.outcome == :open {
    @debate.election.quorum == @setup.quorum
      and @debate.allows_butting == @setup.allows_butting
      and every site: Site {
        @debate.election.hollows.get(site) == @setup.hollows.get(site)
      }
  }
  // Whatever the viewer does, a swarm chooses or starves within three minutes of its arrival.
  claim if @debate.election.outcome == :open {
    @day.steps < day.arrival_steps + 180 * day.steps_per_second
  }
  // That's because the honey keeps time with the day. The countdown to takeoff waits for the close.
  claim if @debate.election.outcome == :open {
    @debate.steps == max(@day.steps + 1 - day.arrival_steps, 0)
      and @debate.election.honey == full_honey - @debate.steps / steps_per_gram
      and @day.steps_since_outcome == 0
  }
  // The chart has a sample for each second of this debate, and ends on the final tallies.
  claim @chronicle.is_closed == (@debate.election.outcome != :open)
  claim if @chronicle.is_closed {
    @chronicle.samples.last() is some(last) and last.matches(@debate.election)
  } else {
    @chronicle.samples.size == @debate.steps / day.steps_per_second + 1
      or (@day.steps == 0 and @chronicle.samples.is_empty())
  }
  // An election is steered just if its hollows or rules changed during its debate, by whatever
  // method, and its result says so.
  claim if @day.steps < day.arrival_steps { not @chronicle.is_steered }
  claim every pub method {
    if @day.steps > 0 {
      steps_in = old @day.phase(@debate.election.outcome) == :debating and @setup != old @setup
      @chronicle.is_steered == (old @chronicle.is_steered or steps_in)
    }
  }
  claim if @chronicle.is_closed and not is_repeat(@replay) {
    @chronicle.results.last() is some(last) and last.is_steered == @chronicle.is_steered
  }
  // A replay that's left alone is always on course for the ending that its trial recorded.
  claim if @replay is some(replay) and not replay.is_what_if {
    unseen.ending_if_left_alone(@debate) == replay.swarm.ending
  }
  claim every pub method {
    if @replay is some(replay) and not replay.is_what_if {
      identical(@chronicle.results, old @chronicle.results)
    }
  }
  // What's kept for Undo is a real change, whatever a drag that's under way has done since.
  claim if @history.last is some(last) {
    if @history.under_way.get(last.setting) is some(start) {
      not start.setup.agrees_on(last.setting, last.setup)
    } else {
      not @setup.agrees_on(last.setting, last.setup)
    }
  }
  claim if @debate.election.outcome == :open and is_repeat(@replay) { @history.is_blank() }

fn is_repeat(replay: Replay?) -> Bool {
  claim result == (replay is some(shown) and not shown.is_what_if)

  replay?.is_what_if == false
}

pub proof fn replay_ends_as_recorded(world: World) {
  spec outcome = world.debate.election.outcome
  claim if world.replay is some(replay) and not replay.is_what_if and outcome != :open {
    recorded = replay.swarm.ending
    world.debate.steps / 60 == recorded.seconds
      and outcome == if recorded.home is some(site) { :chosen(site) } else { :starved }
  }
}

pub fn World.new(take setup: Setup, seed: Int) -> World {
  World { debate: setup.open_debate(seed), setup, seed }
}

pub fn World.call_swarm(edit self) {
  claim identical(@setup, old @setup) and identical(@chronicle.results, old @chronicle.results)
  claim @debate.election.outcome == :open and @debate.election.honey == full_honey
  claim every scout in @debate.election.scouts { scout.inspected.is_empty() }
  claim @replay is none and @history.is_blank()
  claim @keeps_promises_of(old self) and @is_wild == (old self).stays_wild()

  @is_wild = @stays_wild()
  @begin_day(@setup)
}

// The next swarm finds the wood tamed if a change waits for it, even one that came of an Undo, or
// if a hollow is being held out of shape.
fn World.stays_wild(self) -> Bool {
  claim result
    == (@is_wild and every site: Site {
      @debate.election.hollows.get(site) == @setup.hollows.get(site)
        and (@history.under_way.get(:hollow(site)) is not some(start)
          or start.setup.hollows.get(site) == @setup.hollows.get(site))
    })

  @is_wild
    and Site.all.all(
      site => @waiting_change(site) is none and not @history.has_moved(:hollow(site), @setup)
    )
}

// If any placard said that a change was waiting, this swarm has the wood that the buttons showed,
// and that wood is no longer wild.
spec fn World.keeps_promises_of(self, before: World) -> Bool {
  if every site: Site { before.waiting_change(site) is none } { return true }
  not @is_wild and every site: Site {
    @debate.election.hollows.get(site) == before.setup.hollows.get(site)
  }
}

fn World.begin_day(edit self, take setup: Setup) {
  @seed += 1
  @setup = setup
  @chronicle.turn_page()
  @history.forget()
  (@debate, @day, @replay) = (@setup.open_debate(@seed), Day {}, none)
}

pub fn World.step(edit self) {
  // Only the dawn after its close replaces an election.
  claim if old @debate.election.outcome == :open {
    @day.steps == old @day.steps + 1 and identical(@setup, old @setup)
  } else if old @day.steps_since_outcome + 1 < day.next_dawn_step {
    identical(@debate.election, old @debate.election)
  }

  // The countdown to takeoff and dawn never stalls.
  claim if old @debate.election.outcome != :open and @day.steps > 0 {
    @day.steps_since_outcome == old @day.steps_since_outcome + 1
  }

  // Only the close of an election changes the class's results.
  claim if old @debate.election.outcome != :open or @debate.election.outcome == :open {
    identical(@chronicle.results, old @chronicle.results)
  }

  claim if @day.steps > 0 { @chronicle.continues(old @chronicle, @debate.election) }
  claim if @day.steps > 0 { identical(@replay, old @replay) } else { @replay is none }

  // A dawn brings new hollows exactly when the wood is untouched and no change is waiting.
  claim if @day.steps == 0 and (old self).stays_wild() {
    @setup.hollows == wild_hollows(old @seed) and @wild_dawns == old @wild_dawns + 1
  } else {
    identical(@setup, old @setup) and @wild_dawns == old @wild_dawns
  }

  claim if @day.steps == 0 {
    @keeps_promises_of(old self) and @is_wild == (old self).stays_wild()
  }

  claim if not old @is_wild { identical(@setup, old @setup) and not @is_wild }
  claim if @day.steps > 0 {
    identical(@history, old @history) and identical(@setup, old @setup) and @is_wild == old @is_wild
  } else {
    @history.is_blank()
  }

  @steps += 1
  @day.steps += 1
  phase = @day.phase(@debate.election.outcome)
  if phase != :arriving and not @day.is_hushed(@debate.election.outcome) {
    @debate.step(is_piping: phase is :piping(_))
  }

  @chronicle.note(@debate, is_repeat: is_repeat(@replay))
  if @debate.election.outcome != :open { @day.steps_since_outcome += 1 }
  if @day.steps_since_outcome >= day.next_dawn_step {
    @is_wild = @stays_wild()
    if @is_wild { @wild_dawns += 1 }
    @begin_day(if @is_wild { Setup { ..@setup, hollows: wild_hollows(@seed) } } else { @setup })
  }
}

pub fn World.phase(self) -> Phase {
  spec vote = @debate.election
  claim if result is :flying(site) | :settled(site) {
    vote.scouts.count(scout => scout.task == :inspecting(site)) >= vote.quorum
      and vote.scouts.count(scout => scout.backs == site) >= vote.quorum
  }

  @day.phase(@debate.election.outcome)
}

// ## Clocks

// Seconds, for whatever sways or drifts. It starts again each hour, so that an F32 stays precise.
pub fn World.time(self) -> F32 { F32(@steps % (3600 * day.steps_per_second)) * step_seconds }

// The time of day, from 0 at one dawn to 1 at the next. The sun keeps pace with the honey, and
// hurries on to the evening once the election is over.
pub fn World.hour(self) -> F32 {
  (morning, evening): (F32, F32) = (0.1, 0.7)
  eaten = 1 - F32(@debate.election.honey) / full_honey
  after = F32(@day.steps_since_outcome)
  by_honey = mix(morning, evening, eaten) * smoothstep(0, day.arrival_steps, F32(@day.steps))
  by_flight = mix(by_honey, evening, smoothstep(0, day.settling_step, after))
  mix(by_flight, 1, smoothstep(day.settling_step, day.next_dawn_step, after))
}

// ## What the viewer can do

// It's the same swarm at the same moment, and an election that had closed is untouched. So are
// the results, unless this closed one.
spec fn World.keeps_swarm_of(self, before: World) -> Bool {
  @day == before.day
    and @chronicle.continues(before.chronicle, @debate.election)
    and (@debate.election.outcome != before.debate.election.outcome
      or identical(@chronicle.results, before.chronicle.results))
    and @debate.election.honey == before.debate.election.honey
    and (before.debate.election.outcome == :open
      or identical(@debate.election, before.debate.election))
    and @keeps_replay_of(before)
}

// A replay turns into a "What if?" just if its hollows or rules change before the close.
spec fn World.keeps_replay_of(self, before: World) -> Bool {
  was = before.replay else return @replay is none
  is_changed = before.debate.election.outcome == :open and @setup != before.setup
  identical(@replay, some(Replay { ..was, is_what_if: was.is_what_if or is_changed }))
}

// The offer at this tree is now `wanted`, unless it's the chosen home, and the others are as they
// were.
spec fn World.offers(self, site: Site, wanted: Hollow?, before: World) -> Bool {
  every tree: Site {
    is_changed = tree == site and before.debate.election.outcome != :chosen(site)
    @setup.hollows.get(tree) == if is_changed { wanted } else { before.setup.hollows.get(tree) }
  }
}

// If a setting has changed, that's what an Undo takes back. But if it's being held, it's only the
// start of the drag that's kept, until it's let go.
spec fn World.remembers(self, setting: Setting, before: World) -> Bool {
  (was, start) =
    (before.history, Checkpoint { setting, setup: before.setup, is_wild: before.is_wild })
  if @setup.agrees_on(setting, before.setup) or was.under_way.has(setting) {
    identical(@history, was)
  } else if was.grips.any((_, held) => held == setting) {
    identical(@history.under_way.get(setting), some(start))
      and identical(@history.last, was.last)
      and identical(@history.grips, was.grips)
      and every other, began in was.under_way {
        identical(@history.under_way.get(other), some(began))
      }
  } else {
    identical(@history.last, some(start))
      and identical(@history.grips, was.grips)
      and identical(@history.under_way, was.under_way)
  }
}

// Only a whole change to a hollow tames the wood, so a drag does nothing to it until it's let go.
spec fn World.tames(self, site: Site, before: World) -> Bool {
  is_held = before.history.grips.any((_, held) => held == :hollow(site))
  @is_wild == (before.is_wild and (is_held or @setup.agrees_on(:hollow(site), before.setup)))
}

// This comes before the change itself, which may close the election.
fn World.step_in(edit self) {
  if @phase() == :debating { @chronicle.is_steered = true }
  if @debate.election.outcome == :open and edit @replay is some(replay) { replay.is_what_if = true }
}

pub fn World.start_over(edit self, take setup: Setup) {
  claim identical(@setup, setup) and @debate.election.outcome == :open
  claim identical(@chronicle.results, old @chronicle.results) and @replay is none
  claim @history.is_blank() and not @is_wild

  @is_wild = false
  @begin_day(setup)
}

// The swarm brings its own seed, so those that come after it are fresh.
pub fn World.watch(edit self, trial: Int, number: Int, swarm: Swarm) {
  claim identical(@replay, some(Replay { trial, number, swarm }))
  claim identical(@setup, swarm.setup) and @day == Day {} and not @is_wild
  claim @history.is_blank()

  @start_over(swarm.setup)
  @debate = swarm.setup.open_debate(swarm.seed)
  @replay = Replay { trial, number, swarm }
}

// The swarm's chosen home is left alone until the next morning.
pub fn World.can_carve(self, site: Site) -> Bool { @debate.election.outcome != :chosen(site) }

pub type Change = carving(Hollow) | reshaping(Hollow) | filling_in

// The wood on view is always the election's. This is what the viewer has done to a tree since the
// close, which waits for the next swarm.
pub fn World.waiting_change(self, site: Site) -> Change? {
  spec shown = @debate.election.hollows.get(site)
  spec coming = @setup.hollows.get(site)
  claim match result {
    none => coming == shown
    some(:carving(next)) => coming == next and shown is none
    some(:reshaping(next)) => coming == next and shown is not none and shown != next
    some(:filling_in) => coming is none and shown is not none
  }

  match (@debate.election.hollows.get(site), @setup.hollows.get(site)) {
    (none, some(next)) => :carving(next)
    (some(now), some(next)) if now != next => :reshaping(next)
    (some(_), none) => :filling_in
    else => none
  }
}

pub fn World.carve(edit self, site: Site, hollow: Hollow) {
  claim @offers(site, hollow, old self) and @remembers(:hollow(site), old self)
  claim @tames(site, old self)
  claim identical(@setup, Setup { ..old @setup, hollows: @setup.hollows })
  claim @keeps_swarm_of(old self)
    and identical(@debate.election.scouts, old @debate.election.scouts)

  if not @can_carve(site) or @setup.hollows.get(site) == hollow { return }
  @step_in()
  @history.note(@checkpoint(:hollow(site)))
  if not @history.holds(:hollow(site)) { @is_wild = false }
  @setup.hollows[site] = hollow
  @debate.carve(site, hollow)
}

pub fn World.fill_in(edit self, site: Site) {
  claim @offers(site, none, old self) and @remembers(:hollow(site), old self)
  claim @tames(site, old self)
  claim identical(@setup, Setup { ..old @setup, hollows: @setup.hollows })
  claim @keeps_swarm_of(old self)
  claim if old @debate.election.outcome == :open {
    every id, scout in @debate.election.scouts {
      scout.keeps_all_but(site, (old @debate.election.scouts)[id])
    }
  }

  if not @can_carve(site) or not @setup.hollows.has(site) { return }
  @step_in()
  @history.note(@checkpoint(:hollow(site)))
  if not @history.holds(:hollow(site)) { @is_wild = false }
  _ = @setup.hollows.swap_remove(site)
  @debate.election.fill_in(site)
}

pub fn World.set_quorum(edit self, quorum: Quorum) {
  claim identical(@setup, Setup { ..old @setup, quorum }) and @remembers(:quorum, old self)
  claim @is_wild == old @is_wild
  claim @keeps_swarm_of(old self)
    and identical(@debate.election.scouts, old @debate.election.scouts)

  if quorum != @setup.quorum {
    @step_in()
    @history.note(@checkpoint(:quorum))
  }

  @setup.quorum = quorum
  @debate.election.set_quorum(quorum)
  @chronicle.note(@debate, is_repeat: is_repeat(@replay))
}

pub fn World.allow_butting(edit self, allows: Bool) {
  claim identical(@setup, Setup { ..old @setup, allows_butting: allows })
  claim @remembers(:butting, old self) and @is_wild == old @is_wild
  claim @keeps_swarm_of(old self) and identical(@debate.election, old @debate.election)

  if allows != @setup.allows_butting {
    @step_in()
    @history.note(@checkpoint(:butting))
  }

  (@setup.allows_butting, @debate.allows_butting) = (allows, allows)
}

// ## Undo

fn World.checkpoint(self, setting: Setting) -> Checkpoint {
  Checkpoint { setting, setup: @setup, is_wild: @is_wild }
}

// All that's done to a trunk or a slider, until the pointer lets go of it, is one change.
pub fn World.grab(edit self, pointer: Int, setting: Setting) {
  claim @history.grips.get(pointer) == setting and @undoable() is none
  claim @setup == old @setup and @keeps_swarm_of(old self)
  claim if not (old @history.grips).has(pointer) {
    identical(@history.last, old @history.last)
      and identical(@history.under_way, old @history.under_way)
      and @is_wild == old @is_wild
      and every other, held in old @history.grips { @history.grips.get(other) == held }
  }

  @release(pointer)
  @history.grab(pointer, setting)
}

pub fn World.release(edit self, pointer: Int) {
  claim @setup == old @setup and @keeps_swarm_of(old self)

  // Every other pointer goes on with its drag.
  claim every other: Int {
    @history.grips.get(other)
      == if other == pointer { none } else { (old @history.grips).get(other) }
  }

  claim every _, held in @history.grips {
    identical(@history.under_way.get(held), (old @history.under_way).get(held))
  }

  // The last pointer to leave a setting makes its drag a change, unless it ended where it began.
  claim if old @history.grips.get(pointer) is some(setting)
      and not @history.grips.any((_, held) => held == setting)
      and old @history.under_way.get(setting) is some(start)
      and not @setup.agrees_on(setting, start.setup) {
    identical(@history.last, some(Checkpoint { ..start, is_wild: old @is_wild }))
      and @is_wild == (old @is_wild and setting is not :hollow(_))
  } else {
    identical(@history.last, old @history.last) and @is_wild == old @is_wild
  }

  start = @history.release(pointer, @setup, @is_wild) else return
  if start.setting is :hollow(_) and not @setup.agrees_on(start.setting, start.setup) {
    @is_wild = false
  }

  @restore_order(start)
}

// What an Undo would go back to. Not even that can touch the chosen home.
pub fn World.undoable(self) -> read Checkpoint? {
  spec is_home =
    @history.last?.setting is some(:hollow(site)) and @debate.election.outcome == :chosen(site)
  claim identical(result, if @history.grips.size > 0 or is_home { none } else { @history.last })

  if not @history.grips.is_empty() { return none }
  last = try @history.last
  if last.setting is :hollow(site) and not @can_carve(site) { none } else { last }
}

// The election sees this as it would any other change by the viewer.
pub fn World.undo(edit self) {
  // One setting goes back to how it was, and no other moves.
  claim if old @undoable() is some(before) {
    @setup != old @setup and every setting: Setting {
      @setup.agrees_on(setting, if setting == before.setting { before.setup } else { old @setup })
    }
  } else {
    identical(self, old self)
  }

  claim @undoable() is none

  // It gives back no honey, no time and nothing that a scout has forgotten.
  claim @keeps_swarm_of(old self) and @steps == old @steps and @debate.steps == old @debate.steps
  claim identical(@debate.election.scouts, old @debate.election.scouts) or any site: Site {
    (old @setup.hollows).has(site)
      and not @setup.hollows.has(site)
      and every id, scout in @debate.election.scouts {
        scout.keeps_all_but(site, (old @debate.election.scouts)[id])
      }
  }

  // The wood is as wild as it was, and if it's back as it was, it has the same order.
  claim if old @undoable() is some(before) and before.setting is :hollow(_) {
    @is_wild == before.is_wild
  } else {
    @is_wild == old @is_wild
  }

  claim if old @undoable() is some(before)
      and before.setting is :hollow(_)
      and @setup.hollows == before.setup.hollows {
    identical(@setup.hollows, before.setup.hollows)
  }

  before = copy (@undoable() else return)
  prove not @setup.agrees_on(before.setting, before.setup)
  match before.setting {
    :hollow(site) => {
      if before.setup.hollows.get(site) is some(shape) {
        @carve(site, shape)
      } else {
        @fill_in(site)
      }

      @is_wild = before.is_wild
      @restore_order(before)
    }
    :quorum => @set_quorum(before.setup.quorum)
    :butting => @allow_butting(before.setup.allows_butting)
  }

  @history.forget()
}

// A wood that's back as it was lists its hollows in the same order.
fn World.restore_order(edit self, before: Checkpoint) {
  claim identical(self, World { ..old self, setup: @setup, debate: @debate })
  claim identical(@setup, Setup { ..old @setup, hollows: @setup.hollows })
  claim @setup.hollows == old @setup.hollows

  // The order matters to the scouts, so this could take an untouched replay off its course.
  proved require @debate.election.outcome != :open or not is_repeat(@replay)

  if before.setting is not :hollow(_) or @setup.hollows != before.setup.hollows { return }
  @setup.hollows = before.setup.hollows
  @debate.election.reorder(@setup.hollows)
}
