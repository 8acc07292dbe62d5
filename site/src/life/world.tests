import ../rules/election { election_with }
import ../rules/poll
import ./meddler { Meddling, Script, busy_script, meddle }
import ./setup { Lesson }
import ./stage
import ./unseen { Ending }

pub const snug = Hollow { liters: 40, exposure: 10 }

pub fn world_with(sites: [Site]) -> World {
  World(Setup { hollows: Map.of(sites, site => (site, snug)) }, 1)
}

pub fn run_until(edit world: World, phase: Phase) {
  while world.phase() != phase { world.step() }
}

// Runs until this many scouts are inside a hollow, and as many back it.
pub fn run_until_ripe(edit world: World, site: Site, count: Int) {
  loop {
    tally = poll.tally(world.debate.election.scouts, site)
    if tally.inside >= count and tally.backing >= count { return }
    world.step()
  }
}

// The phases from one dawn to the next.
fn phases_of(take world: World) -> List<Phase> {
  var phases: List<Phase> = [world.phase()]
  loop {
    world.step()
    if world.day.steps == 0 { return phases }
    if phases.last() != world.phase() { phases.push(world.phase()) }
  }
}

expect phases_of(world_with([:pine]))
  == [:arriving, :debating, :piping(:pine), :flying(:pine), :settled(:pine)]

expect phases_of(world_with([])) == [:arriving, :debating, :starved]

test "the quorum can still be seen at its hollow a second after it forms" {
  var world = world_with([:willow])
  run_until(edit world, :piping(:willow))
  for _ in 0..60 { world.step() }
  expect world.debate.bodies.count(body => (body.at - stage.trunk(:willow).heart).length() < 7)
    >= 20
}

test "the scouts also hold still when it's a lowered quorum that ends the election" {
  var world = world_with([:willow])
  run_until_ripe(edit world, :willow, 5)
  places = world.debate.bodies.map(body => body.at)
  world.set_quorum(5)
  for _ in 0..60 { world.step() }
  expect world.debate.bodies.map(body => body.at) == places
}

test "scouts who make a quorum in a hollow that has just been shrunk are inside it" {
  var world = world_with([])
  world.carve(:oak, Hollow { liters: 70, exposure: 0 })
  run_until_ripe(edit world, :oak, 10)

  // This one reaches 2.7 above and below the heart.
  world.carve(:oak, Hollow { liters: 10, exposure: 0 })
  world.set_quorum(10)
  expect world.phase() == :piping(:oak)
  for id, body in world.debate.bodies {
    if world.debate.election.scouts[id].task == :inspecting(:oak) {
      expect (body.at.y - stage.trunk(:oak).heart.y).abs() < 2.7
    }
  }
}

test "every scout is back on the cluster when it takes off" {
  var world = world_with([:willow])
  run_until(edit world, :flying(:willow))
  expect world.debate.bodies.all(body => stage.depth_in_cluster(body.at) > 0)
}

test "what the viewer changes reaches an open election at once" {
  var world = world_with([:pine])
  world.carve(:oak, snug)
  world.fill_in(:pine)
  world.set_quorum(7)
  world.allow_butting(false)
  expect world.debate.election.hollows.keys() == [:oak] and world.setup.hollows.keys() == [:oak]
  expect world.debate.election.quorum == 7 and not world.debate.allows_butting
}

test "after the vote, changes are for the next swarm, and the chosen home can't be touched" {
  var world = world_with([:pine])
  run_until(edit world, :piping(:pine))
  world.fill_in(:pine)
  world.carve(:pine, Hollow { liters: 10, exposure: 100 })
  world.carve(:oak, snug)
  world.set_quorum(40)
  expect world.debate.election.quorum == 20

  world.call_swarm()
  expect world.debate.election.hollows == world_with([:oak, :pine]).setup.hollows
  expect world.debate.election.quorum == 40
}

test "a wild wood changes overnight, and one that the viewer has carved doesn't" {
  var wild = world_with([:pine]), carved = world_with([])
  carved.carve(:pine, snug)
  for phase in [Phase.settled(:pine), :arriving] {
    run_until(edit wild, phase)
    run_until(edit carved, phase)
  }

  expect wild.debate.election.hollows.size >= 3
  expect carved.debate.election.hollows.keys() == [:pine]
}

test "a click that leaves a hollow as it was doesn't stop the wood from changing overnight" {
  var world = world_with([:pine])
  world.carve(:pine, snug)
  run_until(edit world, :settled(:pine))
  run_until(edit world, :arriving)
  expect world.debate.election.hollows.size >= 3
}

test "each election that ends is recorded once, and one that's abandoned isn't" {
  var world = world_with([])
  run_until(edit world, :debating)
  world.call_swarm()
  run_until(edit world, :starved)
  expect world.chronicle.samples.size == 181
  run_until(edit world, :arriving)
  expect world.chronicle.results.map(past => (past.number, past.outcome, past.seconds))
    == [(1, :starved, 180)]
  expect world.chronicle.samples.is_empty()
}

test "the chronicle keeps the latest hundred results" {
  var world = world_with([])
  run_until(edit world, :starved)
  var record = Chronicle {}
  for _ in 0..102 {
    record.turn_page()
    record.note(world.debate)
  }

  expect record.results.map(past => past.number) == List.filled_by(100, k => k + 3)
}

type Meddlings = List<Meddling> where it.size <= 10

test "however the viewer meddles, an open election has the hollows and quorum that are shown" (
  meddlings: Meddlings,
) {
  var world = world_with([:oak, :pine, :willow])
  for _ in 0..1500 { world.step() }
  for meddling in meddlings {
    meddle(edit world, meddling)
    for _ in 0..300 { world.step() }
    vote = world.debate.election
    expect vote.outcome != :open
      or (vote.hollows == world.setup.hollows and vote.quorum == world.setup.quorum)
  }
}

fn marks_of(world: World) -> List<Bool> { world.chronicle.results.map(past => past.is_steered) }

// Whether the viewer is said to have stepped in, for this swarm and for the next.
fn marks_after(phase: Phase, meddlings: [Meddling]) -> List<Bool> {
  var world = world_with([:pine])
  run_until(edit world, phase)
  for meddling in meddlings { meddle(edit world, meddling) }
  while world.chronicle.results.size < 2 { world.step() }
  marks_of(world)
}

const drafty = Hollow { liters: 40, exposure: 30 }

test marks_after {
  :debating, []                                        => [false, false]
  :debating, [:carve(:oak, snug)]                      => [true, false]
  :debating, [:carve(:pine, drafty), :carve(:pine, snug)] => [true, false]
  :debating, [:fill_in(:pine)]                         => [true, false]
  :debating, [:set_quorum(21), :set_quorum(20)]        => [true, false]
  :debating, [:allow_butting(false), :allow_butting(true)] => [true, false]
  :debating, [:carve(:pine, snug), :fill_in(:oak)]     => [false, false]
  :debating, [:set_quorum(20), :allow_butting(true)]   => [false, false]
  :debating, [:set_quorum(9), :call_swarm]             => [false, false]
  :debating, [:fill_in(:pine), :undo]                  => [true, false]
  :debating, [:undo]                                   => [false, false]
  :arriving, [:fill_in(:pine), :undo]                  => [false, false]
  :arriving, [:carve(:oak, snug), :fill_in(:pine)]     => [false, false]
  :arriving, [:set_quorum(9), :allow_butting(false)]   => [false, false]
  :piping(:pine), [:carve(:oak, snug), :fill_in(:oak)] => [false, false]
  :piping(:pine), [:set_quorum(9), :allow_butting(false)] => [false, false]
}

test "a change that itself closes the election marks its result" {
  vote = election_with([(:oak, 9, 4), (:pine, 6, 12), (:willow, 7, 5)])
  var world = world_with([:oak, :pine, :willow])
  run_until(edit world, :debating)
  world.debate.election = vote
  world.set_quorum(5)
  expect world.chronicle.results.map(past => (past.outcome, past.is_steered))
    == [(:chosen(:willow), true)]
}

// This watches the election's own hollows and rules, and takes nothing from what the viewer did.
fn expect_marks_to_follow(script: Script, seed: Int) {
  var at_start: Setup? = none, has_changed = false, is_recorded = false, marks = List<Bool>()
  meddler.watch(script, seed, wood => {
    vote = wood.debate.election
    now = Setup {
      hollows: vote.hollows,
      quorum: vote.quorum,
      allows_butting: wood.debate.allows_butting,
    }

    if wood.phase() == :arriving { (at_start, has_changed, is_recorded) = (now, false, false) }
    if at_start != now { has_changed = true }
    if vote.outcome != :open and not is_recorded {
      marks.push(has_changed)
      is_recorded = true
    }

    expect marks_of(wood) == marks
  })
}

test "the results say which elections a busy viewer changed" {
  expect_marks_to_follow(busy_script, 1)
}

test "a result is marked just if its hollows or rules changed" (script: Script, seed: u8) {
  set_time_limit(2m)
  expect_marks_to_follow(script, seed)
}

// ## Replays

// The first swarm in a deadlock that ends up in this home.
fn deadlocked_swarm(home: Site?) -> Swarm {
  var seed = 1000
  loop {
    swarm = unseen.hold_election(Lesson.deadlock.setup(), seed)
    if swarm.ending.home == home { return swarm }
    seed += 1
  }
}

fn watching(swarm: Swarm) -> World {
  var world = world_with([:oak, :willow])
  run_until(edit world, :debating)
  world.watch(1, 3, swarm)
  world
}

fn ending_of(edit world: World) -> Ending {
  while world.debate.election.outcome == :open { world.step() }
  home = if world.debate.election.outcome is :chosen(site) { some(site) } else { none }
  Ending { home, seconds: world.debate.steps / 60 }
}

test "a replay ends as recorded and adds no result, and the next swarm is fresh" {
  swarm = deadlocked_swarm(:cherry)
  var world = watching(swarm)
  expect world.setup == Lesson.deadlock.setup() and world.phase() == :arriving
  expect ending_of(edit world) == swarm.ending
  world.set_quorum(30)
  expect world.replay?.is_what_if == false and world.chronicle.results.is_empty()

  run_until(edit world, :arriving)
  expect world.replay is none and world.setup == Setup { ..Lesson.deadlock.setup(), quorum: 30 }
  for seed in swarm.seed - 100..swarm.seed + 100 {
    expect world.debate.bodies != world.setup.open_debate(seed).bodies
  }

  _ = ending_of(edit world)
  expect world.chronicle.results.map(past => (past.number, past.quorum)) == [(1, 30)]
}

// Whether a replay became a "What if?", and whether its result, if any, says that they stepped in.
fn replay_after(phase: Phase, meddlings: [Meddling]) -> (Bool?, List<Bool>) {
  var world = watching(unseen.hold_election(world_with([:pine]).setup, 7))
  run_until(edit world, phase)
  for meddling in meddlings { meddle(edit world, meddling) }
  _ = ending_of(edit world)
  (world.replay?.is_what_if, marks_of(world))
}

test replay_after {
  :debating, []                                        => (false, [])
  :debating, [:carve(:pine, snug), :fill_in(:oak)]     => (false, [])
  :arriving, [:set_quorum(20), :allow_butting(true)]   => (false, [])
  :piping(:pine), [:carve(:oak, snug), :set_quorum(9)] => (false, [])
  :debating, [:allow_butting(false)]                   => (true, [true])
  :debating, [:fill_in(:pine)]                         => (true, [true])
  :debating, [:carve(:pine, drafty), :carve(:pine, snug)] => (true, [true])
  :arriving, [:allow_butting(false)]                   => (true, [false])
  :arriving, [:set_quorum(21), :set_quorum(20)]        => (true, [false])
  :arriving, [:fill_in(:pine), :undo]                  => (true, [false])
  :piping(:pine), [:carve(:oak, snug), :undo]          => (false, [])
  :debating, [:set_quorum(9), :call_swarm]             => (none, [false])
}

test "a change that itself closes a replay makes it a what-if, with a result" {
  var world = watching(deadlocked_swarm(none))
  run_until_ripe(edit world, :pine, 5)
  world.set_quorum(5)
  expect world.debate.election.outcome != :open
  expect world.replay?.is_what_if == true and marks_of(world) == [true]
}

test "a replay ends as recorded, whatever was done to it the time before" (meddlings: Meddlings) {
  set_time_limit(2m)
  swarm = unseen.hold_election(Lesson.hasty_vote.setup(), meddlings.size)
  var world = watching(swarm)
  for meddling in meddlings {
    meddle(edit world, meddling)
    for _ in 0..300 { world.step() }
  }

  results = copy world.chronicle.results
  world.watch(1, 3, swarm)
  expect ending_of(edit world) == swarm.ending and world.chronicle.results == results
}
