import ../rules/hollow { Hollow, Site }
import ../rules/poll
import ./meddler { Meddling, meddle }
import ./setup { Lesson }
import ./unseen
import ./world { World, run_until, run_until_ripe, snug, world_with }

fn step_for(edit wood: World, seconds: Int) {
  for _ in 0..seconds * 60 { wood.step() }
}

// Scouts pick between two doors by the order of the hollows, so that has to come back too.
test "a slip that's undone during the arrival leaves no trace, even at the next dawn" {
  slip = each(
    Meddling.fill_in(:oak),
    :carve(:birch, snug),
    :carve(:pine, Hollow { liters: 10, exposure: 100 }),
    :set_quorum(2),
    :allow_butting(false),
  )
  var slipped = world_with([:oak, :pine, :cherry, :willow]), untouched = copy slipped
  meddle(edit slipped, slip)
  for _ in 0..2 {
    step_for(edit slipped, 2)
    step_for(edit untouched, 2)
    slipped.undo()
  }

  expect slipped.debate.election.hollows.keys() == [:oak, :pine, :cherry, :willow]
  expect slipped.setup.hollows.keys() == [:oak, :pine, :cherry, :willow]
  step_for(edit slipped, 240)
  step_for(edit untouched, 240)
  expect slipped.chronicle == untouched.chronicle and not slipped.chronicle.results.is_empty()
  expect slipped.setup == untouched.setup and slipped.debate.bodies == untouched.debate.bodies
}

test "an earlier change stays, and still keeps the wood from changing overnight" {
  var wood = world_with([:pine])
  wood.carve(:oak, snug)
  wood.carve(:birch, snug)
  for _ in 0..2 { wood.undo() }
  run_until(edit wood, :debating)
  run_until(edit wood, :arriving)
  expect wood.setup == world_with([:pine, :oak]).setup
}

test "a hollow that's filled in and brought back is a new site, and the viewer has stepped in" {
  var wood = world_with([:oak, :pine])
  while poll.tally(wood.debate.election.scouts, :oak).backing < 3 { wood.step() }
  wood.fill_in(:oak)
  step_for(edit wood, 1)
  before = copy wood
  wood.undo()
  expect wood.debate.election.hollows.get(:oak) == snug and wood.chronicle.is_steered
  expect not wood.debate.election.scouts.any(scout => scout.is_involved_with(:oak))
  expect wood.debate.election.honey == before.debate.election.honey and wood.day == before.day
}

test "undoing a change from the arrival during the debate is stepping in" {
  var wood = world_with([:pine])
  wood.allow_butting(false)
  run_until(edit wood, :debating)
  wood.undo()
  expect wood.debate.allows_butting and wood.chronicle.is_steered
}

test "an election that a slip has closed stays closed, and the next has the old quorum" {
  var wood = world_with([:pine])
  run_until_ripe(edit wood, :pine, 2)
  wood.set_quorum(2)
  closed = copy wood.debate.election
  wood.undo()
  expect closed.outcome == :chosen(:pine) and wood.debate.election == closed
  expect wood.setup.quorum == 20 and wood.chronicle.results.map(past => past.quorum) == [2]
}

test "an Undo that brings back a quorum that's already met closes the election" {
  var wood = world_with([:pine])
  wood.set_quorum(2)
  wood.set_quorum(40)
  run_until_ripe(edit wood, :pine, 2)
  wood.undo()
  expect wood.chronicle.results.map(past => (past.quorum, past.is_steered)) == [(2, true)]
}

test "a change to a hollow can't be undone once the swarm has chosen it" {
  var wood = world_with([])
  wood.set_quorum(5)
  wood.carve(:oak, snug)
  run_until(edit wood, :debating)
  expect wood.undoable()?.setting == :hollow(:oak)
  run_until(edit wood, :piping(:oak))
  expect wood.undoable() is none
  wood.undo()
  expect wood.setup.hollows.get(:oak) == snug and wood.setup.quorum == 5
}

test "each new swarm starts with nothing to undo" {
  var wood = world_with([:oak, :pine])
  wood.fill_in(:oak)
  run_until(edit wood, :settled(:pine))
  expect wood.undoable() is not none
  match each(0..4) {
    0 => run_until(edit wood, :arriving)
    1 => wood.call_swarm()
    2 => wood.start_over(Lesson.deadlock.setup())
    else => wood.watch(1, 1, unseen.hold_election(wood.setup, 7))
  }

  wood.undo()
  expect wood.undoable() is none and not wood.setup.hollows.has(:oak)
}

test "a new swarm gets the change that an Undo left waiting, and the dawn after keeps it" {
  var wood = world_with([:oak, :pine])
  wood.fill_in(:oak)
  run_until(edit wood, :piping(:pine))
  wood.undo()
  expect wood.waiting_change(:oak) == :carving(snug)
  wood.call_swarm()
  expect wood.debate.election.hollows == world_with([:oak, :pine]).setup.hollows
  run_until(edit wood, :debating)
  run_until(edit wood, :arriving)
  expect wood.debate.election.hollows == world_with([:oak, :pine]).setup.hollows
}

// ## Drags

const roomy = Hollow { liters: 70, exposure: 10 }

// The oak's size, the quorum and the rule on head-butts, which begin as 40, 20 and true.
fn settings_after(meddlings: [Meddling]) -> (Int?, Int, Bool) {
  var wood = world_with([:oak])
  for meddling in meddlings { meddle(edit wood, meddling) }
  (wood.setup.hollows.get(:oak)?.liters, wood.setup.quorum, wood.setup.allows_butting)
}

test "two fingers make a change each, and the one that ends last is undone" {
  both: List<Meddling> = [
    :grab(1, :hollow(:oak)),
    :carve(:oak, roomy),
    :grab(2, :quorum),
    :set_quorum(30),
  ]
  expect settings_after(both + [:release(1), :undo, :release(2)]) == (70, 30, true)
  expect settings_after(both + [:release(1), :release(2), :undo, :undo]) == (70, 20, true)
  expect settings_after(both + [:release(2), :release(1), :undo, :undo]) == (40, 30, true)
}

test "a flip in the middle of a drag outlasts it, or is the last change if the drag comes back" {
  start: List<Meddling> = [:grab(1, :quorum), :set_quorum(30), :allow_butting(false)]
  expect settings_after(start + [:set_quorum(35), :release(1), :undo]) == (40, 20, false)
  expect settings_after(start + [:set_quorum(20), :release(1), :undo]) == (40, 20, true)
}

test "two fingers on one hollow make one change" {
  expect settings_after([
    :grab(1, :hollow(:oak)), :carve(:oak, roomy), :grab(2, :hollow(:oak)), :release(1),
    :fill_in(:oak), :release(2), :undo,
  ]) == (40, 20, true)
}

test "a drag that outlasts its swarm can be undone only as far as the new one found it" {
  start: List<Meddling> = [:grab(1, :quorum), :set_quorum(30), :call_swarm]
  expect settings_after(start + [:release(1), :undo]) == (40, 30, true)
  expect settings_after(start + [:set_quorum(33), :set_quorum(35), :release(1), :undo])
    == (40, 30, true)
}

test "a pointer whose release was never heard ends that change at its next press" {
  expect settings_after([
    :grab(1, :quorum), :set_quorum(30), :grab(1, :hollow(:oak)), :release(1), :undo,
  ]) == (40, 20, true)
}

fn is_wild_after(meddlings: [Meddling]) -> Bool {
  var wood = world_with([:oak])
  for meddling in meddlings { meddle(edit wood, meddling) }
  offered = copy wood.setup.hollows
  run_until(edit wood, :debating)
  run_until(edit wood, :arriving)
  wood.setup.hollows != offered
}

test "a wood is wild again after a drag that comes back or is undone, unless another change stands" {
  start: List<Meddling> = [:grab(1, :hollow(:oak)), :carve(:oak, roomy)]
  expect is_wild_after(start + [:carve(:oak, snug), :release(1)])
  expect is_wild_after(start + [:release(1), :undo])
  expect not is_wild_after(start + [:release(1)])
  expect not is_wild_after(start + [:carve(:pine, snug), :release(1), :undo])
}

// These have few values, so that a drag often ends where it began.
type Notch = Int where 0 <= it <= 2
type Path = List<Notch> where it.size <= 4

type Gesture =
  | drag_trunk(Site, Path)
  | drag_quorum(Path)
  | press_key(Notch)
  | fill_in(Site)
  | flip
  | undo
  | call_swarm

fn perform(edit wood: World, gesture: Gesture) {
  match gesture {
    :drag_trunk(site, path) => drag(
      edit wood,
      :hollow(site),
      path.map(notch => Meddling.carve(site, Hollow { liters: 40 + notch, exposure: 10 })),
    )
    :drag_quorum(path) =>
      drag(edit wood, :quorum, path.map(notch => Meddling.set_quorum(20 + notch)))
    :press_key(notch) => wood.set_quorum(20 + notch)
    :fill_in(site) => wood.fill_in(site)
    :flip => wood.allow_butting(not wood.setup.allows_butting)
    :undo => wood.undo()
    :call_swarm => wood.call_swarm()
  }
}

fn drag(edit wood: World, setting: Setting, moves: [Meddling]) {
  wood.grab(1, setting)
  for move in moves {
    meddle(edit wood, move)
    wood.step()
    held = copy wood.setup
    wood.undo()
    expect wood.setup == held
  }

  wood.release(1)
}

// The model keeps all the hollows and rules from before the last gesture that changed any.
test "an Undo goes back to just before the last gesture that changed anything" (
  gestures: List<Gesture>,
) {
  var wood = world_with([:oak, :pine, :willow]), kept: Setup? = none
  for gesture in gestures {
    before = copy wood.setup
    perform(edit wood, gesture)
    if gesture == :undo {
      wanted = kept else before
      expect wood.setup == wanted and wood.debate.election.hollows.keys() == wanted.hollows.keys()
    }

    if gesture is :undo | :call_swarm { kept = none } else if wood.setup != before { kept = before }

    expect wood.undoable()?.setup == kept
  }
}

// ## Slips within one pause

type Slip = by_hand(Site, Hollow) | undone(Site, Hollow) | dragged(Site, Hollow)
type Slips = List<Slip> where it.size <= 6

// Each hollow that's still out of shape is put back by hand.
fn slip_and_mend(edit wood: World, slips: [Slip]) {
  shapes = copy wood.setup.hollows
  for slip in slips {
    :by_hand(site, shape) | :undone(site, shape) | :dragged(site, shape) = slip
    before = copy wood.setup.hollows.get(site)
    if before is none and slip is not :undone(_, _) { continue }
    if slip is :dragged(_, _) { wood.grab(1, :hollow(site)) }
    wood.carve(site, shape)
    if slip is :dragged(_, _) and before is some(start) { wood.carve(site, start) }
    wood.release(1)
    if slip is :undone(_, _) and before != shape { wood.undo() }
  }

  for site, shape in shapes { wood.carve(site, shape) }
}

test "a debate goes on as after the pause alone, if its hollows have their old shapes again" (
  slips: Slips,
  moment: u8,
  seed: u8,
) {
  set_time_limit(2m)
  var slipped = World(Lesson.far_prize.setup(), seed)
  for _ in 0..1200 + Int(moment) * 7 { slipped.step() }
  var untouched = copy slipped
  slip_and_mend(edit slipped, slips)
  for _ in 0..2 {
    expect slipped.debate.bodies == untouched.debate.bodies
    expect slipped.debate.election == untouched.debate.election
    step_for(edit slipped, 10)
    step_for(edit untouched, 10)
  }
}
