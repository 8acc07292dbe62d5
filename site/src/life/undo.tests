import ../rules/hollow { Hollow }
import ../rules/poll
import ./meddler { Meddling, meddle }
import ./setup { Lesson }
import ./unseen
import ./world { World, run_until, run_until_ripe, snug, world_with }

fn step_for(edit wood: World, seconds: Int) {
  for _ in 0..seconds * 60 { wood.step() }
}

// Scouts pick between two doors by the order of the hollows, so that has to come back too.
test "a slip that's undone during the arrival leaves no trace, even at the next dawn" {
  slip = each(
    Meddling.fill_in(:oak),
    :carve(:birch, snug),
    :carve(:pine, Hollow { liters: 10, exposure: 100 }),
    :set_quorum(2),
    :allow_butting(false),
  )
  var slipped = world_with([:oak, :pine, :cherry, :willow]), untouched = copy slipped
  meddle(edit slipped, slip)
  for _ in 0..2 {
    step_for(edit slipped, 2)
    step_for(edit untouched, 2)
    slipped.undo()
  }

  expect slipped.debate.election.hollows.keys() == [:oak, :pine, :cherry, :willow]
  expect slipped.setup.hollows.keys() == [:oak, :pine, :cherry, :willow]
  step_for(edit slipped, 240)
  step_for(edit untouched, 240)
  expect slipped.chronicle == untouched.chronicle and not slipped.chronicle.results.is_empty()
  expect slipped.setup == untouched.setup and slipped.debate.bodies == untouched.debate.bodies
}

test "an earlier change stays, and still keeps the wood from changing overnight" {
  var wood = world_with([:pine])
  wood.carve(:oak, snug)
  wood.carve(:birch, snug)
  for _ in 0..2 { wood.undo() }
  run_until(edit wood, :debating)
  run_until(edit wood, :arriving)
  expect wood.setup == world_with([:pine, :oak]).setup
}

test "a hollow that's filled in and brought back is a new site, and the viewer has stepped in" {
  var wood = world_with([:oak, :pine])
  while poll.tally(wood.debate.election.scouts, :oak).backing < 3 { wood.step() }
  wood.fill_in(:oak)
  step_for(edit wood, 1)
  before = copy wood
  wood.undo()
  expect wood.debate.election.hollows.get(:oak) == snug and wood.chronicle.is_steered
  expect not wood.debate.election.scouts.any(scout => scout.is_involved_with(:oak))
  expect wood.debate.election.honey == before.debate.election.honey and wood.day == before.day
}

test "undoing a change from the arrival during the debate is stepping in" {
  var wood = world_with([:pine])
  wood.allow_butting(false)
  run_until(edit wood, :debating)
  wood.undo()
  expect wood.debate.allows_butting and wood.chronicle.is_steered
}

test "an election that a slip has closed stays closed, and the next has the old quorum" {
  var wood = world_with([:pine])
  run_until_ripe(edit wood, :pine, 2)
  wood.set_quorum(2)
  closed = copy wood.debate.election
  wood.undo()
  expect closed.outcome == :chosen(:pine) and wood.debate.election == closed
  expect wood.setup.quorum == 20 and wood.chronicle.results.map(past => past.quorum) == [2]
}

test "an Undo that brings back a quorum that's already met closes the election" {
  var wood = world_with([:pine])
  wood.set_quorum(2)
  wood.set_quorum(40)
  run_until_ripe(edit wood, :pine, 2)
  wood.undo()
  expect wood.chronicle.results.map(past => (past.quorum, past.is_steered)) == [(2, true)]
}

test "a change to a hollow can't be undone once the swarm has chosen it" {
  var wood = world_with([])
  wood.set_quorum(5)
  wood.carve(:oak, snug)
  run_until(edit wood, :debating)
  expect wood.undoable()?.setting == :hollow(:oak)
  run_until(edit wood, :piping(:oak))
  expect wood.undoable() is none
  wood.undo()
  expect wood.setup.hollows.get(:oak) == snug and wood.setup.quorum == 5
}

test "each new swarm starts with nothing to undo" {
  var wood = world_with([:oak, :pine])
  wood.fill_in(:oak)
  run_until(edit wood, :settled(:pine))
  expect wood.undoable() is not none
  match each(0..4) {
    0 => run_until(edit wood, :arriving)
    1 => wood.call_swarm()
    2 => wood.start_over(Lesson.deadlock.setup())
    else => wood.watch(1, 1, unseen.hold_election(wood.setup, 7))
  }

  wood.undo()
  expect wood.undoable() is none and not wood.setup.hollows.has(:oak)
}
