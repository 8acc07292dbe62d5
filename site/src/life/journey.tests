import ../rules/day { Phase }
import ./world { run_until, world_with }

const home = Pose { at: vec2(26, 40), facing: vec2(0, -1) }

fn poses_at_start_of(phase: Phase) -> List<Pose> {
  var wood = world_with([:cherry])
  run_until(edit wood, phase)
  List.filled_by(3000, k => Journey.of(wood).carry(home, k * 4))
}

test "every bee hangs in her place from the start of the debate until takeoff" {
  phase = each(Phase.debating, :piping(:cherry), :flying(:cherry))
  expect poses_at_start_of(phase).all(pose => pose == home)
}

test "every bee has gone in at the chosen door by the time that the swarm has settled" {
  expect poses_at_start_of(:settled(:cherry))
    .all(pose => pose.scale == 0 and (pose.at - stage.door(:cherry)).length() < 0.01)
}

test "a scout who flies low over the grass stays in sight" {
  low = Pose { at: vec2(100, 78), facing: vec2(1, 0), is_flying: true }
  expect Journey { arriving: 20 }.carry(low, 0) == low
}

test "no bee leaves or drops at any second before takeoff" {
  var wood = world_with([:cherry])
  run_until(edit wood, :debating)
  while wood.phase() != :flying(:cherry) {
    trip = Journey.of(wood)
    for k in 0..3000 { expect trip.carry(home, k * 4) == home }
    for _ in 0..60 { wood.step() }
  }
}
