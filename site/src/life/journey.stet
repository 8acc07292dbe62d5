// How the whole swarm comes and goes. Each bee's path is a formula of the time, so the GPU can work
// out thousands of them with no state.
import math { pi, tau }
import shading { Vec2, direction, mix, random, saturate, sin, smoothstep, vec2 }
import ../rules/day
import ../rules/hollow { Site }
import ./debate { step_seconds }
import ./stage
import ./world { World }

const offstage = vec2(-70, 30)

// Each clock counts the seconds since the swarm began to do that, and is 0 if it hasn't.
pub data Journey { arriving: F32, leaving: F32 = 0, starving: F32 = 0, door: Vec2 = Vec2.zero() }

pub fn Journey.of(world: World) -> Journey {
  spec vote = world.debate.election

  // The cloud sets off only for a hollow that had both quorums, and bees drop only from hunger.
  claim result.leaving == 0 or any site: Site {
    result.door == stage.door(site)
      and vote.scouts.count(scout => scout.task == :inspecting(site)) >= vote.quorum
      and vote.scouts.count(scout => scout.backs == site) >= vote.quorum
  }

  claim result.starving == 0 or vote.honey == 0

  arriving = F32(world.day.steps) * step_seconds
  since_outcome = world.day.steps_since_outcome
  match world.phase() {
    :flying(site) | :settled(site) => Journey {
      arriving,
      leaving: F32(since_outcome - day.takeoff_step) * step_seconds,
      door: stage.door(site),
    }
    :starved => Journey { arriving, starving: F32(since_outcome) * step_seconds }
    :arriving | :debating | :piping(_) => Journey { arriving }
  }
}

// How whole the cluster is, from 0 to 1.
pub fn Journey.density(self) -> F32 {
  smoothstep(5, 6.8, @arriving) * smoothstep(2.5, 0.3, @leaving) * smoothstep(8, 1, @starving)
}

// `scale` is 1 on the cluster, less farther away, and 0 once she's out of sight.
pub data Pose { at: Vec2, facing: Vec2, is_flying: Bool = false, scale: F32 = 1 }

// The trees are farther from the viewer than the cluster is.
pub fn scale_at(at: Vec2) -> F32 { mix(1, 0.62, smoothstep(40, 58, at.x)) }

// Where the journey has taken a bee who would otherwise be at `home`.
pub fn Journey.carry(self, home: Pose, seed: Int) -> Pose {
  lag = random(seed)
  (arrival, departure) = ((@arriving - lag * 3) / 3.9, (@leaving - lag * 4.5) / 9.4)
  if departure > 0 { return fly(home.at, @door, departure, seed) }
  if arrival < 1 { return fly(offstage, home.at, saturate(arrival), seed) }

  drop = max(@starving - lag * 16, 0).powi(2) * 14
  if drop == 0 { return home }

  // She has starved, and is lost in the grass.
  at = home.at + vec2(sin(drop * 0.2) * (lag - 0.5) * 4, drop)
  Pose { ..home, at, scale: home.scale * smoothstep(80, 72, at.y) }
}

fn fly(from: Vec2, to: Vec2, progress: F32, seed: Int) -> Pose {
  at = in_cloud(from, to, progress, seed)
  ahead = in_cloud(from, to, progress + 0.005, seed) - at + vec2(0.001, 0)
  scale = if 0 < progress < 1 { scale_at(at) } else { 0 }
  Pose { at, facing: ahead.normalize_or_zero(), is_flying: true, scale }
}

// She circles around the straight path, most widely in the middle of it.
fn in_cloud(from: Vec2, to: Vec2, progress: F32, seed: Int) -> Vec2 {
  spread = sin(saturate(progress) * pi) * (3 + random(seed +% 1).sqrt() * 21)
  angle = random(seed +% 2) * tau + progress * (random(seed +% 3) - 0.5) * 34
  from.mix(to, smoothstep(0.1, 0.9, progress)) + direction(angle) * vec2(1, 0.75) * spread
}
