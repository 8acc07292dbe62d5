// Dresses and poses the bees: the scouts, and the thousands of workers who hang and wait for them.
import gpu
import random
import shading { Rgba, Vec2, direction, sin, smoothstep, srgb, transparent, vec2, white }
import ../life/journey { Journey, Pose }
import ../life/stage
import ../life/world { World }
import ../rules/election { scout_count }
import ./bee { Bee }
import ./factions
import ./light { Light }
import ./pattern { noise }
import ./signs { Ripple }

const worker_count = 2600
const worker_coat = srgb(0xd08c26)
const worker_collar = srgb(0x80592a)
const undecided_coat = srgb(0xe8b040)

// The workers' places on the cluster, from the innermost layer to the outermost.
pub fn worker_seats() -> List<Vec2> {
  var rng = random.new(5)
  List.filled_by(
    worker_count,
    _ => stage.place_on_cluster(edit rng) + stage.place_in_circle(edit rng) * 1.3 - vec2(0, 1),
  )
}

// The dark heart of the cluster, which keeps the sky from showing between the workers.
pub fn core_color(at: Vec2, density: F32) -> Rgba {
  (worker_collar * 0.04).with_alpha(smoothstep(0, 0.12, stage.depth_in_cluster(at)) * density)
}

pub fn workers(seats: gpu.Buffer<Vec2>, world: World, light: Light) -> gpu.Buffer<Bee> {
  trip = Journey.of(world)
  ripples = gpu.Buffer.of(signs.ripples(world.debate))
  gpu.Buffer.filled_by(seats.size, k => {
    (seat, layer) = (seats.items()[k], F32(k) / worker_count)
    pose = trip.carry(hang(seat, F32(k), light.time), k *% 4)
    shade = if pose.is_flying { 0.9 } else { shade_in_cluster(seat, layer) }
    Bee {
      pose,
      size: 1,
      coat: worker_coat,
      collar: worker_collar,
      shine: light.colors.tint * shade,
      glow: glow_at(pose.at, ripples.items()) * layer,
    }
  })
}

// The workers take no side, but they catch the light of the ripples that pass over them.
fn glow_at(at: Vec2, ripples: [Ripple]) -> Rgba {
  var sum = transparent
  for ripple in ripples { sum += ripple.color.opaque() * ripple.strength_at(at) }

  // The light levels off, so that backers still stand out in a crowd of their own color.
  (sum.rgb() / (0.3 + sum.a * 1.35)).with_alpha(sum.a / (0.4 + sum.a))
}

// A worker hangs head up, and fidgets.
fn hang(seat: Vec2, quirk: F32, time: F32) -> Pose {
  lean = (noise(vec2(quirk * 1.7, time * 0.3)) - 0.5) * 2.4
  Pose {
    at: seat + vec2(sin(time * 0.8 + quirk) * 0.15, 0),
    facing: vec2(0, -1).rotate(direction(lean)),
  }
}

fn shade_in_cluster(seat: Vec2, layer: F32) -> F32 {
  sunny_side = smoothstep(30, 0, (seat - stage.cluster_center + vec2(7, 5)).length())
  (0.15 + 0.75 * layer * layer) * (0.4 + 0.6 * sunny_side)
}

// A backer wears her site's color, and an undecided scout has a dab of white.
pub fn scouts(world: World, light: Light) -> List<Bee> {
  trip = Journey.of(world)
  List.filled_by(scout_count, id => {
    body = world.debate.bodies[id]
    paint = world.debate.election.scouts[id].backs.map(factions.color)
    pose = Pose {
      at: body.at,
      facing: body.facing,
      is_flying: world.debate.is_flying(id),
      scale: journey.scale_at(body.at),
    }

    Bee {
      pose: trip.carry(pose, id * 4),
      size: if paint is none { 1.2 } else { 1.65 },
      coat: paint else undecided_coat,
      collar: paint else white,
      shine: light.colors.tint.mix(white, 0.7),
    }
  })
}
