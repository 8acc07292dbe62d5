// Where things stand. The stage is 160 units by 90, with y running down, and is always in view.
import math { tau }
import random { Rng }
import shading { Vec2, direction, smoothstep, sqrt, vec2 }
import ../rules/hollow { Hollow, Site }

pub const size = vec2(160, 90)

// The part of the stage where all of a scout can be seen, since no label comes near it.
pub const clear_top_left = vec2(2, 16)
pub const clear_bottom_right = vec2(158, 68)

// ## The cluster

pub const cluster_top = vec2(26, 20)
pub const cluster_size = vec2(34, 40)
pub const cluster_center = cluster_top + vec2(0, cluster_size.y * 0.45)

// How far inside the cluster's outline a place is, from 1 along its middle to 0 at its edge, and
// negative beyond. It's shaped like a beard.
pub fn depth_in_cluster(at: Vec2) -> F32 {
  down = (at.y - cluster_top.y) / cluster_size.y
  if not (0 <= down < 1) { return -1 }
  taper = max(1 - down.pow(2.3), 0.0001).pow(0.7) * (0.74 + 0.26 * smoothstep(-0.1, 0.3, down))
  1 - (at.x - cluster_top.x).abs() / (taper * cluster_size.x / 2)
}

pub fn place_on_cluster(edit rng: Rng) -> Vec2 {
  loop {
    (across, down) = rng.float32_pair()
    at = cluster_top + vec2(across - 0.5, down) * cluster_size
    if depth_in_cluster(at) > 0 { return at }
  }
}

// ## The trees

// `radius` is half the trunk's width at its `heart`, which is where a hollow is carved.
pub data Trunk { heart: Vec2, radius: F32, foot_y: F32, top_y: F32 }

pub table trunk(site: Site) -> Trunk {
  :oak    => Trunk { heart: vec2(63, 52), radius: 6.8, foot_y: 69, top_y: 27 }
  :birch  => Trunk { heart: vec2(84.5, 48), radius: 5.8, foot_y: 66.5, top_y: 24 }
  :pine   => Trunk { heart: vec2(105, 53), radius: 6, foot_y: 68.5, top_y: 28 }
  :cherry => Trunk { heart: vec2(125.5, 50), radius: 6, foot_y: 66.5, top_y: 27 }
  :willow => Trunk { heart: vec2(146.5, 53), radius: 6.4, foot_y: 69, top_y: 27 }
}

// A hollow is shown cut open, as an ellipse. Its door is in the side that faces the swarm.
pub data Cavity { center: Vec2, radii: Vec2, door: Vec2, door_radius: F32 }

pub fn cavity(site: Site, hollow: Hollow) -> Cavity {
  fullness = F32(hollow.liters) / 100
  radii = vec2(4.7 * fullness.pow(0.35), 9.5 * fullness.pow(0.55))
  door_radius = 0.45 + F32(hollow.exposure) / 100 * radii.y * 0.6
  Cavity { center: trunk(site).heart, radii, door: door(site), door_radius }
}

pub fn door(site: Site) -> Vec2 { trunk(site).heart - vec2(trunk(site).radius, 0) }

// A tie goes to the first of Site.all, so that has to be the nearest.
expect Site.all.sorted_by(site => (door(site) - cluster_center).length()) == Site.all

pub fn Cavity.place_inside(self, edit rng: Rng) -> Vec2 {
  @center + place_in_circle(edit rng) * @room()
}

// Brings a place in the wood back into the hollow or its doorway, whichever is nearer.
pub fn Cavity.confine(self, at: Vec2) -> Vec2 {
  in_hollow = @center + (at - @center) / max(((at - @center) / @room()).length(), 1)
  in_doorway =
    vec2(min(at.x, @center.x), min(max(at.y, @door.y - @door_radius), @door.y + @door_radius))
  if (in_doorway - at).length() < (in_hollow - at).length() { in_doorway } else { in_hollow }
}

// How far a scout can go from the center before she touches the wall.
fn Cavity.room(self) -> Vec2 { @radii - 0.7 }

pub fn place_in_wood(edit rng: Rng) -> Vec2 {
  (across, down) = rng.float32_pair()
  vec2(48 + across * 104, 34 + down * 30)
}

// A place that's less than 1 from the origin.
pub fn place_in_circle(edit rng: Rng) -> Vec2 {
  (turn, area) = rng.float32_pair()
  direction(turn * tau) * sqrt(area)
}
