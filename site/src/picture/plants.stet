// Grows the five trees, the swarm's bough and the meadow, once, out of limbs and leaves.
import math { tau }
import random { Rng }
import shading { Rgb, Vec2, direction, mix, saturate, srgb, vec2 }
import ../life/stage
import ../rules/hollow { Site }
import ./leaf { Leaf }
import ./limb { Bark, Limb }

data Foliage { shaded: Rgb, sunlit: Rgb, leaf_length: F32 }

table foliage_of(site: Site) -> Foliage {
  :oak    => Foliage { shaded: srgb(0x1f5230), sunlit: srgb(0x7fb544), leaf_length: 2.8 }
  :birch  => Foliage { shaded: srgb(0x5c8a2c), sunlit: srgb(0xdce670), leaf_length: 2.2 }
  :pine   => Foliage { shaded: srgb(0x10393a), sunlit: srgb(0x43936c), leaf_length: 4 }
  :cherry => Foliage { shaded: srgb(0xb9587f), sunlit: srgb(0xffe0e8), leaf_length: 2.1 }
  :willow => Foliage { shaded: srgb(0x37704a), sunlit: srgb(0xb5d88a), leaf_length: 2.6 }
}

table bark_of(site: Site) -> Bark {
  :oak    => Bark { color: srgb(0x94704c), marks: srgb(0x654830), grain: vec2(1.5, 0.16) }
  :birch  => Bark { color: srgb(0xf2ecdf), marks: srgb(0x77716a), grain: vec2(0.45, 1.7) }
  :pine   => Bark { color: srgb(0xb06c44), marks: srgb(0x7c452c), grain: vec2(1, 0.35) }
  :cherry => Bark { color: srgb(0x7a4c48), marks: srgb(0xa0756a), grain: vec2(0.4, 2) }
  :willow => Bark { color: srgb(0x958a6e), marks: srgb(0x685f4a), grain: vec2(1.9, 0.1) }
}

const apple_foot = vec2(-6, 88)
const apple_leaves = Foliage { shaded: srgb(0x16452c), sunlit: srgb(0x62a442), leaf_length: 5 }
const dark_grass = srgb(0x2f6b35)
const pale_grass = srgb(0xa9c85c)
const petal_colors = [srgb(0xfffaf0), srgb(0xffd84a), srgb(0xf6c6dc)]

pub type Plants {
  pub readonly limbs: List<Limb> = [],
  pub readonly leaves: List<Leaf> = [],
  rng: Rng,
}

pub fn Plants.new() -> Plants {
  var plants = Plants { rng: random.new(3) }

  // The two that stand farther back come first, so that the others overlap them.
  for site in [Site.birch, :cherry, :oak, :pine, :willow] { plants.grow_tree(site) }
  plants.grow_meadow()
  plants.grow_bough()
  plants
}

fn Plants.between(edit self, low: F32, high: F32) -> F32 { mix(low, high, F32(@rng.float())) }

fn Plants.grow_tree(edit self, site: Site) {
  (trunk, bark, foliage) = (stage.trunk(site), bark_of(site), foliage_of(site))
  (foot, top) = (vec2(trunk.heart.x, trunk.foot_y), vec2(trunk.heart.x, trunk.top_y))
  for side in [vec2(-9, -1), vec2(9, -2)] {
    @limbs.push(Limb {
      base: top + vec2(0, 13),
      tip: top + side,
      base_radius: 2.4,
      tip_radius: 0.9,
      bark,
    })
  }

  (base_radius, tip_radius) = (trunk.radius + 0.4, trunk.radius - 2.2)
  @limbs.push(Limb { base: foot, tip: top, base_radius, tip_radius, bark, flare: 2.4 })
  for _ in 0..30 {
    root = foot + vec2(@between(-1, 1) * (trunk.radius + 3.5), @between(1, 1.8))
    @grow_tuft(root, 2.8, @between(0.5, 1))
  }

  match site {
    :oak => @grow_crown(top - vec2(0, 5), vec2(13, 10), foliage)
    :birch => @grow_crown(top - vec2(0, 6), vec2(11, 10.5), foliage)
    :pine => @grow_spire(top + vec2(0, 8), foliage)
    :cherry => @grow_crown(top - vec2(0, 6), vec2(13, 9.5), foliage)
    :willow => {
      @grow_crown(top - vec2(0, 3), vec2(9, 6), foliage)
      @grow_strands(top - vec2(0, 3), foliage)
    }
  }
}

// Turning by this much each time spreads things evenly around a point.
const golden_angle: F32 = 2.4

fn Plants.grow_crown(edit self, center: Vec2, radii: Vec2, foliage: Foliage) {
  clumps = 24
  for k in reverse 0..clumps {
    offset = direction(F32(k) * golden_angle) * (F32(k) / F32(clumps)).sqrt()
    @grow_clump(center + offset * radii, @between(2.8, 4.2), 85, foliage, -offset.y * 0.2)
  }
}

// A clump is lit from its upper left, and `shine` lightens all of it.
fn Plants.grow_clump(
  edit self,
  center: Vec2,
  radius: F32,
  count: Int,
  foliage: Foliage,
  shine: F32,
) {
  for _ in 0..count {
    offset = stage.place_in_circle(edit @rng)
    span = (offset + stage.place_in_circle(edit @rng)).normalize_or_zero() * foliage.leaf_length
    color = foliage.color(0.45 + shine - offset.dot(vec2(0.2, 0.45)) + @between(-0.12, 0.12))
    base = center + offset * radius - span / 2
    @leaves.push(Leaf { base, span, radius: foliage.leaf_length * 0.28, color, drift: 0.3 })
  }
}

fn Foliage.color(self, sunshine: F32) -> Rgb { @shaded.mix(@sunlit, saturate(sunshine).pow(1.6)) }

fn Plants.grow_spire(edit self, bottom: Vec2, foliage: Foliage) {
  for tier in 0..7 {
    (reach, peak) = (12 - F32(tier) * 1.8, bottom - vec2(0, 7 + F32(tier) * 3.6))
    for _ in 0..(7 - tier) * 55 {
      (across, down) = (@between(-1, 1), @between(0, 1))
      base = peak + vec2(across * reach * (0.45 + down * 0.55), down * 4.5)
      span = vec2(across * 1.3, 0.8).normalize_or_zero() * foliage.leaf_length
      color = foliage.color(down * 0.8 - across * 0.25 + @between(-0.1, 0.1))
      @leaves.push(Leaf { base, span, radius: 0.5, color, drift: 0.15 })
    }
  }
}

// The strands are short in the middle, so that they don't hide the hollow.
fn Plants.grow_strands(edit self, center: Vec2, foliage: Foliage) {
  for _ in 0..70 {
    start = stage.place_in_circle(edit @rng)
    (length, sunshine) = (9 + start.x.abs() * @between(8, 16), @between(0.4, 1))
    for k in 0..18 {
      progress = F32(k) / 18
      base =
        center + start * vec2(9, 7) + vec2(start.x * 4 * progress.sqrt(), progress * length - 2)
      span = vec2(@between(-0.5, 0.5), 1) * foliage.leaf_length
      color = foliage.color(sunshine - progress * 0.3)
      @leaves.push(Leaf { base, span, radius: 0.3, color, drift: 0.3 + progress })
    }
  }
}

// The swarm hangs from an apple tree, whose trunk is at the edge of the stage.
fn Plants.grow_bough(edit self) {
  bark = bark_of(:oak)
  fork = stage.cluster_top - vec2(20, 0)
  @limbs.extend([
    Limb { base: fork, tip: vec2(28, 7), base_radius: 1.4, tip_radius: 0.5, bark },
    Limb {
      base: fork - vec2(14, -1),
      tip: fork + vec2(42, -2),
      base_radius: 2.8,
      tip_radius: 0.9,
      bark,
    },
    Limb { base: apple_foot, tip: vec2(-5, -30), base_radius: 9.5, tip_radius: 7, bark, flare: 4 },
  ])
  for k in 0..22 {
    center = vec2(@between(-35, 30), -14 + F32(k))
    @grow_clump(center, 7, 70, apple_leaves, -0.1)
  }

  for center in [vec2(4, 10), vec2(17, 8), vec2(31, 8), vec2(40, 11), vec2(48, 14)] {
    @grow_clump(center, 4.5, 36, apple_leaves, 0.1)
  }
}

fn Plants.grow_meadow(edit self) {
  tufts = 1500
  for k in 0..tufts {
    nearness = F32(k) / F32(tufts)
    (root, height) = (vec2(@between(-30, 190), 67.5 + nearness * 32), 1.2 + nearness * 3.5)
    is_behind_apple = (root.x - apple_foot.x).abs() < 11 and root.y < apple_foot.y
    if is_behind_apple { continue }
    @grow_tuft(root, height, nearness + @between(0, 0.6))
    if k % 7 == 0 {
      @grow_flower(root - vec2(0, height * 0.8), height * 0.26, petal_colors[k % 3])
    }
  }
}

fn Plants.grow_tuft(edit self, root: Vec2, height: F32, darkness: F32) {
  color = pale_grass.mix(dark_grass, saturate(darkness))
  for _ in 0..3 {
    span = vec2(@between(-0.5, 0.5), @between(-1, -0.6)) * height
    @leaves.push(Leaf { base: root, span, radius: height * 0.06, color })
  }
}

fn Plants.grow_flower(edit self, center: Vec2, size: F32, color: Rgb) {
  for petal in 0..5 {
    span = direction(F32(petal) * tau / 5 + center.x) * size
    @leaves.push(Leaf { base: center, span, radius: size * 0.3, color, drift: size * 0.4 })
  }
}
