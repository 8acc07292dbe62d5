// What makes the argument visible: ripples from dances, sparks from butts, and trails in the air.
import shading { Quad, Rgb, Rgba, Vec2, cos, saturate, smoothstep, srgb, white }
import ../life/debate { Debate, earshot, signal_seconds }
import ../rules/election { scout_count }
import ./factions
import ./light { Light }

const piping_color = srgb(0xffd060)

// `age` goes from 0 to 1 as a ripple spreads, which it does as far as a dance can recruit.
pub data Ripple { at: Vec2, color: Rgb, age: F32 }

pub fn ripples(debate: Debate) -> List<Ripple> {
  debate.signals.filter_map(signal => {
    color = match signal.message {
      :dance(site) => factions.color(site)
      :piping => piping_color
      :stop => return none
    }

    Ripple { at: signal.at, color, age: signal.age / signal_seconds }
  })
}

// How strongly it stirs a place: most at its crest, and a little in its wake.
pub fn Ripple.strength_at(self, at: Vec2) -> F32 {
  past_crest = (at - @at).length() - @radius()
  smoothstep(1, 0, past_crest) * (0.25 + smoothstep(-2.5, 0, past_crest)) * (1 - @age)
}

fn Ripple.radius(self) -> F32 { earshot * (1 - (1 - @age).powi(2) * 0.85) }

pub fn Ripple.quad(self) -> Quad { Quad.square(@at, @radius() + 0.5) }

pub fn Ripple.color_at(self, at: Vec2, light: Light) -> Rgba {
  @color.with_alpha(
    light.cover(((at - @at).length() - @radius()).abs() - 0.08) * (1 - @age).powi(3)
  )
}

pub data Spark { at: Vec2, age: F32 }

pub fn sparks(debate: Debate) -> List<Spark> {
  debate.signals
    .filter(signal => signal.message == :stop)
    .map(signal => Spark { at: signal.at, age: saturate(signal.age / 0.8) })
}

pub fn Spark.quad(self) -> Quad { Quad.square(@at, 4) }

pub fn Spark.color_at(self, at: Vec2, light: Light) -> Rgba {
  offset = at - @at + 0.0001
  spikes = smoothstep(0.2, 0.7, cos(offset.y.atan2(offset.x) * 8))
  band = light.cover((offset.length() - 1.6 - @age * 2).abs() - 0.9 * (1 - @age))
  white.with_alpha(spikes * band * (1 - @age * @age))
}

// One piece of the trail behind a flying scout.
pub data Streak { from: Vec2, to: Vec2, color: Rgb, strength: F32 }

pub fn streaks(debate: Debate) -> List<Streak> {
  var all = List<Streak>()
  for id in 0..scout_count {
    if not debate.is_flying(id) { continue }
    trail = debate.bodies[id].trail
    color = debate.election.scouts[id].backs.map(factions.color) else white
    for k in 1..trail.size {
      all.push(Streak {
        from: trail[k - 1],
        to: trail[k],
        color,
        strength: 1 - F32(k) / F32(trail.size),
      })
    }
  }

  all
}

pub fn Streak.quad(self) -> Quad {
  half = (@to - @from) / 2
  Quad {
    center: @from + half,
    across: half,
    down: half.perpendicular().normalize_or_zero() * (0.1 + 0.3 * @strength),
  }
}

pub fn Streak.color_at(self, uv: Vec2) -> Rgba {
  @color.with_alpha(@strength * smoothstep(0.5, 0.15, (uv.y - 0.5).abs()))
}
