// The end of the day: the new colony's comb, its glow, and the fireflies.
import shading { Quad, Rgb, Rgba, Vec2, fract, random, sin, smoothstep, srgb, vec2 }
import ../life/stage
import ../life/world { World }
import ./light { Light }
import ./pattern { noise }

const honey = srgb(0xff9a14)
const wax = srgb(0xffe08a)
const firefly = srgb(0xe0ff70)

// A honeycomb is two rectangular grids of cells, one set half a step from the other.
const cell_spacing = vec2(1.2, 2.078)

pub fn comb_color(at: Vec2, time: F32) -> Rgb {
  from_center = min(distance_in_cell(at), distance_in_cell(at + cell_spacing / 2))
  shimmer = 0.3 + 0.8 * noise(at * 0.7 + vec2(0, time * 0.6))
  (honey * shimmer).mix(wax, smoothstep(0.42, 0.56, from_center))
}

fn distance_in_cell(at: Vec2) -> F32 {
  offset = (((at / cell_spacing).map(fract) - 0.5) * cell_spacing).abs()
  max(offset.x, offset.dot(vec2(0.5, 0.866)))
}

pub data Glow { at: Vec2, radius: F32, color: Rgb }

pub fn glows(world: World, light: Light) -> List<Glow> {
  if light.night == 0 { return [] }
  var all = List.filled_by(90, k => {
    (quirk, home) = (F32(k), vec2(random(k) * 180 - 10, 44 + random(k + 500) * 36))
    wander = vec2(sin(light.time * 0.4 + quirk) * 5, sin(light.time * 0.7 + quirk * 3) * 2)
    blink = smoothstep(-0.3, 1, sin(light.time * 2 + quirk * 7))
    Glow { at: home + wander, radius: 1.2, color: firefly * (blink * light.night) }
  })

  if world.phase() is :settled(site) {
    all.push(Glow { at: stage.trunk(site).heart, radius: 32, color: honey * (0.3 * light.night) })
  }

  all
}

pub fn Glow.quad(self) -> Quad { Quad.square(@at, @radius) }

pub fn Glow.color_at(self, at: Vec2) -> Rgba {
  @color.with_alpha(smoothstep(@radius, 0, (at - @at).length()).powi(5))
}
