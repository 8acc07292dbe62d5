// The sky, the hills and the meadow, which are all one shader.
import shading { Rgb, Vec2, exp, floor, fract, rgb, sin, smoothstep, sqrt, srgb, vec2, white }
import ../life/stage
import ../rules/hollow { Site }
import ./light { Light }
import ./pattern { hash, noise, rough_noise }

const mountain = srgb(0x5f8fb0)
const hill = srgb(0x6aa574)
const forest = srgb(0x2f6f58)
const sunny_grass = srgb(0xb4cc62)
const deep_grass = srgb(0x3f7d3c)
const moon_at = vec2(34, 30)
const trunks = Site.all.map(stage.trunk)

pub fn color_at(at: Vec2, light: Light) -> Rgb {
  meadow_y = 62 + sin(at.x * 0.04) * 0.9
  if at.y > meadow_y + 1 { return meadow(at, light) }
  distance(at, light).mix(meadow(at, light), light.cover(meadow_y - at.y))
}

fn distance(at: Vec2, light: Light) -> Rgb {
  peaks = 31 + rough_noise(vec2(at.x * 0.03, 4.2)) * 20
  slopes = 46 + noise(vec2(at.x * 0.025, 9.5)) * 10
  var color = sky(at, light)
  color = ridge(color, mountain, 0.25, at.y - peaks, light)
  color = ridge(color, hill, 0.16, at.y - slopes, light)
  color = ridge(color, forest, 0.12, at.y - 57 + treetops(at.x * 1.5 + 40) * 0.8, light)
  ridge(color, forest, 0.03, at.y - 61 + treetops(at.x), light)
}

fn treetops(x: F32) -> F32 {
  across = fract(x * 0.2 + sin(x * 0.37) * 0.3) * 2 - 1
  sqrt(max(1 - across * across, 0)) * 1.5 + noise(vec2(x * 0.11, 1.5)) * 4
}

// Lays a ridge over what's behind it. Mist gathers at its foot.
fn ridge(behind: Rgb, color: Rgb, haze: F32, depth: F32, light: Light) -> Rgb {
  misty = light.on(color).mix(light.colors.horizon, haze + smoothstep(0, 16, depth) * 0.25)
  behind.mix(misty * (1 - light.night * 0.45), light.cover(-depth))
}

fn sky(at: Vec2, light: Light) -> Rgb {
  to_sun = (at - light.sun_at).length()
  sun = rgb(1, 0.8, 0.45) * (light.cover(to_sun - 3) + exp(-to_sun * 0.11) * 0.7)
  air = light.colors.zenith.mix(light.colors.horizon, smoothstep(-15, 55, at.y).powi(2))
  clear = air + sun.mix(night_lights(at, light), light.night)

  drift = vec2(at.x * 0.04 - light.time * 0.015, at.y * 0.11)
  cloud = rough_noise(drift) - smoothstep(22, 50, at.y) * 0.3
  lit_side = smoothstep(-0.1, 0.1, rough_noise(drift + vec2(0, 0.16)) - cloud)
  vapor = light.on(white).mix(air, 0.45 - lit_side * 0.35)
  clear.mix(vapor, smoothstep(0.56, 0.63, cloud) * 0.9)
}

fn night_lights(at: Vec2, light: Light) -> Rgb {
  crescent = max((at - moon_at).length() - 2.8, 2.5 - (at - moon_at - vec2(1.2, -0.6)).length())
  cell = (at / 4).map(floor)
  luck = hash(cell)
  star_at = (cell + (vec2(37, 91) * luck).map(fract) * 0.8 + 0.1) * 4
  twinkle = luck.powi(5) * (0.75 + 0.25 * sin(light.time * 3 + star_at.x))
  stars = smoothstep(0.22, 0.03, (at - star_at).length()) * twinkle
  rgb(0.95, 0.95, 0.8) * (light.cover(crescent) + stars)
}

fn meadow(at: Vec2, light: Light) -> Rgb {
  patches = rough_noise(at * vec2(0.05, 0.35)) - 0.5
  grass = sunny_grass.mix(deep_grass, smoothstep(56, 88, at.y + patches * 16))
  light.on(grass.mix(grass * rgb(0.3, 0.45, 0.55), shade_of_trees(at + patches * 3)))
}

fn shade_of_trees(at: Vec2) -> F32 {
  var shade: F32 = 0
  for trunk in trunks {
    offset = (at - vec2(trunk.heart.x + 2, trunk.foot_y + 0.5)) / vec2(14, 3)
    shade = max(shade, smoothstep(1, 0.6, offset.length()))
  }

  shade
}
