// Trunks and branches.
import shading { Quad, Rgb, Rgba, Vec2, exp, mix, saturate, smoothstep, vec2 }
import ./light { Light }
import ./pattern { noise }

// `grain` is how many marks there are in a unit, across the limb and along it.
pub data Bark { color: Rgb, marks: Rgb, grain: Vec2 }

// A limb tapers from `base_radius` to `tip_radius`. A trunk flares by `flare` at its foot.
pub data Limb {
  base: Vec2,
  tip: Vec2,
  base_radius: F32,
  tip_radius: F32,
  bark: Bark,
  flare: F32 = 0,
}

pub fn Limb.quad(self) -> Quad { Quad.stroke(@base, @tip, @base_radius + @flare + 1) }

pub fn Limb.color_at(self, at: Vec2, light: Light) -> Rgba? {
  axis = (@tip - @base).normalize_or_zero()
  along = (at - @base).dot(axis)
  progress = saturate(along / (@tip - @base).length())
  radius = mix(@base_radius, @tip_radius, progress * progress) + @flare * exp(-max(along, 0) * 0.4)
  across = axis.cross(at - @base) / radius
  side = (at - @base.mix(@tip, progress)).length() - radius + (noise(at * 0.4) - 0.5) * 0.4
  edge = if @flare > 0 { max(side, across * across - 1.2 - along) } else { side }
  if edge > light.pixel { return none }

  marks = smoothstep(0.6, 0.72, noise(vec2(across * @base_radius, along) * @bark.grain + @base))
  roundness = 0.5 + 0.55 * smoothstep(1, -0.6, across)
  crown_shade = if @flare > 0 { 1 - 0.5 * smoothstep(0.55, 1, progress) } else { 0.7 }
  color = @bark.color.mix(@bark.marks, marks) * (roundness * crown_shade)
  light.on(color).with_alpha(light.cover(edge))
}
