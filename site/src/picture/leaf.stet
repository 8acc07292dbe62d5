// Leaves, needles, petals and blades of grass, which all sway in the same wind.
import shading { Quad, Rgb, Rgba, Vec2, direction, sin, vec2 }
import ./light { Light }

// `span` goes from the base to the tip. `drift` is how far the wind can move the base.
pub data Leaf { base: Vec2, span: Vec2, radius: F32, color: Rgb, drift: F32 = 0 }

pub fn Leaf.quad(self, light: Light) -> Quad {
  gust = sin(light.time * 0.9 - @base.x * 0.06 + @base.y * 0.08)
  flutter = sin(light.time * 2.7 + @base.x * 5 + @base.y * 3)
  half = @span.rotate(direction(gust * 0.08 + flutter * 0.05)) / 2
  Quad {
    center: @base + vec2(gust * @drift, 0) + half,
    across: half,
    down: half.perpendicular().normalize_or_zero() * (@radius + light.pixel),
  }
}

pub fn Leaf.color_at(self, uv: Vec2, light: Light) -> Rgba {
  across = (uv.y * 2 - 1) * (@radius + light.pixel)
  edge = across.abs() - @radius * 4 * uv.x * (1 - uv.x)
  fold = 1 - 0.14 * light.cover(across)
  light.on(@color * fold).with_alpha(light.cover(edge))
}
