// Leaves, needles, petals and blades of grass, which all sway in the same wind.
import gpu
import graphics { RenderPass }
import shading { Quad, Rgb, Rgba, Vec2, direction, sin, vec2 }
import ./light { Light }

// `span` goes from the base to the tip. `drift` is how far the wind can move the base.
pub data Leaf { base: Vec2, span: Vec2, radius: F32, color: Rgb, drift: F32 = 0 }

// A point of a leaf. `along` goes from 0 at its base to 1, and `across` is in the stage's units.
data Point { along: F32, across: F32, radius: F32, color: Rgb }

const corners = [vec2(-1, -1), vec2(1, -1), vec2(-1, 1), vec2(-1, 1), vec2(1, -1), vec2(1, 1)]

// This is one long list of triangles, since a software GPU takes seconds over so many instances.
pub fn draw_all(edit pass: RenderPass, leaves: gpu.Buffer<Leaf>, light: Light) {
  camera = pass.camera
  pass.draw(
    :triangles,
    leaves.size * corners.size,
    1,
    :alpha,
    (number, _) => {
      leaf = try leaves.items().get(number / corners.size)
      (quad, corner) = (leaf.quad(light), corners[number % corners.size])
      at = quad.center + quad.across * corner.x + quad.down * corner.y
      (along, across) = ((corner.x + 1) / 2, corner.y * quad.down.length())
      (camera.project(at), Point { along, across, radius: leaf.radius, color: leaf.color })
    },
    (_, point, _) => point.paint(light),
  )
}

fn Leaf.quad(self, light: Light) -> Quad {
  gust = sin(light.time * 0.9 - @base.x * 0.06 + @base.y * 0.08)
  flutter = sin(light.time * 2.7 + @base.x * 5 + @base.y * 3)
  half = @span.rotate(direction(gust * 0.08 + flutter * 0.05)) / 2
  Quad {
    center: @base + vec2(gust * @drift, 0) + half,
    across: half,
    down: half.perpendicular().normalize_or_zero() * (@radius + light.pixel),
  }
}

fn Point.paint(self, light: Light) -> Rgba {
  edge = @across.abs() - @radius * 4 * @along * (1 - @along)
  fold = 1 - 0.14 * light.cover(@across)
  light.on(@color * fold).with_alpha(light.cover(edge))
}
