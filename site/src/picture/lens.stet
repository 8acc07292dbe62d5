// A magnifying glass. What's under it is drawn a second time, so it stays sharp.
import shading { Camera2d, Quad, Rgb, Rgba, Vec2, black, smoothstep, srgb, vec2, white }
import ./bee { Bee }
import ./light { Light }

const power: F32 = 2.5
const brass = srgb(0xf0cf88)
const rim_width: F32 = 0.45
const shadow_width: F32 = 1.2

pub data Lens { at: Vec2, radius: F32 }

pub fn Lens.quad(self) -> Quad { Quad.square(@at, @radius) }

pub fn Lens.camera(self) -> Camera2d {
  Camera2d { top_left: @at - @radius / power, size: vec2(2, 2) * (@radius / power) }
}

// The place in the world that's seen at this place on the stage.
pub fn Lens.seen_at(self, at: Vec2) -> Vec2 {
  if (at - @at).length() < @radius - shadow_width { @at + (at - @at) / power } else { at }
}

// Sets the magnified color in a rim, with a shadow around it.
pub fn Lens.color_at(self, at: Vec2, magnified: Rgb, light: Light) -> Rgba {
  outside = (at - @at).length() - @radius + shadow_width
  glass = brass.mix(magnified, light.cover(outside + rim_width))
  black.with_alpha(0.5 * smoothstep(shadow_width, 0, outside))
    .mix(glass.opaque(), light.cover(outside))
}

// It marks the scout who's being followed. It's drawn over the lens, whose rim can't then cut it.
pub data Ring { at: Vec2, radius: F32 }

// It goes around her as the lens shows her, clear of her head and her tail.
pub fn Lens.ring_around(self, bee: Bee) -> Ring {
  Ring {
    at: @at + (bee.pose.at - @at) * power,
    radius: bee.size * bee.pose.scale * power * 1.1 + 0.6,
  }
}

pub fn Ring.quad(self) -> Quad { Quad.square(@at, @radius + 1) }

// White with dark edges, which is no tree's color and shows against any.
pub fn Ring.color_at(self, at: Vec2, light: Light) -> Rgba {
  off_line = ((at - @at).length() - @radius).abs()
  black.mix(white, light.cover(off_line - 0.22)).with_alpha(light.cover(off_line - 0.42))
}
