// One bee, seen from above. In her own units she runs from her tail at -1 to her head at 1.
import shading {
  Quad, Rgb, Rgba, Vec2, black, direction, rgb, saturate, sin, smoothstep, srgb, transparent, vec2,
}
import ../life/journey { Pose }
import ./light { Light }

const chitin = srgb(0x22140a)
const wing_color = rgb(0.85, 0.9, 1)
const reach: F32 = 1.3

// `size` is half her length. `coat` colors her abdomen and `collar` her thorax. `shine` is the
// light that falls on her, and `glow` is a premultiplied color that washes over her.
pub data Bee { pose: Pose, size: F32, coat: Rgb, collar: Rgb, shine: Rgb, glow: Rgba = transparent }

pub fn Bee.quad(self) -> Quad {
  across = @pose.facing * (@size * @pose.scale * reach)
  Quad { center: @pose.at, across, down: across.perpendicular() }
}

// The color is premultiplied, since her wings are translucent.
pub fn Bee.color_at(self, uv: Vec2, light: Light) -> Rgba {
  at = vec2(uv.x * 2 - 1, (uv.y * 2 - 1).abs()) * reach
  blur = light.pixel / max(@size * @pose.scale, 0.01)

  stripes = smoothstep(0.35, 0.75, sin((at.x - at.y * at.y * 0.7) * 19))
  eye = smoothstep(0.08, 0.14, at.y)
  var color = chitin.opaque() * saturate(0.5 - (distance_to_legs(at) - 0.015) / blur)
  color =
    add_oval(color, at - vec2(-0.42, 0), vec2(0.64, 0.39), @coat.mix(chitin, stripes * 0.85), blur)
  color = add_oval(color, at - vec2(0.74, 0), vec2(0.22, 0.27), (chitin * 4).mix(black, eye), blur)
  color = add_oval(color, at - vec2(0.32, 0), vec2(0.35, 0.35), @collar, blur)
  color = color.mix(wing_color.opaque(), @wing(at, light.time, blur))
  lit = color.rgb() * @shine * (1 - @glow.a) + @glow.rgb() * (color.r * 1.2 + color.a * 0.04)
  lit.with_alpha(color.a)
}

// An oval darkens toward its edge, which makes it look round and sets it off from its neighbors.
fn add_oval(below: Rgba, offset: Vec2, radii: Vec2, color: Rgb, blur: F32) -> Rgba {
  spread = (offset / radii).length()
  shaded = color * (1.1 - 0.95 * smoothstep(0.45, 1.05, spread))
  below.mix(shaded.opaque(), saturate(0.5 + (1 - spread) * radii.y / blur))
}

// Her antenna is drawn as one more leg.
fn distance_to_legs(at: Vec2) -> F32 {
  front = min(
    distance_to_ray(at - vec2(0.85, 0.05), vec2(0.32, 0.25)),
    distance_to_ray(at - vec2(0.4, 0), vec2(0.3, 0.55)),
  )
  back = min(
    distance_to_ray(at - vec2(0.3, 0), vec2(-0.1, 0.62)),
    distance_to_ray(at - vec2(0.2, 0), vec2(-0.65, 0.62)),
  )
  min(front, back)
}

fn distance_to_ray(offset: Vec2, ray: Vec2) -> F32 {
  (offset - ray * saturate(offset.dot(ray) / ray.length_squared())).length()
}

fn Bee.wing(self, at: Vec2, time: F32, blur: F32) -> F32 {
  angle: F32 = if @pose.is_flying { 1.05 + sin(time * 47 + @pose.at.x) * 0.3 } else { 0.36 }
  along = (at - vec2(0.3, 0.16)).rotate(direction(angle)) + vec2(0.52, 0)
  spread = (along / vec2(0.52, 0.18)).length()
  opacity: F32 = if @pose.is_flying { 0.5 } else { 0.08 }
  saturate(0.5 + (1 - spread) * 0.18 / blur) * (opacity + 0.15 * smoothstep(0.6, 1, spread))
}
