// The light at one moment. Everything is colored by it, so that the parts look like one place.
import math { pi }
import shading { Rgb, Vec2, rgb, saturate, sin, smoothstep, srgb, vec2 }
import ../life/world { World }

const sunset_hour: F32 = 0.76

// `tint` is the light that falls on things.
pub data Palette { zenith: Rgb, horizon: Rgb, tint: Rgb }

const noon = Palette { zenith: srgb(0x4f9fdc), horizon: srgb(0xe4f1e4), tint: rgb(1, 1, 0.95) }

const dusk = Palette {
  zenith: srgb(0x5b62a8),
  horizon: srgb(0xffb070),
  tint: rgb(0.95, 0.62, 0.46),
}

const midnight = Palette {
  zenith: srgb(0x0b1233),
  horizon: srgb(0x2f4275),
  tint: rgb(0.1, 0.15, 0.34),
}

fn Palette.mix(self, other: Palette, amount: F32) -> Palette {
  Palette {
    zenith: @zenith.mix(other.zenith, amount),
    horizon: @horizon.mix(other.horizon, amount),
    tint: @tint.mix(other.tint, amount),
  }
}

// `pixel` is the width of one of the picture's pixels, in the stage's units.
pub data Light { colors: Palette, sun_at: Vec2, night: F32, time: F32, pixel: F32 }

pub fn Light.new(world: World, pixel: F32) -> Light {
  hour = world.hour()
  height = sun_height(hour)
  night = smoothstep(0.05, -0.25, height)

  // The sun goes back to the east in the middle of the night, when its glow can't be seen.
  since_sunrise = if hour < (1 + sunset_hour) / 2 { hour } else { hour - 1 }
  Light {
    colors: noon.mix(dusk, smoothstep(0.6, 0.05, height)).mix(midnight, night),
    sun_at: vec2(160 - 138 * since_sunrise / sunset_hour, 46 - height * 41),
    night,
    time: world.time(),
    pixel,
  }
}

fn sun_height(hour: F32) -> F32 {
  if hour < sunset_hour { return sin(pi * hour / sunset_hour) }
  -0.5 * sin(pi * (hour - sunset_hour) / (1 - sunset_hour))
}

pub fn Light.on(self, color: Rgb) -> Rgb { color * @colors.tint }

// How much of a pixel a shape covers, given the distance to its edge, which is negative inside.
pub fn Light.cover(self, distance: F32) -> F32 { saturate(0.5 - distance / @pixel) }
