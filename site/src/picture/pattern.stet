// Smooth noise from 0 to 1. It hashes with floats alone, which makes it cheaper than shading's, and
// the landscape needs it a dozen times for each pixel.
import shading { Vec2, floor, fract, mix, vec2, vec3 }

pub fn noise(at: Vec2) -> F32 {
  (cell, within) = (at.map(floor), at.map(fract))
  eased = within * within * (within * -2 + 3)
  top = mix(hash(cell), hash(cell + vec2(1, 0)), eased.x)
  bottom = mix(hash(cell + vec2(0, 1)), hash(cell + vec2(1, 1)), eased.x)
  mix(top, bottom, eased.y)
}

// The same, with detail at three scales.
pub fn rough_noise(at: Vec2) -> F32 {
  noise(at) * 0.57 + noise(at * 2.1 + 7) * 0.29 + noise(at * 4.3 + 3) * 0.14
}

pub fn hash(cell: Vec2) -> F32 {
  scattered = (vec3(cell.x, cell.y, cell.x) * 0.1031).map(fract)
  stirred = scattered + scattered.dot(vec3(scattered.y, scattered.z, scattered.x) + 33.33)
  fract((stirred.x + stirred.y) * stirred.z)
}
