// Where a scout is, and how she walks, flies and dances.
import math { pi }
import shading { Vec2, cos, direction, sin, vec2 }
import ./stage

// One waggle run and the loop back to its start take this long.
pub const run_seconds: F32 = 0.9

const waggling_share: F32 = 0.55
const half_run: F32 = 1.3

// `seat` is her place on the cluster, and `wait` is the seconds until she next makes up her mind.
// Each has her own `quirk`, so that they don't all weave in step.
pub data Body {
  at: Vec2,
  facing: Vec2,
  seat: Vec2,
  goal: Vec2,
  trail: [Vec2; 10],
  quirk: F32,
  wait: F32 = 0,
}

pub fn Body.new(seat: Vec2, quirk: F32) -> Body {
  Body { at: seat, facing: direction(quirk), seat, goal: seat, trail: [seat; 10], quirk }
}

// Each point of her trail chases the one before it.
pub fn Body.pull_trail(edit self, seconds: F32) {
  @trail[0] = @at
  for k in 1..@trail.size { @trail[k] = @trail[k].mix(@trail[k - 1], seconds * 18) }
}

pub fn Body.has_arrived(self) -> Bool { (@goal - @at).length() < 0.5 }

pub fn Body.walk(edit self, speed: F32, seconds: F32) {
  if @has_arrived() { return }
  @advance((@goal - @at).normalize_or_zero(), speed, seconds)
}

// She weaves less and slows down as she nears her goal, so she can't miss it.
pub fn Body.fly(edit self, time: F32, seconds: F32) {
  distance = (@goal - @at).length()
  weave = sin(time * 1.3 + @quirk) * 0.45 + sin(time * 5 + @quirk * 3) * 0.3
  course = (@goal - @at).normalize_or_zero().rotate(direction(weave * min(distance / 12, 1)))
  @advance(course, 13 + min(distance * 0.6, 26), seconds)
  @at = @at.max(stage.clear_top_left).min(stage.clear_bottom_right)
}

fn Body.advance(edit self, course: Vec2, speed: F32, seconds: F32) {
  @at += course * min(speed * seconds, (@goal - @at).length())
  angle = @facing.cross(course).atan2(@facing.dot(course))
  @facing = @facing.rotate(direction(angle * min(seconds * 12, 1))).normalize_or_zero()
}

// A figure of eight: she waggles straight toward the site, and loops back by each side in turn.
pub fn Body.dance(edit self, toward: Vec2, loops_left: Bool) {
  progress = 1 - @wait / run_seconds
  (offset, facing) = if progress < waggling_share {
    waggle(progress / waggling_share)
  } else {
    loop_back((progress - waggling_share) / (1 - waggling_share))
  }

  bearing = (toward - @seat).normalize_or_zero()
  mirror = vec2(1, if loops_left { -1 } else { 1 })
  @at = @seat + (offset * mirror).rotate(bearing)
  @facing = (facing * mirror).rotate(bearing)
}

fn waggle(progress: F32) -> (Vec2, Vec2) {
  (vec2((progress * 2 - 1) * half_run, 0), direction(sin(progress * 10 * pi) * 0.45))
}

fn loop_back(progress: F32) -> (Vec2, Vec2) {
  angle = progress * pi
  (direction(angle) * half_run, vec2(-sin(angle), cos(angle)))
}
