fn body_at(at: Vec2, goal: Vec2, quirk: F32 = 0) -> Body { Body { ..Body(at, quirk), goal } }

test "a flight across the whole stage ends at its goal" (quirk: u8) {
  var body = body_at(vec2(10, 30), vec2(150, 55), quirk: F32(quirk))
  for step in 0..360 { body.fly(F32(step) / 60, 1.0 / 60) }
  expect body.has_arrived()
}

pub fn is_in_the_clear(at: Vec2) -> Bool {
  stage.clear_top_left.x <= at.x <= stage.clear_bottom_right.x
    and stage.clear_top_left.y <= at.y <= stage.clear_bottom_right.y
}

fn clear_place(across: u8, down: u8) -> Vec2 {
  share = vec2(F32(across), F32(down)) / 255
  stage.clear_top_left + (stage.clear_bottom_right - stage.clear_top_left) * share
}

test "any flight stays clear of the labels, and arrives" (from: (u8, u8), to: (u8, u8), quirk: u8) {
  var body = body_at(clear_place(from.0, from.1), clear_place(to.0, to.1), quirk: F32(quirk))
  for step in 0..420 {
    body.fly(F32(step) / 60, 1.0 / 60)
    expect is_in_the_clear(body.at)
  }

  expect body.has_arrived()
}

test "a waggle run points at the site" {
  var body = body_at(vec2(20, 20), vec2(20, 20))
  body.wait = run_seconds
  body.dance(vec2(50, 60), true)
  start = body.at
  body.wait = run_seconds / 2
  body.dance(vec2(50, 60), true)
  expect ((body.at - start).normalize_or_zero() - vec2(0.6, 0.8)).length() < 0.001
}
