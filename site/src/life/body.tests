fn body_at(at: Vec2, goal: Vec2, quirk: F32 = 0) -> Body { Body { ..Body(at, quirk), goal } }

test "a flight across the whole stage ends at its goal" (quirk: u8) {
  var body = body_at(vec2(10, 30), vec2(150, 55), quirk: F32(quirk))
  for step in 0..360 { body.fly(F32(step) / 60, 1.0 / 60) }
  expect body.has_arrived()
}

test "a waggle run points at the site" {
  var body = body_at(vec2(20, 20), vec2(20, 20))
  body.wait = run_seconds
  body.dance(vec2(50, 60), true)
  start = body.at
  body.wait = run_seconds / 2
  body.dance(vec2(50, 60), true)
  expect ((body.at - start).normalize_or_zero() - vec2(0.6, 0.8)).length() < 0.001
}
