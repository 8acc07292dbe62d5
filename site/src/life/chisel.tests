import shading { vec2 }

expect site_at(vec2(86, 60)) == :birch
expect site_at(vec2(95, 60)) is none
expect site_at(vec2(86, 80)) is none

test "holding still enlarges a hollow, up to the limit" {
  var tool = Chisel(:oak, none, vec2(60, 50))
  tool.hold(0.25)
  tool.move_to(vec2(61, 50))
  expect tool.hollow() == first_cut
  tool.hold(2)
  expect tool.hollow() == Hollow { liters: 44, exposure: 15 }
  tool.hold(1000)
  expect tool.hollow().liters == 100
}

test "dragging takes over from holding" {
  var tool = Chisel(:oak, Hollow { liters: 50, exposure: 10 }, vec2(60, 50))
  tool.move_to(vec2(55, 54))
  tool.hold(5)
  expect tool.hollow() == Hollow { liters: 38, exposure: 40 }
  tool.move_to(vec2(500, 500))
  expect tool.hollow() == Hollow { liters: 10, exposure: 0 }
}

test "a hollow that was held past its limit shrinks as soon as it's dragged down" {
  var tool = Chisel(:oak, Hollow { liters: 75, exposure: 10 }, vec2(60, 50))
  tool.hold(6)
  tool.move_to(vec2(60, 60))
  expect tool.hollow().liters == 70
}

test "a drag starts from the hollow on view, however long it was held" (
  start: Hollow,
  quarter_seconds: u8,
  across: i8,
  down: i8,
) {
  var held = Chisel(:oak, start, Vec2.zero())
  for _ in 0..quarter_seconds { held.hold(0.25) }
  var fresh = Chisel(:oak, held.hollow(), Vec2.zero())
  held.move_to(vec2(F32(across), F32(down)))
  fresh.move_to(vec2(F32(across), F32(down)))
  expect held.hollow() == fresh.hollow()
}
