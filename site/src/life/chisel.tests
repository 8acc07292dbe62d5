import shading { vec2 }

expect site_at(vec2(86, 60)) == :birch
expect site_at(vec2(95, 60)) is none
expect site_at(vec2(86, 80)) is none

test "holding still enlarges a hollow, up to the limit" {
  var tool = Chisel(:oak, none, vec2(60, 50))
  tool.hold(0.25)
  tool.move_to(vec2(61, 50))
  expect tool.hollow() == first_cut
  tool.hold(2)
  expect tool.hollow() == Hollow { liters: 44, exposure: 15 }
  tool.hold(1000)
  expect tool.hollow().liters == 100
}

test "dragging takes over from holding" {
  var tool = Chisel(:oak, Hollow { liters: 50, exposure: 10 }, vec2(60, 50))
  tool.move_to(vec2(55, 54))
  tool.hold(5)
  expect tool.hollow() == Hollow { liters: 38, exposure: 40 }
  tool.move_to(vec2(500, 500))
  expect tool.hollow() == Hollow { liters: 10, exposure: 0 }
}

test "a hollow that was held past its limit shrinks as soon as it's dragged down" {
  var tool = Chisel(:oak, Hollow { liters: 75, exposure: 10 }, vec2(60, 50))
  tool.hold(6)
  tool.move_to(vec2(60, 60))
  expect tool.hollow().liters == 70
}
