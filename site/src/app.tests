import test_tabs { css, open_tab, wait }
import ./viewer { brightness, color_at, is_blue, is_green, look, open_world }

with test_tabs

test "there's a sky above a meadow" {
  tab = open_world()
  look(tab)
  expect is_blue(color_at(tab, 4, 32))
  expect is_green(color_at(tab, 45, 72))
}

test "each tree has its own bark and crown" {
  tab = open_world()
  look(tab)
  (oak_bark, blossom) = (color_at(tab, 62, 65), color_at(tab, 125, 25))
  expect oak_bark.r > oak_bark.g > oak_bark.b and brightness(oak_bark) < 130
  expect blossom.r > blossom.b > blossom.g
  for x in [63.0, 84.5, 105.0, 146.5] { expect is_green(color_at(tab, x, 24)) }
}

test "hollows are drawn to size, in just the trees that have them" {
  tab = open_world()
  look(tab)

  // The oak's holds 75 liters, and the willow's 28.
  expect brightness(color_at(tab, 63, 59.8)) < 40
  expect brightness(color_at(tab, 146.5, 57.5)) < 40
  expect brightness(color_at(tab, 146.5, 60.8)) > 60
  expect brightness(color_at(tab, 84.5, 48)) > 60
}

test "a browser without WebGPU is told so" {
  tab = open_tab("/")
  wait(1s)
  expect tab.is_visible("This page needs a browser that has WebGPU.")
}
