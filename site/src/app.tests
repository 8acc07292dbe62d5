import test_tabs { css, open_tab, wait }
import ./viewer { brightness, color_at, is_blue, is_green, look, open_world }

with test_tabs

test "there's a sky above a meadow" {
  tab = open_world()
  look(tab)
  expect is_blue(color_at(tab, 4, 32))
  expect is_green(color_at(tab, 45, 72))
}

test "a browser without WebGPU is told so" {
  tab = open_tab("/")
  wait(1s)
  expect tab.is_visible("This page needs a browser that has WebGPU.")
}
