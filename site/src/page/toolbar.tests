import test_tabs { css, wait }
import ../viewer { open_world }

with test_tabs

test "time can be stopped and hurried" {
  set_time_limit(3m)
  tab = open_world()
  tab.click("Pause")
  wait(2s)
  expect tab.is_visible("1,515 g of honey left")
  tab.click("3×")
  tab.press("p")
  wait(2s)
  expect tab.is_visible("1,455 g of honey left")
}

test "a quorum that's already met ends the election, and a new swarm keeps the viewer's rules" {
  set_time_limit(3m)
  tab = open_world()
  tab.click("Head-butts")
  tab.type("Quorum", "2")
  expect tab.has_text(css(".narration"), "Quorum at the")

  tab.click("New swarm")
  expect tab.texts(css(".undecided")) == ["100 undecided"]
  expect tab.texts(css(".oak .inside")) == ["0 of 2 inside"] and not tab.is_checked("Head-butts")
}
