import test_tabs { css, wait }
import ../viewer { open_world, twin_after }

test "the placards count the scouts as they are" with test_tabs {
  set_time_limit(5m)
  tab = open_world()
  wait(30s)
  scouts = twin_after(30s).debate.election.scouts
  backing = Site.all.map(site => scouts.count(scout => scout.backs == site))
  inside =
    [Site.oak, :pine, :willow].map(site => scouts.count(scout => scout.task == :inspecting(site)))

  expect tab.texts(css(".site h2")) == ["Oak", "Birch", "Pine", "Cherry", "Willow"]
  expect tab.texts(css(".backing")) == backing.map(count => "{count} for")
  expect tab.texts(css(".inside")) == inside.map(count => "{count} of 20 inside")
  expect tab.texts(css(".undecided")) == ["{100 - backing.sum()} undecided"]

  // The swarm eats 10 g a second, and had been debating for 28.5 seconds before the wait.
  expect tab.texts(css(".honey")) == ["1,215 g of honey left"]
}

test "each placard stands under its tree, whatever the window's shape" with test_tabs {
  set_time_limit(5m)
  tab = open_world()
  for (width, height) in [(900, 800), (1500, 600)] {
    tab.resize(width, height)
    for (placard, x) in [(css(".placard.oak"), 63.0), (css(".placard.willow"), 146.5)] {
      box = tab.bounding_box(placard)
      expect (box.x + box.width / 2 - viewer.on_canvas(tab, x, 0).0).abs() < 2
    }
  }

  tab.resize(390, 800)
  expect not tab.overflows_horizontally(css("html"))
}
