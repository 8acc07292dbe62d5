import test_tabs { css, wait }
import ../viewer { open_world, twin_after }

test "the placards count the scouts as they are" with test_tabs {
  set_time_limit(3m)
  tab = open_world()
  wait(30s)
  scouts = twin_after(30s).debate.election.scouts
  backing = Site.all.map(site => scouts.count(scout => scout.backs == site))
  inside =
    [Site.oak, :pine, :willow].map(site => scouts.count(scout => scout.task == :inspecting(site)))

  expect tab.texts(css(".site h2")) == ["Oak", "Birch", "Pine", "Cherry", "Willow"]
  expect tab.texts(css(".backing")) == backing.map(count => "{count} for")
  expect tab.texts(css(".inside")) == inside.map(count => "{count} of 20 inside")
  expect tab.texts(css(".undecided")) == ["{100 - backing.sum()} undecided"]

  // The swarm eats 10 g a second, and had been debating for 28.5 seconds before the wait.
  expect tab.texts(css(".honey")) == ["1,215 g of honey left"]
}
