import shading
import test_tabs { BrowserTab, becomes_true, css, wait }
import ../rules/election { election_with }
import ../viewer { brightness, color_at, look, open_world, resembles, twin_after }

test "the placards count the scouts as they are" with test_tabs {
  set_time_limit(5m)
  tab = open_world()
  wait(30s)
  scouts = twin_after(30s).debate.election.scouts
  backing = Site.all.map(site => scouts.count(scout => scout.backs == site))
  inside =
    [Site.oak, :pine, :willow].map(site => scouts.count(scout => scout.task == :inspecting(site)))

  expect tab.texts(css(".site h2")) == ["Oak", "Birch", "Pine", "Cherry", "Willow"]
  expect tab.texts(css(".backing")) == backing.map(count => "{count} for")
  expect tab.texts(css(".inside")) == inside.map(count => "{count} of 20 inside")
  expect tab.texts(css(".undecided")) == ["{100 - backing.sum()} undecided"]

  // The swarm eats 10 g a second, and had been debating for 28.5 seconds before the wait.
  expect tab.texts(css(".honey")) == ["1,215 g of honey left"]
}

test "each placard stands under its tree, whatever the window's shape" with test_tabs {
  set_time_limit(5m)
  tab = open_world()
  for (width, height) in [(900, 800), (1500, 600), (820, 1180)] {
    tab.resize(width, height)
    for (placard, x) in [(css(".placard.oak"), 63.0), (css(".placard.willow"), 146.5)] {
      box = tab.bounding_box(placard)
      expect (box.x + box.width / 2 - viewer.on_canvas(tab, x, 0).0).abs() < 2
    }
  }

  tab.resize(390, 800)
  expect not tab.overflows_horizontally(css("html"))
}

test "no label comes within a scout's reach of the clear part of the stage" with test_tabs {
  set_time_limit(5m)
  tab = open_world()
  viewer.point_at(tab, 26, 40)
  tab.pointer_down()
  (top, bottom) = (F64(stage.clear_top_left.y) - 1.7, F64(stage.clear_bottom_right.y) + 1.7)
  for (width, height) in [(800, 500), (900, 800), (1500, 600), (820, 1180)] {
    tab.resize(width, height)
    expect tab.is_visible(css(".diary"))
    for number in 1..=tab.count(css(".stage > *")) {
      box = tab.bounding_box(css(".stage > :nth-child({number})"))
      expect box.y + box.height < viewer.on_canvas(tab, 0, top).1
        or box.y > viewer.on_canvas(tab, 0, bottom).1
    }
  }
}

test "after the close, the page shows the finished election, and changes wait" with test_tabs {
  set_time_limit(5m)
  tab = open_world()
  tab.click("8×")
  expect becomes_true(20s, () => tab.count(css(".chosen")) == 1)
  tab.click("Pause")
  tab.click("28 L, 5% open")
  tab.click("Fill it in")
  tab.click("Carve the birch")
  tab.click("75 L, 10% open")
  tab.type("Size", "10")
  tab.press("escape")
  tab.type("Quorum", "7")
  scouts = viewer.twin_at_close().debate.election.scouts
  figures = Site.all.map(site => {
    inside = scouts.count(scout => scout.task == :inspecting(site))
    "{scouts.count(scout => scout.backs == site)} for {inside} of 20 at the close"
  })

  expect tab.texts(css(".site")) == [
    "Oak {figures[0]} Worth 59 To be reshaped for the next swarm. 10 L, 10% open",
    "Birch 0 for To be carved for the next swarm. 20 L, 15% open",
    "Pine {scouts.count(scout => scout.backs == :pine)} for Won with 20 inside Worth 60 40 L, 50% open",
    "Cherry 0 for Hold the trunk to hollow it out. Carve",
    "Willow {figures[4]} Worth 61 To be filled in for the next swarm. Carve",
  ]
  look(tab)
  expect brightness(color_at(tab, 146.5, 57.5)) < 40 and brightness(color_at(tab, 85.5, 49)) > 60
  expect resembles(color_at(tab, 84.12, 51.88), factions.color(:birch))  // This is its outline.

  tab.click("New swarm")
  expect tab.texts(css(".site")) == [
    "Oak 0 for 0 of 7 inside Worth 9 10 L, 10% open",
    "Birch 0 for 0 of 7 inside Worth 35 20 L, 15% open",
    "Pine 0 for 0 of 7 inside Worth 60 40 L, 50% open",
    "Cherry 0 for Hold the trunk to hollow it out. Carve",
    "Willow 0 for Hold the trunk to hollow it out. Carve",
  ]
}

test "the chart has each hollow's backers at each second" with test_tabs {
  set_time_limit(5m)
  tab = open_world()
  wait(5s)
  samples = twin_after(5s).chronicle.samples
  peak = samples.flat_map(sample => sample.backing).max() else panic("there are no samples")
  expect samples.size == 34 and peak <= 15
  for site in [Site.oak, :pine, :willow] {
    points = tab.attribute(css("polyline.{site.name}"), "points") else panic("there's no line")

    // The chart is 90 high, with y running down, and its top is 15 backers.
    plotted = points.words().list().map(point => {
      y = point.cut(',').1?.to_float() else panic("a point has no height")
      ((1 - y / 90) * 15).round()
    })

    expect plotted == samples.map(sample => F64(sample.backing[Int(site)]))
  }
}

test "the gauges follow the viewer's quorum, and each placard has its bees' color" with test_tabs {
  set_time_limit(5m)
  tab = open_world()
  tab.click("Pause")
  tab.type("Quorum", "25")
  scouts = twin_after(0s).debate.election.scouts
  expect scouts.any(scout => scout.task is :inspecting(_))
  for site in [Site.oak, :pine, :willow] {
    inside = scouts.count(scout => scout.task == :inspecting(site))
    expect tab.texts(css(".{site.name} .inside")) == ["{inside} of 25 inside"]
    expect (filled_share(tab, site.name) - F64(inside) / 25).abs() < 0.005

    coat = factions.color(site).to_srgb()
    channels = [coat.r, coat.g, coat.b].map(part => "{(part * 255).to_fixed(0)}").join(" ")
    expect tab.attribute(css(".site.{site.name}"), "style")?.contains("rgb({channels})") == true
  }

  expect (filled_share(tab, "swarm") - 1515.0 / 1800).abs() < 0.005
}

fn filled_share(tab: BrowserTab, placard: Str) -> F64 {
  tab.bounding_box(css(".{placard} .gauge > div")).width
    / tab.bounding_box(css(".{placard} .gauge")).width
}

test "a crowd with no backers is told how many it needs, and has lost once the honey is gone" {
  var vote = election_with([(:oak, 5, 0)])
  vote.set_quorum(3)
  expect describe_turnout(vote, :oak) == "5 inside, but needs 3 more backers"
  vote.eat(full_honey)
  expect describe_turnout(vote, :oak) == "Lost with 5 inside, 3 backers short"
}

fn turnout_when_lowered_to(quorum: Int, site: Site) -> Text {
  var vote = election_with([(:oak, 9, 4), (:pine, 6, 12), (:willow, 7, 5)])
  vote.set_quorum(quorum)
  describe_turnout(vote, site)
}

test turnout_when_lowered_to {
  7, :oak    => "9 inside, but needs 3 more backers"
  7, :pine   => "6 of 7 inside"
  7, :willow => "7 inside, but needs 2 more backers"
  6, :pine   => "Won with 6 inside"
  5, :oak    => "Lost with 9 inside, 1 backer short"
  5, :pine   => "6 inside, but lost to the willow"
  5, :willow => "Won with 7 inside"
}

test "a winner with more than a quorum inside says how many, and the runner-up that it lost" {
  var vote = election_with([(:pine, 17, 12), (:oak, 10, 13), (:willow, 3, 0)])
  vote.set_quorum(15)
  vote.set_quorum(10)
  expect describe_turnout(vote, :pine) == "Won with 17 inside"
  expect describe_turnout(vote, :oak) == "10 inside, but lost to the pine"
  expect describe_turnout(vote, :willow) == "3 of 10 at the close"
}

test "a full rim and gauge wait for backers, and turn gray if the hollow loses" with test_tabs {
  set_time_limit(5m)
  tab = open_world()
  wait(14s)
  tab.click("Pause")
  tab.type("Quorum", "9")
  look(tab)
  expect tab.texts(css(".oak :is(.backing, .inside)"))
    == ["8 for", "9 inside, but needs 1 more backer"]
  expect filled_share(tab, "oak") == 1 and tab.count(css(".chosen, .passed-over")) == 0
  expect resembles(color_at(tab, 62.5, 43.6), factions.color(:oak))

  tab.type("Quorum", "6")
  look(tab)
  expect tab.texts(css(".chosen h2")) == ["Oak"] and tab.texts(css(".passed-over h2")) == ["Willow"]
  expect tab.texts(css(".willow .inside")) == ["Lost with 7 inside, 1 backer short"]
  expect filled_share(tab, "oak") == 1 and filled_share(tab, "willow") == 1
  expect resembles(color_at(tab, 146.5, 58.1), shading.white)
}

test "the placards and the verdicts keep the worths as they were at the close" with test_tabs {
  set_time_limit(5m)
  tab = open_world()
  expect tab.texts(css(".worth")) == ["Worth 59", "Worth 60", "Worth 61"]
  tab.click("8×")
  wait(9s)
  tab.click("28 L, 5% open")
  tab.type("Size", "40")
  tab.press("escape")
  wait(2s)
  expect tab.texts(css(".worth")) == ["Worth 59", "Worth 60", "Worth 61"]
  expect tab.texts(css(".narration"))
    == ["The swarm builds its comb in the pine, though the willow was better, 61 against 60."]

  wait(3s)
  expect tab.texts(css(".worth")) == ["Worth 59", "Worth 60", "Worth 96"]
  tab.click("Results")
  expect tab.is_visible("The willow was better, 61 against 60")
}

test "the tallest placards fit between the scouts and the foot of the stage" with test_tabs {
  set_time_limit(5m)
  tab = open_world()
  tab.click("Pause")
  tab.type("Quorum", "2")
  tab.click("28 L, 5% open")
  tab.type("Size", "40")
  tab.press("escape")
  expect tab.count(css(".willow.passed-over .waiting")) == 1
  for (width, height) in [(800, 500), (1366, 768), (1366, 640)] {
    tab.resize(width, height)
    for placard in [css(".placard.willow"), css(".placard.swarm")] {
      box = tab.bounding_box(placard)
      expect box.y > viewer.on_canvas(tab, 0, F64(stage.clear_bottom_right.y) + 1.7).1
      expect box.y + box.height <= viewer.on_canvas(tab, 0, F64(stage.size.y)).1
    }
  }
}

// The height of one line of each kind of print. A button's is that of its icon.
fn print_sizes(tab: BrowserTab) -> List<F64> {
  [
    ".oak h2", ".oak strong", ".oak .worth", ".oak button svg", ".swarm h2", ".honey",
    ".support text",
  ].map(part => tab.bounding_boxes(css(part))[0].height)
}

test "an upright tablet's placards have a laptop's print, and fill the meadow" with test_tabs {
  set_time_limit(5m)
  tab = test_tabs.open_tab("/")
  tab.resize(1366, 768)
  on_laptop = print_sizes(tab)
  tab.resize(820, 1180)
  for k, size in print_sizes(tab) { expect size >= on_laptop[k] }
  swarm = tab.bounding_box(css(".placard.swarm"))
  expect tab.bounding_box(css(".toolbar")).y - swarm.y - swarm.height < 1180.0 / 10

  // The willow's placard now has every part that one can have.
  tab.type("Quorum", "2")
  tab.click("28 L, 5% open")
  for slider in ["Size", "Exposure"] { tab.type(slider, "100") }
  tab.press("escape")
  for (width, height) in [(820, 1180), (768, 900), (1024, 1366)] {
    tab.resize(width, height)
    boxes = tab.bounding_boxes(css(".placard, .toolbar"))
    expect boxes.size == 7 and boxes.all(box => boxes.count(other => box.overlaps(other)) == 1)
    expect viewer.is_in_view(tab, height, css("canvas, .placard, .toolbar"))
    expect boxes.all(box => box.x >= 0 and box.x + box.width <= F64(width))

    willow = tab.bounding_box(css(".placard.willow"))
    parts = tab.bounding_boxes(css(".placard.willow > *"))
    expect parts.all(part => part.height > 0 and part.y + part.height < willow.y + willow.height)
    expect parts.all(part => parts.count(other => part.overlaps(other)) == 1)
    expect not tab.overflows_horizontally(css(".placard.willow"))
  }
}
