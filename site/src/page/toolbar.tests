import test_tabs { BrowserTab, becomes_true, css, open_blank_tab, open_tab, wait }
import ../viewer { colors_around, is_brown, look, open_world }

with test_tabs

test "time can be stopped and hurried" {
  set_time_limit(5m)
  tab = open_world()
  tab.click("Pause")
  wait(2s)
  expect tab.is_visible("1,515 g of honey left")
  tab.click("3×")
  tab.press("p")
  wait(2s)
  expect tab.is_visible("1,455 g of honey left")
}

test "a quorum that's already met ends the election, and a new swarm keeps the viewer's rules" {
  set_time_limit(5m)
  tab = open_world()
  tab.click("Head-butts")
  tab.type("Quorum", "2")
  expect tab.has_text(css(".narration"), "Quorum at the")

  tab.click("New swarm")
  expect tab.texts(css(".undecided")) == ["100 undecided"]
  expect tab.texts(css(".oak .inside")) == ["0 of 2 inside"] and not tab.is_checked("Head-butts")
}

test "in a bare wood the swarm starves, and drops from the bough" {
  set_time_limit(5m)
  tab = open_world()
  tab.click("Experiments")
  tab.click("A bare wood")
  expect tab.has_text(css(".toast"), "Every tree is solid.") and tab.count(css(".invitation")) == 5

  tab.click("8×")
  wait(27s)
  look(tab)
  expect tab.is_visible("The honey ran out before any hollow won the vote.")
  expect not colors_around(tab, 20, 45, 2).any(is_brown)
}

test "the results list each election, newest first" {
  set_time_limit(5m)
  tab = open_world()
  tab.click("8×")
  tab.click("Results")
  expect tab.is_visible("No election has ended yet.")
  wait(12s)
  tab.click("Close")

  tab.click("Experiments")
  tab.click("A bare wood")
  tab.click("Head-butts")
  wait(24s)
  tab.click("Results")
  seconds = viewer.twin_at_close().debate.steps / 60
  expect tab.texts(css(".results td")).join(", ")
    == "2, 20, Off, None, Starved, 180, No, 1, 20, On, Pine, The willow was better, 61 against 60, {seconds}, No"
}

test "a result can be read without scrolling sideways, at any width" {
  set_time_limit(5m)
  tab = open_world()
  tab.type("Quorum", "2")
  tab.click("Results")
  expect tab.texts(css(".results td")).join(", ")
    == "1, 2, On, Pine, The willow was better, 61 against 60, 28, Yes"
  for width in [360, 600, 768, 769, 820, 900, 1024, 1055, 1056, 1366] {
    tab.resize(width, 800)
    expect viewer.fits_across(tab, width, css(".results td"))
    expect not tab.overflows_horizontally(css(".results"))
    for column in 1..=7 {
      expect not tab.overflows_horizontally(css(".results td:nth-child({column})"))
    }
  }
}

fn wait_for_close(tab: BrowserTab) {
  expect becomes_true(25s, () => tab.count(css(".chosen")) == 1)
}

test "only a change during the debate counts as stepping in" {
  set_time_limit(5m)
  tab = open_world()
  tab.click("New swarm")
  tab.click("Carve the birch")
  tab.type("Quorum", "4")
  tab.click("3×")
  wait(3s)
  tab.click("Pause")
  tab.click("8×")
  tab.press("f")
  expect tab.count(css(".diary")) == 1
  viewer.point_at(tab, 105, 53)
  tab.pointer_down()
  tab.pointer_up()
  tab.click("Play")
  wait_for_close(tab)
  tab.type("Quorum", "3")

  tab.click("New swarm")
  wait_for_close(tab)

  tab.click("New swarm")
  wait(1s)
  tab.click("Head-butts")
  tab.click("Head-butts")
  wait_for_close(tab)
  tab.click("Results")
  expect tab.has_text(css(".results th:last-child"), "Stepped in")
  expect tab.texts(css(".results td:last-child")) == ["Yes", "No", "No"]
}

// Swipes up from the foot of the screen, as a thumb would, and says whether the toolbar came up.
fn swipes_to_toolbar(tab: BrowserTab, height: Int) -> Bool {
  for _ in 0..4 {
    foot = F64(height) - 30 - tab.bounding_box(css("main")).y
    tab.finger_down(css("main"), 4, foot)
    tab.finger_move(css("main"), 4, foot - F64(height) + 60)
    tab.finger_up()
  }

  toolbar = tab.bounding_box(css(".toolbar"))
  toolbar.y + toolbar.height < F64(height) + 1
}

test "a phone on its side can scroll past the picture" {
  set_time_limit(5m)
  expect swipes_to_toolbar(open_world(width: 844, height: 390), 390)
}

test "a thumb can reach the toolbar on a screen of any shape" {
  set_time_limit(5m)
  tab = open_world()
  for width in [360, 667, 844, 1280] {
    for height in [320, 440, 441, 800] {
      tab.resize(1280, 800)  // This all fits, so it scrolls back to the top.
      tab.resize(width, height)
      expect tab.bounding_box(css("main")).y == 0 and swipes_to_toolbar(tab, height)
    }
  }
}

test "the keyboard gets the tips on the quorum and on head-butts" {
  tab = open_tab("/")
  tab.focus("8×")
  for start in ["How many scouts must be inside", "Scouts butt rival dancers"] {
    tab.press("tab")
    wait(1s)
    expect tab.texts(css(".floating-panel")).any(tip => tip.starts_with(start))
  }
}

test "every tip is on something that can take the focus, or around something that has one" {
  tab = open_tab("/")
  expect tab.count(css("[data-tip]")) > 0
  expect tab.count(css("[data-tip]:not(button):not(input):not(:has([data-tip]))")) == 0
}

test "the guide explains Undo, the pause, the dawn, trials and replays" {
  tab = open_tab("/")
  tab.click("Guide")
  topics = tab.texts(css(".guide dt"))
  expect ["Undo", "Pause", "Dawn", "Trials", "Marks", "Replay", "What if?"].all(
    topic => topics.has(topic)
  )
}

test "the guide opens at its top on a screen that's too short for it" {
  set_time_limit(5m)
  tab = open_tab("/")
  tab.resize(1366, 600)
  tab.click("Guide")
  expect tab.bounding_box(css("dialog h2")).y > 0
}

fn scroll_to_toolbar(tab: BrowserTab, height: Int) {
  expect swipes_to_toolbar(tab, height) and not viewer.is_in_view(tab, height, css("canvas"))
}

test "on a phone, each swarm that the viewer calls brings the stage into view" {
  set_time_limit(5m)
  (width, height) = each((390, 844), (844, 390))
  tab = open_blank_tab()
  tab.add_touch_screen()
  tab.resize(width, height)
  tab.visit("/")
  scroll_to_toolbar(tab, height)
  tab.click("Trials")
  viewer.run_trial(tab, swarms: 1)
  tab.click("Close")
  viewer.watch_first_swarm(tab)
  wait(1s)
  expect viewer.is_in_view(tab, height, css("canvas"))
  expect viewer.is_in_view(tab, height, css(".replay"))

  scroll_to_toolbar(tab, height)
  viewer.choose_experiment(tab, "Deadlock")
  wait(1s)
  expect viewer.is_in_view(tab, height, css("canvas"))
  expect not tab.bounding_box(css(".toast")).overlaps(tab.bounding_box(css("canvas")))

  if width > height { wait(9s) }  // On its side, a phone has no room for the toast to keep clear.
  scroll_to_toolbar(tab, height)
  tab.click("New swarm")
  expect viewer.is_in_view(tab, height, css("canvas"))

  scroll_to_toolbar(tab, height)
  tab.press("n")
  expect viewer.is_in_view(tab, height, css("canvas"))
}

test "the whole toolbar fits across the window, and on a laptop it's one row" {
  set_time_limit(5m)
  tab = open_tab("/")
  for width in [360, 820, 1366] {
    tab.resize(width, 768)
    controls = tab.bounding_boxes(css(".toolbar :is(button, label)"))
    expect controls.size == 12 and not tab.overflows_horizontally(css("html"))
    expect controls.all(box => box.x >= 0 and box.x + box.width <= F64(width))
    expect width < 1366 or controls.all(box => box.y < controls[0].y + controls[0].height / 2)
  }
}
