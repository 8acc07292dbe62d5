import test_tabs { BoundingBox, BrowserTab, becomes_true, css, open_blank_tab, open_tab, wait }
import ../picture/factions
import ../viewer { choose_experiment, open_world, run_trial, trial_texts }

with test_tabs

fn numbers(tab: BrowserTab, trial: Int, part: Str) -> List<Int> {
  trial_texts(tab, trial, part).map(text => text.to_int() else panic("{text} isn't a number"))
}

fn center(box: BoundingBox) -> (F64, F64) { (box.x + box.width / 2, box.y + box.height / 2) }

fn run_experiment(tab: BrowserTab, title: Str, swarms: Int = 100) {
  if tab.is_visible("Close") { tab.click("Close") }
  choose_experiment(tab, title)
  tab.click("Trials")
  run_trial(tab, swarms: swarms)
}

test "every swarm starves in a bare wood" {
  set_time_limit(5m)
  tab = open_tab("/")
  run_experiment(tab, "A bare wood")
  expect trial_texts(tab, 1, "dt") == ["Finished", "Chose a best hollow", "Median seconds"]
  expect trial_texts(tab, 1, "dd") == ["100", "0", "–"]
  expect trial_texts(tab, 1, ".outcome") == ["Starved 100"]

  // They stand in a pile at the scale's last mark, and some of each can be seen.
  expect trial_texts(tab, 1, ".scale text")
    == ["0", "30", "60", "90", "120", "150", "180", "Seconds"]
  (end, _) = center(tab.bounding_box(css(".scale text", text: "180")))
  pile = tab.bounding_boxes(css(".mark")).map(center)
  expect pile.size == 100 and pile.all(((x, _)) => (x - end).abs() < 1)
  for k in 1..100 { expect pile[k - 1].1 - pile[k].1 > 3 }
}

test "a patient trial finds the far prize, and a hasty one is quick to miss it" {
  set_time_limit(5m)
  tab = open_tab("/")
  for title in ["The far prize", "A hasty vote", "A hasty vote"] { run_experiment(tab, title) }
  for trial in 1..=2 {
    expect trial_texts(tab, trial, ".name") == ["Oak", "Birch", "Pine", "Willow", "Starved"]
    expect trial_texts(tab, trial, ".offer") == [
      "40 L, 60% open, worth 52",
      "22 L, 10% open, worth 42",
      "85 L, 10% open, worth 50",
      "40 L, 5% open, worth 96",
    ]
    counts = numbers(tab, trial, ".count")
    expect counts.sum() == 100 and numbers(tab, trial, "dd")[..2] == [100, counts[3]]
  }

  expect tab.texts(css(".rules"))[..2] == ["Quorum 20, head-butts on", "Quorum 3, head-butts on"]
  expect numbers(tab, 1, ".count")[3] >= 90 and numbers(tab, 2, ".count")[3] < 40
  expect numbers(tab, 2, "dd")[2] * 2 < numbers(tab, 1, "dd")[2]
  expect numbers(tab, 3, ".count") != numbers(tab, 2, ".count")
}

test "a trial's figures grow until it's stopped, and a reload forgets it" {
  set_time_limit(5m)
  tab = open_tab("/")
  run_experiment(tab, "Deadlock", swarms: 0)
  tab.click("Run 100 swarms")
  wait(25ms)
  expect trial_texts(tab, 2, "dd")[0] == "2" and tab.texts(css(".badge")) == ["Stopped", "Running"]
  expect tab.is_visible("Trial 2 has finished 2 of 100 swarms.")
  wait(30ms)
  tab.click("Stop")
  stopped = tab.texts(css(".trial"))
  wait(5s)
  expect tab.texts(css(".trial")) == stopped and tab.texts(css(".badge")) == ["Stopped", "Stopped"]
  expect trial_texts(tab, 1, "dd") == ["0", "0", "–"] and numbers(tab, 1, ".count") == [0, 0, 0]
  expect trial_texts(tab, 2, ".rules") == ["Quorum 35, head-butts off"]
  expect numbers(tab, 2, "dd")[0] == 5 and numbers(tab, 2, ".count").sum() == 5
  expect tab.count(css(".mark")) == 5
  expect trial_texts(tab, 1, "button").is_empty() and trial_texts(tab, 2, "button") == ["Watch"]

  tab.reload()
  tab.click("Trials")
  expect tab.is_visible("No trial has been run yet.") and tab.count(css(".trial")) == 0
}

test "a trial leaves the opening debate and the results alone" {
  set_time_limit(5m)
  tab = open_world()
  tab.click("8×")
  tab.click("Trials")
  tab.click("Run 100 swarms")
  tab.click("Close")
  expect becomes_true(10s, () => tab.count(css(".chosen")) == 1)
  tab.click("Results")
  expect tab.texts(css(".results td")).join(", ")
    == "1, 20, On, Pine, The willow was better, 61 against 60, 91, No"
  tab.click("Close")
  tab.click("Trials")
  expect numbers(tab, 1, "dd")[0] == 100
}

test "nothing done on the stage changes a trial, and only one runs at a time" {
  set_time_limit(5m)
  tab = open_world()
  tab.click("Trials")
  tab.click("Run 100 swarms")
  tab.click("Close")
  tab.click("75 L, 10% open")
  tab.click("Fill it in")
  tab.type("Quorum", "40")
  tab.click("Pause")
  wait(505ms)
  tab.click("Trials")
  expect numbers(tab, 1, "dd")[0] == 50 and tab.is_disabled("Run 100 swarms")
  oaks_at_half = numbers(tab, 1, ".count")[0]
  wait(500ms)
  expect trial_texts(tab, 1, ".name") == ["Oak", "Pine", "Willow", "Starved"]
  expect trial_texts(tab, 1, ".rules") == ["Quorum 20, head-butts on"]
  expect numbers(tab, 1, "dd")[0] == 100 and numbers(tab, 1, ".count")[0] > oaks_at_half
  expect tab.is_enabled("Run 100 swarms") and tab.is_disabled("Stop")
}

test "a trial takes the changes that wait for the next swarm" {
  set_time_limit(5m)
  tab = open_world()
  tab.click("8×")
  expect becomes_true(10s, () => tab.count(css(".chosen")) == 1)
  tab.click("28 L, 5% open")
  tab.type("Size", "40")
  tab.type("Exposure", "0")
  tab.press("escape")
  tab.click("Trials")
  run_trial(tab, swarms: 1)
  expect trial_texts(tab, 1, ".offer")[2] == "40 L, 0% open, worth 100"
  expect tab.texts(css(".willow .worth")) == ["Worth 61"]
}

test "two trials are wholly in view together on a laptop, with each row in its color" {
  set_time_limit(5m)
  tab = open_tab("/")
  tab.resize(1366, 768)
  for title in ["The far prize", "A hasty vote"] { run_experiment(tab, title) }
  panel = tab.bounding_box(css("dialog"))
  [first, second] = tab.bounding_boxes(css(".trial")) else panic("there aren't two trials")
  expect first.y == second.y and first.x + first.width < second.x
  expect panel.y >= 0 and first.y > panel.y
  expect second.y + second.height < panel.y + panel.height <= 768

  for k, site in [Site.oak, :birch, :pine, :willow] {
    row = ".trial:last-child .outcome:nth-child({k + 1})"
    (red, green, blue) = factions.channels(site)
    expect tab.attribute(css(row), "style")?.contains("rgb({red} {green} {blue})") == true
    expect tab.count(css("{row} .mark")) == numbers(tab, 2, ".count")[k]
  }
}

test "four full trials can be read without scrolling sideways, at any width" {
  set_time_limit(5m)
  tab = open_tab("/")
  for _ in 0..4 { run_experiment(tab, "Goldilocks") }
  expect tab.count(css(".mark")) == 400 and tab.count(css(".name")) == 24
  for width in [360, 500, 700, 820, 1024, 1366] {
    tab.resize(width, 768)
    expect viewer.fits_across(tab, width, css(".trial :not(option), .trial-controls *"))
    for number in 1..=4 {
      expect not tab.overflows_horizontally(css(".trial:nth-child({number})"))
    }
  }
}

test "each swarm in a crowd can be picked by pointer, touch or keyboard" {
  set_time_limit(5m)
  tab = open_blank_tab()
  tab.add_touch_screen()
  tab.resize(1366, 768)
  tab.visit("/")
  run_experiment(tab, "A bare wood")
  expect tab.is_disabled("Watch") and tab.count(css(".picked")) == 0
  (row, pile) = (css(".outcome svg"), tab.bounding_boxes(css(".mark")).map(center))
  frame = tab.bounding_box(row)
  for k, (x, y) in pile {
    tab.point_at(row, x - frame.x - 1, y - frame.y)
    tab.pointer_down()
    tab.pointer_up()
    expect tab.texts(css("option:checked")) == ["Swarm {k + 1}: starved, 180 s"]
  }

  tab.finger_down(row, frame.width - 12, pile[16].1 - frame.y)
  tab.finger_up()
  expect tab.texts(css("option:checked")) == ["Swarm 17: starved, 180 s"]

  tab.press_in("Swarm of trial 1", "down")
  expect tab.texts(css("option:checked")) == ["Swarm 18: starved, 180 s"]
  expect (center(tab.bounding_box(css(".picked"))).1 - pile[17].1).abs() < 1
  tab.press("tab")
  tab.press("enter")
  expect tab.texts(css(".replay")) == ["Replay of trial 1, swarm 18"]
  expect tab.count(css("dialog")) == 0
}

test "each mark is in its swarm's row, at its swarm's seconds" {
  set_time_limit(5m)
  tab = open_tab("/")
  run_experiment(tab, "Deadlock", swarms: 12)
  (start, _) = center(tab.bounding_box(css(".scale text", text: "0")))
  (end, _) = center(tab.bounding_box(css(".scale text", text: "180")))
  swarms = viewer.listed_swarms(tab, 1)
  expect swarms.map(swarm => swarm.number) == List.filled_by(12, k => k + 1)
  for k, ending in ["pine", "cherry", "starved"] {
    boxes = tab.bounding_boxes(css(".outcome:nth-child({k + 1}) .mark"))
    placed = boxes.map(box => ((center(box).0 - start) / (end - start) * 180).round())
    expect not placed.is_empty()
    expect placed == swarms.filter(swarm => swarm.ending == ending).map(swarm => F64(swarm.seconds))
  }

  times = swarms.filter(swarm => swarm.ending != "starved").map(swarm => swarm.seconds).sorted()
  median = (times[times.size / 2] + times.reversed()[times.size / 2]) / 2
  expect numbers(tab, 1, "dd") == [12, times.size, median]
}
