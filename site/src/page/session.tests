// Replays, as the viewer sees them.
import test_tabs { BrowserTab, becomes_true, css, wait }
import ../life/stage
import ../viewer { Listed, choose_experiment, listed_swarms, open_world, run_trial, trial_texts }

with test_tabs

// Opens the page on the Trials panel, with one trial of an experiment.
fn open_with_trial(title: Str, swarms: Int) -> BrowserTab {
  tab = open_world(width: 1024, height: 600)
  choose_experiment(tab, title)
  tab.click("Trials")
  run_trial(tab, swarms: swarms)
  tab
}

fn first_swarm(tab: BrowserTab, ending: Str) -> Listed {
  listed_swarms(tab, 1).first_where(swarm => swarm.ending == ending)
    else panic("there's no {ending}")
}

fn watch_swarm(tab: BrowserTab, swarm: Listed) {
  tab.type("Swarm of trial 1", swarm.text)
  tab.click(css(".trial:first-child button"))
}

// Hurries to the close, and gives the ending and its second, which it reads from the honey.
fn finish(tab: BrowserTab) -> (Text, Int) {
  tab.click("8×")
  expect becomes_true(
    25s,
    () => tab.count(css(".chosen")) == 1 or tab.is_visible("0 g of honey left"),
  )
  grams = tab.texts(css(".honey"))[0].cut(' ').0.replace(",", "").to_int() else panic("no honey")
  (tab.texts(css(".chosen h2")).first()?.lower_ascii() else "starved", (1800 - grams) / 10)
}

// What each row of Results says about stepping in, newest first.
fn stepped_in(tab: BrowserTab) -> List<Text> {
  tab.click("Results")
  rows = tab.texts(css(".results td:nth-child(7)"))
  tab.click("Close")
  rows
}

test "the hundredth swarm of a bare wood starves again at 180 seconds" {
  set_time_limit(5m)
  tab = open_with_trial("A bare wood", 100)
  watch_swarm(tab, listed_swarms(tab, 1)[99])
  expect finish(tab) == ("starved", 180)
  expect tab.texts(css(".replay")) == ["Replay of trial 1, swarm 100"]
}

test "a replay that's only looked at ends as recorded, and the next swarm is an ordinary one" {
  set_time_limit(20m)
  tab = open_with_trial("Deadlock", 12)
  swarm = first_swarm(tab, "cherry")
  tab.click("Close")
  choose_experiment(tab, "Goldilocks")
  wait(10s)
  tab.click("Trials")
  watch_swarm(tab, swarm)
  expect tab.count(css("dialog")) == 0 and tab.has_text(css(".narration"), "comes to rest")
  expect tab.texts(css(".reshape")) == ["40 L, 5% open", "40 L, 5% open"]
  expect tab.value("Quorum") == "35" and not tab.is_checked("Head-butts")

  wait(9s)
  tab.click("Pause")
  tab.click("8×")
  tab.press("f")
  viewer.point_at(tab, 105, 53)
  tab.pointer_down()
  tab.pointer_up()
  tab.click("Trials")
  expect trial_texts(tab, 1, "option:checked") == [swarm.text]
  tab.click("Run 100 swarms")
  tab.click("Close")
  wait(250ms)
  expect tab.count(css(".diary")) == 1
  tab.click("Play")
  expect finish(tab) == ("cherry", swarm.seconds)

  tab.type("Quorum", "30")
  expect tab.texts(css(".replay")) == ["Replay of trial 1, swarm {swarm.number}"]
  expect tab.count(css(".left-alone")) == 0 and stepped_in(tab).is_empty()

  expect becomes_true(6s, () => tab.count(css(".replay")) == 0)
  expect tab.texts(css(".inside")) == ["0 of 30 inside", "0 of 30 inside"]
  _ = finish(tab)
  expect stepped_in(tab) == ["No"]
}

test "meddling makes a what-if, which has a result and leaves the trial as it was" {
  set_time_limit(20m)
  tab = open_with_trial("Deadlock", 12)
  (swarm, counts) = (first_swarm(tab, "starved"), trial_texts(tab, 1, ".count"))
  watch_swarm(tab, swarm)
  tab.click("8×")
  wait(8500ms)
  tab.click("Head-butts")
  expect tab.texts(css(".replay")) == ["What if? Trial 1, swarm {swarm.number}"]
  expect tab.count(css(".left-alone")) == 0
  _ = finish(tab)
  expect tab.texts(css(".left-alone")) == ["Left alone, it starved."] and stepped_in(tab) == ["Yes"]

  tab.click("Trials")
  watch_swarm(tab, swarm)
  tab.click("Head-butts")
  expect tab.texts(css(".replay")) == ["What if? Trial 1, swarm {swarm.number}"]
  _ = finish(tab)
  expect stepped_in(tab) == ["No", "Yes"]

  tab.click("Trials")
  expect trial_texts(tab, 1, ".count") == counts
  watch_swarm(tab, swarm)
  expect finish(tab) == ("starved", 180) and not tab.is_checked("Head-butts")
  expect tab.count(css(".left-alone")) == 0 and stepped_in(tab).size == 2
}

test "a replay outlives its trial" {
  set_time_limit(5m)
  tab = open_with_trial("A hasty vote", 3)
  swarm = listed_swarms(tab, 1)[2]
  watch_swarm(tab, swarm)
  tab.click("Trials")
  for _ in 0..4 { run_trial(tab, swarms: 1) }
  expect tab.texts(css(".trial h3")) == ["Trial 2", "Trial 3", "Trial 4", "Trial 5"]
  tab.click("Close")
  expect finish(tab) == (swarm.ending, swarm.seconds)
  expect tab.texts(css(".replay")) == ["Replay of trial 1, swarm 3"]
  tab.click("New swarm")
  expect tab.count(css(".replay")) == 0
}

test "a change that's put back is still a what-if, whose labels keep clear of the scouts" {
  set_time_limit(5m)
  tab = open_with_trial("A hasty vote", 1)
  swarm = listed_swarms(tab, 1)[0]
  watch_swarm(tab, swarm)
  for _ in 0..2 { tab.click("Head-butts") }
  expect finish(tab) == (swarm.ending, swarm.seconds)
  expect tab.texts(css(".left-alone"))
    == ["Left alone, it chose the {swarm.ending} at {swarm.seconds} seconds."]

  wait(3s)  // The narration is longest once the swarm has settled.
  for (width, height) in [(800, 500), (820, 1100), (1366, 768)] {
    tab.resize(width, height)
    labels = tab.bounding_boxes(css(".stage > :is(h1, p)"))
    scouts_from = viewer.on_canvas(tab, 0, F64(stage.clear_top_left.y) - 1.7).1
    expect labels.size == 4 and labels.all(box => box.y + box.height < scouts_from)
    expect labels.all(box => labels.count(other => box.overlaps(other)) == 1)
  }
}

// A scout who sees two doors picks by the order that they were carved in, so that has to survive
// the trip to the worker and into Wasm.
test "replays end as recorded in a wood that was carved out of order" {
  set_time_limit(20m)
  tab = open_world(width: 1024, height: 600)
  for tree in ["cherry", "birch"] { tab.click("Carve the {tree}") }
  tab.click("Trials")
  run_trial(tab, swarms: 4)
  for swarm in listed_swarms(tab, 1) {
    watch_swarm(tab, swarm)
    expect finish(tab) == (swarm.ending, swarm.seconds)
    tab.click("Trials")
  }
}

test "a shrink that's undone within one pause is a what-if that ends as recorded" {
  set_time_limit(20m)
  tab = open_with_trial("The far prize", 1)
  swarm = listed_swarms(tab, 1)[0]
  watch_swarm(tab, swarm)
  expect becomes_true(60s, () => tab.texts(css(".oak .inside")) == ["3 of 20 inside"])
  tab.press("p")
  tab.click(css(".oak .reshape"))
  tab.type("Size", "10")
  for key in ["u", "escape", "p"] { tab.press(key) }
  expect tab.texts(css(".replay")) == ["What if? Trial 1, swarm 1"]
  expect finish(tab) == (swarm.ending, swarm.seconds)
}
