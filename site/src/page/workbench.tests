// Undo, as the viewer sees it.
import test_tabs {
  BoundingBox, BrowserTab, TestColor, becomes_true, css, open_blank_tab, open_tab, wait,
}
import ../life/stage
import ../rules/hollow { Hollow, Site }
import ../viewer { choose_experiment, open_world, point_at, run_trial, trial_texts }

with test_tabs

fn undo_tip(tab: BrowserTab) -> Text? { tab.attribute("Undo", "data-tip") }

fn shapes(tab: BrowserTab) -> List<Text> { tab.texts(css(".site > button")) }

fn pause_on(tab: BrowserTab, title: Str) {
  choose_experiment(tab, title)
  tab.click("Pause")
  tab.click("Dismiss")
}

fn fill_in(tab: BrowserTab, tree: Str) {
  tab.click(css(".{tree} .reshape"))
  tab.click("Fill it in")
}

// Where a slider's thumb is at this share of its range. The thumb is 16 pixels wide.
fn along(tab: BrowserTab, slider: Str, share: F64) -> (F64, F64) {
  box = tab.bounding_box(slider)
  (8 + (box.width - 16) * share, box.height / 2)
}

// Takes the quorum's thumb through these values, and keeps hold of it.
fn drag_quorum(tab: BrowserTab, quorums: [Int]) {
  for k, quorum in quorums {
    (x, y) = along(tab, "Quorum", F64(quorum - 2) / 38)
    tab.point_at("Quorum", x, y)
    if k == 0 { tab.pointer_down() }
    expect tab.value("Quorum") == "{quorum}" and tab.is_disabled("Undo")
  }
}

test "Undo brings back a hollow that was filled in during the arrival, and nobody stepped in" {
  set_time_limit(20m)
  tab = open_world()
  expect tab.is_disabled("Undo")
  pause_on(tab, "Goldilocks")
  fill_in(tab, "cherry")
  tab.hover("Undo")
  wait(1s)
  expect tab.texts(css(".floating-panel")) == ["Undo filling in the cherry U"]
  tab.click("Undo")
  for _ in 0..2 {
    expect tab.texts(css(".cherry :is(.worth, .reshape)")) == ["Worth 92", "40 L, 10% open"]
    expect tab.is_disabled("Undo")
    tab.press("u")
  }

  tab.press("p")  // The keys still work, though the button that had the focus is disabled.
  tab.click("8×")
  expect becomes_true(25s, () => tab.count(css(".chosen")) == 1)
  tab.click("Results")
  expect tab.texts(css(".results td:last-child")) == ["No"]
}

test "one U takes back a whole press on a trunk, but not while it's held" {
  set_time_limit(20m)
  tab = open_world()
  pause_on(tab, "The far prize")
  point_at(tab, 146, 60)
  tab.pointer_down()
  for (x, y) in [(144.0, 55.0), (140.0, 63.0), (141.0, 50.0)] { point_at(tab, x, y) }
  tab.pointer_up()
  expect shapes(tab)[4] == "70 L, 35% open" and undo_tip(tab) == "Undo reshaping the willow"
  tab.press("u")
  expect shapes(tab)[4] == "40 L, 5% open"

  point_at(tab, 125, 60)
  tab.pointer_down()
  wait(1s)
  point_at(tab, 120, 55)
  tab.press("u")
  expect shapes(tab)[3] == "44 L, 45% open" and tab.is_disabled("Undo")
  tab.pointer_up()
  expect undo_tip(tab) == "Undo carving the cherry"
  tab.press("u")
  expect shapes(tab)
    == ["40 L, 60% open", "22 L, 10% open", "85 L, 10% open", "Carve", "40 L, 5% open"]
}

test "Undo takes back a whole drag of the quorum or one key's step, and no honey" {
  set_time_limit(20m)
  tab = open_world()
  choose_experiment(tab, "The far prize")
  wait(17s)
  tab.click("Pause")
  expect tab.texts(css(".honey")) == ["1,700 g of honey left"]
  tab.click("Head-butts")
  expect undo_tip(tab) == "Undo turning head-butts off"
  drag_quorum(tab, [20, 25, 35])
  tab.press("u")
  tab.pointer_up()
  expect undo_tip(tab) == "Undo changing the quorum from 20 to 35"
  tab.click("Undo")
  expect tab.texts(css(".quorum")) == ["Quorum 20"] and tab.value("Quorum") == "20"
  expect tab.texts(css(".inside")).map(text => text.cut(' ').1 == "of 20 inside") == [true; 4]
  expect not tab.is_checked("Head-butts") and tab.is_disabled("Undo")
  expect tab.texts(css(".honey")) == ["1,700 g of honey left"]

  for _ in 0..3 { tab.press_in("Quorum", "right") }
  expect tab.value("Quorum") == "23"
  tab.press("u")
  expect tab.value("Quorum") == "22" and tab.is_disabled("Undo")
}

test "actions that end as they began leave the change before them to be undone" {
  set_time_limit(5m)
  tab = open_tab("/")
  tab.resize(800, 500)
  pause_on(tab, "Goldilocks")
  fill_in(tab, "birch")
  point_at(tab, 105, 53)
  tab.pointer_down()
  tab.pointer_up()
  tab.click("8×")
  drag_quorum(tab, [20, 30, 20])
  tab.pointer_up()
  tab.click("Undo")
  expect shapes(tab)[1] == "12 L, 10% open"
}

test "a change that's undone after the close leaves the wood untouched" {
  set_time_limit(20m)
  tab = open_world()
  tab.click("8×")
  expect becomes_true(10s, () => tab.count(css(".pine.chosen")) == 1)
  fill_in(tab, "oak")
  expect tab.texts(css(".oak .waiting")) == ["To be filled in for the next swarm."]
  tab.click("Undo")
  expect tab.count(css(".waiting")) == 0 and shapes(tab)[0] == "75 L, 10% open"

  expect becomes_true(6s, () => tab.count(css(".chosen")) == 0)
  expect shapes(tab) == new_wood
  tab.click("Results")
  expect tab.texts(css(".results td"))[5..] == ["91", "No"]
}

test "a trial keeps what it began with, and each new swarm has nothing to undo" {
  set_time_limit(20m)
  tab = open_world(width: 1024, height: 600)
  pause_on(tab, "The far prize")
  fill_in(tab, "willow")
  tab.click("Trials")
  tab.click("Run 100 swarms")
  tab.click("Close")
  tab.click("Undo")
  wait(1100ms)
  tab.click("Trials")
  expect trial_texts(tab, 1, "dd")[0] == "100"
  expect trial_texts(tab, 1, ".name") == ["Oak", "Birch", "Pine", "Starved"]
  run_trial(tab, swarms: 1)
  expect trial_texts(tab, 2, ".outcome")[3].starts_with("Willow 40 L, 5% open, worth 96")
  tab.click("Close")

  fill_in(tab, "oak")
  tab.click("New swarm")
  tab.press("u")
  expect tab.is_disabled("Undo") and shapes(tab)[0] == "Carve"

  tab.click("Play")
  tab.click("8×")
  for way in ["dawn", "experiment", "watch"] {
    tab.click("Head-butts")
    expect tab.is_enabled("Undo")
    if way == "dawn" {
      expect becomes_true(25s, () => tab.count(css(".chosen")) == 1)
      expect tab.is_enabled("Undo") and becomes_true(6s, () => tab.count(css(".chosen")) == 0)
    } else if way == "experiment" {
      choose_experiment(tab, "Deadlock")
    } else {
      viewer.watch_first_swarm(tab)
    }

    expect tab.is_disabled("Undo")
  }
}

test "Carve, and each key's step of a hollow's slider, is a change that U takes back" {
  tab = open_tab("/")
  tab.click("Carve the birch")
  tab.press("u")
  expect shapes(tab)[1] == "Carve"
  tab.click("75 L, 10% open")
  for _ in 0..2 { tab.press_in("Size", "right") }
  tab.press("u")
  expect shapes(tab)[0] == "76 L, 10% open" and tab.value("Size") == "76"
}

test "a drag of a hollow's slider is one change, even if its panel closes before it's let go" {
  set_time_limit(5m)
  (slider, is_closed) = each(("Size", true), ("Exposure", false))
  tab = open_tab("/")
  tab.resize(1366, 768)
  tab.click("75 L, 10% open")
  for share in [0.5, 0.3, 1.0] {
    (x, y) = along(tab, slider, share)
    tab.point_at(slider, x, y)
    if share == 0.5 { tab.pointer_down() }
  }

  if is_closed { tab.press("escape") }
  point_at(tab, 80, 20)
  expect shapes(tab)[0] != "75 L, 10% open" and tab.is_disabled("Undo")
  tab.pointer_up()
  tab.click("Undo")
  expect shapes(tab)[0] == "75 L, 10% open"
}

test "two fingers make a change each, and a touch that's interrupted has let go" {
  set_time_limit(5m)
  tab = open_tab("/")
  tab.resize(800, 500)
  for share in [18.0 / 38, 0.7, 1.0] {
    (x, y) = along(tab, "Quorum", share)
    if share < 0.5 { tab.finger_down("Quorum", x, y) } else { tab.finger_move("Quorum", x, y) }
  }

  viewer.touch(tab, 2, 105, 60)
  viewer.slide(tab, 2, 110, 55)
  tab.finger_up()
  expect tab.value("Quorum") == "40" and shapes(tab)[2] == "55 L, 20% open"
  expect tab.is_disabled("Undo")
  tab.cancel_touch()
  tab.click("Undo")
  expect tab.value("Quorum") == "40" and shapes(tab)[2] == "40 L, 50% open"
}

test "a finger's drag of a slider is one change, and so is a tap on it" {
  set_time_limit(5m)
  tab = open_blank_tab()
  tab.add_touch_screen()
  tab.resize(820, 1180)
  tab.visit("/")
  for share in [18.0 / 38, 0.7, 1.0] {
    (x, y) = along(tab, "Quorum", share)
    if share < 0.5 { tab.finger_down("Quorum", x, y) } else { tab.finger_move("Quorum", x, y) }
  }

  expect tab.is_disabled("Undo")
  tab.finger_up()
  expect undo_tip(tab) == "Undo changing the quorum from 20 to 40"

  tab.tap("Quorum")
  expect undo_tip(tab) == "Undo changing the quorum from 40 to 21"
}

// ## Slips within one pause

fn pause_at_1420_grams() -> BrowserTab {
  tab = open_world()
  wait(9500ms)
  tab.press("p")
  expect tab.texts(css(".honey")) == ["1,420 g of honey left"]
  tab
}

fn set_size(tab: BrowserTab, tree: Str, sizes: [Int]) {
  tab.click(css(".{tree} .reshape"))
  for liters in sizes { tab.type("Size", "{liters}") }
  tab.press("escape")
}

// Presses at the first of these places, moves through the rest, and keeps hold.
fn drag_trunk(tab: BrowserTab, places: [(F64, F64)]) {
  for k, (x, y) in places {
    point_at(tab, x, y)
    if k == 0 { tab.pointer_down() }
  }
}

fn await_close(tab: BrowserTab) {
  expect becomes_true(25s, () => tab.count(css(".chosen")) == 1)
}

test "a hollow that has its old shape when play goes on leaves the pine to win at 91 seconds" {
  set_time_limit(20m)
  tab = pause_at_1420_grams()
  match each("undo", "drag back", "by hand", "undo a drag") {
    "undo" => {
      set_size(tab, "oak", [63])
      tab.press("u")
    }
    "drag back" => {
      drag_trunk(tab, [(63, 55), (63, 59)])
      expect shapes(tab)[0] == "63 L, 10% open"
      point_at(tab, 63, 55)
      tab.pointer_up()
    }
    "by hand" => set_size(tab, "oak", [63, 75])
    else => {
      drag_trunk(tab, [(105, 55), (95, 66)])
      tab.pointer_up()
      expect shapes(tab)[2] == "10 L, 100% open"
      tab.press("u")
    }
  }

  tab.click("8×")
  tab.press("p")
  await_close(tab)
  expect tab.texts(css(".chosen h2")) == ["Pine"]
  tab.click("Results")
  expect tab.texts(css(".results td"))[5..] == ["91", "Yes"]
}

// The colors where the oak's scouts are in the debate that's paused at 1,420 g.
fn colors_at_oak_scouts(tab: BrowserTab) -> List<TestColor> {
  viewer.look(tab)
  debate = viewer.twin_after(9500ms).debate
  List
    .filled_by(100, id => id)
    .filter(id => debate.election.scouts[id].task == :inspecting(:oak))
    .map(id => viewer.color_of(tab, debate.bodies[id].at))
}

test "the scouts in a shrunken hollow still count, and Undo shows them where they were" {
  set_time_limit(20m)
  tab = pause_at_1420_grams()
  before = colors_at_oak_scouts(tab)
  set_size(tab, "oak", [10])
  expect tab.texts(css(".oak .inside")) == ["7 of 20 inside"]
  expect colors_at_oak_scouts(tab) != before
  tab.press("u")
  expect colors_at_oak_scouts(tab) == before
}

// ## The dawn

const opening_wood: List<Text> = [
  "75 L, 10% open", "Carve", "40 L, 50% open", "Carve", "28 L, 5% open",
]

// What the first dawn brings to a wood that's untouched, by a test's random numbers.
const new_wood: List<Text> = ["42 L, 11% open", "34 L, 9% open", "Carve", "Carve", "65 L, 36% open"]

// It's for a world that's playing at 8×.
fn await_dawn(tab: BrowserTab) {
  await_close(tab)
  expect becomes_true(6s, () => tab.count(css(".chosen")) == 0)
}

test "a change that an Undo leaves waiting comes at dawn, and later dawns keep that wood" {
  set_time_limit(20m)
  (tree, promise) = each(("oak", "carved"), ("oak", "reshaped"), ("birch", "filled in"))
  tab = open_world()
  match promise {
    "carved" => fill_in(tab, tree)
    "reshaped" => set_size(tab, tree, [63])
    else => tab.click("Carve the {tree}")
  }

  tab.click("8×")
  await_close(tab)
  tab.press("u")
  expect tab.texts(css(".{tree} .waiting")) == ["To be {promise} for the next swarm."]
  for _ in 0..2 {
    await_dawn(tab)
    expect shapes(tab) == opening_wood and tab.count(css(".waiting")) == 0
  }
}

// ## The sliders' panel

// The part of the window that this tree's hollow and its door would take up at their largest.
fn hollow_box(tab: BrowserTab, site: Site) -> BoundingBox {
  cavity = stage.cavity(site, Hollow { liters: 100, exposure: 100 })
  (center, radii) = (cavity.center.to_f64(), cavity.radii.to_f64())
  (left, top) = viewer.on_canvas(tab, F64(cavity.door.x), center.y - radii.y)
  (right, bottom) = viewer.on_canvas(tab, center.x + radii.x, center.y + radii.y)
  canvas = tab.bounding_box(css("canvas"))
  BoundingBox { x: canvas.x + left, y: canvas.y + top, width: right - left, height: bottom - top }
}

fn expect_sliders_in_the_clear(tab: BrowserTab, site: Site, width: Int, height: Int) {
  panel = tab.bounding_box(css(".floating-panel:has(.sliders)"))
  expect 0 <= panel.x and panel.x + panel.width <= F64(width)
  expect 0 <= panel.y and panel.y + panel.height <= F64(height)
  expect not panel.overlaps(tab.bounding_box(css(".toolbar")))
  expect not panel.overlaps(hollow_box(tab, site))
}

test "each tree's sliders are in the window, and clear of the toolbar and of its hollow" {
  set_time_limit(5m)
  (width, height) = each((1366, 768), (1280, 720), (1024, 768), (820, 1180), (390, 844))
  tab = open_tab("/")
  tab.resize(width, height)
  for tree in ["birch", "cherry"] { tab.click("Carve the {tree}") }
  for site in Site.all {
    tab.click(css(".{site.name} .reshape"))
    expect_sliders_in_the_clear(tab, site, width, height)
    tab.press("escape")
  }
}

test "one click on Undo works while the sliders are open" {
  set_time_limit(5m)
  tab = open_tab("/")
  tab.resize(1366, 768)
  tab.click("Pause")
  tab.click("40 L, 50% open")
  tab.type("Size", "49")
  expect shapes(tab)[2] == "49 L, 50% open"
  (undo, window) = (tab.bounding_box("Undo"), tab.bounding_box(css("main")))
  tab.point_at(css("main"), undo.x + undo.width / 2 - window.x, undo.y + undo.height / 2 - window.y)
  tab.pointer_down()
  tab.pointer_up()
  expect shapes(tab)[2] == "40 L, 50% open"
}

// A waiting change moves the button down, and a small screen's page may be scrolled either way.
test "the sliders keep clear in a window of any shape, before the close and after it" {
  set_time_limit(20m)
  is_closed = each(false, true)
  tab = open_tab("/")
  if is_closed { tab.type("Quorum", "2") }
  for tree in ["birch", "cherry"] { tab.click("Carve the {tree}") }
  if is_closed {
    for tree in ["oak", "willow"] { set_size(tab, tree, [100]) }
  }

  expect tab.count(css(".waiting")) == if is_closed { 4 } else { 0 }
  for width in [320, 600, 761, 1024, 1920] {
    for height in [360, 441, 640, 1100] {
      tab.resize(width, height)
      scrolls: List<F64> = if width <= 760 or height <= 440 { [-2000, 2000] } else { [0] }
      for site in Site.all.filter(tree => not is_closed or tree != :pine) {
        for scroll in scrolls {
          tab.scroll_by(css("html"), 0, scroll)
          tab.click(css(".{site.name} .reshape"))
          expect_sliders_in_the_clear(tab, site, width, height)
          tab.press("escape")
        }
      }
    }
  }
}

fn are_sliders_open(tab: BrowserTab) -> Bool { tab.count(css(".sliders")) > 0 }

test "the pine's sliders close as it wins, and P still pauses" {
  set_time_limit(20m)
  tab = open_world()
  tab.click("8×")
  tab.click("40 L, 50% open")
  expect are_sliders_open(tab)
  await_close(tab)
  expect not are_sliders_open(tab)
  tab.press("p")
  expect tab.is_visible("Play")
}

test "the oak's sliders stay open when the pine wins, and work for the next swarm" {
  set_time_limit(20m)
  tab = open_world()
  tab.click("8×")
  tab.click("75 L, 10% open")
  await_close(tab)
  tab.type("Size", "63")
  expect tab.texts(css(".oak .waiting")) == ["To be reshaped for the next swarm."]
}

// A quorum of 7 lets the pine win within seconds.
test "however an election closes, sliders that are still open work, and so do the keys" {
  set_time_limit(20m)
  (tree, way) = (each("pine", "willow"), each("mouse", "finger", "undo"))
  tab = open_world(width: 1024, height: 600)
  tab.type("Quorum", "7")
  if way == "undo" {
    tab.type("Quorum", "40")
    expect becomes_true(20s, () => tab.texts(css(".pine .inside")) == ["7 of 40 inside"])
  }

  tab.click(css(".{tree} .reshape"))
  (x, y) = along(tab, "Exposure", 0.3)
  match way {
    "mouse" => {
      tab.point_at("Exposure", x, y)
      tab.pointer_down()
    }
    "finger" => tab.finger_down("Exposure", x, y)
    else => tab.press("u")
  }

  await_close(tab)
  expect tab.texts(css(".chosen h2")) == ["Pine"] and are_sliders_open(tab) == (tree != "pine")
  tab.press("p")
  expect tab.is_visible("Play")
  if way == "mouse" { tab.pointer_up() } else if way == "finger" { tab.finger_up() }
  if are_sliders_open(tab) {
    tab.type("Size", "63")
    expect tab.texts(css(".{tree} .reshape"))[0].starts_with("63 L")
    tab.press("escape")
  }

  // Nothing is left held, and the sliders come back only when they're asked for.
  tab.press("n")
  expect tab.count(css(".chosen")) == 0 and not are_sliders_open(tab)
  before = shapes(tab)
  set_size(tab, tree, [90])
  expect shapes(tab) != before
  tab.press("u")
  expect shapes(tab) == before
}

// ## Holding on through the dawn

// The opening debate is left alone until the pine has won.
fn open_at_close() -> BrowserTab {
  tab = open_world()
  tab.click("8×")
  await_close(tab)
  tab
}

test "a trunk that's back where it began lets the dawn bring new hollows, which ends the press" {
  set_time_limit(20m)
  tab = open_at_close()
  drag_trunk(tab, [(63, 55), (63, 59)])
  expect shapes(tab)[0] == "63 L, 10% open"
  point_at(tab, 63, 55)
  await_dawn(tab)
  expect shapes(tab) == new_wood
  point_at(tab, 60, 50)
  wait(500ms)
  tab.pointer_up()
  expect shapes(tab) == new_wood and tab.is_disabled("Undo")
  await_dawn(tab)
  expect shapes(tab) != new_wood
}

test "a slider that's back where it began lets the dawn bring new hollows" {
  set_time_limit(20m)
  tab = open_at_close()
  tab.click("75 L, 10% open")
  for k, liters in [75, 63, 75] {
    (x, y) = along(tab, "Size", F64(liters - 10) / 90)
    tab.point_at("Size", x, y)
    if k == 0 { tab.pointer_down() }
    expect shapes(tab)[0] == "{liters} L, 10% open"
  }

  await_dawn(tab)
  tab.pointer_up()
  expect shapes(tab) == new_wood and tab.is_disabled("Undo")
}

test "a trunk that's held out of shape through the dawn keeps the wood, and goes on carving" {
  set_time_limit(20m)
  tab = open_at_close()
  drag_trunk(tab, [(63, 55), (63, 59)])
  await_dawn(tab)
  expect shapes(tab) == ["63 L, 10% open"] + opening_wood[1..]
  point_at(tab, 63, 60)
  expect shapes(tab)[0] == "60 L, 10% open"
}
