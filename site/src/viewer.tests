// Helpers for tests that open the page. Places are in the stage's units.
import shading { Rgb, Vec2 }
import test_tabs { BrowserTab, TestColor, css, open_blank_tab, wait }
import ./life/opening
import ./life/world { World }

// The GPU is drawn in software, so it only draws when a test asks to look.
pub fn open_world(width: Int = 800, height: Int = 500) -> BrowserTab {
  tab = open_blank_tab()
  tab.add_gpu()
  tab.resize(width, height)
  tab.set_frame_rate(4)
  tab.visit("/")
  tab.set_gpu_drawing(false)
  wait(500ms)
  tab
}

// A twin of the page's world, some time after open_world, which says what the page should show.
pub fn twin_after(time: Duration) -> World {
  var twin = opening.first_world()
  for _ in 0..(time + 500ms).ms() * 60 / 1000 { twin.step() }
  twin
}

// The twin when its election closes, if the viewer has left it alone.
pub fn twin_at_close() -> World {
  var twin = opening.first_world()
  while twin.debate.election.outcome == :open { twin.step() }
  twin
}

pub fn look(tab: BrowserTab) {
  tab.set_gpu_drawing(true)
  wait(250ms)
  tab.set_gpu_drawing(false)
}

// For looking at the world by hand, from `stet eval`.
pub fn photograph(tab: BrowserTab, name: Str) {
  tab.set_gpu_drawing(true)
  wait(500ms)
  tab.screenshot(name)
  tab.set_gpu_drawing(false)
}

pub fn on_canvas(tab: BrowserTab, x: F64, y: F64) -> (F64, F64) {
  box = tab.bounding_box(css("canvas"))
  scale = min(box.width / 160, box.height / 90)
  (box.width / 2 + (x - 80) * scale, box.height / 2 + (y - 45) * scale)
}

pub fn point_at(tab: BrowserTab, x: F64, y: F64) {
  (left, top) = on_canvas(tab, x, y)
  tab.point_at(css("canvas"), left, top)
}

pub fn touch(tab: BrowserTab, finger: Int, x: F64, y: F64) {
  (left, top) = on_canvas(tab, x, y)
  tab.finger_down(css("canvas"), left, top, finger: finger)
}

pub fn slide(tab: BrowserTab, finger: Int, x: F64, y: F64) {
  (left, top) = on_canvas(tab, x, y)
  tab.finger_move(css("canvas"), left, top, finger: finger)
}

pub fn color_at(tab: BrowserTab, x: F64, y: F64) -> TestColor {
  (left, top) = on_canvas(tab, x, y)
  tab.color_at(css("canvas"), left, top)
}

pub fn color_of(tab: BrowserTab, at: Vec2) -> TestColor { color_at(tab, F64(at.x), F64(at.y)) }

// The colors at each whole unit of a square.
pub fn colors_around(tab: BrowserTab, x: F64, y: F64, reach: Int) -> List<TestColor> {
  (left, top) = on_canvas(tab, x, y)
  unit = on_canvas(tab, x + 1, y).0 - left
  var colors = List<TestColor>()
  for down in -reach..=reach {
    for across in -reach..=reach {
      colors.push(tab.color_at(css("canvas"), left + F64(across) * unit, top + F64(down) * unit))
    }
  }

  colors
}

// Whether a pixel has about this hue, in whatever light.
pub fn resembles(color: TestColor, wanted: Rgb) -> Bool {
  (seen, shown) = (shading.vec3(F32(color.r), F32(color.g), F32(color.b)), wanted.to_srgb())
  seen.normalize_or_zero().dot(shading.vec3(shown.r, shown.g, shown.b).normalize_or_zero()) > 0.98
}

pub fn is_brown(color: TestColor) -> Bool { color.r > color.g > color.b }

pub fn is_blue(color: TestColor) -> Bool { color.b > color.g and Int(color.b) > Int(color.r) + 40 }

pub fn is_green(color: TestColor) -> Bool { color.g > color.r and color.g > color.b }

pub fn brightness(color: TestColor) -> Int { (Int(color.r) + color.g + color.b) / 3 }

// Whether all of these are within the window's width, with nothing cut off or to scroll sideways
// to.
pub fn fits_across(tab: BrowserTab, width: Int, target: Str) -> Bool {
  boxes = tab.bounding_boxes(target)
  not boxes.is_empty()
    and boxes.all(box => box.x >= 0 and box.x + box.width <= F64(width))
    and not tab.overflows_horizontally(css("dialog"))
}

// Whether all of these are within the window's height, as it's scrolled now.
pub fn is_in_view(tab: BrowserTab, height: Int, target: Str) -> Bool {
  boxes = tab.bounding_boxes(target)
  not boxes.is_empty() and boxes.all(box => box.y >= 0 and box.y + box.height <= F64(height))
}

pub fn choose_experiment(tab: BrowserTab, title: Str) {
  tab.click("Experiments")
  tab.click(title)
}

// Starts a trial from its open panel, and stops it once this many swarms have finished. A test's
// worker takes 10 ms over each.
pub fn run_trial(tab: BrowserTab, swarms: Int = 100) {
  tab.click("Run 100 swarms")
  wait(10ms * swarms + 5ms)
  if swarms < 100 { tab.click("Stop") }
}

// The text of each such part of a trial's card.
pub fn trial_texts(tab: BrowserTab, number: Int, part: Str) -> List<Text> {
  tab.texts(css(".trial[aria-label='Trial {number}'] {part}"))
}

pub data Listed { text: Text, number: Int, ending: Text, seconds: Int }

// The swarms that a trial's card offers to pick from.
pub fn listed_swarms(tab: BrowserTab, trial: Int) -> List<Listed> {
  trial_texts(tab, trial, "option")[1..].map(text => {
    ["Swarm", number, ending, seconds, "s"] =
      text.replace(":", "").replace(",", "").words().list() else panic("{text} isn't a swarm")
    Listed {
      text,
      number: number.to_int() else panic("{text} has no number"),
      ending,
      seconds: seconds.to_int() else panic("{text} has no seconds"),
    }
  })
}

// Opens the Trials panel, and watches the first swarm of the first trial.
pub fn watch_first_swarm(tab: BrowserTab) {
  tab.click("Trials")
  tab.type("Swarm of trial 1", listed_swarms(tab, 1)[0].text)
  tab.click(css(".trial:first-child button"))
}
