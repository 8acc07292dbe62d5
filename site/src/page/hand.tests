import shading
import test_tabs { BrowserTab, becomes_true, css, open_tab, wait }
import ../life/body { Body }
import ../life/debate { Debate }
import ../life/opening
import ../picture/factions
import ../rules/hollow { Site }
import ../viewer {
  brightness, color_at, colors_around, is_brown, look, open_world, point_at, resembles, twin_after,
}
import ./diary

with test_tabs

test "holding a trunk carves a hollow where its mark was, and dragging opens the door" {
  set_time_limit(5m)
  tab = open_world()
  look(tab)
  expect resembles(color_at(tab, 84.5, 48), factions.color(:birch))

  point_at(tab, 86, 60)
  tab.pointer_down()
  wait(1750ms)
  look(tab)
  expect colors_around(tab, 84.5, 47, 2).count(color => color.r > 200) >= 3  // These are chips.
  point_at(tab, 76, 60)
  tab.pointer_up()
  wait(1s)
  look(tab)
  expect tab.texts(css(".birch .reshape")) == ["41 L, 75% open"]
  expect brightness(color_at(tab, 85.5, 52.5)) < 70
}

test "a second finger leaves alone the hollow that the first is on" {
  set_time_limit(5m)
  tab = open_world()
  viewer.touch(tab, 1, 105, 60)
  viewer.touch(tab, 2, 26, 40)
  expect tab.texts(css(".pine .reshape")) == ["40 L, 50% open"]
}

// The other finger comes down on the cluster, the grass, the same trunk or another.
test "a carving comes out the same, wherever and whenever another finger touches, slides and lifts" {
  set_time_limit(5m)
  tab = open_world()
  for x in [26.0, 48.0, 105.0, 63.0] {
    for moves_before_drag in 0..=3 {
      viewer.touch(tab, 1, 105, 60)
      for move in 0..moves_before_drag { interfere(tab, x, move) }
      viewer.slide(tab, 1, 110, 55)
      for move in moves_before_drag..3 { interfere(tab, x, move) }
      expect tab.texts(css(".reshape")) == ["75 L, 10% open", "55 L, 20% open", "28 L, 5% open"]
      viewer.slide(tab, 1, 105, 60)
      tab.finger_up()
    }
  }
}

fn interfere(tab: BrowserTab, x: F64, move: Int) {
  match move {
    0 => viewer.touch(tab, 2, x, 50)
    1 => viewer.slide(tab, 2, x + 5, 40)
    else => tab.finger_up(finger: 2)
  }
}

test "buttons and sliders carve, reshape and fill in a hollow" {
  set_time_limit(5m)
  tab = open_world()
  tab.click("Carve the cherry")
  tab.click("20 L, 15% open")
  tab.type("Size", "50")
  tab.type("Exposure", "25")
  expect tab.texts(css(".cherry .reshape")) == ["50 L, 25% open"]
  expect tab.texts(css(".rating")) == ["Worth 72 out of 100."]

  tab.press("escape")
  expect tab.texts(css(".pine .backing")) != ["0 for"]
  tab.click("40 L, 50% open")
  tab.click("Fill it in")
  expect tab.texts(css(".pine .backing")) == ["0 for"] and tab.is_visible("Carve the pine")
}

test "a click on a dancer magnifies her and tells her story, until a click elsewhere" {
  set_time_limit(5m)
  tab = open_world()
  tab.click("Pause")
  debate = twin_after(0s).debate
  id = debate.election.scouts.find_where(scout => scout.task == :dancing(:willow))
    else panic("nobody dances for the willow")
  (at, facing) = (debate.bodies[id].at.to_f64(), debate.bodies[id].facing.to_f64())
  point_at(tab, at.x, at.y)
  tab.pointer_down()
  tab.pointer_up()
  look(tab)
  expect tab.has_text(css(".diary"), "Scout {id + 1} is dancing for the willow")

  // Without the lens, her thorax ends about 1 from her middle.
  thorax = at + facing * 2
  expect resembles(color_at(tab, thorax.x, thorax.y), factions.color(:willow))
  expect brightness(color_at(tab, thorax.x, thorax.y)) > 130

  point_at(tab, 48, 66)
  tab.pointer_down()
  expect tab.count(css(".diary")) == 0
}

fn click_at(tab: BrowserTab, at: Vec2) {
  point_at(tab, F64(at.x), F64(at.y))
  tab.pointer_down()
  tab.pointer_up()
}

test "a click on a scout in the open air follows her" {
  set_time_limit(5m)
  tab = open_world()
  tab.click("Pause")
  bodies = twin_after(0s).debate.bodies
  id = bodies.find_where(body => body.at.x > 45 and chisel.site_at(body.at) is none)
    else panic("nobody is in the open air")
  click_at(tab, bodies[id].at)
  expect tab.texts(css(".diary")).any(story => story.starts_with("Scout {id + 1} "))
}

test "a click follows the scout who is shown there, even through the lens" {
  set_time_limit(5m)
  tab = open_world()
  tab.click("Pause")
  debate = twin_after(0s).debate
  var magnified = 0, held: Vec2? = none

  // Going down the stage in strips puts many of them in the lens that follows the one before.
  ids = List
    .filled_by(100, id => id)
    .sorted_by(id => ((debate.bodies[id].at.x / 4).floor(), debate.bodies[id].at.y))
  for id in ids {
    var shown = debate.bodies[id].at
    if held is some(center) and (shown - center).length() < 9 {
      shown = center + (shown - center) * 2.5
      if (shown - center).length() > 7 { continue }  // The lens hides her.
      magnified += 1
    }

    if chisel.site_at(shown) is not none { continue }
    click_at(tab, shown)
    expect tab.texts(css(".diary")) == [diary.describe(id, debate.election.scouts[id])]
    held = debate.bodies[id].trail[1]
  }

  expect magnified >= 10
}

test "F follows a scout, and L lets her go" {
  tab = open_tab("/")
  tab.press("f")
  expect tab.count(css(".diary")) == 1
  tab.press("l")
  expect tab.count(css(".diary")) == 0
}

test "the keyboard reaches every scout's diary in either direction, while there's a debate" {
  (keys, stride) = each(("f", 1), ("shift+f", -1))
  tab = open_tab("/")
  scouts = opening.first_world().debate.election.scouts
  tab.press("f")
  for presses in 0..=100 {
    id = (presses * stride).floor_mod(100)
    expect tab.texts(css(".diary")) == [diary.describe(id, scouts[id])]
    tab.press(keys)
  }

  for key in ["l", "n", keys] { tab.press(key) }
  expect tab.count(css(".diary")) == 0
}

test "once a hollow is chosen, its sliders are gone, and the chisel can't touch it" {
  set_time_limit(5m)
  tab = open_world()
  tab.click("8×")
  tab.click("40 L, 50% open")
  expect becomes_true(20s, () => tab.count(css(".pine.chosen")) == 1)
  expect tab.count(css(".sliders")) == 0 and tab.is_disabled("40 L, 50% open")
  tab.click("Pause")
  point_at(tab, 105, 60)
  tab.pointer_down()
  wait(1s)
  backing = viewer.twin_at_close().debate.election.scouts.count(scout => scout.backs == :pine)
  expect tab.texts(css(".site.pine"))
    == ["Pine {backing} for Won with 20 inside Worth 60 40 L, 50% open"]
}

// Where the lens that follows one scout shows another, or her.
fn through_lens(held: Body, body: Body) -> Vec2 { held.trail[1] + (body.at - held.trail[1]) * 2.5 }

// How many of eight places around this one are white, at the distance of an undecided scout's ring.
fn white_around(tab: BrowserTab, at: Vec2) -> Int {
  List
    .filled_by(8, k => viewer.color_of(tab, at + shading.direction(F32(k) * 0.785) * 3.9))
    .count(color => brightness(color) > 235)
}

test "only the scout who's followed has a ring, which stays with her until she's let go" {
  set_time_limit(20m)
  tab = open_world(width: 1366, height: 768)
  wait(9250ms)
  for _ in 0..3 { tab.press("f") }
  look(tab)
  debate = twin_after(9500ms).debate
  her = debate.bodies[2]
  expect tab.texts(css(".diary")) == ["Scout 3 is undecided. She has inspected nothing yet."]
  expect white_around(tab, through_lens(her, her)) == 8
  expect brightness(viewer.color_of(tab, through_lens(her, her) + her.facing)) > 220  // Her dab.

  others = List.filled_by(100, id => id).filter(id => {
    id != 2
      and debate.election.scouts[id].backs is none
      and (debate.bodies[id].at - her.at).length() < 3
  })

  expect others.size >= 2
  for id in others {
    expect white_around(tab, through_lens(her, debate.bodies[id])) <= 3
  }

  wait(15250ms)
  look(tab)
  later = twin_after(25s).debate.bodies[2]
  expect (later.at - her.at).length() > 5 and white_around(tab, through_lens(later, later)) == 8

  tab.click("Pause")
  tab.press("l")
  look(tab)
  expect white_around(tab, through_lens(later, later)) <= 2
}

test "a followed scout shows her color, even under a rival" {
  set_time_limit(5m)
  tab = open_world()
  var wood = twin_after(0s), frames = 0
  while covered_backer(wood.debate) is none {
    for _ in 0..15 { wood.step() }
    frames += 1
  }

  wait(250ms * frames)
  tab.click("Pause")
  (id, site) = covered_backer(wood.debate) else panic("nobody is covered")
  for _ in 0..=id { tab.press("f") }
  look(tab)
  her = wood.debate.bodies[id]
  expect resembles(
    viewer.color_of(tab, through_lens(her, her) + her.facing * 1.3),
    factions.color(site),
  )
}

// A backer on the cluster whose thorax is under a scout of another color. Later scouts are on top.
fn covered_backer(debate: Debate) -> (Int, Site)? {
  for id, body in debate.bodies {
    site = debate.election.scouts[id].backs else continue
    thorax = body.at + body.facing * 0.52
    for other in id + 1..100 {
      is_rival = debate.election.scouts[other].backs != site
      if body.at.x < 40 and is_rival and (debate.bodies[other].at - thorax).length() < 0.25 {
        return (id, site)
      }
    }
  }

  none
}
