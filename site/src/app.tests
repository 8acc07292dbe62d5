import shading
import test_tabs { BrowserTab, css, open_tab, wait }
import ./life/body { Body }
import ./life/debate { Signal }
import ./life/world { World }
import ./picture/evening
import ./picture/factions
import ./picture/light { Light }
import ./rules/poll
import ./viewer {
  brightness, color_at, color_of, colors_around, is_blue, is_brown, is_green, look, open_world,
  resembles,
}

with test_tabs

const steps_per_frame = 15

// Runs the page and its twin, a frame at a time, until the twin passes a test, and then looks.
fn look_when(tab: BrowserTab, is_ready: fn(World) -> Bool) -> World {
  var wood = viewer.twin_after(250ms), frames = 0
  while not is_ready(wood) {
    for _ in 0..steps_per_frame { wood.step() }
    frames += 1
  }

  wait(250ms * frames)
  look(tab)
  wood
}

test "there's a sky above a meadow" {
  set_time_limit(5m)
  tab = open_world()
  look(tab)
  sky = [50.0, 65.0, 95.0, 115.0, 135.0, 155.0].map(x => color_at(tab, x, 0))
  expect sky.count(is_blue) >= 3  // Clouds may cover the rest.
  expect is_green(color_at(tab, 45, 72))
}

test "each tree has its own bark and crown" {
  set_time_limit(5m)
  tab = open_world()
  look(tab)
  (oak_bark, blossom) = (color_at(tab, 62, 65), color_at(tab, 125, 25))
  expect is_brown(oak_bark) and brightness(oak_bark) < 130
  expect blossom.r > blossom.b > blossom.g
  for x in [63.0, 84.5, 105.0, 146.5] { expect is_green(color_at(tab, x, 24)) }
}

test "hollows are drawn to size, in just the trees that have them" {
  set_time_limit(5m)
  tab = open_world()
  look(tab)

  // The oak's holds 75 liters, and the willow's 28.
  expect brightness(color_at(tab, 63, 59.8)) < 40
  expect brightness(color_at(tab, 146.5, 57.5)) < 40
  expect brightness(color_at(tab, 146.5, 60.8)) > 60
  expect brightness(color_at(tab, 84.5, 48)) > 60

  // The pine's door is wide open, so there's gray daylight where its red bark would be.
  doorway = color_at(tab, 100, 54.5)
  expect doorway.b >= doorway.r
}

test "a hollow's rim fills clockwise with its share of a quorum" {
  set_time_limit(5m)
  tab = open_world()
  _ = look_when(tab, now => poll.tally(now.debate.election.scouts, :oak).inside >= 6)
  expect resembles(color_at(tab, 67.6, 52), factions.color(:oak))
  expect not resembles(color_at(tab, 63, 60.5), factions.color(:oak))
}

test "workers hang from the bough, with scouts among them" {
  set_time_limit(5m)
  tab = open_world()
  look(tab)
  cluster = colors_around(tab, 26, 36, 7)
  expect cluster.count(color => is_brown(color) and brightness(color) > 30) > 50
  expect cluster.any(color => brightness(color) > 200)
}

test "dancers wear their site's color, and their ripples tint the workers" {
  set_time_limit(5m)
  tab = open_world()
  debate = look_when(tab, _ => true).debate
  expect debate.election.scouts.count(scout => scout.task is :dancing(_)) >= 4
  for id, scout in debate.election.scouts {
    :dancing(site) = scout.task else continue
    expect resembles(color_of(tab, debate.bodies[id].at), factions.color(site))
  }

  // The pine's three dancers would cover about a dozen of these places by themselves.
  expect colors_around(tab, 26, 34, 12).count(is_green) > 40
}

test "a butt makes a spark" {
  set_time_limit(5m)
  tab = open_world()
  wood = look_when(tab, now => now.debate.signals.any(is_fresh_butt))
  butt = wood.debate.signals.first_where(is_fresh_butt) else panic("there's no butt")
  spikes = List.filled_by(
    8,
    k => color_of(tab, butt.at + shading.direction(F32(k) * 0.785) * (1.6 + butt.age * 2.5)),
  )
  expect spikes.count(color => brightness(color) > 220) >= 5
}

fn is_fresh_butt(signal: Signal) -> Bool { signal.message == :stop and signal.age < 0.3 }

test "a flying backer leaves a trail of her color" {
  set_time_limit(5m)
  tab = open_world()
  wood = look_when(tab, now => over_meadow(now) is not none)
  trail = (over_meadow(wood) else panic("nobody is flying")).trail
  expect resembles(color_of(tab, trail[1].mix(trail[2], 0.5)), factions.color(:willow))
}

// One of the willow's backers who is in the open air between the oak and the birch.
fn over_meadow(wood: World) -> Body? {
  for id, body in wood.debate.bodies {
    if wood.debate.election.scouts[id].backs == :willow and 70 < body.at.x < 80 { return body }
  }

  none
}

test "the swarm flies to the hollow that has its quorum, builds there, and another comes at dawn" {
  set_time_limit(5m)
  tab = open_world()
  tab.click("8×")
  var twin = viewer.twin_after(0s)
  while twin.phase() is not :flying(_) {
    for _ in 0..8 * steps_per_frame { twin.step() }
    wait(250ms)
  }

  expect tab.is_visible("The whole swarm takes off for the pine.")
  expect tab.texts(css(".chosen .inside")) == ["Won with 20 inside"]

  tab.click("1×")
  wait(9s)
  look(tab)
  expect not colors_around(tab, 14, 30, 2).any(is_brown)
  expect colors_around(tab, 74, 45, 3).count(is_brown) > 10

  wait(14s)
  look(tab)
  expect colors_around(tab, 105, 53, 1).all(color => is_brown(color) and color.r > 170)
  expect brightness(color_at(tab, 20, 34)) < 90

  // The two waits and the two looks took 23.5 seconds.
  for _ in 0..94 * steps_per_frame { twin.step() }
  firefly = evening.glows(twin, Light(twin, 0.1))
      .filter(glow => 14 < glow.at.x < 42)
      .max_by(glow => glow.color.g)
    else panic("there are no fireflies")
  expect is_green(color_of(tab, firefly.at)) and color_of(tab, firefly.at).g > 150

  wait(20s)
  look(tab)
  expect tab.texts(css(".undecided")) == ["100 undecided"]
  expect colors_around(tab, 26, 36, 3).count(is_brown) > 30
}

test "the same election goes on after the GPU is lost and found" {
  set_time_limit(5m)
  tab = open_world()
  tab.click("Carve the birch")
  tab.lose_gpu(missing_for: 1s)
  wait(3s)
  look(tab)
  expect tab.is_visible("20 L, 15% open") and not tab.is_visible("1,515 g of honey left")
  expect colors_around(tab, 26, 36, 7).any(color => brightness(color) > 200)
}

test "a browser without WebGPU is told so" {
  tab = open_tab("/")
  wait(1s)
  expect tab.is_visible("This page needs a browser that has WebGPU.")
}
