import ../life/meddler { Script, busy_script }
import ../life/world { world_with }
import ../rules/hollow { Site }
import ../rules/poll

fn expect_colors_to_match(wood: World) {
  on_view = scouts(wood, Light(wood, 0.1))
    .filter(bee => bee.pose.scale > 0.5 and 0 < bee.pose.at.x < 160 and 0 < bee.pose.at.y < 90)
  voters = wood.debate.election.scouts
  expect on_view.count(bee => bee.collar == white) == poll.undecided(voters)
  for site in Site.all {
    expect on_view.count(bee => bee.coat == factions.color(site))
      == poll.tally(voters, site).backing
  }
}

test "at every second of a debate, each tally is the number of bees on view in that color" {
  var wood = world_with([:oak, :birch, :pine, :cherry, :willow])
  world.run_until(edit wood, :debating)
  while wood.phase() == :debating {
    expect_colors_to_match(wood)
    for _ in 0..60 { wood.step() }
  }
}

// Dressing the bees is slow, so this looks once a second, and whenever a scout changes her mind.
fn expect_colors_to_follow(script: Script, seed: Int) {
  var last_minds = List<Site?>()
  meddler.watch(script, seed, wood => {
    minds = wood.debate.election.scouts.map(scout => scout.backs)
    if minds == last_minds and wood.day.steps % 60 != 0 { return }
    if wood.phase() is :debating | :piping(_) { expect_colors_to_match(wood) }
    worn = scouts(wood, Light(wood, 0.1))
      .map(bee => Site.all.first_where(site => factions.color(site) == bee.coat))
    expect worn == minds
    last_minds = minds
  })
}

test "each scout wears her site's color through a busy viewer's changes" {
  expect_colors_to_follow(busy_script, each(0..10))
}

test "each scout wears her site's color, however the viewer meddles" (script: Script, seed: u8) {
  set_time_limit(2m)
  expect_colors_to_follow(script, seed)
}
