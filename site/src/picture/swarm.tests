import ../life/world { world_with }
import ../rules/hollow { Site }
import ../rules/poll

test "at every second of a debate, each tally is the number of bees on view in that color" {
  var wood = world_with([:oak, :birch, :pine, :cherry, :willow])
  world.run_until(edit wood, :debating)
  while wood.phase() == :debating {
    on_view = scouts(wood, Light(wood, 0.1))
      .filter(bee => bee.pose.scale > 0.5 and 0 < bee.pose.at.x < 160 and 0 < bee.pose.at.y < 90)
    voters = wood.debate.election.scouts
    expect on_view.count(bee => bee.collar == white) == poll.undecided(voters)
    for site in Site.all {
      expect on_view.count(bee => bee.coat == factions.color(site))
        == poll.tally(voters, site).backing
    }

    for _ in 0..60 { wood.step() }
  }
}
