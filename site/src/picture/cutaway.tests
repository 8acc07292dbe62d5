import ../life/meddler { Script, busy_script }
import ../life/world { world_with }

fn expect_hollows_to_follow(script: Script, seed: Int) {
  meddler.watch(script, seed, wood => {
    if wood.day.steps % 20 != 0 { return }
    (vote, drawn) = (wood.debate.election, all_in(wood))
    expect drawn.size == vote.hollows.size
    for site, shape in vote.hollows {
      cut = drawn.first_where(one => one.color == factions.color(site)) else panic("it isn't drawn")
      inside = vote.scouts.count(scout => scout.task == :inspecting(site))
      expect cut.cavity == stage.cavity(site, shape)
      expect (cut.turnout * F32(vote.quorum) - F32(min(inside, vote.quorum))).abs() < 0.001

      // A full rim with enough backers tells the class that it's over, and a comb marks the home.
      is_backed = vote.scouts.count(scout => scout.backs == site) >= vote.quorum
      if vote.outcome is not :chosen(_) and is_backed { expect cut.turnout < 1 }
      if vote.outcome == :chosen(site) { expect cut.turnout >= 1 } else { expect cut.comb == 0 }

      // After the close, only the winner has a whole ring of its color.
      light = Light(wood, 0.1)
      is_ringed = cut.rim(vec2(-0.01, -1), light) == cut.color * (1 - light.night * 0.6)
      expect is_ringed
        == (vote.outcome == :chosen(site) or (vote.outcome == :open and inside >= vote.quorum))
    }
  })
}

test "each rim has its share of the election's quorum through a busy viewer's changes" {
  expect_hollows_to_follow(busy_script, 1)
}

test "each rim has its share of the quorum, however the viewer meddles" (script: Script, seed: u8) {
  set_time_limit(2m)
  expect_hollows_to_follow(script, seed)
}

// Eight places on the oak's rim, clockwise from the top, with a # for each that has its color.
fn rim_with(inside: Int, quorum: Int) -> Text {
  var wood = world_with([:oak])
  wood.set_quorum(quorum)
  while poll.tally(wood.debate.election.scouts, :oak).inside != inside { wood.step() }
  (cut, light) = (all_in(wood)[0], Light(wood, 0.1))
  List
    .filled_by(8, k => {
      outward = vec2(0, -1).rotate(shading.direction((F32(k) + 0.5) / 8 * tau))
      color = cut.color_at(cut.cavity.center + outward * (cut.cavity.radii + 0.4), light)
      if color.r > color.g * 5 { "#" } else { "." }
    })
    .join("")
}

test rim_with {
  0, 4   => "........"
  1, 4   => "##......"
  3, 4   => "######.."
  4, 4   => "########"
  3, 2   => "########"
  20, 40 => "####...."
}
