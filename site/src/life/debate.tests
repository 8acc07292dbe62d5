import ../rules/election { Outcome, Quorum }
import ./body { is_in_the_clear }
import ./meddler { Script, busy_script }
import ./opening

const excellent = Hollow { liters: 40, exposure: 10 }
const fair = Hollow { liters: 40, exposure: 55 }
const hopeless = Hollow { liters: 10, exposure: 50 }

fn debate_over(offers: [(Site, Hollow)], seed: Int, quorum: Quorum = 20) -> Debate {
  Debate(Election(Map.of(offers, offer => offer), quorum), seed)
}

fn finished(take debate: Debate) -> Debate {
  while debate.election.outcome == :open { debate.step() }
  debate
}

// How many of twenty swarms end this way.
fn count_endings(offers: [(Site, Hollow)], ending: Outcome, quorum: Quorum = 20) -> Int {
  List
    .filled_by(20, seed => finished(debate_over(offers, seed, quorum: quorum)))
    .count(debate => debate.election.outcome == ending)
}

test "a patient swarm finds the best hollow though it's the farthest, and a hasty one guesses" {
  offers = [(Site.oak, fair), (Site.pine, fair), (Site.willow, excellent)]
  expect count_endings(offers, :chosen(:willow)) >= 16
  expect count_endings(offers, :chosen(:willow), quorum: 3) <= 10
}

test "a swarm settles for a fair hollow, but not for a hopeless one" {
  expect count_endings([(:pine, fair)], :chosen(:pine)) == 20
  expect finished(debate_over([(:pine, hopeless)], 1)).election.outcome == :starved
}

test "with nowhere to go, the honey lasts three minutes" {
  debate = finished(debate_over([], 1))
  expect debate.election.outcome == :starved and debate.steps == 180 * 60
}

test "butting settles a tie sooner" {
  var steps_with = 0, steps_without = 0
  for seed in 0..20 {
    var debate = debate_over([(:birch, excellent), (:cherry, excellent)], seed, quorum: 34)
    steps_with += finished(debate).steps
    debate.allows_butting = false
    steps_without += finished(debate).steps
  }

  expect steps_with < steps_without
}

// How many times a dancer loses zeal before the election ends.
fn count_butts(sites: [Site], allows_butting: Bool, seed: Int) -> Int {
  var debate = debate_over(sites.map(site => (site, fair)), seed, quorum: 40), butts = 0
  debate.allows_butting = allows_butting
  while debate.election.outcome == :open {
    zeals =
      debate.election.scouts.map(scout => if scout.task is :dancing(_) { scout.zeal } else { 0 })
    debate.step()
    for id, scout in debate.election.scouts {
      if scout.zeal < zeals[id] { butts += 1 }
    }
  }

  butts
}

test "a dancer is butted only if that's allowed and she has a rival" {
  seed = each(0..5)
  expect count_butts([:oak, :pine], true, seed) > 0
  expect count_butts([:oak, :pine], false, seed) == 0
  expect count_butts([:oak], true, seed) == 0
}

test "no scout flies behind the trees' placards, which start at 70" {
  var debate = debate_over([(:willow, excellent)], 5)
  while debate.election.outcome == :open {
    debate.step()
    for body in debate.bodies { expect body.at.y < 70 }
  }
}

// This watches where the bodies go, and takes nothing from the scouts' own memories.
test "every dancer has been seen in her hollow, and those counted inside are there" (seed: u8) {
  var debate = debate_over([(:oak, fair), (:birch, excellent), (:cherry, excellent)], seed)
  var seen_in = Set<(Int, Site)>()
  while debate.election.outcome == :open {
    debate.step()
    for id, body in debate.bodies {
      match debate.task(id) {
        :inspecting(site) => {
          from_heart = (body.at - stage.trunk(site).heart).length()
          expect from_heart < stage.trunk(site).radius + 0.6
          if from_heart < 1 { seen_in.add((id, site)) }
        }
        :dancing(site) => expect seen_in.has((id, site)) and (body.at - body.seat).length() < 2
        else => {}
      }
    }
  }
}

fn is_in_hollow_or_doorway(at: Vec2, cavity: stage.Cavity) -> Bool {
  is_level_with_door = (at.y - cavity.door.y).abs() < cavity.door_radius + 0.001
  ((at - cavity.center) / cavity.radii).length() < 1
    or (is_level_with_door and cavity.door.x - 0.6 < at.x < cavity.center.x)
}

// The same, where a visit only counts if this swarm made it since the tree was last solid.
fn expect_bodies_to_follow(script: Script, seed: Int) {
  var seen_in = Set<(Int, Site)>()
  meddler.watch(script, seed, wood => {
    vote = wood.debate.election
    seen_in.retain(((_, site)) => wood.day.steps > 0 and vote.hollows.has(site))
    for body in wood.debate.bodies { expect is_in_the_clear(body.at) }
    if vote.outcome != :open and wood.day.steps_since_outcome > steps_per_second { return }
    for id, body in wood.debate.bodies {
      if vote.scouts[id].task is :inspecting(site) {
        cavity = stage.cavity(site, vote.hollows.get(site) else panic("the tree is solid"))
        expect is_in_hollow_or_doorway(body.at, cavity)
        if (body.at - cavity.center).length() < 1 { seen_in.add((id, site)) }
      }

      if vote.scouts[id].backs is some(site) { expect seen_in.has((id, site)) }
    }
  })
}

test "the bodies follow the election through a busy viewer's changes" {
  expect_bodies_to_follow(busy_script, each(0..10))
}

test "the bodies follow the election, however the viewer meddles" (script: Script, seed: u8) {
  set_time_limit(2m)
  expect_bodies_to_follow(script, seed)
}

// One who was stuck would go on counting toward the quorum.
test "a scout finds her way out of any hollow, however it's reshaped around her" (
  first: Hollow,
  second: Hollow,
  site: Site,
  moment: u8,
  seed: u8,
) {
  var debate = debate_over([(site, first)], seed, quorum: 40)
  debate.act(0, :visit(site))
  while debate.task(0) != :inspecting(site) { debate.step() }
  var steps = 0
  while debate.task(0) == :inspecting(site) {
    if steps == Int(moment) * 2 { debate.carve(site, second) }
    debate.step()
    steps += 1
    expect steps < 11 * steps_per_second
  }
}

test "the seven scouts in the opening's oak are within it at 10 L, and go back after an Undo" {
  var wood = opening.first_world()
  for _ in 0..600 { wood.step() }
  (before, tiny) = (copy wood.debate.bodies, Hollow { liters: 10, exposure: 10 })
  wood.carve(:oak, tiny)
  inside = List.filled_by(100, id => id).filter(id => wood.debate.task(id) == :inspecting(:oak))
  expect inside.size == 7
  for id in inside {
    expect is_in_hollow_or_doorway(wood.debate.bodies[id].at, stage.cavity(:oak, tiny))
  }

  wood.undo()
  expect wood.debate.bodies.map(body => body.at) == before.map(body => body.at)
}
