// A sentence on how the election stands.
import ../life/world { Replay, World }
import ../rules/election { Election }
import ../rules/hollow { Site }
import ../rules/poll

// A lead of fewer backers than this is too close to call.
const clear_lead = 4

pub fn describe(world: World) -> Text {
  vote = world.debate.election
  match world.phase() {
    :arriving => "A homeless swarm comes to rest on the apple bough."
    :debating => describe_debate(vote)
    :piping(site) => "Quorum at the {site.name}! The scouts race home to rouse the cluster."
    :flying(site) => "The whole swarm takes off for the {site.name}."
    :settled(site) => "The swarm builds its comb in the {site.name}, {verdict(vote, site)}."
    :starved => "The honey ran out before any hollow won the vote."
  }
}

fn describe_debate(vote: Election) -> Text {
  if vote.hollows.is_empty() { return "There's nowhere to live. Carve a hollow!" }
  ranking =
    Site.all.map(site => (site, poll.tally(vote.scouts, site).backing)).sorted_by(entry => -entry.1)
  ((first, most), (second, next_most)) = (ranking[0], ranking[1])
  if most == 0 {
    return "Scouts are searching the wood, and none has a hollow to dance for."
  }

  goal = "A win takes {vote.quorum} backers, and {vote.quorum} scouts inside at once."
  if next_most == 0 { return "Only the {first.name} has backers. {goal}" }

  if most - next_most < clear_lead {
    return "The {first.name} and the {second.name} are neck and neck."
  }

  "The {first.name} leads the {second.name}. {goal}"
}

fn verdict(vote: Election, site: Site) -> Text {
  if vote.better_than(site) is some(best) {
    "though the {best.site.name} was better, {best.worth} against {best.against}"
  } else {
    "and no hollow was better"
  }
}

pub fn label(replay: Replay) -> Text {
  start = if replay.is_what_if { "What if? Trial" } else { "Replay of trial" }
  "{start} {replay.trial}, swarm {replay.number}"
}

// What the trial recorded, once a "What if?" has closed.
pub fn left_alone(world: World) -> Text? {
  replay = try world.replay
  if not replay.is_what_if or world.debate.election.outcome == :open { return none }
  ending = replay.swarm.ending
  home = ending.home else return "Left alone, it starved."
  "Left alone, it chose the {home.name} at {ending.seconds} seconds."
}
