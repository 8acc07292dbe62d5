import ../life/meddler { Script }
import ../life/opening
import ../life/world { run_until }
import ../rules/election { Quorum }
import ../rules/hollow { Hollow }

fn vote_with(oak: Int, pine: Int) -> Election {
  var vote = Election(Map(), 20)
  vote.carve(:oak, Hollow { liters: 40, exposure: 0 })
  vote.carve(:pine, Hollow { liters: 40, exposure: 50 })
  for id in 0..oak + pine {
    vote.act(id, :visit(if id < oak { :oak } else { :pine }))
    vote.act(id, :enter)
    vote.act(id, :judge(90))
  }

  vote
}

fn standing(oak: Int, pine: Int) -> Text { describe_debate(vote_with(oak, pine)) }

test standing {
  0, 0 => "Scouts are searching the wood, and none has a hollow to dance for."
  0, 1 => "Only the pine has backers. A win takes 20 backers, and 20 scouts inside at once."
  5, 2 => "The oak and the pine are neck and neck."
  2, 6 => "The pine leads the oak. A win takes 20 backers, and 20 scouts inside at once."
}

expect describe_debate(Election(Map(), 20)) == "There's nowhere to live. Carve a hollow!"
expect verdict(vote_with(0, 0), :pine) == "though the oak was better, 100 against 60"
expect verdict(vote_with(0, 0), :oak) == "and no hollow was better"

test "a swarm that starves under a lowered quorum isn't told that so few never met" {
  var wood = opening.first_world()
  wood.set_quorum(40)
  while Site.all.all(site => poll.tally(wood.debate.election.scouts, site).inside < 12) {
    wood.step()
  }

  for site in Site.all { wood.fill_in(site) }
  wood.set_quorum(10)
  run_until(edit wood, :starved)
  expect describe(wood) == "The honey ran out before any hollow won the vote."
  expect wood.chronicle.results.map(past => (past.outcome, past.is_steered)) == [(:starved, true)]
}

// The rules at the close needn't be those of the debate, so the ending can't rest on them.
test "every starved swarm has the same ending, whatever its rules have been" (
  script: Script,
  last_quorum: Quorum,
) {
  set_time_limit(2m)
  var wood = opening.first_world()
  for (meddling, seconds) in script {
    meddler.meddle(edit wood, meddling)
    for _ in 0..seconds * 60 { wood.step() }
  }

  if wood.debate.election.outcome != :open { wood.call_swarm() }
  for site in Site.all { wood.fill_in(site) }
  wood.set_quorum(last_quorum)
  run_until(edit wood, :starved)
  expect describe(wood) == "The honey ran out before any hollow won the vote."
}
