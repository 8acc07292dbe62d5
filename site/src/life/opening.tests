import ../rules/poll

// The page's tests rely on this too. If a change to how scouts move breaks it, pick another seed.
test "the page opens on dances for each hollow, and the pine wins with time left to meddle" {
  var wood = first_world()
  for site, _ in wood.setup.hollows {
    expect poll.tally(wood.debate.election.scouts, site).dancing > 0
  }

  while wood.debate.election.outcome == :open { wood.step() }
  expect wood.debate.election.outcome == :chosen(:pine)
  expect 90 <= wood.debate.steps / day.steps_per_second <= 120
}
