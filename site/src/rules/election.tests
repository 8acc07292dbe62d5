import ./poll { Tally }

const snug = Hollow { liters: 40, exposure: 10 }

fn two_hollows(quorum: Quorum) -> Election {
  Election(Map.of([Site.oak, :pine], site => (site, snug)), quorum)
}

fn Election.send_in(edit self, ids: [ScoutId], site: Site) {
  for id in ids {
    @act(id, :visit(site))
    @act(id, :enter)
  }
}

// They go one at a time, and end up dancing on the cluster.
fn Election.win_over(edit self, ids: [ScoutId], site: Site) {
  for id in ids {
    @send_in([id], site)
    @act(id, :judge(90))
    @act(id, :land)
  }
}

// Each tree has this many undecided scouts inside, and then this many backers. The quorum is 20.
pub fn election_with(tallies: [(Site, Int, Int)]) -> Election {
  var election = Election(Map.of(tallies, entry => (entry.0, snug)), 20), next_id = 0
  for (site, inside, backing) in tallies {
    ids: List<ScoutId> = List.filled_by(backing + inside, k => next_id + k)
    election.win_over(ids[..backing], site)
    election.send_in(ids[backing..], site)
    next_id += ids.size
  }

  election
}

test "a quorum has to be at one hollow" {
  var election = two_hollows(3)
  election.win_over([10, 11, 12], :oak)
  election.win_over([13, 14, 15], :pine)
  election.send_in([0, 1], :oak)
  election.send_in([2, 3], :pine)
  expect election.outcome == :open
  election.send_in([4], :pine)
  expect election.outcome == :chosen(:pine)
}

test "scouts who come one after another are no quorum, even if they all agree" {
  var election = two_hollows(2)
  for id in 0..scout_count {
    election.send_in([id], :oak)
    election.act(id, :judge(90))
  }

  expect poll.tally(election.scouts, :oak).backing == 100
  expect election.outcome == :open
}

test "a crowd with no backers doesn't win, and doesn't hold up another hollow" {
  var election = two_hollows(3)
  election.send_in([0, 1, 2, 3, 4], :oak)
  election.win_over([5, 6, 7], :pine)
  expect election.outcome == :open
  election.send_in([8, 9, 10], :pine)
  expect election.outcome == :chosen(:pine)
}

test "the last backer that a hollow needs wins it at once, if she leaves a quorum inside" {
  var election = two_hollows(3)
  election.win_over([0, 1], :oak)
  election.send_in([2, 3, 4, 5], :oak)
  expect election.outcome == :open
  election.act(2, :judge(90))
  expect poll.tally(election.scouts, :oak) == Tally { backing: 3, dancing: 2, inside: 3 }
  expect election.outcome == :chosen(:oak)
}

test "a scout who makes up her mind is no longer inside, so the hollow may need another" {
  var election = two_hollows(3)
  election.win_over([0, 1], :oak)
  election.send_in([2, 3, 4], :oak)
  election.act(2, :judge(90))
  expect poll.tally(election.scouts, :oak) == Tally { backing: 3, dancing: 2, inside: 2 }
  expect election.outcome == :open
  election.send_in([5], :oak)
  expect election.outcome == :chosen(:oak)
}

fn outcome_when_lowered_to(quorum: Quorum) -> Outcome {
  var election = election_with([(:oak, 9, 4), (:pine, 6, 12), (:willow, 7, 5)])
  election.set_quorum(quorum)
  election.outcome
}

test outcome_when_lowered_to {
  4 => :chosen(:oak)
  5 => :chosen(:willow)
  6 => :chosen(:pine)
  7 => :open
}

test "lowering the quorum chooses the fullest hollow, or the nearer of two" {
  var tied = two_hollows(10)
  tied.win_over([10, 11], :oak)
  tied.win_over([12, 13, 14], :pine)
  tied.send_in([0, 1], :pine)
  tied.send_in([2, 3], :oak)
  var uneven = copy tied
  uneven.send_in([4], :pine)
  tied.set_quorum(2)
  uneven.set_quorum(2)
  expect tied.outcome == :chosen(:oak)
  expect uneven.outcome == :chosen(:pine)
}

test "a swarm that has eaten its last gram can't choose" {
  var election = two_hollows(2)
  election.win_over([2, 3], :oak)
  election.eat(1799)
  expect election.outcome == :open
  election.eat(5)
  election.send_in([0, 1], :oak)
  expect election.outcome == :starved
}

test "nobody can visit a solid tree" {
  var election = two_hollows(2)
  election.send_in([0, 1], :willow)
  expect election.scouts[0].task == :resting
}

test "a hollow that's filled in and carved again starts with no support" {
  var election = two_hollows(10)
  election.send_in([0, 1, 2], :oak)
  election.send_in([3], :pine)
  for id in [0, 1, 3] { election.act(id, :judge(90)) }
  election.act(0, :land)
  expect poll.tally(election.scouts, :oak) == Tally { backing: 2, dancing: 1, inside: 1 }

  election.fill_in(:oak)
  election.carve(:oak, snug)
  expect poll.tally(election.scouts, :oak) == Tally { backing: 0, dancing: 0, inside: 0 }
  expect poll.tally(election.scouts, :pine).backing == 1
  expect poll.undecided(election.scouts) == 99
}
