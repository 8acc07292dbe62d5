import ./poll { Tally }

const snug = Hollow { liters: 40, exposure: 10 }

fn two_hollows(quorum: Quorum) -> Election {
  Election(Map.of([Site.oak, :pine], site => (site, snug)), quorum)
}

fn Election.send_in(edit self, ids: [ScoutId], site: Site) {
  for id in ids {
    @act(id, :visit(site))
    @act(id, :enter)
  }
}

test "a quorum has to be at one hollow" {
  var election = two_hollows(3)
  election.send_in([0, 1], :oak)
  election.send_in([2, 3], :pine)
  expect election.outcome == :open
  election.send_in([4], :pine)
  expect election.outcome == :chosen(:pine)
}

test "scouts who come one after another are no quorum, even if they all agree" {
  var election = two_hollows(2)
  for id in 0..scout_count {
    election.send_in([id], :oak)
    election.act(id, :judge(90))
  }

  expect poll.tally(election.scouts, :oak).backing == 100
  expect election.outcome == :open
}

test "lowering the quorum chooses the fullest hollow, or the nearer of two" {
  var tied = two_hollows(10)
  tied.send_in([0, 1], :pine)
  tied.send_in([2, 3], :oak)
  var uneven = copy tied
  uneven.send_in([4], :pine)
  tied.set_quorum(2)
  uneven.set_quorum(2)
  expect tied.outcome == :chosen(:oak)
  expect uneven.outcome == :chosen(:pine)
}

test "a swarm that has eaten its last gram can't choose" {
  var election = two_hollows(2)
  election.eat(1799)
  expect election.outcome == :open
  election.eat(5)
  election.send_in([0, 1], :oak)
  expect election.outcome == :starved
}

test "nobody can visit a solid tree" {
  var election = two_hollows(2)
  election.send_in([0, 1], :willow)
  expect election.scouts[0].task == :resting
}

test "a hollow that's filled in and carved again starts with no support" {
  var election = two_hollows(10)
  election.send_in([0, 1, 2], :oak)
  election.send_in([3], :pine)
  for id in [0, 1, 3] { election.act(id, :judge(90)) }
  election.act(0, :land)
  expect poll.tally(election.scouts, :oak) == Tally { backing: 2, dancing: 1, inside: 1 }

  election.fill_in(:oak)
  election.carve(:oak, snug)
  expect poll.tally(election.scouts, :oak) == Tally { backing: 0, dancing: 0, inside: 0 }
  expect poll.tally(election.scouts, :pine).backing == 1
  expect poll.undecided(election.scouts) == 99
}
