// The record of how support rose and fell in this election, and of how each election ended.
import ../rules/day { steps_per_second }
import ../rules/election { Outcome }
import ../rules/hollow { Site }
import ../rules/poll
import ./debate { Debate }

const most_results = 100

// `backing` has the tallies in the order of Site.all.
pub data Sample { backing: List<Size> }

// `missed` is the best hollow, if the swarm chose a worse one.
pub data Result {
  number: Int,
  quorum: Int,
  allows_butting: Bool,
  outcome: Outcome,
  missed: Site?,
  seconds: Int,
}

// There's a sample for each second of the debate.
pub data Chronicle {
  samples: List<Sample> = [],
  results: List<Result> = [],
  is_closed: Bool = false,
}

pub fn Chronicle.turn_page(edit self) { (@samples, @is_closed) = ([], false) }

pub fn Chronicle.note(edit self, debate: Debate) {
  if @is_closed { return }
  vote = debate.election
  seconds = debate.steps / steps_per_second
  @is_closed = vote.outcome != :open
  if @samples.size <= seconds or @is_closed {
    @samples.push(Sample { backing: Site.all.map(site => poll.tally(vote.scouts, site).backing) })
  }

  if @is_closed { @add_result(debate, seconds) }
}

fn Chronicle.add_result(edit self, debate: Debate, seconds: Int) {
  vote = debate.election
  @results.push(Result {
    number: (@results.last()?.number else 0) + 1,
    quorum: vote.quorum,
    allows_butting: debate.allows_butting,
    outcome: vote.outcome,
    missed: if vote.outcome is :chosen(site) { vote.better_than(site) } else { none },
    seconds,
  })

  if @results.size > most_results { @results.remove(0) }
}
