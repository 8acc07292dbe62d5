// The record of how support rose and fell in this election, and of how each election ended.
import ../rules/day { steps_per_second }
import ../rules/election { Better, Election, Outcome }
import ../rules/hollow { Site }
import ../rules/poll
import ./debate { Debate }

const most_results = 100

// `backing` has the tallies in the order of Site.all.
pub data Sample { backing: List<Size> }

pub spec fn Sample.matches(self, vote: Election) -> Bool {
  every site: Site {
    @backing.get(Int(site)) == vote.scouts.count(scout => scout.backs == site)
  }
}

// `missed` is the best hollow, if the swarm chose a worse one.
pub data Result {
  number: Int,
  quorum: Int,
  allows_butting: Bool,
  outcome: Outcome,
  missed: Better?,
  seconds: Int,
  is_steered: Bool,
}

// There's a sample for each second of the debate. It `is_steered` once the viewer has stepped in.
pub data Chronicle {
  samples: List<Sample> = [],
  results: List<Result> = [],
  is_closed: Bool = false,
  is_steered: Bool = false,
}

// No earlier sample has been rewritten, and each new one is a true count of the backers.
pub spec fn Chronicle.continues(self, before: Chronicle, vote: Election) -> Bool {
  @samples.size >= before.samples.size and every second, sample in @samples {
    if second < before.samples.size {
      identical(sample, before.samples[second])
    } else {
      sample.matches(vote)
    }
  }
}

pub fn Chronicle.turn_page(edit self) { (@samples, @is_closed, @is_steered) = ([], false, false) }

// An election that only repeats one from a trial has a chart, but no result.
pub fn Chronicle.note(edit self, debate: Debate, is_repeat: Bool = false) {
  spec has_ended = debate.election.outcome != :open
  spec is_due =
    not old @is_closed and (has_ended or old @samples.size <= debate.steps / steps_per_second)
  claim @is_closed == (old @is_closed or has_ended) and @is_steered == old @is_steered
  claim @samples.size == old @samples.size + if is_due { 1 } else { 0 }
  claim @continues(old self, debate.election)
  claim if is_due and has_ended and not is_repeat {
    @results.last() is some(last)
      and last.outcome == debate.election.outcome
      and last.quorum == debate.election.quorum
      and last.is_steered == @is_steered
  } else {
    identical(@results, old @results)
  }

  if @is_closed { return }
  vote = debate.election
  seconds = debate.steps / steps_per_second
  @is_closed = vote.outcome != :open
  if @samples.size <= seconds or @is_closed {
    @samples.push(Sample { backing: Site.all.map(site => poll.tally(vote.scouts, site).backing) })
  }

  if @is_closed and not is_repeat { @add_result(debate, seconds) }
}

fn Chronicle.add_result(edit self, debate: Debate, seconds: Int) {
  vote = debate.election
  @results.push(Result {
    number: (@results.last()?.number else 0) + 1,
    quorum: vote.quorum,
    allows_butting: debate.allows_butting,
    outcome: vote.outcome,
    missed: if vote.outcome is :chosen(site) { vote.better_than(site) } else { none },
    seconds,
    is_steered: @is_steered,
  })

  if @results.size > most_results { @results.remove(0) }
}
