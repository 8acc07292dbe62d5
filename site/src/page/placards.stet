// The tallies that stand under each tree, and under the swarm.
import ../life/stage
import ../life/world { Change }
import ../picture/factions
import ../rules/election { Election, full_honey, scout_count }
import ../rules/hollow { Site }
import ../rules/poll
import ./chart { Chart }
import ./session
import ./workbench { Workbench }

pub view SitePlacard(site: Site) {
  live tally = poll.tally(session.current.debate.election.scouts, site)
  live quorum = session.current.debate.election.quorum
  live outcome = session.current.debate.election.outcome
  live waiting = session.current.waiting_change(site)

  (red, green, blue) = factions.channels(site)

  <section
    class="placard site {site.name}"
    class.chosen={@outcome == :chosen(site)}
    class.passed-over={session.current.debate.election.has_passed_over(site)}
    style.--left="{stage.trunk(site).heart.x / stage.size.x * 100}%"
    style.--faction="rgb({red} {green} {blue})"
  >
    <header>
      <h2>{site.title}</h2>
      <p class="backing"><strong>"{@tally.backing}"</strong>" for"</p>
    </header>
    if session.current.debate.election.hollows.get(site) is some(shape) {
      <Gauge value={@tally.inside} most={@quorum}/>
      <p class="inside">{describe_turnout(session.current.debate.election, site)}</p>
      <p class="worth">"Worth {shape.quality()}"</p>
    } else if @waiting is none {
      <p class="invitation">"Hold the trunk to hollow it out."</p>
    }
    if @waiting is some(change) {
      <p class="waiting">"To be {verb(change)} for the next swarm."</p>
    }
    <Workbench site={site}/>
  </section>
}

// A full gauge isn't a win, so the placard of one that hasn't won says why.
fn describe_turnout(vote: Election, site: Site) -> Text {
  tally = poll.tally(vote.scouts, site)
  (inside, lacking) = (tally.inside, vote.quorum - tally.backing)
  match vote.outcome {
    :open if inside < vote.quorum => "{inside} of {vote.quorum} inside"
    :open => "{inside} inside, but needs {lacking.with_noun("more backer", "more backers")}"
    :chosen(winner) if winner == site => "Won with {inside} inside"
    _ if not vote.has_passed_over(site) => "{inside} of {vote.quorum} at the close"
    :chosen(winner) if lacking <= 0 => "{inside} inside, but lost to the {winner.name}"
    else => "Lost with {inside} inside, {lacking.with_noun("backer", "backers")} short"
  }
}

table verb(change: Change) -> Str {
  :carving(_)   => "carved"
  :reshaping(_) => "reshaped"
  :filling_in   => "filled in"
}

pub view SwarmPlacard() {
  live honey = session.current.debate.election.honey
  live undecided = poll.undecided(session.current.debate.election.scouts)

  <section class="placard swarm">
    <header>
      <h2>"{scout_count} scouts"</h2>
      <p class="undecided"><strong>"{@undecided}"</strong>" undecided"</p>
    </header>
    <Chart/>
    <Gauge value={@honey} most={full_honey}/>
    <p class="honey">"{@honey.with_commas()} g of honey left"</p>
  </section>
}

view Gauge(value: Int, most: Int) {
  <div class="gauge"><div style.width="{F64(min(value, most)) * 100 / F64(most)}%"></div></div>
}
