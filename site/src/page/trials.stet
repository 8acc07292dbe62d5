// The panel that runs trials, and sets them side by side.
import ../life/figures
import ../life/trial { Trial, swarm_count }
import ../picture/factions
import ../rules/hollow { Site }
import ./lab
import ./session

pub view Trials() {
  live is_running = lab.trials.running() is not none

  <div class="row trial-controls">
    // These stay focusable, so that the keyboard keeps its place as a trial starts and ends.
    <button class="primary" aria-disabled={@is_running} on.click={lab.start(session.current.setup)}>
      "Run {swarm_count} swarms"
    </button>
    <button aria-disabled={not @is_running} on.click={lab.stop()}>"Stop"</button>
    <p class="muted">
      if lab.trials.running() is some(running) {
        "Trial {running.number} has finished {running.swarms.size} of {swarm_count} swarms."
      } else {
        "Each gets the hollows and rules that a new swarm would get now."
      }
    </p>
  </div>
  <div class="trials">
    for kept in lab.trials.kept key kept.number { <TrialCard trial={kept}/> }
  </div>
  if lab.trials.kept.is_empty() { <p class="empty">"No trial has been run yet."</p> }
}

view TrialCard(trial: Trial) {
  live endings = trial.endings()

  <section class="trial" aria-label="Trial {trial.number}">
    <header>
      <h3>"Trial {trial.number}"</h3>
      if trial.is_running() { <span class="badge primary">"Running"</span> }
      if trial.is_stopped { <span class="badge">"Stopped"</span> }
      <p class="rules">
        "Quorum {trial.setup.quorum}, head-butts "
        if trial.setup.allows_butting { "on" } else { "off" }
      </p>
    </header>
    <dl class="figures">
      <div><dt>"Finished"</dt><dd>"{@endings.size}"</dd></div>
      <div>
        <dt>"Chose a best hollow"</dt><dd>"{figures.chose_best(trial.setup, @endings)}"</dd>
      </div>
      <div>
        <dt>"Median seconds"</dt>
        <dd>
          if figures.median_seconds(@endings) is some(median) { "{median}" } else { "–" }
        </dd>
      </div>
    </dl>
    for k, home in figures.rows(trial.setup) key k {
      (red, green, blue) = channels(home)
      <div class="outcome" style.--faction="rgb({red} {green} {blue})">
        <p>
          <strong class="name">{home?.title else "Starved"}</strong>
          if home is some(site) and trial.setup.hollows.get(site) is some(shape) {
            <span class="offer">
              "{shape.liters} L, {shape.exposure}% open, worth {shape.quality()}"
            </span>
          }
          <strong class="count">"{figures.members(@endings, home).size}"</strong>
        </p>
      </div>
    }
  </section>
}

fn channels(home: Site?) -> (u8, u8, u8) {
  if home is some(site) { factions.channels(site) } else { (200, 194, 184) }
}
