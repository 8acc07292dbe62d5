// The panel that runs trials, and sets them side by side.
import ../life/figures
import ../life/setup { Setup }
import ../life/trial { Trial, swarm_count }
import ../life/unseen { most_seconds }
import ../picture/factions
import ../rules/hollow { Site }
import ./lab
import ./marks { Row, percent_across }
import ./session

const ticks = List.filled_by(most_seconds / 30 + 1, k => k * 30)

pub view Trials(on.watch) {
  live is_running = lab.trials.running() is not none

  <div class="row trial-controls">
    // These stay focusable, so that the keyboard keeps its place as a trial starts and ends.
    <button class="primary" aria-disabled={@is_running} on.click={lab.start(session.current.setup)}>
      "Run {swarm_count} swarms"
    </button>
    <button aria-disabled={not @is_running} on.click={lab.stop()}>"Stop"</button>
    <p class="muted">
      if lab.trials.running() is some(running) {
        "Trial {running.number} has finished {running.swarms.size} of {swarm_count} swarms."
      } else {
        "Each gets the hollows and rules that a new swarm would get now."
      }
    </p>
  </div>
  <div class="trials">
    for kept in lab.trials.kept key kept.number { <TrialCard trial={kept} on.watch={on.watch()}/> }
  </div>
  if lab.trials.kept.is_empty() { <p class="empty">"No trial has been run yet."</p> }
}

view TrialCard(trial: Trial, on.watch) {
  var picked = position_on_stage(trial)
  live endings = trial.endings()

  fn watch() {
    position = @picked else return
    session.watch(trial.number, position + 1, trial.swarms[position])
    on.watch()
  }

  <section class="trial" class.running={trial.is_running()} aria-label="Trial {trial.number}">
    <header>
      <h3>"Trial {trial.number}"</h3>
      if trial.is_running() { <span class="badge primary">"Running"</span> }
      if trial.is_stopped { <span class="badge">"Stopped"</span> }
      <p class="rules">
        "Quorum {trial.setup.quorum}, head-butts "
        if trial.setup.allows_butting { "on" } else { "off" }
      </p>
    </header>
    <dl class="figures">
      <div><dt>"Finished"</dt><dd>"{@endings.size}"</dd></div>
      <div>
        <dt>"Chose a best hollow"</dt><dd>"{figures.chose_best(trial.setup, @endings)}"</dd>
      </div>
      <div>
        <dt>"Median seconds"</dt>
        <dd>
          if figures.median_seconds(@endings) is some(median) { "{median}" } else { "–" }
        </dd>
      </div>
    </dl>
    if not @endings.is_empty() {
      <div class="row picker">
        <select aria-label="Swarm of trial {trial.number}" value={edit @picked}>
          <option value="">"Pick a swarm, or its mark"</option>
          for k, ending in @endings key k {
            <option value="{k}">
              "Swarm {k + 1}: {ending.home?.name else "starved"}, {ending.seconds} s"
            </option>
          }
        </select>
        <button disabled={@picked is none} on.click={watch()}>"Watch"</button>
      </div>
    }
    <div>
      for k, row in marks.lay_out(trial.setup, @endings) key k {
        <OutcomeRow row={row} setup={trial.setup} picked={edit @picked}/>
      }
      <svg class="scale" height="30" role="img" aria-label="Seconds, from 0 to {most_seconds}">
        for second in ticks { <text x="{percent_across(second)}%" y="13">"{second}"</text> }
        <text x="50%" y="27">"Seconds"</text>
      </svg>
    </div>
  </section>
}

// The swarm that's being replayed starts out picked, so that it's easy to watch again.
fn position_on_stage(trial: Trial) -> Size? {
  replay = try session.current.replay
  if replay.trial == trial.number { replay.number - 1 } else { none }
}

view OutcomeRow(row: Row, setup: Setup, edit picked: Size?) {
  (red, green, blue) = channels(row.home)

  <div class="outcome" style.--faction="rgb({red} {green} {blue})">
    <p>
      <strong class="name">{row.home?.title else "Starved"}</strong>
      if row.home is some(site) and setup.hollows.get(site) is some(shape) {
        <span class="offer">
          "{shape.liters} L, {shape.exposure}% open, worth {shape.quality()}"
        </span>
      }
      <strong class="count">"{row.marks.size}"</strong>
    </p>
    <svg
      height={row.height()}
      role="presentation"
      on.click={
        if row.nearest(event.x, event.y, event.width) is some(position) { @picked = position }
      }
    >
      for second in ticks {
        <line x1="{percent_across(second)}%" x2="{percent_across(second)}%" y2="100%"/>
      }
      for mark in row.marks {
        <circle
          class="mark"
          cx="{percent_across(mark.seconds)}%"
          cy={row.y(mark)}
          r={marks.radius}
        />
      }
      if row.marks.first_where(mark => mark.position == @picked) is some(mark) {
        <circle
          class="picked"
          cx="{percent_across(mark.seconds)}%"
          cy={row.y(mark)}
          r={marks.radius + 2}
        />
      }
    </svg>
  </div>
}

fn channels(home: Site?) -> (u8, u8, u8) {
  if home is some(site) { factions.channels(site) } else { (200, 194, 184) }
}
