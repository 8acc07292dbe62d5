// The controls for time, and for the election's rules.
import icons { Icon }
import widgets/dialog { Dialog }
import widgets/menus
import widgets/toasts
import ../life/setup { Lesson, Setup }
import ../life/undo { Checkpoint }
import ./guide { Guide }
import ./hand
import ./results { Results }
import ./session
import ./trials { Trials }

// Each goes on its label for the pointer, and on its field for the keyboard.
const quorum_tip = "How many scouts must be inside one hollow at once, and how many must back it. A few decide quickly, and many decide well."

const butting_tip =
  "Scouts butt rival dancers to cut their dances short, which helps to break a tie."

pub view Toolbar() {
  var open_dialog: Text? = none
  live setup = session.current.setup

  <footer class="toolbar">
    <div class="row">
      <button
        class="icon"
        aria-label={if session.is_paused { "Play" } else { "Pause" }}
        data-tip="Pause or play"
        data-tip-keys="P"
        on.click={session.toggle_pause()}
      >
        <Icon name={if session.is_paused { icons.play } else { icons.pause }}/>
      </button>
      <div class="segmented" role="group" aria-label="Speed">
        for speed in [1, 3, 8] {
          <button aria-pressed={session.speed == speed} on.click={session.set_speed(speed)}>
            "{speed}×"
          </button>
        }
      </div>
    </div>
    <label data-tip={quorum_tip}>
      <span class="quorum">"Quorum {@setup.quorum}"</span>
      <input
        type="range"
        aria-label="Quorum"
        data-tip={quorum_tip}
        min="2"
        max="40"
        value={@setup.quorum}
        on.pointerdown={hand.grab(event, :quorum)}
        on.input={session.set_quorum(value)}
      />
    </label>
    <label data-tip={butting_tip}>
      <input
        type="checkbox"
        role="switch"
        data-tip={butting_tip}
        checked={@setup.allows_butting}
        on.change={session.allow_butting(checked)}
      />
      "Head-butts"
    </label>
    <UndoButton/>
    <div class="row end">
      <DialogButton title="Guide" icon={icons.book_open} open={edit @open_dialog}>
        <Guide/>
      </DialogButton>
      <DialogButton title="Results" icon={icons.list_ordered} open={edit @open_dialog}>
        <Results/>
      </DialogButton>
      <DialogButton title="Trials" icon={icons.chart_scatter} open={edit @open_dialog}>
        <Trials on.watch={@open_dialog = none}/>
      </DialogButton>
      <Experiments/>
      <button
        class="primary"
        data-tip="Start again with the same hollows"
        data-tip-keys="N"
        on.click={session.call_swarm()}
      >
        "New swarm"
      </button>
    </div>
  </footer>
}

view UndoButton() {
  live tip = session.current.undoable().map(before => describe_undo(before, session.current.setup))

  <button disabled={@tip is none} data-tip={@tip} data-tip-keys="U" on.click={session.undo()}>
    <Icon name={icons.undo_2}/>"Undo"
  </button>
}

fn describe_undo(before: Checkpoint, now: Setup) -> Text {
  match before.setting {
    :hollow(site) if not now.hollows.has(site) => "Undo filling in the {site.name}"
    :hollow(site) if not before.setup.hollows.has(site) => "Undo carving the {site.name}"
    :hollow(site) => "Undo reshaping the {site.name}"
    :quorum => "Undo changing the quorum from {before.setup.quorum} to {now.quorum}"
    :butting => "Undo turning head-butts {if now.allows_butting { "on" } else { "off" }}"
  }
}

view Experiments() {
  fn begin(lesson: Lesson) {
    session.begin(lesson)
    toasts.show(lesson.question, duration: 9s)
  }

  <menus.Menu>
    view label() { <Icon name={icons.flask_conical}/>"Experiments" }
    for lesson in Lesson.all {
      <menus.MenuItem on.click={begin(lesson)}>{lesson.title}</menus.MenuItem>
    }
  </menus.Menu>
}

// `open` is the title of the dialog that's open.
view DialogButton(title: Str, icon: icons.Drawing, edit open: Text?, children: view()) {
  <button class="ghost" on.click={@open = title}><Icon name={icon}/>{title}</button>
  if @open == title {
    <Dialog aria-label={title} on.close={@open = none}>
      <h2>{title}</h2>
      children()
      <footer><button on.click={@open = none}>"Close"</button></footer>
    </Dialog>
  }
}
