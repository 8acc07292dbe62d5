// The page: it finds a GPU, and then moves the world on and draws it at each frame.
import browser
import gpu
import graphics
import site { Config }
import widgets/shortcuts { Command }
import widgets/toasts { ToastList }
import widgets/tooltips { Tooltips }
import ./page/diary
import ./page/hand
import ./page/narration
import ./page/placards { SitePlacard, SwarmPlacard }
import ./page/session
import ./page/toolbar { Toolbar }
import ./picture/scene { Scene }
import ./rules/hollow { Site }

// A trial's elections run five times as fast in Wasm, with the same answers.
const config = Config { wasm: ["site/src/life/unseen"] }

type Shortcut = pause | undo | new_swarm | next_scout | previous_scout | let_go

const commands = [
  Command { id: Shortcut.pause, label: "Pause or play", keys: "p" },
  Command { id: Shortcut.undo, label: "Undo", keys: "u" },
  Command { id: Shortcut.new_swarm, label: "New swarm", keys: "n" },
  Command { id: Shortcut.next_scout, label: "Follow the next scout", keys: "f" },
  Command { id: Shortcut.previous_scout, label: "Follow the previous scout", keys: "shift+f" },
  Command { id: Shortcut.let_go, label: "Let her go", keys: "l" },
]

var keyboard = shortcuts.Listener()
var screen: HTMLCanvasElement? = none
var has_gpu: Bool? = none

// A browser may take its GPU away, as after a long sleep, and then have none for a while.
task find_gpu {
  loop {
    @has_gpu = await gpu.start()
    if @has_gpu == true {
      await gpu.lost()
      @has_gpu = none
    }

    await sleep(2s)
  }
}

task play {
  run while @has_gpu == true and @screen is some(canvas)

  picture = Scene()
  var last_frame = await Window.next_frame()
  loop {
    now = await Window.next_frame()

    // A hidden tab gets no frames, so the gap is limited.
    seconds = min((now - last_frame) / 1000, 0.25)
    last_frame = now
    hand.pass_time(seconds)
    session.pass_time(seconds)
    graphics.resize_to_display(canvas)
    picture.draw(canvas, session.current, hand.attention)
  }
}

fn press_key(event: KeyEvent) {
  shortcut = @keyboard.press(event, commands) else return
  match shortcut {
    :pause => session.toggle_pause()
    :undo => session.undo()
    :new_swarm => session.call_swarm()
    :next_scout => hand.follow_another(1)
    :previous_scout => hand.follow_another(-1)
    :let_go => hand.let_go()
  }
}

view Page() {
  <main class="dark" on.mount={hand.listen_for_releases()} on.keydown={press_key(event)}>
    <div class="scene">
      <canvas
        role="img"
        aria-label="A swarm of bees hangs from a branch, and its scouts fly to and from five trees."
        class.carvable={hand.hovered is not none}
        on.mount={@screen = element}
        on.pointerdown={hand.press(event)}
        on.pointermove={hand.move(event)}
        on.pointerup={hand.release(event)}
        on.pointercancel={hand.leave(event)}
        on.pointerleave={hand.leave(event)}
      ></canvas>
      <div class="stage">
        <h1>"The Swarm Holds an Election"</h1>
        if session.current.replay is some(replay) {
          <p class="replay" class.what-if={replay.is_what_if} role="status">
            {narration.label(replay)}
          </p>
        }
        <p class="narration" role="status">{narration.describe(session.current)}</p>
        if narration.left_alone(session.current) is some(recorded) {
          <p class="narration left-alone" role="status">{recorded}</p>
        } else if hand.followed is some(id) {
          <p class="narration diary">
            {diary.describe(id, session.current.debate.election.scouts[id])}
          </p>
        }
        <SwarmPlacard/>
        for site in Site.all { <SitePlacard site={site}/> }
      </div>
    </div>
    <Toolbar/>
    <Tooltips/>
    <ToastList/>
    if @has_gpu == false {
      <p class="no-gpu">"This page needs a browser that has WebGPU."</p>
    }
  </main>
}
