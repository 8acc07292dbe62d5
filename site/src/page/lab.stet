// The page's trials. Their elections are held on another core, whatever the stage is doing.
import worker
import widgets/toasts
import ../life/setup { Setup }
import ../life/trial { Trials }
import ../life/unseen

// These seeds are far above any that the stage will reach.
pub var trials = Trials(2_000_000_000 + Random.below(1_000_000_000))

pub fn start(setup: Setup) { @trials.start(setup) }

pub fn stop() { @trials.stop() }

task hold_elections {
  run while @trials.running() is not none

  while @trials.running() is some(running) {
    (offer, seed) = (copy running.setup, running.next_seed())
    swarm = await worker.run(() => unseen.hold_election(offer, seed)) else {
      toasts.show(
        "The trial has stopped, because part of the page couldn't be loaded.",
        kind: :error,
      )
      return stop()
    }

    @trials.record(swarm)
  }
}
