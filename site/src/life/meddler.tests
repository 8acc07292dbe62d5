// A viewer who meddles, for tests of what has to hold all the while.
import ../rules/day { steps_per_second }
import ../rules/election { Quorum }
import ../rules/hollow { Hollow, Site }
import ./setup { Setting, Setup }
import ./world { World }

pub type Finger = Int where 1 <= it <= 2

pub type Meddling =
  | carve(Site, Hollow)
  | fill_in(Site)
  | set_quorum(Quorum)
  | allow_butting(Bool)
  | grab(Finger, Setting)
  | release(Finger)
  | undo
  | call_swarm

pub fn meddle(edit wood: World, meddling: Meddling) {
  match meddling {
    :carve(site, shape) => wood.carve(site, shape)
    :fill_in(site) => wood.fill_in(site)
    :set_quorum(quorum) => wood.set_quorum(quorum)
    :allow_butting(allows) => wood.allow_butting(allows)
    :grab(finger, setting) => wood.grab(finger, setting)
    :release(finger) => wood.release(finger)
    :undo => wood.undo()
    :call_swarm => wood.call_swarm()
  }
}

pub type Seconds = Int where 0 <= it <= 15

// What the viewer does, and how long they then watch.
pub type Script = List<(Meddling, Seconds)> where it.size <= 12

// A generated script seldom gets this far. The first swarm loses a hollow that it backs and gets it
// back, has others reshaped around it, and is cut short by a quorum that's already met.
pub const busy_script: Script = [
  (:set_quorum(40), 5),
  (:fill_in(:oak), 0),
  (:carve(:oak, Hollow { liters: 40, exposure: 0 }), 15),
  (:carve(:pine, Hollow { liters: 100, exposure: 0 }), 5),
  (:carve(:pine, Hollow { liters: 10, exposure: 100 }), 10),
  (:carve(:birch, Hollow { liters: 40, exposure: 0 }), 15),
  (:set_quorum(2), 0),
  (:fill_in(:oak), 0),
  (:set_quorum(7), 15),
  (:carve(:cherry, Hollow { liters: 40, exposure: 0 }), 15),
  (:allow_butting(false), 15),
  (:fill_in(:birch), 15),
]

// Plays a script on a debate that's well under way. It looks after every step and every meddling.
pub fn watch<E>(script: Script, seed: Int, look: fn(World) fails E) {
  hollows = setup.hollows_of([(:oak, 40, 30), (:pine, 40, 20), (:willow, 40, 10)])
  var wood = World(Setup { hollows }, seed)
  watch_for(edit wood, 35, look)
  for (meddling, seconds) in script {
    meddle(edit wood, meddling)
    look(wood)
    watch_for(edit wood, seconds, look)
  }
}

fn watch_for<E>(edit wood: World, seconds: Int, look: fn(World) fails E) {
  for _ in 0..seconds * steps_per_second {
    wood.step()
    look(wood)
  }
}

test "the busy script fills in a hollow that has backers, and sees a swarm off and another arrive" {
  var was_backed = false, lost_backers = false, saw_dawn = false
  watch(busy_script, 1, wood => {
    vote = wood.debate.election
    if was_backed and not vote.hollows.has(:oak) and wood.day.steps > 0 { lost_backers = true }
    was_backed = vote.scouts.any(scout => scout.backs == :oak)
    if wood.day.steps == 0 {
      saw_dawn = wood.chronicle.results.map(past => past.quorum) == [2]
    }
  })

  expect lost_backers and saw_dawn
}
