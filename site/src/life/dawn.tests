// Which dawns bring new hollows, against a plain model of the written rule.
import ../rules/hollow { Hollow, Site }
import ./world { World, run_until, world_with }

// Each tree has its own finger. A notch is a shape, and notch 0 is the one that the day began with.
type Tree = oak | birch
type Notch = Int where 0 <= it <= 1
type Path = List<Notch> where it.size <= 3

type Act =
  | hold(Tree, Path)
  | lift(Tree)
  | press_key(Tree, Notch)
  | flip
  | undo
  | close
  | new_swarm
  | dawn

type Acts = List<Act> where it.size <= 10

// `changes` counts the finished changes to hollows that haven't been undone, and `held` has where
// each drag began.
data Model {
  morning: Map<Site, Hollow>,
  changes: Int = 0,
  held: Map<Site, Hollow?> = Map(),
  is_kept: Bool = false,
}

table site_of(tree: Tree) -> Site {
  :oak   => :oak
  :birch => :birch
}

fn shape_to(edit wood: World, model: Model, site: Site, notch: Notch) {
  if notch == 1 {
    wood.carve(site, Hollow { liters: 80, exposure: 0 })
  } else if model.morning.get(site) is some(shape) {
    wood.carve(site, shape)
  } else {
    wood.fill_in(site)
  }
}

fn begin_next_day(edit wood: World, edit model: Model, is_dawn: Bool) {
  if is_dawn { run_to_close(edit wood) }
  shown = copy wood.setup.hollows
  is_touched = model.changes > 0 or model.held.any((site, start) => shown.get(site) != start)
  if is_touched or shown != wood.debate.election.hollows { model.is_kept = true }
  if is_dawn { run_until(edit wood, :arriving) } else { wood.call_swarm() }

  model.morning = wood.debate.election.hollows
  expect (model.morning != shown) == (is_dawn and not model.is_kept)
  for site in model.held.keys() { model.held[site] = model.morning.get(site) }
}

fn run_to_close(edit wood: World) {
  while wood.debate.election.outcome == :open { wood.step() }
}

fn play(edit wood: World, edit model: Model, act: Act) {
  before = copy wood.setup.hollows
  match act {
    :hold(tree, path) => {
      site = site_of(tree)
      if not model.held.has(site) {
        wood.grab(Int(tree), :hollow(site))
        model.held[site] = before.get(site)
      }

      for notch in path { shape_to(edit wood, model, site, notch) }
    }
    :lift(tree) => {
      wood.release(Int(tree))
      start = model.held.swap_remove(site_of(tree)) else return
      if before.get(site_of(tree)) != start { model.changes += 1 }
    }
    :press_key(tree, notch) => {
      shape_to(edit wood, model, site_of(tree), notch)
      if wood.setup.hollows != before and not model.held.has(site_of(tree)) { model.changes += 1 }
    }
    :flip => wood.allow_butting(not wood.setup.allows_butting)
    :undo => {
      wood.undo()
      if wood.setup.hollows != before { model.changes -= 1 }
    }
    :close => run_to_close(edit wood)
    :new_swarm | :dawn => begin_next_day(edit wood, edit model, act == :dawn)
  }
}

fn expect_dawns_to_follow(acts: [Act]) {
  var wood = world_with([:oak, :pine, :cherry, :willow])
  var model = Model { morning: wood.setup.hollows }
  wood.set_quorum(2)  // That keeps the debates short.
  for act in acts + [Act.dawn] { play(edit wood, edit model, act) }
}

test "a dawn brings new hollows just if the wood is untouched and no change is waiting" (
  acts: Acts,
) {
  set_time_limit(2m)
  expect_dawns_to_follow(acts)
}

test "that holds of drags that overlap, or that outlast the close or the swarm" {
  overlapping: List<Act> = [:hold(:oak, [1]), :hold(:birch, [1]), :hold(:oak, [0])]
  endings: List<List<Act>> = [
    [:hold(:birch, [0])],
    [:lift(:oak), :hold(:birch, [0]), :lift(:birch)],
    [:lift(:oak), :lift(:birch), :undo],
    [:lift(:birch), :lift(:oak), :undo],
    [:hold(:oak, [1]), :lift(:birch), :lift(:oak), :undo],
    [:hold(:birch, [0]), :new_swarm],
    [:new_swarm, :lift(:oak), :lift(:birch)],
    [:close, :hold(:birch, [0]), :dawn],
  ]
  expect_dawns_to_follow(overlapping + endings[each(0..8)])
}
