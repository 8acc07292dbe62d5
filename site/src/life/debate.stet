// The election, played out in space and time. This decides when each scout tries a move, from what
// she can sense around her, and the Election decides what comes of it.
import random { Rng }
import shading { Vec2 }
import ../rules/day { steps_per_second }
import ../rules/election { Election, ScoutId, full_honey, scout_count }
import ../rules/hollow { Hollow, Percent, Site }
import ../rules/scout { Move, Scout, Task }
import ./body { Body, run_seconds }
import ./stage

pub const step_seconds: F32 = 1 / F32(steps_per_second)
pub const signal_seconds: F32 = 2.2

pub const steps_per_gram = 6

// How far a dance carries across the cluster, and how near a searcher must come to notice a door.
pub const earshot: F32 = 10
const eyesight: F32 = 11

const search_chance = 0.035
const give_up_chance = 0.4

// The liveliest dance has this chance of a recruit at each run, and a tepid one has far less.
const best_recruit_chance = 0.25

// Two scouts may rate the same hollow this many points above and below its quality.
const whim = 8

// Scouts grow less choosy as the honey goes, and by the end they add this much to every rating.
const desperation = 25

// What can be seen spreading from a waggle run for a site, a butt, or the call to take off.
pub type Message = dance(Site) | stop | piping
pub data Signal { message: Message, at: Vec2, age: F32 = 0 }

// The hollows, and where the scouts were, when time last passed.
data Snapshot { hollows: Map<Site, Hollow>, bodies: List<Body> } where bodies.size == scout_count

// `before_carving` is kept until the next step, or until a carving puts the hollows back.
pub type Debate {
  pub election: Election,
  pub allows_butting: Bool = true,
  pub readonly bodies: List<Body>,
  pub readonly signals: List<Signal> = [],
  pub readonly steps: Int = 0,
  rng: Rng,
  before_carving: Snapshot? = none,
} where bodies.size == scout_count

pub fn Debate.new(take election: Election, seed: Int) -> Debate {
  var rng = random.new(seed), bodies = List<Body>()
  while bodies.size < scout_count {
    seat = stage.place_on_cluster(edit rng)
    quirk = F32(rng.float()) * 100
    if not is_good_seat(seat) { continue }
    bodies.push(Body(seat, quirk))
  }

  Debate { election, bodies, rng }
}

fn is_good_seat(at: Vec2) -> Bool {
  stage.depth_in_cluster(at) > 0.12 and at.y > stage.cluster_top.y + 2
}

fn shift_seat(edit body: Body, edit rng: Rng) {
  nearby = body.seat + stage.place_in_circle(edit rng) * 4
  if is_good_seat(nearby) { body.seat = nearby }
}

// Walls that close in take the scouts inside along with them. Each reshaping starts from where they
// were at the last step, so until the next one they go back with the walls.
pub fn Debate.carve(edit self, site: Site, hollow: Hollow) {
  claim every paused: Debate {
    if (old self).is_reshaped_from(paused) { @is_reshaped_from(paused) }
  }

  if @election.outcome != :open { return }
  before = @before_carving.take() else Snapshot { hollows: @election.hollows, bodies: @bodies }
  @election.carve(site, hollow)
  spec start = self
  spec kept = before
  for id in 0..scout_count {
    invariant identical(self, Debate { ..start, bodies: @bodies })
    invariant every other in 0..scout_count {
      if other >= id or @election.scouts[other].task != :inspecting(site) {
        identical(@bodies[other], start.bodies[other])
      } else if before.hollows.get(site) == hollow {
        identical(@bodies[other], before.bodies[other])
      }
    }

    if @task(id) != :inspecting(site) { continue }
    @bodies[id] = before.bodies[id]
    if before.hollows.get(site) != hollow { @confine(id) }
  }

  if @election.hollows != before.hollows { @before_carving = before }
  prove every paused: Debate {
    if (old self).is_reshaped_from(paused) {
      kept.hollows == paused.election.hollows and identical(kept.bodies, paused.bodies)
    }
  }
}

// Whoever counts toward a quorum has to be seen in the hollow or its doorway.
fn Debate.confine(edit self, id: ScoutId) {
  :inspecting(site) = @task(id) else return
  cavity = stage.cavity(site, @inspected_hollow(site))
  edit body = @bodies[id]
  (body.at, body.goal) = (cavity.confine(body.at), cavity.confine(body.goal))
}

fn Debate.inspected_hollow(self, site: Site) -> Hollow {
  @election.hollows.get(site) else panic("a scout is inside a solid tree")
}

pub fn Debate.step(edit self, is_piping: Bool = false) {
  claim identical(@election.hollows, old @election.hollows)
  claim @election.quorum == old @election.quorum and @allows_butting == old @allows_butting
  claim if old @election.outcome != :open {
    identical(@election, old @election) and @steps == old @steps
  }

  claim if old @election.outcome == :open { @before_carving is none }
  claim if @election.outcome == :open {
    meal = if @steps % steps_per_gram == 0 { 1 } else { 0 }
    @steps == old @steps + 1 and @election.honey == old @election.honey - meal
  }

  for edit body in @bodies { body.pull_trail(step_seconds) }
  for edit signal in @signals { signal.age += step_seconds }
  @signals.retain(signal => signal.age < signal_seconds)
  if @election.outcome != :open { return @gather(is_piping) }

  @steps += 1
  @before_carving = none
  for id in 0..scout_count { @step_scout(id) }
  for id in 0..scout_count { @confine(id) }
  if @steps % steps_per_gram == 0 { @election.eat(1) }
}

fn Debate.step_scout(edit self, id: ScoutId) {
  @bodies[id].wait -= step_seconds
  match @task(id) {
    :resting => if @election.scouts[id].backs is some(site) { @heckle(id, site) } else { @idle(id) }
    :searching => @search(id)
    :watching(site) => @watch(id, site)
    :flying_to(_) => if @fly(id) { @act(id, :enter) }
    :inspecting(site) => @inspect(id, site)
    :flying_home => {
      @bodies[id].goal = @bodies[id].seat
      if @fly(id) { @act(id, :land) }
    }
    :dancing(site) => @dance(id, site)
  }
}

// Tries a move, and gives her a goal and a time for the task that it leaves her with.
fn Debate.act(edit self, id: ScoutId, move: Move) {
  proved require move != :get_butted or @allows_butting

  @election.act(id, move)
  (goal, wait) = @plan(@task(id), @bodies[id].seat)
  (@bodies[id].goal, @bodies[id].wait) = (goal, wait)
}

fn Debate.plan(edit self, task: Task, seat: Vec2) -> (Vec2, F32) {
  match task {
    :searching => (stage.place_in_wood(edit @rng), 0)
    :flying_to(site) => (stage.door(site), 0)
    :inspecting(site) => (stage.trunk(site).heart, 6 + F32(@rng.float()) * 3)
    :dancing(_) => (seat, run_seconds)
    :resting | :watching(_) | :flying_home => (seat, 1.8)
  }
}

// Once it's over, everyone flies home. While they pipe, they dash about to rouse the cluster.
fn Debate.gather(edit self, is_piping: Bool) {
  for edit body in @bodies {
    body.goal = body.seat
    if not body.has_arrived() {
      body.fly(0, step_seconds)
    } else if is_piping {
      shift_seat(edit body, edit @rng)
      if @rng.chance(0.03) { @signals.push(Signal { message: :piping, at: body.at }) }
    }
  }
}

// ## On the cluster

fn Debate.idle(edit self, id: ScoutId) {
  edit body = @bodies[id]
  body.walk(1.6, step_seconds)
  if body.wait > 0 { return }

  shift_seat(edit body, edit @rng)
  (body.goal, body.wait) = (body.seat, 2 + F32(@rng.float()) * 3)
  if @rng.chance(search_chance) { @act(id, :search) }
}

fn Debate.watch(edit self, id: ScoutId, site: Site) {
  edit body = @bodies[id]
  body.walk(if (body.goal - body.at).length() > 3 { 5 } else { 0 }, step_seconds)
  if body.wait <= 0 { @act(id, :visit(site)) }
}

fn Debate.dance(edit self, id: ScoutId, site: Site) {
  @bodies[id].dance(stage.door(site), @election.scouts[id].runs_left % 2 == 0)
  if @bodies[id].wait > 0 { return }

  seat = @bodies[id].seat
  @signals.push(Signal { message: :dance(site), at: seat })
  recruit_chance = (F64(@election.scouts[id].zeal) / 100).powi(2) * best_recruit_chance
  if @rng.chance(recruit_chance) and @nearest(seat, is_idle) is some(recruit) {
    @act(recruit, :watch(site))
    @bodies[recruit].goal = seat
  }

  @act(id, :waggle)
}

fn is_idle(scout: Scout) -> Bool { scout.task == :resting and scout.backs is none }

// Before she returns to her own hollow, a backer charges at a rival who is dancing nearby.
fn Debate.heckle(edit self, id: ScoutId, site: Site) {
  if @bodies[id].wait <= 0 { return @act(id, :visit(site)) }
  if not @allows_butting { return }
  rival =
    @nearest(@bodies[id].at, scout => scout.task is :dancing(other) and other != site) else return

  target = @bodies[rival].at
  @bodies[id].goal = target
  @bodies[id].walk(4, step_seconds)
  if (target - @bodies[id].at).length() < 1.8 {
    @signals.push(Signal { message: :stop, at: target })
    @act(rival, :get_butted)
    @act(id, :visit(site))

    // The rival is too shaken to butt back.
    @bodies[rival].wait = 0
  }
}

// The nearest scout within earshot who passes a test.
pub fn Debate.nearest(self, at: Vec2, is_wanted: fn(Scout) -> Bool) -> ScoutId? {
  var found: ScoutId? = none, least = earshot
  for id in 0..scout_count {
    distance = (@bodies[id].at - at).length()
    if distance < least and is_wanted(@election.scouts[id]) { (found, least) = (id, distance) }
  }

  found
}

// ## In the wood

// Returns whether she has arrived.
fn Debate.fly(edit self, id: ScoutId) -> Bool {
  @bodies[id].fly(F32(@steps) * step_seconds, step_seconds)
  @bodies[id].has_arrived()
}

fn Debate.search(edit self, id: ScoutId) {
  if not @fly(id) { return }
  in_sight =
    @election.hollows.keys().filter(site => (stage.door(site) - @bodies[id].at).length() < eyesight)
  if @rng.choice(in_sight) is some(site) {
    @act(id, :visit(site))
  } else if @rng.chance(give_up_chance) {
    @act(id, :turn_back)
  } else {
    @bodies[id].goal = stage.place_in_wood(edit @rng)
  }
}

// She paces about to measure the hollow, and makes up her mind when she's back at its door.
fn Debate.inspect(edit self, id: ScoutId, site: Site) {
  hollow = @inspected_hollow(site)
  edit body = @bodies[id]
  if body.wait <= 0 { body.goal = stage.door(site) }
  body.walk(if body.wait <= 0 { 10 } else { 5 }, step_seconds)
  if not body.has_arrived() { return }

  if body.wait > 0 {
    body.goal = stage.cavity(site, hollow).place_inside(edit @rng)
  } else {
    appeal = @rate(hollow)
    @act(id, :judge(appeal))
  }
}

fn Debate.rate(edit self, hollow: Hollow) -> Percent {
  hunger = desperation * (full_honey - @election.honey) / full_honey
  (hollow.quality() + hunger + @rng.between(-whim, whim)).clamp(0, 100)
}

pub fn Debate.is_flying(self, id: ScoutId) -> Bool {
  if @election.outcome != :open { return not @bodies[id].has_arrived() }
  @task(id) is :searching | :flying_to(_) | :flying_home
}

fn Debate.task(self, id: ScoutId) -> Task { @election.scouts[id].task }

// ## For the proof that a reshaping leaves no trace

// It differs from `paused` only in its hollows, and in the scouts inside those that differ.
pub spec fn Debate.is_reshaped_from(self, paused: Debate) -> Bool {
  (now, was) = (@election.hollows, paused.election.hollows)
  is_kept = match @before_carving {
    some(kept) => now != was and kept.hollows == was and identical(kept.bodies, paused.bodies)
    none => now == was
  }

  is_kept
    and identical(self, Debate {
      ..paused,
      election: @election,
      bodies: @bodies,
      before_carving: @before_carving,
    })
    and @election.is_carved_from(paused.election)
    and every id in 0..scout_count {
      (@election.scouts[id].task is :inspecting(site) and now.get(site) != was.get(site))
        or identical(@bodies[id], paused.bodies[id])
    }
}

pub proof fn same_hollows_same_debate(debate: Debate, paused: Debate) {
  require paused.is_reshaped_from(paused) and debate.is_reshaped_from(paused)
  require debate.election.hollows == paused.election.hollows
  claim identical(debate, paused)

  maps_go_by_entries()
}
