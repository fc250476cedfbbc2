// Runs detectors on a hostile network, and judges each finding by what a model that sees the whole
// cluster knows. The model is written from the spec, and uses only the package's public types.

import deadlock {
  Deadlock, Detector, Envelope, Finding, Need, NodeId, Output, Stake, Task, Timing, WaitId,
}
import random { Rng }

import ./timed { is_reply, tasks_of }
import /src/messages { read_message }
import /src/packed_tips { unpack }

const node_count = 3
const longest_period = 10s
const costs: List<Stake> = [:cost(0), :cost(0), :cost(-1), :cost(1)]
const half_protected: List<Stake> = [:cost(0), :cost(1), :protected, :protected]

// A grant is in `granted` from the moment that it's given.
type TrueWait {
  id: WaitId,
  needed: Int,
  awaited: Set<Task>,
  stake: Stake,
  granted: Set<Task> = Set(),
}

// Some tasks' waits at one moment.
type Waits = Map<Task, TrueWait>

type Node {
  detector: Detector,
  // The waits that were truly stuck at each moment since its last probe ended.
  history: List<Waits> = [],
  // The tasks that have kept each other stuck for all of that time. A probe may miss a deadlock
  // that forms while it runs, but not these.
  lasting: Set<Task> = Set(),
  // The nodes that it has been told to forget since it started.
  forgotten: Set<NodeId> = Set(),
}

type World {
  rng: Rng,
  now: MonotonicTime,
  nodes: Map<NodeId, Node>,
  // How many nodes have left for good, each to be replaced by one with a new id.
  departures: Size = 0,
  tasks: List<Task>,
  // Each wait gets one of these afresh.
  stakes: List<Stake>,
  // Stakes have their own generator, so that a seed that was kept still gives the same run.
  stake_rng: Rng,
  waits: Waits = Map(),
  ended: List<WaitId> = [],
  // If so, a task's wait gets a new stake before each tick and each message.
  keeps_restaking: Bool = false,
  // All the stakes that a wait may be read at, if it has had several or is a retry in a dispute.
  restaked: Map<WaitId, Set<Stake>> = Map(),
  // How each task's waits have begun, since nodes were first seen to disagree about it.
  disputed: Map<Task, List<TrueWait>> = Map(),
  // In a calm, this task times out and waits again between any two messages.
  restless: Task? = none,
  // In a calm, these do so just before the nodes tick, so their waits are never long.
  hasty: List<Task> = [],
  network: List<Envelope> = [],
  // The tasks that have been reported as unbreakable since the operator last looked.
  alarms: Set<Task> = Set(),
  kinds_found: Set<Text> = Set(),
  cleared: Set<WaitId> = Set(),
  answers_cut_short: Size = 0,
}

// Each node numbers its tasks from 0, so only their nodes tell some of them apart.
fn World.new(seed: Int, task_count: Size, stakes: [Stake] = costs) -> World {
  var world = World {
    rng: random.new(seed),
    stake_rng: random.new(~seed),
    stakes,
    now: Clock.monotonic(),
    nodes: Map(),
    tasks: List.filled_by(task_count, at => Task {
      number: at / node_count,
      node: at % node_count,
    }),
  }

  for node in 0..node_count { world.start_node(node) }
  world
}

// Nodes differ in their timing, so that one's probe can outrun another's grants.
fn World.start_node(edit self, node: NodeId) {
  periods = [50ms, 500ms, longest_period]
  timing = Timing {
    probe_after: periods[@rng.below(2)],
    resend_after: periods[@rng.below(3)],
    give_up_after: 2s,
  }

  @nodes[node] = Node { detector: Detector(node, @rng.below(1 << 50), timing) }
}

// Those of the waits that could never be satisfied, even if all other tasks proceeded.
fn stuck_among(take waits: Waits) -> Waits {
  loop {
    free = waits.keys().filter(task => waits[task].could_be_satisfied(waits))
    if free.is_empty() { return waits }
    for task in free { waits.swap_remove(task) }
  }
}

fn TrueWait.is_satisfied(self) -> Bool { @granted.size >= @needed }

fn TrueWait.could_be_satisfied(self, blocked: Waits) -> Bool {
  @awaited.count(giver => @granted.has(giver) or not blocked.has(giver)) >= @needed
}

// The tasks that one is still waiting for, directly or through others of these.
fn awaited_through(waits: Waits, waiter: Task) -> Set<Task> {
  var reached = Set<Task>(), pending: List<Task> = [waiter]
  while pending.pop() is some(task) {
    wait = waits.get(task) else continue
    for giver in wait.awaited.difference(wait.granted) {
      if reached.add(giver) { pending.push(giver) }
    }
  }

  reached
}

// Whether the tasks keep each other stuck, and each waits for all the rest.
fn is_knot_in(waits: Waits, tasks: Set<Task>) -> Bool {
  own = stuck_among(waits.filter((task, _) => tasks.has(task)))
  not own.is_empty() and tasks.all(task => awaited_through(own, task).has_all(tasks))
}

fn is_unbreakable_in(waits: Waits, tasks: Set<Task>) -> Bool {
  is_knot_in(waits.filter((_, wait) => wait.stake is :protected), tasks)
}

// Whether it's a knot, whose victims are just enough of its waits to free the others.
fn is_deadlock_in(waits: Waits, found: Deadlock) -> Bool {
  if found.victims.any(victim => waits.get(victim.task)?.id != victim) { return false }
  own = waits.filter((task, _) => found.stuck.has(task))
  victims = tasks_of(found.victims)
  is_knot_in(own, found.stuck)
    and victims == victims_by_turns(own)
    and is_freed_by(own, victims)
    and victims.all(spared => not is_freed_by(own, victims.filter(victim => victim != spared)))
}

// These depend on nothing but the waits, so nodes that find the same ones have to agree.
fn victims_by_turns(waits: Waits) -> List<Task> {
  var spared = waits.filter((_, wait) => wait.stake is :protected), victims = List<Task>()
  turns =
    waits.filter_map((task, wait) => if wait.stake is :cost(cost) { (-cost, task) } else { none })
  for (_, task) in turns.sorted() {
    spared[task] = waits[task]
    if not stuck_among(spared).is_empty() {
      spared.swap_remove(task)
      victims.push(task)
    }
  }

  victims.sorted()
}

fn is_freed_by(waits: Waits, aborted: [Task]) -> Bool {
  stuck_among(waits.filter((task, _) => not aborted.has(task))).is_empty()
}

fn World.stuck(self) -> Waits { stuck_among(@waits) }

fn World.remember(edit self) {
  stuck = @stuck()
  for _, edit node in @nodes {
    if node.history.last() == stuck { continue }
    node.history.push(stuck)
    node.lasting = Set.of(stuck_among(stuck.filter((task, _) => node.lasting.has(task))).keys())
  }
}

fn World.any_task(edit self) -> Task { @tasks[@rng.below(@tasks.size)] }

// A task that's running grants a wait or begins one, and one that has enough grants resumes.
fn World.run_task(edit self, task: Task) {
  if @waits.get(task) is some(wait) {
    if wait.is_satisfied() { @end_wait(task) }
    return
  }

  other = @any_task()
  if @waits.get(other) is some(wait) and wait.awaited.has(task) {
    @grant(task, wait.id)
  } else {
    @begin_wait(task)
  }
}

fn World.grant(edit self, giver: Task, id: WaitId) {
  @nodes[giver.node].detector.grant(giver, id)
  if edit @waits.get(id.task) is some(wait) and wait.id == id and wait.awaited.has(giver) {
    wait.granted.add(giver)
    @remember()
  }
}

// The waiter may have begun another wait by now, for the same giver.
fn World.grant_too_late(edit self, giver: Task) {
  if @rng.choice(@ended.last_items(@tasks.size)) is some(id) { @grant(giver, id) }
}

// The giver may not be awaited, may have granted already, or may be waiting itself, as an aborted
// task is if it releases its locks first.
fn World.grant_out_of_turn(edit self, giver: Task) {
  other = @any_task()
  if @waits.get(other) is some(wait) { @grant(giver, wait.id) }
}

fn World.begin_wait(edit self, task: Task) {
  var awaited = Set<Task>()
  for _ in 0..=@rng.below(3) { awaited.add(@any_task()) }

  // Tasks that await themselves would crowd out the other deadlocks, unless they were rare.
  if awaited.has(task) and @rng.below(10) > 0 { return }
  @block(task, 1 + @rng.below(awaited.size), awaited)
}

fn World.block(edit self, task: Task, needed: Int, take awaited: Set<Task>) {
  need: Need = if needed == awaited.size {
    :all
  } else if needed == 1 {
    :any
  } else {
    :at_least(needed)
  }

  stake = @stakes[@stake_rng.below(@stakes.size)]
  id = @nodes[task.node].detector.begin_wait(task, need, awaited.keys(), @now, stake)
  @waits[task] = TrueWait { id, needed, awaited, stake }
  if stake is :cost(_) and edit @disputed.get(task) is some(retries) {
    retries.push(@waits[task])
    @restaked[id] = Set.of(retries.filter(each => each.awaited == awaited).map(each => each.stake))
  }

  @remember()
}

// Makes a ring that goes through all of one node's tasks and then the next node's. A few of its
// waits are for a crowd as well, and may be too wide to volunteer at all.
fn World.block_in_a_ring(edit self) {
  ring = @tasks.sorted_by(task => task.node)
  for at, task in ring {
    var awaited = Set.of([ring[(at + 1) % ring.size]])
    if @rng.below(40) == 0 {
      for _ in 0..@rng.below(60) { awaited.add(@any_task()) }
    }

    @block(task, 1 + @rng.below(awaited.size), awaited)
  }
}

fn World.end_wait(edit self, task: Task) {
  wait = @waits.swap_remove(task) else return
  @nodes[task.node].detector.end_wait(wait.id)
  @ended.push(wait.id)
  @remember()
}

fn World.retry(edit self, task: Task) {
  wait = @waits.get(task) else return
  if wait.is_satisfied() { return }
  awaited = wait.awaited.difference(wait.granted)
  needed = wait.needed - wait.granted.size
  @end_wait(task)
  @block(task, needed, awaited)
}

fn World.restake_a_wait(edit self) {
  (task, stake) = (@any_task(), @stakes[@stake_rng.below(@stakes.size)])
  if @ended.last_where(id => id.task == task) is some(id) {
    expect not @nodes[task.node].detector.set_stake(id, stake)
  }

  edit wait = @waits.get(task) else return
  expect @nodes[task.node].detector.set_stake(wait.id, stake)
  @restaked.get_or_insert(wait.id, Set.of([wait.stake])).add(stake)
  wait.stake = stake
}

// Whether this holds for some choice among the stakes that these tasks' waits have had.
fn World.holds_for_some_stakes(
  self,
  take waits: Waits,
  tasks: [Task],
  holds: fn(Waits) -> Bool,
) -> Bool {
  at = tasks.find_where(task => waits.get(task) is some(wait) and @restaked.has(wait.id))
    else return holds(waits)
  for stake in @restaked[waits[tasks[at]].id] {
    waits[tasks[at]].stake = stake
    if @holds_for_some_stakes(waits, tasks[at + 1..], holds) { return true }
  }

  false
}

// Has a task begin and end many waits, so that its node's stamps run ahead of the others'.
fn World.churn(edit self, task: Task) {
  edit detector = @nodes[task.node].detector
  for _ in 0..200 { detector.end_wait(detector.begin_wait(task, :all, [], @now)) }
}

// The node comes back with new tasks, while messages to and from its old self are still about.
fn World.restart(edit self, node: NodeId, new_id: NodeId) {
  @nodes.swap_remove(node)
  @start_node(new_id)
  @waits.retain((task, _) => task.node != node)
  for edit task in @tasks {
    if task.node == node { task = Task { number: task.number + 100, node: new_id } }
  }

  @remember()
}

fn World.replace_node(edit self, departed: NodeId) {
  @restart(departed, node_count + @departures)
  @departures += 1
  for _, edit node in @nodes { node.forget(departed) }
}

// Most nodes hear that it has left, and then it's back under the same id.
fn World.leave_and_return(edit self, absentee: NodeId) {
  for _, edit node in @nodes {
    if @rng.below(4) > 0 { node.forget(absentee) }
  }

  @restart(absentee, absentee)
}

fn Node.forget(edit self, other: NodeId) {
  @detector.forget_node(other)
  @forgotten.add(other)
}

fn Node.restore(edit self, other: NodeId) {
  @detector.restore_node(other)
  @forgotten.swap_remove(other)
}

fn World.tick(edit self, node: NodeId) {
  if @keeps_restaking { @restake_a_wait() }
  output = @nodes[node].detector.tick(@now)
  @act_on(node, output)
}

fn World.deliver(edit self, envelope: Envelope) {
  if @keeps_restaking { @restake_a_wait() }
  edit node = @nodes.get(envelope.to) else return
  output = node.detector.receive(envelope.payload, @now)
  @act_on(envelope.to, output)
}

fn World.act_on(edit self, node: NodeId, output: Output) {
  expect output.messages.all(sent => not @nodes[node].forgotten.has(sent.to) or is_reply(sent))
  @network.extend(output.messages)
  @answers_cut_short += output.messages.count(envelope => @is_cut_short(envelope))
  for envelope in output.messages { @note_disputes(envelope) }
  if output.findings.is_empty() { return }
  for finding in output.findings { @judge(node, finding) }
  stuck = @stuck()
  @nodes[node].lasting = Set.of(stuck.keys())
  @nodes[node].history = [stuck]
}

fn World.note_disputes(edit self, envelope: Envelope) {
  :tips(tips) = read_message(envelope.payload, envelope.to).body else return
  for tip in tips.filter(each => unpack(each).kind is :pinned(_, _) | :dispute(_)) {
    for task in tip.stuck { _ = @disputed.get_or_insert(task, []) }
  }
}

// Whether a new answer leaves out a wait that it leads to on its own node. This only shows that a
// run got so far, and has no part in judging it.
fn World.is_cut_short(self, envelope: Envelope) -> Bool {
  :answer(answer) = read_message(envelope.payload, envelope.to).body else return false
  answer.seen.waits.any((task, wait) => {
    left_out =
      wait.awaited.filter(giver => giver.node == task.node and not answer.seen.waits.has(giver))
    left_out.any(giver => @waits.get(giver) is some(its_wait) and not its_wait.is_satisfied())
  })
}

fn World.judge(edit self, node: NodeId, finding: Finding) {
  @kinds_found.add(match finding {
    :all_clear(clear) => {
      expect clear.all(wait => not @nodes[node].lasting.has(wait.task))
      @cleared.extend(clear)
      "all clear"
    }
    :deadlock(found) => {
      expect @nodes[node].history.any(
        stuck => @holds_for_some_stakes(
          stuck,
          found.stuck.keys(),
          own => is_deadlock_in(own, found),
        )
      )
      for victim in found.victims {
        if not @nodes[node].detector.end_wait(victim) { continue }
        expect @waits[victim.task].id == victim and @waits[victim.task].stake is :cost(_)
        @end_wait(victim.task)
      }

      "deadlock"
    }
    :unbreakable(tasks) => {
      expect @nodes[node].history.any(
        stuck => @holds_for_some_stakes(stuck, tasks.keys(), own => is_unbreakable_in(own, tasks))
      )
      @alarms.add_all(tasks)
      "unbreakable"
    }
    :stuck_behind(tasks) => {
      expect @nodes[node].history.any(stuck => tasks.all(task => stuck.has(task)))
      "stuck behind"
    }
    :voided(_) => "voided"
    :unanswered(_) => "unanswered"
  })
}

// Picks any message, however old, and delivers it, loses it, or delivers it and keeps a copy.
fn World.disturb_a_message(edit self) {
  if @network.is_empty() { return }
  envelope = @network.swap_remove(@rng.below(@network.size))
  fate = @rng.below(10)
  if fate >= 2 { @deliver(envelope) }
  if fate >= 8 { @network.push(envelope) }
}

fn World.run_in_turmoil(edit self, steps: Size) {
  for _ in 0..steps {
    task = @any_task()
    @now += 10ms
    match @rng.below(500) {
      0 => if @rng.below(2) == 0 {
        @restart(task.node, task.node)
      } else {
        @replace_node(task.node)
      }
      1..=2 => @now += 4s
      3..=19 => @end_wait(task)
      20..=29 => @grant_too_late(task)
      30..=34 => @grant_out_of_turn(task)
      35..=199 => @run_task(task)
      200..=299 => @tick(task.node)
      else => @disturb_a_message()
    }
  }
}

// Tasks do nothing but retry or be aborted, and every message arrives. An operator ends the waits
// that are reported as unbreakable.
fn World.run_in_calm(edit self, periods: Size) {
  for _ in 0..periods {
    @now += longest_period
    @answer_alarms()
    for task in copy @hasty { @retry(task) }

    // A second look can put off a probe of long waits by a tick.
    for _ in 0..2 {
      for node in @nodes.keys() { @tick(node) }
      while @network.pop() is some(envelope) {
        if @restless is some(task) { @retry(task) }
        @deliver(envelope)
      }
    }
  }

  @answer_alarms()
}

fn World.answer_alarms(edit self) {
  for task in replace(edit @alarms, Set()) { @end_wait(task) }
}

fn World.expect_to_settle(edit self) {
  // A probe takes a period, and one more for each departed node that it asks. The probes that are
  // under way have to finish, and then it takes at most one for each abort.
  probe_periods = 1 + @departures
  @run_in_calm((1 + @stuck().size) * probe_periods)
  expect @stuck().is_empty()

  // A departed node is silent, so there's no all clear for as long as a wait leads to one. And a
  // node that restarted has lost the grants that it hadn't delivered.
  for wait in @waits.values() {
    asks_departed_node = wait.awaited.any(giver => not @nodes.has(giver.node))
    may_have_lost_a_grant = wait.granted.any(giver => not @tasks.has(giver))
    if asks_departed_node or may_have_lost_a_grant { @end_wait(wait.id.task) }
  }

  // Every grant has been counted by now, so just the waits that lack one are still probed.
  @run_in_calm(probe_periods)
  @cleared.clear()
  @run_in_calm(1)
  unsatisfied = @waits.values().filter(wait => not wait.is_satisfied())
  expect @cleared == Set.of(unsatisfied.map(wait => wait.id))
}

fn run_world(seed: Int, task_count: Size, steps: Size, stakes: [Stake] = costs) -> World {
  var world = World(seed, task_count, stakes)
  world.run_in_turmoil(steps)
  world.expect_to_settle()
  world
}

type TaskCount = Int where 1 <= it <= 9

test "no finding is false, and every deadlock is broken in the end" (
  seed: Int,
  task_count: TaskCount,
) {
  _ = run_world(seed, task_count, 5000)
}

test "that holds with protected waits too, if an operator acts on unbreakable deadlocks" (
  seed: Int,
  task_count: TaskCount,
) {
  _ = run_world(seed, task_count, 2000, half_protected)
}

test "that holds too while stakes keep changing" (seed: Int, task_count: TaskCount) {
  var world = World { ..World(seed, task_count, half_protected), keeps_restaking: true }
  world.run_in_turmoil(1500)

  // Costs go on changing, so each abort may take a probe, a tip, a pinned tip and a dispute.
  world.stakes = costs
  world.run_in_calm(4 * (1 + world.stuck().size) * (1 + world.departures))
  expect world.stuck().is_empty()
  world.expect_to_settle()
}

test "every deadlock is broken while one task keeps retrying" (seed: Int, task_count: TaskCount) {
  var world = World(seed, task_count)
  for task in copy world.tasks { world.begin_wait(task) }
  world.restless = world.any_task()
  world.run_in_calm(1 + task_count)
  expect stuck_among(world.waits.filter((task, _) => task != world.restless)).is_empty()
}

test "no task stays stuck in a long wait, however briefly the others wait" (
  seed: Int,
  task_count: TaskCount,
) {
  var world = World(seed, task_count)
  for task in copy world.tasks {
    world.begin_wait(task)
    if world.rng.below(2) == 0 { world.hasty.push(task) }
  }

  // It may take one period to find each victim, and another for its node to confirm that.
  world.run_in_calm(2 * task_count)
  expect world.stuck().all((task, _) => world.hasty.has(task))
}

// Some tasks wait again whenever they're aborted, and may also time out between probes.
fn World.expect_to_outlast_retries(edit self) {
  @churn(@any_task())
  for task in copy @tasks {
    awaited = Set.of(List.filled_by(3, _ => @any_task()).filter(giver => giver != task))
    @block(task, max(awaited.size - Int(@rng.below(4) == 0), 0), awaited)
  }

  stubborn = Map.of(@waits.values().filter(_ => @rng.below(2) == 0), wait => (wait.id.task, wait))
  timeouts_in_two = @rng.below(3)
  for _ in 0..=@tasks.size {
    @run_in_calm(1)
    for task, wait in stubborn {
      if @rng.below(2) < timeouts_in_two { @end_wait(task) }
      if not @waits.has(task) { @block(task, wait.needed, wait.awaited) }
    }
  }

  expect stuck_among(@waits.filter((task, _) => not stubborn.has(task))).is_empty()
}

test "every lasting deadlock is broken, whichever tasks keep coming back" (seed: Int) {
  var rng = random.new(seed)
  for _ in 0..50 {
    var world = World(rng.below(1 << 50), 3 + rng.below(7))
    world.expect_to_outlast_retries()
  }
}

test "the other nodes still get their grants after one has left" (seed: Int) {
  var world = World(seed, 9)
  for _ in 0..100 { world.run_task(world.any_task()) }
  world.replace_node(world.any_task().node)
  world.expect_to_settle()
}

test "no finding is false while nodes leave, are forgotten and come back" (
  seed: Int,
  task_count: TaskCount,
) {
  var world = World(seed, task_count)
  for _ in 0..10 {
    world.leave_and_return(world.any_task().node)
    for _ in 0..5 {
      world.run_in_turmoil(100)
      (informed, running) = (world.any_task().node, world.any_task().node)
      world.nodes[informed].restore(running)
    }
  }

  for running in world.nodes.keys() {
    for _, edit node in world.nodes { node.restore(running) }
  }

  world.expect_to_settle()
}

test "a cluster settles after a restart has lost a grant" {
  _ = run_world(124554051614, 3, 5000, [:cost(0)])
}

test "a cluster settles though its last alarm comes in the last period" {
  _ = run_world(12884901889, 2, 2000, half_protected)
}

test "a long run comes across every kind of finding" {
  set_time_limit(300s)
  expect run_world(1, each(3, 4, 6), 200_000, half_protected).kinds_found.size == 6
}

test "findings are true in a cluster that's too large for one answer to describe" (seed: Int) {
  var world = World(seed, 120)
  world.block_in_a_ring()
  world.run_in_calm(1)
  expect world.answers_cut_short > 0 and world.kinds_found.has("deadlock")

  world.run_in_turmoil(1000)
  world.expect_to_settle()
}
