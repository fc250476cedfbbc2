// Runs detectors on a hostile network, and judges each finding by what a model that sees the whole
// cluster knows. The model is written from the spec, and uses only the package's public types.

import deadlock {
  Deadlock, Detector, Envelope, Finding, Need, NodeId, Output, Task, Timing, WaitId,
}
import random { Rng }

const node_count = 3
const longest_period = 10s

// A grant is in `granted` from the moment that it's given.
type TrueWait { id: WaitId, needed: Int, awaited: Set<Task>, granted: Set<Task> = Set() }

// Some tasks' waits at one moment.
type Waits = Map<Task, TrueWait>

type World {
  rng: Rng,
  now: MonotonicTime,
  nodes: List<Detector>,
  tasks: List<Task>,
  waits: Waits = Map(),
  network: List<Envelope> = [],
  // For each node, the waits that were truly stuck at each moment since its last probe ended.
  history: List<List<Waits>>,
  // For each node, the tasks that have kept each other stuck for all of that time. A probe may miss
  // a deadlock that forms while it runs, but not these.
  lasting: List<Set<Task>>,
  // The victim that was suggested for each stuck set.
  victims: Map<List<Task>, Task> = Map(),
  kinds_found: Set<Text> = Set(),
}

fn World.new(seed: Int, task_count: Size) -> World {
  var rng = random.new(seed)
  nodes = List.filled_by(node_count, node => start_node(node, edit rng))
  World {
    rng,
    now: Clock.monotonic(),
    nodes,
    tasks: List.filled_by(task_count, number => Task { number, node: number % node_count }),
    history: List.filled(node_count, [Waits()]),
    lasting: List.filled(node_count, Set<Task>()),
  }
}

// Nodes differ in their timing, so that one's probe can outrun another's grants.
fn start_node(node: NodeId, edit rng: Rng) -> Detector {
  periods = [50ms, 500ms, longest_period]
  timing = Timing {
    probe_after: periods[rng.below(2)],
    resend_after: periods[rng.below(3)],
    give_up_after: 2s,
  }

  Detector(node, rng.below(1 << 50), timing)
}

// Those of the waits that could never be satisfied, even if all other tasks proceeded.
fn stuck_among(take waits: Waits) -> Waits {
  loop {
    free = waits.keys().filter(task => waits[task].could_be_satisfied(waits))
    if free.is_empty() { return waits }
    for task in free { waits.swap_remove(task) }
  }
}

fn TrueWait.could_be_satisfied(self, blocked: Waits) -> Bool {
  @awaited.count(giver => @granted.has(giver) or not blocked.has(giver)) >= @needed
}

// The tasks that one is still waiting for, directly or through others of these.
fn awaited_through(waits: Waits, waiter: Task) -> Set<Task> {
  var reached = Set<Task>(), pending: List<Task> = [waiter]
  while pending.pop() is some(task) {
    wait = waits.get(task) else continue
    for giver in wait.awaited.difference(wait.granted) {
      if reached.add(giver) { pending.push(giver) }
    }
  }

  reached
}

// Whether the tasks keep each other stuck, each waits for all the rest, and the victim is the wait
// of one of them.
fn is_deadlock_in(waits: Waits, found: Deadlock) -> Bool {
  if waits.get(found.victim.task)?.id != found.victim { return false }
  own = stuck_among(waits.filter((task, _) => found.stuck.has(task)))
  own.has(found.victim.task)
    and found.stuck.all(task => awaited_through(own, task).has_all(found.stuck))
}

fn World.stuck(self) -> Waits { stuck_among(@waits) }

fn World.remember(edit self) {
  stuck = @stuck()
  for edit moments in @history {
    if moments.last() != stuck { moments.push(stuck) }
  }

  for edit tasks in @lasting {
    tasks = Set.of(stuck_among(stuck.filter((task, _) => tasks.has(task))).keys())
  }
}

fn World.any_task(edit self) -> Task { @tasks[@rng.below(@tasks.size)] }

// A task that's running grants a wait or begins one, and one that has enough grants resumes.
fn World.run_task(edit self, task: Task) {
  if @waits.get(task) is some(wait) {
    if wait.granted.size >= wait.needed { @end_wait(task) }
    return
  }

  other = @any_task()
  if edit @waits.get(other) is some(wait) and wait.awaited.has(task) {
    wait.granted.add(task)
    @nodes[task.node].grant(task, wait.id)
  } else {
    @begin_wait(task)
  }
}

fn World.begin_wait(edit self, task: Task) {
  var awaited = Set<Task>()
  for _ in 0..=@rng.below(3) { awaited.add(@any_task()) }

  // Tasks that await themselves would crowd out the other deadlocks, unless they were rare.
  if awaited.has(task) and @rng.below(10) > 0 { return }
  needed = 1 + @rng.below(awaited.size)
  need: Need = if needed == awaited.size {
    :all
  } else if needed == 1 {
    :any
  } else {
    :at_least(needed)
  }

  id = @nodes[task.node].begin_wait(task, need, awaited.keys(), @now)
  @waits[task] = TrueWait { id, needed, awaited }
  @remember()
}

fn World.end_wait(edit self, task: Task) {
  wait = @waits.swap_remove(task) else return
  @nodes[task.node].end_wait(wait.id)
  @remember()
}

// The node comes back with new tasks, while messages to and from its old self are still about.
fn World.restart(edit self, node: NodeId) {
  @nodes[node] = start_node(node, edit @rng)
  @waits.retain((task, _) => task.node != node)
  for edit task in @tasks {
    if task.node == node { task.number += 100 }
  }

  @remember()
}

fn World.tick(edit self, node: NodeId) {
  output = @nodes[node].tick(@now)
  @act_on(node, output)
}

fn World.deliver(edit self, envelope: Envelope) {
  output = @nodes[envelope.to].receive(envelope.payload, @now)
  @act_on(envelope.to, output)
}

fn World.act_on(edit self, node: NodeId, output: Output) {
  @network.extend(output.messages)
  if output.findings.is_empty() { return }
  for finding in output.findings { @judge(node, finding) }
  @history[node] = [@stuck()]
  @lasting[node] = Set.of(@stuck().keys())
}

fn World.judge(edit self, node: NodeId, finding: Finding) {
  @kinds_found.add(match finding {
    :all_clear(clear) => {
      expect clear.all(wait => not @lasting[node].has(wait.task))
      "all clear"
    }
    :deadlock(found) => {
      expect @history[node].any(stuck => is_deadlock_in(stuck, found))
      expect @victims.get_or_insert(found.stuck.keys().sorted(), found.victim.task)
        == found.victim.task
      if @nodes[node].end_wait(found.victim) {
        expect @waits[found.victim.task].id == found.victim
        @end_wait(found.victim.task)
      }

      "deadlock"
    }
    :stuck_behind(tasks) => {
      expect @history[node].any(stuck => tasks.all(task => stuck.has(task)))
      "stuck behind"
    }
    :voided(_) => "voided"
    :unanswered(_) => "unanswered"
  })
}

// Picks any message, however old, and delivers it, loses it, or delivers it and keeps a copy.
fn World.disturb_a_message(edit self) {
  if @network.is_empty() { return }
  envelope = @network.swap_remove(@rng.below(@network.size))
  fate = @rng.below(10)
  if fate >= 2 { @deliver(envelope) }
  if fate >= 8 { @network.push(envelope) }
}

fn World.run_in_turmoil(edit self, steps: Size) {
  for _ in 0..steps {
    task = @any_task()
    @now += 10ms
    match @rng.below(500) {
      0 => @restart(task.node)
      1..=2 => @now += 4s
      3..=19 => @end_wait(task)
      20..=199 => @run_task(task)
      200..=299 => @tick(task.node)
      else => @disturb_a_message()
    }
  }
}

// No task does anything but be aborted, and every message arrives.
fn World.run_in_calm(edit self, periods: Size) {
  for _ in 0..periods {
    @now += longest_period
    for node in 0..node_count { @tick(node) }
    while @network.pop() is some(envelope) { @deliver(envelope) }
  }
}

fn run_world(seed: Int, task_count: Size, steps: Size) -> World {
  var world = World(seed, task_count)
  world.run_in_turmoil(steps)

  // It takes a period to finish the probes that are under way, and then at most one for each abort.
  world.run_in_calm(1 + task_count)
  expect world.stuck().is_empty()
  world
}

type TaskCount = Int where 1 <= it <= 9

test "no finding is false, and every deadlock is broken in the end" (
  seed: Int,
  task_count: TaskCount,
) {
  _ = run_world(seed, task_count, 5000)
}

test "a long run comes across every kind of finding" {
  expect run_world(1, each(3, 4, 6), 100_000).kinds_found.size == 5
}
