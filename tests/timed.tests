// A cluster on a steady network, for tests of what's reported when. Nodes tick every 100 ms, and
// messages take 5 ms. A node that isn't in the list is silent.

import deadlock {
  Deadlock, Detector, Envelope, Finding, Need, NodeId, Output, Stake, Task, Timing, WaitId,
}

import ./instant { Cut, abort_victims, is_cut }
import /src/messages { read_message }

const time_step = 5ms

// "The pair" is these two awaiting each other. Where just one of them retries, it's the hasty one.
pub const patient = task(1, 0)
pub const hasty = task(2, 1)

pub data Report { time: Duration, node: NodeId, finding: Finding }

// A task's first wait ends at one time, and then it keeps backing off and waiting again.
pub data Pace { first_ends_at: Duration, wait: Duration, backoff: Duration = 0s }

pub fn every_period(period: Duration) -> Pace { Pace { first_ends_at: period, wait: period } }

// At this pace, a wait never gets long.
pub const quickly = every_period(900ms)

pub data Retrier {
  task: Task,
  awaited: List<Task>,
  pace: Pace,
  due_at: Duration,
  is_backing_off: Bool = false,
}

pub data TimedCluster {
  nodes: List<Detector>,
  start: MonotonicTime,
  elapsed: Duration = 0s,
  latency: Duration = 5ms,
  aborts_victims: Bool = true,
  retriers: List<Retrier> = [],
  // The cost that each of those tasks' next wait begins with.
  retry_costs: Map<Task, Int> = Map(),
  latest_waits: Map<Task, WaitId> = Map(),
  // Once this node has confirmed a deadlock, what it sends arrives 300 ms late, and twice.
  laggard: NodeId? = none,
  cuts: List<Cut> = [],
  // How much longer these nodes' messages take.
  slow_nodes: Map<NodeId, Duration> = Map(),
  // How much later than the others these nodes tick.
  tick_delays: Map<NodeId, Duration> = Map(),
  // The messages that will arrive at each millisecond.
  arrivals: Map<Int, List<Envelope>> = Map(),
  // The sender and the receiver of each message that wasn't a reply.
  approaches: Set<(NodeId, NodeId)> = Set(),
  reports: List<Report> = [],
  aborted: List<WaitId> = [],
  last_abort_at: Duration? = none,
}

pub fn task(number: Int, node: NodeId) -> Task { Task { number, node } }

pub fn tasks_of(waits: [WaitId]) -> List<Task> { waits.map(wait => wait.task) }

pub fn is_reply(envelope: Envelope) -> Bool {
  read_message(envelope.payload, envelope.to).body is :answer(_) | :counted(_)
}

pub fn TimedCluster.new(node_count: Size = 3) -> TimedCluster {
  TimedCluster {
    nodes: List.filled_by(node_count, node => Detector(node, 0)),
    start: Clock.monotonic(),
  }
}

pub fn TimedCluster.set_probe_after(edit self, node: NodeId, probe_after: Duration) {
  @nodes[node] = Detector(node, 0, Timing { probe_after })
}

pub fn TimedCluster.block(
  edit self,
  waiter: Task,
  awaited: [Task],
  stake: Stake = :cost(0),
  need: Need = :all,
) -> ignorable WaitId {
  wait = @nodes[waiter.node].begin_wait(waiter, need, awaited, @start + @elapsed, stake)
  @latest_waits[waiter] = wait
  wait
}

// Ends a wait, and begins another unless it was aborted.
pub fn TimedCluster.retry(edit self, edit attempt: WaitId, awaited: [Task]) {
  if @nodes[attempt.task.node].end_wait(attempt) { attempt = @block(attempt.task, awaited) }
}

// Has a task wait, and retry until it's aborted.
pub fn TimedCluster.keep_retrying(edit self, waiter: Task, awaited: [Task], pace: Pace) {
  @block(waiter, awaited, :cost(@retry_costs.get(waiter) else 0))
  @retriers.push(Retrier { task: waiter, awaited, pace, due_at: pace.first_ends_at })
}

pub fn TimedCluster.block_pair(
  edit self,
  first: Stake = :cost(0),
  second: Stake = :cost(0),
) -> ignorable (WaitId, WaitId) {
  (@block(patient, [hasty], first), @block(hasty, [patient], second))
}

// Returns the patient task's wait.
pub fn TimedCluster.block_retrying_pair(
  edit self,
  pace: Pace,
  first: Stake = :cost(0),
) -> ignorable WaitId {
  wait = @block(patient, [hasty], first)
  @keep_retrying(hasty, [patient], pace)
  wait
}

// Stops early if there has been an abort.
pub fn TimedCluster.run_until_an_abort(edit self, limit: Duration) {
  while @aborted.is_empty() and @elapsed < limit { @step() }
}

pub fn TimedCluster.set_stake(edit self, wait: WaitId, stake: Stake) -> ignorable Bool {
  @nodes[wait.task.node].set_stake(wait, stake)
}

// Does all that's due before that time.
pub fn TimedCluster.run_until(edit self, end: Duration) {
  while @elapsed < end { @step() }
}

pub fn TimedCluster.step(edit self) {
  now = @start + @elapsed
  for envelope in @arrivals.swap_remove(@elapsed.ms()) else [] {
    edit receiver = @nodes.get(envelope.to) else continue
    output = receiver.receive(envelope.payload, now)
    @act_on(envelope.to, output)
  }

  for node in 0..@nodes.size {
    if @elapsed.ms() % 100 != (@tick_delays.get(node) else 0s).ms() { continue }
    output = @nodes[node].tick(now)
    @act_on(node, output)
  }

  @elapsed += time_step
  for at in 0..@retriers.size {
    if @retriers[at].due_at == @elapsed { @take_turn(at) }
  }
}

fn TimedCluster.take_turn(edit self, at: Int) {
  Retrier { task: waiter, awaited, pace, is_backing_off, .. } = @retriers[at]
  if not is_backing_off and not @nodes[waiter.node].end_wait(@latest_waits[waiter]) { return }
  backs_off = not is_backing_off and pace.backoff > 0s
  if not backs_off {
    @block(waiter, awaited, :cost(@retry_costs.get(waiter) else 0))
  }

  @retriers[at].is_backing_off = backs_off
  @retriers[at].due_at += if backs_off { pace.backoff } else { pace.wait }
}

fn TimedCluster.act_on(edit self, node: NodeId, output: Output) {
  for finding in output.findings { @reports.push(Report { time: @elapsed, node, finding }) }
  if @aborts_victims {
    for victim in abort_victims(edit @nodes[node], output.findings) {
      @aborted.push(victim)
      @last_abort_at = @elapsed
    }
  }

  is_lagging = @laggard == node and not @deadlocks_on(node).is_empty()
  delays: List<Duration> = if is_lagging { [300ms, 300ms] } else { [@slow_nodes.get(node) else 0s] }
  for envelope in output.messages {
    if not is_reply(envelope) { @approaches.add((node, envelope.to)) }
    if is_cut(@cuts, envelope) { continue }
    for delay in delays {
      @arrivals.get_or_insert((@elapsed + @latency + delay).ms(), []).push(envelope)
    }
  }
}

pub fn TimedCluster.findings_on(self, node: NodeId) -> List<Finding> {
  @reports.filter(report => report.node == node).map(report => report.finding)
}

pub fn TimedCluster.deadlocks_on(self, node: NodeId) -> List<Deadlock> {
  @findings_on(node).filter_map(finding => if finding is :deadlock(found) { found } else { none })
}

pub fn TimedCluster.reported_stuck(self) -> Set<Task> {
  Set.of(@reports.flat_map(report => match report.finding {
    :deadlock(found) => found.stuck.keys()
    :unbreakable(tasks) | :stuck_behind(tasks) => tasks.keys()
    :all_clear(_) | :voided(_) | :unanswered(_) => []
  }))
}

pub fn numbers(tasks: [Task]) -> List<Int> { tasks.map(each => each.number) }

pub fn TimedCluster.aborted_numbers(self) -> List<Int> { numbers(tasks_of(@aborted)).sorted() }

pub fn TimedCluster.log_of(self, node: NodeId) -> List<Text> { @findings_on(node).map(summary) }

pub fn TimedCluster.timeline_of(self, node: NodeId) -> List<Text> {
  @reports
    .filter(report => report.node == node)
    .map(report => "{report.time.ms()} ms: {summary(report.finding)}")
}

fn summary(finding: Finding) -> Text {
  match finding {
    :deadlock(found) => "{numbers(found.stuck.keys())} loses {numbers(tasks_of(found.victims))}"
    :unbreakable(tasks) => "{numbers(tasks.keys())} unbreakable"
    :stuck_behind(tasks) => "{numbers(tasks.keys())} behind"
    :voided(tasks) => "{numbers(tasks.keys())} voided"
    :all_clear(waits) => "{numbers(tasks_of(waits))} clear"
    :unanswered(nodes) => "{nodes.keys()} silent"
  }
}
