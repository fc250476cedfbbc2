// Three nodes in one process. A leader needs the votes of both its replicas, but one of them is
// waiting for a lock that the leader holds.
//
// In a real cluster each node has its own Detector, and `run_for` is your event loop.

import deadlock { Detector, Envelope, Finding, Output, Task, WaitId }

const leader = Task { number: 1, node: 0 }
const quick_replica = Task { number: 2, node: 1 }
const slow_replica = Task { number: 3, node: 2 }

fn main() {
  var nodes = List.filled_by(3, node => Detector(node, incarnation: Random.below(1 << 50)))
  vote = nodes[0].begin_wait(leader, :all, [quick_replica, slow_replica], Clock.monotonic())

  // The leader's request carries `vote` to each replica, whose node reports the grant.
  nodes[1].grant(quick_replica, vote)
  Console.print("The leader has one vote, and the other replica is still running.")
  run_for(1.5s, edit nodes)

  _ = nodes[2].begin_wait(slow_replica, :all, [leader], Clock.monotonic())
  Console.print("Now that replica waits for the leader's lock.")
  run_for(1.25s, edit nodes)

  nodes[2].grant(slow_replica, vote)
  nodes[0].end_wait(vote)
  Console.print("The replica starts over and votes, so the leader goes on.")
  run_for(1s, edit nodes)
}

// Ticks each node now and then, and carries the messages between them.
fn run_for(duration: Duration, edit nodes: List<Detector>) {
  end = Clock.monotonic() + duration
  var network = Deque<Envelope>()
  while Clock.monotonic() < end {
    for edit node in nodes {
      output = node.tick(Clock.monotonic())
      act_on(output, edit node, edit network)
    }

    while network.pop_front() is some(envelope) {
      edit node = nodes[envelope.to]
      output = node.receive(envelope.payload, Clock.monotonic())
      act_on(output, edit node, edit network)
    }

    :woke = Timer.sleep(50ms) else return
  }
}

fn act_on(output: Output, edit detector: Detector, edit network: Deque<Envelope>) {
  for envelope in output.messages { network.push_back(envelope) }
  for finding in output.findings {
    Console.print("  node {detector.node}: {describe(finding)}")

    // Every node names the same victims, and `end_wait` is only true on a victim's own.
    :deadlock(found) = finding else continue
    for victim in found.victims {
      if detector.end_wait(victim) {
        Console.print("  node {detector.node}: aborting task {victim.task.number}")
      }
    }
  }
}

fn describe(finding: Finding) -> Text {
  match finding {
    :all_clear(waits) => "all clear for tasks {waiters(waits)}"
    :deadlock(found) => "tasks {numbers(found.stuck)} are stuck, victims {waiters(found.victims)}"
    :unbreakable(tasks) => "tasks {numbers(tasks)} are stuck, and all protected"
    :stuck_behind(tasks) => "tasks {numbers(tasks)} are stuck behind them"
    :voided(tasks) => "couldn't confirm that tasks {numbers(tasks)} are stuck"
    :unanswered(silent) => "no answer from nodes {silent.keys()}"
  }
}

fn numbers(tasks: Set<Task>) -> List<Int> { tasks.map(task => task.number) }

fn waiters(waits: [WaitId]) -> List<Int> { waits.map(wait => wait.task.number) }
