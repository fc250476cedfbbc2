// Has every node of a cluster probe a great many waits at once, and prints how long that takes.
// An argument sets the number of tasks.

import deadlock { Output, Task }

import /tests/instant { Cluster }

const node_count = 8

// A spiral is a ring whose tasks also await the task before them on their own node. A jam is a
// queue whose head awaits itself. An eight is a ring with a second loop, of its first task and its
// last.
type Shape = ring | spiral | queue | jam | pairs | barrier | eight

// Node 0 has only task 0, so its probe has to follow a ring one link at a time.
fn task(number: Int) -> Task {
  Task { number, node: if number == 0 { 0 } else { 1 + number % (node_count - 1) } }
}

fn Shape.awaited_by(self, number: Int, size: Size) -> List<Task> {
  match self {
    :ring => [task((number + 1) % size)]
    :spiral => [task((number + 1) % size), task(max(number - (node_count - 1), 0))]
    :queue => [task(number + 1)]
    :jam => [task(min(number + 1, size - 1))]
    :pairs => [task(number ^ 1)]
    :barrier => if number == 0 {
      List.filled_by(size - 1, other => task(other + 1))
    } else {
      [task(0)]
    }
    :eight => if number == 0 {
      [task(1), task(size - 1)]
    } else {
      [task(if number < size - 2 { number + 1 } else { 0 })]
    }
  }
}

// How many deadlocks the nodes report between them. A pair is found by both of its nodes.
table expected_reports(shape: Shape, size: Size) -> Int {
  :ring or :jam or :spiral or :barrier or :eight | _ => node_count
  :queue                                         | _ => 0
  :pairs                                         | _ => size - size % 2
}

// How many of those deadlocks are then confirmed again on a tip, by each node that has a victim.
table expected_confirmations(shape: Shape, size: Size) -> Int {
  :ring or :jam | _ => 1
  :eight        | _ => 2
  :barrier      | _ => node_count - 1
  :spiral       | _ => node_count
  :queue        | _ => 0
  :pairs        | _ => size / 2
}

// Lets some time pass, ticks each node once and carries all the messages. Returns how many
// deadlocks were reported.
fn probe_everywhere(edit cluster: Cluster, delay: Duration) -> Int {
  cluster.now += delay
  var output = Output {}
  for edit node in cluster.nodes {
    Output { messages, findings } = node.tick(cluster.now)
    output.messages.append(messages)
    output.findings.append(findings)
  }

  cluster.carry(output).count(finding => finding is :deadlock(_))
}

fn main() {
  size = match Env.args() {
    [count] => Size(count.to_int() else panic("the argument is a number of tasks"))
    else => 20_000
  }

  for shape in Shape.all {
    start = Clock.monotonic()
    var cluster = Cluster(node_count)
    for number in 0..size {
      cluster.block(task(number), :all, shape.awaited_by(number, size))
    }

    reports = probe_everywhere(edit cluster, 1s)
    Console.print("{shape.name} of {size} tasks: {reports} reports in {Clock.monotonic() - start}")
    if reports != expected_reports(shape, size) { panic("that's the wrong number of reports") }

    tipped_at = Clock.monotonic()
    tipped = probe_everywhere(edit cluster, 100ms)
    Console.print("  and {tipped} on tips in {Clock.monotonic() - tipped_at}")
    if tipped != expected_confirmations(shape, size) { panic("that's the wrong number on tips") }
  }
}
