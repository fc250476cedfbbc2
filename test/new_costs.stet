// Times a dispute over a great many waits, which all get new costs before each node's tick, so that
// every node chooses the next one's tasks. An argument sets the number of tasks, which has to be a
// multiple of 4.

import deadlock { Detector, NodeId, Output, Task, WaitId }

const node_count = 4

type Shape = ring | pairs

fn task(number: Int) -> Task { Task { number, node: number % node_count } }

// Ticks one node, carries all the messages, and returns how many waits were aborted.
fn probe_from(edit nodes: List<Detector>, ticked: NodeId, now: MonotonicTime) -> Int {
  var outputs: List<(NodeId, Output)> = [(ticked, nodes[ticked].tick(now))], aborts = 0
  while outputs.pop() is some((node, output)) {
    for finding in output.findings {
      :deadlock(found) = finding else continue
      for victim in found.victims { aborts += Int(nodes[node].end_wait(victim)) }
    }

    for message in output.messages {
      outputs.push((message.to, nodes[message.to].receive(message.payload, now)))
    }
  }

  aborts
}

fn main() {
  size = match Env.args() {
    [count] => Size(count.to_int() else panic("the argument is a number of tasks"))
    else => 20_000
  }

  for shape in Shape.all {
    start = Clock.monotonic()
    var nodes = List.filled_by(node_count, node => Detector(node, incarnation: 0))
    var waits = List<WaitId>(), aborts = 0, slowest = 0s
    for number in 0..size {
      awaited = task(if shape is :ring { (number + 1) % size } else { number ^ 1 })
      waits.push(nodes[task(number).node].begin_wait(task(number), :all, [awaited], start))
    }

    for round in 1..=3 {
      for ticked in 0..node_count {
        for wait in waits {
          cost = (wait.task.node - ticked - 1).floor_mod(node_count)
          nodes[wait.task.node].set_stake(wait, :cost(cost))
        }

        ticked_at = Clock.monotonic()
        aborts += probe_from(edit nodes, ticked, start + 1.5s * round)
        slowest = max(slowest, Clock.monotonic() - ticked_at)
      }
    }

    Console.print("{shape.name} of {size} tasks: {aborts} aborts, and no probe over {slowest}")
    if aborts != if shape is :ring { 1 } else { size / 2 } {
      panic("each deadlock needs one abort")
    }
  }
}
