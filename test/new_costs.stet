// Times a dispute over a great many waits, which all get new costs before each node's tick, so that
// every node chooses the next one's tasks. An argument sets the number of tasks, which has to be a
// multiple of 4.

import deadlock { Task, WaitId }

import /tests/instant { Cluster, abort_victims }

const node_count = 4

type Shape = ring | pairs

fn task(number: Int) -> Task { Task { number, node: number % node_count } }

fn main() {
  size = match Env.args() {
    [count] => Size(count.to_int() else panic("the argument is a number of tasks"))
    else => 20_000
  }

  for shape in Shape.all {
    var cluster = Cluster(node_count, :newest_first)
    var waits = List<WaitId>(), aborts = 0, slowest = 0s
    for number in 0..size {
      awaited = task(if shape is :ring { (number + 1) % size } else { number ^ 1 })
      waits.push(cluster.block(task(number), :all, [awaited]))
    }

    for _ in 0..3 {
      cluster.now += 1.5s
      for ticked in 0..node_count {
        for wait in waits {
          cost = (wait.task.node - ticked - 1).floor_mod(node_count)
          cluster.nodes[wait.task.node].set_stake(wait, :cost(cost))
        }

        ticked_at = Clock.monotonic()
        findings = cluster.run(ticked)
        aborts += abort_victims(edit cluster.nodes[ticked], findings).size
        slowest = max(slowest, Clock.monotonic() - ticked_at)
      }
    }

    Console.print("{shape.name} of {size} tasks: {aborts} aborts, and no probe over {slowest}")
    if aborts != if shape is :ring { 1 } else { size / 2 } {
      panic("each deadlock needs one abort")
    }
  }
}
