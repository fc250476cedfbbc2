import deadlock { Detector, Need, Task, Timing }
import random { Rng }

import ./instant { Cluster }
import ./timed { TimedCluster, task, tasks_of }

// Following these in order takes a round trip each.
fn link(number: Int) -> Task { task(number, 1 + number % 2) }

test "a chain that keeps growing doesn't hold back a deadlock" {
  var cluster = TimedCluster()
  cluster.block(task(1, 0), [task(2, 0)])
  victim = cluster.block(task(2, 0), [task(1, 0)])
  cluster.block(task(3, 0), [link(100)])
  for at in 0..6000 {
    cluster.run_until(10ms * at)
    if cluster.elapsed >= 5s { expect cluster.aborted == [victim] }
    cluster.block(link(100 + at), [link(101 + at)])
  }

  expect cluster.reported_stuck() == Set.of([task(1, 0), task(2, 0)])
}

test "a ring is found however long it takes to follow" {
  var cluster = TimedCluster()
  for node in 1..=2 { cluster.set_probe_after(node, 1h) }

  ring = List.filled_by(1999, at => link(at + 1)) + [task(2000, 0)]
  for at, waiter in ring { cluster.block(waiter, [ring[(at + 1) % ring.size]]) }
  cluster.run_until(25s)
  expect cluster.deadlocks_on(0) is [found]
    and found.stuck == Set.of(ring)
    and tasks_of(found.victims) == [task(2000, 0)]
}

// Chains of waits, whose last tasks keep starting to wait for new ones, on any node.
type Growth { rng: Rng, last_number: Int = 10, ends: List<Task> = [] }

fn Growth.new_task(edit self, node_count: Size) -> Task {
  @last_number += 1
  task(@last_number, @rng.below(node_count))
}

fn Growth.block(edit self, edit cluster: Cluster, waiter: Task, awaited: [Task]) {
  need: Need = if @rng.below(2) == 0 { :all } else { :any }
  cluster.block(waiter, need, awaited)
}

fn Growth.lengthen(edit self, edit cluster: Cluster) {
  next = List.filled_by(1 + @rng.below(3), _ => @new_task(cluster.nodes.size))
  for waiter in replace(edit @ends, next) { @block(edit cluster, waiter, next) }
}

test "a probe ends, and finds what was there at its start, however waits keep beginning" (
  seed: Int,
) {
  var rng = random.new(seed)
  nodes = List.filled_by(2 + rng.below(4), node => Detector(node, rng.below(1 << 50)))
  links_per_message = 1 + rng.below(8)
  var cluster = Cluster { nodes, now: Clock.monotonic(), order: :shuffled(random.new(~seed)) }
  var growth = Growth { rng, ends: [task(3, 0)] }
  growth.block(edit cluster, task(1, 0), [task(2, 1)])
  growth.block(edit cluster, task(2, 1), [task(1, 0)])
  growth.lengthen(edit cluster)
  cluster.now += 1s

  // The clock stands still, so no deadline ends it.
  output = cluster.nodes[0].tick(cluster.now)
  findings = cluster.carry_with(output, (edit meanwhile, _) => {
    expect meanwhile.messages_sent <= 1000
    for _ in 0..links_per_message { growth.lengthen(edit meanwhile) }
  })

  expect findings is [:deadlock(found), :all_clear(_)]
    and found.stuck == Set.of([task(1, 0), task(2, 1)])
}
