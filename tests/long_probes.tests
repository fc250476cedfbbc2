import deadlock { Detector, Need, Task, Timing }
import random { Rng }

import ./timed { TimedCluster, task, tasks_of }

// Following these in order takes a round trip each.
fn link(number: Int) -> Task { task(number, 1 + number % 2) }

test "a chain that keeps growing doesn't hold back a deadlock" {
  var cluster = TimedCluster()
  cluster.block(task(1, 0), [task(2, 0)])
  victim = cluster.block(task(2, 0), [task(1, 0)])
  cluster.block(task(3, 0), [link(100)])
  for at in 0..6000 {
    cluster.run_until(10ms * at)
    if cluster.elapsed >= 5s { expect cluster.aborted == [victim] }
    cluster.block(link(100 + at), [link(101 + at)])
  }

  expect cluster.reported_stuck() == Set.of([task(1, 0), task(2, 0)])
}

test "a ring is found however long it takes to follow" {
  var cluster = TimedCluster()
  for node in 1..=2 { cluster.set_probe_after(node, 1h) }

  ring = List.filled_by(1999, at => link(at + 1)) + [task(2000, 0)]
  for at, waiter in ring { cluster.block(waiter, [ring[(at + 1) % ring.size]]) }
  cluster.run_until(25s)
  expect cluster.deadlocks_on(0) is [found]
    and found.stuck == Set.of(ring)
    and tasks_of(found.victims) == [task(2000, 0)]
}

// Chains of waits, whose last tasks keep starting to wait for new ones, on any node.
type Growth {
  rng: Rng,
  nodes: List<Detector>,
  now: MonotonicTime,
  last_number: Int = 10,
  ends: List<Task> = [],
}

fn Growth.new_task(edit self) -> Task {
  @last_number += 1
  task(@last_number, @rng.below(@nodes.size))
}

fn Growth.block(edit self, waiter: Task, awaited: [Task]) {
  need: Need = if @rng.below(2) == 0 { :all } else { :any }
  _ = @nodes[waiter.node].begin_wait(waiter, need, awaited, @now)
}

fn Growth.lengthen(edit self) {
  next = List.filled_by(1 + @rng.below(3), _ => @new_task())
  for waiter in replace(edit @ends, next) { @block(waiter, next) }
}

test "a probe ends, and finds what was there at its start, however waits keep beginning" (
  seed: Int,
) {
  var rng = random.new(seed)
  nodes = List.filled_by(2 + rng.below(4), node => Detector(node, rng.below(1 << 50)))
  links_per_message = 1 + rng.below(8)
  var growth = Growth { rng, nodes, now: Clock.monotonic(), ends: [task(3, 0)] }
  growth.block(task(1, 0), [task(2, 1)])
  growth.block(task(2, 1), [task(1, 0)])
  growth.lengthen()
  growth.now += 1s

  // The clock stands still, so no deadline ends it.
  var output = growth.nodes[0].tick(growth.now)
  for _ in 0..1000 {
    if not output.findings.is_empty() { break }
    for _ in 0..links_per_message { growth.lengthen() }
    envelope = output.messages.swap_remove(growth.rng.below(output.messages.size))
    more = growth.nodes[envelope.to].receive(envelope.payload, growth.now)
    output.messages.extend(more.messages)
    output.findings.extend(more.findings)
  }

  expect output.findings is [:deadlock(found), :all_clear(_)]
    and found.stuck == Set.of([task(1, 0), task(2, 1)])
}
