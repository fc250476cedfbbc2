import deadlock { Detector, Task, Timing }

import ./timed { TimedCluster, task }

// Following these in order takes a round trip each.
fn link(number: Int) -> Task { task(number, 1 + number % 2) }

test "a chain that keeps growing doesn't hold back a deadlock" {
  var cluster = TimedCluster()
  cluster.block(task(1, 0), [task(2, 0)])
  victim = cluster.block(task(2, 0), [task(1, 0)])
  cluster.block(task(3, 0), [link(100)])
  for at in 0..6000 {
    cluster.run_until(10ms * at)
    if cluster.elapsed >= 5s { expect cluster.aborted == [victim] }
    cluster.block(link(100 + at), [link(101 + at)])
  }

  expect cluster.reported_stuck() == Set.of([task(1, 0), task(2, 0)])
}

test "a ring is found however long it takes to follow" {
  var cluster = TimedCluster()
  for node in 1..=2 {
    cluster.nodes[node] = Detector(node, 0, Timing { probe_after: 1h })
  }

  ring = List.filled_by(1999, at => link(at + 1)) + [task(2000, 0)]
  for at, waiter in ring { cluster.block(waiter, [ring[(at + 1) % ring.size]]) }
  cluster.run_until(25s)
  expect cluster.deadlocks_on(0) is [found]
    and found.stuck == Set.of(ring)
    and found.victim.task == task(2000, 0)
}
