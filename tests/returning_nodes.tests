import deadlock { Detector, Finding }

import ./timed { TimedCluster, task }

// Node 0 has forgotten node 1, which has then restarted.
fn after_a_return() -> TimedCluster {
  var cluster = TimedCluster()
  cluster.nodes[0].forget_node(1)
  cluster.nodes[1] = Detector(1, incarnation: 1)
  cluster
}

test "a grant to a forgotten node that has come back still counts" {
  var cluster = after_a_return()
  granted = cluster.block(task(2, 1), [task(1, 0), task(3, 2)])
  cluster.nodes[0].grant(task(1, 0), granted)
  givers_wait = cluster.block(task(1, 0), [task(2, 1)])

  // The news that it left may come twice.
  if each(false, true) { cluster.nodes[0].forget_node(1) }
  cluster.run_until(10s)
  expect cluster.reported_stuck().is_empty()
  expect not cluster.approaches.has((0, 1))
  probes = cluster.findings_on(0).size
  expect 6 <= probes <= 9
  expect cluster.findings_on(0) == List.filled(probes, Finding.unanswered(Set.of([1])))

  cluster.nodes[0].restore_node(1)
  cluster.reports.clear()
  cluster.run_until(13s)
  expect cluster.findings_on(0).has(:all_clear([givers_wait]))
  expect cluster.findings_on(1).has(:all_clear([granted]))
  expect cluster.reported_stuck().is_empty()
}

test "a restored node is sent the grants that were given while it was forgotten" {
  var cluster = after_a_return()
  granted = cluster.block(task(2, 1), [task(1, 0)])
  cluster.nodes[0].grant(task(1, 0), granted)
  cluster.run_until(200ms)
  cluster.nodes[0].restore_node(1)

  // A wait that has all its grants is never probed.
  cluster.run_until(3s)
  expect cluster.reports.is_empty()
}

test "a deadlock with a restored node is broken, whatever else was restored" {
  var cluster = after_a_return()
  for node in [1, 1, 2] { cluster.nodes[0].restore_node(node) }
  cluster.block(task(5, 1), [task(6, 0)])
  victim = cluster.block(task(6, 0), [task(5, 1)])
  cluster.run_until(each(2s, 10s))
  expect cluster.aborted == [victim]
}
