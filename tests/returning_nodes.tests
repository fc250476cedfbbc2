import deadlock { Detector }

import ./timed { TimedCluster, task }

// Node 0 has forgotten node 1, which has then restarted.
fn after_a_return() -> TimedCluster {
  var cluster = TimedCluster()
  cluster.nodes[0].forget_node(1)
  cluster.nodes[1] = Detector(1, incarnation: 1)
  cluster
}

test "a grant to a forgotten node that has come back still counts" {
  var cluster = after_a_return()
  granted = cluster.block(task(2, 1), [task(1, 0), task(3, 2)])
  cluster.nodes[0].grant(task(1, 0), granted)
  cluster.block(task(1, 0), [task(2, 1)])
  cluster.run_until(10s)
  expect cluster.reported_stuck().is_empty()
  expect not cluster.approaches.has((0, 1))
}
