// A probe that checks a tip can find both a deadlock and a part of it.

import ./timed { TimedCluster, task }

test "a deadlock that grows while a tip is on its way loses just the victim of the whole" {
  var cluster = TimedCluster()
  cluster.block(task(1, 0), [task(2, 1)], :cost(9))
  cluster.run_until(100ms)
  cluster.block(task(2, 1), [task(3, 1), task(4, 0)], :cost(5))
  cluster.block(task(3, 1), [task(1, 0)], :cost(1))
  cluster.run_until(1050ms)
  grows = each(true, false)
  if grows { cluster.block(task(4, 0), [task(2, 1)], :cost(9)) }
  cluster.run_until(each(1500ms, 10s))
  expect cluster.aborted_numbers() == [if grows { 2 } else { 3 }]
}
