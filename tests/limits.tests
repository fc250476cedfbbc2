// Cases of the limits that README.md gives.

import ./timed { TimedCluster, hasty, patient, task }

test "a trickle of grants voids a deadlock until they stop" {
  var cluster = TimedCluster()
  givers = List.filled_by(300, at => task(101 + at, 0))
  wait = cluster.block(patient, [hasty] + givers)
  victim = cluster.block(hasty, [patient])
  for at, giver in givers {
    cluster.run_until(10ms * (at + 1))
    cluster.nodes[0].grant(giver, wait)
  }

  cluster.step()
  expect not cluster.reports.is_empty()
  expect cluster.reports.all(report => report.finding is :voided(_))

  cluster.run_until(10s)
  expect cluster.aborted == [victim]
  expect cluster.last_abort_at is some(time) and 3s <= time <= 4600ms
}

test "a pair that was never all protected at once can be called unbreakable" {
  var cluster = TimedCluster()
  (first, second) = cluster.block_pair(:cost(3), :protected)
  cluster.run_until(1020ms)
  cluster.set_stake(second, :cost(1))
  cluster.set_stake(first, :protected)
  cluster.run_until(10s)
  expect cluster.timeline_of(0)[0] == "1020 ms: [1, 2] unbreakable"
  expect cluster.timeline_of(1)[0] == "1020 ms: [1, 2] voided"
  expect cluster.aborted == [second] and cluster.last_abort_at == 1120ms
}
