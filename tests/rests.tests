// How long a node rests between the probes of a wait that lasts.

import deadlock { Detector }

import ./timed { TimedCluster, task }

fn all_clear_times(incarnation: Int) -> List<Duration> {
  var cluster = TimedCluster(1)
  cluster.nodes[0] = Detector(0, incarnation)
  wait = cluster.block(task(1, 0), [task(2, 0)])
  cluster.run_until(60s)
  expect cluster.reports.all(report => report.finding == :all_clear([wait]))
  cluster.reports.map(report => report.time)
}

test "rests vary between one and one and a half times probe_after" {
  times = all_clear_times(each(0, 1))
  rests = List.filled_by(times.size - 1, at => times[at + 1] - times[at])
  expect times[0] == 1s and times[times.size - 1] >= 58.5s
  expect rests.all(rest => 1s <= rest <= 1.5s) and rests.any(rest => rest != rests[0])
}

test "a node's rests are drawn from its incarnation" {
  times = all_clear_times(0)
  expect all_clear_times(0) == times and all_clear_times(1) != times
}
