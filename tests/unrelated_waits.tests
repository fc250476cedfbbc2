// A deadlock with a retrying task, on nodes whose probes are slowed by other waits.

import deadlock { Task }

import ./timed { Pace, TimedCluster, every_period, task }

fn link(number: Int) -> Task { task(number, 2 + number % 2) }

// Tasks 100 to 199 each await the next, and following them takes a second.
fn TimedCluster.block_in_a_queue(edit self) {
  for number in 100..200 { @block(link(number), [link(number + 1)]) }
}

test "neither a healthy queue nor a silent node hides a pair whose task retries" {
  var cluster = TimedCluster(4)
  (patient, hasty) = (task(1, 0), task(2, each(1, 0)))
  cluster.block(patient, [hasty])
  cluster.keep_retrying(hasty, [patient], every_period(each(900ms, 500ms, 700ms)))
  has_a_queue = each(true, false)
  if has_a_queue { cluster.block_in_a_queue() }
  cluster.block(task(3, 0), [if has_a_queue { link(100) } else { task(4, 9) }])
  cluster.run_until(20s)
  expect cluster.aborted_numbers() == [2]
  expect cluster.reported_stuck() == Set.of([patient, hasty])
}

test "word of such a pair dies down once no wait is long" {
  var cluster = TimedCluster { ..TimedCluster(), aborts_victims: false }
  cluster.keep_retrying(task(1, 0), [task(2, 1)], Pace { first_ends_at: 20s, wait: 900ms })
  cluster.keep_retrying(task(2, 1), [task(1, 0)], every_period(900ms))
  unrelated = cluster.block(task(3, 0), [task(4, 9)])
  cluster.run_until(20s)
  cluster.nodes[0].end_wait(unrelated)
  cluster.run_until(45s)
  cluster.approaches.clear()
  expect cluster.arrivals.is_empty()
  cluster.run_until(60s)
  expect cluster.approaches.is_empty()
}
