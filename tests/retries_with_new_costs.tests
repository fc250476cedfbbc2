// Deadlocks whose costs keep changing while one of their tasks keeps retrying.

import deadlock { Task }

import ./timed { Pace, TimedCluster, every_period, task }

const patient = task(1, 0)
const hasty = task(2, 1)

fn TimedCluster.set_cost(edit self, waiter: Task, cost: Int) {
  @set_stake(@latest_waits[waiter], :cost(cost))
}

test "a pair loses one task, though each of its brief waits is given its cost late" {
  var cluster = TimedCluster()
  cluster.block(patient, [hasty], :cost(5))
  cluster.keep_retrying(hasty, [patient], every_period(100ms))
  while cluster.elapsed < 20s {
    if cluster.elapsed.ms() % 100 == 10 { cluster.set_cost(hasty, 9) }
    cluster.step()
  }

  expect cluster.aborted.size == 1
}

test "a pair whose costs keep rising gets an abort, though one task retries" {
  var cluster = TimedCluster()
  cluster.block(patient, [hasty])
  cluster.keep_retrying(hasty, [patient], every_period(each(100ms, 150ms, 200ms)))
  while cluster.elapsed < 20s {
    for waiter in [patient, hasty] { cluster.set_cost(waiter, cluster.elapsed.ms()) }
    cluster.step()
  }

  expect not cluster.aborted.is_empty()
}

test "so does one whose cost swings in step with its nodes' ticks" {
  var cluster = TimedCluster()
  cluster.tick_delays[1] = 50ms
  cluster.block(patient, [hasty], :cost(9))
  cluster.retry_costs[hasty] = 5
  cluster.keep_retrying(hasty, [patient], Pace { first_ends_at: each(360ms, 1h), wait: 900ms })
  while cluster.elapsed < 20s {
    cluster.set_cost(patient, if 30 <= cluster.elapsed.ms() % 100 < 80 { 1 } else { 9 })
    cluster.step()
  }

  expect not cluster.aborted.is_empty()
}
