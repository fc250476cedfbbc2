// Tasks that retry at a steady pace, which mustn't stay in step with the checks.

import ./timed { Pace, TimedCluster, task }

fn pair_that_retries(pace: Pace, latency: Duration) -> TimedCluster {
  var cluster = TimedCluster { ..TimedCluster(2), latency }
  cluster.block(task(1, 0), [task(2, 1)])
  cluster.keep_retrying(task(2, 1), [task(1, 0)], pace)
  cluster
}

test "a task that retries in step with a fixed rest is aborted" {
  (pace, latency) = each(
    (Pace { first_ends_at: 520ms, wait: 500ms, backoff: 50ms }, 5ms),
    (Pace { first_ends_at: 560ms, wait: 550ms }, 5ms),
    (Pace { first_ends_at: 900ms, wait: 900ms, backoff: 200ms }, 5ms),
    (Pace { first_ends_at: 180ms, wait: 300ms }, 40ms),
  )

  var cluster = pair_that_retries(pace, latency)
  cluster.run_until(60s)
  expect cluster.aborted_numbers() == [2]
}
