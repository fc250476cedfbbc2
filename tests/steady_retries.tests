// Tasks that retry at a steady pace, which mustn't stay in step with the checks.

import random

import ./timed { Pace, TimedCluster, task }

fn pair_that_retries(pace: Pace, latency: Duration) -> TimedCluster {
  var cluster = TimedCluster { ..TimedCluster(2), latency }
  cluster.block_retrying_pair(pace)
  cluster
}

test "a task that retries in step with a fixed rest is aborted" {
  (pace, latency) = each(
    (Pace { first_ends_at: 520ms, wait: 500ms, backoff: 50ms }, 5ms),
    (Pace { first_ends_at: 560ms, wait: 550ms }, 5ms),
    (Pace { first_ends_at: 900ms, wait: 900ms, backoff: 200ms }, 5ms),
    (Pace { first_ends_at: 180ms, wait: 300ms }, 40ms),
  )

  var cluster = pair_that_retries(pace, latency)
  cluster.run_until(60s)
  expect cluster.aborted_numbers() == [2]
}

test "no steady pace hides a pair whose waits last for a tick and two checks" (seed: Int) {
  var rng = random.new(seed)
  for _ in 0..10 {
    latency = 5ms * rng.between(1, 10)
    wait = (100ms + latency * 4).round_up(50ms) + 50ms * rng.below(14)
    backoff = if rng.below(2) == 0 { 0s } else { 50ms * rng.below(20) }
    pace = Pace { first_ends_at: 5ms * rng.between(1, 200), wait, backoff }
    var cluster = pair_that_retries(pace, latency)
    cluster.run_until_an_abort(1h)
    expect cluster.aborted_numbers() == [2]
  }
}

test "a victim is aborted though it always backs off just as its node checks the tip" {
  var cluster = pair_that_retries(Pace { first_ends_at: 5ms, wait: 150ms, backoff: 850ms }, 5ms)
  cluster.run_until_an_abort(2m)
  expect cluster.aborted_numbers() == [2]
}
