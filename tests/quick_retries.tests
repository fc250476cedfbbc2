import deadlock { Task, WaitId }
import random

import ./timed { TimedCluster, task }

const patient = task(1, 0)
const hasty = task(2, 1)

// Ends a wait, and begins another unless it was aborted.
fn TimedCluster.retry(edit self, edit attempt: WaitId, awaited: [Task]) {
  if @nodes[attempt.task.node].end_wait(attempt) { attempt = @block(attempt.task, awaited) }
}

// The hasty task retries every 900 ms, so its wait never gets long.
fn TimedCluster.retry_until(edit self, end: Duration, edit attempt: WaitId) {
  while @elapsed < end {
    @step()
    if @elapsed.ms() % 900 == 0 { @retry(edit attempt, [patient]) }
  }
}

test "a victim whose wait never gets long is aborted, once" {
  var cluster = TimedCluster()
  cluster.block(patient, [hasty])
  var attempt = cluster.block(hasty, [patient])
  cluster.retry_until(1500ms, edit attempt)
  expect cluster.deadlocks_on(1) is [found]
    and found.stuck == Set.of([patient, hasty])
    and found.victim == attempt

  cluster.retry_until(10s, edit attempt)
  expect cluster.aborted == [attempt]
}

test "late word of a deadlock that's over aborts nobody" {
  var cluster = TimedCluster { ..TimedCluster(), laggard: 0 }
  wait = cluster.block(patient, [hasty])
  var attempt = cluster.block(hasty, [patient])
  cluster.retry_until(1025ms, edit attempt)
  expect cluster.deadlocks_on(0).size == 1

  cluster.nodes[0].end_wait(wait)
  cluster.retry_until(10s, edit attempt)
  expect cluster.approaches.has((1, 0))
  expect cluster.findings_on(1).is_empty() and cluster.aborted.is_empty()
}

test "a caller that only logs findings gets about one or two a second" {
  var cluster = TimedCluster { ..TimedCluster(), aborts_victims: false }
  pairs = [(task(1, 0), task(2, 1)), (task(3, 1), task(4, 0))]
  for (older, victim) in pairs {
    cluster.block(older, [victim])
    cluster.block(victim, [older])
  }

  cluster.run_until(60s)
  (older, victim) = pairs[each(0, 1)]
  reports = cluster.deadlocks_on(each(0, 1)).filter(found => found.stuck.has(older))
  expect 40 <= reports.size <= 120
  expect reports.all(
    found => found.stuck == Set.of([older, victim]) and found.victim.task == victim
  )
}

// Each task awaits a few others, and most of them keep retrying. Nobody is aborted.
fn expect_victims_to_be_reported_at_home(seed: Int) {
  var rng = random.new(seed), cluster = TimedCluster { ..TimedCluster(), aborts_victims: false }
  tasks = List.filled_by(2 + rng.below(7), number => task(number, rng.below(3)))
  awaited = tasks.map(_ => List.filled_by(1 + rng.below(2), _ => tasks[rng.below(tasks.size)]))
  timeouts = tasks.map(_ => if rng.below(3) == 0 { 1h } else { 100ms * (1 + rng.below(9)) })
  var attempts = tasks.map(waiter => cluster.block(waiter, awaited[waiter.number]))
  var named_early = Set<Task>(), named_at_home = Set<Task>()
  while cluster.elapsed < 6s {
    cluster.run_until(cluster.elapsed + 100ms)
    for at, edit attempt in attempts {
      if cluster.elapsed.ms() % timeouts[at].ms() == 0 { cluster.retry(edit attempt, awaited[at]) }
    }

    for report in replace(edit cluster.reports, []) {
      :deadlock(found) = report.finding else continue
      if cluster.elapsed < 4s { named_early.add(found.victim.task) }
      if report.node == found.victim.task.node { named_at_home.add(found.victim.task) }
    }
  }

  expect named_at_home.has_all(named_early)
}

test "a victim that any node names is also named by its own, whichever tasks retry" (seed: Int) {
  var rng = random.new(seed)
  for _ in 0..20 { expect_victims_to_be_reported_at_home(rng.below(1 << 50)) }
}
