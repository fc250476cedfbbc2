import deadlock { Detector, Task, Timing, WaitId }
import random

import ./timed { TimedCluster, every_period, hasty, patient, task, tasks_of }

// At this pace, a wait never gets long.
const quickly = every_period(900ms)

// Ends a wait, and begins another unless it was aborted.
fn TimedCluster.retry(edit self, edit attempt: WaitId, awaited: [Task]) {
  if @nodes[attempt.task.node].end_wait(attempt) { attempt = @block(attempt.task, awaited) }
}

test "a victim whose wait never gets long is aborted, once" {
  var cluster = TimedCluster()
  cluster.block_retrying_pair(quickly)
  cluster.run_until(1500ms)
  attempt = cluster.latest_waits[hasty]
  expect cluster.deadlocks_on(1) is [found]
    and found.stuck == Set.of([patient, hasty])
    and found.victims == [attempt]

  cluster.run_until(10s)
  expect cluster.aborted == [attempt]
}

test "late word of a deadlock that's over aborts nobody" {
  var cluster = TimedCluster { ..TimedCluster(), laggard: 0 }
  wait = cluster.block_retrying_pair(quickly)
  cluster.run_until(1025ms)
  expect cluster.deadlocks_on(0).size == 1

  cluster.nodes[0].end_wait(wait)
  cluster.run_until(10s)
  expect cluster.approaches.has((1, 0))
  expect cluster.findings_on(1).is_empty() and cluster.aborted.is_empty()
}

test "a caller that only logs findings gets about one or two a second" {
  var cluster = TimedCluster { ..TimedCluster(), aborts_victims: false }
  pairs = [(task(1, 0), task(2, 1)), (task(3, 1), task(4, 0))]
  for (older, victim) in pairs {
    cluster.block(older, [victim])
    cluster.block(victim, [older])
  }

  cluster.run_until(60s)
  (older, victim) = pairs[each(0, 1)]
  reports = cluster.deadlocks_on(each(0, 1)).filter(found => found.stuck.has(older))
  expect 40 <= reports.size <= 120
  expect reports.all(
    found => found.stuck == Set.of([older, victim]) and tasks_of(found.victims) == [victim]
  )
}

test "a flood of tips adds one probe a second, and doesn't put off a long wait's" {
  var cluster = TimedCluster { ..TimedCluster(), aborts_victims: false }
  cluster.set_probe_after(0, 1ms)
  healthy = cluster.block(task(3, 1), [task(4, 2)])
  cluster.block_retrying_pair(quickly)
  cluster.run_until(10s)

  // Every probe on node 1 finds the deadlock, and each kind comes every 1 to 1.6 s.
  for_the_long_wait = cluster.findings_on(1).count(finding => finding == :all_clear([healthy]))
  expect 6 <= for_the_long_wait <= 9
  expect 7 <= cluster.deadlocks_on(1).size - for_the_long_wait <= 10
}

test "tips don't keep each other going once no wait is long" {
  var cluster = TimedCluster { ..TimedCluster(), aborts_victims: false }
  tasks = [patient, hasty, task(3, 2)]
  awaited: List<List<Task>> = [[hasty, task(3, 2)], [patient], [patient]]
  var attempts = List.filled_by(3, at => cluster.block(tasks[at], awaited[at]))
  for step in 3..=20 {
    cluster.run_until(500ms * step)
    for at, edit attempt in attempts { cluster.retry(edit attempt, awaited[at]) }
    if step == 3 { cluster.approaches.clear() }
  }

  expect cluster.reported_stuck() == Set.of(tasks)
  expect cluster.approaches.is_empty()
}

test "a hasty victim is aborted in a ring that takes longer to follow than it waits" {
  var cluster = TimedCluster(4)
  ring = [patient] + List.filled_by(200, at => task(at + 2, 1 + at % 2)) + [task(999, 3)]
  for at in 1..ring.size { cluster.block(ring[at - 1], [ring[at]]) }
  cluster.keep_retrying(task(999, 3), [patient], quickly)
  cluster.run_until(3500ms)
  expect cluster.aborted == [cluster.latest_waits[task(999, 3)]]
}

test "a hasty victim is aborted though a silent node slows its node's other probes" {
  var cluster = TimedCluster()
  cluster.block(task(3, 1), [task(4, 9)])
  cluster.block_retrying_pair(quickly)
  cluster.run_until(6200ms)
  expect cluster.aborted == [cluster.latest_waits[hasty]]
}

test "a retrying bystander can't hide any of a deadlock's victims" {
  var cluster = TimedCluster()
  (hub, older, younger, bystander) = (task(1, 0), task(2, 1), task(3, 1), task(4, 0))
  cluster.block(hub, [older, younger])
  cluster.block(older, [hub])
  cluster.block(younger, [hub])
  var attempt = cluster.block(bystander, [hub])
  cluster.run_until(1015ms)
  cluster.retry(edit attempt, [hub])
  cluster.run_until(1025ms)
  expect cluster.findings_on(0) is [:deadlock(whole), :voided(voided)]
    and whole.stuck == Set.of([hub, older, younger])
    and tasks_of(whole.victims) == [older, younger]
    and voided == Set.of([bystander])
}

// Each task awaits a few others, and most of them keep retrying. Nobody is aborted.
fn expect_victims_to_be_reported_at_home(seed: Int) {
  var rng = random.new(seed), cluster = TimedCluster { ..TimedCluster(), aborts_victims: false }
  tasks = List.filled_by(2 + rng.below(7), number => task(number, rng.below(3)))
  awaited = tasks.map(_ => List.filled_by(1 + rng.below(2), _ => tasks[rng.below(tasks.size)]))
  timeouts = tasks.map(_ => if rng.below(3) == 0 { 1h } else { 100ms * (1 + rng.below(9)) })
  var attempts = tasks.map(waiter => cluster.block(waiter, awaited[waiter.number]))
  var named_early = Set<Task>(), named_at_home = Set<Task>()
  while cluster.elapsed < 6s {
    cluster.run_until(cluster.elapsed + 100ms)
    for at, edit attempt in attempts {
      if cluster.elapsed.ms() % timeouts[at].ms() == 0 { cluster.retry(edit attempt, awaited[at]) }
    }

    for report in replace(edit cluster.reports, []) {
      :deadlock(found) = report.finding else continue
      for victim in tasks_of(found.victims) {
        if cluster.elapsed < 4s { named_early.add(victim) }
        if report.node == victim.node { named_at_home.add(victim) }
      }
    }
  }

  expect named_at_home.has_all(named_early)
}

test "a victim that any node names is also named by its own, whichever tasks retry" (seed: Int) {
  var rng = random.new(seed)
  for _ in 0..20 { expect_victims_to_be_reported_at_home(rng.below(1 << 50)) }
}
