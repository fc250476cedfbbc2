import deadlock { Task, WaitId }

import ./timed { TimedCluster, task }

const patient = task(1, 0)
const hasty = task(2, 1)

// Ends a wait, and begins another unless it was aborted.
fn TimedCluster.retry(edit self, edit attempt: WaitId, awaited: [Task]) {
  if @nodes[attempt.task.node].end_wait(attempt) { attempt = @block(attempt.task, awaited) }
}

// The hasty task retries every 900 ms, so its wait never gets long.
fn TimedCluster.retry_until(edit self, end: Duration, edit attempt: WaitId) {
  while @elapsed < end {
    @step()
    if @elapsed.ms() % 900 == 0 { @retry(edit attempt, [patient]) }
  }
}

test "a victim whose wait never gets long is aborted, once" {
  var cluster = TimedCluster()
  cluster.block(patient, [hasty])
  var attempt = cluster.block(hasty, [patient])
  cluster.retry_until(1500ms, edit attempt)
  expect cluster.deadlocks_on(1) is [found]
    and found.stuck == Set.of([patient, hasty])
    and found.victim == attempt

  cluster.retry_until(10s, edit attempt)
  expect cluster.aborted == [attempt]
}
