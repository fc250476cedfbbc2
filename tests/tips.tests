// What a node does with word of a deadlock from another.

import deadlock { Task }

import ./timed { Pace, TimedCluster, hasty, patient, quickly, task, tasks_of }
import /src/messages { Body, Message, read_message }
import /src/packed_tips { pack }
import /src/tips { Dispute, Tip }

test "a deadlock that grows while a tip is on its way loses just the victim of the whole" {
  var cluster = TimedCluster()
  cluster.block(task(1, 0), [task(2, 1)], :cost(9))
  cluster.run_until(100ms)
  cluster.block(task(2, 1), [task(3, 1), task(4, 0)], :cost(5))
  cluster.block(task(3, 1), [task(1, 0)], :cost(1))
  cluster.run_until(1050ms)
  grows = each(true, false)
  if grows { cluster.block(task(4, 0), [task(2, 1)], :cost(9)) }
  cluster.run_until(each(1500ms, 10s))
  expect cluster.aborted_numbers() == [if grows { 2 } else { 3 }]
}

test "word of a whole deadlock is judged before word of its part, whichever came first" {
  var cluster = TimedCluster()
  stuck = [task(1, 0), task(2, 1), task(3, 1), task(4, 0)]
  cluster.block(stuck[0], [stuck[1]], :cost(9))
  cluster.block(stuck[1], stuck[2..], :cost(5))
  cluster.block(stuck[2], [stuck[0]], :cost(1))
  cluster.block(stuck[3], [stuck[1]], :cost(9))
  part = pack(Tip { to: 1, stuck: stuck[..3], kind: :ordinary([stuck[2]]) })
  whole = pack(Tip { to: 1, stuck, kind: :ordinary([stuck[1]]) })
  body = each(Body.tips([part, whole]), Body.tips([whole, part]))
  cluster.arrivals[0] = [Message { sender: 0, receiver: 1, body }.envelope()]
  cluster.run_until(500ms)
  expect cluster.log_of(1) == ["[1, 2, 3, 4] loses [2]"]
}

test "a node that only confirms a part of a tip aborts that part's victim" {
  var cluster = TimedCluster()
  cluster.set_probe_after(1, 1h)
  cluster.block(task(1, 0), [task(2, 1), task(3, 1)])
  leaver = cluster.block(task(2, 1), [task(1, 0)])
  victim = cluster.block(task(3, 1), [task(1, 0)])
  cluster.run_until(1050ms)
  cluster.nodes[1].end_wait(leaver)
  cluster.run_until(10s)
  expect cluster.timeline_of(0)[0] == "1020 ms: [1, 2, 3] loses [2, 3]"
  expect cluster.timeline_of(1) == ["1120 ms: [1, 3] loses [3]"]
  expect cluster.aborted == [victim] and cluster.last_abort_at == 1120ms
}

test "pinned word that gives other victims is answered by a dispute, and by no more pinned word" {
  var cluster = TimedCluster()
  (first, second) = cluster.block_pair(:cost(1), :cost(5))
  stuck = [patient, hasty]
  pinned = pack(Tip { to: 1, stuck, kind: :pinned([hasty], [first, second]) })
  cluster.arrivals[0] = [Message { sender: 0, receiver: 1, body: :tips([pinned]) }.envelope()]
  cluster.run_until(25ms)
  expect cluster.timeline_of(1) == ["20 ms: [1, 2] loses [1]"]

  dispute = pack(Tip { to: 0, stuck, kind: :dispute(Dispute { protected_count: 0 }) })
  expect cluster.arrivals[25] is [sent] and read_message(sent.payload, 0).body == :tips([dispute])
}

test "late word of a deadlock that's over aborts nobody" {
  var cluster = TimedCluster { ..TimedCluster(), laggard: 0 }
  wait = cluster.block_retrying_pair(quickly)
  cluster.run_until(1025ms)
  expect cluster.deadlocks_on(0).size == 1

  cluster.nodes[0].end_wait(wait)
  cluster.run_until(10s)
  expect cluster.approaches.has((1, 0))
  expect cluster.findings_on(1).is_empty() and cluster.aborted.is_empty()
}

test "a caller that only logs findings gets about one or two a second" {
  var cluster = TimedCluster { ..TimedCluster(), aborts_victims: false }
  pairs = [(task(1, 0), task(2, 1)), (task(3, 1), task(4, 0))]
  for (older, victim) in pairs {
    cluster.block(older, [victim])
    cluster.block(victim, [older])
  }

  cluster.run_until(60s)
  (older, victim) = pairs[each(0, 1)]
  reports = cluster.deadlocks_on(each(0, 1)).filter(found => found.stuck.has(older))
  expect 40 <= reports.size <= 120
  expect reports.all(
    found => found.stuck == Set.of([older, victim]) and tasks_of(found.victims) == [victim]
  )
}

test "a flood of tips adds one probe a second, and doesn't put off a long wait's" {
  var cluster = TimedCluster { ..TimedCluster(), aborts_victims: false }
  cluster.set_probe_after(0, 1ms)
  healthy = cluster.block(task(3, 1), [task(4, 2)])
  cluster.block_retrying_pair(quickly)
  cluster.run_until(10s)

  // Every probe on node 1 finds the deadlock, and each kind comes every 1 to 1.6 s.
  for_the_long_wait = cluster.findings_on(1).count(finding => finding == :all_clear([healthy]))
  expect 6 <= for_the_long_wait <= 9
  expect 7 <= cluster.deadlocks_on(1).size - for_the_long_wait <= 10
}

test "tips don't keep each other going once no wait is long" {
  var cluster = TimedCluster { ..TimedCluster(), aborts_victims: false }
  tasks = [patient, hasty, task(3, 2)]
  awaited: List<List<Task>> = [[hasty, task(3, 2)], [patient], [patient]]
  var attempts = List.filled_by(3, at => cluster.block(tasks[at], awaited[at]))
  for step in 3..=20 {
    cluster.run_until(500ms * step)
    for at, edit attempt in attempts { cluster.retry(edit attempt, awaited[at]) }
    if step == 3 { cluster.approaches.clear() }
  }

  expect cluster.reported_stuck() == Set.of(tasks)
  expect cluster.approaches.is_empty()
}

test "word of a retrying pair beside a silent node dies down once no wait is long" {
  var cluster = TimedCluster { ..TimedCluster(), aborts_victims: false }
  cluster.keep_retrying(patient, [hasty], Pace { first_ends_at: 20s, wait: 900ms })
  cluster.keep_retrying(hasty, [patient], quickly)
  unrelated = cluster.block(task(3, 0), [task(4, 9)])
  cluster.run_until(20s)
  cluster.nodes[0].end_wait(unrelated)
  cluster.run_until(45s)
  cluster.approaches.clear()
  expect cluster.arrivals.is_empty()
  cluster.run_until(60s)
  expect cluster.approaches.is_empty()
}
