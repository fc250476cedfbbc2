// Waits whose cost or mark changes while they run.

import deadlock { Detector, Stake, Timing, WaitId }
import random

import ./timed { TimedCluster, hasty, patient, task }
import /src/holds { HoldRequest }
import /src/messages { Body, Message }
import /src/packed_tips { pack }
import /src/tips { Dispute, Tip }

test "both nodes go by a cost that has risen" {
  var cluster = TimedCluster()
  (first, second) = cluster.block_pair(:cost(3), :cost(8))
  cluster.run_until(500ms)
  expect cluster.set_stake(first, :cost(20))
  cluster.run_until(each(1500ms, 10s))
  expect cluster.findings_on(each(0, 1)) is [:deadlock(found), ..] and found.victims == [second]
  expect cluster.aborted == [second]
}

test "a wait with a new cost is probed as soon as it would have been" {
  var cluster = TimedCluster()
  first = cluster.block(task(1, 0), [task(2, 0)])
  second = cluster.block(task(2, 0), [task(1, 0)])
  cluster.run_until(950ms)
  cluster.set_stake(first, :cost(-1))
  cluster.set_stake(second, :cost(4))
  cluster.run_until(1s)
  expect cluster.reports.is_empty()
  cluster.step()
  expect cluster.log_of(0) == ["[1, 2] loses [1]"] and cluster.aborted == [first]
}

test "a wait that has become protected is spared" {
  var cluster = TimedCluster()
  (first, second) = cluster.block_pair(:cost(9), :cost(1))
  cluster.run_until(500ms)
  cluster.set_stake(second, :protected)
  cluster.run_until(each(1500ms, 10s))
  expect cluster.aborted == [first]
}

test "an operator breaks an unbreakable deadlock by giving a wait a cost" {
  var cluster = TimedCluster()
  (first, _) = cluster.block_pair(:protected, :protected)
  cluster.run_until(3500ms)
  for node in 0..2 { expect cluster.log_of(node).has("[1, 2] unbreakable") }
  expect cluster.aborted.is_empty()

  cluster.set_stake(first, :cost(7))
  cluster.run_until(each(5500ms, 10s))
  expect cluster.aborted == [first]
}

test "a new cost loses no grant, whether it's still to come, on its way or counted" {
  var cluster = TimedCluster()
  wait = cluster.block(task(1, 0), [task(2, 1), task(3, 2)])
  changed_at = each(50ms, 200ms, 700ms)
  while cluster.elapsed < 10s {
    if cluster.elapsed == changed_at { expect cluster.set_stake(wait, :cost(5)) }
    if cluster.elapsed == 100ms {
      cluster.nodes[1].grant(task(2, 1), wait)
      cluster.block(task(2, 1), [task(1, 0)])
    }

    cluster.step()
  }

  for node in 0..2 {
    expect Set.of(cluster.log_of(node)).keys() == ["[{node + 1}] clear"]
  }

  expect cluster.log_of(2).is_empty()
}

test "a wait that has ended, or is another node's, can't be given a stake" {
  var cluster = TimedCluster()
  (earlier, _) = cluster.block_pair(:cost(9), :cost(5))
  cluster.run_until(100ms)
  expect cluster.set_stake(earlier, :protected)
  cluster.run_until(200ms)
  cluster.nodes[0].end_wait(earlier)
  later = cluster.block(task(1, 0), [task(2, 1)])
  cluster.run_until(300ms)
  expect not cluster.nodes[0].set_stake(earlier, :protected)
  expect not cluster.nodes[1].set_stake(later, :protected)
  cluster.run_until(each(1500ms, 10s))
  expect cluster.aborted == [later]
}

test "only the last of a writer's stakes counts" {
  var cluster = TimedCluster(4)
  readers = List.filled_by(50, at => task(at + 2, (at + 2) % 4))
  writer = cluster.block(task(1, 0), readers, :cost(3))
  for reader in readers { cluster.block(reader, [writer.task], :cost(2)) }
  for stake in [Stake.protected, Stake.cost(1), Stake.cost(1)] {
    cluster.run_until(cluster.elapsed + 200ms)
    expect cluster.set_stake(writer, stake)
  }

  cluster.run_until(10s)
  for node in 0..4 {
    expect cluster.deadlocks_on(node).all(found => found.victims == [writer])
  }

  expect cluster.aborted == [writer]
}

test "costs that never stop growing neither hide a deadlock nor split it" {
  var cluster = TimedCluster()
  row = [
    cluster.block(task(1, 0), [task(2, 1)]),
    cluster.block(task(2, 1), [task(1, 0), task(3, 2)]),
    cluster.block(task(3, 2), [task(2, 1)]),
    cluster.block(task(4, 1), [task(3, 2)]),
  ]

  first_growing = each(0, 2)
  for at, wait in row { cluster.set_stake(wait, :cost(100 * at)) }
  while cluster.elapsed < 1500ms {
    for at in first_growing..4 {
      cluster.set_stake(row[at], :cost(100 * at + cluster.elapsed.ms()))
    }

    cluster.step()
  }

  expect cluster.log_of(1) == ["[1, 2, 3] loses [2]", "[4] behind"]
  expect cluster.aborted == [row[1]]
}

test "a wait is spared however late in a probe it becomes protected" {
  var cluster = TimedCluster()
  (first, second) = cluster.block_pair(:cost(1), :cost(9))
  cluster.run_until(1s + 5ms * each(0..=4))
  cluster.set_stake(first, :protected)
  cluster.run_until(each(1500ms, 10s))
  expect cluster.aborted == [second]
}

test "a pair loses one task, whenever in a probe a stake changes" {
  var cluster = TimedCluster()
  stakes = [Stake.cost(3), Stake.cost(8), Stake.protected]
  (first, second) = cluster.block_pair(stakes[each(0..3)], stakes[each(0..3)])
  cluster.run_until(1s + 5ms * each(0..=5))
  cluster.set_stake(second, :cost(each(1, 20)))
  if each(false, true) { cluster.set_stake(first, :cost(2)) }

  // Once a probe has called it unbreakable, the new cost has to wait for the next.
  cluster.run_until(if cluster.log_of(0) == ["[1, 2] unbreakable"] { 2500ms } else { 1500ms })
  expect cluster.aborted.size == 1
  cluster.run_until(4s)
  expect cluster.aborted.size == 1
}

test "a deadlock whose two checks give different victims is voided, and checked again at once" {
  var cluster = TimedCluster()
  cluster.set_probe_after(1, 1h)
  (first, _) = cluster.block_pair(:cost(9), :cost(5))
  cluster.block(task(3, 0), [first.task])
  cluster.run_until(1010ms)
  cluster.set_stake(first, :cost(1))
  cluster.run_until(1200ms)
  expect cluster.log_of(0) == ["[1, 2] voided", "[3] voided", "[1, 2] loses [1]"]
}

test "a victim's node that reads a new cost tips off the new victim's, and voids nothing" {
  var cluster = TimedCluster()
  first = cluster.block(patient, [hasty], :cost(9))
  cluster.run_until(100ms)
  second = cluster.block(hasty, [patient], :cost(5))
  cluster.run_until(1110ms)
  cluster.set_stake(second, :cost(20))
  cluster.run_until(10s)
  expect cluster.timeline_of(0)[0] == "1020 ms: [1, 2] loses [2]"
  expect cluster.timeline_of(1)[0] == "1120 ms: [1, 2] loses [1]"
  expect cluster.aborted == [first] and cluster.last_abort_at == 1220ms
  expect cluster.reports.all(report => report.finding is not :voided(_))
}

test "giving waits the stakes that they have changes no finding" {
  var cluster = TimedCluster { ..TimedCluster(), aborts_victims: false }
  (first, second) = cluster.block_pair(:cost(3), :protected)
  var untouched = copy cluster
  untouched.run_until(3s)
  while cluster.elapsed < 3s {
    expect cluster.set_stake(first, :cost(3))
    expect cluster.set_stake(second, :protected)
    cluster.step()
  }

  expect cluster.reports == untouched.reports
}

// A node reads its own wait last, so it sees that one as further along.
fn TimedCluster.drift_until(edit self, end: Duration, waits: [WaitId], slope: Int) {
  while @elapsed < end {
    for wait in waits { @set_stake(wait, :cost(slope * @elapsed.ms())) }
    @step()
  }
}

test "a ring whose costs rise or fall together loses one task, and not its costly one" {
  size = each(3, 4, 6)
  var cluster = TimedCluster(size)
  ring = List.filled_by(size, node => task(node + 1, node))
  waits =
    List.filled_by(size, at => cluster.block(ring[at], [ring[(at + 1) % size]], :cost(1 << 40)))
  cluster.drift_until(each(3500ms, 10s), waits[..size - 1], each(1, -1))
  expect cluster.aborted is [victim] and victim != waits[size - 1]
}

test "a pair whose costs rise or fall together loses one task" {
  var cluster = TimedCluster()
  (first, second) = cluster.block_pair(:cost(0), :cost(0))
  cluster.drift_until(each(1500ms, 10s), [first, second], each(1, -1))
  expect cluster.aborted.size == 1
}

test "no hold outlives its dispute, for a caller that only logs findings" {
  var cluster = TimedCluster { ..TimedCluster(), aborts_victims: false }
  (first, second) = cluster.block_pair(:cost(0), :cost(0))
  cluster.drift_until(3s + 100ms * each(0..12), [first, second], 1)
  cheaper = each(first, second)
  cluster.set_stake(cheaper, :cost(0))
  cluster.run_until(cluster.elapsed + 1200ms)
  cluster.reports.clear()
  cluster.run_until(8s)
  for node in 0..2 {
    expect Set.of(cluster.log_of(node)).keys() == ["[1, 2] loses [{cheaper.task.number}]"]
  }
}

test "a pair loses one task, though its costs changed again after the nodes disagreed" {
  var cluster = TimedCluster()
  (first, second) = cluster.block_pair(:cost(3), :cost(1))
  last_change = each(1200ms, 1500ms, 2s)
  changes = [(1020ms, second, 8), (1120ms, first, 9), (last_change, second, 1_000_000)]
  for (time, wait, cost) in changes {
    cluster.run_until(time)
    cluster.set_stake(wait, :cost(cost))
  }

  cluster.run_until(each(5s, 20s))
  expect cluster.aborted.size == 1
}

test "a pair loses one task once its costs are steady, whichever messages are lost" (seed: Int) {
  var rng = random.new(seed), cluster = TimedCluster(2)
  (first, second) = cluster.block_pair(:cost(3), :cost(1))
  (steady_from, losses_in_ten, slope) =
    (1s + 5ms * rng.below(300), rng.below(4), rng.between(-1, 1))
  var is_judged = false
  while cluster.elapsed < 10s or (cluster.aborted.is_empty() and cluster.elapsed < 5m) {
    if cluster.elapsed < steady_from {
      for wait in [first, second] {
        cluster.set_stake(wait, :cost(slope * cluster.elapsed.ms() + rng.below(9)))
      }
    }

    // Until then, an answer with an earlier cost may be on its way.
    if cluster.elapsed == steady_from + 5ms { is_judged = cluster.aborted.is_empty() }
    cluster.cuts = if rng.below(10) < losses_in_ten { [(0, 1)] } else { [] }
    cluster.step()
  }

  expect cluster.aborted.size == 1 or not is_judged
}

// Node 0 opens a dispute at 1,020 ms, and holds the cost of task 1, whose wait this returns, at 1.
fn TimedCluster.open_a_dispute(edit self) -> WaitId {
  (first, _) = @block_pair(:cost(9), :cost(5))
  @run_until(1010ms)
  @set_stake(first, :cost(1))
  @run_until(1025ms)
  expect @log_of(0) == ["[1, 2] voided"]
  first
}

test "a hold lasts until a busy node has checked, and both nodes go by the held cost" {
  var cluster = TimedCluster { ..TimedCluster(), aborts_victims: false }
  cluster.nodes[1] = Detector(1, 0, Timing { probe_after: 500ms, give_up_after: 20s })
  distraction = cluster.block(task(3, 1), [task(4, 9)])
  cluster.set_stake(cluster.open_a_dispute(), :cost(9))
  cluster.nodes[1].end_wait(distraction)
  cluster.run_until(20650ms)
  for node in 0..2 { expect cluster.log_of(node).last() == "[1, 2] loses [1]" }
  expect not cluster.log_of(0).has("[1, 2] loses [2]")

  cluster.run_until(23s)
  for node in 0..2 { expect cluster.log_of(node).last() == "[1, 2] loses [2]" }
}

test "a hold runs out if the other node is never heard from" {
  var cluster = TimedCluster()
  first = cluster.block(task(1, 0), [task(3, 0)], :cost(1))
  cluster.nodes[0].forget_node(1)
  word = Tip {
    to: 0,
    stuck: [first.task, task(2, 1)],
    kind: :dispute(Dispute { protected_count: 0 }),
  }

  body =
    each(Body.tips([pack(word)]), Body.hold(HoldRequest { tasks: [first.task], lasts: 5500ms }))
  cluster.arrivals[0] = [Message { sender: 1, receiver: 0, body }.envelope()]
  (closed_at, victim) = each((2s, 1), (5500ms, 3))
  cluster.run_until(1s)
  cluster.set_stake(first, :cost(9))
  cluster.run_until(closed_at)
  cluster.block(task(3, 0), [first.task], :cost(5))
  cluster.run_until(10s)
  expect cluster.aborted_numbers() == [victim]
}

test "a held cost isn't passed on to its task's next wait" {
  var cluster = TimedCluster()
  first = cluster.open_a_dispute()
  cluster.nodes[0].end_wait(first)
  cluster.block(first.task, [task(2, 1)], :cost(9))
  cluster.run_until(each(1500ms, 10s))
  expect cluster.aborted_numbers() == [2]
}

test "a held task's retries are read at the cost that the first of them began with" {
  var cluster = TimedCluster()
  var attempt = cluster.open_a_dispute()
  retries_twice = each(true, false)
  for (time, cost) in [(1030ms, 2), (1040ms, 9)].last_items(if retries_twice { 2 } else { 1 }) {
    cluster.run_until(time)
    cluster.nodes[0].end_wait(attempt)
    attempt = cluster.block(patient, [hasty], :cost(cost))
  }

  cluster.run_until(10s)
  for node in 0..2 {
    expect cluster.timeline_of(node)[0] == "1020 ms: [1, 2] voided"
  }

  expect cluster.aborted == [if retries_twice { attempt } else { cluster.latest_waits[hasty] }]
  expect cluster.last_abort_at == 1120ms
}

test "a held wait is protected at once" {
  var cluster = TimedCluster()
  cluster.set_stake(cluster.open_a_dispute(), :protected)
  cluster.run_until(each(1500ms, 10s))
  expect cluster.aborted_numbers() == [2]
}

test "a pair that only a hold keeps protected isn't called unbreakable" {
  var cluster = TimedCluster()
  (first, second) = cluster.block_pair(:cost(9), :cost(5))
  cluster.run_until(1010ms)
  cluster.set_stake(second, :protected)
  cluster.run_until(1050ms)
  cluster.set_stake(second, :cost(5))
  cluster.set_stake(first, :protected)

  // The requests that would end the hold are lost.
  cluster.run_until(1150ms)
  cluster.cuts = [(0, 1)]
  cluster.run_until(1250ms)
  cluster.cuts = []
  cluster.run_until(10s)
  expect cluster.log_of(0)[..2] == ["[1, 2] voided", "[1, 2] voided"]
  expect cluster.reports.all(report => report.finding is not :unbreakable(_))
  expect cluster.aborted == [second]
}
