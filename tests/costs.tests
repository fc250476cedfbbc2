import deadlock { Need, Stake, Task }

import ./timed { TimedCluster, numbers, task }

test "both nodes name the cheaper of a pair, or else the higher" {
  (first, second, victim) = each(
    (Stake.cost(3), Stake.cost(8), 1),
    (Stake.cost(5), Stake.cost(5), 2),
    (Stake.cost(0), Stake.cost(0), 2),
    (Stake.cost(-1), Stake.cost(0), 1),
    (Stake.cost(Int.max_value()), Stake.protected, 1),
  )

  var cluster = TimedCluster()
  cluster.block_pair(first, second)
  cluster.run_until(1100ms)
  for node in 0..2 { expect cluster.log_of(node) == ["[1, 2] loses [{victim}]"] }
  cluster.run_until(10s)
  expect cluster.aborted_numbers() == [victim]
}

test "a task whose abort would free nobody is spared, however cheap or high" {
  var cluster = TimedCluster()
  cluster.block(task(1, 0), [task(2, 1), task(9, 2)])
  cluster.block(task(2, 1), [task(1, 0)])
  cluster.block(task(9, 2), [task(2, 1)])
  cluster.block(task(10, 0), [task(1, 0)], :cost(-5))
  cluster.run_until(1100ms)
  expect cluster.log_of(0) == ["[1, 2, 9] loses [2]", "[10] behind"]
  cluster.run_until(10s)
  expect cluster.aborted_numbers() == [2]
}

test "a writer's 50 readers are aborted at once, unless each costs more than it" {
  var cluster = TimedCluster(4)
  writer = task(1, 0)
  readers = List.filled_by(50, at => task(at + 2, (at + 2) % 4))
  cost = each(0, 1)
  cluster.block(writer, readers)
  for reader in readers { cluster.block(reader, [writer], :cost(cost)) }

  victims: List<Int> = if cost == 0 { numbers(readers) } else { [1] }
  cluster.run_until(each(1500ms, 10s))
  expect cluster.log_of(0)[0] == "{numbers([writer] + readers)} loses {victims}"
  expect cluster.aborted_numbers() == victims
}

test "a quorum loses just enough of its cheapest, on nodes that only hear of it by tips" {
  var cluster = TimedCluster()
  for node in 1..=2 { cluster.set_probe_after(node, 1h) }
  voters = [task(2, 1), task(3, 2), task(4, 1)]
  need = each(Need.at_least(2), Need.any)
  cluster.block(task(1, 0), voters, :cost(9), need)
  for at, cost in [5, 1, 3] { cluster.block(voters[at], [task(1, 0)], :cost(cost)) }

  victims: List<Int> = if need is :any { [3] } else { [3, 4] }
  cluster.run_until(each(1500ms, 10s))
  expect cluster.log_of(0)[0] == "[1, 2, 3, 4] loses {victims}"
  expect cluster.aborted_numbers() == victims
}

test "an unbreakable deadlock is reported until it ends, and only then is what's behind it broken" {
  var cluster = TimedCluster()
  cluster.block(task(1, 0), [task(2, 1), task(3, 1)], :protected)
  promised = cluster.block(task(2, 1), [task(1, 0)], :protected)
  cluster.block(task(3, 1), [task(1, 0)])
  cluster.block(task(4, 0), [task(1, 0), task(5, 1)])
  cluster.block(task(5, 1), [task(4, 0)], :protected)
  cluster.run_until(1100ms)
  expect cluster.log_of(0) == ["[1, 2] unbreakable", "[4, 5] loses [4]", "[3] behind"]

  cluster.run_until(13s)
  expect cluster.aborted_numbers() == [4]
  expect cluster.log_of(0).count(line => line == "[1, 2] unbreakable") >= 8
  for report in cluster.reports {
    if report.finding is :all_clear(waits) { expect waits.all(wait => wait.task.number > 3) }
  }

  cluster.nodes[1].end_wait(promised)
  cluster.run_until(15s)
  expect cluster.aborted_numbers() == [3, 4]
}

fn TimedCluster.block_in_a_row(edit self) {
  @block(task(1, 0), [task(2, 1)], :cost(1))
  @block(task(2, 1), [task(1, 0), task(3, 2)], :cost(5))
  @block(task(3, 2), [task(2, 1)], :cost(9))
}

test "the cheapest task is spared if a costlier one has to go anyway" {
  var cluster = TimedCluster()
  cluster.block_in_a_row()
  cluster.run_until(15s)
  expect cluster.log_of(1) == ["[1, 2, 3] loses [2]"]

  // The other nodes take a round longer, so the abort voids their findings.
  expect cluster.deadlocks_on(0).is_empty() and cluster.deadlocks_on(2).is_empty()
  expect cluster.aborted_numbers() == [2]
}

test "a victim's node that only sees part of the deadlock has that part's victim aborted" {
  var cluster = TimedCluster { ..TimedCluster(), cuts: [(1, 2)] }
  cluster.set_probe_after(1, each(1s, 1h))
  cluster.block_in_a_row()
  cluster.run_until(each(15s, 60s))
  expect cluster.log_of(0)[0] == "[1, 2, 3] loses [2]"
  expect cluster.log_of(1)[0] == "[1, 2] loses [1]"
  expect cluster.aborted_numbers() == [1]
}

fn by_parity(number: Int) -> Task { task(number, number % 2) }

test "ten deadlocks that await each other in a line are broken together" {
  var cluster = TimedCluster()
  evens = List.filled_by(10, at => 2 * at + 2)
  for even in evens {
    awaited: List<Int> = if even < 20 { [even, even + 1] } else { [even] }
    cluster.block(by_parity(even - 1), awaited.map(by_parity))
    cluster.block(by_parity(even), [by_parity(even - 1)])
  }

  cluster.run_until(1500ms)
  expect cluster.log_of(each(0, 1)) == evens.map(even => "[{even - 1}, {even}] loses [{even}]")
  expect cluster.aborted_numbers() == evens
}
