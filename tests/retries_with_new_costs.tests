// Deadlocks whose costs keep changing while one of their tasks keeps retrying.

import deadlock { Task }
import random

import ./timed { Pace, TimedCluster, every_period, hasty, patient, task }

fn TimedCluster.set_cost(edit self, waiter: Task, cost: Int) {
  @set_stake(@latest_waits[waiter], :cost(cost))
}

test "a pair loses one task, though each of its brief waits is given its cost late" {
  var cluster = TimedCluster()
  cluster.block_retrying_pair(every_period(100ms), :cost(5))
  while cluster.elapsed < 20s {
    if cluster.elapsed.ms() % 100 == 10 { cluster.set_cost(hasty, 9) }
    cluster.step()
  }

  expect cluster.aborted.size == 1
}

test "a pair whose costs keep rising gets an abort, though one task retries" {
  var cluster = TimedCluster()
  cluster.block_retrying_pair(every_period(each(100ms, 150ms, 200ms)))
  while cluster.elapsed < 20s {
    for waiter in [patient, hasty] { cluster.set_cost(waiter, cluster.elapsed.ms()) }
    cluster.step()
  }

  expect not cluster.aborted.is_empty()
}

test "so does one whose cost swings in step with its nodes' ticks" {
  var cluster = TimedCluster()
  cluster.tick_delays[1] = 50ms
  cluster.retry_costs[hasty] = 5
  cluster.block_retrying_pair(Pace { first_ends_at: each(360ms, 1h), wait: 900ms }, :cost(9))
  while cluster.elapsed < 20s {
    cluster.set_cost(patient, if 30 <= cluster.elapsed.ms() % 100 < 80 { 1 } else { 9 })
    cluster.step()
  }

  expect not cluster.aborted.is_empty()
}

// A homebody is costly whenever its own node looks, and a late riser once its wait is 10 ms old.
type Habit = steady | rising | falling | homebody | late_riser

fn TimedCluster.cost_at(self, time: Duration, waiter: Task, habit: Habit) -> Int {
  match habit {
    :steady => 5
    :rising => time.ms()
    :falling => -time.ms()
    :homebody => if (time - @tick_delays[waiter.node]).ms().floor_mod(100) < 50 { 9 } else { 1 }
    :late_riser => if time.ms() % 50 < 10 { 0 } else { 9 }
  }
}

test "a ring with retrying tasks gets an abort, however any of its costs change" (seed: Int) {
  var rng = random.new(seed), cluster = TimedCluster()
  for node in 0..3 { cluster.tick_delays[node] = 50ms * rng.below(2) }
  ring = List.filled_by(2 + rng.below(3), number => task(number, number % 3))
  usual = Habit.all[rng.below(Habit.all.size)]
  habits =
    ring.map(_ => if rng.below(3) == 0 { Habit.all[rng.below(Habit.all.size)] } else { usual })
  period = 50ms * rng.between(1, if rng.below(2) == 0 { 2 } else { 19 })
  for at, waiter in ring {
    next = ring[(at + 1) % ring.size]
    if at == 0 or rng.below(4) == 0 {
      cluster.block(waiter, [next])
    } else {
      cluster.keep_retrying(waiter, [next], every_period(period))
    }
  }

  // Some of its nodes are also slowed by a silent one.
  for node in 0..3 {
    if rng.below(4) == 0 { cluster.block(task(100, node), [task(0, 9)]) }
  }

  while cluster.aborted.is_empty() and cluster.elapsed < 30m {
    for at, waiter in ring {
      cluster.set_cost(waiter, cluster.cost_at(cluster.elapsed, waiter, habits[at]))
      cluster.retry_costs[waiter] = cluster.cost_at(cluster.elapsed + 5ms, waiter, habits[at])
    }

    cluster.step()
  }

  expect not cluster.aborted.is_empty()
}
