// Deadlocks with a task that keeps ending its wait and beginning another.

import deadlock { NodeId, Task }
import random { Rng }

import ./timed { Pace, TimedCluster, every_period, hasty, patient, quickly, task, tasks_of }

test "a victim whose wait never gets long is aborted, once" {
  var cluster = TimedCluster()
  cluster.block_retrying_pair(quickly)
  cluster.run_until(1500ms)
  attempt = cluster.latest_waits[hasty]
  expect cluster.deadlocks_on(1) is [found]
    and found.stuck == Set.of([patient, hasty])
    and found.victims == [attempt]

  cluster.run_until(10s)
  expect cluster.aborted == [attempt]
}

test "a retrying bystander can't hide any of a deadlock's victims" {
  var cluster = TimedCluster()
  (hub, older, younger, bystander) = (task(1, 0), task(2, 1), task(3, 1), task(4, 0))
  cluster.block(hub, [older, younger])
  cluster.block(older, [hub])
  cluster.block(younger, [hub])
  var attempt = cluster.block(bystander, [hub])
  cluster.run_until(1015ms)
  cluster.retry(edit attempt, [hub])
  cluster.run_until(1025ms)
  expect cluster.findings_on(0) is [:deadlock(whole), :voided(voided)]
    and whole.stuck == Set.of([hub, older, younger])
    and tasks_of(whole.victims) == [older, younger]
    and voided == Set.of([bystander])
}

// Each task awaits a few others, and most of them keep retrying. Nobody is aborted.
fn expect_victims_to_be_reported_at_home(seed: Int) {
  var rng = random.new(seed), cluster = TimedCluster { ..TimedCluster(), aborts_victims: false }
  tasks = List.filled_by(2 + rng.below(7), number => task(number, rng.below(3)))
  awaited = tasks.map(_ => List.filled_by(1 + rng.below(2), _ => tasks[rng.below(tasks.size)]))
  timeouts = tasks.map(_ => if rng.below(3) == 0 { 1h } else { 100ms * (1 + rng.below(9)) })
  var attempts = tasks.map(waiter => cluster.block(waiter, awaited[waiter.number]))
  var named_early = Set<Task>(), named_at_home = Set<Task>()
  while cluster.elapsed < 6s {
    cluster.run_until(cluster.elapsed + 100ms)
    for at, edit attempt in attempts {
      if cluster.elapsed.ms() % timeouts[at].ms() == 0 { cluster.retry(edit attempt, awaited[at]) }
    }

    for report in replace(edit cluster.reports, []) {
      :deadlock(found) = report.finding else continue
      for victim in tasks_of(found.victims) {
        if cluster.elapsed < 4s { named_early.add(victim) }
        if report.node == victim.node { named_at_home.add(victim) }
      }
    }
  }

  expect named_at_home.has_all(named_early)
}

test "a victim that any node names is also named by its own, whichever tasks retry" (seed: Int) {
  var rng = random.new(seed)
  for _ in 0..20 { expect_victims_to_be_reported_at_home(rng.below(1 << 50)) }
}

// A steady pace mustn't stay in step with the checks.

fn pair_that_retries(pace: Pace, latency: Duration) -> TimedCluster {
  var cluster = TimedCluster { ..TimedCluster(2), latency }
  cluster.block_retrying_pair(pace)
  cluster
}

test "a task that retries in step with a fixed rest is aborted" {
  (pace, latency) = each(
    (Pace { first_ends_at: 520ms, wait: 500ms, backoff: 50ms }, 5ms),
    (Pace { first_ends_at: 560ms, wait: 550ms }, 5ms),
    (Pace { first_ends_at: 900ms, wait: 900ms, backoff: 200ms }, 5ms),
    (Pace { first_ends_at: 180ms, wait: 300ms }, 40ms),
  )

  var cluster = pair_that_retries(pace, latency)
  cluster.run_until(60s)
  expect cluster.aborted_numbers() == [2]
}

test "no steady pace hides a pair whose waits last for a tick and two checks" (seed: Int) {
  var rng = random.new(seed)
  for _ in 0..10 {
    latency = 5ms * rng.between(1, 10)
    wait = (100ms + latency * 4).round_up(50ms) + 50ms * rng.below(14)
    backoff = if rng.below(2) == 0 { 0s } else { 50ms * rng.below(20) }
    pace = Pace { first_ends_at: 5ms * rng.between(1, 200), wait, backoff }
    var cluster = pair_that_retries(pace, latency)
    cluster.run_until_an_abort(1h)
    expect cluster.aborted_numbers() == [2]
  }
}

test "a victim is aborted though it always backs off just as its node checks the tip" {
  var cluster = pair_that_retries(Pace { first_ends_at: 5ms, wait: 150ms, backoff: 850ms }, 5ms)
  cluster.run_until_an_abort(2m)
  expect cluster.aborted_numbers() == [2]
}

// Other waits can slow a probe until the task has retried.

test "a hasty victim is aborted in a ring that takes longer to follow than it waits" {
  var cluster = TimedCluster(4)
  ring = [patient] + List.filled_by(200, at => task(at + 2, 1 + at % 2)) + [task(999, 3)]
  for at in 1..ring.size { cluster.block(ring[at - 1], [ring[at]]) }
  cluster.keep_retrying(task(999, 3), [patient], quickly)
  cluster.run_until(3500ms)
  expect cluster.aborted == [cluster.latest_waits[task(999, 3)]]
}

test "a hasty victim is aborted though a silent node slows its node's other probes" {
  var cluster = TimedCluster()
  cluster.block(task(3, 1), [task(4, 9)])
  cluster.block_retrying_pair(quickly)
  cluster.run_until(6200ms)
  expect cluster.aborted == [cluster.latest_waits[hasty]]
}

fn link(number: Int) -> Task { task(number, 2 + number % 2) }

// Tasks 100 to 199 each await the next, and following them takes a second.
fn TimedCluster.block_in_a_queue(edit self) {
  for number in 100..200 { @block(link(number), [link(number + 1)]) }
}

test "neither a healthy queue nor a silent node hides a pair whose task retries" {
  var cluster = TimedCluster(4)
  partner = task(2, each(1, 0))
  cluster.block(patient, [partner])
  cluster.keep_retrying(partner, [patient], every_period(each(900ms, 500ms, 700ms)))
  has_a_queue = each(true, false)
  if has_a_queue { cluster.block_in_a_queue() }
  cluster.block(task(3, 0), [if has_a_queue { link(100) } else { task(4, 9) }])
  cluster.run_until(20s)
  expect cluster.aborted_numbers() == [2]
  expect cluster.reported_stuck() == Set.of([patient, partner])
}

test "nor does a silent node hide a pair whose task is backing off whenever a probe ends" {
  var cluster = TimedCluster()
  cluster.block_retrying_pair(Pace { ..every_period(500ms), backoff: 1.5s })
  cluster.block(task(3, 0), [task(4, 9)])
  cluster.run_until_an_abort(1h)
  expect cluster.aborted_numbers() == [2]
}

// None of these can be confirmed by a node that has a victim, so they go on for good.
type Distraction = queue | silent_node | slow_deadlock | cut_off_deadlock

const slow_node = 4

fn TimedCluster.distract(edit self, node: NodeId, distraction: Distraction) {
  own = task(1000 + @latest_waits.size, node)
  match distraction {
    :queue => {
      if not @latest_waits.has(link(100)) { @block_in_a_queue() }
      @block(own, [link(100)])
    }
    :silent_node => @block(own, [task(0, 9)])
    :slow_deadlock => @block(own, [@slow_partner_of(own)])
    :cut_off_deadlock => {
      (finder, unreachable) = (task(-own.number, 5), task(-own.number, 6))
      @cuts.push((node, unreachable.node))
      @block(own, [finder])
      @block(finder, [unreachable])
      @block(unreachable, [own])
    }
  }
}

// Returns a task on the slow node that awaits this one, too briefly ever to be confirmed.
fn TimedCluster.slow_partner_of(edit self, awaited: Task) -> Task {
  partner = task(-1 - awaited.number, slow_node)
  @keep_retrying(partner, [awaited], every_period(300ms))
  partner
}

// Task 0 of the ring waits for good, and some of the others retry. At most one backs off, since a
// slow probe may never find several waiting.
fn TimedCluster.block_in_a_ring(edit self, edit rng: Rng) -> List<Task> {
  ring = List.filled_by(2 + rng.below(4), number => task(number, rng.below(2)))
  wait = 50ms * rng.between(3, 19)
  backoff = if rng.below(3) == 0 { min(50ms * rng.below(20), wait) } else { 0s }
  pace = Pace { first_ends_at: 5ms * rng.between(1, 200), wait, backoff }
  var awaited: List<Task> = [ring[1]]
  if rng.below(4) == 0 { awaited.push(@slow_partner_of(ring[0])) }
  @block(ring[0], awaited)
  backing_off = rng.between(1, ring.size - 1)
  for at in 1..ring.size {
    next = ring[(at + 1) % ring.size]
    is_patient = if backoff > 0s { at != backing_off } else { rng.below(3) == 0 }
    if is_patient { @block(ring[at], [next]) } else { @keep_retrying(ring[at], [next], pace) }
  }

  ring
}

test "a ring with retrying tasks gets its abort, whatever else its nodes are probing" (seed: Int) {
  var rng = random.new(seed), cluster = TimedCluster(7)
  for node in [2, 3, 6] { cluster.set_probe_after(node, 24h) }
  cluster.slow_nodes[slow_node] = 100ms * rng.between(4, 20)
  ring = cluster.block_in_a_ring(edit rng)
  for _ in 0..rng.between(1, 4) {
    cluster.distract(rng.below(2), Distraction.all[rng.below(Distraction.all.size)])
  }

  cluster.run_until_an_abort(5h)
  expect cluster.aborted_numbers() == [ring.size - 1]
}

// Costs can keep changing while it retries.

fn TimedCluster.set_cost(edit self, waiter: Task, cost: Int) {
  @set_stake(@latest_waits[waiter], :cost(cost))
}

test "a pair loses one task, though each of its brief waits is given its cost late" {
  var cluster = TimedCluster()
  cluster.block_retrying_pair(every_period(100ms), :cost(5))
  while cluster.elapsed < 20s {
    if cluster.elapsed.ms() % 100 == 10 { cluster.set_cost(hasty, 9) }
    cluster.step()
  }

  expect cluster.aborted.size == 1
}

test "a pair whose costs keep rising gets an abort, though one task retries" {
  var cluster = TimedCluster()
  cluster.block_retrying_pair(every_period(each(100ms, 150ms, 200ms)))
  while cluster.elapsed < 20s {
    for waiter in [patient, hasty] { cluster.set_cost(waiter, cluster.elapsed.ms()) }
    cluster.step()
  }

  expect not cluster.aborted.is_empty()
}

test "so does one whose cost swings in step with its nodes' ticks" {
  var cluster = TimedCluster()
  cluster.tick_delays[1] = 50ms
  cluster.retry_costs[hasty] = 5
  cluster.block_retrying_pair(Pace { first_ends_at: each(360ms, 1h), wait: 900ms }, :cost(9))
  while cluster.elapsed < 20s {
    cluster.set_cost(patient, if 30 <= cluster.elapsed.ms() % 100 < 80 { 1 } else { 9 })
    cluster.step()
  }

  expect not cluster.aborted.is_empty()
}

// A homebody is costly whenever its own node looks, and a late riser once its wait is 10 ms old.
type Habit = steady | rising | falling | homebody | late_riser

fn TimedCluster.cost_at(self, time: Duration, waiter: Task, habit: Habit) -> Int {
  match habit {
    :steady => 5
    :rising => time.ms()
    :falling => -time.ms()
    :homebody => if (time - @tick_delays[waiter.node]).ms().floor_mod(100) < 50 { 9 } else { 1 }
    :late_riser => if time.ms() % 50 < 10 { 0 } else { 9 }
  }
}

test "a ring with retrying tasks gets an abort, however any of its costs change" (seed: Int) {
  var rng = random.new(seed), cluster = TimedCluster()
  for node in 0..3 { cluster.tick_delays[node] = 50ms * rng.below(2) }
  ring = List.filled_by(2 + rng.below(3), number => task(number, number % 3))
  usual = Habit.all[rng.below(Habit.all.size)]
  habits =
    ring.map(_ => if rng.below(3) == 0 { Habit.all[rng.below(Habit.all.size)] } else { usual })
  period = 50ms * rng.between(1, if rng.below(2) == 0 { 2 } else { 19 })
  for at, waiter in ring {
    next = ring[(at + 1) % ring.size]
    if at == 0 or rng.below(4) == 0 {
      cluster.block(waiter, [next])
    } else {
      cluster.keep_retrying(waiter, [next], every_period(period))
    }
  }

  // Some of its nodes are also slowed by a silent one.
  for node in 0..3 {
    if rng.below(4) == 0 { cluster.block(task(100, node), [task(0, 9)]) }
  }

  while cluster.aborted.is_empty() and cluster.elapsed < 30m {
    for at, waiter in ring {
      cluster.set_cost(waiter, cluster.cost_at(cluster.elapsed, waiter, habits[at]))
      cluster.retry_costs[waiter] = cluster.cost_at(cluster.elapsed + 5ms, waiter, habits[at])
    }

    cluster.step()
  }

  expect not cluster.aborted.is_empty()
}
