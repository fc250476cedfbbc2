// A deadlock with a retrying task, on nodes whose probes are slowed by other waits.

import deadlock { NodeId, Task }
import random { Rng }

import ./timed { Pace, TimedCluster, every_period, hasty, patient, task }

fn link(number: Int) -> Task { task(number, 2 + number % 2) }

// Tasks 100 to 199 each await the next, and following them takes a second.
fn TimedCluster.block_in_a_queue(edit self) {
  for number in 100..200 { @block(link(number), [link(number + 1)]) }
}

test "neither a healthy queue nor a silent node hides a pair whose task retries" {
  var cluster = TimedCluster(4)
  partner = task(2, each(1, 0))
  cluster.block(patient, [partner])
  cluster.keep_retrying(partner, [patient], every_period(each(900ms, 500ms, 700ms)))
  has_a_queue = each(true, false)
  if has_a_queue { cluster.block_in_a_queue() }
  cluster.block(task(3, 0), [if has_a_queue { link(100) } else { task(4, 9) }])
  cluster.run_until(20s)
  expect cluster.aborted_numbers() == [2]
  expect cluster.reported_stuck() == Set.of([patient, partner])
}

test "nor does a silent node hide a pair whose task is backing off whenever a probe ends" {
  var cluster = TimedCluster()
  cluster.block_retrying_pair(Pace { ..every_period(500ms), backoff: 1.5s })
  cluster.block(task(3, 0), [task(4, 9)])
  cluster.run_until_an_abort(1h)
  expect cluster.aborted_numbers() == [2]
}

test "word of such a pair dies down once no wait is long" {
  var cluster = TimedCluster { ..TimedCluster(), aborts_victims: false }
  cluster.keep_retrying(patient, [hasty], Pace { first_ends_at: 20s, wait: 900ms })
  cluster.keep_retrying(hasty, [patient], every_period(900ms))
  unrelated = cluster.block(task(3, 0), [task(4, 9)])
  cluster.run_until(20s)
  cluster.nodes[0].end_wait(unrelated)
  cluster.run_until(45s)
  cluster.approaches.clear()
  expect cluster.arrivals.is_empty()
  cluster.run_until(60s)
  expect cluster.approaches.is_empty()
}

// None of these can be confirmed by a node that has a victim, so they go on for good.
type Distraction = queue | silent_node | slow_deadlock | cut_off_deadlock

const slow_node = 4

fn TimedCluster.distract(edit self, node: NodeId, distraction: Distraction) {
  own = task(1000 + @latest_waits.size, node)
  match distraction {
    :queue => {
      if not @latest_waits.has(link(100)) { @block_in_a_queue() }
      @block(own, [link(100)])
    }
    :silent_node => @block(own, [task(0, 9)])
    :slow_deadlock => @block(own, [@slow_partner_of(own)])
    :cut_off_deadlock => {
      (finder, unreachable) = (task(-own.number, 5), task(-own.number, 6))
      @cuts.push((node, unreachable.node))
      @block(own, [finder])
      @block(finder, [unreachable])
      @block(unreachable, [own])
    }
  }
}

// Returns a task on the slow node that awaits this one, too briefly ever to be confirmed.
fn TimedCluster.slow_partner_of(edit self, awaited: Task) -> Task {
  partner = task(-1 - awaited.number, slow_node)
  @keep_retrying(partner, [awaited], every_period(300ms))
  partner
}

// Task 0 of the ring waits for good, and some of the others retry. At most one backs off, since a
// slow probe may never find several waiting.
fn TimedCluster.block_in_a_ring(edit self, edit rng: Rng) -> List<Task> {
  ring = List.filled_by(2 + rng.below(4), number => task(number, rng.below(2)))
  wait = 50ms * rng.between(3, 19)
  backoff = if rng.below(3) == 0 { min(50ms * rng.below(20), wait) } else { 0s }
  pace = Pace { first_ends_at: 5ms * rng.between(1, 200), wait, backoff }
  var awaited: List<Task> = [ring[1]]
  if rng.below(4) == 0 { awaited.push(@slow_partner_of(ring[0])) }
  @block(ring[0], awaited)
  backing_off = rng.between(1, ring.size - 1)
  for at in 1..ring.size {
    next = ring[(at + 1) % ring.size]
    is_patient = if backoff > 0s { at != backing_off } else { rng.below(3) == 0 }
    if is_patient { @block(ring[at], [next]) } else { @keep_retrying(ring[at], [next], pace) }
  }

  ring
}

test "a ring with retrying tasks gets its abort, whatever else its nodes are probing" (seed: Int) {
  var rng = random.new(seed), cluster = TimedCluster(7)
  for node in [2, 3, 6] { cluster.set_probe_after(node, 24h) }
  cluster.slow_nodes[slow_node] = 100ms * rng.between(4, 20)
  ring = cluster.block_in_a_ring(edit rng)
  for _ in 0..rng.between(1, 4) {
    cluster.distract(rng.below(2), Distraction.all[rng.below(Distraction.all.size)])
  }

  cluster.run_until_an_abort(5h)
  expect cluster.aborted_numbers() == [ring.size - 1]
}
