// Splits the stuck tasks into separate deadlocks, and chooses a task to abort in each.
//
// A knot is a group of stuck tasks that all wait for each other, directly or not, and for no other
// stuck task. It stays stuck until one of its own is aborted, and it's the same group whichever
// task a probe starts from, which is why nodes agree.

part knots_proofs

import ./links { Links }
import ./snapshot { Snapshot }
import ./waits { Task, WaitId }

// The victim is the wait to abort, which is that of the highest task in the stuck set.
pub type Deadlock { pub readonly stuck: Set<Task>, pub readonly victim: WaitId }
  claim @stuck.has(@victim.task)
  claim every task in @stuck { task <= @victim.task }

pub proof fn same_stuck_set_has_same_victim(a: Deadlock, b: Deadlock) {
  require a.stuck == b.stuck
  claim a.victim.task == b.victim.task
}

pub fn deadlock_of(seen: Snapshot, take knot: Set<Task>) -> Deadlock {
  claim identical(result.stuck, old knot)
  claim result.victim.stamp == seen.waits[result.victim.task].id.stamp

  task = knot.keys().max() else panic("a knot has at least one task")
  Deadlock { stuck: knot, victim: WaitId { task, stamp: seen.waits[task].id.stamp } }
}

// Whether the group is a part of `stuck` that awaits nothing from the rest of it.
pub spec fn is_closed(seen: Snapshot, group: Set<Task>, stuck: Set<Task>) -> Bool {
  every task in group {
    stuck.has(task) and seen.waits.has(task) and every giver in stuck {
      if seen.depends_on(task, giver) { group.has(giver) }
    }
  }
}

// Whether there's no way to split these tasks so that one side is only queued behind the other.
pub spec fn await_each_other(seen: Snapshot, tasks: Set<Task>) -> Bool {
  opaque
  every group: Set<Task> {
    if is_closed(seen, group, tasks) and not group.is_empty() {
      every task in tasks { group.has(task) }
    }
  }
}

pub spec fn is_knot(seen: Snapshot, group: Set<Task>, stuck: Set<Task>) -> Bool {
  not group.is_empty() and is_closed(seen, group, stuck) and await_each_other(seen, group)
}

pub spec fn includes_one_of(group: Set<Task>, knots: [Set<Task>]) -> Bool {
  any knot in knots {
    every task in knot { group.has(task) }
  }
}

// Whether each of these is a knot, and none is left out, so that every stuck task is in one of them
// or waits for one.
pub spec fn are_knots_among(seen: Snapshot, stuck: Set<Task>, knots: [Set<Task>]) -> Bool {
  knots.is_empty() == stuck.is_empty()
    and (every knot in knots { seen.is_stuck_set(knot) and is_knot(seen, knot, stuck) })
    and every group: Set<Task> {
      if is_closed(seen, group, stuck) and not group.is_empty() { includes_one_of(group, knots) }
    }
}

// Returns the knots among the stuck tasks. Each has its tasks in order.
//
// A task is in a knot if all that it waits for wait for it. Either way, no other knot can have a
// task that waits for it, so those are set aside, and each task is searched just once.
pub fn knots_among(seen: Snapshot, stuck: Set<Task>) -> List<Set<Task>> {
  proved require seen.is_stuck_set(stuck)
  claim are_knots_among(seen, stuck, result)

  if stuck.is_empty() { return [] }
  dependents = seen.dependents_among(stuck)
  var knots = List<Set<Task>>(), left = copy stuck
  for root in stuck {
    invariant every knot in knots { seen.is_stuck_set(knot) and is_knot(seen, knot, stuck) }
    invariant is_closed(seen, left, stuck) and none_missed(seen, knots, left, stuck)
    invariant every task in left { _rest.has(task) }

    if not left.has(root) { continue }
    spec before = left
    set_aside_waiters(root, edit left, dependents, proof_only(seen), proof_only(stuck))
    found = awaited_by(seen, root, stuck, left)
    proof the_search_misses_none(seen, stuck, before, left, root, found, knots)
    if take found is some(knot) {
      proof is_stuck_by_itself(seen, knot, stuck)
      proof has_no_closed_part(seen, knot, root, stuck)
      knots.push(knot)
    }
  }

  prove is_closed(seen, stuck, stuck)
  knots
}

// Removes the root from `left`, with the tasks that wait for it, directly or not.
fn set_aside_waiters(
  root: Task,
  edit left: Set<Task>,
  dependents: Links,
  seen: ProofOnly<Snapshot>,
  stuck: ProofOnly<Set<Task>>,
) {
  proved require is_closed(seen, left, stuck), seen.has_dependents(dependents, stuck)
  claim not left.has(root) and is_closed(seen, left, stuck)
  claim has_only_lost_waiters(seen, old left, left, root, stuck)

  proof waits_join_up(seen, root, stuck)
  var pending: List<Task> = [root]
  while pending.pop() is some(giver) {
    invariant pending.has(root) or not left.has(root)
    invariant has_only_lost_waiters(seen, old left, left, root, stuck)
    invariant every task in pending { leads_to(seen, task, root, stuck) }
    invariant every waiter in left {
      every task in stuck {
        if seen.depends_on(waiter, task) { left.has(task) or pending.has(waiter) }
      }
    }

    if not left.swap_remove(giver) { continue }
    waiters = dependents.targets_of(giver)?.keys() else []
    prove every waiter: Task { waiters.has(waiter) == seen.depends_on(waiter, giver) }
    pending.append(waiters)
  }
}

// Returns the root and the stuck tasks that it waits for, directly or not, unless one is in `left`.
fn awaited_by(seen: Snapshot, root: Task, stuck: Set<Task>, left: Set<Task>) -> Set<Task>? {
  proved require stuck.has(root), every task in stuck { seen.waits.has(task) }
  claim is_search_from(seen, root, stuck, left, result)

  proof waits_join_up(seen, root, stuck)
  var found = Set<Task>(), pending: List<Task> = [root]
  while pending.pop() is some(waiter) {
    invariant found.has(root) or pending.has(root)
    invariant every task in found {
      stuck.has(task) and not left.has(task) and leads_to(seen, root, task, stuck)
    }

    invariant every task in pending { stuck.has(task) and leads_to(seen, root, task, stuck) }
    invariant every task in found {
      every giver in stuck {
        if seen.depends_on(task, giver) { found.has(giver) or pending.has(giver) }
      }
    }

    if left.has(waiter) { return none }
    if found.add(waiter) { pending.append(seen.blockers_among(waiter, stuck)) }
  }

  prove is_closed(seen, found, stuck)
  in_order(found)
}

fn in_order(tasks: Set<Task>) -> Set<Task> {
  claim every task: Task { result.has(task) == tasks.has(task) }

  Set.of(tasks.keys().sorted())
}
