// Splits the stuck tasks into separate deadlocks, and chooses the waits to abort in each.
//
// A knot is a group of tasks that all wait for each other, directly or through others of the group,
// and would be stuck even if every other task could proceed. A deadlock is a largest knot. It's the
// same group whichever of its tasks a probe starts from, which is why nodes agree.

part knots_proofs

import graph

import ./snapshot { Snapshot }
import ./victims { victims_among }
import ./waits { Task, WaitId }

// The victims are all the waits to abort, by task number and then node.
pub type Deadlock { pub readonly stuck: Set<Task>, pub readonly victims: List<WaitId> }

// None of these tasks may be in an unbreakable deadlock.
pub fn deadlocks_among(seen: Snapshot, tasks: Set<Task>) -> List<Deadlock> {
  proved require seen.are_waiting(tasks)

  knots_among(seen, tasks).map(knot => deadlock_of(seen, knot))
}

pub fn deadlock_of(seen: Snapshot, take knot: Set<Task>) -> Deadlock {
  proved require seen.are_waiting(knot)
  claim identical(result.stuck, old knot)

  chosen = victims_among(seen, knot).map(task => WaitId { task, stamp: seen.waits[task].id.stamp })
  Deadlock { stuck: knot, victims: chosen }
}

// Whether the group is a part of `stuck` that awaits nothing from the rest of it.
pub spec fn is_closed(seen: Snapshot, group: Set<Task>, stuck: Set<Task>) -> Bool {
  every task in group {
    stuck.has(task) and seen.waits.has(task) and every giver in stuck {
      if seen.depends_on(task, giver) { group.has(giver) }
    }
  }
}

// Whether there's no way to split these tasks so that one side is only queued behind the other.
pub spec fn await_each_other(seen: Snapshot, tasks: Set<Task>) -> Bool {
  opaque
  every group: Set<Task> {
    if is_closed(seen, group, tasks) and not group.is_empty() {
      every task in tasks { group.has(task) }
    }
  }
}

pub spec fn is_knot(seen: Snapshot, group: Set<Task>) -> Bool {
  not group.is_empty() and seen.is_stuck_set(group) and await_each_other(seen, group)
}

// Returns the largest knots among these tasks, by their lowest tasks. Each has its tasks in order.
//
// A knot lies within one component of the stuck tasks. But some of a component may only be stuck
// because of tasks outside it, and without those it may fall apart, so what's left is split again.
pub fn knots_among(seen: Snapshot, tasks: Set<Task>) -> List<Set<Task>> {
  proved require seen.are_waiting(tasks)
  claim are_knots_among(seen, tasks, result)

  var knots = List<Set<Task>>(), pending: List<Set<Task>> = [seen.stuck_among(tasks)]
  while pending.pop() is some(group) {
    for component in components_of(seen, group) {
      stuck = seen.stuck_among(component)
      if stuck.has_all(component) {
        knots.push(in_order(stuck))
      } else if not stuck.is_empty() {
        pending.push(stuck)
      }
    }
  }

  knots.sort_by(knot => knot.key_at(0))
  knots
}

pub spec fn are_knots_among(seen: Snapshot, tasks: Set<Task>, knots: [Set<Task>]) -> Bool {
  every knot in knots { is_knot(seen, knot) and snapshot.is_part_of(knot, tasks) }
}

// Splits the tasks into the largest groups that all wait for each other. The library only proposes
// the roots. Any would do, but in its order no task is searched twice.
fn components_of(seen: Snapshot, tasks: Set<Task>) -> List<Set<Task>> {
  proved require seen.are_waiting(tasks)

  dependents = seen.dependents_among(tasks)
  blockers = dependents.reversed()
  var components = List<Set<Task>>(), left = copy tasks
  var roots =
    graph.strongly_connected_components(tasks.keys(), blockers.pairs()).map(each => each[0])
  while not left.is_empty() {
    root = roots.pop() else panic("each component has a root")
    waiters = dependents.reach(root, left)
    component = blockers.reach(root, waiters)
    for task in component { left.swap_remove(task) }
    components.push(component)
  }

  components
}

fn in_order(tasks: Set<Task>) -> Set<Task> {
  claim every task: Task { result.has(task) == tasks.has(task) }

  Set.of(tasks.keys().sorted())
}
