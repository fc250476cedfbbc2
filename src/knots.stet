// Splits the stuck tasks into separate deadlocks, and chooses the waits to abort in each.
//
// A knot is a group of tasks that all wait for each other, directly or through others of the group,
// and would be stuck even if every other task could proceed. A deadlock is a largest knot. It's the
// same group whichever of its tasks a probe starts from, which is why nodes agree.

part knots_proofs

import graph

import ./links { Links }
import ./snapshot { Snapshot, inside, is_closed, is_part_of, is_stuck_by_itself, outside }
import ./victims { are_victims_of, is_breakable, victims_among }
import ./waits { Task, WaitId }

// The victims are all the waits to abort, by task number and then node.
pub type Deadlock { pub readonly stuck: Set<Task>, pub readonly victims: List<WaitId> }

// Whether its victims are the waits that the rule gives.
pub spec fn has_right_victims(seen: Snapshot, found: Deadlock) -> Bool {
  are_victims_of(seen, found.stuck, found.victims.map(victim => victim.task))
    and every victim in found.victims {
      found.stuck.has(victim.task) and seen.waits.get(victim.task)?.id.stamp == victim.stamp
    }
}

pub fn deadlocks_among(seen: Snapshot, tasks: Set<Task>) -> List<Deadlock> {
  proved require seen.are_waiting(tasks), is_breakable(seen, tasks)
  claim every found in result {
    is_knot(seen, found.stuck) and is_part_of(found.stuck, tasks) and has_right_victims(seen, found)
  }

  claim every group: Set<Task> {
    if is_knot(seen, group) and is_part_of(group, tasks) {
      any found in result { is_part_of(group, found.stuck) }
    }
  }

  knots_among(seen, tasks).map(knot => deadlock_of(seen, knot))
}

pub fn deadlock_of(seen: Snapshot, take knot: Set<Task>) -> Deadlock {
  proved require seen.are_waiting(knot), is_breakable(seen, knot)
  claim identical(result.stuck, old knot) and has_right_victims(seen, result)

  chosen = victims_among(seen, knot).map(task => WaitId { task, stamp: seen.waits[task].id.stamp })
  Deadlock { stuck: knot, victims: chosen }
}

// Whether there's no way to split these tasks so that one side is only queued behind the other.
pub spec fn await_each_other(seen: Snapshot, tasks: Set<Task>) -> Bool {
  opaque
  every group: Set<Task> {
    if is_closed(seen, group, tasks) and not group.is_empty() {
      every task in tasks { group.has(task) }
    }
  }
}

pub spec fn is_knot(seen: Snapshot, group: Set<Task>) -> Bool {
  opaque
  not group.is_empty() and seen.is_stuck_set(group) and await_each_other(seen, group)
}

pub spec fn lies_in_one_of(group: Set<Task>, parts: [Set<Task>]) -> Bool {
  any part in parts { is_part_of(group, part) }
}

// Whether each of these is a knot of those tasks, and every such knot lies in one of them.
pub spec fn are_knots_among(seen: Snapshot, tasks: Set<Task>, knots: [Set<Task>]) -> Bool {
  (every knot in knots { is_knot(seen, knot) and is_part_of(knot, tasks) })
    and every group: Set<Task> {
      if is_knot(seen, group) and is_part_of(group, tasks) { lies_in_one_of(group, knots) }
    }
}

// Returns the largest knots among these tasks, by their lowest tasks. Each has its tasks in order.
//
// A knot lies within one component of the stuck tasks. But some of a component may only be stuck
// because of tasks outside it, and without those it may fall apart, so what's left is split again.
pub fn knots_among(seen: Snapshot, tasks: Set<Task>) -> List<Set<Task>> {
  proved require seen.are_waiting(tasks)
  claim are_knots_among(seen, tasks, result)

  var knots = List<Set<Task>>(), pending: List<Set<Task>> = [seen.stuck_among(tasks)]
  while pending.pop() is some(group) {
    invariant every knot in knots { is_knot(seen, knot) and is_part_of(knot, tasks) }
    invariant every part in pending { is_part_of(part, tasks) }
    invariant none_missed(seen, tasks, knots, pending, [])

    components = components_of(seen, group)
    for at, component in components {
      invariant every knot in knots { is_knot(seen, knot) and is_part_of(knot, tasks) }
      invariant every part in pending { is_part_of(part, tasks) }
      invariant none_missed(seen, tasks, knots, pending, components[at..])

      sort_out(seen, component, edit knots, edit pending)
    }
  }

  knots.sort_by(knot => knot.key_at(0))
  knots
}

// Adds a component to the knots if it's stuck by itself, or else its stuck part to `pending`.
fn sort_out(
  seen: Snapshot,
  component: Set<Task>,
  edit knots: List<Set<Task>>,
  edit pending: List<Set<Task>>,
) {
  proved require seen.are_waiting(component),
    not component.is_empty(),
    await_each_other(seen, component)
  claim has_grown_within(knots, old knots, component)
    and has_grown_within(pending, old pending, component)
  claim every at in (old knots).size..knots.size { is_knot(seen, knots[at]) }
  claim every group: Set<Task> {
    if is_knot(seen, group)
        and (is_part_of(group, component)
          or lies_in_one_of(group, old knots)
          or lies_in_one_of(group, old pending)) {
      lies_in_one_of(group, knots) or lies_in_one_of(group, pending)
    }
  }

  stuck = seen.stuck_among(component)

  if stuck.has_all(component) {
    knot = in_order(stuck)
    proof a_stuck_component_is_a_knot(seen, component, stuck, knot)
    knots.push(knot)
  } else if not stuck.is_empty() {
    pending.push(stuck)
  }
}

// Splits the tasks into the largest groups that all wait for each other. The library only proposes
// the roots. Any would do, but in its order no task is searched twice.
fn components_of(seen: Snapshot, tasks: Set<Task>) -> List<Set<Task>> {
  proved require seen.are_waiting(tasks)
  claim every component in result {
    not component.is_empty() and is_part_of(component, tasks) and await_each_other(seen, component)
  }

  claim every group: Set<Task> {
    if is_knot(seen, group) and is_part_of(group, tasks) { lies_in_one_of(group, result) }
  }

  dependents = seen.dependents_among(tasks)
  blockers = dependents.reversed()
  var components = List<Set<Task>>(), left = copy tasks
  var roots =
    graph.strongly_connected_components(tasks.keys(), blockers.pairs()).map(each => each[0])
  while not left.is_empty() {
    invariant is_part_of(left, tasks)
    invariant every component in components {
      not component.is_empty()
        and is_part_of(component, tasks)
        and await_each_other(seen, component)
    }

    invariant every group: Set<Task> {
      if is_knot(seen, group) and is_part_of(group, tasks) {
        lies_in_one_of(group, components) or is_part_of(group, left)
      }
    }

    root = roots.pop() else panic("each component has a root")
    if not left.has(root) { continue }
    waiters = dependents.reach(root, left)
    component = blockers.reach(root, waiters)
    proof is_a_component(seen, dependents, blockers, left, root, waiters, component)
    spec before = left
    for task in component {
      invariant every other: Task {
        left.has(other) == (before.has(other) and (_rest.has(other) or not component.has(other)))
      }

      left.swap_remove(task)
    }

    components.push(component)
  }

  components
}

fn in_order(tasks: Set<Task>) -> Set<Task> {
  claim every task: Task { result.has(task) == tasks.has(task) }

  Set.of(tasks.keys().sorted())
}
