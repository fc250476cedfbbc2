// Why `knots_among` returns only knots, and misses none.

part of knots

// Whether each knot of these tasks lies in one that's found, or in a group that's left to search.
spec fn none_missed(
  seen: Snapshot,
  tasks: Set<Task>,
  knots: [Set<Task>],
  pending: [Set<Task>],
  components: [Set<Task>],
) -> Bool {
  every group: Set<Task> {
    if is_knot(seen, group) and is_part_of(group, tasks) {
      lies_in_one_of(group, knots)
        or lies_in_one_of(group, pending)
        or lies_in_one_of(group, components)
    }
  }
}

// The tasks that both wait for a root and are awaited by it all wait for each other, and no knot is
// partly among them.
proof fn is_a_component(
  seen: Snapshot,
  dependents: Links,
  blockers: Links,
  left: Set<Task>,
  root: Task,
  waiters: Set<Task>,
  component: Set<Task>,
) {
  require left.has(root), seen.are_waiting(left)
  require every waiter in left {
    every giver in left {
      dependents.has(giver, waiter) == seen.depends_on(waiter, giver)
        and blockers.has(waiter, giver) == seen.depends_on(waiter, giver)
    }
  }

  require dependents.is_closure(waiters, [root], left),
    blockers.is_closure(component, [root], waiters)
  require every task in waiters { left.has(task) and dependents.leads_to([root], task, left) }
  require every task in component {
    waiters.has(task) and blockers.leads_to([root], task, waiters)
  }

  claim component.has(root) and await_each_other(seen, component)
  claim every group: Set<Task> {
    if is_knot(seen, group) and is_part_of(group, left) {
      is_part_of(group, component) or every task in group { not component.has(task) }
    }
  }

  prove every giver in waiters {
    every waiter in left {
      if seen.depends_on(waiter, giver) { waiters.has(waiter) }
    }
  } by {
    prove dependents.has(giver, waiter)
  }

  prove every waiter in component {
    every giver in waiters {
      if seen.depends_on(waiter, giver) { component.has(giver) }
    }
  } by {
    prove blockers.has(waiter, giver)
  }

  prove every group: Set<Task> {
    if is_knot(seen, group) and is_part_of(group, left) {
      is_part_of(group, component) or every task in group { not component.has(task) }
    }
  } by {
    a_knot_has_no_closed_part(seen, group, outside(group, waiters))
    if is_part_of(group, waiters) { a_knot_has_no_closed_part(seen, group, component) }
  }

  // A closed part has the root, since its tasks lead there, and so all that the root awaits.
  prove every group: Set<Task> {
    if is_closed(seen, group, component) and not group.is_empty() { is_part_of(component, group) }
  } by {
    prove every waiter in group {
      every giver in waiters {
        if seen.depends_on(waiter, giver) { group.has(giver) }
      }
    }

    rest = outside(waiters, group)
    prove every giver in rest {
      every waiter in left {
        if dependents.has(giver, waiter) { rest.has(waiter) }
      }
    } by {
      prove seen.depends_on(waiter, giver)
    }

    if not group.has(root) {
      prove waiters.has(root) and rest.has(root)
      prove dependents.is_closure(rest, [root], left)
      prove every task in group { rest.has(task) } by {
        prove dependents.leads_to([root], task, left)
      }
    }

    prove group.has(root)
    prove blockers.is_closure(group, [root], waiters)
  }
}

proof fn a_knot_has_no_closed_part(seen: Snapshot, knot: Set<Task>, side: Set<Task>) {
  require is_knot(seen, knot)
  require every waiter in knot {
    every giver in knot {
      if side.has(waiter) and seen.depends_on(waiter, giver) { side.has(giver) }
    }
  }

  claim is_part_of(knot, side) or every task in knot { not side.has(task) }

  prove is_closed(seen, inside(knot, side), knot)
}

proof fn a_stuck_component_is_a_knot(
  seen: Snapshot,
  component: Set<Task>,
  stuck: Set<Task>,
  knot: Set<Task>,
) {
  require not component.is_empty(), await_each_other(seen, component), seen.is_stuck_set(stuck)
  require every task: Task {
    knot.has(task) == stuck.has(task) and knot.has(task) == component.has(task)
  }

  claim is_knot(seen, knot)

  is_stuck_by_itself(seen, knot, stuck)
  prove every group: Set<Task> {
    if is_closed(seen, group, knot) { is_closed(seen, group, component) }
  }
}

pub spec fn has_a_knot(seen: Snapshot, tasks: Set<Task>) -> Bool {
  any knot: Set<Task> { is_knot(seen, knot) and is_part_of(knot, tasks) }
}

// A stuck set that isn't a knot has a smaller part that's stuck by itself.
pub proof fn every_stuck_set_has_a_knot(seen: Snapshot, stuck: Set<Task>) {
  require seen.is_stuck_set(stuck), not stuck.is_empty()
  claim has_a_knot(seen, stuck)
  decreases stuck.size

  prove every group: Set<Task> {
    if is_closed(seen, group, stuck) and not group.is_empty() and not is_part_of(stuck, group) {
      has_a_knot(seen, stuck)
    }
  } by {
    smaller = inside(stuck, group)
    is_stuck_by_itself(seen, smaller, stuck)
    every_stuck_set_has_a_knot(seen, smaller)
  }
}

spec fn has_grown_within(parts: [Set<Task>], before: [Set<Task>], tasks: Set<Task>) -> Bool {
  before.size <= parts.size and every at, part in parts {
    if at < before.size { identical(part, before[at]) } else { is_part_of(part, tasks) }
  }
}
