// Why `conclude` leaves out no deadlock.

part of findings

spec fn Suspicion.is_all_that_stayed_stuck(
  self,
  steady: Set<Task>,
  rechecked: Map<Task, Wait>,
) -> Bool {
  @stayed_stuck(steady, rechecked) and every group: Set<Task> {
    if @stayed_stuck(group, rechecked) {
      every task in group { steady.has(task) }
    }
  }
}

spec fn are_protected_knots_among(seen: Snapshot, tasks: Set<Task>, found: [Set<Task>]) -> Bool {
  (every knot in found {
    is_knot(seen, knot) and every task in knot { tasks.has(task) and seen.is_protected(task) }
  })
    and every group: Set<Task> {
      if is_knot(seen, group)
          and every task in group { tasks.has(task) and seen.is_protected(task) } {
        knots.lies_in_one_of(group, found)
      }
    }
}

spec fn Suspicion.is_split_into(self, steady: Steady, rechecked: Map<Task, Wait>) -> Bool {
  (every knot in steady.unbreakable { @is_protected_knot(knot, rechecked) })
    and (every group: Set<Task> {
      if @is_protected_knot(group, rechecked) { knots.lies_in_one_of(group, steady.unbreakable) }
    })
    and (every task in steady.breakable {
      @is_same_in(rechecked, task) and not @is_unbreakable(task, rechecked)
    })
    and (every group: Set<Task> {
      if @is_breakable_knot(group, rechecked) { is_part_of(group, steady.breakable) }
    })
    and @seen.are_waiting(steady.breakable)
    and is_breakable(@seen, steady.breakable)
}

proof fn the_rest_are_breakable(
  first: Suspicion,
  tasks: Set<Task>,
  steady: Steady,
  rechecked: Map<Task, Wait>,
) {
  require first.is_all_that_stayed_stuck(tasks, rechecked)
  require are_protected_knots_among(first.seen, tasks, steady.unbreakable)
  require every task: Task {
    steady.breakable.has(task)
      == (tasks.has(task) and every knot in steady.unbreakable { not knot.has(task) })
  }

  claim first.is_split_into(steady, rechecked)

  prove every knot in steady.unbreakable { first.is_protected_knot(knot, rechecked) }
  prove every group: Set<Task> {
    if first.is_protected_knot(group, rechecked) { knots.lies_in_one_of(group, steady.unbreakable) }
  }

  prove every task in tasks {
    steady.breakable.has(task) != first.is_unbreakable(task, rechecked)
  }

  // Protected waits that were stuck by themselves would have had a knot, which is unbreakable.
  prove every knot: Set<Task> {
    if is_knot(first.seen, knot) and is_part_of(knot, steady.breakable) {
      any task in knot { not first.seen.is_protected(task) }
    }
  } by {
    prove not knot.is_empty()
    prove not knots.lies_in_one_of(knot, steady.unbreakable)
  }

  prove every group: Set<Task> {
    if not group.is_empty()
        and first.seen.is_stuck_set(group)
        and is_part_of(group, steady.breakable) {
      any task in group { not first.seen.is_protected(task) }
    }
  } by {
    knots.every_stuck_set_has_a_knot(first.seen, group)
  }
}

// Any tasks that stayed stuck have a knot, which is reported or shares a task with one that is.
pub proof fn what_stayed_stuck_is_reported(
  first: Suspicion,
  findings: [Finding],
  rechecked: Map<Task, Wait>,
  group: Set<Task>,
) {
  require first.misses_no_deadlock(findings, rechecked)
  require not group.is_empty(), first.stayed_stuck(group, rechecked)
  claim has_deadlock_in(findings, group)

  knots.every_stuck_set_has_a_knot(first.seen, group)
  prove every task in group {
    if first.is_unbreakable(task, rechecked) { has_deadlock_in(findings, group) }
  }

  prove every knot: Set<Task> {
    if is_knot(first.seen, knot) and is_part_of(knot, group) { has_deadlock_in(findings, group) }
  } by {
    prove not knot.is_empty()
    prove has_deadlock_in(findings, group) or first.is_breakable_knot(knot, rechecked)
  }
}

proof fn steady_knots_are_breakable(
  first: Suspicion,
  tasks: Set<Task>,
  steady: Steady,
  rechecked: Map<Task, Wait>,
) {
  require first.is_split_into(steady, rechecked), is_part_of(tasks, steady.breakable)
  claim is_breakable(first.seen, tasks)
  claim every knot: Set<Task> {
    if is_knot(first.seen, knot) and is_part_of(knot, tasks) {
      first.is_breakable_knot(knot, rechecked)
    }
  }
}
