// Why `knots_among` returns exactly the knots.

part of knots

// Whether one task is the other or waits for it, directly or through other stuck tasks.
spec fn leads_to(seen: Snapshot, waiter: Task, giver: Task, stuck: Set<Task>) -> Bool {
  opaque
  every group: Set<Task> {
    if is_closed(seen, group, stuck) and group.has(waiter) { group.has(giver) }
  }
}

spec fn has_only_lost_waiters(
  seen: Snapshot,
  before: Set<Task>,
  left: Set<Task>,
  root: Task,
  stuck: Set<Task>,
) -> Bool {
  (every task in left { before.has(task) })
    and every task in before { left.has(task) or leads_to(seen, task, root, stuck) }
}

// Whether `found` is just what the root leads to, or is none because it leads into `left`.
spec fn is_search_from(
  seen: Snapshot,
  root: Task,
  stuck: Set<Task>,
  left: Set<Task>,
  found: Set<Task>?,
) -> Bool {
  reached = found else return any task in left { leads_to(seen, root, task, stuck) }
  reached.has(root)
    and is_closed(seen, reached, stuck)
    and every task in reached { not left.has(task) and leads_to(seen, root, task, stuck) }
}

proof fn waits_join_up(seen: Snapshot, root: Task, stuck: Set<Task>) {
  claim leads_to(seen, root, root, stuck)
  claim every waiter: Task {
    every giver in stuck {
      if seen.depends_on(waiter, giver) and leads_to(seen, giver, root, stuck) {
        leads_to(seen, waiter, root, stuck)
      }
    }
  }

  claim every waiter: Task {
    every giver in stuck {
      if seen.depends_on(waiter, giver) and leads_to(seen, root, waiter, stuck) {
        leads_to(seen, root, giver, stuck)
      }
    }
  }
}

// Whether each closed group has one of these knots in it, or a task that's left to search.
spec fn none_missed(seen: Snapshot, knots: [Set<Task>], left: Set<Task>, stuck: Set<Task>) -> Bool {
  opaque
  every group: Set<Task> {
    if is_closed(seen, group, stuck) and not group.is_empty() {
      includes_one_of(group, knots) or any task in group { left.has(task) }
    }
  }
}

proof fn is_stuck_by_itself(seen: Snapshot, group: Set<Task>, stuck: Set<Task>) {
  require seen.is_stuck_set(stuck), is_closed(seen, group, stuck)
  claim seen.is_stuck_set(group)
}

// A closed part would have the root, since its tasks lead there, and so all that the root awaits.
proof fn has_no_closed_part(seen: Snapshot, knot: Set<Task>, root: Task, stuck: Set<Task>) {
  require is_closed(seen, knot, stuck), knot.has(root)
  require every task in knot {
    leads_to(seen, task, root, stuck) and leads_to(seen, root, task, stuck)
  }

  claim await_each_other(seen, knot)

  prove every group: Set<Task> {
    if is_closed(seen, group, knot) { is_closed(seen, group, stuck) }
  }
}

// A closed group whose last tasks were just set aside has the root, and so all that was found from
// it.
proof fn the_search_misses_none(
  seen: Snapshot,
  stuck: Set<Task>,
  before: Set<Task>,
  left: Set<Task>,
  root: Task,
  found: Set<Task>?,
  knots: [Set<Task>],
) {
  spec all_found = if found is some(knot) { knots + [knot] } else { knots }

  require none_missed(seen, knots, before, stuck)
  require has_only_lost_waiters(seen, before, left, root, stuck)
  require is_search_from(seen, root, stuck, left, found)

  claim none_missed(seen, all_found, left, stuck)
}
