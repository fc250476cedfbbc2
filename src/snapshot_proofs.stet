// Why `stuck_among` returns exactly the tasks that are stuck.

part of snapshot

spec fn Snapshot.are_shortfalls(
  self,
  shortfalls: Map<Task, Int>,
  tasks: Set<Task>,
  suspects: Set<Task>,
) -> Bool {
  every task in tasks {
    if @waits.get(task) is some(wait) {
      shortfalls.has(task) and shortfalls[task] == wait.needed - @possible_grants(wait, suspects)
    }
  }
}

proof fn discounting_adds_a_grant(
  seen: Snapshot,
  before: Set<Task>,
  after: Set<Task>,
  giver: Task,
) {
  require before.has(giver)
  require every task: Task { after.has(task) == (before.has(task) and task != giver) }
  claim every task: Task {
    if seen.waits.get(task) is some(wait) {
      seen.possible_grants(wait, after)
        == seen.possible_grants(wait, before) + Int(seen.depends_on(task, giver))
    }
  } by {
    if seen.waits.has(task) { one_more_grant(seen, seen.waits[task], before, after, giver) }
  }
}

proof fn one_more_grant(
  seen: Snapshot,
  wait: Wait,
  before: Set<Task>,
  after: Set<Task>,
  giver: Task,
) {
  require before.has(giver)
  require every task: Task { after.has(task) == (before.has(task) and task != giver) }
  claim seen.possible_grants(wait, after)
    == seen.possible_grants(wait, before)
      + Int(wait.awaited.has(giver) and not seen.has_granted(giver, wait))
}

// A task that all the suspects together can't hold up isn't held up by any smaller set of them.
proof fn discounting_keeps_the_stuck(
  seen: Snapshot,
  tasks: Set<Task>,
  before: Set<Task>,
  after: Set<Task>,
  giver: Task,
) {
  require seen.has_all_stuck_among(before, tasks), not seen.is_held_up_by(giver, before)
  require every task: Task { after.has(task) == (before.has(task) and task != giver) }
  claim seen.has_all_stuck_among(after, tasks)
}

pub spec fn Snapshot.has_but_for_stake(self, task: Task, wait: Wait) -> Bool {
  @waits.get(task) is some(same) and identical(same, wait.with_stake_of(same))
}

pub proof fn stuck_in_both(seen: Snapshot, stuck: Set<Task>, other: Snapshot, group: Set<Task>) {
  require seen.is_stuck_set(stuck)
  require every task in group {
    stuck.has(task) and other.has_but_for_stake(task, seen.waits[task]) and every giver in stuck {
      if seen.depends_on(task, giver) { group.has(giver) and other.depends_on(task, giver) }
    }
  }

  claim other.is_stuck_set(group)

  prove every task in group { other.is_held_up_by(task, group) } by {
    wait = seen.waits[task]
    prove every giver in wait.awaited.keys() {
      if stuck.has(giver) and not seen.has_granted(giver, wait) {
        group.has(giver) and not other.has_granted(giver, wait)
      }
    }

    prove other.possible_grants(wait, group) <= seen.possible_grants(wait, stuck)
  }
}

pub proof fn blockers_use_up_grants(seen: Snapshot, wait: Wait, tasks: Set<Task>) {
  claim seen.possible_grants(wait, tasks)
    == wait.awaited.size
      - tasks.keys().count(giver => wait.awaited.has(giver) and not seen.has_granted(giver, wait))

  counts_agree(seen, wait, tasks.keys(), tasks.size)
}

proof fn counts_agree(seen: Snapshot, wait: Wait, tasks: [Task], size: Int) {
  require 0 <= size <= tasks.size, every at, task in tasks { not tasks[..at].has(task) }
  claim wait.awaited.keys()
      .count(giver => not tasks[..size].has(giver) or seen.has_granted(giver, wait))
    == wait.awaited.size
      - tasks[..size].count(giver => wait.awaited.has(giver) and not seen.has_granted(giver, wait))

  if size > 0 { counts_agree(seen, wait, tasks, size - 1) }
}

// A stuck set's part is stuck by itself if it awaits nothing from the rest.
pub proof fn is_stuck_by_itself(seen: Snapshot, group: Set<Task>, stuck: Set<Task>) {
  require seen.is_stuck_set(stuck), is_closed(seen, group, stuck)
  claim seen.is_stuck_set(group)

  stuck_in_both(seen, stuck, seen, group)
}
