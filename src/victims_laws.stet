// What callers rely on, which follows from the rule for victims.

part of victims

pub proof fn no_protected_wait_is_a_victim(seen: Snapshot, stuck: Set<Task>, victims: [Task]) {
  require are_victims_of(seen, stuck, victims)
  claim every victim in victims { seen.waits.get(victim)?.shown_stake is some(:cost(_)) }
}

// Whichever of a deadlock's tasks are stuck on each other, one of them is a victim.
pub proof fn the_victims_are_enough(
  seen: Snapshot,
  stuck: Set<Task>,
  victims: [Task],
  group: Set<Task>,
) {
  require are_victims_of(seen, stuck, victims)
  require not group.is_empty(), is_part_of(group, stuck), seen.is_stuck_set(group)
  claim any task in group { victims.has(task) }

  // If all the others were spared, the last of them to take a turn would have stuck.
  last = last_in_turn(seen, group.keys())
  prove not seen.is_protected(last)
  prove (any task in group { victims.has(task) }) or sticks_in_its_turn(seen, last, stuck, victims)
}

spec fn last_in_turn(seen: Snapshot, tasks: [Task]) -> Task {
  require not tasks.is_empty(), every task in tasks { seen.waits.has(task) }
  claim tasks.has(result)
  claim every task in tasks {
    task == result or seen.is_protected(task) or goes_before(seen, task, result)
  }

  task = tasks[tasks.size - 1]
  if tasks.size == 1 { return task }
  rival = last_in_turn(seen, tasks[..tasks.size - 1])
  if goes_before(seen, rival, task) { task } else { rival }
}

// If all the victims but one are aborted, some of the deadlock's tasks are still stuck by
// themselves.
pub proof fn each_victim_is_needed(
  seen: Snapshot,
  stuck: Set<Task>,
  victims: [Task],
  left_out: Task,
) {
  require are_victims_of(seen, stuck, victims), victims.has(left_out)
  claim any group: Set<Task> {
    not group.is_empty() and seen.is_stuck_set(group) and every task in group {
      stuck.has(task) and (task == left_out or not victims.has(task))
    }
  }
}

// Whether two nodes read the same waits for these tasks. One may have seen a grant counted that the
// other saw on its way, or that came later from some other task.
pub spec fn show_the_same(one: Snapshot, other: Snapshot, stuck: Set<Task>) -> Bool {
  every task in stuck {
    one.waits.get(task) is some(wait)
      and other.waits.get(task) is some(same)
      and wait.shown_stake == same.shown_stake
      and wait.awaited.size - wait.needed == same.awaited.size - same.needed
      and every giver in stuck { one.depends_on(task, giver) == other.depends_on(task, giver) }
  }
}

pub proof fn the_same_stuck_set_has_the_same_victims(
  one: Snapshot,
  other: Snapshot,
  stuck: Set<Task>,
  victims: [Task],
  others_victims: [Task],
) {
  require show_the_same(one, other, stuck)
  require are_victims_of(one, stuck, victims), are_victims_of(other, stuck, others_victims)
  claim every task: Task { victims.has(task) == others_victims.has(task) } by {
    if stuck.has(task) { agree_on(one, other, stuck, victims, others_victims, task) }
  }
}
