// Why `victims_among` follows the rule, though each turn only looks at the tasks nearby.

part of victims

// Whether none of these tasks would be stuck if all other tasks could proceed.
spec fn are_free(seen: Snapshot, tasks: Set<Task>) -> Bool {
  opaque
  every group: Set<Task> {
    if seen.is_stuck_set(group) and is_part_of(group, tasks) { group.is_empty() }
  }
}

spec fn is_stuck_with(seen: Snapshot, group: Set<Task>, task: Task, others: Set<Task>) -> Bool {
  not group.is_empty()
    and seen.is_stuck_set(group)
    and every each in group { each == task or others.has(each) }
}

spec fn sticks_with(seen: Snapshot, task: Task, others: Set<Task>) -> Bool {
  opaque
  any group: Set<Task> { is_stuck_with(seen, group, task, others) }
}

spec fn has_no_grant_to_spare(seen: Snapshot, task: Task, spared: Set<Task>) -> Bool {
  opaque
  seen.waits.get(task) is some(wait) and seen.possible_grants(wait, spared) <= wait.needed
}

spec fn Spared.has_links_of(self, seen: Snapshot) -> Bool {
  seen.are_waiting(@tasks) and seen.has_dependents(@waiters, @tasks) and every waiter: Task {
    every giver: Task {
      @givers.has(waiter, giver)
        == (@tasks.has(giver) and @tasks.has(waiter) and seen.depends_on(waiter, giver))
    }
  }
}

spec fn Spared.is_true_to(self, seen: Snapshot) -> Bool {
  @has_links_of(seen) and is_part_of(@at_risk, @tasks) and every task in @tasks {
    if has_no_grant_to_spare(seen, task, @tasks) { @at_risk.has(task) }
  }
}

// Whether a task has yet to be spared, and these are the spared tasks that depend on it.
spec fn Spared.is_next(self, seen: Snapshot, task: Task, waiters: [Task]) -> Bool {
  seen.waits.has(task) and not @tasks.has(task) and every waiter: Task {
    waiters.has(waiter) == (@tasks.has(waiter) and seen.depends_on(waiter, task))
  }
}

proof fn links_use_up_grants(seen: Snapshot, spared: Spared, task: Task) {
  require spared.has_links_of(seen), spared.tasks.has(task)
  claim seen.possible_grants(seen.waits[task], spared.tasks)
    == seen.waits[task].awaited.size - spared.givers.count_from(task)

  wait = seen.waits[task]
  prove every giver: Task {
    spared.givers.has(task, giver)
      == (spared.tasks.has(giver) and wait.awaited.has(giver) and not seen.has_granted(giver, wait))
  }

  if spared.givers.targets_of(task) is some(givers) {
    prove every giver: Task { givers.has(giver) == spared.givers.has(task, giver) }
    blockers_use_up_grants(seen, wait, givers)
    prove seen.possible_grants(wait, givers) == wait.awaited.size - givers.size
    prove seen.possible_grants(wait, givers) == seen.possible_grants(wait, spared.tasks)
  }
}

proof fn only_waiters_lose_a_grant(
  seen: Snapshot,
  before: Set<Task>,
  after: Set<Task>,
  task: Task,
) {
  require every other: Task { after.has(other) == (other == task or before.has(other)) }
  claim every other: Task {
    if has_no_grant_to_spare(seen, other, after) and not seen.depends_on(other, task) {
      has_no_grant_to_spare(seen, other, before)
    }
  }
}

proof fn one_task_is_one_grant(
  seen: Snapshot,
  wait: Wait,
  group: Set<Task>,
  task: Task,
  spared: Set<Task>,
) {
  require every each in group { each == task or spared.has(each) }
  claim seen.possible_grants(wait, group)
    >= seen.possible_grants(wait, spared) - Int(wait.awaited.has(task))
}

proof fn only_those_at_risk_can_stick(seen: Snapshot, spared: Spared, task: Task) {
  require spared.is_true_to(seen), are_free(seen, spared.tasks), seen.waits.has(task)
  claim every group: Set<Task> {
    if is_stuck_with(seen, group, task, spared.tasks) {
      group.has(task)
        and is_stuck_with(seen, group, task, spared.at_risk)
        and (seen.is_held_up_by(task, spared.tasks) or seen.waits[task].awaited.has(task))
    }
  } by {
    one_task_is_one_grant(seen, seen.waits[task], group, task, spared.tasks)
    prove every other in group { has_no_grant_to_spare(seen, other, spared.tasks) } by {
      one_task_is_one_grant(seen, seen.waits[other], group, task, spared.tasks)
    }
  }
}

// The part of a stuck group that the task waits for is stuck by itself.
proof fn ahead_is_enough(
  seen: Snapshot,
  spared: Spared,
  task: Task,
  givers: [Task],
  ahead: Set<Task>,
) {
  require spared.is_true_to(seen),
    are_free(seen, spared.tasks),
    seen.waits.has(task),
    not spared.tasks.has(task)
  require is_part_of(ahead, spared.at_risk)
  require every giver in spared.tasks {
    if seen.depends_on(task, giver) { givers.has(giver) }
  }

  claim if sticks_with(seen, task, ahead)
      or spared.givers.is_closure(ahead, givers, spared.at_risk) {
    sticks_with(seen, task, ahead) == sticks_with(seen, task, spared.tasks)
  }

  only_those_at_risk_can_stick(seen, spared, task)
  prove every group: Set<Task> {
    if is_stuck_with(seen, group, task, ahead) { is_stuck_with(seen, group, task, spared.tasks) }
  }

  prove every group: Set<Task> {
    if is_stuck_with(seen, group, task, spared.tasks)
        and spared.givers.is_closure(ahead, givers, spared.at_risk) {
      sticks_with(seen, task, ahead)
    }
  } by {
    awaited = outside(group, outside(spared.tasks, ahead))
    prove is_stuck_with(seen, group, task, spared.at_risk)
    prove every other: Task {
      awaited.has(other) == (group.has(other) and (other == task or ahead.has(other)))
    }

    prove every waiter in ahead {
      every giver in spared.at_risk {
        if seen.depends_on(waiter, giver) { ahead.has(giver) }
      }
    } by {
      prove spared.givers.has(waiter, giver)
    }

    prove every giver in spared.at_risk {
      if seen.depends_on(task, giver) { ahead.has(giver) }
    }

    prove is_closed(seen, awaited, group)
    is_stuck_by_itself(seen, awaited, group)
    prove awaited.has(task)
    prove is_stuck_with(seen, awaited, task, ahead)
  }
}

// The part of a stuck group that doesn't wait for the task would be stuck without it, so it's
// empty.
proof fn behind_is_enough(
  seen: Snapshot,
  spared: Spared,
  task: Task,
  waiters: [Task],
  behind: Set<Task>,
) {
  require spared.is_true_to(seen), are_free(seen, spared.tasks), spared.is_next(seen, task, waiters)
  require is_part_of(behind, spared.at_risk)
  claim if sticks_with(seen, task, behind)
      or spared.waiters.is_closure(behind, waiters, spared.at_risk) {
    sticks_with(seen, task, behind) == sticks_with(seen, task, spared.tasks)
  }

  only_those_at_risk_can_stick(seen, spared, task)
  prove every group: Set<Task> {
    if is_stuck_with(seen, group, task, behind) { is_stuck_with(seen, group, task, spared.tasks) }
  }

  prove every group: Set<Task> {
    if is_stuck_with(seen, group, task, spared.tasks)
        and spared.waiters.is_closure(behind, waiters, spared.at_risk) {
      is_stuck_with(seen, group, task, behind)
    }
  } by {
    apart = inside(group, outside(spared.tasks, behind))
    prove is_closed(seen, apart, group)
    is_stuck_by_itself(seen, apart, group)
    prove is_part_of(apart, spared.tasks)
    prove every other in group { not apart.has(other) }
  }
}

spec fn are_in_turn(seen: Snapshot, stuck: Set<Task>, turns: [Task]) -> Bool {
  seen.are_waiting(stuck)
    and (every task: Task { turns.has(task) == stuck.has(task) })
    and every later in 0..turns.size {
      every earlier in 0..later {
        turns[earlier] != turns[later]
          and (seen.is_protected(turns[earlier]) or goes_before(seen, turns[earlier], turns[later]))
      }
    }
}

// Whether the first `count` turns have each spared their task or made it a victim, by the rule.
spec fn have_had_turns(
  seen: Snapshot,
  stuck: Set<Task>,
  turns: [Task],
  count: Int,
  spared: Set<Task>,
  victims: [Task],
) -> Bool {
  0 <= count <= turns.size
    and (every later in 0..victims.size {
      every earlier in 0..later { victims[earlier] != victims[later] }
    })
    and (every task: Task {
      spared.has(task) == (turns[..count].has(task) and not victims.has(task))
    })
    and every task: Task {
      victims.has(task) == (turns[..count].has(task) and is_chosen(seen, task, stuck, victims))
    }
}

proof fn only_earlier_victims_matter(
  seen: Snapshot,
  task: Task,
  stuck: Set<Task>,
  one: [Task],
  other: [Task],
) {
  require every each in stuck {
    if goes_before(seen, each, task) { one.has(each) == other.has(each) }
  }

  claim sticks_in_its_turn(seen, task, stuck, one) == sticks_in_its_turn(seen, task, stuck, other)
}

proof fn a_turn_keeps_the_rule(
  seen: Snapshot,
  stuck: Set<Task>,
  turns: [Task],
  at: Int,
  spared: Set<Task>,
  victims: [Task],
  spared_after: Set<Task>,
  victims_after: [Task],
) {
  require is_breakable(seen, stuck), are_in_turn(seen, stuck, turns), 0 <= at < turns.size
  require are_free(seen, spared), have_had_turns(seen, stuck, turns, at, spared, victims)
  require if not seen.is_protected(turns[at]) and sticks_with(seen, turns[at], spared) {
    identical(spared_after, spared) and victims_after == victims + [turns[at]]
  } else {
    victims_after == victims and every task: Task {
      spared_after.has(task) == (task == turns[at] or spared.has(task))
    }
  }

  claim are_free(seen, spared_after)
  claim have_had_turns(seen, stuck, turns, at + 1, spared_after, victims_after)

  a_turn_tries_the_spared(seen, stuck, turns, at, spared, victims)

  prove every done in turns[..at + 1] {
    sticks_in_its_turn(seen, done, stuck, victims)
      == sticks_in_its_turn(seen, done, stuck, victims_after)
  }
}

proof fn a_turn_tries_the_spared(
  seen: Snapshot,
  stuck: Set<Task>,
  turns: [Task],
  at: Int,
  spared: Set<Task>,
  victims: [Task],
) {
  require is_breakable(seen, stuck), are_in_turn(seen, stuck, turns), 0 <= at < turns.size
  require every task: Task {
    spared.has(task) == (turns[..at].has(task) and not victims.has(task))
  }

  claim sticks_with(seen, turns[at], spared) == is_chosen(seen, turns[at], stuck, victims)

  task = turns[at]
  if seen.is_protected(task) {
    prove every other in spared { stuck.has(other) and seen.is_protected(other) }
  } else {
    prove every other: Task {
      turns[..at].has(other) == (stuck.has(other) and goes_before(seen, other, task))
    }
  }
}

proof fn all_turns_give_the_victims(
  seen: Snapshot,
  stuck: Set<Task>,
  turns: [Task],
  spared: Set<Task>,
  victims: [Task],
  in_order: [Task],
) {
  require seen.are_waiting(stuck),
    is_breakable(seen, stuck),
    every task: Task { turns.has(task) == stuck.has(task) }
  require have_had_turns(seen, stuck, turns, turns.size, spared, victims)
  require is_permutation(in_order, victims),
    every at in 1..in_order.size { in_order[at - 1] < in_order[at] }
  claim are_victims_of(seen, stuck, in_order)

  prove every task: Task { in_order.has(task) == victims.has(task) }
}

// Two nodes agree on a task because they agree on all whose turns came before it.
proof fn agree_on(
  one: Snapshot,
  other: Snapshot,
  stuck: Set<Task>,
  victims: [Task],
  others_victims: [Task],
  task: Task,
) {
  require show_the_same(one, other, stuck), stuck.has(task)
  require are_victims_of(one, stuck, victims), are_victims_of(other, stuck, others_victims)
  claim victims.has(task) == others_victims.has(task)
  decreases turns_before(one, stuck, task)

  prove every earlier in stuck {
    if goes_before(one, earlier, task) { victims.has(earlier) == others_victims.has(earlier) }
  } by {
    agree_on(one, other, stuck, victims, others_victims, earlier)
  }

  only_earlier_victims_matter(one, task, stuck, victims, others_victims)
  stick_alike(one, other, stuck, others_victims, task)
}

spec fn turns_before(seen: Snapshot, stuck: Set<Task>, task: Task) -> Int {
  stuck.keys().count(other => goes_before(seen, other, task))
}

proof fn stick_alike(
  one: Snapshot,
  other: Snapshot,
  stuck: Set<Task>,
  victims: [Task],
  task: Task,
) {
  require show_the_same(one, other, stuck), stuck.has(task)
  claim is_chosen(one, task, stuck, victims) == is_chosen(other, task, stuck, victims)

  prove every group: Set<Task> {
    if is_part_of(group, stuck) { one.is_stuck_set(group) == other.is_stuck_set(group) }
  } by {
    prove every each in group {
      one.is_held_up_by(each, group) == other.is_held_up_by(each, group)
    } by {
      prove every giver in group.keys() {
        one.depends_on(each, giver) == other.depends_on(each, giver)
      }

      blockers_use_up_grants(one, one.waits[each], group)
      blockers_use_up_grants(other, other.waits[each], group)
    }
  }
}
