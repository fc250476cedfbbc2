// The waits that a probe has gathered, and which of them can never be satisfied.

part snapshot_proofs

import ./links { Links }
import ./waits { Grant, Task, Wait }

// `grants` has those that were given, but that the waits may not have counted yet.
pub data Snapshot { waits: Map<Task, Wait> = Map(), grants: Set<Grant> = Set() }

// Whether a task's wait would still be short of grants if every task outside `stuck` granted it.
pub spec fn Snapshot.is_held_up_by(self, task: Task, stuck: Set<Task>) -> Bool {
  @waits.get(task) is some(wait) and @possible_grants(wait, stuck) < wait.needed
}

pub spec fn Snapshot.possible_grants(self, wait: Wait, stuck: Set<Task>) -> Int {
  wait.awaited.keys()
    .count(giver => not stuck.has(giver) or @grants.has(Grant { giver, wait: wait.id }))
}

// Whether none of these tasks can proceed before another of them does.
pub spec fn Snapshot.is_stuck_set(self, tasks: Set<Task>) -> Bool {
  every task in tasks { @is_held_up_by(task, tasks) }
}

// Whether `suspects` has every task that's in any stuck set.
pub spec fn Snapshot.has_all_stuck(self, suspects: Set<Task>) -> Bool {
  opaque
  every tasks: Set<Task> {
    if @is_stuck_set(tasks) {
      every task in tasks { suspects.has(task) }
    }
  }
}

pub fn Snapshot.has_granted(self, giver: Task, wait: Wait) -> Bool {
  @grants.has(Grant { giver, wait: wait.id })
}

pub fn Snapshot.is_protected(self, task: Task) -> Bool {
  @waits.get(task) is some(wait) and wait.shown_stake is :protected
}

pub spec fn is_part_of(group: Set<Task>, tasks: Set<Task>) -> Bool {
  every task in group { tasks.has(task) }
}

// Whether `suspects` has every task that's in any stuck set of these tasks alone.
pub spec fn Snapshot.has_all_stuck_among(self, suspects: Set<Task>, tasks: Set<Task>) -> Bool {
  opaque
  every group: Set<Task> {
    if @is_stuck_set(group) and is_part_of(group, tasks) { is_part_of(group, suspects) }
  }
}

pub spec fn Snapshot.are_waiting(self, tasks: Set<Task>) -> Bool {
  every task in tasks { @waits.has(task) }
}

// Returns the tasks that can never proceed.
pub fn Snapshot.stuck_tasks(self) -> Set<Task> {
  claim @is_stuck_set(result)
  claim @has_all_stuck(result)

  @stuck_among(Set.of(@waits.keys()))
}

// Returns those of these tasks that would be stuck even if all other tasks could proceed. It starts
// by suspecting them all, and discounts those that could get enough grants. Its time doesn't depend
// on the rest of the snapshot.
pub fn Snapshot.stuck_among(self, tasks: Set<Task>) -> Set<Task> {
  proved require @are_waiting(tasks)
  claim @is_stuck_set(result) and is_part_of(result, tasks)
  claim @has_all_stuck_among(result, tasks)

  dependents = @dependents_among(tasks)
  var suspects = copy tasks
  var shortfalls = @shortfalls(tasks)
  var satisfiable = tasks.keys().filter(task => shortfalls[task] <= 0)
  while satisfiable.pop() is some(giver) {
    invariant is_part_of(suspects, tasks)
    invariant @are_shortfalls(shortfalls, tasks, suspects)
    invariant every task in satisfiable { tasks.has(task) and shortfalls[task] <= 0 }
    invariant every task in suspects { shortfalls[task] > 0 or satisfiable.has(task) }
    invariant @has_all_stuck_among(suspects, tasks)

    spec before = suspects
    if not suspects.swap_remove(giver) { continue }
    proof discounting_adds_a_grant(self, before, suspects, giver)
    proof discounting_keeps_the_stuck(self, tasks, before, suspects, giver)
    if dependents.targets_of(giver) is some(waiters) {
      satisfiable.append(lower_shortfalls(edit shortfalls, waiters))
    }
  }

  suspects
}

// Whether these tasks could proceed in this order, each on grants that it has been given already or
// gets from those before it.
pub spec fn Snapshot.can_proceed_in_turn(self, order: [Task]) -> Bool {
  every at, task in order {
    if @waits.get(task) is some(wait) {
      wait.awaited.keys().count(giver => order[..at].has(giver) or @has_granted(giver, wait))
        >= wait.needed
    }
  }
}

pub proof fn stuck_tasks_never_proceed(seen: Snapshot, stuck: Set<Task>, order: [Task]) {
  require seen.is_stuck_set(stuck), seen.can_proceed_in_turn(order)
  claim every task in order { not stuck.has(task) }

  // The first stuck task to proceed could have had no new grant from another of them.
  if order.find_where(task => stuck.has(task)) is some(first) {
    prove seen.is_held_up_by(order[first], stuck)
  }
}

pub spec fn Snapshot.depends_on(self, waiter: Task, giver: Task) -> Bool {
  @waits.get(waiter) is some(wait) and wait.awaited.has(giver) and not @has_granted(giver, wait)
}

// Whether the group is a part of `stuck` that awaits nothing from the rest of it.
pub spec fn is_closed(seen: Snapshot, group: Set<Task>, stuck: Set<Task>) -> Bool {
  every task in group {
    stuck.has(task) and seen.waits.has(task) and every giver in stuck {
      if seen.depends_on(task, giver) { group.has(giver) }
    }
  }
}

pub spec fn inside(group: Set<Task>, tasks: Set<Task>) -> Set<Task> {
  opaque

  claim every task: Task { result.has(task) == (group.has(task) and tasks.has(task)) }
  claim is_part_of(group, tasks) or result.size < group.size

  var kept = group
  kept.retain(task => tasks.has(task))
  kept
}

pub spec fn outside(group: Set<Task>, tasks: Set<Task>) -> Set<Task> {
  opaque

  claim every task: Task {
    result.has(task) == (group.has(task) and not tasks.has(task))
  }

  var kept = group
  kept.retain(task => not tasks.has(task))
  kept
}

// Whether these link each of the tasks to just those of them that depend on it.
pub spec fn Snapshot.has_dependents(self, dependents: Links, tasks: Set<Task>) -> Bool {
  every giver: Task {
    every waiter: Task {
      dependents.has(giver, waiter)
        == (tasks.has(giver) and tasks.has(waiter) and @depends_on(waiter, giver))
    }
  }
}

// Links each of these tasks to those of them that await it and that it hasn't granted.
pub fn Snapshot.dependents_among(self, tasks: Set<Task>) -> Links {
  proved require @are_waiting(tasks)
  claim @has_dependents(result, tasks)

  var dependents = Links()
  for waiter in tasks {
    invariant every giver: Task {
      every task: Task {
        dependents.has(giver, task)
          == (tasks.has(giver)
            and tasks.has(task)
            and not _rest.has(task)
            and @depends_on(task, giver))
      }
    }

    dependents.add(@blockers_among(waiter, tasks), [waiter])
  }

  dependents
}

// Those of these tasks that a task awaits, and that haven't granted it. It goes through the smaller
// set, so that a wide wait doesn't slow down each small group that it's tried in.
pub fn Snapshot.blockers_among(self, waiter: Task, tasks: Set<Task>) -> List<Task> {
  proved require @waits.has(waiter)
  claim every giver: Task {
    result.has(giver) == (tasks.has(giver) and @depends_on(waiter, giver))
  }

  claim result.size == @waits[waiter].awaited.size - @possible_grants(@waits[waiter], tasks)

  wait = @waits[waiter]
  proof blockers_use_up_grants(self, wait, tasks)
  if wait.awaited.size <= tasks.size {
    wait.awaited.keys().filter(giver => tasks.has(giver) and not @has_granted(giver, wait))
  } else {
    tasks.keys().filter(giver => wait.awaited.has(giver) and not @has_granted(giver, wait))
  }
}

// How many grants each suspect's wait would still lack if every other task granted it.
fn Snapshot.shortfalls(self, suspects: Set<Task>) -> Map<Task, Int> {
  proved require @are_waiting(suspects)
  claim @are_shortfalls(result, suspects, suspects)

  var shortfalls = Map<Task, Int>()
  for task in suspects {
    invariant every done in suspects {
      if @waits.get(done) is some(its_wait) and not _rest.has(done) {
        shortfalls.has(done)
          and shortfalls[done] == its_wait.needed - @possible_grants(its_wait, suspects)
      }
    }

    wait = @waits[task]
    possible = wait.awaited.size - @blockers_among(task, suspects).size
    shortfalls[task] = wait.needed - possible
  }

  shortfalls
}

// Counts one more possible grant for each waiter, and returns those for which it's just enough.
fn lower_shortfalls(edit shortfalls: Map<Task, Int>, waiters: Set<Task>) -> List<Task> {
  proved require every waiter in waiters { shortfalls.has(waiter) }
  claim every task: Task { shortfalls.has(task) == (old shortfalls).has(task) }
  claim every task, shortfall in shortfalls {
    shortfall == (old shortfalls)[task] - Int(waiters.has(task))
  }

  claim every task: Task {
    result.has(task) == (waiters.has(task) and shortfalls[task] == 0)
  }

  for waiter in waiters {
    invariant every task: Task { shortfalls.has(task) == (old shortfalls).has(task) }
    invariant every task: Task {
      if shortfalls.has(task) {
        shortfalls[task] == (old shortfalls)[task] - Int(waiters.has(task) and not _rest.has(task))
      }
    }

    shortfalls[waiter] -= 1
  }

  waiters.keys().filter(waiter => shortfalls[waiter] == 0)
}
