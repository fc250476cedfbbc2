// The waits that a probe has gathered, and which of them can never be satisfied.

part snapshot_proofs

import ./waits { Grant, Task, Wait }

// `grants` has those that were given, but that the waits may not have counted yet.
pub data Snapshot { waits: Map<Task, Wait> = Map(), grants: Set<Grant> = Set() }

// Whether a task's wait would still be short of grants if every task outside `stuck` granted it.
pub spec fn Snapshot.is_held_up_by(self, task: Task, stuck: Set<Task>) -> Bool {
  @waits.get(task) is some(wait) and @possible_grants(wait, stuck) < wait.needed
}

pub spec fn Snapshot.possible_grants(self, wait: Wait, stuck: Set<Task>) -> Int {
  wait.awaited.keys()
    .count(giver => not stuck.has(giver) or @grants.has(Grant { giver, wait: wait.id }))
}

// Whether none of these tasks can proceed before another of them does.
pub spec fn Snapshot.is_stuck_set(self, tasks: Set<Task>) -> Bool {
  every task in tasks { @is_held_up_by(task, tasks) }
}

// Whether `suspects` has every task that's in any stuck set.
pub spec fn Snapshot.has_all_stuck(self, suspects: Set<Task>) -> Bool {
  opaque
  every tasks: Set<Task> {
    if @is_stuck_set(tasks) {
      every task in tasks { suspects.has(task) }
    }
  }
}

pub fn Snapshot.has_granted(self, giver: Task, wait: Wait) -> Bool {
  @grants.has(Grant { giver, wait: wait.id })
}

// Returns the tasks that can never proceed. It starts by suspecting every task that waits, and
// discounts those that could get enough grants, in time proportional to the snapshot's size.
pub fn Snapshot.stuck_tasks(self) -> Set<Task> {
  claim @is_stuck_set(result)
  claim @has_all_stuck(result)

  dependents = @dependents()
  var suspects = Set.of(@waits.keys())
  var shortfalls = @shortfalls(suspects)
  var satisfiable = @waits.keys().filter(task => shortfalls[task] <= 0)
  proof only_waiting_tasks_are_stuck(self, suspects)
  while satisfiable.pop() is some(giver) {
    invariant every task in suspects { @waits.has(task) }
    invariant @are_shortfalls(shortfalls, suspects)
    invariant every task in satisfiable { shortfalls.has(task) and shortfalls[task] <= 0 }
    invariant every task in suspects { shortfalls[task] > 0 or satisfiable.has(task) }
    invariant @has_all_stuck(suspects)

    spec before = suspects
    if not suspects.swap_remove(giver) { continue }
    proof discounting_adds_a_grant(self, before, suspects, giver)
    proof discounting_keeps_the_stuck(self, before, suspects, giver)
    if dependents.get(giver) is some(waiters) {
      satisfiable.append(lower_shortfalls(edit shortfalls, waiters))
    }
  }

  suspects
}

// Returns those of these tasks that would be stuck even if all other tasks could proceed.
pub fn Snapshot.stuck_among(self, tasks: Set<Task>) -> Set<Task> {
  claim @is_stuck_set(result) and every task in result { tasks.has(task) }
  claim every group: Set<Task> {
    if @is_stuck_set(group) and every task in group { tasks.has(task) } {
      every task in group { result.has(task) }
    }
  }

  theirs = Snapshot { waits: @waits.filter((task, _) => tasks.has(task)), grants: @grants }
  prove every group: Set<Task> {
    if @is_stuck_set(group) and every task in group { tasks.has(task) } {
      theirs.is_stuck_set(group)
    }
  }

  theirs.stuck_tasks()
}

// Returns just these tasks' waits and the grants to them, without a pass over all the others.
pub fn Snapshot.excerpt(self, tasks: Set<Task>) -> Snapshot {
  proved require every task in tasks { @waits.has(task) }
  claim result.is_excerpt_of(self)
    and every task: Task { result.waits.has(task) == tasks.has(task) }

  var theirs = Snapshot {}
  for waiter in tasks {
    invariant theirs.is_excerpt_of(self)
    invariant every task: Task {
      theirs.waits.has(task) == (tasks.has(task) and not _rest.has(task))
    }

    wait = @waits[waiter]
    theirs.grants.extend(@grants_to(wait))
    theirs.waits[waiter] = wait
  }

  theirs
}

pub spec fn Snapshot.is_excerpt_of(self, whole: Snapshot) -> Bool {
  (every grant in @grants { whole.grants.has(grant) }) and every task, wait in @waits {
    identical(whole.waits.get(task), wait) and every giver in wait.awaited {
      @has_granted(giver, wait) == whole.has_granted(giver, wait)
    }
  }
}

fn Snapshot.grants_to(self, wait: Wait) -> List<Grant> {
  claim every grant: Grant {
    result.has(grant)
      == (@grants.has(grant) and grant.wait == wait.id and wait.awaited.has(grant.giver))
  }

  wait.awaited.keys()
    .map(giver => Grant { giver, wait: wait.id })
    .filter(grant => @grants.has(grant))
}

// Returns the part of a stuck set that was stuck first, going by the serials of its waits.
pub fn Snapshot.first_stuck(self, stuck: Set<Task>) -> Set<Task> {
  proved require @is_stuck_set(stuck), not stuck.is_empty()
  claim @is_stuck_set(result) and every task in result { stuck.has(task) }
  claim not result.is_empty()

  serial = @serial_of_first_deadlock(copy stuck)
  @stuck_among(stuck.filter(task => @waits[task].id.stamp.serial <= serial))
}

// Discounts the stuck tasks' waits, latest first, until none is left.
fn Snapshot.serial_of_first_deadlock(self, take stuck: Set<Task>) -> Int {
  proved require @is_stuck_set(stuck), not stuck.is_empty()
  claim any group: Set<Task> { @was_stuck_by(result, group, old stuck) }

  dependents = @dependents()
  var shortfalls = @shortfalls(stuck)
  by_age = stuck.map(task => (@waits[task].id.stamp.serial, task)).sorted()
  for at, (serial, task) in reverse by_age {
    invariant @is_stuck_set(stuck) and not stuck.is_empty() and @are_shortfalls(shortfalls, stuck)
    invariant every left in stuck {
      (old stuck).has(left) and by_age[..at].has((@waits[left].id.stamp.serial, left))
    }

    spec last = stuck
    prove @was_stuck_by(serial, last, old stuck)
    var satisfiable: List<Task> = [task]
    while satisfiable.pop() is some(giver) {
      invariant @are_shortfalls(shortfalls, stuck)
      invariant every left in stuck {
        last.has(left) and (satisfiable.has(left) or (left != task and shortfalls[left] > 0))
      }

      spec before = stuck
      if not stuck.swap_remove(giver) { continue }
      proof discounting_adds_a_grant(self, before, stuck, giver)
      if dependents.get(giver) is some(waiters) {
        satisfiable.append(lower_shortfalls(edit shortfalls, waiters))
      }
    }

    if stuck.is_empty() { return serial }
  }

  panic("some task was stuck")
}

// Whether these tasks could proceed in this order, each on grants that it has been given already or
// gets from those before it.
pub spec fn Snapshot.can_proceed_in_turn(self, order: [Task]) -> Bool {
  every at, task in order {
    if @waits.get(task) is some(wait) {
      wait.awaited.keys().count(giver => order[..at].has(giver) or @has_granted(giver, wait))
        >= wait.needed
    }
  }
}

pub proof fn stuck_tasks_never_proceed(seen: Snapshot, stuck: Set<Task>, order: [Task]) {
  require seen.is_stuck_set(stuck), seen.can_proceed_in_turn(order)
  claim every task in order { not stuck.has(task) }

  // The first stuck task to proceed could have had no new grant from another of them.
  if order.find_where(task => stuck.has(task)) is some(first) {
    prove seen.is_held_up_by(order[first], stuck)
  }
}

pub spec fn Snapshot.depends_on(self, waiter: Task, giver: Task) -> Bool {
  @waits.get(waiter) is some(wait) and wait.awaited.has(giver) and not @has_granted(giver, wait)
}

spec fn is_listed(dependents: Map<Task, Set<Task>>, giver: Task, waiter: Task) -> Bool {
  dependents.get(giver) is some(waiters) and waiters.has(waiter)
}

pub spec fn Snapshot.has_dependents(self, dependents: Map<Task, Set<Task>>) -> Bool {
  every giver: Task {
    every waiter: Task {
      is_listed(dependents, giver, waiter) == @depends_on(waiter, giver)
    }
  }
}

// For each task, the tasks that await it and that it hasn't granted.
pub fn Snapshot.dependents(self) -> Map<Task, Set<Task>> {
  claim @has_dependents(result)

  var dependents = Map<Task, Set<Task>>()
  for waiter, wait in @waits {
    invariant every giver: Task {
      every task: Task {
        is_listed(dependents, giver, task) == (not _rest.has(task) and @depends_on(task, giver))
      }
    }

    add_dependent(edit dependents, waiter, @yet_to_grant(wait))
  }

  dependents
}

// The awaited tasks that haven't granted a wait.
pub fn Snapshot.yet_to_grant(self, wait: Wait) -> List<Task> {
  claim every giver: Task {
    result.has(giver) == (wait.awaited.has(giver) and not @has_granted(giver, wait))
  }

  wait.awaited.keys().filter(giver => not @has_granted(giver, wait))
}

fn add_dependent(edit dependents: Map<Task, Set<Task>>, waiter: Task, givers: [Task]) {
  claim every other: Task {
    every task: Task {
      is_listed(dependents, other, task)
        == (is_listed(old dependents, other, task) or (task == waiter and givers.has(other)))
    }
  }

  for at, giver in givers {
    invariant every other: Task {
      every task: Task {
        is_listed(dependents, other, task)
          == (is_listed(old dependents, other, task)
            or (task == waiter and givers[..at].has(other)))
      }
    }

    dependents.get_or_insert(giver, Set()).add(waiter)
  }
}

// How many grants each wait would still lack if every task but the suspects granted it.
fn Snapshot.shortfalls(self, suspects: Set<Task>) -> Map<Task, Int> {
  claim @are_shortfalls(result, suspects)

  var shortfalls = Map<Task, Int>()
  for task, wait in @waits {
    invariant every done: Task {
      if @waits.get(done) is some(its_wait) and not _rest.has(done) {
        shortfalls.has(done)
          and shortfalls[done] == its_wait.needed - @possible_grants(its_wait, suspects)
      }
    }

    possible =
      wait.awaited.keys().count(giver => not suspects.has(giver) or @has_granted(giver, wait))
    shortfalls[task] = wait.needed - possible
  }

  shortfalls
}

// Counts one more possible grant for each waiter, and returns those for which it's just enough.
fn lower_shortfalls(edit shortfalls: Map<Task, Int>, waiters: Set<Task>) -> List<Task> {
  proved require every waiter in waiters { shortfalls.has(waiter) }
  claim every task: Task { shortfalls.has(task) == (old shortfalls).has(task) }
  claim every task, shortfall in shortfalls {
    shortfall == (old shortfalls)[task] - Int(waiters.has(task))
  }

  claim every task: Task {
    result.has(task) == (waiters.has(task) and shortfalls[task] == 0)
  }

  for waiter in waiters {
    invariant every task: Task { shortfalls.has(task) == (old shortfalls).has(task) }
    invariant every task: Task {
      if shortfalls.has(task) {
        shortfalls[task] == (old shortfalls)[task] - Int(waiters.has(task) and not _rest.has(task))
      }
    }

    shortfalls[waiter] -= 1
  }

  waiters.keys().filter(waiter => shortfalls[waiter] == 0)
}
