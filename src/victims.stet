// Chooses the waits to abort in a deadlock.
//
// Protected waits are spared, and the rest take turns, costliest first. Each is spared, unless some
// among it and those already spared would be stuck even if all other tasks could proceed.

part victims_laws, victims_proofs

import ./links { Links, Search }
import ./snapshot {
  Snapshot, blockers_use_up_grants, inside, is_closed, is_part_of, is_stuck_by_itself, outside,
}
import ./waits { Stake, Task, Wait }

// Whether one task is spared or made a victim before the other's turn.
pub spec fn goes_before(seen: Snapshot, one: Task, other: Task) -> Bool {
  seen.waits.get(other)?.shown_stake is some(:cost(others_cost))
    and (seen.is_protected(one)
      or (seen.waits.get(one)?.shown_stake is some(:cost(cost))
        and (cost > others_cost or (cost == others_cost and one < other))))
}

// Whether some among a task and those that were spared before it would be stuck by themselves.
pub spec fn sticks_in_its_turn(
  seen: Snapshot,
  task: Task,
  stuck: Set<Task>,
  victims: [Task],
) -> Bool {
  opaque
  any group: Set<Task> {
    not group.is_empty() and seen.is_stuck_set(group) and every other in group {
      other == task
        or (stuck.has(other) and not victims.has(other) and goes_before(seen, other, task))
    }
  }
}

// Whether none of these tasks' protected waits are stuck by themselves.
pub spec fn is_breakable(seen: Snapshot, tasks: Set<Task>) -> Bool {
  opaque
  every group: Set<Task> {
    if not group.is_empty() and seen.is_stuck_set(group) and is_part_of(group, tasks) {
      any task in group { not seen.is_protected(task) }
    }
  }
}

// Whether these are just the victims that the rule gives, in order.
pub spec fn are_victims_of(seen: Snapshot, stuck: Set<Task>, victims: [Task]) -> Bool {
  opaque
  seen.are_waiting(stuck)
    and is_breakable(seen, stuck)
    and (every at in 1..victims.size { victims[at - 1] < victims[at] })
    and every task: Task {
      victims.has(task) == (stuck.has(task) and is_chosen(seen, task, stuck, victims))
    }
}

pub spec fn is_chosen(seen: Snapshot, task: Task, stuck: Set<Task>, victims: [Task]) -> Bool {
  not seen.is_protected(task) and sticks_in_its_turn(seen, task, stuck, victims)
}

pub fn victims_among(seen: Snapshot, stuck: Set<Task>) -> List<Task> {
  proved require seen.are_waiting(stuck), is_breakable(seen, stuck)
  claim are_victims_of(seen, stuck, result) and every task in result { stuck.has(task) }

  dependents = seen.dependents_among(stuck)
  turns = in_turn(seen, stuck)
  var spared = Spared {}, victims = List<Task>()
  for at, task in turns {
    invariant spared.is_true_to(seen) and are_free(seen, spared.tasks)
    invariant have_had_turns(seen, stuck, turns, at, spared.tasks, victims)

    spec before = spared.tasks
    spec earlier = victims
    waiters = dependents.listed_from(task).filter(waiter => spared.tasks.has(waiter))
    if not seen.is_protected(task) and spared.would_stick(seen, task, waiters) {
      victims.push(task)
    } else {
      spared.add(seen, task, waiters)
    }

    proof a_turn_keeps_the_rule(seen, stuck, turns, at, before, earlier, spared.tasks, victims)
  }

  spec chosen = victims
  in_order = victims.sorted()
  proof all_turns_give_the_victims(seen, stuck, turns, spared.tasks, chosen, in_order)
  in_order
}

fn in_turn(seen: Snapshot, stuck: Set<Task>) -> List<Task> {
  proved require seen.are_waiting(stuck)
  claim are_in_turn(seen, stuck, result)

  stuck.keys().sorted_by(task => turn_of(task, seen.waits[task].shown_stake))
}

// Lower turns come first. Unlike -cost, -1 - cost can't overflow.
fn turn_of(task: Task, stake: Stake) -> (Int, Int, Task) {
  match stake {
    :protected => (0, 0, task)
    :cost(cost) => (1, -1 - cost, task)
  }
}

// The tasks that have been spared so far, and which of them await which.
type Spared {
  tasks: Set<Task> = Set(),
  givers: Links = Links(),
  waiters: Links = Links(),
  // Those that would be short of grants if the spared tasks and one more gave none. No others can
  // get stuck in the next turn, so searches leave out a wait for any of a crowd until it's here.
  at_risk: Set<Task> = Set(),
}

// `waiters` are the spared tasks that await this one.
fn Spared.add(edit self, seen: Snapshot, task: Task, waiters: [Task]) {
  proved require @is_true_to(seen), @is_next(seen, task, waiters)
  claim @is_true_to(seen)
  claim every other: Task {
    @tasks.has(other) == (other == task or (old @tasks).has(other))
  }

  @link(seen, task, waiters)
  proof only_waiters_lose_a_grant(seen, old @tasks, @tasks, task)
  if @is_at_risk(seen, task) { @at_risk.add(task) }
  for at, waiter in waiters {
    invariant is_part_of(@at_risk, @tasks)
    invariant every other in @tasks {
      if has_no_grant_to_spare(seen, other, @tasks) {
        @at_risk.has(other) or waiters[at..].has(other)
      }
    }

    if @is_at_risk(seen, waiter) { @at_risk.add(waiter) }
  }
}

fn Spared.link(edit self, seen: Snapshot, task: Task, waiters: [Task]) {
  proved require @has_links_of(seen), @is_next(seen, task, waiters)
  claim @has_links_of(seen) and identical(@at_risk, old @at_risk)
  claim every other: Task {
    @tasks.has(other) == (other == task or (old @tasks).has(other))
  }

  @tasks.add(task)
  givers = seen.blockers_among(task, @tasks)
  @givers.add([task], givers)
  @givers.add(waiters, [task])
  @waiters.add([task], waiters)
  @waiters.add(givers, [task])
}

fn Spared.is_at_risk(self, seen: Snapshot, task: Task) -> Bool {
  proved require @has_links_of(seen), @tasks.has(task)
  claim result == has_no_grant_to_spare(seen, task, @tasks)

  wait = seen.waits[task]
  proof links_use_up_grants(seen, self, task)
  wait.awaited.size - @givers.count_from(task) <= wait.needed
}

// Whether some among this task and the spared would be stuck on each other.
//
// The spared aren't stuck by themselves, so that takes cycles through this task. Those lie within
// all that it waits for, and also within all that wait for it. Either side may be a long chain, so
// this searches both ever further, until one settles it.
fn Spared.would_stick(self, seen: Snapshot, task: Task, waiters: [Task]) -> Bool {
  proved require @is_true_to(seen), @is_next(seen, task, waiters), are_free(seen, @tasks)
  claim result == sticks_with(seen, task, @tasks)

  proof only_those_at_risk_can_stick(seen, self, task)
  wait = seen.waits[task]
  givers = seen.blockers_among(task, @tasks)
  if wait.awaited.size - givers.size >= wait.needed and not wait.awaited.has(task) { return false }

  var max_links = 4
  loop {
    ahead = @givers.search(givers, @at_risk, max_links)
    proof ahead_is_enough(seen, self, task, givers, ahead.reached)
    if verdict_of(seen, task, ahead, waiters) is some(is_stuck) { return is_stuck }
    behind = @waiters.search(waiters, @at_risk, max_links)
    proof behind_is_enough(seen, self, task, waiters, behind.reached)
    if verdict_of(seen, task, behind, givers) is some(is_stuck) { return is_stuck }
    max_links *= 2
  }
}

// Whether the task would be stuck with those that a search from it reached, or none if it's too
// soon to say. The search has closed a cycle once it reaches one of `ends`.
fn verdict_of(seen: Snapshot, task: Task, take search: Search, ends: [Task]) -> Bool? {
  proved require seen.waits.has(task), seen.are_waiting(search.reached)
  claim if result is some(is_stuck) {
    is_stuck == sticks_with(seen, task, old search.reached) and (is_stuck or old search.is_complete)
  }

  if not search.is_complete and not ends.any(end => search.reached.has(end)) { return none }
  search.reached.add(task)
  if not seen.stuck_among(search.reached).is_empty() { return true }
  if search.is_complete { false } else { none }
}
