// Chooses the waits to abort in a deadlock.
//
// Protected waits are spared, and the rest take turns, costliest first. Each is spared, unless some
// among it and those already spared would be stuck even if all other tasks could proceed.

import ./links { Links, Search }
import ./snapshot { Snapshot, is_part_of }
import ./waits { Stake, Task }

// Whether none of these tasks would be stuck if all other tasks could proceed.
pub spec fn are_free(seen: Snapshot, tasks: Set<Task>) -> Bool {
  opaque
  every group: Set<Task> {
    if seen.is_stuck_set(group) and is_part_of(group, tasks) { group.is_empty() }
  }
}

// Returns the victims in order. The protected waits mustn't be stuck by themselves.
pub fn victims_among(seen: Snapshot, stuck: Set<Task>) -> List<Task> {
  proved require seen.are_waiting(stuck)

  dependents = seen.dependents_among(stuck)
  var spared = Spared {}, victims = List<Task>()
  for task in stuck.keys().sorted_by(each => turn_of(each, seen.waits[each].stake)) {
    waiters = dependents.listed_from(task).filter(waiter => spared.tasks.has(waiter))
    if not seen.is_protected(task) and spared.would_stick(seen, task, waiters) {
      victims.push(task)
    } else {
      spared.add(seen, task, waiters)
    }
  }

  victims.sorted()
}

// Lower turns come first. Unlike -cost, -1 - cost can't overflow.
fn turn_of(task: Task, stake: Stake) -> (Int, Int, Task) {
  match stake {
    :protected => (0, 0, task)
    :cost(cost) => (1, -1 - cost, task)
  }
}

// The tasks that have been spared so far, and which of them await which.
type Spared {
  tasks: Set<Task> = Set(),
  givers: Links = Links(),
  waiters: Links = Links(),
  // Those that would be short of grants if the spared tasks and one more gave none. No others can
  // get stuck in the next turn, so searches leave out a wait for any of a crowd until it's here.
  at_risk: Set<Task> = Set(),
}

// `waiters` are the spared tasks that await this one.
fn Spared.add(edit self, seen: Snapshot, task: Task, waiters: [Task]) {
  @tasks.add(task)
  givers = seen.blockers_among(task, @tasks)
  @givers.add([task], givers)
  @givers.add(waiters, [task])
  @waiters.add([task], waiters)
  @waiters.add(givers, [task])
  if @is_at_risk(seen, task) { @at_risk.add(task) }
  @at_risk.extend(waiters.filter(waiter => @is_at_risk(seen, waiter)))
}

fn Spared.is_at_risk(self, seen: Snapshot, task: Task) -> Bool {
  wait = seen.waits[task]
  wait.awaited.size - @givers.count_from(task) <= wait.needed
}

// Whether some among this task and the spared would be stuck on each other.
//
// The spared aren't stuck by themselves, so that takes cycles through this task. Those lie within
// all that it waits for, and also within all that wait for it. Either side may be a long chain, so
// this searches both ever further, until one settles it.
fn Spared.would_stick(self, seen: Snapshot, task: Task, waiters: [Task]) -> Bool {
  wait = seen.waits[task]
  givers = seen.blockers_among(task, @tasks)
  if wait.awaited.size - givers.size >= wait.needed and not wait.awaited.has(task) { return false }

  var max_links = 4
  loop {
    ahead = @givers.search(givers, @at_risk, max_links)
    if verdict_of(seen, task, ahead, waiters) is some(is_stuck) { return is_stuck }
    behind = @waiters.search(waiters, @at_risk, max_links)
    if verdict_of(seen, task, behind, givers) is some(is_stuck) { return is_stuck }
    max_links *= 2
  }
}

// Whether the task would be stuck with those that a search from it reached, or none if it's too
// soon to say. The search has closed a cycle once it reaches one of `ends`.
fn verdict_of(seen: Snapshot, task: Task, take search: Search, ends: [Task]) -> Bool? {
  if not search.is_complete and not ends.any(end => search.reached.has(end)) { return none }
  search.reached.add(task)
  if not seen.stuck_among(search.reached).is_empty() { return true }
  if search.is_complete { false } else { none }
}
