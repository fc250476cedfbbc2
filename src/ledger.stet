// What one node knows at first hand: its own tasks' waits, and the grants that they've given.
//
// A grant stays in the giver's ledger until the waiter's node has counted it. So at any time one of
// the two knows of it, and a probe can't mistake a slow grant for one that was never given.

import ./snapshot { Snapshot }
import ./waits { Grant, NodeId, Stake, Task, Wait, WaitId }

// A node doesn't remember what it has told a probe, so without a limit it could volunteer the same
// long chain or backlog in every round. A link is an awaited task or an undelivered grant. The
// probe asks for whatever is left out.
const max_volunteered_links = 32

pub type Ledger {
  entries: Map<Task, Entry>,
  // For each task, the waits on other nodes that it has granted, and that may not know it yet.
  undelivered: Map<Task, Set<WaitId>>,
}
  claim every task, entry in @entries { entry.wait.id.task == task }
  claim every _, entry in @entries { entry.is_faithful() }

// `given_stake` is the last that the caller gave the wait. Probes read `wait.shown_stake` instead.
type Entry { wait: Wait, given_stake: Stake, since: MonotonicTime }

// Whether it shows the stake that it was given, unless that's a cost and is being kept back.
spec fn Entry.is_faithful(self) -> Bool {
  @wait.is_outdated == (@wait.shown_stake != @given_stake)
    and if @wait.is_outdated { @given_stake is :cost(_) }
}

fn Entry.set_stake(edit self, stake: Stake, is_held: Bool) {
  @given_stake = stake
  if stake is :protected or not is_held { @wait.shown_stake = stake }
  @wait.is_outdated = @wait.shown_stake != stake
}

pub fn Ledger.new() -> Ledger { Ledger { entries: Map(), undelivered: Map() } }

pub spec fn Ledger.wait_of(self, task: Task) -> Wait? { @entries.get(task)?.wait }

pub spec fn Ledger.given_stake_of(self, task: Task) -> Stake? { @entries.get(task)?.given_stake }

pub spec fn Ledger.start_of(self, task: Task) -> MonotonicTime? { @entries.get(task)?.since }

// Whether a task has a wait that still needs grants.
pub spec fn Ledger.is_blocked(self, task: Task) -> Bool {
  @wait_of(task) is some(wait) and wait.needed > 0
}

pub spec fn Ledger.is_undelivered(self, grant: Grant) -> Bool {
  @undelivered.get(grant.giver) is some(granted) and granted.has(grant.wait)
}

// Whether nothing but this task's wait differs from what it was before.
pub spec fn Ledger.differs_only_in(self, before: Ledger, task: Task) -> Bool {
  identical(@undelivered, before.undelivered) and every other: Task {
    other == task or identical(@entries.get(other), before.entries.get(other))
  }
}

// Whether nothing differs, except that probes may now read stakes that were being kept back.
pub spec fn Ledger.differs_only_in_holds(self, before: Ledger) -> Bool {
  identical(@undelivered, before.undelivered) and every task: Task {
    @start_of(task) == before.start_of(task)
      and @given_stake_of(task) == before.given_stake_of(task)
      and if before.wait_of(task) is some(was) {
        @wait_of(task) is some(wait)
          and identical(wait, was.with_stake_of(wait))
          and (wait.shown_stake == was.shown_stake or not wait.is_outdated)
      }
  }
}

// Whether each wait has counted those of these grants that are for it, and no wait began or ended.
pub spec fn Ledger.has_counted(self, before: Ledger, grants: [Grant]) -> Bool {
  every task: Task {
    @start_of(task) == before.start_of(task)
      and @given_stake_of(task) == before.given_stake_of(task)
      and if before.wait_of(task) is some(was) {
        @wait_of(task) is some(wait)
          and wait.has_counted(was, grants)
          and wait.grants_given >= was.grants_given
      }
  }
}

// Whether it has the undelivered grants that it had before, apart from these.
pub spec fn Ledger.has_forgotten(self, before: Ledger, grants: [Grant]) -> Bool {
  every grant: Grant {
    @is_undelivered(grant) == (before.is_undelivered(grant) and not grants.has(grant))
  }
}

// Whether each of these tasks is blocked in just that wait.
pub spec fn Ledger.has_in_force(self, waits: Map<Task, Wait>) -> Bool {
  every task, wait in waits { @is_blocked(task) and identical(@wait_of(task), wait) }
}

// Whether `seen` is a true and complete answer to a question about these tasks. It has the wait of
// each that's blocked, only waits that are in force, and just the undelivered grants of their
// tasks.
pub spec fn Ledger.is_described_by(self, seen: Snapshot, asked: [Task]) -> Bool {
  opaque
  (every task in asked { seen.waits.has(task) == @is_blocked(task) })
    and @has_in_force(seen.waits)
    and every grant: Grant {
      seen.grants.has(grant) == (seen.waits.has(grant.giver) and @is_undelivered(grant))
    }
}

pub fn Ledger.is_waiting(self, task: Task) -> Bool { @entries.has(task) }

fn Ledger.is_current(self, wait: WaitId) -> Bool {
  @entries.get(wait.task) is some(entry) and entry.wait.id == wait
}

// A held task's retry may show another cost than it was given.
pub fn Ledger.begin(edit self, take wait: Wait, given_stake: Stake, now: MonotonicTime) {
  require not @is_waiting(wait.id.task), wait.is_outdated == (wait.shown_stake != given_stake)
  require not wait.is_outdated or given_stake is :cost(_)

  task = wait.id.task
  @entries[task] = Entry { wait, given_stake, since: now }
}

// Returns false, and changes nothing, if the wait isn't its task's current one.
pub fn Ledger.end(edit self, wait: WaitId) -> Bool {
  claim result == (old self).is_current(wait)
  claim if result { not @is_waiting(wait.task) } else { identical(self, old self) }
  claim @differs_only_in(old self, wait.task)

  if not @is_current(wait) { return false }
  @entries.swap_remove(wait.task)
  true
}

// Returns false, and changes nothing, if the wait isn't its task's current one.
pub fn Ledger.set_stake(edit self, id: WaitId, stake: Stake, is_held: Bool) -> Bool {
  if not @is_current(id) { return false }
  @entries[id.task].set_stake(stake, is_held)
  true
}

// Lets probes read the given stakes of these tasks, which are no longer held.
pub fn Ledger.release(edit self, tasks: [Task]) {
  claim @differs_only_in_holds(old self)
  claim every task in tasks { @wait_of(task)?.shown_stake == @given_stake_of(task) }

  for at, task in tasks {
    invariant @differs_only_in_holds(old self)
    invariant every done in tasks[..at] { @wait_of(done)?.shown_stake == @given_stake_of(done) }

    if edit @entries.get(task) is some(entry) { entry.set_stake(entry.given_stake, is_held: false) }
  }
}

// Records a grant from one of this node's tasks.
pub fn Ledger.give(edit self, grant: Grant) {
  if edit @entries.get(grant.giver) is some(entry) { entry.wait.grants_given += 1 }
  if grant.wait.task.node == grant.giver.node {
    @count(grant)
  } else {
    @undelivered.get_or_insert(grant.giver, Set()).add(grant.wait)
  }
}

// Counts a grant to one of this node's waits.
pub fn Ledger.count(edit self, grant: Grant) {
  claim @has_counted(old self, [grant]) and @differs_only_in(old self, grant.wait.task)

  // A grant that arrives late does nothing for its task's next wait.
  claim if not (old self).is_current(grant.wait) { identical(self, old self) }

  if @is_current(grant.wait) { @entries[grant.wait.task].wait.count_grant(grant.giver) }
}

pub fn Ledger.count_all(edit self, grants: [Grant]) {
  claim @has_counted(old self, grants) and @has_forgotten(old self, [])

  for at, grant in grants {
    invariant @has_counted(old self, grants[..at])

    @count(grant)
  }
}

pub fn Ledger.undelivered_grants(self) -> List<Grant> {
  claim every grant: Grant { result.has(grant) == @is_undelivered(grant) }

  var grants = List<Grant>()
  for giver, _ in @undelivered {
    invariant every grant: Grant {
      grants.has(grant) == (@is_undelivered(grant) and not _rest.has(grant.giver))
    }

    grants.append(@undelivered_from(giver))
  }

  grants
}

fn Ledger.undelivered_from(self, giver: Task) -> List<Grant> {
  claim every grant: Grant {
    result.has(grant) == (grant.giver == giver and @is_undelivered(grant))
  }

  granted = @undelivered.get(giver) else return []
  granted.keys().map(wait => Grant { giver, wait })
}

pub fn Ledger.forget(edit self, grant: Grant) {
  claim identical(@entries, old @entries)
  claim every other: Grant {
    @is_undelivered(other) == (other != grant and (old self).is_undelivered(other))
  }

  edit granted = @undelivered.get(grant.giver) else return
  granted.swap_remove(grant.wait)
  if granted.is_empty() { @undelivered.swap_remove(grant.giver) }
}

// When the oldest wait that still needs grants began.
pub fn Ledger.oldest_start(self) -> MonotonicTime? {
  claim every _, entry in @entries {
    if entry.wait.needed > 0 { result is some(oldest) and oldest <= entry.since }
  }

  claim if result is some(oldest) {
    any _, entry in @entries { entry.wait.needed > 0 and entry.since == oldest }
  }

  @entries.filter_map((_, entry) => if entry.wait.needed > 0 { entry.since } else { none }).min()
}

// The waits that began no later than the cutoff, and still need grants.
pub fn Ledger.waits_since(self, cutoff: MonotonicTime) -> List<WaitId> {
  claim every wait: WaitId {
    result.has(wait)
      == (@is_current(wait) and @is_blocked(wait.task) and @entries[wait.task].since <= cutoff)
  }

  @entries.filter_map((_, entry) => {
    if entry.since <= cutoff and entry.wait.needed > 0 { entry.wait.id } else { none }
  })
}

// Returns the unsatisfied waits of these tasks, and of some others here that they lead to, with the
// undelivered grants of each. Volunteering the others saves a probe a round trip for each link.
pub fn Ledger.describe(self, tasks: [Task]) -> Snapshot {
  claim @is_described_by(result, tasks)

  var seen = Snapshot {}
  for at, task in tasks {
    invariant @has_in_force(seen.waits)
    invariant every done in tasks[..at] { seen.waits.has(done) == @is_blocked(done) }

    if @unsatisfied_wait(task) is some(wait) { seen.waits[task] = wait }
  }

  var leads = List<Task>()
  for _, wait in seen.waits {
    for giver in wait.awaited { leads.push(giver) }
  }

  var allowance = max_volunteered_links
  while leads.pop() is some(task) {
    invariant @has_in_force(seen.waits)
    invariant every asked in tasks { seen.waits.has(asked) == @is_blocked(asked) }

    wait = @unsatisfied_wait(task) else continue
    links = wait.awaited.size + (@undelivered.get(task)?.size else 0)
    if seen.waits.has(task) or links > allowance { continue }
    allowance -= links
    seen.waits[task] = wait
    leads.extend(wait.awaited.keys())
  }

  for giver, _ in seen.waits {
    invariant every grant: Grant {
      seen.grants.has(grant)
        == (seen.waits.has(grant.giver) and not _rest.has(grant.giver) and @is_undelivered(grant))
    }

    seen.grants.extend(@undelivered_from(giver))
  }

  seen
}

fn Ledger.unsatisfied_wait(self, task: Task) -> read Wait? {
  entry = try @entries.get(task)
  if entry.wait.needed > 0 { entry.wait } else { none }
}
