// What one node knows at first hand: its own tasks' waits, and the grants that they've given.
//
// A grant stays in the giver's ledger until the waiter's node has counted it. So at any time one of
// the two knows of it, and a probe can't mistake a slow grant for one that was never given.

import ./snapshot { Snapshot }
import ./waits { Grant, NodeId, Task, Wait, WaitId }

// A node doesn't remember what it has told a probe, so without a limit it could volunteer the same
// long chain in every round. The probe asks for whatever is left out.
const max_volunteered_links = 32

pub type Ledger {
  entries: Map<Task, Entry>,
  // For each task, the waits on other nodes that it has granted, and that may not know it yet.
  undelivered: Map<Task, Set<WaitId>>,
}

type Entry { wait: Wait, since: MonotonicTime }

pub fn Ledger.new() -> Ledger { Ledger { entries: Map(), undelivered: Map() } }

pub fn Ledger.is_waiting(self, task: Task) -> Bool { @entries.has(task) }

fn Ledger.is_current(self, wait: WaitId) -> Bool {
  @entries.get(wait.task) is some(entry) and entry.wait.id == wait
}

pub fn Ledger.begin(edit self, take wait: Wait, now: MonotonicTime) {
  require not @is_waiting(wait.id.task)

  task = wait.id.task
  @entries[task] = Entry { wait, since: now }
}

// Returns false, and changes nothing, if the wait isn't its task's current one.
pub fn Ledger.end(edit self, wait: WaitId) -> Bool {
  claim result == (old self).is_current(wait)
  claim if result { not @is_waiting(wait.task) } else { identical(self, old self) }

  if not @is_current(wait) { return false }
  @entries.swap_remove(wait.task)
  true
}

// Records a grant from one of this node's tasks.
pub fn Ledger.give(edit self, grant: Grant) {
  if edit @entries.get(grant.giver) is some(entry) { entry.wait.grants_given += 1 }
  if grant.wait.task.node == grant.giver.node {
    @count(grant)
  } else {
    @undelivered.get_or_insert(grant.giver, Set()).add(grant.wait)
  }
}

// Counts a grant to one of this node's waits.
pub fn Ledger.count(edit self, grant: Grant) {
  // A grant that arrives late does nothing for its task's next wait.
  claim if not (old self).is_current(grant.wait) { identical(self, old self) }

  if @is_current(grant.wait) { @entries[grant.wait.task].wait.count_grant(grant.giver) }
}

pub fn Ledger.undelivered_grants(self) -> List<Grant> {
  var grants = List<Grant>()
  for giver, granted in @undelivered {
    for wait in granted { grants.push(Grant { giver, wait }) }
  }

  grants
}

pub fn Ledger.forget(edit self, grant: Grant) {
  edit granted = @undelivered.get(grant.giver) else return
  granted.swap_remove(grant.wait)
  if granted.is_empty() { @undelivered.swap_remove(grant.giver) }
}

// When the oldest wait that still needs grants began.
pub fn Ledger.oldest_start(self) -> MonotonicTime? {
  @entries.filter_map((_, entry) => if entry.wait.needed > 0 { entry.since } else { none }).min()
}

// The waits that began no later than the cutoff, and still need grants.
pub fn Ledger.waits_since(self, cutoff: MonotonicTime) -> List<WaitId> {
  @entries.filter_map((_, entry) => {
    if entry.since <= cutoff and entry.wait.needed > 0 { entry.wait.id } else { none }
  })
}

// Returns the unsatisfied waits of these tasks, and of some others here that they lead to, with the
// undelivered grants of each. Volunteering the others saves a probe a round trip for each link.
pub fn Ledger.describe(self, tasks: [Task]) -> Snapshot {
  var seen = Snapshot {}
  for task in tasks {
    if @unsatisfied_wait(task) is some(wait) { seen.waits[task] = wait }
  }

  var leads = seen.waits.values().flat_map(wait => wait.awaited.keys())
  var allowance = max_volunteered_links
  while leads.pop() is some(task) {
    wait = @unsatisfied_wait(task) else continue
    if seen.waits.has(task) or wait.awaited.size > allowance { continue }
    allowance -= wait.awaited.size
    seen.waits[task] = wait
    leads.extend(wait.awaited.keys())
  }

  for giver, _ in seen.waits {
    granted = @undelivered.get(giver) else continue
    for wait in granted { seen.grants.add(Grant { giver, wait }) }
  }

  seen
}

fn Ledger.unsatisfied_wait(self, task: Task) -> read Wait? {
  entry = try @entries.get(task)
  if entry.wait.needed > 0 { entry.wait } else { none }
}
