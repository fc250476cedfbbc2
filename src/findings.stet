// What a probe concludes from its two checks.
//
// The first check reads each node at a different time, so what looks like a deadlock may never have
// been one. The second starts only after the first has ended. Waits that are the same in both were
// therefore all in force together, at the moment between them.

import ./knots { Deadlock, deadlock_of, knots_among }
import ./snapshot { Snapshot }
import ./waits { NodeId, Task, Wait, WaitId }

pub type Finding =
  // These long waits could still be satisfied.
  | all_clear(List<WaitId>)
  // These tasks are confirmed to be stuck on each other.
  | deadlock(Deadlock)
  // These are confirmed to be stuck too, and await the deadlocks that were found with them.
  | stuck_behind(Set<Task>)
  // These looked stuck, but a wait changed between the checks, or couldn't be checked again. If
  // some of them are stuck on each other even without that wait, they're a deadlock of their own.
  | voided(Set<Task>)
  // These nodes didn't answer in time, so there may be deadlocks that the probe didn't find.
  | unanswered(Set<NodeId>)

// What the first check saw, and the tasks that look stuck in it.
pub type Suspicion { pub readonly seen: Snapshot, pub readonly suspects: Set<Task> }
  claim @seen.is_stuck_set(@suspects) and @seen.has_all_stuck(@suspects)

pub fn Suspicion.new(take seen: Snapshot) -> Suspicion {
  claim identical(result.seen, old seen)

  suspects = seen.stuck_tasks()
  Suspicion { seen, suspects }
}

// Whether both checks saw each of these tasks in the same wait, with the same grants.
pub spec fn Suspicion.stood_still(self, tasks: Set<Task>, rechecked: Map<Task, Wait>) -> Bool {
  every task in tasks {
    rechecked.has(task) and rechecked.get(task) == @seen.waits.get(task)
  }
}

// What has to be true for each kind of finding to be reported.
pub spec fn Suspicion.justifies(
  self,
  finding: Finding,
  rechecked: Map<Task, Wait>,
  silent: Set<NodeId>,
) -> Bool {
  match finding {
    :all_clear(clear) => silent.is_empty() and every wait in clear { not @suspects.has(wait.task) }
    :deadlock(found) => @seen.is_stuck_set(found.stuck) and @stood_still(found.stuck, rechecked)
    :stuck_behind(tasks) => @stood_still(@suspects, rechecked)
      and every task in tasks { @suspects.has(task) }
    :voided(_) => not @stood_still(@suspects, rechecked)
    :unanswered(nodes) => nodes == silent
  }
}

// `probed` are the waits that started the probe, and `rechecked` is what its second check saw.
pub fn Suspicion.conclude(
  self,
  probed: [WaitId],
  rechecked: Map<Task, Wait>,
  silent: Set<NodeId>,
) -> List<Finding> {
  claim every finding in result { @justifies(finding, rechecked, silent) }

  // Each knot is judged alone, so that waits which come and go elsewhere can't hide it forever.
  var findings = List<Finding>(), knotted = Set<Task>()
  nothing_changed = @is_unchanged(@suspects, rechecked)
  var knots = knots_among(@seen, @suspects)
  for knot in knots {
    knotted.add_all(knot)
    if not nothing_changed and not @is_unchanged(knot, rechecked) { findings.push(:voided(knot)) }
  }

  // Nor can a wait that comes and goes in a knot hide others that are stuck without it.
  if not nothing_changed { knots = knots_among(@seen, @still_stuck(rechecked)) }
  for knot in take knots { findings.push(:deadlock(deadlock_of(@seen, knot))) }

  // The rest may only be stuck because of the knots, so a change to any suspect voids this.
  behind = @suspects.difference(knotted)
  if not behind.is_empty() {
    findings.push(if nothing_changed { :stuck_behind(behind) } else { :voided(behind) })
  }

  clear = probed.filter(wait => not @suspects.has(wait.task))
  if not silent.is_empty() {
    findings.push(:unanswered(silent))
  } else if not clear.is_empty() {
    findings.push(:all_clear(clear))
  }

  findings
}

// The suspects that would be stuck even if each task whose wait changed could proceed.
fn Suspicion.still_stuck(self, rechecked: Map<Task, Wait>) -> Set<Task> {
  claim @seen.is_stuck_set(result) and @stood_still(result, rechecked)

  waits = @seen.waits.filter((task, wait) => rechecked.get(task) == wait)
  unchanged = Snapshot { waits, grants: @seen.grants }
  unchanged.stuck_tasks()
}

fn Suspicion.is_unchanged(self, tasks: Set<Task>, rechecked: Map<Task, Wait>) -> Bool {
  claim result == @stood_still(tasks, rechecked)

  tasks.all(task => rechecked.get(task) == @seen.waits[task])
}
