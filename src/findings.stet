// What a probe concludes from its two checks.
//
// The first check reads each node at a different time, so what looks like a deadlock may never have
// been one. The second starts only after the first has ended. Waits that are the same in both were
// therefore all in force together, at the moment between them.

part findings_proofs

import ./knots { Deadlock, deadlocks_among, has_right_victims, is_knot, knots_among }
import ./snapshot { Snapshot, is_part_of }
import ./tips { Tip }
import ./victims { is_breakable }
import ./waits { NodeId, Task, Wait, WaitId }

pub type Finding =
  // These long waits could still be satisfied.
  | all_clear(List<WaitId>)
  // These tasks are confirmed to be stuck on each other.
  | deadlock(Deadlock)
  // So are these, but all their waits are protected, so it takes an operator to free them.
  | unbreakable(Set<Task>)
  // These are confirmed to be stuck too, and await the deadlocks that were found with them.
  | stuck_behind(Set<Task>)
  // These looked stuck, but a wait changed between the checks, or couldn't be checked again. If
  // some of them are stuck on each other even without that wait, they're a deadlock of their own.
  // New stakes that put a deadlock's victims in doubt can void it too, and so can a hold that makes
  // it look unbreakable.
  | voided(Set<Task>)
  // These nodes are forgotten or didn't answer in time, so the probe may have missed deadlocks.
  | unanswered(Set<NodeId>)

// What the first check saw, and the tasks that look stuck in it.
pub type Suspicion { pub readonly seen: Snapshot, pub readonly suspects: Set<Task> }
  claim @seen.is_stuck_set(@suspects) and @seen.has_all_stuck(@suspects)

pub fn Suspicion.new(take seen: Snapshot) -> Suspicion {
  claim identical(result.seen, old seen)

  suspects = seen.stuck_tasks()
  Suspicion { seen, suspects }
}

// A task's wait as the first check saw it, with any new stake if that's all that has changed.
spec fn Suspicion.latest_wait(self, task: Task, rechecked: Map<Task, Wait>) -> Wait? {
  earlier = try @seen.waits.get(task)
  later = rechecked.get(task) else return earlier
  if later.is_same_but_for_stake(earlier) { earlier.with_stake_of(later) } else { earlier }
}

pub spec fn Suspicion.has_latest_stakes_in(
  self,
  latest: Snapshot,
  rechecked: Map<Task, Wait>,
) -> Bool {
  opaque
  identical(latest.grants, @seen.grants) and every task: Task {
    identical(latest.waits.get(task), @latest_wait(task, rechecked))
  }
}

// Returns it with the stakes that the second check saw, or none if it has those already. A new
// stake frees no task, and if it voided a finding, a cost that kept growing would hide a deadlock
// forever.
pub fn Suspicion.with_latest_stakes(self, rechecked: Map<Task, Wait>) -> Suspicion? {
  claim @has_latest_stakes_in((result else self).seen, rechecked)

  restaked = rechecked.filter((task, later) => @has_older_stake(task, later))
  if restaked.is_empty() { return none }
  var seen = copy @seen
  for task, later in restaked {
    invariant every other: Task {
      is_done = restaked.has(other) and not _rest.has(other)
      identical(
        seen.waits.get(other),
        if is_done { @latest_wait(other, rechecked) } else { @seen.waits.get(other) },
      )
    }

    edit wait = seen.waits[task]
    wait.shown_stake = later.shown_stake
    wait.is_outdated = later.is_outdated
  }

  Suspicion(seen)
}

fn Suspicion.has_older_stake(self, task: Task, later: Wait) -> Bool {
  @seen.waits.get(task) is some(earlier)
    and (later.shown_stake != earlier.shown_stake or later.is_outdated != earlier.is_outdated)
    and later.is_same_but_for_stake(earlier)
}

// Whether both checks saw a task in the same wait, with the same grants.
pub spec fn Suspicion.is_same_in(self, rechecked: Map<Task, Wait>, task: Task) -> Bool {
  opaque
  rechecked.has(task) and rechecked.get(task) == @seen.waits.get(task)
}

pub spec fn Suspicion.stood_still(self, tasks: Set<Task>, rechecked: Map<Task, Wait>) -> Bool {
  every task in tasks { @is_same_in(rechecked, task) }
}

pub spec fn Suspicion.stayed_stuck(self, tasks: Set<Task>, rechecked: Map<Task, Wait>) -> Bool {
  @seen.is_stuck_set(tasks) and @stood_still(tasks, rechecked)
}

// What has to be true for each kind of finding to be reported.
pub spec fn Suspicion.justifies(
  self,
  finding: Finding,
  probed: [WaitId],
  rechecked: Map<Task, Wait>,
  silent: Set<NodeId>,
) -> Bool {
  match finding {
    :all_clear(clear) => silent.is_empty()
      and every wait in clear { probed.has(wait) and not @suspects.has(wait.task) }
    :deadlock(found) => @confirms(found, rechecked)
    :unbreakable(tasks) => @is_protected_knot(tasks, rechecked)
    :stuck_behind(tasks) => @stood_still(@suspects, rechecked)
      and every task in tasks { @suspects.has(task) }
    :voided(_) => not @stood_still(@suspects, rechecked)
    :unanswered(nodes) => nodes == silent and not silent.is_empty()
  }
}

// Whether these tasks were stuck on each other in both checks.
pub spec fn Suspicion.stayed_a_knot(self, group: Set<Task>, rechecked: Map<Task, Wait>) -> Bool {
  @stayed_stuck(group, rechecked) and is_knot(@seen, group)
}

pub spec fn Suspicion.is_protected_knot(
  self,
  group: Set<Task>,
  rechecked: Map<Task, Wait>,
) -> Bool {
  @stayed_a_knot(group, rechecked) and every task in group { @seen.is_protected(task) }
}

pub spec fn Suspicion.is_unbreakable(self, task: Task, rechecked: Map<Task, Wait>) -> Bool {
  opaque
  any group: Set<Task> { @is_protected_knot(group, rechecked) and group.has(task) }
}

pub spec fn Suspicion.is_breakable_knot(
  self,
  group: Set<Task>,
  rechecked: Map<Task, Wait>,
) -> Bool {
  @stayed_a_knot(group, rechecked) and every task in group { not @is_unbreakable(task, rechecked) }
}

pub spec fn Suspicion.confirms(self, found: Deadlock, rechecked: Map<Task, Wait>) -> Bool {
  @is_breakable_knot(found.stuck, rechecked) and has_right_victims(@seen, found)
}

// Whether some deadlock among the findings, of either kind, has a task of this group.
pub spec fn has_deadlock_in(findings: [Finding], group: Set<Task>) -> Bool {
  any finding in findings {
    finding is :deadlock(_) | :unbreakable(_) and any task in group { finding.names(task) }
  }
}

// Whether every knot of protected waits that lasted is within an unbreakable deadlock, and every
// knot that shares no task with those is within a deadlock that has victims.
pub spec fn Suspicion.misses_no_deadlock(
  self,
  findings: [Finding],
  rechecked: Map<Task, Wait>,
) -> Bool {
  opaque
  (every group: Set<Task> {
    if @is_protected_knot(group, rechecked) {
      any finding in findings { finding is :unbreakable(tasks) and is_part_of(group, tasks) }
    }
  })
    and every group: Set<Task> {
      if @is_breakable_knot(group, rechecked) {
        any finding in findings {
          finding is :deadlock(found) and is_part_of(group, found.stuck)
        }
      }
    }
}

// Whether the findings say nothing but what the checks justify, and leave nothing out.
pub spec fn Suspicion.is_concluded_by(
  self,
  findings: [Finding],
  probed: [WaitId],
  rechecked: Map<Task, Wait>,
  silent: Set<NodeId>,
) -> Bool {
  opaque
  (every finding in findings { @justifies(finding, probed, rechecked, silent) })
    and @misses_no_deadlock(findings, rechecked)
    and (every task in @suspects {
      any finding in findings { finding.names(task) }
    })
    and if silent.is_empty() {
      every wait in probed {
        @suspects.has(wait.task)
          or any finding in findings { finding is :all_clear(clear) and clear.has(wait) }
      }
    } else {
      any finding in findings { finding is :unanswered(_) }
    }
}

pub spec fn Finding.names(self, suspect: Task) -> Bool {
  match self {
    :deadlock(found) => found.stuck.has(suspect)
    :unbreakable(tasks) | :stuck_behind(tasks) | :voided(tasks) => tasks.has(suspect)
    :all_clear(_) | :unanswered(_) => false
  }
}

// `probed` are the waits that started the probe, and `rechecked` is what its second check saw.
pub fn Suspicion.conclude(
  self,
  probed: [WaitId],
  rechecked: Map<Task, Wait>,
  silent: Set<NodeId>,
  heard: [Tip] = [],
) -> List<Finding> {
  claim @is_concluded_by(result, probed, rechecked, silent)

  var findings = @judge_suspects(rechecked)
  findings.append(@confirm_tips(heard, rechecked, findings))
  clear = probed.filter(wait => not @suspects.has(wait.task))
  if not silent.is_empty() {
    findings.push(:unanswered(silent))
  } else if not clear.is_empty() {
    findings.push(:all_clear(clear))
  }

  findings
}

fn Suspicion.judge_suspects(self, rechecked: Map<Task, Wait>) -> List<Finding> {
  claim every finding in result {
    finding is not :all_clear(_) and @justifies(finding, [], rechecked, Set())
  }

  claim @misses_no_deadlock(result, rechecked)
  claim every task in @suspects {
    any finding in result { finding.names(task) }
  }

  var findings = @voided_knots(rechecked)
  findings.append(@deadlocks_that_lasted(rechecked))

  // The rest may only be stuck because of the knots, so a change to any suspect voids them.
  behind = @left_out_of(findings)
  if not behind.is_empty() {
    findings.push(
      if @is_unchanged(@suspects, rechecked) { :stuck_behind(behind) } else { :voided(behind) }
    )
  }

  findings
}

// A changed wait voids the deadlock that the first check saw it in.
fn Suspicion.voided_knots(self, rechecked: Map<Task, Wait>) -> List<Finding> {
  claim every finding in result {
    finding is :voided(_) and not @stood_still(@suspects, rechecked)
  }

  if @is_unchanged(@suspects, rechecked) { return [] }
  unbreakable = @unbreakable_among(@suspects)
  knots = unbreakable + knots_among(@seen, outside_all(@suspects, unbreakable))
  knots.filter(knot => not @is_unchanged(knot, rechecked)).map(knot => Finding.voided(knot))
}

fn Suspicion.deadlocks_that_lasted(self, rechecked: Map<Task, Wait>) -> List<Finding> {
  claim every finding in result {
    finding is :unbreakable(_) | :deadlock(_) and @justifies(finding, [], rechecked, Set())
  }

  claim @misses_no_deadlock(result, rechecked)

  steady = @steady_part(rechecked)
  deadlocks = @confirm_among(steady.breakable, proof_only(steady), proof_only(rechecked))
  steady.unbreakable.map(knot => Finding.unbreakable(knot))
    + deadlocks.map(found => Finding.deadlock(found))
}

fn Suspicion.confirm_among(
  self,
  tasks: Set<Task>,
  steady: ProofOnly<Steady>,
  rechecked: ProofOnly<Map<Task, Wait>>,
) -> List<Deadlock> {
  proved require @is_split_into(steady, rechecked), is_part_of(tasks, steady.breakable)
  claim every found in result { @confirms(found, rechecked) }
  claim every group: Set<Task> {
    if is_knot(@seen, group) and is_part_of(group, tasks) {
      any found in result { is_part_of(group, found.stuck) }
    }
  }

  proof steady_knots_are_breakable(self, tasks, steady, rechecked)
  deadlocks_among(@seen, tasks)
}

// The tasks that stayed stuck: the unbreakable deadlocks, and all the rest.
type Steady { unbreakable: List<Set<Task>>, breakable: Set<Task> }

// A wait that comes and goes mustn't hide a deadlock forever, so the unchanged waits are searched
// by themselves.
fn Suspicion.steady_part(self, rechecked: Map<Task, Wait>) -> Steady {
  claim @is_split_into(result, rechecked)

  tasks = @still_stuck(rechecked)
  unbreakable = @unbreakable_among(tasks)
  steady = Steady { breakable: outside_all(tasks, unbreakable), unbreakable }
  proof the_rest_are_breakable(self, tasks, steady, rechecked)
  steady
}

fn Suspicion.unbreakable_among(self, tasks: Set<Task>) -> List<Set<Task>> {
  claim are_protected_knots_among(@seen, tasks, result)

  protected = tasks.filter(task => @seen.is_protected(task))
  prove every task: Task {
    protected.has(task) == (tasks.has(task) and @seen.is_protected(task))
  }

  knots_among(@seen, protected)
}

// The suspects that none of these findings names.
fn Suspicion.left_out_of(self, findings: [Finding]) -> Set<Task> {
  claim every task: Task {
    result.has(task)
      == (@suspects.has(task) and every finding in findings { not finding.names(task) })
  }

  outside_all(@suspects, findings.map(finding => match finding {
    :deadlock(found) => found.stuck
    :unbreakable(tasks) | :stuck_behind(tasks) | :voided(tasks) => tasks
    :all_clear(_) | :unanswered(_) => Set()
  }))
}

fn outside_all(tasks: Set<Task>, knots: [Set<Task>]) -> Set<Task> {
  claim every task: Task {
    result.has(task) == (tasks.has(task) and every knot in knots { not knot.has(task) })
  }

  var knotted = Set<Task>()
  for at, knot in knots {
    invariant every task: Task {
      knotted.has(task) == any done in knots[..at] { done.has(task) }
    }

    knotted.add_all(knot)
  }

  tasks.difference(knotted)
}

// The suspects that would be stuck even if each task whose wait changed could proceed.
fn Suspicion.still_stuck(self, rechecked: Map<Task, Wait>) -> Set<Task> {
  claim @is_all_that_stayed_stuck(result, rechecked)

  unchanged = @suspects.filter(task => rechecked.get(task) == @seen.waits[task])
  prove every task: Task {
    unchanged.has(task) == (@suspects.has(task) and @is_same_in(rechecked, task))
  }

  @seen.stuck_among(unchanged)
}

pub spec fn Suspicion.confirms_a_tip(
  self,
  finding: Finding,
  heard: [Tip],
  rechecked: Map<Task, Wait>,
) -> Bool {
  finding is :deadlock(found) and @confirms(found, rechecked) and any tip in heard {
    every task in found.stuck { tip.names(task) }
  }
}

// Returns the deadlocks among each tip's tasks, apart from any that are `reported` already. Each
// tip is judged by itself, since its sender may not see the rest of a deadlock, and so may never
// agree to the victims of the whole. But the victims that have been named on this node are as good
// as aborted, so they're left out.
pub fn Suspicion.confirm_tips(
  self,
  heard: [Tip],
  rechecked: Map<Task, Wait>,
  reported: [Finding] = [],
) -> List<Finding> {
  claim every finding in result { @confirms_a_tip(finding, heard, rechecked) }

  if heard.is_empty() { return [] }
  steady = @steady_part(rechecked)
  var findings = List<Finding>(), named = Named {}
  for finding in reported {
    if finding is :deadlock(found) { _ = named.add(found) }
  }

  for tip in heard {
    if tip.is_dealt_with(victim => named.victims.has(victim)) { continue }
    tipped = tip.tasks_in(@seen).filter(task => steady.breakable.has(task))
    if named.stuck_sets.has(tipped) { continue }
    tasks = Set.of(tipped.filter(task => task.node != tip.to or not named.victims.has(task)))
    prove every task in tasks { tip.names(task) }
    for found in take @confirm_among(tasks, proof_only(steady), proof_only(rechecked)) {
      prove @confirms_a_tip(:deadlock(found), heard, rechecked)
      if named.add(found) { findings.push(:deadlock(found)) }
    }
  }

  findings
}

// The stuck sets and the victims that a probe has named so far.
type Named { stuck_sets: Set<List<Task>> = Set(), victims: Set<Task> = Set() }

// Returns false for a stuck set that's there already.
fn Named.add(edit self, found: Deadlock) -> Bool {
  @victims.extend(found.victims.map(victim => victim.task))
  @stuck_sets.put(found.stuck.keys())
}

pub fn deadlocks_in(findings: [Finding]) -> List<Deadlock> {
  findings.filter_map(finding => if finding is :deadlock(found) { found } else { none })
}

// The deadlocks that would have victims, if all these waits were confirmed.
pub fn breakable_deadlocks(seen: Snapshot) -> List<Deadlock> {
  claim every found in result { has_right_victims(seen, found) }

  deadlocks_in(Suspicion(seen).deadlocks_that_lasted(seen.waits))
}

fn Suspicion.is_unchanged(self, tasks: Set<Task>, rechecked: Map<Task, Wait>) -> Bool {
  claim result == @stood_still(tasks, rechecked)

  tasks.all(task => rechecked.get(task) == @seen.waits[task])
}
