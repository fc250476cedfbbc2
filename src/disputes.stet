// How nodes come to agree on a deadlock's victims while its stakes are changing.
//
// Each node reads the stakes at its own time, so each could choose another's task forever. So when
// even pinned word gives other victims, a node sends out the stakes that it read, as a ruling. The
// victims' nodes still confirm the deadlock, but choose by the ruling. Only a wait that has become
// protected overrides it, and then stays protected in the next ruling, so rulings come to an end.

part disputes_proofs

import ./findings { Finding, breakable_deadlocks }
import ./knots { Deadlock, has_right_victims }
import ./snapshot { Snapshot }
import ./tips { Dispute, Tip }
import ./waits { Grant, Stake, Task, Wait, WaitId }

// Voids each deadlock to which the first check's stakes give other victims, since another node may
// be aborting those, and returns the word to send of them. A tip's tasks are never put off this
// way.
pub fn void_doubtful(
  edit findings: List<Finding>,
  first: Snapshot,
  latest: Snapshot,
  heard: [Tip],
) -> List<Tip> {
  claim findings.size == (old findings).size and every at, finding in findings {
    is_kept_or_voided(finding, (old findings)[at], first, latest)
  }

  tipped = Set.of(heard.flat_map(tip => tip.stuck))
  var word = List<Tip>()
  for edit finding in findings {
    invariant word.is_empty() or any task: Task { has_a_new_stake(task, first, latest) }

    :deadlock(found) = finding else continue
    if is_doubtful(found, first, latest) and not found.stuck.any(task => tipped.has(task)) {
      word.append(word_of(found, latest, :open))
      finding = :voided(found.stuck)
    }
  }

  if word.is_empty() { return [] }
  for edit finding in findings {
    if finding is :stuck_behind(tasks) { finding = :voided(tasks) }
  }

  word
}

fn is_doubtful(found: Deadlock, first: Snapshot, latest: Snapshot) -> Bool {
  found.stuck.any(task => first.waits[task].stake != latest.waits[task].stake)
    and breakable_deadlocks(part_of(first, found.stuck, Map())) != [found]
}

// Applies the rulings that a probe has heard to its findings, and returns the rulings to send.
pub fn settle_all(edit findings: List<Finding>, seen: Snapshot, heard: [Tip]) -> List<Tip> {
  claim findings.size == (old findings).size
    and every at, finding in findings { is_kept_or_ruled(finding, (old findings)[at], seen, heard) }

  word_on = heard.filter(tip => tip.pinned is not none).group_by(tip => tip.pinned)
  if word_on.is_empty() { return [] }
  var rulings = List<Tip>()
  for edit finding in findings {
    :deadlock(found) = edit finding else continue
    word = word_on.get(waits_of(found, seen)) else continue
    if found.stuck.any(task => seen.waits[task].was_restaked) {
      rulings.append(settle(edit found, seen, word))
    }
  }

  rulings
}

fn settle(edit found: Deadlock, seen: Snapshot, word: [Tip]) -> List<Tip> {
  claim identical(found, old found)
    or (found.stuck == (old found).stuck
      and may_abort_all(seen, found)
      and any tip in word { follows_ruling(found, seen, tip) })

  for tip in word {
    some(:ruling(stakes)) = tip.dispute else continue
    ruled = part_of(seen, found.stuck, Map.of_pairs(stakes))
    parts = breakable_deadlocks(ruled)
    if parts is [whole] and whole.stuck == found.stuck {
      proof a_ruling_spares_the_protected(seen, tip, ruled, found.stuck, whole)
      found = whole
      if tip.victims == victims_of(found) { return [] }
    }

    // If the waits that have been protected are stuck by themselves, this rules on the rest.
    return parts.flat_map(part => ruling_on(part, ruled))
  }

  victims = victims_of(found)
  if word.all(tip => tip.victims == victims) { [] } else { ruling_on(found, seen) }
}

// Just these tasks' waits and grants. Each wait that isn't protected has any stake that's given.
fn part_of(seen: Snapshot, tasks: Set<Task>, stakes: Map<Task, Stake>) -> Snapshot {
  claim is_part_with(result, seen, tasks, stakes)

  var part = Snapshot {}
  for task in tasks {
    invariant every done in tasks { _rest.has(done) or has_wait_with(part, seen, done, stakes) }
    invariant every grant in part.grants { seen.grants.has(grant) }

    var wait = seen.waits[task]
    if wait.stake is :cost(_) and stakes.get(task) is some(stake) { wait.stake = stake }
    grants = wait.awaited.map(giver => Grant { giver, wait: wait.id })
    part.grants.extend(grants.filter(grant => seen.grants.has(grant)))
    part.waits[task] = wait
  }

  part
}

fn ruling_on(found: Deadlock, seen: Snapshot) -> List<Tip> {
  word_of(found, seen, :ruling(found.stuck.map(task => (task, seen.waits[task].stake))))
}

// It goes to all the deadlock's nodes, so that they can all drop the same rival word.
fn word_of(found: Deadlock, seen: Snapshot, dispute: Dispute) -> List<Tip> {
  (stuck, victims, pinned) = (found.stuck.keys(), victims_of(found), waits_of(found, seen))
  Set.of(stuck.map(task => task.node)).map(to => Tip { to, stuck, victims, pinned, dispute })
}

fn waits_of(found: Deadlock, seen: Snapshot) -> List<WaitId> {
  found.stuck.map(task => seen.waits[task].id)
}

fn victims_of(found: Deadlock) -> List<Task> { found.victims.map(victim => victim.task) }

// Adds to the tips that a node holds, but keeps only one in each dispute. Two nodes may rule at
// once, and if each followed the other, both would abort a task.
pub fn hold(edit held: Set<Tip>, tips: [Tip]) {
  held.extend(tips)
  if tips.all(tip => tip.dispute is none) { return }
  disputed = held.filter(tip => tip.dispute is not none).into_list().sorted_by(rank)
  highest = Map.of(disputed, tip => (tip.pinned, tip))
  held.retain(tip => tip.dispute is none or highest[tip.pinned] == tip)
}

// Word that has come further outranks the word that led to it.
fn rank(tip: Tip) -> (Int, List<Task>) {
  some(:ruling(stakes)) = tip.dispute else return (0, tip.victims)
  (1 + stakes.count(((_, stake)) => stake is :protected), tip.victims)
}
