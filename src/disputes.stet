// How nodes come to agree on a deadlock's victims while its stakes are changing.
//
// Each node reads the stakes at its own time, so each could choose another's task forever. So word
// of a dispute has all the deadlock's nodes hold its stakes still, and check it again. A wait's own
// node does the holding, so every probe reads the same stakes, and chooses by nothing but what it
// read.

part disputes_proofs

import ./findings { Finding, breakable_deadlocks }
import ./knots { Deadlock }
import ./snapshot { Snapshot }
import ./tips { Dispute, Kind, Tip }
import ./waits { Grant, Task }

// Voids the findings that rest on unsettled stakes, and what's behind them. A stake is unsettled if
// it changed between the checks, or if a hold is keeping back another. Returns the word to send of
// the disputes that this opens. A deadlock with a tip's task is never put off by one.
pub fn void_unsettled(
  edit findings: List<Finding>,
  first: Snapshot,
  latest: Snapshot,
  heard: [Tip],
) -> List<Tip> {
  claim findings.size == (old findings).size and every at, finding in findings {
    is_kept_or_voided(finding, (old findings)[at], first, latest)
  }

  tipped = Set.of(heard.flat_map(tip => tip.stuck))
  var word = List<Tip>(), has_voided = false
  for edit finding in findings {
    invariant not has_voided or any task: Task { is_unsettled(task, first, latest) }

    if finding is :deadlock(found)
        and is_doubtful(found, first, latest)
        and not found.stuck.any(task => tipped.has(task)) {
      word.append(word_of(found.stuck.keys()))
      finding = :voided(found.stuck)
      has_voided = true
    } else if finding is :unbreakable(tasks) and is_protected_by_a_hold(tasks, latest) {
      finding = :voided(tasks)
      has_voided = true
    }
  }

  if not has_voided { return [] }
  for edit finding in findings {
    if finding is :stuck_behind(tasks) { finding = :voided(tasks) }
  }

  word
}

// Whether these tasks only look unbreakable because a hold has kept back a cost.
fn is_protected_by_a_hold(tasks: Set<Task>, latest: Snapshot) -> Bool {
  tasks.any(task => latest.waits[task].is_outdated)
}

// Whether the first check's stakes give it other victims, which another node may be aborting.
fn is_doubtful(found: Deadlock, first: Snapshot, latest: Snapshot) -> Bool {
  found.stuck.any(task => first.waits[task].shown_stake != latest.waits[task].shown_stake)
    and breakable_deadlocks(part_of(first, found.stuck)) != [found]
}

// Just these tasks' waits and grants.
fn part_of(seen: Snapshot, tasks: Set<Task>) -> Snapshot {
  var part = Snapshot {}
  for task in tasks {
    wait = seen.waits[task]
    grants = wait.awaited.map(giver => Grant { giver, wait: wait.id })
    part.grants.extend(grants.filter(grant => seen.grants.has(grant)))
    part.waits[task] = wait
  }

  part
}

// Returns the word of disputes to send for a probe's deadlocks, where `heard` are the tips that it
// checked.
//
// A dispute begins when pinned word fails to settle the victims, because it gives others or because
// a task has waited anew again. A held wait can still become protected, and then the nodes that
// checked earlier have to check again. It stays protected for the rest of the hold, so that ends.
pub fn disputes_from(deadlocks: [Deadlock], seen: Snapshot, heard: [Tip]) -> List<Tip> {
  word_on = heard.filter(tip => tip.kind is :pinned(_, _) | :dispute(_)).group_by(tip => tip.stuck)
  if word_on.is_empty() { return [] }
  victims_of =
    Map.of(deadlocks, found => (found.stuck.keys(), found.victims.map(victim => victim.task)))
  var disputes = List<Tip>()
  for stuck, word in word_on {
    if most_protected(word) is some(known) {
      protected_count = stuck.count(task => seen.is_protected(task))
      if victims_of.has(stuck) and protected_count > known {
        disputes.append(word_of(stuck, protected_count))
      }
    } else if word.any(tip => fails_to_settle(tip, victims_of, seen)) {
      disputes.append(word_of(stuck))
    }
  }

  disputes
}

// The most protected waits that a dispute among these tips has counted, or none if there's no
// dispute.
fn most_protected(word: [Tip]) -> Size? {
  word.filter_map(tip => if tip.kind is :dispute(each) { each.protected_count } else { none }).max()
}

fn fails_to_settle(tip: Tip, victims_of: Map<List<Task>, List<Task>>, seen: Snapshot) -> Bool {
  :pinned(named, pinned) = tip.kind else return false
  (victims_of.get(tip.stuck) is some(victims) and victims != named)
    or pinned.any(id => seen.waits.get(id.task) is some(wait) and wait.id != id)
}

// It goes to all the deadlock's nodes, since any of them may turn out to have a victim. It isn't
// pinned, since the deadlock may need a task that keeps retrying.
fn word_of(stuck: [Task], protected_count: Size = 0) -> List<Tip> {
  kind = Kind.dispute(Dispute { protected_count })
  Set.of(stuck.map(task => task.node)).map(to => Tip { to, stuck, kind })
}

pub fn tasks_in_dispute(tips: [Tip]) -> List<Task> {
  tips.flat_map(tip => if tip.kind is :dispute(_) { tip.stuck } else { [] })
}
