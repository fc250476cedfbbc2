// All that a dispute may do to a probe's findings.

part of disputes

// Whether each finding is its draft, unless new stakes voided it or a ruling chose its victims.
pub spec fn are_revisions(
  findings: [Finding],
  drafts: [Finding],
  first: Snapshot,
  latest: Snapshot,
  heard: [Tip],
) -> Bool {
  opaque
  findings.size == drafts.size and every at, finding in findings {
    is_kept_or_voided(finding, drafts[at], first, latest)
      or is_kept_or_ruled(finding, drafts[at], latest, heard)
  }
}

pub spec fn is_kept_or_voided(
  finding: Finding,
  draft: Finding,
  first: Snapshot,
  latest: Snapshot,
) -> Bool {
  identical(finding, draft)
    or (finding is :voided(tasks) and match draft {
      :deadlock(found) => identical(tasks, found.stuck)
        and any task in tasks { has_a_new_stake(task, first, latest) }
      :stuck_behind(behind) => identical(tasks, behind)
        and any task: Task { has_a_new_stake(task, first, latest) }
      else => false
    })
}

spec fn has_a_new_stake(task: Task, first: Snapshot, latest: Snapshot) -> Bool {
  first.waits.get(task)?.stake != latest.waits.get(task)?.stake
}

pub spec fn is_kept_or_ruled(
  finding: Finding,
  draft: Finding,
  seen: Snapshot,
  heard: [Tip],
) -> Bool {
  identical(finding, draft)
    or (finding is :deadlock(found)
      and draft is :deadlock(drafted)
      and found.stuck == drafted.stuck
      and (any task in drafted.stuck { seen.waits.get(task)?.was_restaked == true })
      and may_abort_all(seen, found)
      and any tip in heard { follows_ruling(found, seen, tip) })
}

// Whether each victim is one of its tasks' waits, and isn't protected.
pub spec fn may_abort_all(seen: Snapshot, found: Deadlock) -> Bool {
  every victim in found.victims {
    found.stuck.has(victim.task)
      and seen.waits.get(victim.task)?.id.stamp == victim.stamp
      and not seen.is_protected(victim.task)
  }
}

spec fn follows_ruling(found: Deadlock, seen: Snapshot, tip: Tip) -> Bool {
  opaque
  tip.dispute is some(:ruling(stakes)) and any ruled: Snapshot {
    is_part_with(ruled, seen, found.stuck, Map.of_pairs(stakes)) and has_right_victims(ruled, found)
  }
}

spec fn is_part_with(
  part: Snapshot,
  seen: Snapshot,
  tasks: Set<Task>,
  stakes: Map<Task, Stake>,
) -> Bool {
  opaque
  every task in tasks { has_wait_with(part, seen, task, stakes) }
}

// Whether it has the task's wait and grants, with any stake that's given unless it's protected.
spec fn has_wait_with(
  part: Snapshot,
  seen: Snapshot,
  task: Task,
  stakes: Map<Task, Stake>,
) -> Bool {
  wait = seen.waits.get(task) else return false
  stake = if wait.stake is :protected { wait.stake } else { stakes.get(task) else wait.stake }
  identical(part.waits.get(task), Wait { ..wait, stake }) and every giver in wait.awaited {
    part.has_granted(giver, wait) == seen.has_granted(giver, wait)
  }
}

pub proof fn right_victims_may_be_aborted(seen: Snapshot, found: Deadlock) {
  require has_right_victims(seen, found)
  claim may_abort_all(seen, found)
}

proof fn a_ruling_spares_the_protected(
  seen: Snapshot,
  tip: Tip,
  ruled: Snapshot,
  tasks: Set<Task>,
  found: Deadlock,
) {
  require tip.dispute is some(:ruling(stakes))
    and is_part_with(ruled, seen, tasks, Map.of_pairs(stakes))
  require found.stuck == tasks, has_right_victims(ruled, found)
  claim follows_ruling(found, seen, tip) and may_abort_all(seen, found)

  if tip.dispute is some(:ruling(given)) {
    prove is_part_with(ruled, seen, found.stuck, Map.of_pairs(given))
  }
}
