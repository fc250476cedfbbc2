// All that a dispute may do to a probe's findings.

part of disputes

// Whether each finding is its draft, unless unsettled stakes voided it.
pub spec fn are_revisions(
  findings: [Finding],
  drafts: [Finding],
  first: Snapshot,
  latest: Snapshot,
) -> Bool {
  opaque
  findings.size == drafts.size
    and every at, finding in findings { is_kept_or_voided(finding, drafts[at], first, latest) }
}

pub spec fn is_kept_or_voided(
  finding: Finding,
  draft: Finding,
  first: Snapshot,
  latest: Snapshot,
) -> Bool {
  identical(finding, draft)
    or (finding is :voided(tasks) and match draft {
      :deadlock(found) => identical(tasks, found.stuck)
        and any task in tasks { has_a_new_stake(task, first, latest) }
      :unbreakable(knot) => identical(tasks, knot)
        and any task in tasks { latest.waits.get(task)?.is_outdated == true }
      :stuck_behind(behind) => identical(tasks, behind)
        and any task: Task { is_unsettled(task, first, latest) }
      else => false
    })
}

spec fn has_a_new_stake(task: Task, first: Snapshot, latest: Snapshot) -> Bool {
  first.waits.get(task)?.shown_stake != latest.waits.get(task)?.shown_stake
}

pub spec fn is_unsettled(task: Task, first: Snapshot, latest: Snapshot) -> Bool {
  has_a_new_stake(task, first, latest) or latest.waits.get(task)?.is_outdated == true
}
