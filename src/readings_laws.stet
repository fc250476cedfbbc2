// What a probe's findings mean for the cluster itself, if its readings were true.
//
// `truth` has the cluster's waits, and its grants that are on their way, at one moment. That real
// runs meet these laws' conditions takes several nodes to show, and is only tested.

part of readings

spec fn Record.read_twice(self, task: Task, wait: Wait) -> Bool {
  opaque
  (any reading in @first { reading.seen.has_but_for_stake(task, wait) })
    and any reading in @second {
      reading.seen.waits.get(task) is some(later) and later.is_same_but_for_stake(wait)
    }
}

// Whether the waits that were the same in both checks were in force at that moment, stakes aside,
// and the first check read each grant that was then on its way between two of them.
spec fn Record.surrounds(self, truth: Snapshot) -> Bool {
  (every task: Task {
    every wait: Wait {
      if @read_twice(task, wait) { truth.has_but_for_stake(task, wait) }
    }
  })
    and every waiter, wait in truth.waits {
      every giver, its_wait in truth.waits {
        if @read_twice(waiter, wait)
            and @read_twice(giver, its_wait)
            and truth.has_granted(giver, wait) {
          any reading in @first { reading.seen.has_granted(giver, wait) }
        }
      }
    }
}

pub proof fn no_task_that_could_proceed_is_reported_stuck(
  record: Record,
  findings: [Finding],
  truth: Snapshot,
  order: [Task],
) {
  require record.supports(findings), record.surrounds(truth), truth.can_proceed_in_turn(order)
  claim none_is_reported_stuck(findings, order)

  prove every workings: Workings {
    if record.leads_to(findings, workings) { none_is_reported_stuck(findings, order) }
  } by {
    prove every group: Set<Task> {
      if workings.latest.stayed_stuck(group, workings.rechecked) {
        every task in order { not group.has(task) }
      }
    } by {
      what_stayed_stuck_is_stuck(
        record, workings.first, workings.rechecked, workings.latest, truth, group,
      )
      snapshot.stuck_tasks_never_proceed(truth, group, order)
    }

    prove none_is_reported_stuck(workings.drafts, order)
  }
}

spec fn none_is_reported_stuck(findings: [Finding], tasks: [Task]) -> Bool {
  every finding in findings {
    every task in tasks { finding is :voided(_) or not finding.names(task) }
  }
}

proof fn what_stayed_stuck_is_stuck(
  record: Record,
  first: Suspicion,
  rechecked: Map<Task, Wait>,
  latest: Suspicion,
  truth: Snapshot,
  group: Set<Task>,
) {
  require record.has_checks(first, rechecked),
    record.surrounds(truth),
    first.has_latest_stakes_in(latest.seen, rechecked),
    latest.stayed_stuck(group, rechecked)
  claim truth.is_stuck_set(group)

  prove are_waits_of(record.first, first.seen.waits)
    and are_grants_of(record.first, first.seen.grants)
  prove every task in group { record.read_twice(task, first.seen.waits[task]) }
  prove every task in group {
    truth.waits.has(task) and record.read_twice(task, truth.waits[task])
  }

  prove every task in group { truth.has_but_for_stake(task, latest.seen.waits[task]) }

  prove every task in group {
    every giver in group {
      if truth.has_granted(giver, first.seen.waits[task]) {
        first.seen.has_granted(giver, first.seen.waits[task])
      }
    }
  }

  snapshot.stuck_in_both(latest.seen, group, truth, group)
}

// Whether these tasks' nodes all answered, their waits began before the probe, and every reading of
// them shows them as `truth` does.
spec fn Record.always_shows(self, truth: Snapshot, tasks: Set<Task>) -> Bool {
  (every task in tasks { not @silent.has(task.node) })
    and (every task, wait in truth.waits {
      not tasks.has(task) or not began_during(@first, task.node, wait.id.stamp)
    })
    and (every reading in @first { reading.shows(truth, tasks) })
    and every reading in @second { reading.shows(truth, tasks) }
}

spec fn Reading.shows(self, truth: Snapshot, tasks: Set<Task>) -> Bool {
  (every task in tasks {
    if @seen.waits.has(task) or (@asked.has(task) and @node == task.node) {
      identical(@seen.waits.get(task), truth.waits.get(task))
    }
  }) and every grant in @seen.grants { truth.grants.has(grant) or not tasks.has(grant.giver) }
}

pub proof fn a_lasting_deadlock_is_reported(
  record: Record,
  findings: [Finding],
  truth: Snapshot,
  stuck: Set<Task>,
  probed: WaitId,
) {
  require record.supports(findings), record.probed.has(probed), stuck.has(probed.task)
  require truth.is_stuck_set(stuck), record.always_shows(truth, stuck)
  claim record.raises_the_alarm(findings, probed)

  prove every workings: Workings {
    if record.leads_to(findings, workings) { record.raises_the_alarm(findings, probed) }
  } by {
    Workings { first, rechecked, .. } = workings
    gathered = waiting_among(stuck, first.seen)
    what_is_stuck_stays_stuck(record, first, rechecked, truth, stuck, gathered)
    what_stood_still_raises_the_alarm(record, findings, workings, gathered, probed)
  }
}

proof fn what_stood_still_raises_the_alarm(
  record: Record,
  findings: [Finding],
  workings: Workings,
  group: Set<Task>,
  probed: WaitId,
) {
  require record.leads_to(findings, workings), record.probed.has(probed), group.has(probed.task)
  require workings.first.stayed_stuck(group, workings.rechecked)
  claim record.raises_the_alarm(findings, probed)

  Workings { first, rechecked, latest, drafts } = workings

  // New stakes free no task.
  snapshot.stuck_in_both(first.seen, group, latest.seen, group)
  what_stayed_stuck_is_reported(latest, drafts, rechecked, group)
  prove has_a_deadlock(drafts) and not is_cleared(drafts, probed)
  prove are_waits_of(record.first, first.seen.waits)
  prove every task: Task {
    if disputes.is_unsettled(task, first.seen, latest.seen) { record.saw_an_unsettled_stake() }
  }
}

// Whether some wait had one stake in the first check and another in the second, or had one that a
// hold was keeping back.
spec fn Record.saw_an_unsettled_stake(self) -> Bool {
  opaque
  has_an_outdated_stake(@first) or has_an_outdated_stake(@second) or any earlier in @first {
    any later in @second {
      any task, wait in earlier.seen.waits {
        later.seen.waits.get(task) is some(same)
          and same.id == wait.id
          and same.shown_stake != wait.shown_stake
      }
    }
  }
}

spec fn has_an_outdated_stake(readings: [Reading]) -> Bool {
  any reading in readings {
    any _, wait in reading.seen.waits { wait.is_outdated }
  }
}

// Whether there's no all clear for this wait, and a deadlock of either kind is among the findings,
// unless a new stake voided it.
spec fn Record.raises_the_alarm(self, findings: [Finding], wait: WaitId) -> Bool {
  opaque
  not is_cleared(findings, wait)
    and (has_a_deadlock(findings)
      or (@saw_an_unsettled_stake() and any finding in findings { finding is :voided(_) }))
}

spec fn has_a_deadlock(findings: [Finding]) -> Bool {
  any finding in findings { finding is :deadlock(_) | :unbreakable(_) }
}

spec fn is_cleared(findings: [Finding], wait: WaitId) -> Bool {
  any finding in findings { finding is :all_clear(clear) and clear.has(wait) }
}

proof fn what_is_stuck_stays_stuck(
  record: Record,
  first: Suspicion,
  rechecked: Map<Task, Wait>,
  truth: Snapshot,
  stuck: Set<Task>,
  gathered: Set<Task>,
) {
  require record.has_checks(first, rechecked),
    not record.probed.is_empty(),
    truth.is_stuck_set(stuck),
    record.always_shows(truth, stuck)
  require every task: Task {
    gathered.has(task) == (stuck.has(task) and first.seen.waits.has(task))
  }

  claim first.stayed_stuck(gathered, rechecked)
  claim every wait in record.probed { stuck.has(wait.task) == gathered.has(wait.task) }

  prove are_waits_of(record.first, first.seen.waits)
    and are_grants_of(record.first, first.seen.grants)
  prove every task in stuck {
    if record.has_followed(task, first.seen) { gathered.has(task) }
  }

  prove every task in gathered { identical(first.seen.waits.get(task), truth.waits.get(task)) }

  snapshot.stuck_in_both(truth, stuck, first.seen, gathered)
  prove every task in gathered { first.suspects.has(task) }
  prove every task in gathered { identical(rechecked.get(task), truth.waits.get(task)) }
}

spec fn waiting_among(tasks: Set<Task>, seen: Snapshot) -> Set<Task> {
  claim every task: Task {
    result.has(task) == (tasks.has(task) and seen.waits.has(task))
  }

  var waiting = tasks
  waiting.retain(task => seen.waits.has(task))
  waiting
}

// Whether the second check read these tasks' waits and stakes as `seen` has them, and the first
// read the grants that it has from them.
spec fn Record.agrees_with(self, seen: Snapshot, tasks: Set<Task>) -> Bool {
  (every reading in @second {
    every task in tasks {
      if reading.seen.waits.get(task) is some(wait) {
        seen.has_but_for_stake(task, wait) and seen.waits.get(task)?.shown_stake == wait.shown_stake
      }
    }
  })
    and every grant: Grant {
      if tasks.has(grant.giver) {
        seen.grants.has(grant) == any reading in @first { reading.seen.grants.has(grant) }
      }
    }
}

spec fn Record.reports(self, found: Deadlock, findings: [Finding]) -> Bool {
  @supports(findings) and any finding in findings { identical(finding, Finding.deadlock(found)) }
}

// Neither the first check's stakes nor any word that a node has had can make a difference.
pub proof fn probes_that_read_the_same_name_the_same_victims(
  one: Record,
  findings: [Finding],
  found: Deadlock,
  other: Record,
  others_findings: [Finding],
  rival: Deadlock,
  seen: Snapshot,
) {
  require one.reports(found, findings), other.reports(rival, others_findings)
  require identical(found.stuck, rival.stuck)
  require one.agrees_with(seen, found.stuck), other.agrees_with(seen, found.stuck)
  claim have_the_same_victims(found, rival)

  victims_are_chosen_by_what_was_read(one, findings, found, seen)
  victims_are_chosen_by_what_was_read(other, others_findings, rival, seen)
  prove every ours: Snapshot {
    every theirs: Snapshot {
      if is_chosen_as_in(ours, seen, found) and is_chosen_as_in(theirs, seen, rival) {
        have_the_same_victims(found, rival)
      }
    }
  } by {
    victims.the_same_stuck_set_has_the_same_victims(
      ours,
      theirs,
      found.stuck,
      tasks_to_abort(found),
      tasks_to_abort(rival),
    )
  }
}

spec fn tasks_to_abort(found: Deadlock) -> [Task] { found.victims.map(victim => victim.task) }

spec fn have_the_same_victims(found: Deadlock, rival: Deadlock) -> Bool {
  every task: Task {
    tasks_to_abort(found).has(task) == tasks_to_abort(rival).has(task)
  }
}

spec fn is_chosen_as_in(own: Snapshot, seen: Snapshot, found: Deadlock) -> Bool {
  has_right_victims(own, found) and victims.show_the_same(own, seen, found.stuck)
}

proof fn victims_are_chosen_by_what_was_read(
  record: Record,
  findings: [Finding],
  found: Deadlock,
  seen: Snapshot,
) {
  require record.reports(found, findings), record.agrees_with(seen, found.stuck)
  claim any own: Snapshot { is_chosen_as_in(own, seen, found) }

  prove every workings: Workings {
    if record.leads_to(findings, workings) { is_chosen_as_in(workings.latest.seen, seen, found) }
  } by {
    Workings { first, rechecked, latest, .. } = workings
    prove latest.confirms(found, rechecked)
    prove are_grants_of(record.first, first.seen.grants)
    prove every task in found.stuck {
      rechecked.get(task) is some(wait)
        and seen.has_but_for_stake(task, wait)
        and seen.waits.get(task)?.shown_stake == wait.shown_stake
    }

    prove every task in found.stuck {
      latest.seen.waits.get(task) is some(wait)
        and seen.waits.get(task) is some(same)
        and wait.is_same_but_for_stake(same)
        and wait.shown_stake == same.shown_stake
    }
  }
}
