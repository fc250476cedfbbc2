// What a probe's findings mean for the cluster itself, if its readings were true.
//
// `truth` has the cluster's waits, and its grants that are on their way, at one moment. That real
// runs meet these laws' conditions takes several nodes to show, and is only tested.

part of readings

spec fn Record.read_twice(self, task: Task, wait: Wait) -> Bool {
  opaque
  (any reading in @first { identical(reading.seen.waits.get(task), wait) })
    and any reading in @second { reading.seen.waits.get(task) == wait }
}

// Whether the waits that were the same in both checks were in force at that moment, and the first
// check read each grant that was then on its way between two of them.
spec fn Record.surrounds(self, truth: Snapshot) -> Bool {
  (every task: Task {
    every wait: Wait {
      if @read_twice(task, wait) { identical(truth.waits.get(task), wait) }
    }
  })
    and every waiter, wait in truth.waits {
      every giver, its_wait in truth.waits {
        if @read_twice(waiter, wait)
            and @read_twice(giver, its_wait)
            and truth.has_granted(giver, wait) {
          any reading in @first { reading.seen.has_granted(giver, wait) }
        }
      }
    }
}

pub proof fn no_task_that_could_proceed_is_reported_stuck(
  record: Record,
  findings: [Finding],
  truth: Snapshot,
  order: [Task],
) {
  require record.supports(findings), record.surrounds(truth), truth.can_proceed_in_turn(order)
  claim none_is_reported_stuck(findings, order)

  prove every first: Suspicion {
    every rechecked: Map<Task, Wait> {
      if record.has_checks(first, rechecked)
          and record.is_concluded_by(findings, first, rechecked) {
        none_is_reported_stuck(findings, order)
      }
    }
  } by {
    prove every group: Set<Task> {
      if first.stayed_stuck(group, rechecked) {
        every task in order { not group.has(task) }
      }
    } by {
      what_stayed_stuck_is_stuck(record, first, rechecked, truth, group)
      snapshot.stuck_tasks_never_proceed(truth, group, order)
    }
  }
}

spec fn none_is_reported_stuck(findings: [Finding], tasks: [Task]) -> Bool {
  every finding in findings {
    every task in tasks { finding is :voided(_) or not finding.names(task) }
  }
}

proof fn what_stayed_stuck_is_stuck(
  record: Record,
  first: Suspicion,
  rechecked: Map<Task, Wait>,
  truth: Snapshot,
  group: Set<Task>,
) {
  require record.has_checks(first, rechecked),
    record.surrounds(truth),
    first.stayed_stuck(group, rechecked)
  claim truth.is_stuck_set(group)

  prove are_waits_of(record.first, first.seen.waits)
    and are_grants_of(record.first, first.seen.grants)
  prove every task in group { record.read_twice(task, first.seen.waits[task]) }
  prove every task in group { identical(truth.waits.get(task), first.seen.waits.get(task)) }

  snapshot.stuck_in_both(first.seen, group, truth, group)
}

// Whether these tasks' nodes all answered, their waits began before the probe, and every reading of
// them shows them as `truth` does.
spec fn Record.always_shows(self, truth: Snapshot, tasks: Set<Task>) -> Bool {
  (every task in tasks { not @silent.has(task.node) })
    and (every task, wait in truth.waits {
      not tasks.has(task) or not began_during(@first, task.node, wait.id.stamp)
    })
    and (every reading in @first { reading.shows(truth, tasks) })
    and every reading in @second { reading.shows(truth, tasks) }
}

spec fn Reading.shows(self, truth: Snapshot, tasks: Set<Task>) -> Bool {
  (every task in tasks {
    if @seen.waits.has(task) or (@asked.has(task) and @node == task.node) {
      identical(@seen.waits.get(task), truth.waits.get(task))
    }
  }) and every grant in @seen.grants { truth.grants.has(grant) or not tasks.has(grant.giver) }
}

pub proof fn a_lasting_deadlock_is_reported(
  record: Record,
  findings: [Finding],
  truth: Snapshot,
  stuck: Set<Task>,
  probed: WaitId,
) {
  require record.supports(findings), record.probed.has(probed), stuck.has(probed.task)
  require truth.is_stuck_set(stuck), record.always_shows(truth, stuck)
  claim raises_the_alarm(findings, probed)

  prove every first: Suspicion {
    every rechecked: Map<Task, Wait> {
      if record.has_checks(first, rechecked)
          and first.is_concluded_by(findings, record.probed, rechecked, record.silent) {
        raises_the_alarm(findings, probed)
      }
    }
  } by {
    gathered = waiting_among(stuck, first.seen)
    what_is_stuck_stays_stuck(record, first, rechecked, truth, stuck, gathered)
    what_stayed_stuck_is_reported(first, findings, rechecked, gathered)
  }
}

// Whether there's a deadlock of either kind among the findings, and no all clear for this wait.
spec fn raises_the_alarm(findings: [Finding], wait: WaitId) -> Bool {
  (any finding in findings { finding is :deadlock(_) | :unbreakable(_) })
    and not any finding in findings { finding is :all_clear(clear) and clear.has(wait) }
}

proof fn what_is_stuck_stays_stuck(
  record: Record,
  first: Suspicion,
  rechecked: Map<Task, Wait>,
  truth: Snapshot,
  stuck: Set<Task>,
  gathered: Set<Task>,
) {
  require record.has_checks(first, rechecked),
    not record.probed.is_empty(),
    truth.is_stuck_set(stuck),
    record.always_shows(truth, stuck)
  require every task: Task {
    gathered.has(task) == (stuck.has(task) and first.seen.waits.has(task))
  }

  claim first.stayed_stuck(gathered, rechecked)
  claim every wait in record.probed { stuck.has(wait.task) == gathered.has(wait.task) }

  prove are_waits_of(record.first, first.seen.waits)
    and are_grants_of(record.first, first.seen.grants)
  prove every task in stuck {
    if record.has_followed(task, first.seen) { gathered.has(task) }
  }

  prove every task in gathered { identical(first.seen.waits.get(task), truth.waits.get(task)) }

  snapshot.stuck_in_both(truth, stuck, first.seen, gathered)
  prove every task in gathered { first.suspects.has(task) }
  prove every task in gathered { identical(rechecked.get(task), truth.waits.get(task)) }
}

spec fn waiting_among(tasks: Set<Task>, seen: Snapshot) -> Set<Task> {
  claim every task: Task {
    result.has(task) == (tasks.has(task) and seen.waits.has(task))
  }

  var waiting = tasks
  waiting.retain(task => seen.waits.has(task))
  waiting
}
