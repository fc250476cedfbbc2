// What's true of a probe between calls, so that its record supports its findings in the end.

part of probe

// Whether it holds just what it has read, and has lost track of no task that it has to ask about.
pub spec fn Probe.is_under_way(self) -> Bool {
  opaque
  match @phase {
    :gathering(gathering) => gathering.is_on_track(@probed, @rounds)
    :rechecking(recheck) => recheck.is_on_track(@probed, @tips, @rounds)
  }
}

spec fn Gathering.record(self, probed: [WaitId], tips: [Tip], rounds: Rounds) -> Record {
  Record { probed, tips, first: @readings, second: [], silent: rounds.silent }
}

spec fn Recheck.record(self, probed: [WaitId], tips: [Tip], rounds: Rounds) -> Record {
  Record { probed, tips, first: @first, second: @second, silent: rounds.silent }
}

spec fn Gathering.is_on_track(self, probed: [WaitId], rounds: Rounds) -> Bool {
  are_no_later_than(@readings, rounds.current.probe, rounds.current.number)
    and @follows_waits == not probed.is_empty()
    and (every wait in probed { @met.has(wait.task) })
    and every task in @met {
      @has_read(task) or @frontier.has(task) or rounds.accounts_for(task)
    }
}

// Whether all the tasks that these waits await were met, unless the wait began during the probe.
spec fn are_followed(waits: Map<Task, Wait>, met: Set<Task>, readings: [Reading]) -> Bool {
  every task, wait in waits {
    began_during(readings, task.node, wait.id.stamp)
      or every giver in wait.awaited { met.has(giver) }
  }
}

spec fn leads_on_to(
  giver: Task,
  seen: Snapshot,
  horizons: Map<NodeId, Stamp>,
  familiar: Set<Task>,
) -> Bool {
  any task, wait in seen.waits {
    wait.awaited.has(giver)
      and (not is_beyond(horizons, task.node, wait.id.stamp) or familiar.has(task))
  }
}

spec fn are_horizons_of(readings: [Reading], horizons: Map<NodeId, Stamp>) -> Bool {
  every node, horizon in horizons {
    any reading in readings { reading.node == node and reading.latest == horizon }
  }
}

spec fn Gathering.has_read(self, task: Task) -> Bool {
  @seen.waits.has(task) or was_asked(@readings, task)
}

spec fn Recheck.is_on_track(self, probed: [WaitId], tips: [Tip], rounds: Rounds) -> Bool {
  Record { probed, tips, first: @first, second: [], silent: rounds.silent }.has_gathered(
    @suspicion.seen
  )
    and are_no_later_than(@first, rounds.current.probe, rounds.current.number - 1)
    and (every reading in @second { reading.round == rounds.current })
    and (every task, _ in @waits { task.node != rounds.node })
    and every task in @suspicion.suspects {
      task.node == rounds.node or was_asked(@second, task) or rounds.accounts_for(task)
    }
}

spec fn are_no_later_than(readings: [Reading], probe: Stamp, number: Int) -> Bool {
  every reading in readings {
    reading.round.probe == probe and reading.round.number <= number
  }
}

// Whether the task's node is being asked about it, or has been given up on.
spec fn Rounds.accounts_for(self, task: Task) -> Bool {
  @silent.has(task.node) or (@unanswered.get(task.node) is some(tasks) and tasks.has(task))
}

spec fn Rounds.own_reading(self, asked: [Task], seen: Snapshot) -> Reading {
  Reading { node: @node, round: @current, asked, seen, latest: @current.probe }
}

// Whether it has only read this node's ledger since `before`, and each task that has left the
// frontier was read there or is another node's, in `reached`.
spec fn Gathering.has_explored(
  self,
  before: Gathering,
  reached: [Task],
  ledger: Ledger,
  rounds: Rounds,
) -> Bool {
  adds_only_readings_of(ledger, rounds.node, before.readings, @readings)
    and (every at in before.readings.size..@readings.size { @readings[at].round == rounds.current })
    and (every task in before.met {
      @met.has(task) and if before.has_read(task) { @has_read(task) }
    })
    and every task in @met {
      if before.frontier.has(task) or not before.met.has(task) {
        @has_read(task) or @frontier.has(task) or (task.node != rounds.node and reached.has(task))
      }
    }
}

// Whether neither has lost a task, and each task that's newly met is in the frontier.
spec fn has_grown(
  met: Set<Task>,
  frontier: [Task],
  was_met: Set<Task>,
  was_frontier: [Task],
) -> Bool {
  (every task in was_met { met.has(task) })
    and (every task in was_frontier { frontier.has(task) })
    and every task in met { was_met.has(task) or frontier.has(task) }
}

// Whether `waits` has every task that it had before, and each wait is an earlier one or a new one.
spec fn has_merged(waits: Map<Task, Wait>, before: Map<Task, Wait>, news: Map<Task, Wait>) -> Bool {
  every task: Task {
    identical(waits.get(task), before.get(task))
      or (news.has(task) and identical(waits.get(task), news.get(task)))
  }
}

proof fn merging_adds_a_reading(
  readings: [Reading],
  reading: Reading,
  before: Map<Task, Wait>,
  waits: Map<Task, Wait>,
) {
  require are_waits_of(readings, before), has_merged(waits, before, reading.seen.waits)
  require every task, _ in reading.seen.waits { waits.has(task) }
  claim are_waits_of(readings + [reading], waits)
}

proof fn own_waits_are_up_to_date(
  workings: Workings,
  found: [Finding],
  node: NodeId,
  ledger: Ledger,
) {
  spec latest = workings.latest

  require every draft in workings.drafts {
    if draft is :deadlock(each) { latest.confirms(each, workings.rechecked) }
  }

  require disputes.are_revisions(found, workings.drafts, workings.first.seen, latest.seen)
  require every task in latest.suspects {
    if task.node == node and latest.is_same_in(workings.rechecked, task) {
      ledger.is_blocked(task)
        and ledger.wait_of(task)?.id == latest.seen.waits[task].id
        and ledger.wait_of(task)?.shown_stake == latest.seen.waits[task].shown_stake
    }
  }

  claim are_up_to_date(found, node, ledger)

  prove every at, finding in found {
    if finding is :deadlock(_) { identical(finding, workings.drafts[at]) }
  }
}
