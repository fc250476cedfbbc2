// All that a probe has read, and what its findings have to be for that. Only proofs use this.

part readings_laws

import ./disputes { are_revisions }
import ./findings { Finding, Suspicion, what_stayed_stuck_is_reported }
import ./knots { Deadlock, has_right_victims }
import ./ledger { Ledger }
import ./messages { RoundId }
import ./snapshot { Snapshot }
import ./tips { Tip }
import ./victims
import ./waits { Grant, NodeId, Stamp, Task, Wait, WaitId }

// What one node's ledger said in one round, when it was asked about some tasks. `latest` is the
// latest stamp that the node had given out, at some time during the probe.
pub spec data Reading {
  node: NodeId,
  round: RoundId,
  asked: List<Task>,
  seen: Snapshot,
  latest: Stamp,
}

// The readings of a probe's first check and of its second.
pub spec data Record {
  probed: List<WaitId>,
  tips: List<Tip>,
  first: List<Reading>,
  second: List<Reading>,
  silent: Set<NodeId>,
}

pub spec fn Record.blank(probed: [WaitId], tips: [Tip]) -> Record {
  Record { probed, tips, first: [], second: [], silent: Set() }
}

// Whether it's the same probe's record as `before`, and all that's new was read from this ledger.
pub spec fn Record.follows(self, before: Record, node: NodeId, ledger: Ledger) -> Bool {
  @probed == before.probed
    and identical(@tips, before.tips)
    and adds_only_readings_of(ledger, node, before.first, @first)
    and adds_only_readings_of(ledger, node, before.second, @second)
}

pub spec fn adds_only_readings_of(
  ledger: Ledger,
  node: NodeId,
  before: [Reading],
  after: [Reading],
) -> Bool {
  before.size <= after.size and every at, reading in after {
    if at < before.size {
      identical(reading, before[at])
    } else {
      reading.node == node and ledger.is_described_by(reading.seen, reading.asked)
    }
  }
}

// Whether the task's own node was asked about it.
pub spec fn was_asked(readings: [Reading], task: Task) -> Bool {
  any reading in readings { reading.asked.has(task) and reading.node == task.node }
}

// Whether each of these waits was read, and no task that was read as waiting is left out.
pub spec fn are_waits_of(readings: [Reading], waits: Map<Task, Wait>) -> Bool {
  (every task, wait in waits {
    any reading in readings { identical(reading.seen.waits.get(task), wait) }
  })
    and every reading in readings {
      every task, _ in reading.seen.waits { waits.has(task) }
    }
}

pub spec fn are_grants_of(readings: [Reading], grants: Set<Grant>) -> Bool {
  every grant: Grant {
    grants.has(grant) == any reading in readings { reading.seen.grants.has(grant) }
  }
}

// Whether `seen` is just what the first check read, and that check followed every wait to its end,
// to a silent node or to a wait that began during the probe. A probe for tips alone follows none.
pub spec fn Record.has_gathered(self, seen: Snapshot) -> Bool {
  opaque
  are_waits_of(@first, seen.waits)
    and are_grants_of(@first, seen.grants)
    and (every wait in @probed { @has_followed(wait.task, seen) })
    and every task, wait in seen.waits {
      @probed.is_empty()
        or began_during(@first, task.node, wait.id.stamp)
        or every giver in wait.awaited { @has_followed(giver, seen) }
    }
}

pub spec fn began_during(readings: [Reading], node: NodeId, wait: Stamp) -> Bool {
  any reading in readings { reading.node == node and wait.is_newer_than(reading.latest) }
}

spec fn Record.has_followed(self, task: Task, seen: Snapshot) -> Bool {
  seen.waits.has(task) or was_asked(@first, task) or @silent.has(task.node)
}

// Whether all of the second check was read in a later round of the same probe than all of the
// first.
pub spec fn Record.is_in_order(self) -> Bool {
  every earlier in @first {
    every later in @second {
      earlier.round.probe == later.round.probe and earlier.round.number < later.round.number
    }
  }
}

pub spec fn Record.has_checks(self, suspicion: Suspicion, rechecked: Map<Task, Wait>) -> Bool {
  @has_gathered(suspicion.seen)
    and @is_in_order()
    and are_waits_of(@second, rechecked)
    and every task in suspicion.suspects { was_asked(@second, task) or @silent.has(task.node) }
}

// Whether both checks are complete, and these findings are their conclusion. A probe for tips alone
// only reports deadlocks, and needn't report all that it saw.
pub spec fn Record.supports(self, findings: [Finding]) -> Bool {
  opaque
  any workings: Workings { @leads_to(findings, workings) }
}

// A probe's two checks, the first with the second's stakes, and what it concludes from that.
pub spec data Workings {
  first: Suspicion,
  rechecked: Map<Task, Wait>,
  latest: Suspicion,
  drafts: List<Finding>,
}

pub spec fn Record.leads_to(self, findings: [Finding], workings: Workings) -> Bool {
  Workings { first, rechecked, latest, drafts } = workings
  @has_checks(first, rechecked)
    and first.has_latest_stakes_in(latest.seen, rechecked)
    and @is_concluded_by(drafts, latest, rechecked)
    and are_revisions(findings, drafts, first.seen, latest.seen)
    and if @probed.is_empty() {
      every finding in findings { finding is :deadlock(_) }
    }
}

pub spec fn Record.is_concluded_by(
  self,
  findings: [Finding],
  suspicion: Suspicion,
  rechecked: Map<Task, Wait>,
) -> Bool {
  if @probed.is_empty() {
    every finding in findings {
      finding is :deadlock(found) and suspicion.confirms(found, rechecked)
    }
  } else {
    suspicion.is_concluded_by(findings, @probed, rechecked, @silent)
  }
}

// Whether each of this node's tasks in a deadlock is still blocked, and a victim in the wait named,
// which isn't protected.
pub spec fn are_up_to_date(findings: [Finding], node: NodeId, ledger: Ledger) -> Bool {
  every finding in findings {
    if finding is :deadlock(found) {
      (every task in found.stuck { task.node != node or ledger.is_blocked(task) })
        and every victim in found.victims {
          victim.task.node != node
            or (ledger.wait_of(victim.task) is some(wait)
              and wait.id == victim
              and ledger.given_stake_of(victim.task) is some(:cost(_)))
        }
    }
  }
}
