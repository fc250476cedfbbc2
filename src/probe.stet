// One search for deadlocks, run by the node whose long waits started it.
//
// It works in rounds, each of which has one question for each node that it needs to hear from. It
// gathers waits until a round leads to no new task, and then spends one more round on the recheck.

import ./findings { Finding, Suspicion }
import ./ledger { Ledger }
import ./messages { Answer, Message, Question, RoundId }
import ./snapshot { Snapshot }
import ./waits { NodeId, Stamp, Task, Wait, WaitId }

pub type Period = Duration where it > 0s

// These only affect how soon a deadlock is found. No choice of them can cause a false report.
pub data Timing {
  // How long a wait lasts before it's probed, and how long a node rests between probes.
  probe_after: Period = 1s,
  // How often a message is sent until it's answered.
  resend_after: Period = 500ms,
  // How long a node has to answer one question, before the probe goes on without it.
  give_up_after: Period = 5s,
}

pub type Probe { probed: List<WaitId>, phase: Phase, rounds: Rounds }

type Phase = gathering(Gathering) | rechecking(Recheck)

// `frontier` has the tasks that nobody has been asked about yet, and `met` all that were ever in
// it.
type Gathering { seen: Snapshot = Snapshot {}, frontier: List<Task>, met: Set<Task> }
type Recheck { suspicion: Suspicion, waits: Map<Task, Wait> = Map() }

type Rounds {
  node: NodeId,
  timing: Timing,
  current: RoundId,
  unanswered: Map<NodeId, List<Task>> = Map(),
  send_at: MonotonicTime = MonotonicTime.distant_future(),
  give_up_at: MonotonicTime = MonotonicTime.distant_future(),
  // Nodes that missed a round aren't asked again, so that each delays the probe only once.
  silent: Set<NodeId> = Set(),
}

pub fn Probe.new(node: NodeId, stamp: Stamp, timing: Timing, take probed: List<WaitId>) -> Probe {
  tasks = probed.map(wait => wait.task)
  Probe {
    probed,
    phase: :gathering(Gathering { met: Set.of(tasks), frontier: tasks }),
    rounds: Rounds { node, timing, current: RoundId { probe: stamp, number: 0 } },
  }
}

pub fn Probe.hear(edit self, sender: NodeId, take answer: Answer) {
  // A late answer to the first check, or to an earlier probe, can't pass for the second check.
  claim if old answer.round != old @rounds.current { identical(self, old self) }

  if answer.round != @rounds.current or not @rounds.unanswered.has(sender) { return }
  @rounds.unanswered.swap_remove(sender)
  match edit @phase {
    :gathering(gathering) => gathering.add(answer.seen)
    :rechecking(recheck) => recheck.add(answer.seen)
  }
}

// Goes as far as the answers so far allow. Returns the findings if that's the end of the probe.
pub fn Probe.advance(edit self, ledger: Ledger, now: MonotonicTime) -> List<Finding>? {
  @rounds.give_up_if_late(now)
  if @rounds.is_open() { return none }

  if edit @phase is :gathering(gathering) {
    @rounds.ask_about(gathering.explore(ledger), now)
    if @rounds.is_open() { return none }

    suspicion = Suspicion(replace(edit gathering.seen, Snapshot {}))
    @rounds.ask_about(suspicion.suspects.keys(), now)
    @phase = :rechecking(Recheck { suspicion })
    if @rounds.is_open() { return none }
  }

  // This node's own waits are rechecked last, so that the findings are up to date about them.
  :rechecking(recheck) = edit @phase else panic("the gathering has ended")
  recheck.add(ledger.describe(recheck.suspicion.suspects.keys()))
  recheck.suspicion.conclude(@probed, recheck.waits, @rounds.silent)
}

// Returns the questions that it's time to send, or to send again.
pub fn Probe.take_due_questions(edit self, now: MonotonicTime) -> List<Message> {
  if now < @rounds.send_at { return [] }
  @rounds.send_at = now + @rounds.timing.resend_after
  @rounds.unanswered.map((receiver, tasks) => {
    Message {
      sender: @rounds.node,
      receiver,
      body: :question(Question { round: @rounds.current, tasks }),
    }
  })
}

fn Gathering.add(edit self, take news: Snapshot) {
  Snapshot { waits, grants } = take news
  @seen.grants.add_all(grants)
  for (task, wait) in take waits.into_list() {
    if @seen.waits.has(task) { continue }
    for awaited in wait.awaited {
      if @met.add(awaited) { @frontier.push(awaited) }
    }

    @seen.waits[task] = wait
  }
}

// Follows the frontier as far as this node's ledger goes, and returns the tasks that it stops at.
fn Gathering.explore(edit self, ledger: Ledger) -> List<Task> {
  var reached = List<Task>()
  while not @frontier.is_empty() {
    tasks = replace(edit @frontier, []).filter(task => not @seen.waits.has(task))
    @add(ledger.describe(tasks))
    reached.append(tasks.filter(task => not @seen.waits.has(task)))
  }

  reached
}

fn Recheck.add(edit self, take news: Snapshot) {
  for (task, wait) in take news.waits.into_list() { @waits[task] = wait }
}

// Starts the next round, which asks the other nodes about those of these tasks that are theirs.
fn Rounds.ask_about(edit self, tasks: [Task], now: MonotonicTime) {
  @current.number += 1
  @send_at = now
  @give_up_at = now + @timing.give_up_after
  for task in tasks {
    if task.node != @node and not @silent.has(task.node) {
      @unanswered.get_or_insert(task.node, []).push(task)
    }
  }
}

fn Rounds.is_open(self) -> Bool { not @unanswered.is_empty() }

// A silent node's tasks count as able to proceed, which can hide a deadlock but can't invent one.
fn Rounds.give_up_if_late(edit self, now: MonotonicTime) {
  if now < @give_up_at { return }
  @silent.extend(@unanswered.keys())
  @unanswered.clear()
}
