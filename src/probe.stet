// One search for deadlocks, run by the node whose long waits or tips started it.
//
// It works in rounds, each of which has one question for each node that it needs to hear from. It
// gathers waits until a round leads to no new task, and then spends one more round on the recheck.
// It reads a wait that began after it reached that node, but only follows it if the probe before
// met its task. So new waits can't keep it going, and a task that retries can't always stop it
// short.

part probe_proofs

import ./disputes
import ./findings { Finding, Suspicion, deadlocks_in }
import ./ledger { Ledger }
import ./messages { Answer, Message, Question, RoundId }
import ./outcome { Outcome }
import ./readings {
  Reading, Record, Workings, adds_only_readings_of, are_grants_of, are_up_to_date, are_waits_of,
  began_during, was_asked,
}
import ./second_looks { voided_tips }
import ./snapshot { Snapshot }
import ./tips { Tip, tips_from }
import ./waits { NodeId, Stamp, Task, Wait, WaitId }

pub type Period = Duration where it > 0s

// These only affect how soon a deadlock is found. No choice of them can cause a false report.
pub data Timing {
  // How long a wait lasts before it's probed, and the least that a node rests between probes.
  probe_after: Period = 1s,
  // How often a message is sent until it's answered.
  resend_after: Period = 500ms,
  // How long a node has to answer one question, before the probe goes on without it.
  give_up_after: Period = 5s,
}

// Without long waits to probe, it only checks its tips. It then follows no waits, so that it's over
// in two rounds, before a brief wait is.
pub type Probe { probed: List<WaitId>, pub readonly tips: List<Tip>, phase: Phase, rounds: Rounds }

type Phase = gathering(Gathering) | rechecking(Recheck)

// `frontier` has the tasks that nobody has been asked about yet, and `met` all that were ever in
// it.
type Gathering {
  seen: Snapshot = Snapshot {},
  frontier: List<Task>,
  met: Set<Task>,
  follows_waits: Bool,
  // The tasks that this node's last probe of long waits met.
  familiar: Set<Task> = Set(),
  // Each node's latest stamp when the probe first reached it.
  horizons: Map<NodeId, Stamp> = Map(),
  // The node whose first answer came last.
  slowest: NodeId? = none,
  readings: ProofOnly<List<Reading>> = proof_only([]),
}
  claim are_waits_of(@readings, @seen.waits) and are_grants_of(@readings, @seen.grants)
  claim if @follows_waits { are_followed(@seen.waits, @met, @readings) }
  claim are_horizons_of(@readings, @horizons)

type Recheck {
  suspicion: Suspicion,
  met: Set<Task>,
  slowest: NodeId?,
  waits: Map<Task, Wait> = Map(),
  first: ProofOnly<List<Reading>>,
  second: ProofOnly<List<Reading>> = proof_only([]),
}
  claim are_waits_of(@second, @waits)

type Rounds {
  node: NodeId,
  timing: Timing,
  current: RoundId,
  unanswered: Map<NodeId, List<Task>> = Map(),
  send_at: MonotonicTime = MonotonicTime.distant_future(),
  give_up_at: MonotonicTime = MonotonicTime.distant_future(),
  // Nodes that missed a round aren't asked again, so that each delays the probe only once.
  silent: Set<NodeId> = Set(),
}
  claim every asked, _ in @unanswered { asked != @node and not @silent.has(asked) }

pub spec fn Probe.node(self) -> NodeId { @rounds.node }

pub spec fn Probe.stamp(self) -> Stamp { @rounds.current.probe }

pub spec fn Probe.record(self) -> Record {
  match @phase {
    :gathering(gathering) => gathering.record(@probed, @tips, @rounds)
    :rechecking(recheck) => recheck.record(@probed, @tips, @rounds)
  }
}

// Its record once it has heard an answer, which only counts if its question is still open.
pub spec fn Probe.record_after(self, sender: NodeId, answer: Answer) -> Record {
  record = @record()
  asked = @rounds.unanswered.get(sender) else return record
  if answer.round != @rounds.current { return record }
  reading = Reading {
    node: sender,
    round: answer.round,
    asked,
    seen: answer.seen,
    latest: answer.latest,
  }

  match @phase {
    :gathering(_) => Record { ..record, first: record.first + [reading] }
    :rechecking(_) => Record { ..record, second: record.second + [reading] }
  }
}

pub fn Probe.new(
  node: NodeId,
  stamp: Stamp,
  timing: Timing,
  take probed: List<WaitId>,
  take tips: List<Tip>,
  take familiar: Set<Task> = Set(),
) -> Probe {
  claim result.is_under_way() and result.node() == node and result.stamp() == stamp
  claim identical(result.record(), Record.blank(old probed, old tips))

  var met = Set.of(probed.map(wait => wait.task))
  for tip in tips { met.extend(tip.stuck) }
  gathering = Gathering {
    frontier: met.keys(),
    met,
    follows_waits: not probed.is_empty(),
    familiar,
  }

  Probe {
    probed,
    tips,
    phase: :gathering(gathering),
    rounds: Rounds { node, timing, current: RoundId { probe: stamp, number: 0 } },
  }
}

pub fn Probe.hear(edit self, sender: NodeId, take answer: Answer) {
  proved require @is_under_way(), every task, _ in answer.seen.waits { task.node == sender }
  claim @is_under_way() and @node() == (old self).node()
  claim identical(@record(), (old self).record_after(sender, old answer))

  // A late answer to the first check, or to an earlier probe, can't pass for the second check.
  claim if old answer.round != old @rounds.current { identical(self, old self) }

  if answer.round != @rounds.current or not @rounds.unanswered.has(sender) { return }
  spec reading = Reading {
    node: sender,
    round: answer.round,
    asked: @rounds.unanswered[sender],
    seen: answer.seen,
    latest: answer.latest,
  }

  @rounds.unanswered.swap_remove(sender)
  match edit @phase {
    :gathering(gathering) => gathering.add(answer.seen, sender, answer.latest, proof_only(reading))
    :rechecking(recheck) => recheck.add(answer.seen, proof_only(reading))
  }
}

// Goes as far as the answers so far allow. Returns the outcome if that's the end of the probe.
pub fn Probe.advance(
  edit self,
  ledger: Ledger,
  forgotten: Set<NodeId>,
  now: MonotonicTime,
) -> Outcome? {
  proved require @is_under_way()
  claim @node() == (old self).node() and @record().follows((old self).record(), @node(), ledger)
  claim @stamp() == (old self).stamp()
  claim if result is some(ended) {
    @record().supports(ended.findings) and are_up_to_date(ended.findings, @node(), ledger)
  } else {
    @is_under_way()
  }

  // It gives up on the nodes whose time has run out, and otherwise only on forgotten ones. It only
  // goes on while one has time left.
  claim every node: NodeId {
    if (old @rounds).silent.has(node) or (old @rounds).is_late(node, now) {
      @rounds.silent.has(node)
    } else {
      forgotten.has(node) or not @rounds.silent.has(node)
    }
  }

  claim if result is none { @rounds.is_open() and now <= @rounds.give_up_at }

  // No question is due to a forgotten node.
  claim if result is none { @rounds.spares(forgotten, now) }

  @rounds.give_up_if_late(now)
  @rounds.give_up_on(forgotten, now)
  prove @is_under_way()
  if @rounds.is_open() { return none }

  if edit @phase is :gathering(gathering) {
    @rounds.ask_about(gathering.explore(ledger, @rounds), now)
    @rounds.give_up_on(forgotten, now)
    prove gathering.is_on_track(@probed, @rounds)
    if @rounds.is_open() { return none }

    prove gathering.record(@probed, @tips, @rounds).has_gathered(gathering.seen)
    Gathering { seen, met, slowest, readings, .. } =
      replace(edit gathering, Gathering { frontier: [], met: Set(), follows_waits: false })
    suspicion = Suspicion(seen)
    @rounds.ask_about(suspicion.suspects.keys(), now)
    @rounds.give_up_on(forgotten, now)
    @phase = :rechecking(Recheck { suspicion, met, slowest, first: readings })
    prove @is_under_way()
  }

  if not @rounds.is_open() and edit @phase is :rechecking(recheck) {
    return recheck.finish(ledger, @probed, @tips, @rounds)
  }

  none
}

// Returns the questions that it's time to send, or to send again.
pub fn Probe.take_due_questions(edit self, now: MonotonicTime) -> List<Message> {
  // Each asks just what its answer will be taken to cover.
  claim every message in result {
    message.sender == @node()
      and message.body is :question(question)
      and question.round == @rounds.current
      and @rounds.unanswered.get(message.receiver) == question.tasks
  }

  claim result.size == if now < old @rounds.send_at { 0 } else { @rounds.unanswered.size }

  if now < @rounds.send_at { return [] }
  @rounds.send_at = now + @rounds.timing.resend_after
  @rounds.unanswered.map((receiver, tasks) => {
    Message {
      sender: @rounds.node,
      receiver,
      body: :question(Question { round: @rounds.current, tasks }),
    }
  })
}

fn Gathering.add(
  edit self,
  take news: Snapshot,
  node: NodeId,
  latest: Stamp,
  reading: ProofOnly<Reading>,
) {
  proved require identical(reading.seen, news), reading.node == node, reading.latest == latest
  claim identical(@readings, old @readings + [reading])
  claim every task: Task {
    if (old self).has_read(task) { @has_read(task) }
  }

  claim has_grown(@met, @frontier, old @met, old @frontier)

  // A horizon never moves, and only a wait from before it, or a familiar task's, leads to more
  // tasks.
  claim identical(@familiar, old @familiar)
  claim @horizons.get(node) == ((old @horizons).get(node) else latest)
  claim every other, horizon in old @horizons { @horizons.get(other) == horizon }
  claim every giver in @met {
    (old @met).has(giver)
      or (@follows_waits and leads_on_to(giver, reading.seen, @horizons, @familiar))
  }

  if not @horizons.has(node) {
    @horizons[node] = latest
    @slowest = node
  }

  spec readings = @readings + [reading]
  prove identical(readings[readings.size - 1], reading)
  prove are_horizons_of(readings, @horizons)
  Snapshot { waits, grants } = take news
  @seen.grants.add_all(grants)
  entries = waits.into_list()
  spec all = entries
  for at, (task, wait) in take entries {
    invariant has_grown(@met, @frontier, old @met, old @frontier)
    invariant if @follows_waits { are_followed(@seen.waits, @met, readings) }
    invariant every giver in @met {
      (old @met).has(giver)
        or (@follows_waits and leads_on_to(giver, reading.seen, @horizons, @familiar))
    }

    invariant has_merged(@seen.waits, old @seen.waits, reading.seen.waits)
    invariant every done in all[..at] { @seen.waits.has(done.0) }

    if @seen.waits.has(task) { continue }
    if @follows_waits
        and (not is_beyond(@horizons, task.node, wait.id.stamp) or @familiar.has(task)) {
      meet(edit @met, edit @frontier, wait.awaited)
    }

    @seen.waits[task] = wait
  }

  proof merging_adds_a_reading(@readings, reading, old @seen.waits, @seen.waits)
  @readings = proof_only(@readings + [reading])
}

fn is_beyond(horizons: Map<NodeId, Stamp>, node: NodeId, wait: Stamp) -> Bool {
  horizons.get(node) is some(horizon) and wait.is_newer_than(horizon)
}

// Puts those of the tasks that are new in the frontier.
fn meet(edit met: Set<Task>, edit frontier: List<Task>, tasks: Set<Task>) {
  claim has_grown(met, frontier, old met, old frontier) and every task in tasks { met.has(task) }
  claim every task in met { (old met).has(task) or tasks.has(task) }

  for task in tasks {
    if met.add(task) { frontier.push(task) }
  }
}

// Follows the frontier as far as this node's ledger goes, and returns the tasks that it stops at.
fn Gathering.explore(edit self, ledger: Ledger, rounds: Rounds) -> List<Task> {
  claim @frontier.is_empty() and @has_explored(old self, result, ledger, rounds)

  var reached = List<Task>()
  while not @frontier.is_empty() {
    invariant @has_explored(old self, reached, ledger, rounds)

    spec before = self
    tasks = replace(edit @frontier, []).filter(task => not @seen.waits.has(task))
    news = ledger.describe(tasks)
    spec reading = rounds.own_reading(tasks, news)
    @add(news, rounds.node, rounds.current.probe, proof_only(reading))
    prove every task in tasks { task.node != rounds.node or was_asked(@readings, task) } by {
      prove identical(@readings[@readings.size - 1], reading)
    }

    reached.append(tasks.filter(task => not @seen.waits.has(task)))
    prove every task in before.frontier {
      @has_read(task) or (task.node != rounds.node and reached.has(task))
    }
  }

  reached
}

fn Recheck.add(edit self, take news: Snapshot, reading: ProofOnly<Reading>) {
  proved require identical(reading.seen, news)
  claim identical(@second, old @second + [reading])
    and has_merged(@waits, old @waits, reading.seen.waits)
  claim identical(@first, old @first) and identical(@suspicion, old @suspicion)

  entries = news.waits.into_list()
  spec all = entries
  for at, (task, wait) in take entries {
    invariant every done in all[..at] { @waits.has(done.0) }

    @waits[task] = wait
  }

  proof merging_adds_a_reading(@second, reading, old @waits, @waits)
  @second = proof_only(@second + [reading])
}

// This node's own waits are rechecked last, so that the findings are up to date about them.
fn Recheck.finish(
  edit self,
  ledger: Ledger,
  probed: [WaitId],
  tips: [Tip],
  rounds: Rounds,
) -> Outcome {
  proved require @is_on_track(probed, tips, rounds), not rounds.is_open()
  claim identical(@first, old @first)
    and adds_only_readings_of(ledger, rounds.node, old @second, @second)
  claim @record(probed, tips, rounds).supports(result.findings)
  claim are_up_to_date(result.findings, rounds.node, ledger)

  suspects = @suspicion.suspects.keys()
  news = ledger.describe(suspects)
  spec reading = rounds.own_reading(suspects, news)
  @add(news, proof_only(reading))
  prove @record(probed, tips, rounds).has_checks(@suspicion, @waits)

  restaked = @suspicion.with_latest_stakes(@waits)
  latest = restaked else @suspicion
  is_for_long_waits = not probed.is_empty()
  var found = if is_for_long_waits {
    latest.conclude(probed, @waits, rounds.silent, tips)
  } else {
    latest.confirm_tips(tips, @waits)
  }

  spec workings = Workings { first: @suspicion, rechecked: @waits, latest, drafts: found }
  var doubts = List<Tip>()
  if is_for_long_waits {
    doubts = disputes.void_unsettled(edit found, @suspicion.seen, latest.seen, tips)
  }

  prove disputes.are_revisions(found, workings.drafts, @suspicion.seen, latest.seen)
  prove @record(probed, tips, rounds).leads_to(found, workings)
  proof own_waits_are_up_to_date(workings, found, rounds.node, ledger)

  deadlocks = deadlocks_in(found)
  Outcome {
    is_for_long_waits,
    new_tips: tips_from(deadlocks, @suspicion.seen, tips, is_for_long_waits)
      + doubts
      + disputes.disputes_from(deadlocks, latest.seen, tips),
    checked_tips: tips,
    voided_tips: voided_tips(tips, found, rounds.node, @suspicion, @waits),
    met: replace(edit @met, Set()),
    silent: rounds.silent,
    slowest: @slowest,
    findings: found,
  }
}

// Starts the next round, which asks the other nodes about those of these tasks that are theirs.
fn Rounds.ask_about(edit self, tasks: [Task], now: MonotonicTime) {
  claim @node == old @node and identical(@silent, old @silent) and now <= @give_up_at
  claim @current.probe == old @current.probe and @current.number > old @current.number
  claim every task in tasks { task.node == @node or @accounts_for(task) }

  @current.number += 1
  @send_at = now
  @give_up_at = now + @timing.give_up_after
  for at, task in tasks {
    invariant every done in tasks[..at] { done.node == @node or @accounts_for(done) }

    if task.node != @node and not @silent.has(task.node) {
      @unanswered.get_or_insert(task.node, []).push(task)
    }
  }
}

spec fn Rounds.is_late(self, node: NodeId, now: MonotonicTime) -> Bool {
  @unanswered.has(node) and now >= @give_up_at
}

fn Rounds.is_open(self) -> Bool { not @unanswered.is_empty() }

// A silent node's tasks count as able to proceed, which can hide a deadlock but can't invent one.
fn Rounds.give_up_if_late(edit self, now: MonotonicTime) {
  claim @node == old @node and @current == old @current and (now < @give_up_at or not @is_open())
  claim every node: NodeId {
    @silent.has(node) == ((old @silent).has(node) or (old self).is_late(node, now))
  }

  claim every task: Task {
    if (old self).accounts_for(task) { @accounts_for(task) }
  }

  if now < @give_up_at { return }
  @silent.extend(@unanswered.keys())
  @unanswered.clear()
}

spec fn Rounds.spares(self, forgotten: Set<NodeId>, now: MonotonicTime) -> Bool {
  now < @send_at or every node, _ in @unanswered { not forgotten.has(node) }
}

// A forgotten node counts as silent as soon as a question to it is due. Looking any more often
// would cost a pass over the round's nodes for each answer.
fn Rounds.give_up_on(edit self, forgotten: Set<NodeId>, now: MonotonicTime) {
  claim @spares(forgotten, now)
  claim every node: NodeId {
    is_dropped = now >= @send_at and forgotten.has(node) and (old @unanswered).has(node)
    @silent.has(node) == ((old @silent).has(node) or is_dropped)
      and @unanswered.get(node) == if is_dropped { none } else { (old @unanswered).get(node) }
  }

  if now < @send_at { return }
  @silent.extend(@unanswered.keys().filter(node => forgotten.has(node)))
  @unanswered.retain((node, _) => not forgotten.has(node))
}
