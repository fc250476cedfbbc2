// Finds deadlocks among tasks on different nodes, where a task may wait for all, any or some number
// of others.
//
// Each node has one Detector, and tells it of its own tasks' waits and grants. A Detector does no
// input or output: the caller gives it the time, and carries its messages.

pub module

import bytes
import random

import ./src/disputes { tasks_in_dispute }
import ./src/findings
import ./src/holds { Holds }
import ./src/knots
import ./src/ledger { Ledger }
import ./src/messages { Body, Message }
import ./src/outcome { Outcome }
import ./src/packed_tips { PackedTip, pack, unpack }
import ./src/probe { Probe }
import ./src/readings { Record, are_up_to_date }
import ./src/schedule { Plan, Schedule }
import ./src/tips { Tip }
import ./src/waits { Grant, Wait }

pub type NodeId = waits.NodeId
pub type Task = waits.Task
pub type WaitId = waits.WaitId
pub type Stamp = waits.Stamp
pub type Need = waits.Need
pub type Stake = waits.Stake
pub type Timing = probe.Timing
pub type Period = probe.Period
pub type Envelope = messages.Envelope
pub type MessageError = messages.MessageError
pub type Finding = findings.Finding
pub type Deadlock = knots.Deadlock

// What the caller has to do next: carry these messages, and act on these findings.
pub data Output { messages: List<Envelope> = [], findings: List<Finding> = [] }

// Why a report of a wait or a grant was refused.
pub type ReportError = not_local(Task) | already_waiting(Task) | impossible_need

pub ReportError is Shown {
  fn text(self) -> Text {
    match self {
      :not_local(task) => "{task} can only be reported by its own node"
      :already_waiting(task) => "{task} has a wait that hasn't been ended"
      :impossible_need => "a wait has to need between none and all of the tasks that it awaits"
    }
  }
}

pub type Detector {
  pub readonly node: NodeId,
  timing: Timing,
  last_stamp: Stamp,
  ledger: Ledger,
  holds: Holds,
  schedule: Schedule,
  forgotten: Set<NodeId> = Set(),
  // All the long waits share one probe, since a probe each would gather a long queue over and over.
  running: Probe? = none,
  // What the latest probe has read, even once it has ended.
  record: ProofOnly<Record> = proof_only(Record.blank([], [])),
  send_grants_at: MonotonicTime = MonotonicTime.distant_past(),
}
  // A node only keeps its own tasks' waits and grants, and its stamps never go back.
  claim every task: Task {
    if @ledger.is_waiting(task) { task.node == @node }
  }
  claim every grant: Grant {
    if @ledger.is_undelivered(grant) { grant.giver.node == @node }
  }
  // No wait that has begun can pass for one that begins after this node's next answer.
  claim every task: Task {
    if @ledger.wait_of(task) is some(wait) { not wait.id.stamp.is_newer_than(@last_stamp) }
  }
  // Probes read the stake that a wait was last given, unless its task is held.
  claim every task: Task {
    @holds.tasks.has(task) or @ledger.wait_of(task)?.shown_stake == @ledger.given_stake_of(task)
  }
  claim if @running is some(running) {
    running.is_under_way() and running.node() == @node and identical(running.record(), @record)
  }
  claim @schedule.probe_after == @timing.probe_after
  claim every method {
    @last_stamp.incarnation == old @last_stamp.incarnation
      and @last_stamp.serial >= old @last_stamp.serial
  }
  claim every pub method except [tick, receive] { identical(@running, old @running) }
  claim every pub method except [tick] { @schedule.check_tips_at == old @schedule.check_tips_at }
  claim every method except [forget_node, restore_node] { identical(@forgotten, old @forgotten) }

// The incarnation has to be different each time that a node starts, so that messages from before a
// restart are recognized. A random number will do.
pub fn Detector.new(node: NodeId, incarnation: Int, timing: Timing = Timing {}) -> Detector {
  claim result.node == node and result.timing == timing
  claim result.last_stamp.incarnation == incarnation and result.forgotten.is_empty()

  Detector {
    node,
    timing,
    last_stamp: Stamp { incarnation, serial: 0 },
    ledger: Ledger(),
    holds: Holds(node, timing.resend_after, timing.give_up_after),
    schedule: Schedule(timing.probe_after, random.stream(incarnation, node)),
  }
}

// Reports that one of this node's tasks is blocked until enough of the awaited tasks grant it. Send
// them the result with your request, since they need it for `grant`. A task that's listed twice
// counts once. The stake is what it would cost to abort this wait, or that it mustn't be aborted.
pub fn Detector.begin_wait(
  edit self,
  task: Task,
  need: Need,
  awaited: [Task],
  now: MonotonicTime,
  stake: Stake = :cost(0),
) -> WaitId fails ReportError {
  spec giver_count = Set.of(awaited).size
  spec wanted = need.count_among(giver_count)

  claim succeeds
    == (task.node == @node and not (old @ledger).is_waiting(task) and 0 <= wanted <= giver_count)
  claim if fails { identical(self, old self) }

  // An accepted wait is recorded as it was given, and disturbs no other.
  claim if succeeds {
    @ledger.wait_of(task) is some(wait)
      and wait.id == result
      and wait.needed == wanted
      and (wait.shown_stake == stake
        or (@holds.tasks.has(task) and stake is :cost(_) and wait.shown_stake is :cost(_)))
      and @ledger.given_stake_of(task) == stake
      and @ledger.start_of(task) == now
      and every giver: Task { wait.awaited.has(giver) == awaited.has(giver) }
  }

  claim @ledger.differs_only_in(old @ledger, task)

  // It gets the next stamp.
  claim if succeeds {
    result == WaitId { task, stamp: @last_stamp } and @last_stamp.serial > old @last_stamp.serial
  }

  claim if succeeds { result.stamp.is_newer_than(old @last_stamp) }

  if task.node != @node { fail :not_local(task) }
  if @ledger.is_waiting(task) { fail :already_waiting(task) }
  givers = Set.of(awaited)
  needed = need.out_of(givers.size) else fail :impossible_need

  id = WaitId { task, stamp: @next_stamp() }
  shown_stake = @holds.stake_to_show(task, givers, stake)
  is_outdated = shown_stake != stake
  @ledger.begin(Wait { id, awaited: givers, needed, shown_stake, is_outdated }, stake, now)
  id
}

// Gives one of this node's waits a new cost, or protects it. Returns false if the wait is another
// node's or has ended. While nodes are settling a dispute over its deadlock, they go on reading the
// cost that it had.
pub fn Detector.set_stake(edit self, wait: WaitId, stake: Stake) -> ignorable Bool {
  spec before = (old @ledger).wait_of(wait.task)

  claim result == (before?.id == wait)
  claim if result { @ledger.given_stake_of(wait.task) == stake }
  claim if not result or (old @ledger).given_stake_of(wait.task) == stake {
    identical(self, old self)
  }

  // Probes read it at once, unless it's a cost and its task is held.
  claim if result {
    is_kept_back = stake is :cost(_) and @holds.tasks.has(wait.task)
    @ledger.wait_of(wait.task)?.shown_stake
      == if is_kept_back { before?.shown_stake } else { stake }
  }

  // The wait loses no grant and gets no younger, and nothing else is touched.
  claim if before is some(was) {
    @ledger.wait_of(wait.task) is some(after) and after.is_same_but_for_stake(was)
  }

  claim @ledger.start_of(wait.task) == (old @ledger).start_of(wait.task)
  claim @ledger.differs_only_in(old @ledger, wait.task)
  claim identical(self, Detector { ..old self, ledger: @ledger })

  @ledger.set_stake(wait, stake, is_held: @holds.tasks.has(wait.task))
}

// Reports that one of this node's tasks has given a wait, on any node, what it wanted from that
// task. Report every grant as it's given, or the giver's next wait may look like a deadlock. It
// is safe to repeat one, or to grant a wait that has ended. But any grant from a task that's
// waiting counts as a change to its wait, and can void a finding.
pub fn Detector.grant(edit self, giver: Task, wait: WaitId) fails ReportError {
  spec given = Grant { giver, wait }
  spec is_local = wait.task.node == giver.node

  claim succeeds == (giver.node == @node)
  claim if fails { identical(self, old self) }

  // A grant is counted at once, or else kept for delivery. It changes its giver's wait.
  claim if succeeds {
    @ledger.has_counted(old @ledger, if is_local { [given] } else { [] })
  }

  claim every grant: Grant {
    @ledger.is_undelivered(grant)
      == ((old @ledger).is_undelivered(grant) or (succeeds and grant == given and not is_local))
  }

  claim if succeeds and @ledger.is_waiting(giver) {
    @ledger.wait_of(giver) != (old @ledger).wait_of(giver)
  }

  if giver.node != @node { fail :not_local(giver) }
  @ledger.give(Grant { giver, wait })
}

// Reports that a task has stopped waiting, whether it was satisfied, gave up or was aborted.
// Returns false if the wait is another node's or has already ended, so a victim is aborted just
// once by `if detector.end_wait(victim) { … }`, however many nodes find it. Do that for each of a
// deadlock's victims.
pub fn Detector.end_wait(edit self, wait: WaitId) -> ignorable Bool {
  claim result == ((old @ledger).wait_of(wait.task)?.id == wait)
  claim if result { not @ledger.is_waiting(wait.task) } else { identical(self, old self) }
  claim @ledger.differs_only_in(old @ledger, wait.task)

  @ledger.end(wait)
}

// Sends nothing more but replies to a node that has left the cluster, and whose tasks are gone. The
// grants to those tasks are dropped, so forgetting a node that's running can cause a false report.
// It does nothing for a node that's already forgotten.
pub fn Detector.forget_node(edit self, node: NodeId) {
  claim every other: NodeId {
    @forgotten.has(other) == (other == node or (old @forgotten).has(other))
  }

  // No wait is lost, and no other node loses a grant.
  claim @ledger.has_counted(old @ledger, [])
  claim every grant: Grant {
    is_dropped = grant.wait.task.node == node and not (old @forgotten).has(node)
    @ledger.is_undelivered(grant) == ((old @ledger).is_undelivered(grant) and not is_dropped)
  }

  // Grants given since it was forgotten have to stay, since it may have come back unannounced.
  if not @forgotten.add(node) { return }
  for grant in @ledger.undelivered_grants() {
    if grant.wait.task.node == node { @ledger.forget(grant) }
  }
}

// Undoes `forget_node` for a node that has come back. It's asked again, and is sent the grants that
// were given meanwhile. It does nothing for a node that isn't forgotten.
pub fn Detector.restore_node(edit self, node: NodeId) {
  claim every other: NodeId {
    @forgotten.has(other) == (other != node and (old @forgotten).has(other))
  }

  claim identical(self, Detector { ..old self, forgotten: @forgotten })

  @forgotten.swap_remove(node)
}

// Whether a probe has gone on from that record by reading this node's ledger, and has either ended
// with these findings, or is still running and has none.
spec fn Detector.reports(self, found: [Finding], before: Record) -> Bool {
  @record.follows(before, @node, @ledger)
    and if @running is none {
      @record.supports(found) and are_up_to_date(found, @node, @ledger)
    } else {
      found.is_empty()
    }
}

spec fn Detector.is_probe_due(self, ledger: Ledger, now: MonotonicTime) -> Bool {
  @running is none and @schedule.is_probe_due(ledger, now)
}

// Whether a tick that reads this ledger starts a probe for tips alone.
spec fn Detector.checks_tips(self, ledger: Ledger, now: MonotonicTime) -> Bool {
  @running is none and @schedule.checks_tips(ledger, now)
}

// Starts a probe if one is due, and deals with messages that haven't been answered. Call it a few
// times in each `resend_after`.
pub fn Detector.tick(edit self, now: MonotonicTime) -> Output {
  claim @ledger.differs_only_in_holds(old @ledger)
  claim every envelope in result.messages { not @forgotten.has(envelope.to) }

  // It carries on the probe that's running, or starts one for all the long waits if that's due and
  // no second look goes first. Otherwise only a tip can start one, and no more than once in each
  // `probe_after`.
  claim if old @running is not none {
    @reports(result.findings, old @record)
  } else if (old self).checks_tips(@ledger, now) {
    @reports(result.findings, Record.blank([], @record.tips))
  } else if (old self).is_probe_due(@ledger, now) {
    @reports(result.findings, Record.blank(@schedule.long_waits(@ledger, now), @record.tips))
  } else {
    result.findings.is_empty() and @running is none
  }

  // A probe only checks tips that the node had.
  claim if (old self).is_probe_due(@ledger, now) or (old self).checks_tips(@ledger, now) {
    every tip in @record.tips { (old @schedule.inbox).has(tip) }
  }

  claim if (old self).checks_tips(@ledger, now) {
    rest = @timing.probe_after
    now + rest <= @schedule.check_tips_at <= now + (rest + rest / 2)
  } else {
    @schedule.check_tips_at == old @schedule.check_tips_at
  }

  // A new probe gets the next stamp, so that no answer to an earlier one can pass for its own.
  claim if old @running is none and @running is some(started) {
    started.stamp() == @last_stamp and @last_stamp.serial > old @last_stamp.serial
  }

  hold_requests = @renew_holds(now)

  if @running is none {
    // A hold doesn't end under this node's own probe, which could then disagree with another's.
    @release_holds(now)
    plan = @schedule.next_probe(@ledger, now)
    if take plan is some(due) { @start_probe(due) }
    @schedule.expire_tips(@ledger, now)
  }

  var output = @advance_probe(now)
  output.messages.append(hold_requests)
  if now >= @send_grants_at {
    @send_grants_at = now + @timing.resend_after
    for node, grants in @ledger.undelivered_grants().group_by(grant => grant.wait.task.node) {
      if not @forgotten.has(node) { output.messages.push(@envelope(node, :granted(grants))) }
    }
  }

  output
}

// Takes in the payload of an Envelope from another node.
pub fn Detector.receive(edit self, payload: [u8], now: MonotonicTime) -> Output fails MessageError {
  claim succeeds == (messages.read_message(payload, @node) succeeds)
  claim if fails { identical(self, old self) }

  // Only an answer to a running probe can lead to findings.
  claim if succeeds and messages.read_message(payload, @node) returns message {
    if message.body is :answer(answer) and old @running is some(running) {
      @reports(result.findings, running.record_after(message.sender, answer))
    } else {
      result.findings.is_empty() and identical(@running, old @running)
    }
  }

  // A question gets a true answer, and a grant is only forgotten once it has been counted.
  claim if succeeds and messages.read_message(payload, @node) returns message {
    match message.body {
      :question(question) => identical(@ledger, old @ledger)
        and @last_stamp == old @last_stamp
        and result.messages == [
          @envelope(message.sender, :answer(messages.Answer {
            round: question.round,
            seen: @ledger.describe(question.tasks),
            latest: @last_stamp,
          })),
        ]
      :answer(_) | :tips(_) | :hold(_) => identical(@ledger, old @ledger)
      :granted(grants) => @ledger.has_counted(old @ledger, grants)
        and @ledger.has_forgotten(old @ledger, [])
        and result.messages == [@envelope(message.sender, :counted(grants))]
      :counted(grants) =>
        @ledger.has_counted(old @ledger, []) and @ledger.has_forgotten(old @ledger, grants)
    }
  }

  Message { sender, body, .. } = messages.read_message(payload, @node)
  match take body {
    :question(question) => {
      answer = messages.Answer {
        round: question.round,
        seen: @ledger.describe(question.tasks),
        latest: @last_stamp,
      }

      Output { messages: [@envelope(sender, :answer(answer))] }
    }
    :answer(answer) => {
      if edit @running is some(running) {
        running.hear(sender, answer)
        @record = proof_only(running.record())
      }

      @advance_probe(now)
    }
    :granted(grants) => {
      @ledger.count_all(grants)
      Output { messages: [@envelope(sender, :counted(grants))] }
    }
    :counted(grants) => {
      for grant in grants { @ledger.forget(grant) }
      Output {}
    }
    :tips(packed) => {
      var tips = List<Tip>()
      for tip in take packed { tips.push(unpack(tip)) }
      @hear_tips(tips, now)
      Output {}
    }
    :hold(request) => {
      @holds.hear(sender, request, now)
      Output {}
    }
  }
}

fn Detector.hear_tips(edit self, tips: [Tip], now: MonotonicTime) {
  for tip in tips {
    if tip.kind is :dispute(_) and not @schedule.inbox.has(tip) {
      @holds.open_dispute(tip.stuck, now)
    }
  }

  @schedule.add_tips(tips, :first, now)
}

// Asks for the stakes to be held in each dispute that this node has yet to check.
fn Detector.renew_holds(edit self, now: MonotonicTime) -> List<Envelope> {
  claim every envelope in result { not @forgotten.has(envelope.to) }

  if not @holds.is_renewal_due(now) { return [] }
  var disputed = tasks_in_dispute(@schedule.inbox.tips()), envelopes = List<Envelope>()
  if @running is some(running) { disputed.append(tasks_in_dispute(running.tips)) }
  for (node, request) in take @holds.renew(disputed, now).into_list() {
    if not @forgotten.has(node) { envelopes.push(@envelope(node, :hold(request))) }
  }

  envelopes
}

fn Detector.release_holds(edit self, now: MonotonicTime) {
  claim @ledger.differs_only_in_holds(old @ledger)

  @ledger.release(@holds.release(now))
}

fn Detector.start_probe(edit self, take plan: Plan) {
  claim @running is some(started) and started.stamp() == @last_stamp
  claim @last_stamp.serial > old @last_stamp.serial
  claim identical(@record, Record.blank(old plan.long_waits, old plan.tips))

  Plan { long_waits, tips, familiar } = take plan
  stamp = @next_stamp()
  @record = proof_only(Record.blank(long_waits, tips))
  @running = Probe(@node, stamp, @timing, long_waits, tips, familiar)
}

fn Detector.advance_probe(edit self, now: MonotonicTime) -> Output {
  claim if old @running is none {
    result.findings.is_empty() and @running is none
  } else {
    @reports(result.findings, old @record)
  }

  claim if @running is some(after) and old @running is some(before) {
    after.stamp() == before.stamp()
  }

  claim every envelope in result.messages { not @forgotten.has(envelope.to) }

  edit running = @running else return Output {}
  progress = running.advance(@ledger, @forgotten, now)
  @record = proof_only(running.record())
  ended = take progress else return Output {
    messages: running.take_due_questions(now).map(question => question.envelope()),
  }

  @running = none
  @follow_up(ended, now)
}

// Plans what follows a probe, and returns its findings with the word to send.
fn Detector.follow_up(edit self, take ended: Outcome, now: MonotonicTime) -> Output {
  claim identical(result.findings, old ended.findings)
  claim every envelope in result.messages { not @forgotten.has(envelope.to) }

  @schedule.follow_up(edit ended, @ledger, now)
  Outcome { findings: found, new_tips, .. } = take ended
  @hear_tips(new_tips.filter(tip => tip.to == @node and tip.kind is :dispute(_)), now)
  @holds.renew_soon()
  Output { messages: @tip_off(new_tips), findings: found }
}

fn Detector.tip_off(self, take tips: List<Tip>) -> List<Envelope> {
  claim every envelope in result { not @forgotten.has(envelope.to) }

  var batches = Map<NodeId, List<PackedTip>>(), envelopes = List<Envelope>()
  for tip in take tips {
    edit batch = batches.get_or_insert(tip.to, [])
    batch.push(pack(tip))
  }

  for (node, batch) in take batches.into_list() {
    if node != @node and not @forgotten.has(node) { envelopes.push(@envelope(node, :tips(batch))) }
  }

  envelopes
}

fn Detector.next_stamp(edit self) -> Stamp {
  @last_stamp.serial += 1
  @last_stamp
}

fn Detector.envelope(self, receiver: NodeId, take body: Body) -> Envelope {
  claim result.to == receiver
  claim bytes.try_decode<Message>(result.payload)
    == Message { sender: @node, receiver, body: old body }

  Message { sender: @node, receiver, body }.envelope()
}
