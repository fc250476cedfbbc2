// A cluster whose messages take no time, for the tests and for the scripts in test/.

import deadlock { Detector, Envelope, Finding, Need, NodeId, Output, Stake, Task, WaitId }
import random { Rng }

import /src/messages { read_message }

// Which of the messages that are on their way is delivered next.
pub type Order = oldest_first | newest_first | shuffled(Rng)

// Every message between these two nodes is lost, in either direction.
pub type Cut = (NodeId, NodeId)

pub data Cluster {
  nodes: List<Detector>,
  now: MonotonicTime,
  order: Order = :oldest_first,
  cuts: List<Cut> = [],
  messages_sent: Size = 0,
}

pub fn Cluster.new(node_count: Size = 3, take order: Order = :oldest_first) -> Cluster {
  nodes = List.filled_by(node_count, node => Detector(node, incarnation: 0))
  Cluster { nodes, now: Clock.monotonic(), order }
}

pub fn Cluster.block(
  edit self,
  task: Task,
  need: Need,
  awaited: [Task],
  stake: Stake = :cost(0),
) -> ignorable WaitId {
  @nodes[task.node].begin_wait(task, need, awaited, @now, stake)
}

// Ticks one node and carries its messages. Only that node can have findings.
pub fn Cluster.run(edit self, node: NodeId) -> List<Finding> {
  output = @nodes[node].tick(@now)
  @carry(output)
}

// Delivers these messages and all that they lead to, and returns all the findings.
pub fn Cluster.carry(edit self, take output: Output) -> List<Finding> {
  @carry_with(output, (_, _) => {})
}

// Like `carry`, but lets a test act before each message is delivered.
pub fn Cluster.carry_with<E>(
  edit self,
  take output: Output,
  before_each: fn(edit Cluster, Envelope) fails E,
) -> List<Finding> {
  var network = Deque.of(take output.messages), findings = take output.findings
  while @order.take_next(edit network) is some(envelope) {
    @messages_sent += 1
    if is_cut(@cuts, envelope) { continue }
    before_each(edit self, envelope)
    more = @deliver(envelope)
    findings.append(take more.findings)
    for sent in take more.messages { network.push_back(sent) }
  }

  findings
}

pub fn Cluster.deliver(edit self, envelope: Envelope) -> Output {
  @nodes[envelope.to].receive(envelope.payload, @now)
}

fn Order.take_next(edit self, edit network: Deque<Envelope>) -> Envelope? {
  if network.is_empty() { return none }
  match edit self {
    :oldest_first => network.pop_front()
    :newest_first => network.pop_back()
    :shuffled(rng) => network.remove(rng.below(network.size))
  }
}

pub fn is_cut(cuts: [Cut], envelope: Envelope) -> Bool {
  if cuts.is_empty() { return false }
  sender = read_message(envelope.payload, envelope.to).sender
  cuts.has((sender, envelope.to)) or cuts.has((envelope.to, sender))
}

// Acts on a node's findings as README.md says to, and returns the waits that it aborted.
pub fn abort_victims(edit detector: Detector, findings: [Finding]) -> List<WaitId> {
  var aborted = List<WaitId>()
  for finding in findings {
    :deadlock(found) = finding else continue
    for victim in found.victims {
      if detector.end_wait(victim) { aborted.push(victim) }
    }
  }

  aborted
}
