// What nodes say to each other. Any message may be lost, delayed, repeated or overtaken.

import bytes { Bytes }

import ./holds { HoldRequest }
import ./packed_tips { PackedTip }
import ./snapshot { Snapshot }
import ./waits { Grant, NodeId, Stamp, Task }

// A message for the caller to carry to another node.
pub data Envelope { to: NodeId, payload: List<u8> }

pub data Message { sender: NodeId, receiver: NodeId, body: Body }

Message is Bytes

pub type Body =
  | question(Question)
  | answer(Answer)
  // The sender's tasks have given these grants.
  | granted(List<Grant>)
  // The sender has dealt with these grants, so their givers' node can forget them.
  | counted(List<Grant>)
  // The sender has confirmed deadlocks that have victims on the receiver, or whose victims are in
  // dispute. If this is lost, the sender's next probe sends it again.
  | tips(List<PackedTip>)
  // The sender has yet to check the disputes that these tasks of the receiver's are in.
  | hold(HoldRequest)

// Both checks ask the same question, which is what some tasks are waiting for.
pub data Question { round: RoundId, tasks: List<Task> }
pub data RoundId { probe: Stamp, number: Int }

// With the sender's latest stamp, a probe can tell which of that node's waits begin from now on.
pub data Answer { round: RoundId, seen: Snapshot, latest: Stamp }

pub type MessageError = malformed | meant_for(NodeId)

pub MessageError is Shown {
  fn text(self) -> Text {
    match self {
      :malformed => "that isn't a deadlock detector's message"
      :meant_for(node) => "that message is meant for node {node}"
    }
  }
}

pub fn Message.envelope(self) -> Envelope {
  claim result.to == @receiver and bytes.try_decode<Message>(result.payload) == self

  Envelope { to: @receiver, payload: bytes.encode(self) }
}

pub fn read_message(payload: [u8], receiver: NodeId) -> Message fails MessageError {
  claim if bytes.try_decode<Message>(payload) is some(sent)
      and sent.receiver == receiver
      and sent.is_first_hand() {
    succeeds and identical(result, sent)
  } else {
    fails
  }

  claim if succeeds and result.body is :answer(answer) {
    every task, _ in answer.seen.waits { task.node == result.sender }
  }

  message = bytes.try_decode<Message>(payload) else fail :malformed
  if message.receiver != receiver { fail :meant_for(message.receiver) }
  if not message.is_first_hand() { fail :malformed }
  message
}

// A node may only speak for its own tasks, since what it knows of others may be out of date. A tip
// only says where to look.
fn Message.is_first_hand(self) -> Bool {
  match @body {
    :question(_) | :tips(_) | :hold(_) => true
    :answer(answer) => answer.seen.waits.all(
      (task, wait) => task.node == @sender and wait.id.task == task
    ) and answer.seen.grants.all(grant => grant.giver.node == @sender)
    :granted(grants) => grants.all(grant => grant.giver.node == @sender)
    :counted(grants) => grants.all(grant => grant.wait.task.node == @sender)
  }
}
