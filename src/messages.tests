import codec

import ./packed_tips { pack, unpack }
import ./samples { grant, latest, snapshot_of, task, tasks, wait, wait_id }
import ./tips { Dispute, Kind, Tip }
import ./waits { Wait }

const round = RoundId { probe: Stamp { incarnation: -1, serial: 5 }, number: 2 }

// One of each kind of message that node 1 might send to node 2.
fn bodies() -> List<Body> {
  [
    :question(Question { round, tasks: [task(2)] }),
    :answer(Answer { round, latest, seen: snapshot_of([wait(1, 1, [2, 3])], [grant(1, 2)]) }),
    :granted([grant(1, 2)]),
    :counted([grant(2, 1)]),
    :tips([PackedTip { to: 2, stuck: [task(1), task(2)], victims: [task(2)] }]),
    :hold(HoldRequest { tasks: [task(2)], lasts: 5s }),
  ]
}

test "a message reads back, but only whole and at its receiver" {
  for body in bodies() {
    message = Message { sender: 1, receiver: 2, body }
    Envelope { to, payload } = message.envelope()
    expect read_message(payload, to) == message
    expect read_message(payload, 3) fails :meant_for(2)
    for size in 0..payload.size { expect read_message(payload[..size], to) fails :malformed }
  }
}

test "a node can't speak for another's tasks" {
  message = Message { sender: 3, receiver: 2, body: bodies()[each(1..4)] }
  expect read_message(message.envelope().payload, 2) fails :malformed
}

test "an answer is refused for any one thing that its sender can't know" {
  seen = each(snapshot_of([wait(3, 1, [2])]), snapshot_of([], [grant(3, 2)]), Snapshot {
    waits: Map.of_pairs([(task(1), wait(3, 1, [2]))]),
  })

  message = Message { sender: 1, receiver: 2, body: :answer(Answer { round, latest, seen }) }
  expect read_message(message.envelope().payload, 2) fails :malformed
}

test "each kind of word is sent in the bytes that running nodes read" {
  kinds = [
    Kind.ordinary([task(2)]),
    Kind.pinned([task(2)], [wait_id(1), wait_id(2)]),
    Kind.dispute(Dispute { protected_count: 1 }),
  ]

  word = kinds.map(kind => Tip { to: 2, stuck: [task(1), task(2)], kind })
  payload =
    Message { sender: 1, receiver: 2, body: :tips(word.map(tip => pack(tip))) }.envelope().payload
  expect codec.hex(payload)
    == "83dc0c3a74dfa20201c1ca13a305610add69f791e0932fde02a202766bccff01010202a102766bcc"
      + "ff0202e0e002a202766bccff01010202a102766bccff0202a202c60d247c82b416f5ce000082766b"
      + "ccff010182b416f5ce000082766bccff0202e002a202766bccff0101020260e081125b01"
  expect read_message(payload, 2).body is :tips(packed) and packed.map(tip => unpack(tip)) == word
}

test "so is a wait, with the stake that it shows" {
  seen = snapshot_of([Wait { ..wait(1, 1, [2]), shown_stake: :cost(7), is_outdated: true }])
  message = Message { sender: 1, receiver: 2, body: :answer(Answer { round, latest, seen }) }
  expect codec.hex(message.envelope().payload)
    == "83dc0c3a74dfa20201c15f9d8336032f9630ad82b416f5ce0000824b13cb36606282766bccff0101"
      + "86d513f63bd85d8c67c290c9e5c164db070182c60d247c82b416f5ce000082766bccff0101016182"
      + "766bccff02020082766b53d00282b416f5ce0520"
}
