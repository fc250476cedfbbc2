import ./samples { grant, latest, snapshot_of, task, tasks, wait }

const round = RoundId { probe: Stamp { incarnation: -1, serial: 5 }, number: 2 }

// One of each kind of message that node 1 might send to node 2.
fn bodies() -> List<Body> {
  [
    :question(Question { round, tasks: [task(2)] }),
    :answer(Answer { round, latest, seen: snapshot_of([wait(1, 1, [2, 3])], [grant(1, 2)]) }),
    :granted([grant(1, 2)]),
    :counted([grant(2, 1)]),
    :tips([Tip { to: 2, stuck: [task(1), task(2)], victims: [task(2)] }]),
    :hold(HoldRequest { tasks: [task(2)], lasts: 5s }),
  ]
}

test "a message reads back, but only whole and at its receiver" {
  for body in bodies() {
    message = Message { sender: 1, receiver: 2, body }
    Envelope { to, payload } = message.envelope()
    expect read_message(payload, to) == message
    expect read_message(payload, 3) fails :meant_for(2)
    for size in 0..payload.size { expect read_message(payload[..size], to) fails :malformed }
  }
}

test "a node can't speak for another's tasks" {
  message = Message { sender: 3, receiver: 2, body: bodies()[each(1..4)] }
  expect read_message(message.envelope().payload, 2) fails :malformed
}

test "an answer is refused for any one thing that its sender can't know" {
  seen = each(snapshot_of([wait(3, 1, [2])]), snapshot_of([], [grant(3, 2)]), Snapshot {
    waits: Map.of_pairs([(task(1), wait(3, 1, [2]))]),
  })

  message = Message { sender: 1, receiver: 2, body: :answer(Answer { round, latest, seen }) }
  expect read_message(message.envelope().payload, 2) fails :malformed
}
