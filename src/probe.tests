import ./samples { latest, snapshot_of, task, tasks, wait, wait_id }

// Node 1's probe of task 1, with the test in the place of the other nodes.
type Bench { probe: Probe, ledger: Ledger, now: MonotonicTime }

fn Bench.new(awaited: [Int], familiar: [Task] = []) -> Bench {
  now = Clock.monotonic()
  var ledger = Ledger()
  ledger.begin(wait(1, awaited.size, awaited), :cost(0), now)
  Bench {
    probe: Probe(
      1,
      Stamp { incarnation: 0, serial: 1 },
      Timing {},
      [wait_id(1)],
      [],
      Set.of(familiar),
    ),
    ledger,
    now,
  }
}

fn Bench.advance(edit self) -> List<Finding>? { @probe.advance(@ledger, Set(), @now)?.findings }

fn Bench.questions(edit self) -> Map<NodeId, Question> {
  if @advance() is not none { panic("the probe ended early") }
  Map.of(@probe.take_due_questions(@now), message => {
    :question(question) = message.body else panic("a probe only asks questions")
    (message.receiver, question)
  })
}

// Answers that a node's task awaits one other.
fn Bench.answer(edit self, question: Question, waiter: Int, awaited: Int) {
  @probe.hear(waiter, Answer {
    round: question.round,
    latest,
    seen: snapshot_of([wait(waiter, 1, [awaited])]),
  })
}

test "a probe follows waits from node to node, and then rechecks them" {
  var bench = Bench([2])
  bench.answer(bench.questions()[2], 2, 3)
  bench.answer(bench.questions()[3], 3, 1)

  recheck = bench.questions()
  expect recheck[2].tasks == [task(2)] and recheck[3].tasks == [task(3)]
  bench.answer(recheck[2], 2, 3)
  expect bench.advance() is none
  bench.answer(recheck[3], 3, 1)
  expect bench.advance() is some([:deadlock(found)]) and found.stuck == tasks([1, 2, 3])
}

test "the slowest node is the one whose first answer came last" {
  var bench = Bench([2, 3])
  (quick, slow) = each((2, 3), (3, 2))
  for order in [[quick, slow], [slow, quick]] {
    asked = bench.questions()
    for node in order { bench.answer(asked[node], node, 1) }
  }

  expect bench.probe.advance(bench.ledger, Set(), bench.now) is some(ended)
    and ended.slowest == slow
    and ended.met == tasks([1, 2, 3])
}

test "an all clear needs no recheck" {
  var bench = Bench([2])
  round = bench.questions()[2].round
  bench.probe.hear(2, Answer { round, latest, seen: Snapshot {} })
  expect bench.advance() is some([:all_clear(clear)]) and clear == [wait_id(1)]
}

test "a copy of the first answer doesn't confirm it" {
  var bench = Bench([2])
  first = bench.questions()[2]
  bench.answer(first, 2, 1)
  second = bench.questions()[2]
  bench.answer(first, 2, 1)
  expect bench.advance() is none

  bench.answer(second, 2, 3)
  expect bench.advance() is some([:voided(voided)]) and voided == tasks([1, 2])
}

test "a local wait that ends during the recheck voids the finding" {
  var bench = Bench([2])
  bench.answer(bench.questions()[2], 2, 1)
  second = bench.questions()[2]
  expect bench.ledger.end(wait_id(1))
  bench.answer(second, 2, 1)
  expect bench.advance() is some([:voided(_)])
}

test "only unanswered questions are sent again, and only when they're due" {
  var bench = Bench([2, 3])
  first = bench.questions()
  bench.answer(first[2], 2, 1)
  bench.now += 499ms
  expect bench.questions().is_empty()
  bench.now += 1ms
  expect bench.questions() == Map.of_pairs([(3, first[3])])
}

test "a silent node doesn't hide a deadlock among the others" {
  var bench = Bench([2, 3])
  bench.answer(bench.questions()[2], 2, 1)
  bench.now += 5s
  bench.answer(bench.questions()[2], 2, 1)
  expect bench.advance() is some([:deadlock(found), :unanswered(nodes)])
    and found.stuck == tasks([1, 2])
    and nodes == Set.of([3])
}

test "a silent node isn't asked again when another wait leads to it" {
  var bench = Bench([2, 3])
  round = bench.questions()[2].round
  leads_back = Wait { ..wait(2, 1, []), awaited: Set.of([Task { number: 9, node: 3 }]) }
  bench.probe.hear(2, Answer { round, latest, seen: snapshot_of([leads_back]) })
  bench.now += 4999ms
  expect bench.advance() is none
  bench.now += 1ms
  expect bench.advance() is some([:unanswered(nodes)]) and nodes == Set.of([3])
}

test "a node that falls silent before the recheck voids the finding" {
  var bench = Bench([2])
  bench.answer(bench.questions()[2], 2, 1)
  expect bench.questions().has(2)
  bench.now += 5s
  expect bench.advance() is some([:voided(_), :unanswered(_)])
}

// Leads the probe from node 2 to node 3, and back to a wait on node 2 that has this stamp.
fn bench_that_returns_to(stamp: Stamp, awaited: Int, is_familiar: Bool = false) -> Bench {
  waiter = Task { number: 9, node: 2 }
  var bench = Bench([2], if is_familiar { [waiter] } else { [task(2)] })
  bench.answer(bench.questions()[2], 2, 3)
  leads_back = snapshot_of([Wait { ..wait(3, 1, []), awaited: Set.of([waiter]) }])
  second = bench.questions()[3].round
  bench.probe.hear(3, Answer { round: second, latest, seen: leads_back })

  seen = snapshot_of([Wait { ..wait(9, 1, [awaited]), id: WaitId { task: waiter, stamp } }])
  third = bench.questions()[2].round
  bench.probe.hear(2, Answer { round: third, latest: stamp, seen })
  bench
}

test "a wait is only followed if it began before its node's first answer" {
  var older = bench_that_returns_to(latest, awaited: 4)
  expect older.questions().has(4)

  after_a_restart = Stamp { incarnation: each(-1, 1), serial: 0 }
  var newer =
    bench_that_returns_to(each(Stamp { ..latest, serial: 1 }, after_a_restart), awaited: 4)
  expect newer.advance() is some([:all_clear(_)])
}

test "a newer wait is followed after all if the probe before met its task" {
  var bench = bench_that_returns_to(Stamp { ..latest, serial: 1 }, awaited: 4, is_familiar: true)
  expect bench.questions().has(4)
}

test "a wait that began during the probe can still close a deadlock" {
  var bench = bench_that_returns_to(Stamp { ..latest, serial: 1 }, awaited: 1)
  expect bench.questions()[2].tasks == [task(2), Task { number: 9, node: 2 }]
}
