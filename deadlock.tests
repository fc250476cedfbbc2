import ./tests/instant { Cluster, abort_victims }

const ann = Task { number: 1, node: 0 }
const bob = Task { number: 2, node: 1 }
const cat = Task { number: 3, node: 2 }

test "every node finds the same deadlock, and the victim is aborted once" {
  var cluster = Cluster()
  cluster.block(ann, :all, [bob])
  victim = cluster.block(bob, :all, [ann])
  cluster.block(cat, :any, [ann, bob])
  cluster.now += 1s

  expect cluster.run(0) is [:deadlock(found)] and found.victims == [victim]
  expect cluster.run(1) is [:deadlock(found)] and found.victims == [victim]
  expect cluster.run(2) is [:deadlock(found), :stuck_behind(behind)]
    and found.victims == [victim]
    and found.stuck.keys() == [ann, bob]
    and behind.keys() == [cat]

  expect not cluster.nodes[0].end_wait(victim)
  expect cluster.nodes[1].end_wait(victim)
  expect not cluster.nodes[1].end_wait(victim)
}

test "a wait is probed once it's long, and again for as long as it lasts" {
  var cluster = Cluster()
  wait = cluster.block(ann, :any, [bob, cat])
  cluster.block(bob, :all, [ann])
  for leeway in [0s, 500ms] {
    cluster.now += 999ms
    expect cluster.nodes[0].tick(cluster.now) == Output {}
    cluster.now += 1ms + leeway
    expect cluster.run(0) == [:all_clear([wait])]
  }

  cluster.block(cat, :at_least(1), [ann, bob])
  cluster.now += 1.5s
  expect cluster.run(0) is [:deadlock(found)] and found.stuck.keys() == [ann, bob, cat]
}

test "a young wait doesn't put off an older one's probe, or join it" {
  var cluster = Cluster()
  older = cluster.block(ann, :all, [bob])
  cluster.now += 600ms
  cluster.block(Task { number: 7, node: 0 }, :all, [bob])
  expect cluster.run(0).is_empty()
  cluster.now += 400ms
  expect cluster.run(0) == [:all_clear([older])]
}

test "a node keeps to its own timing, with a peer that never answers" {
  timing = Timing { probe_after: 70ms, resend_after: 30ms, give_up_after: 100ms }
  var detector = Detector(0, incarnation: 0, timing: timing)
  start = Clock.monotonic()
  var asked_at = List<Int>(), gave_up_at = List<Int>()
  for ms in 0..=280 {
    now = start + Duration.from_ms(ms)
    if ms == 5 { _ = detector.begin_wait(ann, :all, [bob], now) }
    output = detector.tick(now)
    if not output.messages.is_empty() { asked_at.push(ms) }
    if output.findings == [:unanswered(Set.of([1]))] { gave_up_at.push(ms) }
  }

  expect asked_at[..4] == [75, 105, 135, 165] and 245 <= asked_at[4] <= 280
  expect gave_up_at == [175]
}

test "a deadlock on one node takes no messages" {
  var cluster = Cluster()
  neighbor = Task { number: 7, node: 0 }
  cluster.block(ann, :all, [neighbor])
  victim = cluster.block(neighbor, :all, [ann])
  output = cluster.nodes[0].tick(cluster.now + 1s)
  expect output.messages.is_empty()
  expect output.findings is [:deadlock(found)] and found.victims == [victim]
}

test "a long chain of young waits is followed to its end, here or on another node" {
  var cluster = Cluster()
  node = each(0, 1)
  chain = List.filled_by(200, at => Task { number: 10 + at, node }) + [ann]
  cluster.block(ann, :all, [chain[0]])
  cluster.now += 1s
  for at in 0..200 { cluster.block(chain[at], :all, [chain[at + 1]]) }
  expect cluster.run(0) is [:deadlock(found)] and found.stuck == Set.of(chain)
}

test "a grant that's still on its way isn't a deadlock" {
  var cluster = Cluster()
  wait = cluster.block(ann, :all, [bob])
  cluster.nodes[1].grant(bob, wait)
  cluster.block(bob, :all, [ann])
  cluster.now += 1s
  expect cluster.run(0) == [:all_clear([wait])]
}

test "a grant that the first check misses at both ends voids the finding" {
  var cluster = Cluster()
  wait = cluster.block(ann, :all, [bob, cat])
  cluster.nodes[1].grant(bob, wait)
  cluster.now += 1s
  cluster.block(bob, :all, [ann])

  // Ann's wait is read before the grant arrives, and Bob's after his node has forgotten it.
  questions = cluster.nodes[0].tick(cluster.now)
  expect cluster.run(1).is_empty()
  expect cluster.carry(questions) == [:voided(Set.of([ann, bob]))]
}

test "a task that keeps retrying can't hide a deadlock that doesn't need it" {
  var cluster = Cluster(order: :newest_first)
  cluster.block(ann, :all, [bob, cat])
  victim = cluster.block(bob, :all, [ann])
  var attempt = cluster.block(cat, :all, [ann])
  cluster.now += 1s

  // Cat times out and waits again between any two messages, so no two checks see the same wait.
  output = cluster.nodes[1].tick(cluster.now)
  reported = cluster.carry_with(output, (edit meanwhile, _) => {
    meanwhile.nodes[2].end_wait(attempt)
    attempt = meanwhile.block(cat, :all, [ann])
  })

  expect reported is [:voided(voided), :deadlock(found)]
    and voided.keys() == [ann, bob, cat]
    and found.stuck.keys() == [ann, bob]
    and found.victims == [victim]
}

test "a victim that keeps coming back can't shield a deadlock that doesn't need it" {
  var cluster = Cluster()
  cluster.block(ann, :all, [bob, cat])
  cluster.block(bob, :all, [ann])
  var attempt = cluster.block(cat, :all, [ann]), aborted = Set<Task>()

  // Cat waits again whenever it's aborted, and may time out too soon for its own node to probe.
  times_out = each(false, true)
  for step in 1..=50 {
    cluster.now += 100ms
    if times_out and step % 9 == 0 { cluster.nodes[2].end_wait(attempt) }
    if not cluster.nodes[2].ledger.is_waiting(cat) { attempt = cluster.block(cat, :all, [ann]) }
    for node in 0..3 {
      reported = cluster.run(node)
      for victim in abort_victims(edit cluster.nodes[node], reported) { aborted.add(victim.task) }
    }
  }

  expect aborted.has(bob) and not aborted.has(ann)
}

test "a grant is sent until it's counted, or its node is forgotten" {
  var cluster = Cluster()
  wait = cluster.block(ann, :all, [bob])
  cluster.nodes[1].grant(bob, wait)
  cluster.nodes[1].forget_node(2)
  for _ in 0..3 {
    expect cluster.nodes[1].tick(cluster.now).messages.map(lost => lost.to) == [0]
    expect cluster.nodes[1].tick(cluster.now + 499ms) == Output {}
    cluster.now += 500ms
  }

  if each(true, false) { _ = cluster.run(1) } else { cluster.nodes[1].forget_node(0) }
  expect cluster.nodes[1].tick(cluster.now + 1h) == Output {}
}

test "all the grants to a node go in one message, as often as the timing says" {
  var detector = Detector(0, incarnation: 0, timing: Timing { resend_after: 30ms })
  grants = List.filled_by(3, serial => Grant {
    giver: ann,
    wait: WaitId { task: bob, stamp: Stamp { incarnation: 0, serial } },
  })

  for grant in grants { detector.grant(ann, grant.wait) }
  start = Clock.monotonic()
  for now in [start, start + 30ms] {
    sent = detector.tick(now).messages.map(envelope => messages.read_message(envelope.payload, 1))
    expect sent == [Message { sender: 0, receiver: 1, body: :granted(grants) }]
    expect detector.tick(now + 29ms) == Output {}
  }
}

test "forgetting a node keeps the grants to those numbered above and below it" {
  var detector = Detector(0, incarnation: 0)
  stamp = Stamp { incarnation: 0, serial: 1 }
  for node in 1..=3 {
    detector.grant(ann, WaitId { task: Task { number: 1, node }, stamp })
  }

  detector.forget_node(2)
  expect detector.tick(Clock.monotonic()).messages.map(message => message.to).sorted() == [1, 3]
}

test "a grant isn't sent to a node that was forgotten before it was given" {
  var cluster = Cluster()
  wait = cluster.block(ann, :all, [bob])
  cluster.nodes[1].forget_node(0)
  cluster.nodes[1].grant(bob, wait)
  expect cluster.nodes[1].tick(cluster.now + 1h) == Output {}
}

test "a probe doesn't wait for a node that's forgotten, before it starts or while it runs" {
  var cluster = Cluster()
  victim = cluster.block(ann, :all, [ann, cat])
  cluster.now += 1s
  if each(false, true) { expect cluster.nodes[0].tick(cluster.now).messages.size == 1 }

  cluster.nodes[0].forget_node(2)
  output = cluster.nodes[0].tick(cluster.now + 500ms)
  expect output.messages.is_empty()
  expect output.findings is [:deadlock(found), :unanswered(silent)]
    and found.victims == [victim]
    and silent == Set.of([2])
}

test "an answer from before a restart is ignored" {
  var cluster = Cluster()
  cluster.block(ann, :all, [bob])
  question = cluster.nodes[0].tick(cluster.now + 1s).messages[0]
  stale = cluster.deliver(question).messages[0]

  cluster.nodes[0] = Detector(0, incarnation: 1)
  cluster.block(ann, :all, [bob])
  cluster.block(bob, :all, [ann])
  cluster.now += 1s
  expect cluster.nodes[0].tick(cluster.now).messages.size == 1
  expect cluster.deliver(stale) == Output {}
}

test "a question can neither turn a node's stamps back nor use them up" {
  var cluster = Cluster()
  earlier = cluster.block(ann, :all, [bob])
  cluster.nodes[0].end_wait(earlier)
  serial = each(Int.min_value(), 0, Int.max_value())
  round = messages.RoundId { probe: Stamp { incarnation: 0, serial }, number: 1 }
  _ = cluster.deliver(cluster.nodes[1].envelope(0, :question(messages.Question {
    round,
    tasks: [],
  })))

  expect cluster.block(ann, :all, [bob]).stamp.serial > earlier.stamp.serial
}

test "mistaken reports are refused" {
  var cluster = Cluster()
  expect cluster.nodes[0].begin_wait(bob, :all, [ann], cluster.now) fails :not_local(bob)
  expect cluster.block(ann, :any, []) fails :impossible_need
  expect cluster.block(ann, :at_least(2), [bob, bob]) fails :impossible_need

  wait = cluster.block(ann, :all, [bob])
  expect cluster.block(ann, :all, [cat]) fails :already_waiting(ann)
  expect cluster.nodes[0].grant(bob, wait) fails :not_local(bob)
  expect cluster.nodes[0].receive("hello", cluster.now) fails :malformed
}

// Probes a chain that zigzags between two nodes, and returns how many bytes they answer with. Each
// link also awaits a coordinator, which has a grant for each of as many tasks on a node that's
// down.
fn bytes_to_follow_chain(links: Size) -> Int {
  var cluster = Cluster(order: :newest_first)
  chain = List.filled_by(links + 1, at => Task { number: 10 + at, node: 1 + at % 2 })
  coordinator = bob
  stamp = Stamp { incarnation: 0, serial: 1 }
  for at in 0..links {
    cluster.nodes[1].grant(coordinator, WaitId { task: Task { number: at, node: 9 }, stamp })
    cluster.block(chain[at], :all, [chain[at + 1], coordinator])
  }

  cluster.block(coordinator, :all, [cat])
  cluster.block(ann, :all, [chain[0]])
  cluster.now += 1s
  output = cluster.nodes[0].tick(cluster.now)
  var total = 0
  reported = cluster.carry_with(output, (_, envelope) => {
    if envelope.to == 0 { total += envelope.payload.size }
  })

  expect reported is [:all_clear(_)]
  total
}

test "a backlog of grants isn't sent again for each link of a chain" {
  expect bytes_to_follow_chain(400) < 3 * bytes_to_follow_chain(200)
}

fn Cluster.shown_stake_of(self, task: Task) -> Stake {
  @nodes[task.node].ledger.describe([task]).waits[task].shown_stake
}

test "a stake outlasts a grant, but not its wait" {
  var cluster = Cluster()
  stake = each(Stake.cost(Int.min_value()), Stake.protected)
  wait = cluster.nodes[0].begin_wait(ann, :all, [bob, cat], cluster.now, stake)
  cluster.nodes[1].grant(bob, wait)
  expect cluster.run(1).is_empty()
  expect cluster.shown_stake_of(ann) == stake

  cluster.nodes[0].end_wait(wait)
  cluster.block(ann, :all, [bob])
  expect cluster.shown_stake_of(ann) == :cost(0)
}
