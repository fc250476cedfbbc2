// What a node does with word of a deadlock from another.

import ./timed { TimedCluster, hasty, patient, task }
import /src/messages { Body, Message, read_message }
import /src/packed_tips { pack }
import /src/tips { Dispute, Tip }

test "a deadlock that grows while a tip is on its way loses just the victim of the whole" {
  var cluster = TimedCluster()
  cluster.block(task(1, 0), [task(2, 1)], :cost(9))
  cluster.run_until(100ms)
  cluster.block(task(2, 1), [task(3, 1), task(4, 0)], :cost(5))
  cluster.block(task(3, 1), [task(1, 0)], :cost(1))
  cluster.run_until(1050ms)
  grows = each(true, false)
  if grows { cluster.block(task(4, 0), [task(2, 1)], :cost(9)) }
  cluster.run_until(each(1500ms, 10s))
  expect cluster.aborted_numbers() == [if grows { 2 } else { 3 }]
}

test "word of a whole deadlock is judged before word of its part, whichever came first" {
  var cluster = TimedCluster()
  stuck = [task(1, 0), task(2, 1), task(3, 1), task(4, 0)]
  cluster.block(stuck[0], [stuck[1]], :cost(9))
  cluster.block(stuck[1], stuck[2..], :cost(5))
  cluster.block(stuck[2], [stuck[0]], :cost(1))
  cluster.block(stuck[3], [stuck[1]], :cost(9))
  part = pack(Tip { to: 1, stuck: stuck[..3], kind: :ordinary([stuck[2]]) })
  whole = pack(Tip { to: 1, stuck, kind: :ordinary([stuck[1]]) })
  body = each(Body.tips([part, whole]), Body.tips([whole, part]))
  cluster.arrivals[0] = [Message { sender: 0, receiver: 1, body }.envelope()]
  cluster.run_until(500ms)
  expect cluster.log_of(1) == ["[1, 2, 3, 4] loses [2]"]
}

test "a node that only confirms a part of a tip aborts that part's victim" {
  var cluster = TimedCluster()
  cluster.set_probe_after(1, 1h)
  cluster.block(task(1, 0), [task(2, 1), task(3, 1)])
  leaver = cluster.block(task(2, 1), [task(1, 0)])
  victim = cluster.block(task(3, 1), [task(1, 0)])
  cluster.run_until(1050ms)
  cluster.nodes[1].end_wait(leaver)
  cluster.run_until(10s)
  expect cluster.timeline_of(0)[0] == "1020 ms: [1, 2, 3] loses [2, 3]"
  expect cluster.timeline_of(1) == ["1120 ms: [1, 3] loses [3]"]
  expect cluster.aborted == [victim] and cluster.last_abort_at == 1120ms
}

test "pinned word that gives other victims is answered by a dispute, and by no more pinned word" {
  var cluster = TimedCluster()
  (first, second) = cluster.block_pair(:cost(1), :cost(5))
  stuck = [patient, hasty]
  pinned = pack(Tip { to: 1, stuck, kind: :pinned([hasty], [first, second]) })
  cluster.arrivals[0] = [Message { sender: 0, receiver: 1, body: :tips([pinned]) }.envelope()]
  cluster.run_until(25ms)
  expect cluster.timeline_of(1) == ["20 ms: [1, 2] loses [1]"]

  dispute = pack(Tip { to: 0, stuck, kind: :dispute(Dispute { protected_count: 0 }) })
  expect cluster.arrivals[25] is [sent] and read_message(sent.payload, 0).body == :tips([dispute])
}
