// A probe that checks a tip can find both a deadlock and a part of it.

import ./timed { TimedCluster, task }
import /src/messages { Body, Message }
import /src/tips { Tip }

test "a deadlock that grows while a tip is on its way loses just the victim of the whole" {
  var cluster = TimedCluster()
  cluster.block(task(1, 0), [task(2, 1)], :cost(9))
  cluster.run_until(100ms)
  cluster.block(task(2, 1), [task(3, 1), task(4, 0)], :cost(5))
  cluster.block(task(3, 1), [task(1, 0)], :cost(1))
  cluster.run_until(1050ms)
  grows = each(true, false)
  if grows { cluster.block(task(4, 0), [task(2, 1)], :cost(9)) }
  cluster.run_until(each(1500ms, 10s))
  expect cluster.aborted_numbers() == [if grows { 2 } else { 3 }]
}

test "word of a whole deadlock is judged before word of its part, whichever came first" {
  var cluster = TimedCluster()
  stuck = [task(1, 0), task(2, 1), task(3, 1), task(4, 0)]
  cluster.block(stuck[0], [stuck[1]], :cost(9))
  cluster.block(stuck[1], stuck[2..], :cost(5))
  cluster.block(stuck[2], [stuck[0]], :cost(1))
  cluster.block(stuck[3], [stuck[1]], :cost(9))
  part = Tip { to: 1, stuck: stuck[..3], victims: [stuck[2]] }
  whole = Tip { to: 1, stuck, victims: [stuck[1]] }
  body = each(Body.tips([part, whole]), Body.tips([whole, part]))
  cluster.arrivals[0] = [Message { sender: 0, receiver: 1, body }.envelope()]
  cluster.run_until(500ms)
  expect cluster.log_of(1) == ["[1, 2, 3, 4] loses [2]"]
}
