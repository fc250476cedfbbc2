import bytes { Bytes }
import deadlock { Detector, Task, WaitId }
import json { Json }

data LockRequest is Bytes, Json { holder: Task, wait: WaitId }

test "a caller's own request can carry a wait's id" {
  var detector = Detector(0, incarnation: Int.max_value())
  holder = Task { number: 2, node: 1 }
  wait = detector.begin_wait(Task { number: 1, node: 0 }, :all, [holder], Clock.monotonic())
  request = LockRequest { holder, wait }
  expect bytes.try_decode<LockRequest>(bytes.encode(request)) == request
  expect json.try_decode<LockRequest>(json.encode(request)) == request
}
