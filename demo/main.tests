import system { FakeLog, FakeStdout }

test "both nodes find the deadlock, and the replica is aborted once" {
  var console = FakeStdout.new()
  exit_code = with Console = edit console, Log = FakeLog.new() { main() }
  expect exit_code == 0
  expect console.out.utf8_lossy().trim() == """
    The leader has one vote, and the other replica is still running.
      node 0: all clear for tasks [1]
    Now that replica waits for the leader's lock.
      node 0: tasks [1, 3] are stuck, victims [3]
      node 2: tasks [1, 3] are stuck, victims [3]
      node 2: aborting task 3
    The replica starts over and votes, so the leader goes on.
    """
}
