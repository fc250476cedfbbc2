import ./samples { task, tasks }

test "a held task's first retry sets the cost of those like it, until the hold ends" {
  now = Clock.monotonic()
  var holds = Holds(1, 500ms, 5s)
  holds.open_dispute([task(1), task(2)], now)
  expect holds.stake_to_show(task(1), tasks([2]), :cost(4)) == :cost(4)
  expect holds.stake_to_show(task(1), tasks([2]), :protected) == :protected
  expect holds.stake_to_show(task(1), tasks([2]), :cost(7)) == :cost(4)
  expect holds.stake_to_show(task(1), tasks([3]), :cost(8)) == :cost(8)

  expect holds.release(now + 5499ms).is_empty()
  expect holds.release(now + 5500ms) == [task(1)]
  if each(false, true) { holds.open_dispute([task(1), task(3)], now + 6s) }
  expect holds.stake_to_show(task(1), tasks([3]), :cost(9)) == :cost(9)
}
