import ./samples {
  Number, Sketch, grant, left_waiting, left_waiting_among, sketched, snapshot_of, tasks, wait,
}

expect Snapshot {}.stuck_tasks().is_empty()

test "a cycle is stuck, and so is a task that's queued behind it" {
  seen = snapshot_of([wait(1, 1, [2]), wait(2, 1, [1]), wait(3, 1, [1])])
  expect seen.stuck_tasks() == tasks([1, 2, 3])
}

test "a chain that ends at a running task isn't stuck" {
  expect snapshot_of([wait(1, 1, [2]), wait(2, 1, [3])]).stuck_tasks().is_empty()
}

test "a wait for some tasks is stuck just when too few of them are free" {
  needed = each(0..=4)
  seen = snapshot_of([wait(1, needed, [2, 3, 4, 5]), wait(2, 1, [1]), wait(3, 1, [1])])
  expect seen.stuck_tasks() == if needed > 2 { tasks([1, 2, 3]) } else { tasks([]) }
}

test "a grant that's on its way breaks a cycle" {
  expect snapshot_of([wait(1, 1, [2]), wait(2, 1, [1])], [grant(2, 1)]).stuck_tasks().is_empty()
}

test "a task that has granted a wait and can proceed counts only once" {
  seen = snapshot_of([wait(1, 2, [2, 3]), wait(2, 1, [1]), wait(3, 1, [4])], [grant(3, 1)])
  expect seen.stuck_tasks() == tasks([1, 2])
}

test "the stuck tasks are those left when all others have run" (
  sketches: List<Sketch>,
  grants: List<(Number, Number)>,
) {
  seen = sketched(sketches, grants)
  expect seen.stuck_tasks() == left_waiting(seen)
}

test "some tasks are stuck by themselves just as they would be if no others were waiting" (
  sketches: List<Sketch>,
  grants: List<(Number, Number)>,
  left_out: List<Number>,
) {
  seen = sketched(sketches, grants)
  group = Set.of(seen.waits.keys().filter(task => not left_out.has(task.number)))
  expect seen.stuck_among(group) == left_waiting_among(seen, group)
}
