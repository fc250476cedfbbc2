import ./samples { Number, Sketch, grant, sketched, snapshot_of, tasks, wait, wait_id }

fn knots_in(seen: Snapshot) -> List<Set<Task>> { knots_among(seen, seen.stuck_tasks()) }

test "a task that awaits itself is a knot" {
  expect knots_in(snapshot_of([wait(1, 1, [1])])) == [tasks([1])]
}

test "a task that's queued behind two knots is in neither" {
  seen = snapshot_of([wait(1, 1, [2]), wait(2, 1, [1]), wait(3, 1, [3]), wait(9, 2, [1, 3])])
  expect knots_in(seen) == [tasks([1, 2]), tasks([3])]
}

test "a cycle that would move once another does isn't a knot" {
  seen = snapshot_of([wait(1, 1, [1]), wait(8, 1, [9]), wait(9, 1, [8, 1])])
  expect knots_in(seen) == [tasks([1])]
}

test "a task isn't drawn into a knot by a wait that it has granted" {
  seen = snapshot_of([wait(1, 2, [2, 9]), wait(2, 1, [1]), wait(9, 1, [1])], [grant(9, 1)])
  expect knots_in(seen) == [tasks([1, 2])]
}

test "the victim is the highest task, in whatever order they were found" {
  seen = snapshot_of([wait(1, 1, [2]), wait(2, 1, [3]), wait(3, 1, [1])])
  expect deadlock_of(seen, tasks(each([1, 2, 3], [3, 1, 2], [2, 3, 1]))).victim == wait_id(3)
}

// The stuck tasks that a task waits for, directly or through others.
fn reached_from(start: Task, seen: Snapshot, stuck: Set<Task>) -> Set<Task> {
  var reached = Set<Task>(), pending: List<Task> = [start]
  while pending.pop() is some(waiter) {
    for giver in seen.waits[waiter].awaited {
      is_granted = seen.grants.has(grant(giver.number, waiter.number))
      if stuck.has(giver) and not is_granted and reached.add(giver) { pending.push(giver) }
    }
  }

  reached
}

test "a task is in a knot just when all that it waits for wait for it" (
  sketches: List<Sketch>,
  grants: List<(Number, Number)>,
) {
  seen = sketched(sketches, grants)
  stuck = seen.stuck_tasks()
  for task in stuck {
    reached = reached_from(task, seen, stuck)
    its_knots = knots_in(seen).filter(knot => knot.has(task))
    if reached.all(other => reached_from(other, seen, stuck).has(task)) {
      expect its_knots == [reached]
    } else {
      expect its_knots.is_empty()
    }
  }
}
