import random

import ./samples {
  Number, Sketch, grant, left_waiting_among, sketched, snapshot_of, tangle, tasks, wait, wait_id,
}

fn knots_in(seen: Snapshot) -> List<Set<Task>> { knots_among(seen, Set.of(seen.waits.keys())) }

test "a task that awaits itself is a knot" {
  expect knots_in(snapshot_of([wait(1, 1, [1])])) == [tasks([1])]
}

test "a task that's queued behind two knots is in neither" {
  seen = snapshot_of([wait(1, 1, [2]), wait(2, 1, [1]), wait(3, 1, [3]), wait(9, 2, [1, 3])])
  expect knots_in(seen) == [tasks([1, 2]), tasks([3])]
}

test "a cycle that would move once another does isn't a knot" {
  seen = snapshot_of([wait(1, 1, [1]), wait(8, 1, [9]), wait(9, 1, [8, 1])])
  expect knots_in(seen) == [tasks([1])]
}

test "a knot may await another" {
  seen = snapshot_of([wait(9, 2, [8, 1]), wait(8, 1, [9]), wait(1, 1, [1])])
  expect knots_in(seen) == [tasks([1]), tasks([8, 9])]
}

test "a task that would move once one knot does can't join two others together" {
  seen = snapshot_of([wait(1, 1, [1]), wait(2, 1, [1, 3]), wait(3, 2, [3, 4]), wait(4, 2, [4, 2])])
  expect knots_in(seen) == [tasks([1]), tasks([3]), tasks([4])]
}

test "a task isn't drawn into a knot by a wait that it has granted" {
  seen = snapshot_of([wait(1, 2, [2, 9]), wait(2, 1, [1]), wait(9, 1, [1])], [grant(9, 1)])
  expect knots_in(seen) == [tasks([1, 2])]
}

test "the victim is the highest task, in whatever order they were found" {
  seen = snapshot_of([wait(1, 1, [2]), wait(2, 1, [3]), wait(3, 1, [1])])
  expect deadlock_of(seen, tasks(each([1, 2, 3], [3, 1, 2], [2, 3, 1]))).victims == [wait_id(3)]
}

// The stuck tasks that a task waits for, directly or through others.
fn reached_from(start: Task, seen: Snapshot, stuck: Set<Task>) -> Set<Task> {
  var reached = Set<Task>(), pending: List<Task> = [start]
  while pending.pop() is some(waiter) {
    for giver in seen.waits[waiter].awaited {
      is_granted = seen.grants.has(grant(giver.number, waiter.number))
      if stuck.has(giver) and not is_granted and reached.add(giver) { pending.push(giver) }
    }
  }

  reached
}

// Tries every group of the tasks, by the definition.
fn largest_knots(seen: Snapshot) -> List<Set<Task>> {
  waiters = seen.waits.keys().sorted()
  groups = List.filled_by(1 << waiters.size, bits => {
    Set.of(waiters.filter(task => waiters.find(task) is some(at) and (bits >> at) % 2 == 1))
  })

  knots = groups[1..].filter(group => {
    left_waiting_among(seen, group) == group
      and group.all(task => reached_from(task, seen, group) == group)
  })

  knots
    .filter(knot => knots.all(other => other == knot or not other.has_all(knot)))
    .sorted_by(knot => knot.key_at(0))
}

test "the largest groups that are stuck on each other are found" (
  sketches: List<Sketch>,
  grants: List<(Number, Number)>,
) {
  seen = sketched(sketches, grants)
  expect knots_in(seen) == largest_knots(seen)
}

test "they're found where every task is waiting, too" (seed: Int) {
  var rng = random.new(seed)
  for size in 1..=8 {
    seen = tangle(edit rng, size)
    expect knots_in(seen) == largest_knots(seen)
  }
}
