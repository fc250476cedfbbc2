import random

import ./samples { left_waiting_among, snapshot_of, tangle, task, tasks, wait }
import ./waits { Wait, WaitId }

fn victims_in(seen: Snapshot) -> List<Task> { victims_among(seen, Set.of(seen.waits.keys())) }

test "a ring loses its cheapest wait that isn't protected" {
  var seen = snapshot_of([wait(1, 1, [2]), wait(2, 1, [3]), wait(3, 1, [1])])
  seen.waits[task(3)].shown_stake = :protected
  expect victims_in(seen) == [task(2)]
  seen.waits[task(1)].shown_stake = :cost(each(-1, Int.min_value()))
  expect victims_in(seen) == [task(1)]
}

test "of two tasks with the same number, the one on the lower node is spared" {
  (lower, higher) = (Task { number: 7, node: 0 }, Task { number: 7, node: 1 })
  seen = snapshot_of([(higher, lower), (lower, higher)].map(((waiter, giver)) => Wait {
    id: WaitId { task: waiter, stamp: samples.latest },
    awaited: Set.of([giver]),
    needed: 1,
  }))

  expect victims_in(seen) == [higher]
}

test "a spared task that awaits itself can't count on its own grant" {
  expect victims_in(snapshot_of([wait(1, 1, [1, 2]), wait(2, 1, [1])])) == [task(2)]
}

test "costs aren't added up" {
  var seen = snapshot_of([wait(1, 2, [2, 3]), wait(2, 1, [1]), wait(3, 1, [1])])
  for at, cost in [3, 2, 2] { seen.waits[task(at + 1)].shown_stake = :cost(cost) }
  expect victims_in(seen) == [task(2), task(3)]
}

fn protected_in(seen: Snapshot) -> Set<Task> {
  Set.of(seen.waits.keys().filter(waiter => seen.waits[waiter].shown_stake is :protected))
}

// The rule, step by step.
fn victims_by_turns(seen: Snapshot) -> List<Task> {
  var spared = protected_in(seen), victims = List<Task>()
  var costs = Map.of_pairs(
    seen.waits.filter_map((waiter, its_wait) => if its_wait.shown_stake is :cost(cost) {
      (waiter, cost)
    } else {
      none
    })
  )

  while costs.values().max() is some(highest) {
    next = costs.filter((_, cost) => cost == highest).keys().sorted()[0]
    costs.swap_remove(next)
    spared.add(next)
    if not left_waiting_among(seen, spared).is_empty() {
      spared.swap_remove(next)
      victims.push(next)
    }
  }

  victims.sorted()
}

test "the victims are those that taking turns gives" (seed: Int) {
  var rng = random.new(seed)
  for size in 1..=30 {
    var seen = tangle(edit rng, size)
    for hopeless in left_waiting_among(seen, protected_in(seen)) {
      seen.waits.swap_remove(hopeless)
    }

    expect victims_in(seen) == victims_by_turns(seen)
  }
}
