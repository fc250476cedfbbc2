import random

import ./samples { snapshot_of, task, wait }

fn tip_on(numbers: [Int]) -> Tip {
  Tip { to: 1, stuck: numbers.map(task), kind: :ordinary([task(1)]) }
}

// Tasks 1 and 2 await each other, and task 3 is behind them.
fn is_voided_by(changed: Int, tipped: [Int]) -> Bool {
  seen = snapshot_of([wait(1, 1, [2]), wait(2, 1, [1]), wait(3, 1, [1])])
  was_voided(
    tip_on(tipped),
    Suspicion(seen),
    seen.waits.filter((waiter, _) => waiter != task(changed)),
  )
}

test "a tip is only voided by a change among those of its tasks that are stuck on each other" {
  expect is_voided_by(2, [1, 2])
  expect not is_voided_by(3, [1, 2])
  expect not is_voided_by(3, [1, 3])
}

test "leaving out a node keeps, shrinks or drops each tip" {
  expect without_nodes([tip_on([1, 2]), tip_on([1, 3]), tip_on([3])], Set.of([3]))
    == [tip_on([1, 2]), Tip { to: 1, stuck: [task(1)], kind: :hunch }]
}

test "only a second look that's voided again leaves out its slowest node" {
  tip = tip_on([1, 2, 3])
  ended = Outcome {
    is_for_long_waits: false,
    findings: [],
    new_tips: [],
    checked_tips: [tip],
    voided_tips: [tip],
    met: Set.of(tip.stuck),
    silent: Set(),
    slowest: 3,
  }

  var rng = random.new(0)
  expect next_look(ended, :first, edit rng, () => false) is some((:second(1), due)) and due == [tip]

  // A tip that's both voided and unconfirmed is listed twice, and an inbox keeps it once.
  expect next_look(ended, :second(1), edit rng, () => false) is some((:second(2), due))
    and Set.of(due) == Set.of([Tip { to: 1, stuck: [task(1), task(2)], kind: :hunch }])
}
