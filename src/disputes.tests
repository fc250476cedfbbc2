import ./samples { grant, snapshot_of, task, wait, wait_id }
import ./waits { Wait }

fn restaked(take its_wait: Wait, stake: Stake) -> Wait {
  Wait { ..its_wait, stake, was_restaked: true }
}

// Tasks 0, 1 and 2 each await the next.
fn ring(stakes: [Stake]) -> Snapshot {
  snapshot_of(List.filled_by(3, at => restaked(wait(at, 1, [(at + 1) % 3]), stakes[at])))
}

fn ruling_from(seen: Snapshot) -> Tip { ruling_on(breakable_deadlocks(seen)[0], seen)[0] }

// Returns the victims that a node names on hearing this, and the rulings that it sends.
fn hearing(tip: Tip, seen: Snapshot) -> (List<WaitId>, List<Tip>) {
  var found = breakable_deadlocks(seen).map(each => Finding.deadlock(each))
  rulings = settle_all(edit found, seen, [tip])
  (findings.deadlocks_in(found)[0].victims, rulings)
}

fn ruling_for_task_0() -> Tip { ruling_from(ring([:cost(1), :cost(2), :cost(3)])) }

test "a ruling outweighs newer costs, but only of the waits that it names" {
  var seen = ring([:cost(9), :cost(8), :cost(7)])
  expect hearing(ruling_for_task_0(), seen) == ([wait_id(0)], [])
  seen.waits[task(1)].id.stamp.serial += 1
  expect hearing(ruling_for_task_0(), seen) == ([wait_id(2)], [])
}

test "a wait that has become protected passes a ruling on to the next cheapest" {
  (victims, rulings) = hearing(ruling_for_task_0(), ring([:protected, :cost(8), :cost(7)]))
  expect victims == [wait_id(1)] and rulings.map(tip => tip.to) == [0, 1, 2]
  expect rulings[0] == ruling_from(ring([:protected, :cost(2), :cost(3)]))
}

test "a grant that's on its way counts under a ruling too" {
  waits = [wait(0, 2, [0, 1]), wait(1, 1, [0])].map(each => restaked(each, :cost(5)))
  seen = snapshot_of(waits, [grant(0, 0)])
  expect hearing(ruling_from(seen), seen) == ([wait_id(1)], [])
}

test "a node keeps the same one of any rival word, in whatever order it comes" {
  plain = Tip { ..ruling_for_task_0(), dispute: none }
  by_rank = [
    Tip { ..plain, victims: [task(2)], dispute: :open },
    ruling_for_task_0(),
    ruling_from(ring([:cost(3), :cost(2), :cost(1)])),
    ruling_from(ring([:cost(1), :cost(2), :protected])),
  ]

  (one, other) = (each(0..4), each(0..4))
  var held = Set<Tip>()
  for tip in [by_rank[one], plain, by_rank[other]] { hold(edit held, [tip]) }
  expect held == Set.of([plain, by_rank[max(one, other)]])
}
