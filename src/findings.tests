import random

import ./samples { Number, Sketch, grant, sketched, snapshot_of, task, tasks, wait, wait_id }

// Tasks 1 and 2 are a knot, 3 is behind them, 4 is a knot by itself, and 5 awaits a running task.
fn suspicion() -> Suspicion {
  Suspicion(snapshot_of([
    wait(1, 2, [2, 9]),
    wait(2, 1, [1]),
    wait(3, 1, [1]),
    wait(4, 1, [4]),
    wait(5, 1, [9]),
  ]))
}

fn deadlock(numbers: [Int]) -> Finding { :deadlock(deadlock_of(suspicion().seen, tasks(numbers))) }

test "if nothing changed, each task gets its verdict" {
  first = suspicion()
  expect first.conclude([wait_id(3), wait_id(5)], first.seen.waits, Set())
    == [deadlock([1, 2]), deadlock([4]), :stuck_behind(tasks([3])), :all_clear([wait_id(5)])]
}

type Change = ended | began_again | got_a_grant | gave_a_grant

test "any change to a wait voids its knot and what's behind it, but no other knot" {
  first = suspicion()
  var rechecked = copy first.seen.waits
  match each(Change.all) {
    :ended => _ = rechecked.swap_remove(task(1))
    :began_again => rechecked[task(1)].id.stamp.serial += 1
    :got_a_grant => rechecked[task(1)].count_grant(task(9))
    :gave_a_grant => rechecked[task(1)].grants_given += 1
  }

  expect first.conclude([], rechecked, Set())
    == [:voided(tasks([1, 2])), deadlock([4]), :voided(tasks([3]))]
}

test "a change behind a knot doesn't void the knot" {
  first = suspicion()
  rechecked = first.seen.waits.filter((waiter, _) => waiter != task(3))
  expect first.conclude([], rechecked, Set())
    == [deadlock([1, 2]), deadlock([4]), :voided(tasks([3]))]
}

test "there's no all clear if a node was silent" {
  first = Suspicion(snapshot_of([wait(5, 1, [9])]))
  expect first.conclude([wait_id(5)], Map(), Set.of([9])) == [:unanswered(Set.of([9]))]
}

test "the oldest deadlock that a victim's abort would leave is reported too" {
  // Task 1 is deadlocked with each of the others.
  var seen = snapshot_of([wait(1, 3, [2, 3, 4]), wait(2, 1, [1]), wait(3, 1, [1]), wait(4, 1, [1])])
  (older, younger) = each((2, 3), (3, 2))
  seen.waits[task(younger)].id.stamp.serial += 1
  expect Suspicion(seen).conclude([], seen.waits, Set()) is [:deadlock(whole), :deadlock(oldest)]
    and whole.stuck == tasks([1, 2, 3, 4])
    and oldest.stuck == tasks([1, older])
}

test "an older deadlock doesn't hide a tip, and no victim is named twice" {
  // Task 3 is the victim of 1, 2 and 3, and task 6 of 4, 5 and 6. Each abort would leave a pair.
  var seen = snapshot_of([1, 4].flat_map(hub => [
    wait(hub, 2, [hub + 1, hub + 2]),
    wait(hub + 1, 1, [hub]),
    wait(hub + 2, 1, [hub]),
  ]))

  seen.waits[task(2)].id.stamp.serial += 1
  tips = Map.of_pairs([(task(3), tasks([1, 2, 3])), (task(2), tasks([1, 2]))])
  expect stuck_sets(Suspicion(seen).conclude([], seen.waits, Set(), tips))
    == [tasks([1, 2, 3]), tasks([4, 5, 6]), tasks([4, 5]), tasks([1, 2])]
}

test "a tip is only confirmed if its tasks are still stuck on each other" {
  tips = Map.of_pairs([(task(2), tasks([1, 2]))])
  waits = [wait(1, 2, [2, 3]), wait(2, 1, [1]), wait(3, 1, [3])]
  seen = snapshot_of(waits)
  expect stuck_sets(Suspicion(seen).confirm_tips(tips, seen.waits)) == [tasks([1, 2])]
  expect Suspicion(seen).confirm_tips(tips, snapshot_of(waits[1..]).waits).is_empty()
  expect Suspicion(snapshot_of(waits, [grant(2, 1)])).confirm_tips(tips, seen.waits).is_empty()
}

fn stuck_sets(findings: [Finding]) -> List<Set<Task>> {
  findings.filter_map(finding => if finding is :deadlock(found) { found.stuck } else { none })
}

// Aborts the highest task of each knot, and again until nothing is stuck.
fn aborted_in_turn(take seen: Snapshot) -> Set<Task> {
  var aborted = Set<Task>()
  while knots_among(seen, seen.stuck_tasks()).first() is some(knot) {
    victim = deadlock_of(seen, knot).victim.task
    aborted.add(victim)
    seen.waits.swap_remove(victim)
  }

  aborted
}

test "no victim would be spared by aborting the knots' victims first" (
  sketches: List<Sketch>,
  grants: List<(Number, Number)>,
  serials: [Number; 6],
) {
  var seen = sketched(sketches, grants)
  for waiter, edit its_wait in seen.waits { its_wait.id.stamp.serial = serials[waiter.number] }
  expect aborted_in_turn(seen).has_all(victims_of(Suspicion(seen).conclude([], seen.waits, Set())))
}

test "the oldest deadlock that the victims would leave is reported, whichever waits changed" (
  seed: Int,
) {
  var rng = random.new(seed)
  for _ in 0..100 {
    var seen = Snapshot {}
    for number in 0..7 {
      awaited = Set.of(List.filled_by(1 + rng.below(3), _ => rng.below(7))).keys()
      seen.waits[task(number)] = wait(number, 1 + rng.below(awaited.size), awaited)
      seen.waits[task(number)].id.stamp.serial = rng.below(7)
    }

    rechecked = seen.waits.filter((_, _) => rng.below(6) > 0)
    reported = stuck_sets(Suspicion(seen).conclude([], rechecked, Set()))
    expected = knots_and_oldest_left(Snapshot { waits: rechecked })
    expect reported.size == expected.size and expected.all(knot => reported.has(knot))
  }
}

// Aborts each knot's victim, and then adds the other waits, oldest first, until some are stuck.
fn knots_and_oldest_left(take seen: Snapshot) -> List<Set<Task>> {
  knots = knots_among(seen, seen.stuck_tasks())
  for knot in knots { seen.waits.swap_remove(deadlock_of(seen, knot).victim.task) }
  for serial in seen.waits.map((_, its_wait) => its_wait.id.stamp.serial).sorted() {
    early = Snapshot {
      waits: seen.waits.filter((_, its_wait) => its_wait.id.stamp.serial <= serial),
    }

    stuck = early.stuck_tasks()
    if not stuck.is_empty() { return knots + knots_among(early, stuck) }
  }

  knots
}
