import random { Rng }

import ./knots { deadlock_of }
import ./samples {
  grant, left_waiting, left_waiting_among, snapshot_of, tangle, task, tasks, wait, wait_id,
}

// Tasks 1 and 2 are a knot, 3 is behind them, 4 is a knot by itself, and 5 awaits a running task.
fn suspicion() -> Suspicion {
  Suspicion(snapshot_of([
    wait(1, 2, [2, 9]),
    wait(2, 1, [1]),
    wait(3, 1, [1]),
    wait(4, 1, [4]),
    wait(5, 1, [9]),
  ]))
}

fn deadlock(numbers: [Int]) -> Finding { :deadlock(deadlock_of(suspicion().seen, tasks(numbers))) }

test "if nothing changed, each task gets its verdict" {
  first = suspicion()
  expect first.conclude([wait_id(3), wait_id(5)], first.seen.waits, Set())
    == [deadlock([1, 2]), deadlock([4]), :stuck_behind(tasks([3])), :all_clear([wait_id(5)])]
}

type Change = ended | began_again | got_a_grant | gave_a_grant

test "any change to a wait voids its knot and what's behind it, but no other knot" {
  first = suspicion()
  var rechecked = copy first.seen.waits
  match each(Change.all) {
    :ended => _ = rechecked.swap_remove(task(1))
    :began_again => rechecked[task(1)].id.stamp.serial += 1
    :got_a_grant => rechecked[task(1)].count_grant(task(9))
    :gave_a_grant => rechecked[task(1)].grants_given += 1
  }

  expect first.conclude([], rechecked, Set())
    == [:voided(tasks([1, 2])), deadlock([4]), :voided(tasks([3]))]
}

test "a change behind a knot doesn't void the knot" {
  first = suspicion()
  rechecked = first.seen.waits.filter((waiter, _) => waiter != task(3))
  expect first.conclude([], rechecked, Set())
    == [deadlock([1, 2]), deadlock([4]), :voided(tasks([3]))]
}

test "there's no all clear if a node was silent" {
  first = Suspicion(snapshot_of([wait(5, 1, [9])]))
  expect first.conclude([wait_id(5)], Map(), Set.of([9])) == [:unanswered(Set.of([9]))]
}

test "one finding has all the victims that a deadlock needs" {
  // Task 1 is deadlocked with each of the others.
  seen = snapshot_of([wait(1, 3, [2, 3, 4]), wait(4, 1, [1]), wait(3, 1, [1]), wait(2, 1, [1])])
  expect Suspicion(seen).conclude([], seen.waits, Set()) is [:deadlock(found)]
    and found.stuck == tasks([1, 2, 3, 4])
    and found.victims == [2, 3, 4].map(wait_id)
}

fn tip(stuck: [Int], victim: Int) -> Tip {
  Tip { to: victim, stuck: stuck.map(task), kind: :ordinary([task(victim)]) }
}

test "a larger deadlock doesn't hide a tip, unless it has the tip's victims" {
  var seen = snapshot_of([wait(1, 1, [2]), wait(2, 2, [1, 3]), wait(3, 1, [2])])
  for waiter, edit its_wait in seen.waits { its_wait.shown_stake = :cost(waiter.number) }
  tips = [tip([1, 2, 3], 2), tip([1, 2, 3], 3), tip([2, 3], 2), tip([1, 2], 1), tip([1, 2, 4], 4)]
  expect stuck_sets(Suspicion(seen).conclude([], seen.waits, Set(), tips))
    == [tasks([1, 2, 3]), tasks([1, 2])]
}

test "a tip is only confirmed if its tasks are still stuck on each other" {
  tips = [tip([1, 2], 2)]
  waits = [wait(1, 2, [2, 3]), wait(2, 1, [1]), wait(3, 1, [3])]
  seen = snapshot_of(waits)
  expect stuck_sets(Suspicion(seen).confirm_tips(tips, seen.waits)) == [tasks([1, 2])]
  expect Suspicion(seen).confirm_tips(tips, snapshot_of(waits[1..]).waits).is_empty()
  expect Suspicion(snapshot_of(waits, [grant(2, 1)])).confirm_tips(tips, seen.waits).is_empty()
}

fn stuck_sets(findings: [Finding]) -> List<Set<Task>> {
  findings.filter_map(finding => if finding is :deadlock(found) { found.stuck } else { none })
}

fn protected(take its_wait: Wait) -> Wait { Wait { ..its_wait, shown_stake: :protected } }

// Tasks 1 and 2 are unbreakable, and task 3 is in a cycle with task 1.
fn with_an_unbreakable_pair() -> Snapshot {
  snapshot_of([protected(wait(1, 2, [2, 3])), protected(wait(2, 1, [1])), wait(3, 1, [1])])
}

test "unbreakable deadlocks are separate, even if another task joins them" {
  seen = snapshot_of([
    protected(wait(1, 2, [1, 2])),
    wait(2, 2, [1, 3]),
    protected(wait(3, 2, [2, 3])),
    protected(wait(4, 1, [3])),
  ])

  expect Suspicion(seen).conclude([wait_id(2), wait_id(4)], seen.waits, Set())
    == [:unbreakable(tasks([1])), :unbreakable(tasks([3])), :stuck_behind(tasks([2, 4]))]
}

test "a tip gets no victim behind an unbreakable deadlock that the probe has confirmed" {
  seen = with_an_unbreakable_pair()
  expect Suspicion(seen).conclude([], seen.waits, Set(), [tip([1, 3], 3)])
    == [:unbreakable(tasks([1, 2])), :stuck_behind(tasks([3]))]
}

test "a change voids an unbreakable deadlock, and what's left has victims of its own" {
  seen = with_an_unbreakable_pair()
  rechecked = seen.waits.filter((waiter, _) => waiter != task(2))
  expect Suspicion(seen).conclude([], rechecked, Set()) is [:voided(voided), :deadlock(found)]
    and voided == tasks([1, 2])
    and found.stuck == tasks([1, 3])
    and found.victims == [wait_id(3)]
}

// The rules, step by step, for waits that are all confirmed.
fn verdicts_on(seen: Snapshot) -> List<Finding> {
  var findings = List<Finding>(), left = left_waiting(seen)
  for knot in knots_among(
    seen,
    left.filter(waiter => seen.waits[waiter].shown_stake is :protected),
  ) {
    findings.push(:unbreakable(knot))
    left.remove_all(knot)
  }

  for knot in knots_among(seen, left) {
    findings.push(:deadlock(deadlock_of(seen, knot)))
    left.remove_all(knot)
  }

  if not left.is_empty() { findings.push(:stuck_behind(left)) }
  findings
}

fn is_a_deadlock(finding: Finding) -> Bool { finding is :deadlock(_) | :unbreakable(_) }

test "the unchanged waits have the deadlocks that they'd have if no others were waiting" (
  seed: Int,
) {
  var rng = random.new(seed)
  for size in 1..=20 {
    seen = tangle(edit rng, size)
    expect Suspicion(seen).conclude([], seen.waits, Set()) == verdicts_on(seen)

    waits = seen.waits.filter((_, _) => rng.below(6) > 0)
    expect Suspicion(seen).conclude([], waits, Set()).filter(is_a_deadlock)
      == verdicts_on(Snapshot { ..seen, waits }).filter(is_a_deadlock)
  }
}

// Word for node 0, of some of these waits' tasks.
fn random_tip(edit rng: Rng, seen: Snapshot) -> Tip {
  stuck = seen.waits.keys().filter(_ => rng.below(4) > 0).sorted()
  victims = stuck.filter(_ => rng.below(2) == 0)
  Tip { to: 0, stuck, kind: if victims.is_empty() { :hunch } else { :ordinary(victims) } }
}

// Moves the tasks to two nodes, so that one can have several victims.
fn on_two_nodes(seen: Snapshot) -> Snapshot {
  snapshot_of(seen.waits.map((_, each) => Wait {
    ..each,
    id: WaitId { ..each.id, task: by_parity(each.id.task) },
    awaited: Set.of(each.awaited.map(by_parity)),
  }))
}

fn by_parity(moved: Task) -> Task { Task { ..moved, node: moved.number % 2 } }

test "each deadlock is still stuck when a caller who aborts as it goes comes to it" (seed: Int) {
  var rng = random.new(seed)
  for size in 2..=12 {
    first = Suspicion(on_two_nodes(tangle(edit rng, size)))
    tips = List.filled_by(1 + rng.below(4), _ => random_tip(edit rng, first.seen))
    rechecked = first.seen.waits
    for found in [first.conclude([], rechecked, Set(), tips), first.confirm_tips(tips, rechecked)] {
      var left = copy first.seen
      for each in deadlocks_in(found) {
        expect left_waiting_among(left, each.stuck) == each.stuck
        left.waits.retain(
          (waiter, its_wait) => waiter.node != 0 or not each.victims.has(its_wait.id)
        )
      }
    }
  }
}
