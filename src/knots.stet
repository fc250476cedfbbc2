// Splits the stuck tasks into separate deadlocks, and chooses a task to abort in each.
//
// A knot is a group of stuck tasks that all wait for each other, directly or not, and for no other
// stuck task. It stays stuck until one of its own is aborted, and it's the same group whichever
// task a probe starts from, which is why nodes agree.

import graph

import ./snapshot { Snapshot }
import ./waits { Task, WaitId }

// The victim is the wait to abort, which is that of the highest task in the stuck set.
pub type Deadlock { pub readonly stuck: Set<Task>, pub readonly victim: WaitId }
  claim @stuck.has(@victim.task)
  claim every task in @stuck { task <= @victim.task }

pub proof fn same_stuck_set_has_same_victim(a: Deadlock, b: Deadlock) {
  require a.stuck == b.stuck
  claim a.victim.task == b.victim.task
}

pub fn deadlock_of(seen: Snapshot, take knot: Set<Task>) -> Deadlock {
  claim identical(result.stuck, old knot)
  claim result.victim.stamp == seen.waits[result.victim.task].id.stamp

  task = knot.keys().max() else panic("a knot has at least one task")
  Deadlock { stuck: knot, victim: WaitId { task, stamp: seen.waits[task].id.stamp } }
}

// Returns the knots among the stuck tasks. Each has its tasks in order.
pub fn knots_among(seen: Snapshot, stuck: Set<Task>) -> List<Set<Task>> {
  proved require seen.is_stuck_set(stuck)
  claim every knot in result { seen.is_stuck_set(knot) }
  claim every knot in result {
    every task in knot { stuck.has(task) }
  }

  var edges = List<(Task, Task)>()
  for task in stuck {
    for giver in seen.yet_to_grant(seen.waits[task]) {
      if stuck.has(giver) { edges.push((task, giver)) }
    }
  }

  var knots = List<Set<Task>>()
  for component in graph.strongly_connected_components(stuck.keys(), edges) {
    group = Set.of(component.sorted())
    if awaits_no_other(seen, group, stuck) {
      proof is_stuck_by_itself(seen, group, stuck)
      knots.push(group)
    }
  }

  knots
}

// Whether the group is a part of `stuck` that awaits nothing from the rest of it.
fn awaits_no_other(seen: Snapshot, group: Set<Task>, stuck: Set<Task>) -> Bool {
  claim if result { is_closed(seen, group, stuck) }

  group.all(task => {
    stuck.has(task)
      and seen.yet_to_grant(seen.waits[task]).all(giver => group.has(giver) or not stuck.has(giver))
  })
}

spec fn is_closed(seen: Snapshot, group: Set<Task>, stuck: Set<Task>) -> Bool {
  every task in group {
    stuck.has(task) and seen.waits.get(task) is some(wait) and every giver in wait.awaited {
      group.has(giver) or not stuck.has(giver) or seen.has_granted(giver, wait)
    }
  }
}

proof fn is_stuck_by_itself(seen: Snapshot, group: Set<Task>, stuck: Set<Task>) {
  require seen.is_stuck_set(stuck), is_closed(seen, group, stuck)
  claim seen.is_stuck_set(group)
}
