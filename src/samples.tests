// Short ways to write tasks and waits in tests. Task n lives on node n.

import random { Rng }

import ./snapshot { Snapshot }
import ./waits { Grant, Stake, Stamp, Task, Wait, WaitId }

pub fn task(number: Int) -> Task { Task { number, node: number } }

pub fn tasks(numbers: [Int]) -> Set<Task> { Set.of(numbers.map(task)) }

// The stamp of every sample wait.
pub const latest = Stamp { incarnation: 0, serial: 0 }

pub fn wait_id(number: Int) -> WaitId { WaitId { task: task(number), stamp: latest } }

pub fn wait(number: Int, needed: Size, awaited: [Int]) -> Wait {
  Wait { id: wait_id(number), awaited: tasks(awaited), needed }
}

pub fn grant(giver: Int, waiter: Int) -> Grant {
  Grant { giver: task(giver), wait: wait_id(waiter) }
}

pub fn snapshot_of(all_waits: [Wait], grants: [Grant] = []) -> Snapshot {
  Snapshot { waits: Map.of(all_waits, each => (each.id.task, each)), grants: Set.of(grants) }
}

// With so few tasks, generated waits often form cycles.
pub type Number = Int where 0 <= it <= 5
pub data Sketch { waiter: Number, needed: Number, awaited: List<Number> }

pub fn sketched(sketches: [Sketch], grants: [(Number, Number)]) -> Snapshot {
  snapshot_of(
    sketches.map(
      each => wait(each.waiter, min(each.needed, tasks(each.awaited).size), each.awaited)
    ),
    grants.map(((giver, waiter)) => grant(giver, waiter)),
  )
}

// Tasks that each await a few, with any need, stakes that often tie, and a few grants on their way.
pub fn tangle(edit rng: Rng, size: Size) -> Snapshot {
  stakes = [0, 0, 1, 2, -1, Int.min_value(), Int.max_value()].map(cost => Stake.cost(cost))
    + List.filled(rng.below(8), Stake.protected)
  most_awaited = 2 + rng.below(4)
  var seen = Snapshot {}, numbers = List.filled_by(size, number => number)
  rng.shuffle(edit numbers)
  for number in numbers {
    awaited = Set.of(List.filled_by(1 + rng.below(most_awaited), _ => rng.below(size))).keys()
    needed = if rng.below(2) == 0 { awaited.size } else { 1 + rng.below(awaited.size) }
    stake = stakes[rng.below(stakes.size)]
    seen.waits[task(number)] = Wait { ..wait(number, needed, awaited), shown_stake: stake }
    if rng.below(10) == 0 { seen.grants.add(grant(awaited[0], number)) }
  }

  seen
}

// Lets any task proceed that has enough grants, until none can, and returns those that are left.
pub fn left_waiting(seen: Snapshot) -> Set<Task> {
  var waiting = seen.waits.values()
  loop {
    ready = waiting.find_where(
      each => each.needed <= each.awaited.count(giver => {
        waiting.all(other => other.id.task != giver)
          or seen.grants.has(Grant { giver, wait: each.id })
      })
    ) else return Set.of(waiting.map(each => each.id.task))

    _ = waiting.remove(ready)
  }
}

pub fn left_waiting_among(seen: Snapshot, group: Set<Task>) -> Set<Task> {
  left_waiting(Snapshot { ..seen, waits: seen.waits.filter((waiter, _) => group.has(waiter)) })
}
