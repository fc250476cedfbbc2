// Short ways to write tasks and waits in tests. Task n lives on node n.

import ./snapshot { Snapshot }
import ./waits { Grant, Stamp, Task, Wait, WaitId }

pub fn task(number: Int) -> Task { Task { number, node: number } }

pub fn tasks(numbers: [Int]) -> Set<Task> { Set.of(numbers.map(task)) }

// The stamp of every sample wait.
pub const latest = Stamp { incarnation: 0, serial: 0 }

pub fn wait_id(number: Int) -> WaitId { WaitId { task: task(number), stamp: latest } }

pub fn wait(number: Int, needed: Size, awaited: [Int]) -> Wait {
  Wait { id: wait_id(number), awaited: tasks(awaited), needed }
}

pub fn grant(giver: Int, waiter: Int) -> Grant {
  Grant { giver: task(giver), wait: wait_id(waiter) }
}

pub fn snapshot_of(all_waits: [Wait], grants: [Grant] = []) -> Snapshot {
  Snapshot { waits: Map.of(all_waits, each => (each.id.task, each)), grants: Set.of(grants) }
}

// With so few tasks, generated waits often form cycles.
pub type Number = Int where 0 <= it <= 5
pub data Sketch { waiter: Number, needed: Number, awaited: List<Number> }

pub fn sketched(sketches: [Sketch], grants: [(Number, Number)]) -> Snapshot {
  snapshot_of(
    sketches.map(
      each => wait(each.waiter, min(each.needed, tasks(each.awaited).size), each.awaited)
    ),
    grants.map(((giver, waiter)) => grant(giver, waiter)),
  )
}
