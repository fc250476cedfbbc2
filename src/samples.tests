// Short ways to write tasks and waits in tests. Task n lives on node n.

import ./waits { Grant, Stamp, Task, Wait, WaitId }

pub fn task(number: Int) -> Task { Task { number, node: number } }

pub fn tasks(numbers: [Int]) -> Set<Task> { Set.of(numbers.map(task)) }

pub fn wait_id(number: Int) -> WaitId {
  WaitId { task: task(number), stamp: Stamp { incarnation: 0, serial: 0 } }
}

pub fn wait(number: Int, needed: Size, awaited: [Int]) -> Wait {
  Wait { id: wait_id(number), awaited: tasks(awaited), needed }
}

pub fn grant(giver: Int, waiter: Int) -> Grant {
  Grant { giver: task(giver), wait: wait_id(waiter) }
}
