// Times one probe of a great many waits on one node, and checks the victims that it chooses. An
// argument sets the number of tasks, which has to be even.

import deadlock { Detector, Need, Task }

// In a row, each task awaits both its neighbors, and in a loose row either. A ladder is pairs that
// each await the next pair. In a pool, task 1 awaits any of the others, which each await it.
type Shape = ring | shuffled_ring | row | loose_row | ladder | pool

fn Shape.awaited_by(self, number: Int, size: Size) -> List<Int> {
  match self {
    :ring | :shuffled_ring => [number % size + 1]
    :row | :loose_row => [number - 1, number + 1].filter(other => 1 <= other <= size)
    :ladder if number % 2 == 0 => [number - 1]
    :ladder => [number + 1, number + 2].filter(other => other <= size)
    :pool if number == 1 => List.filled_by(size - 1, at => at + 2)
    :pool => [1]
  }
}

fn Shape.cost_of(self, number: Int) -> Int {
  match self {
    :ring => number
    :shuffled_ring => if number == 1 { -1 } else { Random.below(1 << 50) }
    :row | :loose_row | :ladder | :pool => 0
  }
}

// The victims of each deadlock.
fn Shape.victims(self, size: Size) -> List<List<Int>> {
  match self {
    :ring | :shuffled_ring => [[1]]
    :row => [List.filled_by(size / 2, at => 2 * at + 2)]
    :ladder => List.filled_by(size / 2, at => List.filled(1, 2 * at + 2))
    :loose_row | :pool => [[size]]
  }
}

fn task(number: Int) -> Task { Task { number, node: 0 } }

fn main() {
  size = match Env.args() {
    [count] => Size(count.to_int() else panic("the argument is a number of tasks"))
    else => 100_000
  }

  for shape in Shape.all {
    now = Clock.monotonic()
    var detector = Detector(0, incarnation: 0)
    need: Need = if shape is :loose_row | :pool { :any } else { :all }
    for number in 1..=size {
      awaited = shape.awaited_by(number, size).map(task)
      _ = detector.begin_wait(task(number), need, awaited, now, :cost(shape.cost_of(number)))
    }

    start = Clock.monotonic()
    findings = detector.tick(now + 1s).findings
    elapsed = Clock.monotonic() - start
    Console.print("{shape.name} of {size} tasks: {elapsed}")
    victims = findings.map(finding => {
      :deadlock(found) = finding else panic("every task is in a deadlock")
      found.victims.map(victim => victim.task.number)
    })

    if victims != shape.victims(size) { panic("those are the wrong victims") }
    if size <= 100_000 and elapsed >= 10s { panic("that's too slow") }
  }
}
