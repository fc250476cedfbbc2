// Which tasks lead to which, such as each task to those that await it.

import ./waits { Task }

pub type Links { targets: Map<Task, Set<Task>> }

pub fn Links.new() -> Links { Links { targets: Map() } }

pub spec fn Links.has(self, source: Task, target: Task) -> Bool {
  @targets.get(source) is some(targets) and targets.has(target)
}

pub fn Links.targets_of(self, source: Task) -> read Set<Task>? { @targets.get(source) }

pub fn Links.listed_from(self, source: Task) -> List<Task> {
  claim every target: Task { result.has(target) == @has(source, target) }

  @targets.get(source)?.keys() else []
}

pub fn Links.count_from(self, source: Task) -> Size { @targets.get(source)?.size else 0 }

// Links each of the sources to each of the targets.
pub fn Links.add(edit self, sources: [Task], targets: [Task]) {
  claim every source: Task {
    every target: Task {
      @has(source, target)
        == ((old self).has(source, target) or (sources.has(source) and targets.has(target)))
    }
  }

  for at, task in sources {
    invariant every source: Task {
      every target: Task {
        @has(source, target)
          == ((old self).has(source, target) or (sources[..at].has(source) and targets.has(target)))
      }
    }

    @targets.get_or_insert(task, Set()).extend(targets)
  }
}

// Returns those of `within` that are starts, or that the starts lead to without leaving it. It
// gives up, and returns none, sooner than follow more than `max_links`.
pub fn Links.reach(self, starts: [Task], within: Set<Task>, max_links: Int) -> Set<Task>? {
  var reached = Set<Task>(), pending = copy starts, allowance = max_links - starts.size
  while allowance >= 0 {
    task = pending.pop() else return reached
    if not within.has(task) or not reached.add(task) { continue }
    allowance -= @count_from(task)
    if allowance >= 0 { pending.append(@listed_from(task)) }
  }

  none
}

pub fn Links.reach_all(self, start: Task, within: Set<Task>) -> Set<Task> {
  @reach([start], within, Int.max_value()) else panic("there aren't that many links")
}

pub fn Links.pairs(self) -> List<(Task, Task)> {
  var pairs = List<(Task, Task)>()
  for source, targets in @targets {
    for target in targets { pairs.push((source, target)) }
  }

  pairs
}

pub fn Links.reversed(self) -> Links {
  var reversed = Links()
  for source, targets in @targets { reversed.add(targets.keys(), [source]) }
  reversed
}
