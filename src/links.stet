// Which tasks lead to which, such as each task to those that await it.

import ./waits { Task }

pub type Links { targets: Map<Task, Set<Task>> }

pub fn Links.new() -> Links { Links { targets: Map() } }

pub spec fn Links.has(self, source: Task, target: Task) -> Bool {
  @targets.get(source) is some(targets) and targets.has(target)
}

pub fn Links.targets_of(self, source: Task) -> read Set<Task>? { @targets.get(source) }

pub fn Links.listed_from(self, source: Task) -> List<Task> {
  claim every target: Task { result.has(target) == @has(source, target) }

  @targets.get(source)?.keys() else []
}

pub fn Links.count_from(self, source: Task) -> Size { @targets.get(source)?.size else 0 }

// Links each of the sources to each of the targets.
pub fn Links.add(edit self, sources: [Task], targets: [Task]) {
  claim every source: Task {
    every target: Task {
      @has(source, target)
        == ((old self).has(source, target) or (sources.has(source) and targets.has(target)))
    }
  }

  for at, task in sources {
    invariant every source: Task {
      every target: Task {
        @has(source, target)
          == ((old self).has(source, target) or (sources[..at].has(source) and targets.has(target)))
      }
    }

    @targets.get_or_insert(task, Set()).extend(targets)
  }
}

pub data Search { reached: Set<Task>, is_complete: Bool }

// Finds those of `within` that are starts, or that the starts lead to without leaving it, nearest
// first. It stops short sooner than follow more than `max_links`.
pub fn Links.search(self, starts: [Task], within: Set<Task>, max_links: Int) -> Search {
  var reached = Set<Task>(), met = copy starts, at = 0
  while at < met.size {
    task = met[at]
    at += 1
    if not within.has(task) or not reached.add(task) { continue }
    targets = @targets.get(task) else continue
    if met.size + targets.size > max_links { return Search { reached, is_complete: false } }
    for target in targets { met.push(target) }
  }

  Search { reached, is_complete: true }
}

pub fn Links.reach(self, start: Task, within: Set<Task>) -> Set<Task> {
  search = @search([start], within, Int.max_value())
  if not search.is_complete { panic("there aren't that many links") }
  search.reached
}

pub fn Links.pairs(self) -> List<(Task, Task)> {
  var pairs = List<(Task, Task)>()
  for source, targets in @targets {
    for target in targets { pairs.push((source, target)) }
  }

  pairs
}

pub fn Links.reversed(self) -> Links {
  var reversed = Links()
  for source, targets in @targets { reversed.add(targets.keys(), [source]) }
  reversed
}
