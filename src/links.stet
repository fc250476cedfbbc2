// Which tasks lead to which, such as each task to those that await it.

import ./waits { Task }

pub type Links { targets: Map<Task, Set<Task>> }

pub fn Links.new() -> Links { Links { targets: Map() } }

pub spec fn Links.has(self, source: Task, target: Task) -> Bool {
  @targets.get(source) is some(targets) and targets.has(target)
}

pub fn Links.targets_of(self, source: Task) -> read Set<Task>? { @targets.get(source) }

pub fn Links.listed_from(self, source: Task) -> List<Task> {
  claim every target: Task { result.has(target) == @has(source, target) }

  @targets.get(source)?.keys() else []
}

pub fn Links.count_from(self, source: Task) -> Size { @targets.get(source)?.size else 0 }

// Links each of the sources to each of the targets.
pub fn Links.add(edit self, sources: [Task], targets: [Task]) {
  claim every source: Task {
    every target: Task {
      @has(source, target)
        == ((old self).has(source, target) or (sources.has(source) and targets.has(target)))
    }
  }

  for at, task in sources {
    invariant every source: Task {
      every target: Task {
        @has(source, target)
          == ((old self).has(source, target) or (sources[..at].has(source) and targets.has(target)))
      }
    }

    @targets.get_or_insert(task, Set()).extend(targets)
  }
}

// Whether the group has those of `within` that are starts, or that one of its own tasks links to.
pub spec fn Links.is_closure(self, group: Set<Task>, starts: [Task], within: Set<Task>) -> Bool {
  (every start in starts { group.has(start) or not within.has(start) }) and every source in group {
    every target in within {
      if @has(source, target) { group.has(target) }
    }
  }
}

// Whether the starts lead to this task without leaving `within`.
pub spec fn Links.leads_to(self, starts: [Task], task: Task, within: Set<Task>) -> Bool {
  opaque
  every group: Set<Task> {
    if @is_closure(group, starts, within) { group.has(task) }
  }
}

pub data Search { reached: Set<Task>, is_complete: Bool }

// Finds those of `within` that are starts, or that the starts lead to without leaving it, nearest
// first. It stops short sooner than follow more than `max_links`.
pub fn Links.search(self, starts: [Task], within: Set<Task>, max_links: Int) -> Search {
  claim every task in result.reached { within.has(task) and @leads_to(starts, task, within) }
  claim if result.is_complete { @is_closure(result.reached, starts, within) }

  var reached = Set<Task>(), met = copy starts, at = 0
  while at < met.size {
    invariant every task in starts { met.has(task) }
    invariant every task in met {
      if within.has(task) { @leads_to(starts, task, within) }
    }

    invariant every task: Task {
      reached.has(task) == (within.has(task) and met[..at].has(task))
    }

    invariant every source in reached {
      every target: Task {
        if @has(source, target) { met.has(target) }
      }
    }

    task = met[at]
    at += 1
    if not within.has(task) or not reached.add(task) { continue }
    targets = @targets.get(task) else continue
    if met.size + targets.size > max_links { return Search { reached, is_complete: false } }
    met.append(targets.keys())
  }

  Search { reached, is_complete: true }
}

pub fn Links.reach(self, start: Task, within: Set<Task>) -> Set<Task> {
  claim every task in result { within.has(task) and @leads_to([start], task, within) }
  claim @is_closure(result, [start], within)

  search = @search([start], within, Int.max_value())
  if not search.is_complete { panic("there aren't that many links") }
  search.reached
}

pub fn Links.pairs(self) -> List<(Task, Task)> {
  var pairs = List<(Task, Task)>()
  for source, targets in @targets {
    for target in targets { pairs.push((source, target)) }
  }

  pairs
}

pub fn Links.reversed(self) -> Links {
  claim every one: Task {
    every other: Task { result.has(one, other) == @has(other, one) }
  }

  var reversed = Links()
  for source, targets in @targets {
    invariant every one: Task {
      every other: Task {
        reversed.has(one, other) == (@has(other, one) and not _rest.has(other))
      }
    }

    reversed.add(targets.keys(), [source])
  }

  reversed
}
