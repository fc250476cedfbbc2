// Which tasks lead to which, such as each task to those that await it.

import ./waits { Task }

pub type Links { targets: Map<Task, Set<Task>> }

pub fn Links.new() -> Links { Links { targets: Map() } }

pub spec fn Links.has(self, source: Task, target: Task) -> Bool {
  @targets.get(source) is some(targets) and targets.has(target)
}

pub fn Links.targets_of(self, source: Task) -> read Set<Task>? { @targets.get(source) }

// Links each of the sources to each of the targets.
pub fn Links.add(edit self, sources: [Task], targets: [Task]) {
  claim every source: Task {
    every target: Task {
      @has(source, target)
        == ((old self).has(source, target) or (sources.has(source) and targets.has(target)))
    }
  }

  for at, task in sources {
    invariant every source: Task {
      every target: Task {
        @has(source, target)
          == ((old self).has(source, target) or (sources[..at].has(source) and targets.has(target)))
      }
    }

    @targets.get_or_insert(task, Set()).extend(targets)
  }
}
