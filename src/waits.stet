// Tasks, the waits that block them, and the grants that satisfy those waits.

import bytes { Bytes }
import json { Json }

pub type NodeId = Int

// A task lives on one node, and its number only has to be unique there. Tasks are ordered by
// number and then by node.
pub data Task { number: Int, node: NodeId }

pub Task is Ordered
pub Task is Bytes, Json

pub Task is Shown {
  fn text(self) -> Text { "task {@number} on node {@node}" }
}

// Tells one of a node's waits or questions from all its others, even those from before a restart.
pub data Stamp { incarnation: Int, serial: Int }

// Whether a node gave out this stamp since `latest` was its latest, or has restarted in between.
pub fn Stamp.is_newer_than(self, latest: Stamp) -> Bool {
  @incarnation != latest.incarnation or @serial > latest.serial
}

// Names one wait of one task, so that a late grant or finding can't be taken for the task's next.
pub data WaitId { task: Task, stamp: Stamp }

pub WaitId is Bytes, Json

pub data Grant { giver: Task, wait: WaitId }

// How many of the awaited tasks have to grant a wait.
pub type Need = all | any | at_least(Int)

pub spec fn Need.count_among(self, task_count: Int) -> Int {
  if self is :at_least(count) { count } else if self is :any { 1 } else { task_count }
}

// Returns none for a need that's negative, or more than so many tasks could meet.
pub fn Need.out_of(self, task_count: Size) -> Size? {
  needed = match self {
    :all => task_count
    :any => 1
    :at_least(count) => count
  }

  if 0 <= needed <= task_count { needed } else { none }
}

// What aborting a wait would lose. Costs are only compared, so they can be in any unit.
pub type Stake = cost(Int) | protected

// What's left of a wait: it takes `needed` more grants, each from another of the `awaited` tasks.
pub data Wait {
  id: WaitId,
  awaited: Set<Task>,
  needed: Size,
  // A task that gives a grant while it waits isn't standing still, so that changes its wait too.
  grants_given: Size = 0,
  // The stake that its node shows to probes. That's the last that it was given, except in a hold.
  shown_stake: Stake = :cost(0),
  // Whether it has been given another stake, which a hold is keeping back.
  is_outdated: Bool = false,
}

// Nodes that are already running know the field by this name.
pub Wait is Bytes { shown_stake as "stake" }

pub fn Wait.is_same_but_for_stake(self, other: Wait) -> Bool {
  @id == other.id
    and @awaited == other.awaited
    and @needed == other.needed
    and @grants_given == other.grants_given
}

pub spec fn Wait.with_stake_of(self, other: Wait) -> Wait {
  Wait { ..self, shown_stake: other.shown_stake, is_outdated: other.is_outdated }
}

// Whether this is what's left of `before`, once each awaited task among these givers has counted
// once.
pub spec fn Wait.has_counted(self, before: Wait, grants: [Grant]) -> Bool {
  @id == before.id
    and @shown_stake == before.shown_stake
    and @is_outdated == before.is_outdated
    and @needed == max(before.needed - (before.awaited.size - @awaited.size), 0)
    and every giver: Task {
      @awaited.has(giver)
        == (before.awaited.has(giver) and not grants.has(Grant { giver, wait: @id }))
    }
}

// Counts a grant, unless the giver isn't awaited or has been counted already.
pub fn Wait.count_grant(edit self, giver: Task) {
  claim @id == old @id and @shown_stake == old @shown_stake
  claim every task: Task {
    @awaited.has(task) == (task != giver and (old @awaited).has(task))
  }

  claim @needed == if (old @awaited).has(giver) { max(old @needed - 1, 0) } else { old @needed }

  if @awaited.swap_remove(giver) and @needed > 0 { @needed -= 1 }
}
