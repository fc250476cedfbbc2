// Word of a deadlock that one node has confirmed, for a victim's node to confirm afresh.
//
// Only a victim's own node can abort it, and that node never probes a wait that stays brief. It may
// confirm less than it was told of, and then has to tell the nodes of the victims that it chose.

import ./knots { Deadlock }
import ./snapshot { Snapshot }
import ./waits { NodeId, Task, WaitId }

// The lists are in order, so that the same word from several nodes is one tip.
pub data Tip {
  to: NodeId,
  stuck: List<Task>,
  // It's empty if the sender can't say.
  victims: List<Task> = [],
  // A pinned tip is only about these waits. Any other is about whatever waits its tasks have when
  // it's checked.
  pinned: List<WaitId>? = none,
  dispute: Dispute? = none,
}

// Marks word of a deadlock whose victims have been changing with its stakes, which are to be held.
// It counts the waits that have been read as protected since the hold began.
pub data Dispute { protected_count: Size }

// Whether it's a node's word to itself of tasks that only looked stuck.
pub fn Tip.is_a_hunch(self) -> Bool { @victims.is_empty() and @dispute is none }

// Whether its receiver has tasks that it may have to abort, and they're all out of the way.
pub fn Tip.is_dealt_with(self, is_gone: fn(Task) -> Bool) -> Bool {
  candidates = if @victims.is_empty() { @stuck[..] } else { @victims[..] }
  candidates.any(task => task.node == @to)
    and candidates.all(task => task.node != @to or is_gone(task))
}

pub spec fn Tip.names(self, task: Task) -> Bool {
  opaque
  @stuck.has(task) or (@pinned is some(pinned) and any wait in pinned { wait.task == task })
}

// The tasks that it's still about, now that they have these waits.
pub fn Tip.tasks_in(self, seen: Snapshot) -> List<Task> {
  claim every task in result { @names(task) }

  pinned = @pinned else return @stuck
  pinned.filter(wait => seen.waits.get(wait.task)?.id == wait).map(wait => wait.task)
}

// Returns the tips to send for a probe's deadlocks, where `heard` are the tips that it checked.
//
// If a tip's own tasks now give other victims, one has probably waited anew. It could do so
// forever, and keep two nodes each choosing the other's task. So the reply is pinned, which leaves
// that task out if it waits anew again. Each tip thus leads only to smaller ones, or once to a
// pinned one and from that to a dispute, so word dies down.
pub fn tips_from(
  deadlocks: [Deadlock],
  seen: Snapshot,
  heard: [Tip],
  is_for_long_waits: Bool,
) -> List<Tip> {
  heard_of = heard.filter(tip => not tip.is_a_hunch()).group_by(tip => tip.stuck)
  var tips = List<Tip>()
  for found in deadlocks {
    stuck = found.stuck.keys()
    victims = found.victims.map(victim => victim.task)
    nodes = Set.of(victims.map(victim => victim.node))
    if is_for_long_waits or not heard_of.has(stuck) {
      tips.append(nodes.map(to => Tip { to, stuck, victims }))
    }

    if heard_of.get(stuck) is some(same)
        and same.any(tip => tip.pinned is none and tip.dispute is none and tip.victims != victims) {
      pinned = stuck.map(task => seen.waits[task].id)
      tips.append(nodes.map(to => Tip { to, stuck, victims, pinned }))
    }
  }

  tips
}
