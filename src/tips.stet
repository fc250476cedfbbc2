// A tip is word of some tasks that a node should check for a deadlock.
//
// Only a victim's own node can abort it, and that node never probes a wait that stays brief. So a
// node that confirms a deadlock sends ordinary word to its victims' nodes. If they choose other
// victims, they reply with pinned word, and if that doesn't settle it, with word of a dispute. A
// node also gives itself a hunch about tasks that it failed to confirm.

import ./knots { Deadlock }
import ./snapshot { Snapshot }
import ./waits { NodeId, Task, WaitId }

// The lists are in order, so that the same word from several nodes is one tip.
pub data Tip { to: NodeId, stuck: List<Task>, kind: Kind }

pub type Kind =
  // The sender has confirmed that the tasks are a deadlock, with these victims.
  | ordinary(victims: List<Task>)
  // The same, but it's only about these waits. Any other tip is about whatever waits its tasks have
  // when it's checked.
  | pinned(victims: List<Task>, waits: List<WaitId>)
  // The deadlock's victims have been changing with its stakes, which are to be held. See
  // disputes.stet.
  | dispute(Dispute)
  // The tasks only looked stuck. This is never sent to another node. See second_looks.stet.
  | hunch

// It counts the waits that have been read as protected since the hold began.
pub data Dispute { protected_count: Size }

// Whether its receiver has tasks that it may have to abort, and they're all out of the way.
pub fn Tip.is_dealt_with(self, is_gone: fn(Task) -> Bool) -> Bool {
  candidates = match @kind {
    :ordinary(victims) | :pinned(victims, _) => victims[..]
    :dispute(_) | :hunch => @stuck[..]
  }

  candidates.any(task => task.node == @to)
    and candidates.all(task => task.node != @to or is_gone(task))
}

pub spec fn Tip.names(self, task: Task) -> Bool {
  opaque
  @stuck.has(task) or (@kind is :pinned(_, pinned) and any wait in pinned { wait.task == task })
}

// The tasks that it's still about, now that they have these waits.
pub fn Tip.tasks_in(self, seen: Snapshot) -> List<Task> {
  claim every task in result { @names(task) }

  :pinned(_, pinned) = @kind else return @stuck
  pinned.filter(wait => seen.waits.get(wait.task)?.id == wait).map(wait => wait.task)
}

// Returns the tips to send for a probe's deadlocks, where `heard` are the tips that it checked.
//
// If a tip's own tasks now give other victims, one has probably waited anew. It could do so
// forever, and keep two nodes each choosing the other's task. So the reply is pinned, which leaves
// that task out if it waits anew again. Each tip thus leads only to smaller ones, or once to a
// pinned one and from that to a dispute, so word dies down.
pub fn tips_from(
  deadlocks: [Deadlock],
  seen: Snapshot,
  heard: [Tip],
  is_for_long_waits: Bool,
) -> List<Tip> {
  heard_of = heard.filter(tip => tip.kind is not :hunch).group_by(tip => tip.stuck)
  var tips = List<Tip>()
  for found in deadlocks {
    stuck = found.stuck.keys()
    victims = found.victims.map(victim => victim.task)
    nodes = Set.of(victims.map(victim => victim.node))
    if is_for_long_waits or not heard_of.has(stuck) {
      tips.append(nodes.map(to => Tip { to, stuck, kind: :ordinary(victims) }))
    }

    if heard_of.get(stuck) is some(same)
        and same.any(tip => tip.kind is :ordinary(named) and named != victims) {
      pinned = stuck.map(task => seen.waits[task].id)
      tips.append(nodes.map(to => Tip { to, stuck, kind: :pinned(victims, pinned) }))
    }
  }

  tips
}
