// Word of a deadlock that one node has confirmed, for a victim's node to confirm afresh.
//
// Only a victim's own node can abort it, and that node never probes a wait that stays brief. It may
// confirm less than it was told of, and then has to tell the nodes of the victims that it chose.

import ./knots { Deadlock }
import ./waits { NodeId, Task }

// Both lists are in order, so that the same word from several nodes is one tip.
pub data Tip { to: NodeId, stuck: List<Task>, victims: List<Task> }

// The victims on the node that it's for.
pub fn Tip.own_victims(self) -> List<Task> { @victims.filter(victim => victim.node == @to) }

// Returns the tips to send for a probe's deadlocks, where `heard` are the tips that it checked. A
// probe for tips alone only sends word of smaller deadlocks than those, so word dies down.
pub fn tips_from(deadlocks: [Deadlock], heard: [Tip], is_for_long_waits: Bool) -> List<Tip> {
  known = Set.of(heard.map(tip => tip.stuck))
  var tips = List<Tip>()
  for found in deadlocks {
    stuck = found.stuck.keys()
    victims = found.victims.map(victim => victim.task)
    if not is_for_long_waits and known.has(stuck) { continue }
    for to in Set.of(victims.map(victim => victim.node)) { tips.push(Tip { to, stuck, victims }) }
  }

  tips
}
