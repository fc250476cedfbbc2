// What a node checks again by itself, after a wait has changed between a probe's two checks.
//
// The checks may only have been so far apart because of other waits. So the node tips itself off
// about what looked stuck, and a probe for those tips alone takes just two rounds. One slow node
// can stretch those too, so each further look leaves out the slowest, until none is left.

import ./findings { Finding, Suspicion, deadlocks_in }
import ./outcome { Outcome }
import ./tips { Tip }
import ./waits { NodeId, Task, Wait }

// Returns the tips to give a quicker look. `looks` is how many the probe's own tips had had before.
pub fn next_look(ended: Outcome, looks: Size) -> List<Tip> {
  if looks == 0 { return without_nodes(ended.voided_tips, ended.silent) }
  if ended.voided_tips.is_empty() and ended.silent.is_empty() { return [] }

  // The rest come too, since their tasks may just have been backing off.
  without_nodes(ended.voided_tips + unconfirmed(ended), slowest_nodes(ended))
}

fn slowest_nodes(ended: Outcome) -> Set<NodeId> {
  if ended.silent.is_empty() and ended.slowest is some(node) {
    Set.of([node])
  } else {
    ended.silent
  }
}

// Returns those of a probe's tips that a changed wait has voided, and a hunch for each finding that
// one has.
pub fn voided_tips(
  checked: [Tip],
  found: [Finding],
  node: NodeId,
  first: Suspicion,
  rechecked: Map<Task, Wait>,
) -> List<Tip> {
  checked.filter(tip => was_voided(tip, first, rechecked))
    + hunches_from(found, node).filter(tip => was_voided(tip, first, rechecked))
}

fn hunches_from(found: [Finding], node: NodeId) -> List<Tip> {
  found.filter_map(finding => {
    :voided(tasks) = finding else return none
    Tip { to: node, stuck: tasks.keys().sorted(), kind: :hunch }
  })
}

// Whether some of a tip's tasks looked stuck on each other, and one of those has changed.
fn was_voided(tip: Tip, first: Suspicion, rechecked: Map<Task, Wait>) -> Bool {
  suspects = tip.stuck.filter(task => first.suspects.has(task))
  changed = suspects.filter(task => {
    not (rechecked.get(task) is some(later) and later.is_same_but_for_stake(first.seen.waits[task]))
  })

  not changed.is_empty() and first.seen.stuck_among(Set.of(suspects)).has_any(Set.of(changed))
}

// The probe's tips that have no task in any of its deadlocks.
pub fn unconfirmed(ended: Outcome) -> List<Tip> {
  confirmed = Set.of(deadlocks_in(ended.findings).flat_map(each => each.stuck.keys()))
  ended.checked_tips.filter(tip => not tip.stuck.any(task => confirmed.has(task)))
}

// What's left of each tip is only a hunch, if it has lost any tasks.
fn without_nodes(tips: [Tip], nodes: Set<NodeId>) -> List<Tip> {
  tips.filter_map(tip => {
    kept = tip.stuck.filter(task => not nodes.has(task.node))
    if kept.is_empty() { return none }
    if kept.size == tip.stuck.size { tip } else { Tip { to: tip.to, stuck: kept, kind: :hunch } }
  })
}
