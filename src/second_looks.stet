// What a node checks again by itself, after a wait has changed between a probe's two checks.
//
// The checks may only have been so far apart because of other waits. So the node tips itself off
// about what looked stuck, and a probe for those tips alone takes just two rounds. One slow node
// can stretch those too, so each further look leaves out the slowest, until none is left.

import random { Rng }

import ./findings { Finding, Suspicion, deadlocks_in }
import ./outcome { Outcome }
import ./tips { Tip }
import ./waits { NodeId, Task, Wait }

// A second look can come a steady time after its deadlock was seen, when a task that backs off is
// never waiting. No fixed number of tries would cover that, so a node gives up after one miss in
// this many. The odds are short, since each try takes a probe. These add one on average.
const missed_look_odds = 2

// Which look a tip is due. The tips that are due the same look share a probe, and the deepest go
// first, so that those that have shed their slow nodes aren't held up by those that haven't.
pub type Look = first | second(Depth)

// How many looks have been voided, or met a silent node, on the way to this one.
pub type Depth = Size where it >= 1

pub fn Look.depth(self) -> Size {
  match self {
    :first => 0
    :second(depth) => depth
  }
}

// A probe of long waits could be due at every tick, so one second look at a time may go before it.
pub fn Look.goes_before_long_waits(self, latest: Look) -> Bool {
  self is :second(_) and latest is :first
}

// Returns the second look that follows a probe, if any does, and the tips that are due it. `taken`
// is the look that the probe took.
pub fn next_look(
  ended: Outcome,
  taken: Look,
  edit rng: Rng,
  has_long_waits: fn() -> Bool,
) -> (Look, List<Tip>)? {
  narrowed = narrowed_tips(ended, taken)
  if not narrowed.is_empty() { return (:second(taken.depth() + 1), narrowed) }

  // A miss is only tried again while some wait here is long, so that word dies down.
  if taken is :first or not has_long_waits() or rng.below(missed_look_odds) == 0 { return none }
  (taken, unconfirmed(ended))
}

// The tips that a quicker look might confirm.
fn narrowed_tips(ended: Outcome, taken: Look) -> List<Tip> {
  if taken is :first { return without_nodes(ended.voided_tips, ended.silent) }
  if ended.voided_tips.is_empty() and ended.silent.is_empty() { return [] }

  // The rest come too, since their tasks may just have been backing off.
  without_nodes(ended.voided_tips + unconfirmed(ended), slowest_nodes(ended))
}

fn slowest_nodes(ended: Outcome) -> Set<NodeId> {
  if ended.silent.is_empty() and ended.slowest is some(node) {
    Set.of([node])
  } else {
    ended.silent
  }
}

// Returns those of a probe's tips that a changed wait has voided, and a hunch for each finding that
// one has.
pub fn voided_tips(
  checked: [Tip],
  found: [Finding],
  node: NodeId,
  first: Suspicion,
  rechecked: Map<Task, Wait>,
) -> List<Tip> {
  checked.filter(tip => was_voided(tip, first, rechecked))
    + hunches_from(found, node).filter(tip => was_voided(tip, first, rechecked))
}

fn hunches_from(found: [Finding], node: NodeId) -> List<Tip> {
  found.filter_map(finding => {
    :voided(tasks) = finding else return none
    Tip { to: node, stuck: tasks.keys().sorted(), kind: :hunch }
  })
}

// Whether some of a tip's tasks looked stuck on each other, and one of those has changed.
fn was_voided(tip: Tip, first: Suspicion, rechecked: Map<Task, Wait>) -> Bool {
  suspects = tip.stuck.filter(task => first.suspects.has(task))
  changed = suspects.filter(task => {
    not (rechecked.get(task) is some(later) and later.is_same_but_for_stake(first.seen.waits[task]))
  })

  not changed.is_empty() and first.seen.stuck_among(Set.of(suspects)).has_any(Set.of(changed))
}

// The probe's tips that have no task in any of its deadlocks.
fn unconfirmed(ended: Outcome) -> List<Tip> {
  confirmed = Set.of(deadlocks_in(ended.findings).flat_map(each => each.stuck.keys()))
  ended.checked_tips.filter(tip => not tip.stuck.any(task => confirmed.has(task)))
}

// What's left of each tip is only a hunch, if it has lost any tasks.
fn without_nodes(tips: [Tip], nodes: Set<NodeId>) -> List<Tip> {
  tips.filter_map(tip => {
    kept = tip.stuck.filter(task => not nodes.has(task.node))
    if kept.is_empty() { return none }
    if kept.size == tip.stuck.size { tip } else { Tip { to: tip.to, stuck: kept, kind: :hunch } }
  })
}
