// The tips that a node has yet to check.

import ./ledger { Ledger }
import ./second_looks { Look }
import ./tips { Tip }

pub type Inbox { entries: Map<Tip, Entry> }

// `look` is the one that it's due, and `kept_until` only matters while its victims are between two
// waits.
type Entry { look: Look, kept_until: MonotonicTime }

pub fn Inbox.new() -> Inbox { Inbox { entries: Map() } }

pub fn Inbox.has(self, tip: Tip) -> Bool { @entries.has(tip) }

pub fn Inbox.is_empty(self) -> Bool { @entries.is_empty() }

pub fn Inbox.tips(self) -> List<Tip> { @entries.keys() }

// A tip that's here already keeps the deeper of the two looks.
pub fn Inbox.add(edit self, tip: Tip, look: Look, kept_until: MonotonicTime) {
  due = @entries.get(tip)?.look else look
  @entries[tip] = Entry { look: if due.depth() > look.depth() { due } else { look }, kept_until }
}

// Most victims' own nodes find them first, and then their tips aren't worth a probe.
fn is_worth_checking(tip: Tip, ledger: Ledger) -> Bool {
  not tip.is_dealt_with(victim => not ledger.is_waiting(victim))
}

// Whether a tip that's due this look is worth checking.
pub spec fn Inbox.has_work(self, look: Look, ledger: Ledger) -> Bool {
  opaque
  any tip, entry in @entries { entry.look == look and is_worth_checking(tip, ledger) }
}

// The deepest look that's due to a tip that's worth checking, or none if there's no such tip.
pub fn Inbox.deepest_look(self, ledger: Ledger) -> Look? {
  claim if result is some(deepest) { @has_work(deepest, ledger) }
  claim every look: Look {
    if @has_work(look, ledger) { result is some(deepest) and look.depth() <= deepest.depth() }
  }

  looks = @entries.filter_map((tip, entry) => {
    if is_worth_checking(tip, ledger) { entry.look } else { none }
  })

  looks.max_by(look => look.depth())
}

// Removes and returns the tips that are due this look, and are worth checking. The largest come
// first, since a whole deadlock's victims may break its parts.
pub fn Inbox.take_tips(edit self, look: Look, ledger: Ledger) -> List<Tip> {
  claim result.is_empty() != (old self).has_work(look, ledger)
  claim every tip in result { (old self).has(tip) }

  var tips = @entries.filter_map((tip, entry) => {
    if entry.look == look and is_worth_checking(tip, ledger) { tip } else { none }
  })

  for tip in tips { @entries.swap_remove(tip) }
  tips.sort_by(tip => -tip.stuck.size)
  tips
}

pub fn Inbox.drop_stale(edit self, ledger: Ledger, now: MonotonicTime) {
  @entries.retain((tip, entry) => now < entry.kept_until or is_worth_checking(tip, ledger))
}
