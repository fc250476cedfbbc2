// The tips that a node has yet to check.

import ./ledger { Ledger }
import ./tips { Tip }

pub type Inbox { entries: Map<Tip, Entry> }

// `looks` counts the probes that have already tried it, and `kept_until` only matters while its
// victims are between two waits.
type Entry { looks: Size, kept_until: MonotonicTime }

pub fn Inbox.new() -> Inbox { Inbox { entries: Map() } }

pub fn Inbox.has(self, tip: Tip) -> Bool { @entries.has(tip) }

pub fn Inbox.is_empty(self) -> Bool { @entries.is_empty() }

pub fn Inbox.tips(self) -> List<Tip> { @entries.keys() }

pub fn Inbox.add(edit self, tip: Tip, looks: Size, kept_until: MonotonicTime) {
  @entries[tip] = Entry { looks: max(looks, @entries.get(tip)?.looks else 0), kept_until }
}

// Most victims' own nodes find them first, and then their tips aren't worth a probe.
fn is_worth_checking(tip: Tip, ledger: Ledger) -> Bool {
  not tip.is_dealt_with(victim => not ledger.is_waiting(victim))
}

// Whether a tip that has had this many looks is worth another.
pub spec fn Inbox.has_work(self, looks: Size, ledger: Ledger) -> Bool {
  opaque
  any tip, entry in @entries { entry.looks == looks and is_worth_checking(tip, ledger) }
}

// The most looks that a tip that's worth checking has had, or none if there's no such tip.
pub fn Inbox.most_looks(self, ledger: Ledger) -> Size? {
  claim if result is some(most) { @has_work(most, ledger) }
  claim every looks: Size {
    if @has_work(looks, ledger) { result is some(most) and looks <= most }
  }

  @entries
    .filter_map((tip, entry) => if is_worth_checking(tip, ledger) { entry.looks } else { none })
    .max()
}

// Removes and returns the tips that have had this many looks, and are worth another. The largest
// come first, since a whole deadlock's victims may break its parts.
pub fn Inbox.take_tips(edit self, looks: Size, ledger: Ledger) -> List<Tip> {
  claim result.is_empty() != (old self).has_work(looks, ledger)
  claim every tip in result { (old self).has(tip) }

  var tips = @entries.filter_map((tip, entry) => {
    if entry.looks == looks and is_worth_checking(tip, ledger) { tip } else { none }
  })

  for tip in tips { @entries.swap_remove(tip) }
  tips.sort_by(tip => -tip.stuck.size)
  tips
}

pub fn Inbox.drop_stale(edit self, ledger: Ledger, now: MonotonicTime) {
  @entries.retain((tip, entry) => now < entry.kept_until or is_worth_checking(tip, ledger))
}
