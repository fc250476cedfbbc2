// How a tip is laid out in a message. Nodes that are already running read this layout, so it can't
// follow Tip's.

import ./tips { Dispute, Kind, Tip }
import ./waits { NodeId, Task, WaitId }

pub data PackedTip {
  to: NodeId,
  stuck: List<Task>,
  victims: List<Task> = [],
  pinned: List<WaitId>? = none,
  dispute: Dispute? = none,
}

pub fn pack(take tip: Tip) -> PackedTip {
  claim unpack(result) == old tip or ((old tip).kind is :ordinary(named) and named.is_empty())

  Tip { to, stuck, kind } = take tip
  match take kind {
    :ordinary(victims) => PackedTip { to, stuck, victims }
    :pinned(victims, pinned) => PackedTip { to, stuck, victims, pinned }
    :dispute(dispute) => PackedTip { to, stuck, dispute }
    :hunch => PackedTip { to, stuck }
  }
}

pub fn unpack(take packed: PackedTip) -> Tip {
  PackedTip { to, stuck, victims, pinned, dispute } = take packed
  if dispute is some(its_dispute) { return Tip { to, stuck, kind: :dispute(its_dispute) } }
  kind: Kind = match take pinned {
    some(its_waits) => :pinned(victims, its_waits)
    none => if victims.is_empty() { :hunch } else { :ordinary(victims) }
  }

  Tip { to, stuck, kind }
}
