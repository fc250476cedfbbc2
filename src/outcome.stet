// All that a probe leaves behind when it ends.

import ./findings { Finding }
import ./tips { Tip }
import ./waits { NodeId, Task }

pub data Outcome {
  is_for_long_waits: Bool,
  findings: List<Finding>,
  // The word to send of its deadlocks and disputes. Some may be for the probe's own node.
  new_tips: List<Tip>,
  // The tips that it began with.
  checked_tips: List<Tip>,
  // Those of them that a changed wait voided, and a hunch for each finding that one did.
  voided_tips: List<Tip>,
  // The tasks that it began with or was led to, whether they were waiting or not.
  met: Set<Task>,
  silent: Set<NodeId>,
  // The node whose first answer came last. That's the probe's own if no other answered.
  slowest: NodeId?,
}
