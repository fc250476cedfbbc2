// Which of this node's tasks have their stakes held, because of a dispute.
//
// A hold has to last until each of the deadlock's nodes has checked it again, and a node may be
// busy with another probe for any length of time. So a node keeps asking for the hold until it's
// done. A request runs out unless it's renewed, in case its node has gone or the last one was lost.

import ./waits { NodeId, Stake, Task }

// It replaces its sender's earlier requests, so one with no tasks withdraws them.
pub data HoldRequest { tasks: List<Task>, lasts: Duration }

pub type Holds {
  node: NodeId,
  renew_after: Duration,
  lasts: Duration,
  pub readonly tasks: Set<Task> = Set(),
  // How those of them that have waited anew began the first such wait.
  retries: Map<Task, Retry> = Map(),
  // Until when each node, this one included, wants each task here to be held.
  wanted_by: Map<NodeId, Map<Task, MonotonicTime>> = Map(),
  // The nodes that may be holding tasks for this one.
  asked: Set<NodeId> = Set(),
  renew_at: MonotonicTime = MonotonicTime.distant_past(),
}

type Retry { awaited: Set<Task>, cost: Int }

pub fn Holds.new(node: NodeId, resend_after: Duration, give_up_after: Duration) -> Holds {
  Holds { node, renew_after: resend_after, lasts: resend_after + give_up_after }
}

// Word of a dispute goes to all these tasks' nodes, and counts as a request from each. Otherwise
// one could be done before another had asked, and the stakes could change in between.
pub fn Holds.open_dispute(edit self, tasks: [Task], now: MonotonicTime) {
  own = tasks.filter(task => task.node == @node)
  @tasks.extend(own)
  for node in Set.of(tasks.map(task => task.node)) {
    edit wanted = @wanted_by.get_or_insert(node, Map())
    for task in own { wanted[task] = now + @lasts }
    @asked.add(node)
  }

  @renew_soon()
}

// Returns the stake that probes are to read for a new wait. A held task's first retry sets the cost
// of those like it, or it could dodge the hold by retrying. No cost from `set_stake` is passed on.
pub fn Holds.stake_to_show(edit self, task: Task, awaited: Set<Task>, stake: Stake) -> Stake {
  claim result == stake or (@tasks.has(task) and stake is :cost(_) and result is :cost(_))

  :cost(cost) = stake else return stake
  if not @tasks.has(task) { return stake }
  if @retries.get(task) is some(first) and first.awaited == awaited { return :cost(first.cost) }
  @retries[task] = Retry { awaited, cost }
  stake
}

pub fn Holds.renew_soon(edit self) { @renew_at = MonotonicTime.distant_past() }

pub fn Holds.hear(edit self, sender: NodeId, request: HoldRequest, now: MonotonicTime) {
  @tasks.extend(request.tasks)
  @wanted_by[sender] = Map.of(request.tasks, task => (task, now + request.lasts))
}

pub fn Holds.is_renewal_due(self, now: MonotonicTime) -> Bool {
  now >= @renew_at and not @asked.is_empty()
}

// Returns the requests to send to other nodes, given the tasks that this one has yet to check.
pub fn Holds.renew(edit self, disputed: [Task], now: MonotonicTime) -> Map<NodeId, HoldRequest> {
  tasks_on = disputed.group_by(task => task.node)
  nodes = replace(edit @asked, Set.of(tasks_on.keys())).union(@asked)
  var requests = Map.of(nodes.keys(), node => {
    (node, HoldRequest { tasks: tasks_on.get(node) else [], lasts: @lasts })
  })

  if requests.swap_remove(@node) is some(own) { @hear(@node, own, now) }
  @renew_at = now + @renew_after
  requests
}

// Ends the holds that no node wants any more, and returns their tasks.
pub fn Holds.release(edit self, now: MonotonicTime) -> List<Task> {
  claim every task in old @tasks { @tasks.has(task) != result.has(task) }

  var still_wanted = Set<Task>()
  for _, edit wanted in @wanted_by {
    wanted.retain((_, until) => now < until)
    still_wanted.extend(wanted.keys())
  }

  @wanted_by.retain((_, wanted) => not wanted.is_empty())
  released = @tasks.keys().filter(task => not still_wanted.has(task))
  @tasks.retain(task => still_wanted.has(task))
  @retries.retain((task, _) => still_wanted.has(task))
  released
}
