# Notes

## Rules that must always hold
1. A task is reported stuck only if too few of those it awaits can ever proceed, and a grant that's
   still on its way counts as given. That holds however messages are lost, delayed, repeated or
   reordered. It also holds when a node leaves, is forgotten and comes back, whichever nodes have
   restored it so far.
2. A node only names victims for a deadlock that it has itself checked twice. A wait that changed
   between the two checks voids the finding.
3. Nodes that read the same waits and stakes choose the same victims, whatever those waits cost
   earlier, and whichever messages were lost.
4. The victims are just enough. They're part of the deadlock, and never only queued behind it.
   Aborting them leaves none of its other tasks stuck on each other, and leaving out any one would.
   A call names no more for a deadlock that's broken by those that it has named on its own node.
5. A protected wait is never a victim. Its own node goes by the stake that it has now, and any other
   by the stake that it read last.
6. A deadlock that lasts is found once messages get through, and never gets an all clear. It gets an
   abort in the end, if its own nodes can reach each other and it shares no task with an unbreakable
   one. That holds whatever tasks join and leave it, however their costs change, whatever else is
   waiting, and even where nodes see different parts of it. It also holds if one of its tasks keeps
   retrying, so long as its waits last for two checks of those waits alone. There are two
   exceptions:
   - The timing that README.md lists under Limits can hide a deadlock that needs a retrying task.
     That includes several tasks that back off.
   - A wait that keeps becoming protected may count as protected.
7. Waits that begin during a probe can't keep it from ending. It has no limit on time or length.
8. Tips die down once no wait is long.
9. Changing a wait's stake loses none of its grants, and doesn't make it younger. It touches no
   other wait, including the same task's next one.

## Other rules
README.md explains the terms.

### Waits and grants
- A wait that needs no grants is accepted, and never probed. One that needs more than the tasks it
  awaits is refused.
- A task may await itself, which can be a deadlock of one.
- Any task that isn't waiting counts as able to proceed, even if it has finished without granting.
  So do a silent node's tasks, and a deadlock that doesn't depend on them is still reported.
- A wait has changed if it ended, was replaced or got a grant, or if its task gave one. A new stake
  can't free a task, so it isn't such a change.
- Forgetting a node again does nothing, so the grants that were given since are kept. Restoring and
  then forgetting it drops them. A node that restarts has to be told again which nodes to forget.

### Findings
- Each separate deadlock is a finding of its own, which only a change to its own waits voids. What's
  behind a voided deadlock is voided with it.
- A probe lists its unbreakable deadlocks and then the others, each by their lowest tasks. Those
  that only a tip led to come after them.
- Only a confirmed deadlock is unbreakable. If one of its waits changed or wasn't read, the rest
  count as ordinary protected waits.
- A deadlock that grows is a new one, and may get other victims.

### Tips
- A tip is checked by its node's next probe. If none is due, a tick starts one for tips alone, which
  reports just the deadlocks among each tip's tasks, wherever their victims are.
- A tip is judged by itself, so a probe can report a part of a deadlock as well as the whole, with
  other victims. It's skipped if the probe has already named all of its victims on that node. Larger
  tips are judged first, and each without the tasks that are already victims on that node.
- If a tip's own tasks give other victims, the reply is *pinned*, so it only covers those that
  haven't waited anew since. If a pinned tip gives other victims, or one of its tasks has waited
  anew, a dispute opens, and no further pinned tip is sent for it.
- A tip is only checked while one of its victims on that node is waiting. In case one is backing
  off, it's kept for `probe_after`, and a random while longer if some wait there is long. The
  sender's next probe sends another.

### Second looks and rests
- One second look at a time may go before a probe of long waits.
- If a second look is voided too, or meets a silent node, the next leaves out its silent nodes, or
  else its slowest. Otherwise what it didn't confirm is tried again on the toss of a coin, while
  some wait on that node is long.
- Probes of long waits and probes for tips alone each have their own rest. A probe that outlasts
  both is followed by a pause of up to half `probe_after`. The draws are seeded by the node's id and
  incarnation.

### Disputes and holds
- A deadlock whose two checks give different victims isn't voided if a tip names any of its tasks.
- Word of a dispute goes to all the deadlock's nodes, the finder too, and each checks whatever waits
  those tasks have by then. If a held wait has become protected, they check once more.
- A held task's first retry only sets the cost of its later waits for the same tasks, and not of one
  that's protected. No cost from `set_stake` is passed on.
- A node that isn't heard from keeps a hold going for `resend_after` plus `give_up_after`. A hold
  only ends at a tick when no probe is running on its own node.
