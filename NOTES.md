# Notes

## Rules that must always hold
1. A task is reported stuck only if too few of those it awaits can ever proceed, and a grant that's
   still on its way counts as given. That holds however messages are lost, delayed, repeated or
   reordered. It also holds when a node leaves, is forgotten and comes back, whichever nodes have
   restored it so far.
2. A node only names victims for a deadlock that it has itself checked twice. A wait that changed
   between the two checks voids the finding.
3. Nodes that read the same waits and stakes choose the same victims, whatever those waits cost
   earlier, and whichever messages were lost.
4. The victims are just enough. They're part of the deadlock, and never only queued behind it.
   Aborting them leaves none of its other tasks stuck on each other, and leaving out any one would.
   A call names no more for a deadlock that's broken by those that it has named on its own node.
5. A protected wait is never a victim. Its own node goes by the stake that it has now, and any other
   by the stake that it read last.
6. A deadlock that lasts is found once messages get through, and never gets an all clear. It gets an
   abort in the end, if its own nodes can reach each other and it shares no task with an unbreakable
   one. That holds whatever tasks join and leave it, however their costs change, whatever else is
   waiting, and even where nodes see different parts of it. It also holds if one of its tasks keeps
   retrying, so long as its waits last for two checks of those waits alone. There are two
   exceptions:
   - The timing that README.md lists under Limits can hide a deadlock that needs a retrying task.
     That includes several tasks that back off.
   - A wait that keeps becoming protected may count as protected.
7. Waits that begin during a probe can't keep it from ending. It has no limit on time or length.
8. Tips die down once no wait is long.
9. Changing a wait's stake loses none of its grants, and doesn't make it younger. It touches no
   other wait, including the same task's next one.

## Other rules
- A task's "grants" are those that it gives, since only the giver's node knows of one that's still
  on its way.
- Any task that isn't waiting counts as able to proceed, even if it has finished without granting.
- A "stuck set" leaves out tasks that are only queued behind the deadlock. Each separate deadlock is
  a finding of its own, which only a change to its own waits voids.
- A probe lists its unbreakable deadlocks and then the others, each by their lowest tasks. Those
  that only a tip led to come after them.
- A changed wait doesn't void a smaller deadlock that doesn't need it. Unchanged waits that are
  stuck on each other without it are a new finding.
- Only a confirmed deadlock is unbreakable. If one of its waits changed or wasn't read, the rest
  count as ordinary protected waits, so a task that's in a cycle with one of them can be a victim.
- A forgotten node counts as silent, without being asked, so a probe that leads to one gives no all
  clear.
- A node runs one probe at a time, for all its long waits. A silent node therefore delays all of
  that node's findings, by `give_up_after` in each probe.
- Word of a deadlock (a tip) is checked by the next probe of each node that has a victim. If none is
  due, a tick starts one for tips alone, which reports just the deadlocks among each tip's tasks,
  wherever their victims are, and nothing as unbreakable.
- A tip is judged by itself, so a probe can report a part of a deadlock as well as the whole, with
  other victims. It's skipped if the probe has already named all of its victims on that node. Larger
  tips are judged first, and each without the tasks that are already victims on that node.
- When a changed wait voids tasks that looked stuck on each other, the node takes a second look at
  just those, as a tip to itself. That counts toward the limit on probes for tips, but one at a time
  may go before a probe of long waits.
- If a second look is voided too, or meets a silent node, the next leaves out its silent nodes, or
  else its slowest. Otherwise what it didn't confirm is tried again on the toss of a coin, while
  some wait on that node is long.
- A node that confirms only part of a tip, or chooses other victims, sends word of that in turn.
  Word of the same tasks with other victims is pinned, so it only covers those that haven't waited
  anew since.
- A tip is only checked while one of its victims on that node is waiting. In case one is backing
  off, it's kept for `probe_after`, and a random while longer if some wait there is long. The
  sender's next probe sends another.
- Each rest between probes, of long waits or of tips, is drawn from one to one and a half times
  `probe_after`. A probe that outlasts both rests is followed by a pause of up to half
  `probe_after`. The draws are seeded by the node's id and incarnation.
- A probe reads a wait that began after it first reached that node, but only follows it if the last
  probe of long waits met its task. So it can give an all clear despite a deadlock that formed while
  it ran.
- A silent node's tasks count as able to proceed, so a deadlock that doesn't depend on them is still
  reported.
- A late message from a forgotten node still gets its reply. A node that restarts has to be told
  again which nodes to forget.
- A grant to a forgotten node is kept, unsent, until that node is restored, since it may be back
  already. Forgetting it again does nothing. Restoring and then forgetting it drops those grants.
- A wait has changed if it ended, was replaced or got a grant, or if its task gave one. A new stake
  can't free a task, so it isn't such a change, and a probe goes by the stakes of its second check.
- A deadlock is voided all the same, with what's behind it, if its two checks' stakes give different
  victims and no tip names any of its tasks. Word of it then goes to all its nodes, the finder too.
- That word opens a dispute, and so does pinned word that gives other victims, or one of whose tasks
  has waited anew. Each of the deadlock's nodes then holds its tasks' stakes, until all of those
  nodes have checked whatever waits they have by then.
- Every probe reads a held wait at the cost that it had when the hold began. If it has been
  protected since then, it's read as protected, and the nodes check once more.
- A held task's next wait is read at the cost that it begins with. So are its later waits for the
  same tasks, unless they're protected.
- A deadlock that's only unbreakable because of a hold is voided.
- A node that isn't heard from keeps a hold going for `resend_after` plus `give_up_after`. A hold
  only ends at a tick when no probe is running on its own node.
- A deadlock that grows is a new stuck set, and may get other victims.
- A task may await itself, which can be a deadlock of one.
- A wait that needs no grants is accepted, and never probed. One that needs more than the tasks it
  awaits is refused.
