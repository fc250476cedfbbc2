# Notes

## Open questions
- **Should a probe have a time limit?** Taken as no, since any limit would hide a long enough ring.
  But a chain that gains a new waiting task in every round trip keeps a probe going, and its node
  reports nothing meanwhile, despite rule 5. The alternatives are a limit in `Timing`, or a change
  to the messages so that a probe can skip waits that began after it first reached their node.
- **Should an abort be sent to a victim whose wait never gets long?** Taken as no. If it times out
  and retries within `probe_after`, only other nodes find its deadlock, so it's never aborted, and a
  task that it blocks goes on waiting. The alternative is a message that has its node probe at once.
- **Are a task's "grants" those that it gives, or those that it gets?** Taken as those that it gives.
  Only the giver's node knows of a grant that's still on its way, and without that knowledge a slow
  grant looks like a deadlock in both checks.
- **Is a task stuck if it awaits one that has finished without granting?** Taken as no. Nodes report
  only waits and grants, so any task that isn't waiting counts as able to proceed.
- **Does the "stuck set" include tasks that are only queued behind a deadlock?** Taken as no, and
  they're reported beside it. Otherwise the set, and so the victim, would depend on where a probe
  began. Each separate deadlock is a finding of its own, which only a change to its own waits voids.
- **Does a changed wait also void a smaller deadlock that doesn't need it?** Taken as no, or a task
  that keeps timing out and retrying could hide that deadlock forever. The finding with the changed
  wait is voided, and unchanged waits that are stuck on each other without it are a new finding.
- **Must aborting the victim be enough to break its deadlock?** Taken as no, since no single abort
  may be. So that a victim that keeps coming back can't shield the others, the oldest deadlock that
  the victims would leave is a finding of its own. The alternative is several victims in one finding.
- **Can a wait that leads to a forgotten node get an all clear?** Taken as no. That node counts as
  silent, without being asked, so no wait in that probe gets one. The alternative is to count its
  tasks as finished, and so able to proceed.
- **Can a forgotten node come back under the same id?** Taken as no. Grants to it are dropped, so
  its return could cause a false report. The alternative is a call that undoes `forget_node`.

## Rules that must always hold
1. A task is reported stuck only if too few of those it awaits can ever proceed. A grant that's
   still on its way counts as given.
2. A wait that changed between the two checks voids the finding.
3. Nodes that find the same stuck set choose the same task to abort.
4. The task to abort is part of the deadlock, and never one that's only queued behind it.
5. A deadlock that lasts is found once messages get through, and never gets an all clear. It gets a
   victim in the end, whatever tasks join and leave it.
6. Messages that are lost, late, repeated or out of order never cause a false report.

## Other rules
- A node runs one probe at a time, for all its long waits. A silent node therefore delays all of that
  node's findings, by `give_up_after` in each probe.
- A silent node's tasks count as able to proceed, so a deadlock that doesn't depend on them is still
  reported.
- A late message from a forgotten node still gets its reply. A node that restarts has to be told
  again which nodes to forget.
- A wait has changed if it ended, was replaced or got a grant, or if its task gave one.
- A cycle that also awaits another deadlock is reported as stuck behind it. It gets a victim of its
  own once it's the oldest that's left, or that one is broken or voided.
- Which deadlock is oldest goes by the serials of its waits, and not by any clock. A node's serials
  skip ahead to that of any probe that reaches it.
- A deadlock that grows is a new stuck set, and may get a second victim.
- A task may await itself, which can be a deadlock of one.
- A wait that needs no grants is accepted, and never probed. One that needs more than the tasks it
  awaits is refused.
