# Notes

## Open questions
- **Are a task's "grants" those that it gives, or those that it gets?** Taken as those that it gives.
  Only the giver's node knows of a grant that's still on its way, and without that knowledge a slow
  grant looks like a deadlock in both checks.
- **Is a task stuck if it awaits one that has finished without granting?** Taken as no. Nodes report
  only waits and grants, so any task that isn't waiting counts as able to proceed.

## Rules that must always hold
1. A task is reported stuck only if too few of those it awaits can ever proceed. A grant that's
   still on its way counts as given.
2. A wait that changed between the two checks voids the finding.
3. Nodes that find the same stuck set choose the same task to abort.
4. The task to abort is part of the deadlock, and never one that's only queued behind it.
5. A deadlock that lasts is found once messages get through, and never gets an all clear.
6. Messages that are lost, late, repeated or out of order never cause a false report.
