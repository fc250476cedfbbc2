# deadlock

Finds deadlocks among tasks on different nodes, where a task may wait for all, any or some number of
others. Each node tells its own `Detector` about its own tasks. A long wait starts a probe, which
gathers the relevant waits, discounts those that could still be satisfied, and rechecks the rest.
The package does no input or output: you give it the time, and carry its messages.

Add it with `stet add DIR cluster/deadlock`, where DIR is this folder.

```stet
import cluster/deadlock { Detector, Task }

fn main() {
  now = Clock.monotonic()
  var nodes = List.filled_by(2, node => Detector(node, incarnation: Random.below(1 << 50)))
  ann = Task { number: 1, node: 0 }
  bob = Task { number: 2, node: 1 }
  _ = nodes[0].begin_wait(ann, :all, [bob], now, :cost(60))
  _ = nodes[1].begin_wait(bob, :any, [ann], now)

  later = now + 1s
  var network = nodes[1].tick(later).messages
  while network.pop() is some(envelope) {
    edit node = nodes[envelope.to]
    output = node.receive(envelope.payload, later)
    network.extend(output.messages)
    for finding in output.findings {
      :deadlock(found) = finding else continue
      for victim in found.victims {
        if node.end_wait(victim) { Console.print("abort {victim.task}") }  // abort task 2 on node 1
      }
    }
  }
}
```

[demo/main.stet](demo/main.stet) has a whole event loop to start from.

## Calls

| Call | When to make it |
|-|-|
| `Detector(node, incarnation, timing)` | As a node starts. The incarnation has to differ each time, and `timing` may be left out. |
| `begin_wait(task, need, awaited, now, stake)` | A task here blocks. The need is `:all`, `:any` or `:at_least(n)`. The stake is `:cost(n)` for what an abort would cost, or `:protected`, and `:cost(0)` if it's left out. Send the `WaitId` that it returns with your request, as bytes or JSON. |
| `set_stake(wait, stake)` | A wait here gets a new `:cost(n)`, or becomes `:protected`, as often as you like. It keeps its id, its age and its grants, and no probe starts. It returns false for a wait that's another node's or has ended. |
| `grant(giver, wait)` | A task here gives a wait, on any node, what it wanted. |
| `end_wait(wait)` | A task here stops waiting, for any reason. It returns false for a wait that's another node's or has ended. |
| `tick(now)` | Regularly, such as every 100 ms. |
| `receive(payload, now)` | A message has come from another detector. |
| `forget_node(node)` | A node has left. It then gets only replies, and delays no probe. |
| `restore_node(node)` | A forgotten node is back under its id. It's asked again, and gets the grants given meanwhile. It's safe to call this late, or for a node that isn't forgotten. |

Both `tick` and `receive` return `messages` to carry and `findings` to act on.

| Finding | Meaning |
|-|-|
| `:deadlock(found)` | The tasks in `found.stuck` are confirmed to be stuck on each other. `found.victims` are all the waits to abort, by task number and then node. |
| `:unbreakable(tasks)` | These are confirmed to be stuck on each other, and are all protected. Tell an operator. Every probe of long waits that reaches them says so again. |
| `:stuck_behind(tasks)` | These are confirmed to be stuck too, and await those deadlocks. |
| `:all_clear(waits)` | These long waits could still be satisfied. |
| `:voided(tasks)` | These looked stuck, but a wait changed or couldn't be rechecked, or new stakes put their victims in doubt. Any that are stuck on each other even without a changed wait get a `:deadlock` too. |
| `:unanswered(nodes)` | These nodes were silent or are forgotten, so there's no all clear. |

A deadlock is a largest group of tasks that all wait for each other, and would be stuck even if
every task outside it could proceed. A probe of long waits reports all that it reaches. Unbreakable
ones are found first, and their tasks then count as able to proceed. But **a node that can confirm a
task's cycle, and not the unbreakable deadlock beside it, may abort that task**, unless it's
protected.

To choose the victims, protected waits are spared, and the rest take turns, costliest first. Ties go
to the lower task number and then the lower node, so number tasks by their start to spare the
oldest. Each is spared, unless some among it and those already spared would be stuck by themselves.
So a ring loses its cheapest wait. Costs are compared and never added up, so **the victims' total
isn't always the least possible**: a writer that costs 3 is spared at the price of 50 readers that
cost 2 each.

No abort has to be sent. A node that confirms a deadlock sends a tip to each victim's node, which
confirms it afresh and reports it too, even if the victim's wait never gets long. If that node can
only confirm a part, or finds other costs, it reports what it found and tips off those victims'
nodes. So a task can be in more than one finding, but a call names no further victim for a deadlock
that its victims on this node have already broken.

Other waits can stretch a probe until a task has retried. So a node takes a *second look* at what a
changed wait has voided, by a tip to itself. That reads just those tasks, and if it's voided too,
the next look leaves out the slowest node. Tips of all kinds add at most one probe on a node in each
`probe_after`, and give no all clear. They die down once no wait anywhere is long.

## Timing

`Timing` sets how old a wait is when it's probed (`probe_after`, 1 s), how often a message is
repeated (`resend_after`, 500 ms), and how long a node has to answer each question (`give_up_after`,
5 s). The rest between probes is drawn at random, from one to one and a half times `probe_after`, so
that a task that retries at a steady pace can't stay in step with them.

**Timing can still hide a deadlock that needs a retrying task:**

- Waits too brief for two checks, which is two round trips, are never confirmed.
- Probes start at ticks. So a task is missed if it's never waiting at one, or always retries just
  after one, as it might on the same timer.
- The rests don't vary unless ticks are less than half of `probe_after` apart.
- If several of its tasks back off between their waits, a slow probe reads them at different times,
  and may never find them all waiting.
- Otherwise it's a matter of chance, and slow probes make the chances rarer. In tests, a task that
  backed off for three or four times as long as it waited, beside several slow probes, could last
  for hours.

## Changing a stake

A probe goes by the stakes that it read last, so an operator can break an unbreakable deadlock by
giving its waits costs. Once `set_stake` has protected a wait, its own node doesn't name it as a
victim. Another node may, if it read the wait earlier, but can't abort it.

A new stake only delays an abort if it changes the victims while the nodes are choosing them. Each
node could then choose another's task forever. So a *dispute* opens if a probe's two checks give
different victims, which makes the deadlock `:voided`, or if two rounds of tips fail to settle them.
The deadlock's nodes then *hold* its stakes, until each has checked it again:

- Every probe reads a held wait at the cost that it had when the hold began, so **a victim may be
  chosen by a cost that's out of date**.
- If a held task keeps retrying, **its retries are read at the cost that the first of them began
  with**.
- A wait that's protected now is always spared, and counts as protected for the rest of the hold. A
  deadlock that's only unbreakable because of that is `:voided`.

A hold usually lasts a few ticks, or one rest. It lasts longer if one of the nodes is busy with
another probe or has a long `probe_after`, and for 5.5 s by default if one goes silent.

Nodes that read the same waits and stakes always name the same victims. But they read at different
times, so two that read different stakes, on either side of a change or of a hold's end, can still
each abort a task of the same deadlock.

## What it relies on

- A task has one wait at a time, and gives no grants until that's over.
- Every grant is reported as it's given, including those of an aborted task that releases its locks.
- A node that restarts has lost its record of grants, so its tasks take new numbers. It may keep its
  id, even if it was forgotten.
- A node is only forgotten while it's down. Forgetting one that's running, even one that has just
  restarted, drops the grants on their way to it, and can cause a false report.
- Messages come from trusted nodes and arrive intact, at any size. They may be lost, late, repeated
  or out of order.

A deadlock was real at a moment between the two checks. An abort or a timeout on another node may
have broken it since. A probe has no limit on time or length. It ends because on each node it only
follows the waits that had begun when it first got there, and those of tasks that the probe before
met. So an all clear doesn't cover a deadlock that formed while the probe ran.

## What's proved, and what's tested

These are proved of one node's detector, whatever calls and messages it gets:

- **Waits and grants.** A valid wait is accepted, and recorded as it was given. A grant counts once,
  and only for the wait that it names. One for another node is kept until a message says that it was
  counted, or a later call forgets that node. `tick` sends a forgotten node nothing.
- **New stakes.** `set_stake` returns true, and gives the wait its stake, just when that wait is in
  force here. The wait keeps its id, its age, the tasks that it awaits and its grants. No other
  wait, undelivered grant or probe is touched, and giving a wait what it has does nothing. Probes
  read a wait's latest stake, unless that's a cost and its task is held.
- **Answers.** An answer has the wait of each blocked task that was asked about, only waits that are
  in force, and every undelivered grant of the tasks that it describes. It reads back as it was
  sent.
- **Probes.** `tick` and `receive` report findings only when a probe ends, and draw them from just
  its tips and what it read, here and in answers to its open questions. Its first check has followed
  every wait to its end, to a silent node or to a wait that began during the probe, and its second
  was read in a later round. A wait that's newer than its node's first answer leads it to no more
  tasks, unless its task is one of a set that the probe began with. A node only counts as silent if
  it's forgotten or a deadline has passed, and that probe doesn't ask it again. Each probe's
  questions carry a new stamp.
- **Stuck tasks.** In what the probe read, a task that's reported stuck has too few awaited tasks
  that have granted it or could proceed. Its wait, and those that it's stuck on, were the same in
  both checks, stakes aside. This node's own tasks in a `:deadlock` are still blocked when it's
  reported.
- **Deadlocks.** In what the probe read, a deadlock's tasks all wait for each other. Those of an
  unbreakable one were each read as protected by the second check, though perhaps never all at
  once. None of them is also in a `:deadlock` of that probe.
- **Victims.** In what the probe read, a deadlock's victims leave none of its other tasks stuck on
  each other, and leaving out any one would. No victim was protected in the second check, and one on
  this node isn't protected when it's reported.
- **Choosing by cost.** The victims are just those that taking turns gives, by the second check's
  stakes. So two probes that read the same waits, stakes and grants for a stuck set name the same
  victims, whatever those waits cost earlier and whatever word either has had
  (src/readings_laws.stet).
- **Tips.** A tip gives no finding by itself. A probe for tips alone starts at most once in each
  `probe_after`, follows no waits, and reports only deadlocks, confirmed as above.
- **Nothing is left out** by a probe of long waits. If a deadlock's waits were the same in both
  checks, stakes aside, it's reported whole, unbreakable or not. But it may be voided whole
  instead if one of its stakes differed, or if it's unbreakable and a hold is keeping back one of
  its costs. Any group of tasks that stayed stuck by itself shares a task with such a deadlock, and
  every task that looked stuck is in some finding. A probed wait gets an all clear just when its
  task didn't look stuck and no node was silent.

Two laws in src/readings_laws.stet carry that over to the cluster, each on a condition:

- If the waits that were the same in both checks, stakes aside, were in force at one moment, and the
  first check read the grants then on their way between them, no task that could then proceed is
  reported stuck.
- Say that a probed task is in a stuck set whose waits began before the probe, and whose nodes all
  answer. If every reading shows that set as it is, with no change even to a stake, that task gets
  no all clear. The probe also reports some deadlock, unbreakable or not, though this law lets a
  `:voided` stand in for it if any other wait's stake differed between the checks, or any cost was
  being kept back.

The proofs stop there. These are only tested:

- That a real cluster meets those two conditions.
- That a deadlock isn't voided forever, and gets an abort in the end, however its costs change,
  whatever else is waiting, and even if its tasks keep retrying (but see Timing). It has to share no
  task with an unbreakable one, and its own nodes have to reach each other.
- That a new stake only voids a deadlock whose victims it changes, and that a hold never makes one
  `:unbreakable`.
- When holds begin and end, and which cost a held task's retries are read at.
- That a call names no further victim for a deadlock that it has already broken.
- Which tasks get a second look, and which a probe begins with from the one before.
- When probes and deadlines fall due, and that `tick` and `receive` send out the questions and
  grants that are due.
- That tips are sent, that each victim's node then reports the deadlock, and that tips die down.
- That a node accepts every message that another sends it, and refuses one that speaks for a third
  node's grants.
- That no deadlock is reported twice by one probe, and a part of one only on a tip.
- Exactly which tasks are listed in `:stuck_behind` and `:voided`.
- That calls and probes end, and how long they take. Lookups and counters are checked at run time.

tests/cluster.tests judges the findings against a model that sees the whole cluster, of up to 120
tasks. Messages are lost, repeated and reordered, nodes restart, leave and come back, grants come
too late, stakes change, and tasks keep retrying. tests/disagreements.tests has nodes that choose
differently.

## Speed

A probe takes up to one round trip for each link in a chain. Its memory grows in proportion to the
waits and undelivered grants that it reaches, and for most shapes so does its time, roughly. With
100,000 tasks, one probe takes about a second or less for a ring, a row, a queue, a barrier, a wait
for any of a crowd or a line of deadlocks (test/one_node.stet and test/scale.stet). Eight nodes in
one process, each probing the same ring, took 4 s in all, and 86 s for a million tasks.

These shapes are slower. Their time can grow with the square of their size, or a little faster, and
it's spent in the one call of `tick` or `receive` that ends the probe.

| Shape | 1,000 tasks | 10,000 tasks |
|-|-|-|
| Many victims that would each be stuck with the same large group, such as a wait for half of a crowd, or a long chain that many tasks each close into a ring | 0.1 s | 9 to 15 s |
| A tangle of long cycles, where each task awaits two or three at random | 0.02 s | 1 to 2 s |
| Many deadlocks that only come apart one at a time, because waits for any join them in one cycle | 0.1 s | 18 s |

Costs matter too. A ring of 100,000 tasks that each also await the seventh before them takes half a
second without costs, and 4 s with random ones.

A probe that meets changing stakes may choose a deadlock's victims twice, which takes seconds for
100,000 tasks (test/new_costs.stet). While a node has long waits, it keeps a set of the tasks that
their last probe met.

A node keeps each different tip until its next probe, so with a very long `probe_after` it holds
every version of a deadlock that keeps changing.
