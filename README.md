# deadlock

This package finds deadlocks among tasks that run on different machines, and says which tasks to
abort. It's for a program such as a lock service or a database, where no single machine can see
that tasks are waiting on each other.

Each machine, or *node*, has one `Detector`. You tell it when one of its tasks begins a *wait* for
all, any or some number of other tasks. You also tell it of each *grant*, which is when one of its
tasks gives a waiting task what that task wanted from it.

Once a wait is *long*, which is after a second by default, its detector starts a *probe*. The probe
asks other nodes what their tasks are waiting for, and then checks a second time that the waits
that look stuck haven't changed. What it concludes are its *findings*. A finding of a deadlock names
the *victims*, which are the waits to abort.

The package does no input or output. You give it the time, and you carry its messages.

## An example

In your own project, run `stet add DIR cluster/deadlock`, where DIR is this folder. Then save this
as example.stet. It runs two nodes in one process, and each has a task that awaits the other's.

```stet
import cluster/deadlock { Detector, Task }

fn main() {
  now = Clock.monotonic()
  var nodes = List.filled_by(2, node => Detector(node, incarnation: Random.below(1 << 50)))
  ann = Task { number: 1, node: 0 }
  bob = Task { number: 2, node: 1 }

  // Aborting Ann would lose more work than aborting Bob.
  _ = nodes[0].begin_wait(ann, :all, [bob], now, :cost(60))
  _ = nodes[1].begin_wait(bob, :all, [ann], now, :cost(5))

  // A second later Bob's wait is long, so his node starts a probe.
  later = now + 1s
  var network = nodes[1].tick(later).messages
  while network.pop() is some(envelope) {
    edit node = nodes[envelope.to]
    output = node.receive(envelope.payload, later)
    network.extend(output.messages)
    for finding in output.findings {
      :deadlock(found) = finding else continue
      for victim in found.victims {
        if node.end_wait(victim) { Console.print("abort {victim.task}") }
      }
    }
  }
}
```

`stet run example.stet` prints `abort task 2 on node 1`.

[demo/main.stet](demo/main.stet) has a whole event loop to start from, which acts on the findings of
`tick` too. To try it, run `stet run demo/main.stet` in this folder.

## What you have to do

### Make these calls

| Call | When to make it |
|-|-|
| `Detector(node, incarnation, timing)` | Make one as a node starts. The incarnation is a number that has to differ each time, and a random one will do. You may leave out `timing`. |
| `begin_wait(task, need, awaited, now, stake)` | Call it when a task on this node blocks. The need is `:all`, `:any` or `:at_least(n)`. The *stake* is `:cost(n)` for what an abort would cost, or `:protected` if the wait mustn't be aborted. It's `:cost(0)` if you leave it out. Send the `WaitId` that's returned to the awaited tasks with your request, as bytes or JSON. |
| `grant(giver, wait)` | Call it when a task on this node gives a wait, on any node, what it wanted. |
| `end_wait(wait)` | Call it when a task on this node stops waiting, for any reason. It returns false for a wait that's another node's or has ended. |
| `tick(now)` | Call it regularly, such as every 100 ms. |
| `receive(payload, now)` | Call it when a message has come from another detector. |
| `set_stake(wait, stake)` | Call it, as often as you like, to give a wait on this node a new stake. The wait keeps its id, its age and its grants, and no probe starts. It returns false for a wait that's another node's or has ended. |
| `forget_node(node)` | Call it when another node has left. That node then gets only replies, and delays no probe. |
| `restore_node(node)` | Call it when a forgotten node is back under its id. That node is asked again, and gets the grants that were given meanwhile. It's safe to call this late, or for a node that isn't forgotten. |

### Act on what they return

Both `tick` and `receive` return `messages` and `findings`. Send each message's `payload` to the
node that's in its `to`.

| Finding | What it means |
|-|-|
| `:deadlock(found)` | The tasks in `found.stuck` are confirmed to be stuck on each other. `found.victims` are all the waits to abort, by task number and then node. |
| `:unbreakable(tasks)` | These tasks are confirmed to be stuck on each other, and are all protected. Every probe of long waits that reaches them says so again. |
| `:stuck_behind(tasks)` | These tasks are confirmed to be stuck too, and await those deadlocks. |
| `:all_clear(waits)` | These long waits could still be satisfied. |
| `:voided(tasks)` | These tasks looked stuck, but a wait changed or couldn't be checked again, or new stakes put their victims in doubt. Any that are stuck on each other even without a changed wait get a `:deadlock` too. |
| `:unanswered(nodes)` | These nodes were *silent*, which means that they didn't answer in time or are forgotten. So there's no all clear. |

Call `end_wait` for each victim of a `:deadlock`, and abort its task just if that returns true. It
only does so on the victim's own node, and only once. You never have to send an abort to another
node, since the detectors see to it that the victim's own node reports the deadlock too.

Tell an operator about an `:unbreakable` deadlock. They can break it by ending its waits, or by
giving them costs with `set_stake`. The other findings need nothing from you.

### Keep to these rules

- A task has one wait at a time, and gives no grants until that's over.
- Report every grant as it's given, including those of an aborted task that releases its locks.
- A node that restarts has lost its record of grants, so give its tasks new numbers. It may keep its
  id, even if it was forgotten.
- Only forget a node while it's down. Forgetting one that's running, even one that has just
  restarted, drops the grants on their way to it, and can get a healthy task aborted.
- Only pass on messages from trusted nodes, and carry them intact, at any size. They may be lost,
  late, repeated or out of order.

### Choose the timing, if you like

| Field of `Timing` | Default | What it sets |
|-|-|-|
| `probe_after` | 1 s | A wait is long once it's this old. A node also takes a *rest* between probes, which is drawn at random from one to one and a half times this. |
| `resend_after` | 500 ms | A message is repeated this often until it's answered. |
| `give_up_after` | 5 s | A node has this long to answer each question. |

## How victims are chosen

A deadlock is a largest group of tasks that all wait for each other, and would be stuck even if
every task outside it could proceed. A probe of long waits reports all the deadlocks that it
reaches. It finds the unbreakable ones first, and their tasks then count as able to proceed.

Protected waits are spared, and the rest take turns, costliest first. Ties go to the lower task
number and then the lower node, so number tasks by their start to spare the oldest. Each is spared,
unless some among it and those already spared would be stuck by themselves. So a ring of tasks that
each await the next loses its cheapest wait.

A probe goes by the stakes that it read last. Once `set_stake` has protected a wait, its own node
doesn't name it as a victim. Another node may, if it read the wait earlier, but can't abort it.

## How it works

**Probes** (src/probe.stet). A probe's *first check* follows waits from node to node, in *rounds* of
one question to each node that it needs. It discounts the waits that could still be satisfied, and
its *second check* reads the rest again. Waits that were the same both times were all in force
together. A probe has no limit on time or length. It ends because on each node it only follows the
waits that had begun when it first got there, and those of tasks that the probe before met.

**Tips** (src/tips.stet). A node that confirms a deadlock sends word of it, called a *tip*, to each
victim's node. That node confirms it afresh and reports it too, even if the victim's wait never gets
long. If it can only confirm a part, or finds other costs, it reports what it found and tips off
those victims' nodes. So a task can be in more than one finding, but a call names no further victim
for a deadlock that its victims on this node have already broken.

**Second looks** (src/second_looks.stet). A task *retries* if it ends its wait and begins another
like it, and it *backs off* if it pauses in between. Other waits can stretch a probe until a task
has retried. So a node takes a *second look* at what a changed wait has voided, by a tip to itself.
That reads just those tasks, and if it's voided too, the next look leaves out the slowest node.

**The schedule** (src/schedule.stet). All of a node's long waits share one probe. Its rests vary, so
that a task that retries at a steady pace can't stay in step with them. Tips of all kinds add at
most one probe on a node in each `probe_after`, and give no all clear. They die down once no wait
anywhere is long.

**Disputes** (src/disputes.stet). A new stake only delays an abort if it changes the victims while
the nodes are choosing them. Each node could then choose another's task forever. So a *dispute*
opens if a probe's two checks give different victims, which makes the deadlock `:voided`, or if two
exchanges of tips fail to settle them.

**Holds** (src/holds.stet). In a dispute, the deadlock's nodes *hold* its stakes still until each
has checked it again. A hold usually lasts a few ticks, or one rest. It lasts longer if one of the
nodes is busy with another probe or has a long `probe_after`, and for 5.5 s by default if one goes
silent.

- Every probe reads a held wait at the cost that it had when the hold began.
- If a held task keeps retrying, its retries are read at the cost that the first of them began with.
- A wait that's protected now is always spared, and counts as protected for the rest of the hold. A
  deadlock that's only unbreakable because of that is `:voided`.

## Limits

### A finding can be out of date

- A deadlock was real at a moment between the two checks. An abort or a timeout on another node may
  have broken it since.
- An all clear doesn't cover a deadlock that formed while the probe ran.
- During a hold, a victim may be chosen by a cost that's out of date, or by the cost of its task's
  earlier retry.
- Waits are read at different times, so a pair that was never all protected at once can be called
  unbreakable.

### More may be aborted than had to be

- Costs are compared and never added up, so the victims' total isn't always the least possible. A
  writer that costs 3 is spared at the price of 50 readers that cost 2 each.
- Two nodes that read different stakes, on either side of a change or of a hold's end, can each
  abort a task of the same deadlock. That gets likelier as messages are lost.
- A node that can confirm a task's cycle, and not the unbreakable deadlock beside it, may abort that
  task, unless it's protected.

### A deadlock can be found late, or never

- A node runs one probe at a time, and a probe takes up to one round trip for each link in a chain
  of waits. So with the default timing and messages that take 5 ms, a steady pair's abort takes 6 s
  beside a silent node, and 21 s beside a queue of 2,000 tasks.
- A steady trickle of grants to a deadlock's wait voids it until they stop.
- Waits that keep becoming protected can hang, with no `:unbreakable` finding to tell an operator.

Timing can also hide a deadlock that needs a retrying task:

- Waits that are too brief for two checks, which is two round trips, are never confirmed.
- Probes start at ticks. So a task is missed if it's never waiting at one, or always retries just
  after one, as it might on the same timer.
- The rests don't vary unless ticks are less than half of `probe_after` apart.
- If several of its tasks back off, a slow probe reads them at different times, and may never find
  them all waiting.
- Otherwise it's a matter of chance, and slow probes make the chances rarer. In tests, a task that
  backed off for three or four times as long as it waited, beside several slow probes, could last
  for hours.

### A large probe can be slow

For most shapes, a probe's work grows roughly in proportion to the waits that it reaches, and the
grants that are on their way. With 100,000 tasks, one probe takes about a second or less for a ring,
a queue, a barrier, a row of tasks that await their neighbors, a wait for any of a crowd or a line
of deadlocks (test/one_node.stet and test/scale.stet). Eight nodes in one process, each probing the
same ring, took 4 s in all, and 86 s for a million tasks.

These shapes are slower. Their time can grow with the square of their size, or a little faster, and
it's spent in the one call of `tick` or `receive` that ends the probe.

| Shape | 1,000 tasks | 10,000 tasks |
|-|-|-|
| Many victims would each be stuck with the same large group, as with a wait for half of a crowd, or a long chain that many tasks each close into a ring. | 0.1 s | 9 to 15 s |
| Each task awaits two or three at random, which makes a tangle of long cycles. | 0.02 s | 1 to 2 s |
| Many deadlocks only come apart one at a time, because waits for any join them in one cycle. | 0.1 s | 18 s |
| A task fans out into short cycles, each cheapest in its middle. This takes over a minute for 40,000 tasks. | 0.03 s | about 5 s |

Costs matter too. A ring of 100,000 tasks that each also await the seventh before them takes half a
second without costs, and 4 s with random ones. A probe that meets changing stakes may choose a
deadlock's victims twice, which takes seconds for 100,000 tasks (test/new_costs.stet).

### A large probe can take a lot of memory

- A probe's memory and messages can grow with its waits times the nodes, since each victim's node
  is sent the whole deadlock. With 100,000 victims and all nodes in one process, the peak was 0.2 GB
  on 8 nodes, 0.4 GB on 100 and 1.7 GB on 500.
- While a node has long waits, it keeps a set of the tasks that their last probe met.
- A node keeps each different tip until its next probe, so with a very long `probe_after` it keeps
  every version of a deadlock that keeps changing.

## What's proved, and what's tested

`stet prove --thorough` checks the proofs, and `stet test --thorough --scripts` runs the tests.
Below, a *stuck set* is a group of tasks in which none can proceed before another of them does.

These are proved of one node's detector, whatever calls and messages it gets:

- **Waits and grants.** A valid wait is accepted, and recorded as it was given. A grant counts once,
  and only for the wait that it names. One for another node is kept until a message says that it was
  counted, or a later call forgets that node. `tick` sends a forgotten node nothing.
- **New stakes.** `set_stake` returns true, and gives the wait its stake, just when that wait is in
  force here. The wait keeps its id, its age, the tasks that it awaits and its grants. No other
  wait, undelivered grant or probe is touched, and giving a wait what it has does nothing. Probes
  read a wait's latest stake, unless that's a cost and its task is held.
- **Answers.** An answer has the wait of each blocked task that was asked about, only waits that are
  in force, and every undelivered grant of the tasks that it describes. It reads back as it was
  sent.
- **Probes.** `tick` and `receive` report findings only when a probe ends, and draw them from just
  its tips and what it read, here and in answers to its open questions. Its first check has followed
  every wait to its end, to a silent node or to a wait that began during the probe, and its second
  was read in a later round. A wait that's newer than its node's first answer leads it to no more
  tasks, unless its task is one of a set that the probe began with. A node only counts as silent if
  it's forgotten or a deadline has passed, and that probe doesn't ask it again. Each probe's
  questions carry a new stamp.
- **Stuck tasks.** In what the probe read, a task that's reported stuck has too few awaited tasks
  that have granted it or could proceed. Its wait, and those that it's stuck on, were the same in
  both checks, stakes aside. This node's own tasks in a `:deadlock` are still blocked when it's
  reported.
- **Deadlocks.** In what the probe read, a deadlock's tasks all wait for each other. Those of an
  unbreakable one were each read as protected by the second check, though perhaps never all at
  once. None of them is also in a `:deadlock` of that probe.
- **Victims.** In what the probe read, a deadlock's victims leave none of its other tasks stuck on
  each other, and leaving out any one would. No victim was protected in the second check, and one on
  this node isn't protected when it's reported.
- **Choosing by cost.** The victims are just those that taking turns gives, by the second check's
  stakes. So two probes that read the same waits, stakes and grants for a stuck set name the same
  victims, whatever those waits cost earlier and whatever word either has had
  (src/readings_laws.stet).
- **Tips.** A tip gives no finding by itself. A probe for tips alone starts at most once in each
  `probe_after`, follows no waits, and reports only deadlocks, confirmed as above.
- **Nothing is left out** by a probe of long waits. If a deadlock's waits were the same in both
  checks, stakes aside, it's reported whole, unbreakable or not. But it may be voided whole
  instead if one of its stakes differed, or if it's unbreakable and a hold is keeping back one of
  its costs. Any group of tasks that stayed stuck by itself shares a task with such a deadlock, and
  every task that looked stuck is in some finding. A probed wait gets an all clear just when its
  task didn't look stuck and no node was silent.

Two laws in src/readings_laws.stet carry that over to the cluster, each on a condition:

- If the waits that were the same in both checks, stakes aside, were in force at one moment, and the
  first check read the grants then on their way between them, no task that could then proceed is
  reported stuck.
- Say that a probed task is in a stuck set whose waits began before the probe, and whose nodes all
  answer. If every reading shows that set as it is, with no change even to a stake, that task gets
  no all clear. The probe also reports some deadlock, unbreakable or not, though this law lets a
  `:voided` stand in for it if any other wait's stake differed between the checks, or any cost was
  being kept back.

The proofs stop there. These are only tested:

- A real cluster meets those two conditions.
- A deadlock isn't voided forever, and gets an abort in the end, however its costs change, whatever
  else is waiting, and even if its tasks keep retrying (but see Limits). It has to share no task
  with an unbreakable one, and its own nodes have to reach each other.
- A new stake only voids a deadlock whose victims it changes, and a hold never makes one
  `:unbreakable`.
- Holds begin and end as described, and a held task's retries are read at the first one's cost.
- A call names no further victim for a deadlock that it has already broken.
- The right tasks get a second look, and a probe follows the new waits of tasks that the one before
  met.
- Probes and deadlines fall due on time, and `tick` and `receive` send out the questions and grants
  that are due.
- Tips are sent, each victim's node then reports the deadlock, and tips die down.
- A node accepts every message that another sends it, and refuses one that speaks for a third node's
  grants.
- No deadlock is reported twice by one probe, and a part of one is only reported on a tip.
- `:stuck_behind` and `:voided` list exactly the right tasks.
- Calls and probes end, and the shapes in test/ are quick. Lookups and counters are checked at run
  time.

tests/cluster.tests judges the findings against a model that sees the whole cluster, of up to 120
tasks. Messages are lost, repeated and reordered, nodes restart, leave and come back, grants come
too late, stakes change, and tasks keep retrying. tests/disagreements.tests has nodes that choose
differently. The figures for slow shapes and for memory were measured by hand.
