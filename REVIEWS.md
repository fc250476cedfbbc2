# Reviews

Two of the bugs below are still open: the first review's third, on a probe's memory, and the second
review's second, on a slow `tick`. The others have been mended.

## 2027-01-08, at 605538c

Cases are written as in TICKET.md: timing is the default, nodes tick together every 100 ms, messages
take 5 ms, waits need all and begin at time 0, and victims are aborted as in README.md. A call at
some time comes before that time's messages and ticks, as in tests/timed.tests.

### Bugs, worst first

**1. With new costs, a deadlock with a task that retries quickly never gets an abort.**

- Input: 1@0 and 2@1 await each other, and task 1 costs 5. Every 100 ms, task 2 ends its wait and
  begins another like it. Each of its waits begins with no cost, and is given a cost of 9 after
  10 ms.
- Right answer: one abort within a few seconds. Each wait lasts through both checks, and README.md
  says that a deadlock voided by new stakes is checked again, and that a new stake only delays an
  abort. Rule 5 promises one "whatever tasks join and leave it, however their costs change", and the
  ticket in baa99d1 called such a hang a fault. If the 9 is given to `begin_wait`, task 1 is aborted
  at 1,020 ms.
- Seen: no abort in ten minutes, so task 1 hangs throughout. Node 0 reports `:voided` 545 times and
  nothing else, and node 1 reports nothing.
- It doesn't need such exact timing. Set both costs to the elapsed time every 5 ms instead. Then a
  retry every 50 to 200 ms hung at every period and phase, in steps of 25 ms, and one every 275, 550
  or 1,100 ms hung at some phases. With no new costs, each had its abort by 1,120 ms.

**2. Two nodes that read the same costs abort both tasks of a pair.**

- Input: 1@0 and 2@1 await each other, at costs of 3 and 1. Task 2's cost becomes 8 at 1,020 ms,
  task 1's becomes 9 at 1,120 ms, and task 2's becomes 1,000,000 at 1,500 ms. Nothing changes after
  that.
- Right answer: both nodes name the same victim, and there's one abort. By the ticket that's task 1.
  Both probes start at 2,100 ms, and all four checks read the same waits, at 9 and 1,000,000. SPEC.md
  and rule 3 say that nodes that find the same stuck set choose the same task. README.md allows two
  aborts only by nodes that read different stakes.
- Seen: at 2,120 ms node 0 names and aborts task 1, and node 1 names and aborts task 2.

**3. A probe's memory grows with its waits times the number of nodes.**

- Input: 1@0 awaits 100,000 readers, which each await it at a cost of 2, and are spread evenly over
  the other nodes. Those have a `probe_after` of an hour, so only node 0 probes. Stop at 1,025 ms.
- Right answer: about the same memory on any number of nodes. README.md says that it "grows in
  proportion to the waits and undelivered grants that it reaches".
- Seen: these peaks for the whole process, and times for the call that ends the probe.

  | Task 1's cost | 8 nodes | 100 nodes | 500 nodes |
  |-|-|-|-|
  | 3, and 1 from 500 ms (for comparison) | 0.2 GB, 0.5 s | 0.2 GB, 0.5 s | 0.2 GB, 0.6 s |
  | 3, and 1 from 1,010 ms | 0.2 GB, 0.8 s | 1.1 GB, 2.9 s | 4.8 GB, 8 s |
  | 3, with no `set_stake` | 0.2 GB, 0.6 s | 0.7 GB, 1.1 s | 3.2 GB, 2 s |

  On 500 nodes the second row sends 1.2 GB of messages, where the first sends 13 MB.

### For the owner to decide

- **A pair that was never all protected can be called unbreakable.** 1@0 costs 3, 2@1 is protected,
  and they await each other. At 1,020 ms task 2 is given a cost, and then task 1 is protected. Node
  0 reports `:unbreakable`, and task 2 is then aborted as usual. An operator who acts on that alarm
  would end a protected task for nothing.
- **Two aborts by nodes that read different stakes** (README.md gives this limit) get likelier as
  messages are lost. A ring of four whose costs rise together, on nodes that tick apart with delays
  of 5 to 25 ms, lost two tasks in 4 of 3,000 runs. With 5% of messages lost, it was 99. There, even
  a single change of cost did it in 3.
- **Waits that keep becoming protected** (rule 5's exception) can hang with no `:unbreakable` to
  tell an operator. A pair whose waits were protected for just the 5 ms in which their own nodes
  would have aborted them got neither in 60 s.
- **Forgetting a node that's running** (README.md gives this limit) does abort a healthy task. 2@1
  awaits 1@0 and 3@2, task 1 grants it, node 0 forgets node 1, and task 1 awaits task 2. Task 2 is
  aborted.
- **Many small disputes slow the node that they share.** Take 50,000 pairs, each with one task on
  node 0, whose victims all change at 1,010 ms. Node 0 works for 4 s on 100 nodes and 28 s on 1,000.
  If they change at 500 ms, it's 0.7 s on either.

### Tried, with no fault found

- 600,000 random clusters of up to 7 tasks, with mixed needs, costs that kept changing, retrying
  bystanders, uneven ticks and timing, and lost or repeated messages. Then over 100,000 more with a
  bystander's node cut off from some others. Every deadlock whose own waits lasted got an abort, and
  no protected wait did.
- 4,000 such clusters with no `set_stake` gave the same findings, at the same times, as before that
  call was added (267be4a).
- One change of cost during a probe of a ring of 2 to 4, with no messages lost: always one abort.
- The largest and smallest costs, swapped between the checks, and the longest `Timing`.

## 2027-01-08, at de6ac5a

The code is the same as above, so those three bugs stand. This review looked away from changing
stakes, and none of its cases calls `set_stake`. They're written as above.

### Bugs, worst first

**1. An unrelated wait makes a deadlock with a retrying task hang for good.**

- Input: 1@0 and 2@1 await each other. Every 900 ms, task 2 ends its wait and begins another like
  it. That's case 3 of the ticket in baa99d1. Add either of these, which share no task with the pair:
  - A healthy queue. 3@0 awaits 100@2, and tasks 100 to 199 each await the next, with the even ones
    on node 2 and the odd ones on node 3. Task 200 never waits.
  - A silent node. 3@0 awaits 4@9, and node 9 never answers.
- Right answer: task 2 is aborted, at worst some seconds late. By itself the pair gets that abort at
  1,120 ms, so its waits aren't too brief for two checks, and that ticket calls this hang a fault.
  NOTES.md says that a silent node delays findings, and that a deadlock that doesn't depend on it
  "is still reported".
- Seen: no `:deadlock` and no abort in ten minutes, so task 1 hangs throughout. Node 0 reports the
  pair as `:voided` 285 times with the queue, and 98 times with the silent node.
- It needs no exact timing. Both hang with random waits of 500 to 900 ms, and both hang with task 2
  on node 0, where the pair takes no messages to check. There, the silent node also hides waits of
  3 to 4 s, which are long ones. If node 9 is forgotten, the abort comes on time.

**2. One `tick` takes minutes for a task that fans out into short cycles.**

- Input: all on one node. Task 0 costs 9, and awaits tasks 1, 4, 7 and so on to 99,997. Each of those
  starts a branch of three: 1 awaits 2, 2 awaits 3, and 3 awaits 0. In each branch the costs are 2,
  1 and 2. Tick at 1 s.
- Right answer: the 33,333 middle tasks as victims, in about a second. With costs of 2, 2 and 1, the
  same waits give as many victims in 0.6 s. The ticket in 3b83129 has README.md say which shapes are
  slower, and this is none of its three. It's one deadlock, every wait needs all, and each victim is
  in just one cycle, of four tasks.
- Seen: 33,333 victims after 761 s, all spent in that one call. It's 3.2 s for 10,000 tasks. With
  random costs in the branches, and task 0 the costliest, it's 315 s.

**3. A victim's node can miss every tip, so a confirmed deadlock never gets its abort.**

- Input: 1@0 and 2@1 await each other. At 520 ms task 2 ends its wait. From then on it backs off for
  50 ms, awaits 1@0 for 500 ms, and repeats that.
- Right answer: node 1 reports the deadlock too, and aborts task 2. README.md and the ticket in
  baa99d1 promise that even for a wait that never gets long. Each wait lasts 25 times as long as two
  checks take.
- Seen: in ten minutes, node 0 reports the deadlock 545 times with task 2 as its victim. Node 1
  reports nothing, and there's no abort.
- This one needs steady timing. It hung at 4 of 100 phases, and 20 ms of jitter brought the abort in
  9 s. Waits of 1,000 ms with a backoff of 100 ms can hang too. So does a retry every 550 ms with no
  backoff, if the first is at 560 ms.

### For the owner to decide

- **One call can abort two tasks where its own finding says that one is enough.** NOTES.md allows
  this, since a tip is judged by itself. 1@0 costs 9 and awaits 2@1. From 100 ms, 2@1 costs 5 and
  awaits 3@1 and 4@0, and 3@1 costs 1 and awaits 1@0. From 1,050 ms, 4@0 costs 9 and awaits 2@1. At
  1,120 ms node 1 reports all four with victim 2, and then tasks 1 to 3 with victim 3. README.md's
  loop aborts both, though the first abort has freed task 3. No message is lost or late.
- **A long queue holds up an unrelated deadlock,** since a node runs one probe at a time. 1@0 and
  2@0 await each other, and never retry. Beside bug 1's queue, lengthened to 20,000 tasks, their
  abort comes at 201 s.
- **A trickle of grants hides a deadlock that they can't free** (rule 2). 1@0 and 2@1 await each
  other, and task 1 also awaits 10,000 tasks on node 0, one of which grants it every 10 ms. The
  abort only comes after the last, at 100 s.
- **A task that backs off can be missed by every probe.** 1@0 awaits 2@1, which awaits it for 900 ms,
  backs off for 200 ms, and repeats that. Task 1 gets 545 all clears in ten minutes, and never
  proceeds. Each was true when it was read.

### Tried, with no fault found

- 20,000 random clusters of up to 12 tasks on 5 nodes, against a model written for this review. They
  had mixed needs, protected waits, timeouts, victims that release their locks, and lost, late and
  repeated messages, and nodes were forgotten, restarted and restored. In 240,000 aborts, each
  victim's wait had really been stuck and wasn't protected. Nothing was left stuck at the end.
- The smallest, largest and negative node ids, task numbers and incarnations, with ties between
  nodes, a task listed twice, and each `WaitId` sent through JSON and bytes. Their questions, answers
  and tips were all refused when cut short, at any length.
- Grids, trees, rows and rings of 10,000 tasks, with random costs or none, each took about 0.1 s or
  less. A grid that wraps around took 6 s with random costs, but is a tangle of long cycles.
- README.md's sample in a new project, after `stet add`, and the demo.
