# Reviews

## 2027-01-08, at 605538c

Cases are written as in TICKET.md: timing is the default, nodes tick together every 100 ms, messages
take 5 ms, waits need all and begin at time 0, and victims are aborted as in README.md. A call at
some time comes before that time's messages and ticks, as in tests/timed.tests.

### Bugs, worst first

**1. With new costs, a deadlock with a task that retries quickly never gets an abort.**

- Input: 1@0 and 2@1 await each other, and task 1 costs 5. Every 100 ms, task 2 ends its wait and
  begins another like it. Each of its waits begins with no cost, and is given a cost of 9 after
  10 ms.
- Right answer: one abort within a few seconds. Each wait lasts through both checks, and README.md
  says that a deadlock voided by new stakes is checked again, and that a new stake only delays an
  abort. Rule 5 promises one "whatever tasks join and leave it, however their costs change", and the
  ticket in baa99d1 called such a hang a fault. If the 9 is given to `begin_wait`, task 1 is aborted
  at 1,020 ms.
- Seen: no abort in ten minutes, so task 1 hangs throughout. Node 0 reports `:voided` 545 times and
  nothing else, and node 1 reports nothing.
- It doesn't need such exact timing. Set both costs to the elapsed time every 5 ms instead. Then a
  retry every 50 to 200 ms hung at every period and phase, in steps of 25 ms, and one every 275, 550
  or 1,100 ms hung at some phases. With no new costs, each had its abort by 1,120 ms.

**2. Two nodes that read the same costs abort both tasks of a pair.**

- Input: 1@0 and 2@1 await each other, at costs of 3 and 1. Task 2's cost becomes 8 at 1,020 ms,
  task 1's becomes 9 at 1,120 ms, and task 2's becomes 1,000,000 at 1,500 ms. Nothing changes after
  that.
- Right answer: both nodes name the same victim, and there's one abort. By the ticket that's task 1.
  Both probes start at 2,100 ms, and all four checks read the same waits, at 9 and 1,000,000. SPEC.md
  and rule 3 say that nodes that find the same stuck set choose the same task. README.md allows two
  aborts only by nodes that read different stakes.
- Seen: at 2,120 ms node 0 names and aborts task 1, and node 1 names and aborts task 2.

**3. A probe's memory grows with its waits times the number of nodes.**

- Input: 1@0 awaits 100,000 readers, which each await it at a cost of 2, and are spread evenly over
  the other nodes. Those have a `probe_after` of an hour, so only node 0 probes. Stop at 1,025 ms.
- Right answer: about the same memory on any number of nodes. README.md says that it "grows in
  proportion to the waits and undelivered grants that it reaches".
- Seen: these peaks for the whole process, and times for the call that ends the probe.

  | Task 1's cost | 8 nodes | 100 nodes | 500 nodes |
  |-|-|-|-|
  | 3, and 1 from 500 ms (for comparison) | 0.2 GB, 0.5 s | 0.2 GB, 0.5 s | 0.2 GB, 0.6 s |
  | 3, and 1 from 1,010 ms | 0.2 GB, 0.8 s | 1.1 GB, 2.9 s | 4.8 GB, 8 s |
  | 3, with no `set_stake` | 0.2 GB, 0.6 s | 0.7 GB, 1.1 s | 3.2 GB, 2 s |

  On 500 nodes the second row sends 1.2 GB of messages, where the first sends 13 MB.

### For the owner to decide

- **A pair that was never all protected can be called unbreakable.** 1@0 costs 3, 2@1 is protected,
  and they await each other. At 1,020 ms task 2 is given a cost, and then task 1 is protected. Node
  0 reports `:unbreakable`, and task 2 is then aborted as usual. An operator who acts on that alarm
  would end a protected task for nothing.
- **Two aborts by nodes that read different stakes** (README.md gives this limit) get likelier as
  messages are lost. A ring of four whose costs rise together, on nodes that tick apart with delays
  of 5 to 25 ms, lost two tasks in 4 of 3,000 runs. With 5% of messages lost, it was 99. There, even
  a single change of cost did it in 3.
- **Waits that keep becoming protected** (rule 5's exception) can hang with no `:unbreakable` to
  tell an operator. A pair whose waits were protected for just the 5 ms in which their own nodes
  would have aborted them got neither in 60 s.
- **Forgetting a node that's running** (README.md gives this limit) does abort a healthy task. 2@1
  awaits 1@0 and 3@2, task 1 grants it, node 0 forgets node 1, and task 1 awaits task 2. Task 2 is
  aborted.
- **Many small disputes slow the node that they share.** Take 50,000 pairs, each with one task on
  node 0, whose victims all change at 1,010 ms. Node 0 works for 4 s on 100 nodes and 28 s on 1,000.
  If they change at 500 ms, it's 0.7 s on either.

### Tried, with no fault found

- 600,000 random clusters of up to 7 tasks, with mixed needs, costs that kept changing, retrying
  bystanders, uneven ticks and timing, and lost or repeated messages. Then over 100,000 more with a
  bystander's node cut off from some others. Every deadlock whose own waits lasted got an abort, and
  no protected wait did.
- 4,000 such clusters with no `set_stake` gave the same findings, at the same times, as before that
  call was added (267be4a).
- One change of cost during a probe of a ring of 2 to 4, with no messages lost: always one abort.
- The largest and smallest costs, swapped between the checks, and the longest `Timing`.
