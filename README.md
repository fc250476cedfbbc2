# deadlock

Finds deadlocks among tasks on different nodes, where a task may wait for all, any or some number of
others. Each node tells its own `Detector` about its own tasks. A long wait starts a probe, which
gathers the relevant waits, discounts those that could still be satisfied, and rechecks the rest.
The package does no input or output: you give it the time, and carry its messages.

Add it with `stet add DIR cluster/deadlock`, where DIR is this folder.

```stet
import cluster/deadlock { Detector, Task }

fn main() {
  now = Clock.monotonic()
  var nodes = List.filled_by(2, node => Detector(node, incarnation: Random.below(1 << 50)))
  ann = Task { number: 1, node: 0 }
  bob = Task { number: 2, node: 1 }
  _ = nodes[0].begin_wait(ann, :all, [bob], now)
  _ = nodes[1].begin_wait(bob, :any, [ann], now)

  later = now + 1s
  var network = nodes[1].tick(later).messages
  while network.pop() is some(envelope) {
    edit node = nodes[envelope.to]
    output = node.receive(envelope.payload, later)
    network.extend(output.messages)
    for finding in output.findings {
      if finding is :deadlock(found) and node.end_wait(found.victim) {
        Console.print("abort {found.victim.task}")  // abort task 2 on node 1
      }
    }
  }
}
```

[demo/main.stet](demo/main.stet) has a whole event loop to start from.

## Calls

| Call | When to make it |
|-|-|
| `Detector(node, incarnation, timing)` | As a node starts. The incarnation has to differ each time, and `timing` may be left out. |
| `begin_wait(task, need, awaited, now)` | A task here blocks. The need is `:all`, `:any` or `:at_least(n)`. Send the `WaitId` that it returns with your request, as bytes or JSON. |
| `grant(giver, wait)` | A task here gives a wait, on any node, what it wanted. |
| `end_wait(wait)` | A task here stops waiting, for any reason. It returns false for a wait that's another node's or has ended. |
| `tick(now)` | Regularly, such as every 100 ms. |
| `receive(payload, now)` | A message has come from another detector. |
| `forget_node(node)` | A node has left for good, so grants needn't be sent to it any more. |

Both `tick` and `receive` return `messages` to carry and `findings` to act on.

| Finding | Meaning |
|-|-|
| `:deadlock(found)` | The tasks in `found.stuck` are confirmed to be stuck on each other. `found.victim` is the wait to abort. |
| `:stuck_behind(tasks)` | These are confirmed to be stuck too, and await those deadlocks. |
| `:all_clear(waits)` | These long waits could still be satisfied. |
| `:voided(tasks)` | These looked stuck, but a wait changed or couldn't be rechecked. Any that are stuck on each other even without that wait get a `:deadlock` too. |
| `:unanswered(nodes)` | These nodes were silent, so there's no all clear. |

The victim is the task with the highest number, and then the highest node, so number tasks by their
start to abort the youngest. Its own node finds the deadlock too, so no abort has to be sent. If one
abort isn't enough, the next probe suggests another.

`Timing` sets how old a wait is when it's probed and the rest between probes (`probe_after`, 1 s),
how often a message is repeated (`resend_after`, 500 ms), and how long a node has to answer each
question (`give_up_after`, 5 s).

## What it relies on

- A task has one wait at a time, and gives no grants until that's over.
- Every grant is reported as it's given, including those of an aborted task that releases its locks.
- A node that restarts has lost its record of grants, so its tasks take new numbers.
- Messages come from trusted nodes and arrive intact, at any size. They may be lost, late, repeated
  or out of order.

A deadlock was real at a moment between the two checks. An abort or a timeout on another node may
have broken it since.

## What's proved, and what's tested

These are proved, for whatever waits and grants a probe's two checks saw:

- Each task that's reported stuck has too few awaited tasks that have granted it or could proceed,
  and there's no order in which the tasks could run that lets it proceed.
- Tasks are reported stuck only if their waits, and those that they're stuck on, were the same in
  both checks.
- No all clear is given for a task that's stuck in what was gathered, or if a node was silent.
- Any two findings of the same stuck set name the same victim, which is in that set.

The rest is only tested: that the messages bring a true picture of the cluster, that each lasting
deadlock is found and reported, and that a victim is never just queued behind a deadlock.
tests/cluster.tests judges every finding against a model that sees the whole cluster, while messages
are lost, repeated and reordered, and nodes restart. Lookups and counters are checked at run time.

A probe's time and memory grow in proportion to the waits that it reaches, and it takes up to one
round trip for each link in a chain. Eight nodes in one process, each probing the same ring of
100,000 tasks, took 1.3 s in all, and 21 s for a million (test/scale.stet).
