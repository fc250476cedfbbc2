import ./messages { Answer, Message, RoundId }
import ./samples { Number, latest, wait_id }
import ./waits { Stamp }

fn local(number: Int) -> Task { Task { number, node: 0 } }

fn local_wait(number: Int, awaited: Int, serial: Int = 0) -> Wait {
  id = WaitId { task: local(number), stamp: Stamp { incarnation: 0, serial } }
  Wait { id, awaited: Set.of([local(awaited)]), needed: 1 }
}

// Each pair is a task and the task that it awaits.
fn ledger_of(links: [(Int, Int)]) -> Ledger {
  var ledger = Ledger()
  for (waiter, awaited) in links {
    ledger.begin(local_wait(waiter, awaited), :cost(0), Clock.monotonic())
  }

  ledger
}

test "a description follows local waits, and leaves out unrelated ones" {
  ledger = ledger_of([(1, 2), (2, 3), (3, 2), (4, 1)])
  expect ledger.describe([local(1), local(9)]).waits.keys() == [local(1), local(2), local(3)]
}

test "a local grant counts at once" {
  var ledger = ledger_of([(1, 2)])
  ledger.give(Grant { giver: local(2), wait: local_wait(1, 2).id })
  expect ledger.describe([local(1)]) == Snapshot {}
  expect ledger.waits_since(Clock.monotonic()).is_empty()
  expect ledger.undelivered_grants().is_empty()
}

test "a grant to another node is described until it's delivered" {
  var ledger = Ledger()
  grant = Grant { giver: local(1), wait: wait_id(7) }
  ledger.give(grant)
  ledger.begin(local_wait(1, 2), :cost(0), Clock.monotonic())
  expect ledger.describe([local(1)]).grants.keys() == [grant]
  expect ledger.undelivered_grants() == [grant]

  ledger.forget(grant)
  expect ledger.undelivered.is_empty()
}

test "a task that grants while it waits has changed" {
  var ledger = ledger_of([(1, 2)])
  before = ledger.describe([local(1)]).waits
  ledger.give(Grant { giver: local(1), wait: wait_id(7) })
  expect ledger.describe([local(1)]).waits != before
}

test "an earlier wait's id can neither grant nor end the next" {
  var ledger = ledger_of([(1, 2)])
  earlier = local_wait(1, 2).id
  next = local_wait(1, 2, serial: 1)
  expect ledger.end(earlier)
  ledger.begin(next, :cost(0), Clock.monotonic())

  ledger.count(Grant { giver: local(2), wait: earlier })
  expect not ledger.end(earlier)
  expect ledger.describe([local(1)]).waits.values() == [next]
}

test "only waits that are old enough are listed" {
  now = Clock.monotonic()
  var ledger = Ledger()
  ledger.begin(local_wait(1, 3), :cost(0), now)
  ledger.begin(local_wait(2, 3), :cost(0), now + 1us)
  expect ledger.waits_since(now) == [local_wait(1, 3).id]
}

test "a description volunteers only so much, but has all that was asked for" {
  ledger = ledger_of(List.filled_by(100, number => (number, number + 1)))
  expect ledger.describe([local(0)]).waits.size == 1 + max_volunteered_links
  expect ledger.describe(List.filled_by(100, local)).waits.size == 100
}

test "a wide wait uses up the limit by how many tasks it awaits" {
  var ledger = Ledger()
  for number in 0..10 {
    var wide = local_wait(number, number + 1)
    wide.awaited.extend(List.filled_by(15, at => local(100 + at)))
    ledger.begin(wide, :cost(0), Clock.monotonic())
  }

  expect ledger.describe([local(0)]).waits.size == 1 + max_volunteered_links / 16
}

test "a volunteered wait comes with its task's undelivered grants" {
  var ledger = ledger_of(List.filled_by(100, number => (number, number + 1)))
  for number in 0..100 {
    ledger.give(Grant { giver: local(number), wait: wait_id(7) })
  }

  seen = ledger.describe([local(0)])
  expect seen.grants.map(grant => grant.giver) == seen.waits.keys()
}

type Crowd = Int where 0 <= it <= 200

// A wait for some tasks here and a crowd of others, by a task that has a backlog of grants.
data BusyWait { waiter: Number, awaited: List<Number>, crowd: Crowd, backlog: Crowd }

fn answer_size(seen: Snapshot) -> Size {
  round = RoundId { probe: Stamp { incarnation: 0, serial: 0 }, number: 0 }
  Message {
    sender: 0,
    receiver: 1,
    body: :answer(Answer { round, latest, seen }),
  }.envelope().payload.size
}

test "what's volunteered adds little to an answer, whatever the ledger holds" (
  busy_waits: List<BusyWait>,
) {
  var ledger = Ledger()
  for busy in busy_waits {
    giver = local(busy.waiter)
    if ledger.is_waiting(giver) { continue }
    for at in 1..=busy.backlog { ledger.give(Grant { giver, wait: wait_id(at) }) }
    var wait = local_wait(busy.waiter, busy.waiter + 1)
    wait.awaited.extend(busy.awaited.map(number => local(number)))
    wait.awaited.extend(List.filled_by(busy.crowd, at => local(100 + at)))
    ledger.begin(wait, :cost(0), Clock.monotonic())
  }

  for asked in ledger.entries.keys() {
    seen = ledger.describe([asked])
    required = Snapshot {
      waits: seen.waits.filter((task, _) => task == asked),
      grants: seen.grants.filter(grant => grant.giver == asked),
    }

    // Even a link that comes with a wait of its own takes less than 100 bytes.
    expect answer_size(seen) - answer_size(required) <= 100 * max_volunteered_links
  }
}
