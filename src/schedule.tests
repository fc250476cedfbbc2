import ./samples { task, wait, wait_id }

test "one second look at a time goes before a probe of long waits, and the deepest first" {
  start = Clock.monotonic()
  var ledger = Ledger(), schedule = Schedule(1s, random.new(0))
  ledger.begin(wait(1, 1, [2]), :cost(0), start)
  hunches = [2, 3, 4].map(other => Tip { to: 1, stuck: [task(1), task(other)], kind: :hunch })
  for at, look in [Look.first, Look.second(1), Look.second(2)] {
    schedule.add_tips([hunches[at]], look, start)
  }

  expect schedule.next_probe(ledger, start + 2s) == Plan { tips: [hunches[2]] }
  expect schedule.next_probe(ledger, start + 4s)
    == Plan { long_waits: [wait_id(1)], tips: [hunches[0]] }
  expect schedule.next_probe(ledger, start + 6s) == Plan { tips: [hunches[1]] }
}
