import ./samples { grant, snapshot_of, task, wait }
import ./waits { Stake, Wait }

// Tasks 0, 1 and 2 each await the next.
fn ring(stakes: [Stake]) -> Snapshot {
  snapshot_of(List.filled_by(3, at => Wait {
    ..wait(at, 1, [(at + 1) % 3]),
    shown_stake: stakes[at],
  }))
}

fn pinned_word(seen: Snapshot, victim: Int) -> Tip {
  pinned = seen.waits.map((_, each) => each.id)
  Tip { to: victim, stuck: seen.waits.keys(), kind: :pinned([task(victim)], pinned) }
}

fn replies_to(tip: Tip, seen: Snapshot) -> List<Tip> {
  disputes_from(breakable_deadlocks(seen), seen, [tip])
}

test "all of a deadlock's nodes hear of a dispute, once pinned word gives other victims" {
  seen = ring([:cost(9), :cost(8), :cost(7)])
  expect replies_to(pinned_word(seen, 2), seen).is_empty()
  word = replies_to(pinned_word(seen, 0), seen)
  expect word.map(tip => tip.to) == [0, 1, 2] and word.all(tip => tip.kind is :dispute(_))
}

test "so they do if one of the pinned waits has been replaced" {
  var seen = ring([:cost(9), :cost(8), :cost(7)])
  word = pinned_word(seen, 2)
  seen.waits[task(1)].id.stamp.serial += 1
  expect disputes_from([], seen, [word]) == word_of(word.stuck)
}

test "a dispute only goes on while more of its waits become protected" {
  var seen = ring([:cost(9), :cost(8), :cost(7)])
  var word = replies_to(pinned_word(seen, 0), seen)[0]
  for number in 0..2 {
    expect replies_to(word, seen).is_empty()
    seen.waits[task(number)].shown_stake = :protected
    word = replies_to(word, seen)[0]
  }

  expect replies_to(word, seen).is_empty()
}

test "a grant that's on its way counts in choosing by the first check's stakes too" {
  first = snapshot_of([wait(0, 2, [0, 1]), wait(1, 1, [0])], [grant(0, 0)])
  var latest = copy first
  latest.waits[task(0)].shown_stake = :cost(5)
  expect not is_doubtful(breakable_deadlocks(latest)[0], first, latest)
}
