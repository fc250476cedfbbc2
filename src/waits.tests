import ./samples { task, wait }

expect Need.all.out_of(3) == 3 and Need.any.out_of(3) == 1 and Need.at_least(2).out_of(3) == 2
expect Need.all.out_of(0) == 0 and Need.at_least(0).out_of(3) == 0
expect Need.any.out_of(0) is none
expect Need.at_least(4).out_of(3) is none and Need.at_least(-1).out_of(3) is none

expect Task { number: 1, node: 9 } < Task { number: 2, node: 0 }
expect Task { number: 1, node: 0 } < Task { number: 1, node: 9 }

test "a grant counts once, and only from an awaited task" {
  var quorum = wait(1, 2, [2, 3, 4])
  for giver in [2, 2, 9] { quorum.count_grant(task(giver)) }
  expect quorum == wait(1, 1, [3, 4])
}

test "a wait may get more grants than it needs" {
  var either = wait(1, 1, [2, 3])
  for giver in [2, 3] { either.count_grant(task(giver)) }
  expect either.needed == 0
}
