// Why `conclude` leaves out no deadlock.

part of findings

spec fn Suspicion.is_all_that_stayed_stuck(
  self,
  steady: Set<Task>,
  rechecked: Map<Task, Wait>,
) -> Bool {
  @stayed_stuck(steady, rechecked) and every group: Set<Task> {
    if @stayed_stuck(group, rechecked) {
      every task in group { steady.has(task) }
    }
  }
}

spec fn are_deadlocks_of(findings: [Finding], knots: [Set<Task>]) -> Bool {
  findings.size == knots.size and every at, knot in knots {
    findings[at] is :deadlock(found) and identical(found.stuck, knot)
  }
}

proof fn all_knots_are_enough(
  first: Suspicion,
  findings: [Finding],
  knots: [Set<Task>],
  steady: Set<Task>,
  rechecked: Map<Task, Wait>,
) {
  require first.is_all_that_stayed_stuck(steady, rechecked)
  require are_knots_among(first.seen, steady, knots), are_deadlocks_of(findings, knots)
  claim first.misses_no_deadlock(findings, rechecked)
}

// It has one of the new knots in it, and since it has no closed part, that's the whole of it.
proof fn an_unchanged_knot_is_found_again(
  first: Suspicion,
  knot: Set<Task>,
  findings: [Finding],
  knots: [Set<Task>],
  steady: Set<Task>,
  rechecked: Map<Task, Wait>,
) {
  require is_knot(first.seen, knot), first.stayed_stuck(knot, rechecked)
  require first.is_all_that_stayed_stuck(steady, rechecked)
  require are_knots_among(first.seen, steady, knots), are_deadlocks_of(findings, knots)
  claim every task in knot {
    any finding in findings { finding.names(task) }
  }
}
