// Why `conclude` leaves out no deadlock.

part of findings

spec fn Suspicion.is_all_that_stayed_stuck(
  self,
  steady: Set<Task>,
  rechecked: Map<Task, Wait>,
) -> Bool {
  @stayed_stuck(steady, rechecked) and every group: Set<Task> {
    if @stayed_stuck(group, rechecked) {
      every task in group { steady.has(task) }
    }
  }
}
