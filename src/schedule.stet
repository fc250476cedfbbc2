// Which probe a node runs next, and when.
//
// A node runs one probe at a time, which is either of its long waits or for tips alone. One of long
// waits takes along any tips that are due their first look. Each kind has its own rest, so that
// neither can keep putting off the other.

part schedule_proofs

import random { Rng }

import ./inbox { Inbox }
import ./ledger { Ledger }
import ./outcome { Outcome }
import ./probe { Period }
import ./second_looks { Look, next_look }
import ./tips { Tip }
import ./waits { Task, WaitId }

// A tip's turn can come a steady time after its deadlock was seen, when a victim that backs off is
// never waiting. No fixed lifetime would cover every backoff, so stale tips are dropped at one tick
// in this many. The odds can be long, since keeping a tip takes no probe. With a tick every 100 ms,
// they keep it for about one more rest.
const stale_tip_odds = 16

// What a probe starts from. One for tips alone has nothing else.
pub data Plan { long_waits: List<WaitId> = [], tips: List<Tip>, familiar: Set<Task> = Set() }

pub type Schedule {
  pub readonly probe_after: Period,
  rng: Rng,
  pub readonly inbox: Inbox = Inbox(),
  // When the next probe of long waits may start, and the next for tips alone.
  probe_at: MonotonicTime = MonotonicTime.distant_past(),
  pub readonly check_tips_at: MonotonicTime = MonotonicTime.distant_past(),
  // A probe that outlasts both rests is followed by a pause, in which neither kind starts.
  paused_until: MonotonicTime = MonotonicTime.distant_past(),
  // Which look the latest probe took at its tips.
  latest_look: Look = :first,
  // The tasks that the last probe of long waits met, for the next one.
  familiar: Set<Task> = Set(),
}
  claim every method { @probe_after == old @probe_after }

pub fn Schedule.new(probe_after: Period, take rng: Rng) -> Schedule {
  Schedule { probe_after, rng }
}

pub fn Schedule.add_tips(edit self, tips: [Tip], look: Look, now: MonotonicTime) {
  kept_until = max(now, @check_tips_at) + @probe_after
  for tip in tips { @inbox.add(tip, look, kept_until) }
}

// Returns the probe to start, if one is due. Call it at each tick when none is running.
pub fn Schedule.next_probe(edit self, ledger: Ledger, now: MonotonicTime) -> Plan? {
  claim if (old self).checks_tips(ledger, now) {
    result is some(plan) and plan.long_waits.is_empty() and @is_a_rest_after(@check_tips_at, now)
  } else {
    @check_tips_at == old @check_tips_at
      and if (old self).is_probe_due(ledger, now) {
        result is some(plan) and plan.long_waits == @long_waits(ledger, now)
      } else {
        result is none
      }
  }

  claim if result is some(plan) {
    every tip in plan.tips { (old @inbox).has(tip) }
  }

  if now < @paused_until { return none }
  due_look = if now >= @check_tips_at { @inbox.deepest_look(ledger) } else { none }
  tips_go_first = due_look is some(look) and look.goes_before_long_waits(@latest_look)
  if now >= @probe_at and not tips_go_first {
    plan = @plan_for_long_waits(ledger, now)
    if plan is not none { return plan }
  }

  @plan_for_tips(try due_look, ledger, now)
}

fn Schedule.plan_for_long_waits(edit self, ledger: Ledger, now: MonotonicTime) -> Plan? {
  // If no wait is long yet, it looks again as soon as one will be.
  claim every task: Task {
    if result is none and ledger.is_blocked(task) and ledger.start_of(task) is some(start) {
      @probe_at <= start + @probe_after
    }
  }

  long_waits = ledger.waits_since(now - @probe_after)
  familiar = replace(edit @familiar, Set())
  if long_waits.is_empty() {
    @probe_at = (ledger.oldest_start() else now) + @probe_after
    return none
  }

  @latest_look = :first
  Plan { long_waits, tips: @inbox.take_tips(:first, ledger), familiar }
}

fn Schedule.plan_for_tips(edit self, look: Look, ledger: Ledger, now: MonotonicTime) -> Plan {
  @latest_look = look
  @check_tips_at = now + @draw_rest()
  Plan { tips: @inbox.take_tips(look, ledger) }
}

// Plans what follows the latest probe. It takes the tasks that were met out of the outcome.
pub fn Schedule.follow_up(edit self, edit ended: Outcome, ledger: Ledger, now: MonotonicTime) {
  claim @check_tips_at == old @check_tips_at

  if ended.is_for_long_waits {
    @probe_at = now + @draw_rest()
    @familiar = replace(edit ended.met, Set())
  }

  // Probes that outlast the rests would otherwise follow each other at a steady pace.
  if now >= max(@probe_at, @check_tips_at) { @paused_until = now + @draw_pause() }

  cutoff = now - @probe_after
  next = next_look(ended, @latest_look, edit @rng, () => has_waits_since(ledger, cutoff))
  if next is some((look, tips)) { @add_tips(tips, look, now) }
}

// A tip is stale if its time is up and its victims here aren't waiting. It only gets the benefit of
// the odds while some wait is long, so that word dies down.
pub fn Schedule.expire_tips(edit self, ledger: Ledger, now: MonotonicTime) {
  if @inbox.is_empty() { return }
  if not has_waits_since(ledger, now - @probe_after) or @rng.below(stale_tip_odds) == 0 {
    @inbox.drop_stale(ledger, now)
  }
}

fn has_waits_since(ledger: Ledger, cutoff: MonotonicTime) -> Bool {
  not ledger.waits_since(cutoff).is_empty()
}

// Rests vary, so that a task that retries at a steady pace can't stay in step with the checks.
fn Schedule.draw_rest(edit self) -> Duration {
  claim @probe_after <= result <= @probe_after + @probe_after / 2

  @probe_after + @draw_pause()
}

fn Schedule.draw_pause(edit self) -> Duration { 1us * @rng.between(0, (@probe_after / 2).micros()) }
