// When each kind of probe is due, in the terms that the claims use.

part of schedule

pub spec fn Schedule.long_waits(self, ledger: Ledger, now: MonotonicTime) -> [WaitId] {
  ledger.waits_since(now - @probe_after)
}

pub spec fn Schedule.is_probe_due(self, ledger: Ledger, now: MonotonicTime) -> Bool {
  now >= max(@probe_at, @paused_until) and not @long_waits(ledger, now).is_empty()
}

// Whether the next probe starts now, and is for tips alone.
pub spec fn Schedule.checks_tips(self, ledger: Ledger, now: MonotonicTime) -> Bool {
  now >= max(@check_tips_at, @paused_until) and any look: Look {
    @inbox.has_work(look, ledger)
      and ((look is :second(_) and @latest_look is :first) or not @is_probe_due(ledger, now))
  }
}

pub spec fn Schedule.is_a_rest_after(self, time: MonotonicTime, now: MonotonicTime) -> Bool {
  now + @probe_after <= time <= now + (@probe_after + @probe_after / 2)
}
