// Occasions that a confirmed response asks to have raised later.

import ./history { Turn }
import ./rules { FollowUp }

// A follow-up that's waiting, with the turn and the time of the confirmation that queued it.
pub data Pending { follow_up: FollowUp, turn: Turn, queued_at: Moment }

pub fn Pending.due_at(self) -> Moment { @queued_at + @follow_up.delay }

// This compares lengths of time, which are exact, since `due_at` is clamped at the end of time.
pub fn Pending.is_due(self, now: Moment) -> Bool {
  claim result == (now.micros() >= @due_micros() and not @has_lapsed(now))

  now - @queued_at >= @follow_up.delay and not @has_lapsed(now)
}

internal fn Pending.has_lapsed(self, now: Moment) -> Bool {
  claim result
    == (@follow_up.patience is some(limit) and now.micros() > @due_micros() + limit.micros())

  @follow_up.patience is some(patience) and now - @queued_at - @follow_up.delay > patience
}

// When it falls due, with no clamping.
internal spec fn Pending.due_micros(self) -> Int { @queued_at.micros() + @follow_up.delay.micros() }

// The follow-ups for every other occasion, in their order.
internal spec fn without(queue: [Pending], occasion: Str) -> [Pending] {
  queue.filter(pending => pending.follow_up.occasion != occasion)
}

// The queue after a confirmation whose follow-up is `next`. That one goes last, and the others keep
// their order, unless it replaces them or they've lapsed.
internal spec fn queue_after(
  queue: [Pending],
  next: FollowUp?,
  turn: Turn,
  now: Moment,
) -> [Pending] {
  live = queue.filter(pending => not pending.has_lapsed(now))
  follow_up = next else return live
  without(live, follow_up.occasion) + [Pending { follow_up, turn, queued_at: now }]
}
