// Occasions that a confirmed response asks to have raised later.

import ./history { Turn }
import ./rules { FollowUp }

// A follow-up that's waiting, with the turn and the time of the confirmation that queued it.
pub data Pending { follow_up: FollowUp, turn: Turn, queued_at: Moment }

pub fn Pending.due_at(self) -> Moment { @queued_at + @follow_up.delay }

// This compares lengths of time, which are exact, since `due_at` is clamped at the end of time.
pub fn Pending.is_due(self, now: Moment) -> Bool {
  now - @queued_at >= @follow_up.delay and not @has_lapsed(now)
}

internal fn Pending.has_lapsed(self, now: Moment) -> Bool {
  @follow_up.patience is some(patience) and now - @queued_at - @follow_up.delay > patience
}
