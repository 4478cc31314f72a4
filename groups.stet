// Groups of rules, which set the pace of what's said.

import time
import ./rules { Span }

// The largest count that a limit can have, and so how many of a group's uses the memory keeps.
pub const max_count = 100

// How many of them README.md promises that it keeps. Claims use this and not `max_count`, so that a
// change to that fails their proofs, and doesn't quietly change what they say.
internal const promised_uses = 100

pub type Count = Int where 1 <= it <= max_count
pub type Window = time.Seconds where it > 0s

// At most `count` confirmations in any `window`.
pub data Limit { count: Count, window: Window }

// A group closes for its `gap` after each confirmation of one of its rules, and while it's at its
// limit.
pub data Group { name: Text, gap: Span = 0s, limit: Limit? = none }

// How long the group stays closed, which is 0 if it's open. `uses` are the times of its
// confirmations, in the order of confirming.
internal fn Group.wait(self, uses: [Moment], now: Moment) -> Duration {
  claim result >= 0s
  claim (result == 0s) == @is_open(uses, now)

  // Otherwise a clock that went back would close it.
  if @gap == 0s and @limit is none { return 0s }

  latest = uses.last() else return 0s
  var wait = max(0s, @gap - (now - latest))
  if @limit is some(limit) and uses.size >= limit.count {
    wait = max(wait, limit.window - (now - uses[uses.size - limit.count]))
  }

  wait
}

// Claims use this as the definition of "open".
internal spec fn Group.is_open(self, uses: [Moment], now: Moment) -> Bool {
  match @limit {
    none => @gap == 0s or has_passed(@gap, 1, uses, now)
    some(limit) =>
      has_passed(@gap, 1, uses, now) and has_passed(limit.window, limit.count, uses, now)
  }
}

// This long has passed since the `nth` latest use, if there have been that many.
spec fn has_passed(span: Duration, nth: Count, uses: [Moment], now: Moment) -> Bool {
  uses.size < nth or now.micros() >= uses[uses.size - nth].micros() + span.micros()
}
