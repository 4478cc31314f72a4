// Groups of rules, which set the pace of what's said.

import time
import ./rules { Span }

pub const max_count = 100

pub type Count = Int where 1 <= it <= max_count
pub type Window = time.Seconds where it > 0s

// At most `count` confirmations in any `window`.
pub data Limit { count: Count, window: Window }

// A group closes for its `gap` after each confirmation of one of its rules, and while it's at its
// limit.
pub data Group { name: Text, gap: Span = 0s, limit: Limit? = none }
