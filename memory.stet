// All that a picker remembers.

import ./history { History }

pub type Memory { internal history: History = History.new() }

pub fn Memory.new() -> Memory { Memory {} }
