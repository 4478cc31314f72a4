// All that a picker remembers.

import ./facts { Facts }
import ./history { History }
import ./rules { Response, Rule }

pub type Memory { pub readonly facts: Facts = Map(), pub readonly history: History = History.new() }

pub fn Memory.new() -> Memory { Memory {} }

internal fn Memory.record(edit self, rule: Rule, response: Response, now: Moment) {
  require @history.turn < Int.max_value()

  @history.record(rule, response, now)
  for change in rule.remember { change.apply(edit @facts) }
}
