// Rules as their author writes them, and how well one fits the facts.

import json { Json }
import time
import ./facts { Change, Condition, Known, Lifetime, Remembered }

pub type Weight = Int where it >= 0
pub type Span = time.Seconds where it >= 0s

// A condition that a rule doesn't need, but that makes it fit better.
pub data Preference { when: Condition, weight: Weight = 1 }

// An occasion to raise `delay` after a confirmation. If it has a `patience`, it lapses once it has
// been due for longer than that.
pub data FollowUp { occasion: Text, delay: Span = 0s, patience: Span? = none }

// A response is known by its id, so rules that list the same id share that response.
pub data Response {
  id: Text,
  text: Text,
  once: Bool = false,
  cooldown: Span = 0s,
  follow_up: FollowUp? = none,
}

pub data Rule is Json {
  name: Text,
  occasion: Text,
  required: List<Condition> = [],
  optional: List<Preference> = [],
  pool: List<Response>,
  once: Bool = false,
  cooldown: Span = 0s,
  remember: List<Change> = [],
  remember_for: Lifetime? = none,  // What it sets or adds to fades after this long.
  follow_up: FollowUp? = none,     // For the responses that have none of their own.
  groups: List<Text> = [],
  urgent: Bool = false,  // Closed groups don't hold it back, but it still counts in them.
}

// What a pool is known by, whichever rule has it and in whatever order.
internal fn Rule.pool_ids(self) -> List<Text> {
  claim every id: Text {
    result.has(id) == any response in @pool { response.id == id }
  }

  var ids = @pool.map(response => response.id)
  ids.sort()
  ids
}

internal fn Rule.applies(self, facts: Known) -> Bool {
  claim result == every condition in @required { condition.holds(facts) }

  @required.all(condition => condition.holds(facts))
}

// The first of the rule's changes that can't be made to these remembered facts, if there is one.
internal fn Rule.impossible_change(self, remembered: Remembered) -> read Change? {
  claim (result is none) == @can_remember(remembered)

  @remember.first_where(change => not change.can_apply(remembered))
}

internal spec fn Rule.can_remember(self, remembered: Remembered) -> Bool {
  every change in @remember { change.is_possible(remembered) }
}

// How particular the rule is, if it applies. No sum of weights can overflow an i128.
internal fn Rule.fit(self, facts: Known) -> i128 {
  i128(@required.size) + @optional.sum(preference => preference.bonus(facts))
}

fn Preference.bonus(self, facts: Known) -> i128 {
  if @when.holds(facts) { @weight } else { 0 }
}
