// All that a picker remembers.

import json { Json }
import ./facts { Facts, Fades, Remembered, are_made }
import ./follow_ups { Pending, queue_after, without }
import ./history { History }
import ./rulebook { Rulebook }
import ./rules { Response, Rule, Span }

// Only `fades` has a default, so that a damaged save can't be read as if nothing had been said.
pub type Memory {
  pub readonly facts: Facts,  // This includes those that have faded.
  pub readonly history: History,
  pub readonly follow_ups: List<Pending>,
  fades: Fades = Map(),  // Older saves don't have this.
}
  claim every pending in @follow_ups { pending.turn <= @history.turn }
  claim every name, _ in @fades { @facts.has(name) }

pub Memory is Json { is_saved = true }

pub fn Memory.new() -> Memory {
  Memory { facts: Map(), history: History.new(), follow_ups: [] }
}

pub fn Memory.to_json(self) -> Text { json.encode(self) }

pub fn Memory.from_json(source: [u8]) -> Memory fails json.Error {
  memory = json.decode<Memory>(source)
  _ = json.decode<SavedDelays>(source)
  memory
}

// A rule may leave out a delay of 0, but a save never does. Reading a lost one as 0 would bring its
// follow-up early, so a save is also read as this, which has no default.
data SavedDelays is Json { follow_ups: List<SavedPending> }
data SavedPending { follow_up: SavedFollowUp }
data SavedFollowUp { delay: Span }

internal fn Memory.recall(self, now: Moment) -> Remembered {
  Remembered { facts: @facts, fades: @fades, now }
}

internal fn Memory.join_rounds(edit self, book: Rulebook) { @history.join_rounds(book) }

internal fn Memory.record(
  edit self,
  rule: Rule,
  response: Response,
  sharers: [Frozen<Rule>],
  now: Moment,
) {
  require @history.turn < Int.max_value()
  proved require rule.remember.all_distinct(change => change.target())
  proved require rule.groups.all_distinct(name => name)
  proved require rule.can_remember(@recall(now))

  claim @history.records(old @history, rule, response, sharers, now)
  claim are_made(rule.remember, rule.remember_for, (old self).recall(now), @recall(now))
  claim @follow_ups
    == queue_after(old @follow_ups, response.follow_up else rule.follow_up, @history.turn, now)

  @history.record(rule, response, sharers, now)
  for at, change in rule.remember {
    invariant are_made(rule.remember[..at], rule.remember_for, (old self).recall(now), Remembered {
      facts: @facts,
      fades: @fades,
      now,
    })

    change.apply(edit @facts, edit @fades, rule.remember_for, now)
  }

  @follow_ups.retain(pending => not pending.has_lapsed(now))
  if (response.follow_up else rule.follow_up) is some(follow_up) {
    // Otherwise those that nothing can answer would pile up, and then all come at once.
    _ = @drop_follow_up(follow_up.occasion)
    @follow_ups.push(Pending { follow_up, turn: @history.turn, queued_at: now })
  }
}

// Returns whether one was queued for this occasion.
internal fn Memory.drop_follow_up(edit self, occasion: Str) -> Bool {
  claim @follow_ups == without(old @follow_ups, occasion)

  before = @follow_ups.size
  @follow_ups.retain(pending => pending.follow_up.occasion != occasion)
  @follow_ups.size < before
}
