// The law about facts that are remembered for a while.

part of proved

// A fact that a rule sets or adds to is there until its time is up, and missing from then on,
// unless a rule changes it. With no `remember_for`, its time is never up. That's so whenever it's
// asked for, and whatever the fact was before.
pub fn is_misremembered(
  edit picker: Picker,
  first: Confirmation,
  change: Change,
  steps: [Step],
  asked: Moment,
) -> Bool {
  require first.proposal.best.rule.remember.has(change) and change is not :forget(_)

  claim not result

  fact = change.target()
  if run(edit picker, :confirm(first)) is none { return false }
  value = picker.memory.facts.get(fact) else return true
  spec changed = picker.memory
  for step in steps {
    invariant is_unchanged(fact, changed.recall(asked), picker.memory.recall(asked))

    next = run(edit picker, step) else continue
    if next.proposal.best.rule.remember.any(each => each.target() == fact) { return false }
  }

  is_time_up = first.proposal.best.rule.remember_for is some(span)
    and asked.micros() >= first.at.micros() + span.micros()
  found = picker.remembered_facts(asked)
  if is_time_up { found.has(fact) } else { found.get(fact) != value }
}
