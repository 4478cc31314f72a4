// Laws about which proposals can be confirmed.

part of proved

// A proposal that has been confirmed can't be confirmed again.
pub fn is_confirmed_twice(
  edit picker: Picker,
  first: Confirmation,
  steps: [Step],
  now: Moment,
) -> Bool {
  claim not result

  if run(edit picker, :confirm(first)) is none { return false }
  for step in steps {
    invariant picker.is_overtaken(first.proposal)

    _ = run(edit picker, step)
  }

  run(edit picker, :confirm(Confirmation { proposal: first.proposal, at: now })) is not none
}

// A follow-up that has been answered can't be answered again.
pub fn is_answered_twice(edit picker: Picker, first: Confirmation, steps: [Step]) -> Bool {
  claim not result

  pending: Pending = first.proposal.answers else return false
  if run(edit picker, :confirm(first)) is none { return false }
  for step in steps {
    invariant not picker.memory.follow_ups.has(pending)
    invariant pending.turn <= picker.memory.history.turn

    if run(edit picker, step) is some(next) and next.proposal.answers == pending { return true }
  }

  false
}

// Nothing is confirmed unless its required conditions hold, on the current facts that it was
// proposed with and on what's remembered now. `picker` is any picker at all, so it may be what
// `proposer` has become, after any confirmations, edits and loads.
pub fn is_confirmed_without_its_conditions(
  proposer: Picker,
  request: Request,
  edit picker: Picker,
  now: Moment,
) -> Bool {
  claim not result

  proposal = ask(proposer, request) else return false
  known = Known { current: request.facts, remembered: picker.memory.recall(now) }
  prove proposal.still_applies(known.remembered) == proposal.best.rule.applies(known)
  is_unmet = proposal.best.rule.required.any(condition => not condition.holds(known))
  picker.confirm(proposal, now) catch _ { return false }
  is_unmet
}

// Whatever is offered can be confirmed at once, unless the memory has run out of turns. The other
// laws would also hold of a picker that refused everything.
pub fn refusal_at_once(edit picker: Picker, request: Request) -> Refusal? {
  claim if result is some(refusal) {
    refusal is :out_of_turns and old picker.memory.history.turn == Int.max_value()
  }

  proposal = try ask(picker, request)
  picker.confirm(proposal, request.at) catch refusal { return refusal }
  none
}
