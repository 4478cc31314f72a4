// Laws about whole sessions. This file is only here for its proofs, and users can't import it.
//
// Each law makes any series of calls, with any proposals at any times, so it also covers proposals
// that are stale or from another rulebook, and a clock that goes back.

import ./facts { Facts }
import ./follow_ups { Pending }
import ./picker { Picker, Proposal }

pub data Confirmation { proposal: Proposal, at: Moment }

// The calls that can change a picker.
pub type Step = confirm(Confirmation) | cancel(occasion: Text)

// Returns the step's confirmation if it has one and it's accepted.
fn run(edit picker: Picker, step: Step) -> Confirmation? {
  match step {
    :confirm(confirmation) => {
      picker.confirm(confirmation.proposal, confirmation.at) catch _ { return none }
      confirmation
    }
    :cancel(occasion) => {
      picker.cancel_follow_up(occasion)
      none
    }
  }
}

// A response is only said again if it isn't one-time, and its cooldown has passed.
pub fn next_use_of_response(
  edit picker: Picker,
  first: Confirmation,
  steps: [Step],
) -> Confirmation? {
  claim if result is some(next) {
    response = next.proposal.best.response
    not response.once and (response.cooldown == 0s or next.at - first.at >= response.cooldown)
  }

  id = first.proposal.best.response.id
  _ = try run(edit picker, :confirm(first))
  for step in steps {
    invariant picker.memory.history.last_said(id) == first.at

    if run(edit picker, step) is some(next) and next.proposal.best.response.id == id { return next }
  }

  none
}

// The same goes for a rule.
pub fn next_use_of_rule(edit picker: Picker, first: Confirmation, steps: [Step]) -> Confirmation? {
  claim if result is some(next) {
    rule = next.proposal.best.rule
    not rule.once and (rule.cooldown == 0s or next.at - first.at >= rule.cooldown)
  }

  name = first.proposal.best.rule.name
  _ = try run(edit picker, :confirm(first))
  for step in steps {
    invariant picker.memory.history.last_spoken(name) == first.at

    if run(edit picker, step) is some(next) and next.proposal.best.rule.name == name { return next }
  }

  none
}

pub fn is_answered_twice(edit picker: Picker, first: Confirmation, steps: [Step]) -> Bool {
  claim not result

  pending: Pending = first.proposal.answers else return false
  if run(edit picker, :confirm(first)) is none { return false }
  for step in steps {
    invariant not picker.memory.follow_ups.has(pending)
    invariant pending.turn <= picker.memory.history.turn

    if run(edit picker, step) is some(next) and next.proposal.answers == pending { return true }
  }

  false
}

// The laws above would also hold of a picker that called every proposal stale.
pub fn is_stale_at_once(
  edit picker: Picker,
  occasion: Str,
  facts: Facts,
  now: Moment,
  roll: Int,
) -> Bool {
  claim not result

  proposal = picker.propose(occasion, facts, now, roll) else return false
  picker.confirm(proposal, now) catch refusal { return refusal is :stale }
  false
}
