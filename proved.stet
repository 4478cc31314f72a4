// Laws about whole sessions. This file says what a session is, and each subject's laws are a part
// in proofs/. They're only here to be proved, and users can't import them.
//
// Each law makes any series of calls, with any proposals at any times, so it also covers proposals
// that are stale or from another rulebook, and a clock that goes back. The rules may be edited
// between any two calls.

part proofs/confirming
part proofs/fading
part proofs/fit
part proofs/pacing
part proofs/pool_lemmas
part proofs/pools
part proofs/repeats

import ./facts { Change, Facts, Known, are_made, is_unchanged }
import ./follow_ups { Pending }
import ./groups { Group, promised_uses }
import ./history { History, Turn }
import ./memory { Memory }
import ./picker { Picker, Proposal, Refusal }
import ./rulebook { Rulebook }
import ./rules { Response, Rule }

pub data Confirmation { proposal: Proposal, at: Moment }

// The calls that can change a picker, or carry its memory over to another rulebook.
pub type Step = confirm(Confirmation) | cancel(occasion: Text) | switch_to(Rulebook)

// Returns the step's confirmation if it has one and it's accepted.
fn run(edit picker: Picker, step: Step) -> Confirmation? {
  spec before = old picker.memory.history

  claim if result is some(done) {
    best = done.proposal.best
    sharers = picker.book.rules_listing(best.response.id)
    step is :confirm(asked)
      and asked == done
      and before.may_say(best.rule.value, best.response, done.at)
      and picker.book.has(best.rule)
      and best.rule.pool.has(best.response)
      and picker.memory.history.records(before, best.rule.value, best.response, sharers, done.at)
  } else if step is :switch_to(book) {
    picker.memory.history.has_same_uses(before) and picker.memory.history.joins_rounds(before, book)
  } else {
    identical(picker.memory.history, before)
  }

  claim if result is some(done) {
    (old picker).keeps_pace(done.proposal.best.rule.value, done.at)
  }

  claim if result is some(done) {
    not (old picker).is_overtaken(done.proposal) and picker.is_overtaken(done.proposal)
  }

  claim if result is some(done) and done.proposal.answers is some(pending) {
    (old picker.memory.follow_ups).has(pending) and not picker.memory.follow_ups.has(pending)
  }

  claim if result is some(done) {
    rule = done.proposal.best.rule
    are_made(
      rule.remember,
      rule.remember_for,
      (old picker.memory).recall(done.at),
      picker.memory.recall(done.at),
    )
  } else {
    every now: Moment {
      identical(picker.memory.recall(now), (old picker.memory).recall(now))
    }
  }

  claim identical(picker.book, if step is :switch_to(book) { book } else { old picker.book })

  // Whatever is newly queued has a turn that no earlier follow-up had.
  claim every pending in picker.memory.follow_ups {
    (old picker.memory.follow_ups).has(pending) or pending.turn > before.turn
  }

  match step {
    :confirm(confirmation) => {
      picker.confirm(confirmation.proposal, confirmation.at) catch _ { return none }
      confirmation
    }
    :cancel(occasion) => {
      picker.cancel_follow_up(occasion)
      none
    }
    :switch_to(book) => {
      picker = Picker.new(book, picker.memory)
      none
    }
  }
}

// A call of `propose`, or of `propose_follow_up` if it has no occasion.
pub data Request { occasion: Text?, facts: Facts, at: Moment, roll: Int }

fn ask(picker: Picker, request: Request) -> Proposal? {
  // Either way, all that's offered is from the picker's book, and is available.
  claim if result is some(proposal) {
    every candidate in proposal.runners_up + [proposal.best] {
      picker.book.has(candidate.rule) and picker.is_sound(candidate, request.facts, request.at)
    }
  }

  match request.occasion {
    some(occasion) => picker.propose(occasion, request.facts, request.at, request.roll)
    none => picker.propose_follow_up(request.facts, request.at, request.roll)
  }
}
