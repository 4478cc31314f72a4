// Laws about whole sessions. This file is only here for its proofs, and users can't import it.
//
// Each law makes any series of calls, with any proposals at any times, so it also covers proposals
// that are stale or from another rulebook, and a clock that goes back. The rules may be edited
// between any two calls.

part proofs/sharing

import ./facts { Change, Facts, Known, are_made, is_unchanged }
import ./follow_ups { Pending }
import ./groups { Group }
import ./history { History, Turn }
import ./memory { Memory }
import ./picker { Picker, Proposal, Refusal }
import ./rulebook { Rulebook }
import ./rules { Response, Rule }

pub data Confirmation { proposal: Proposal, at: Moment }

// The calls that can change a picker, or carry its memory over to another rulebook.
pub type Step = confirm(Confirmation) | cancel(occasion: Text) | switch_to(Rulebook)

// Returns the step's confirmation if it has one and it's accepted.
fn run(edit picker: Picker, step: Step) -> Confirmation? {
  spec before = old picker.memory.history

  claim if result is some(done) {
    best = done.proposal.best
    step is :confirm(asked)
      and asked == done
      and before.may_say(best.rule.value, best.response, done.at)
      and picker.book.has(best.rule)
      and best.rule.pool.has(best.response)
      and picker.memory.history.adds_use(before, best.rule.value, best.response, done.at)
      and picker.memory.history.begins_shared_rounds(
        before,
        best.rule.value,
        picker.book.rules_listing(best.response.id),
      )
      and picker.memory.history.tracks_pools(
        before,
        best.response,
        picker.book.rules_listing(best.response.id),
      )
  } else if step is :switch_to(book) {
    picker.memory.history.has_same_uses(before) and picker.memory.history.joins_rounds(before, book)
  } else {
    identical(picker.memory.history, before)
  }

  claim if result is some(done) {
    rule = done.proposal.best.rule.value
    (old picker).keeps_pace(rule, done.at)
      and picker.memory.history.counts_in_groups(before, rule.groups, done.at)
  }

  claim if result is some(done) {
    not (old picker).is_overtaken(done.proposal) and picker.is_overtaken(done.proposal)
  }

  claim if result is some(done) and done.proposal.answers is some(pending) {
    (old picker.memory.follow_ups).has(pending) and not picker.memory.follow_ups.has(pending)
  }

  claim if result is some(done) {
    rule = done.proposal.best.rule
    are_made(
      rule.remember,
      rule.remember_for,
      (old picker.memory).recall(done.at),
      picker.memory.recall(done.at),
    )
  } else {
    every now: Moment {
      identical(picker.memory.recall(now), (old picker.memory).recall(now))
    }
  }

  claim identical(picker.book, if step is :switch_to(book) { book } else { old picker.book })

  // Whatever is newly queued has a turn that no earlier follow-up had.
  claim every pending in picker.memory.follow_ups {
    (old picker.memory.follow_ups).has(pending) or pending.turn > before.turn
  }

  match step {
    :confirm(confirmation) => {
      picker.confirm(confirmation.proposal, confirmation.at) catch _ { return none }
      confirmation
    }
    :cancel(occasion) => {
      picker.cancel_follow_up(occasion)
      none
    }
    :switch_to(book) => {
      picker = Picker.new(book, picker.memory)
      none
    }
  }
}

// A response is only said again if it isn't one-time, and its cooldown has passed. That goes for
// the proposal's copy of it, and for every copy in the book that's in use by then.
pub fn next_use_of_response(
  edit picker: Picker,
  first: Confirmation,
  steps: [Step],
) -> Confirmation? {
  claim if result is some(next) {
    response = next.proposal.best.response
    not response.once and (response.cooldown == 0s or next.at - first.at >= response.cooldown)
  }

  claim if result is some(next) {
    every occasion: Text {
      every rule in picker.book.rules_for(occasion) {
        every listed in rule.pool {
          if listed.id == first.proposal.best.response.id {
            not listed.once and (listed.cooldown == 0s or next.at - first.at >= listed.cooldown)
          }
        }
      }
    }
  }

  id = first.proposal.best.response.id
  _ = try run(edit picker, :confirm(first))
  for step in steps {
    invariant picker.memory.history.last_said(id) == first.at

    if run(edit picker, step) is some(next) and next.proposal.best.response.id == id {
      prove every occasion: Text {
        every rule in picker.book.rules_for(occasion) {
          every listed in rule.pool { listed.id != id or listed == next.proposal.best.response }
        }
      } by {
        picker.book.ids_agree(occasion, next.proposal.best.rule.occasion)
      }

      return next
    }
  }

  none
}

// The same goes for a rule.
pub fn next_use_of_rule(edit picker: Picker, first: Confirmation, steps: [Step]) -> Confirmation? {
  claim if result is some(next) {
    rule = next.proposal.best.rule
    not rule.once and (rule.cooldown == 0s or next.at - first.at >= rule.cooldown)
  }

  name = first.proposal.best.rule.name
  _ = try run(edit picker, :confirm(first))
  for step in steps {
    invariant picker.memory.history.last_spoken(name) == first.at

    if run(edit picker, step) is some(next) and next.proposal.best.rule.name == name { return next }
  }

  none
}

pub data Request { occasion: Text, facts: Facts, at: Moment, roll: Int }

// The laws above go by the `once` and `cooldown` of the later use. Within one rulebook, those of
// the earlier use bind too: no rule brings back what another gave as one-time, or gives it while it
// cools down. That's so even if other books were used in between.
pub fn is_offered_too_soon(
  book: Rulebook,
  take memory: Memory,
  first: Request,
  steps: [Step],
  later: Request,
) -> Bool {
  claim not result

  var picker = Picker.new(book, memory)
  proposal = picker.propose(first.occasion, first.facts, first.at, first.roll) else return false
  said = proposal.best.response
  prove any rule in book.rules_for(first.occasion) { rule.pool.has(said) }
  if run(edit picker, :confirm(Confirmation { proposal, at: first.at })) is none { return false }

  var last_said = first.at
  for step in steps {
    invariant picker.memory.history.last_said(said.id) == last_said

    if run(edit picker, step) is some(next) and next.proposal.best.response.id == said.id {
      last_said = next.at
    }
  }

  picker = Picker.new(book, picker.memory)
  offer = picker.propose(later.occasion, later.facts, later.at, later.roll) else return false
  var candidates = copy offer.runners_up
  candidates.push(offer.best)
  candidate = candidates.first_where(each => each.response.id == said.id) else return false
  prove book.rules_for(later.occasion).has(candidate.rule)
    and picker.is_sound(candidate, later.facts, later.at)
  prove candidate.response == said by { book.ids_agree(first.occasion, later.occasion) }
  said.once or (said.cooldown > 0s and later.at - last_said < said.cooldown)
}

// A rule that's in both books, unedited, keeps its round.
proof fn staying_keeps_round(picker: Picker, next: Picker, rule: Frozen<Rule>) {
  spec before = picker.memory.history
  spec after = next.memory.history

  require picker.book.has(rule) and next.book.has(rule)
  require after.has_same_uses(before) and after.joins_rounds(before, next.book)

  claim after.round_start(rule.name) == before.round_start(rule.name)

  before.said_makes_member(picker.book, rule)
  after.said_makes_member(next.book, rule)
}

// A listener ticks off each response of a rule's pool, whichever rule says it, and starts again
// once all are ticked off or spent. The rule never gives one that's ticked off.
pub fn repeats_too_soon(take book: Rulebook, rule: Frozen<Rule>, steps: [Step]) -> Bool {
  // The book's edits leave this rule alone.
  require book.has(rule)
  require every step in steps {
    if step is :switch_to(next) { next.has(rule) }
  }

  claim not result

  var picker = Picker.new(book), ever_heard = Set<Text>(), ticked = Set<Text>()
  for step in steps {
    invariant picker.book.has(rule)
    invariant every response in rule.pool {
      ever_heard.has(response.id) == picker.memory.history.has_said(response.id)
        and ticked.has(response.id) == picker.memory.history.is_used(rule.value, response)
    }

    spec before = picker.memory.history
    spec earlier = picker
    next = run(edit picker, step) else {
      if step is :switch_to(_) {
        proof staying_keeps_round(earlier, picker, rule)
      }

      continue
    }

    best = next.proposal.best
    proof picker.book.listing_is_exact(rule, best.response.id)
    prove best.rule.name != rule.name or best.rule == rule
    prove picker.memory.history.round_start(rule.name)
      == if before.is_used_up(rule.value)
          and any each in rule.pool { each.id == best.response.id } {
            picker.memory.history.turn
          } else {
            before.round_start(rule.name)
          }

    if not rule.pool.any(each => each.id == best.response.id) { continue }
    if rule.pool.all(each => ticked.has(each.id) or (each.once and ever_heard.has(each.id))) {
      ticked.clear()
    }

    if best.rule.name == rule.name and ticked.has(best.response.id) { return true }
    ticked.add(best.response.id)
    ever_heard.add(best.response.id)
  }

  false
}

// Once a response has been said, and until another of its pool is, no rule is confirmed with it
// while it could give another. That's so whenever and wherever the proposal was made.
pub fn is_said_back_to_back(
  edit picker: Picker,
  first: Confirmation,
  steps: [Step],
  last: Confirmation,
) -> Bool {
  require last.proposal.best.response.id == first.proposal.best.response.id

  claim not result

  rule = last.proposal.best.rule.value
  repeated = last.proposal.best.response
  if run(edit picker, :confirm(first)) is none { return false }
  for step in steps {
    invariant if rule.pool.has(repeated) { picker.memory.history.was_said_last(rule, repeated) }

    next = run(edit picker, step) else continue
    if rule.pool.any(each => each.id == next.proposal.best.response.id) { return false }
  }

  has_another = picker.memory.history.sayable(rule, last.at).any(each => each != repeated)
  picker.confirm(last.proposal, last.at) catch _ { return false }
  has_another
}

// A listener notes the time of every confirmation in a group, after those that the memory starts
// with, and forgets none. The memory, which keeps only the latest, agrees with the listener on
// whether the group is open, whatever gap and limit it's given by then.
pub fn times_heard(edit picker: Picker, name: Str, steps: [Step]) -> List<Moment> {
  claim every group: Group {
    every now: Moment {
      group.is_open(picker.memory.history.group_uses(name), now) == group.is_open(result, now)
    }
  }

  var heard = copy picker.memory.history.group_uses(name)
  for step in steps {
    invariant picker.memory.history.group_uses(name) == heard[max(0, heard.size - 100)..]

    next = run(edit picker, step) else continue
    if next.proposal.best.rule.groups.has(name) { heard.push(next.at) }
  }

  heard
}

// After any session, no rule that isn't urgent is offered while the listener finds one of its
// groups closed, even as a runner-up.
pub fn is_offered_while_closed(
  edit picker: Picker,
  name: Str,
  steps: [Step],
  request: Request,
  is_follow_up: Bool,
) -> Bool {
  claim not result

  heard = times_heard(edit picker, name, steps)
  proposed = if is_follow_up {
    picker.propose_follow_up(request.facts, request.at, request.roll)
  } else {
    picker.propose(request.occasion, request.facts, request.at, request.roll)
  }

  offer = proposed else return false
  group = picker.book.group(name) else return false
  if group.wait(heard, request.at) == 0s { return false }
  is_bound_by(offer.best.rule, name) or offer.runners_up.any(each => is_bound_by(each.rule, name))
}

// Nor is it confirmed, wherever the proposal came from.
pub fn is_confirmed_while_closed(
  edit picker: Picker,
  name: Str,
  steps: [Step],
  last: Confirmation,
) -> Bool {
  claim not result

  heard = times_heard(edit picker, name, steps)
  group = picker.book.group(name) else return false
  if group.wait(heard, last.at) == 0s or not is_bound_by(last.proposal.best.rule, name) {
    return false
  }

  run(edit picker, :confirm(last)) is not none
}

fn is_bound_by(rule: Rule, group_name: Str) -> Bool {
  rule.groups.has(group_name) and not rule.urgent
}

// The times at which a group's rules speak, until an urgent one does. Whatever the clock does, no
// two are closer than the gap, and no window has more than the count. This doesn't rely on what
// "open" means.
pub fn times_until_urgent(edit picker: Picker, group: Group, steps: [Step]) -> List<Moment> {
  // The book's edits leave this group alone.
  require picker.book.group(group.name) == group
  require every step in steps {
    if step is :switch_to(next) { next.group(group.name) == group }
  }

  claim is_paced(result, group)

  var heard = List<Moment>()
  for step in steps {
    invariant picker.book.group(group.name) == group
    invariant is_paced(heard, group)
    invariant every back in 1..=min(heard.size, 100) {
      uses = picker.memory.history.group_uses(group.name)
      back <= uses.size and uses[uses.size - back] == heard[heard.size - back]
    }

    next = run(edit picker, step) else continue
    rule = next.proposal.best.rule
    if not rule.groups.has(group.name) { continue }
    if rule.urgent { return heard }
    heard.push(next.at)
  }

  heard
}

spec fn is_paced(times: [Moment], group: Group) -> Bool {
  (group.gap == 0s and group.limit is none) or every later in 0..times.size {
    every earlier in 0..later {
      apart = times[later].micros() - times[earlier].micros()
      apart >= group.gap.micros()
        and if group.limit is some(limit) {
          later - earlier < limit.count or apart >= limit.window.micros()
        } else {
          true
        }
    }
  }
}

// A proposal that has been confirmed can't be confirmed again.
pub fn is_confirmed_twice(
  edit picker: Picker,
  first: Confirmation,
  steps: [Step],
  now: Moment,
) -> Bool {
  claim not result

  if run(edit picker, :confirm(first)) is none { return false }
  for step in steps {
    invariant picker.is_overtaken(first.proposal)

    _ = run(edit picker, step)
  }

  run(edit picker, :confirm(Confirmation { proposal: first.proposal, at: now })) is not none
}

// A follow-up that has been answered can't be answered again.
pub fn is_answered_twice(edit picker: Picker, first: Confirmation, steps: [Step]) -> Bool {
  claim not result

  pending: Pending = first.proposal.answers else return false
  if run(edit picker, :confirm(first)) is none { return false }
  for step in steps {
    invariant not picker.memory.follow_ups.has(pending)
    invariant pending.turn <= picker.memory.history.turn

    if run(edit picker, step) is some(next) and next.proposal.answers == pending { return true }
  }

  false
}

// Whatever is offered can be confirmed at once, unless the memory has run out of turns. The laws
// above would also hold of a picker that refused everything.
pub fn refusal_at_once(
  edit picker: Picker,
  occasion: Str,
  facts: Facts,
  now: Moment,
  roll: Int,
) -> Refusal? {
  claim if result is some(refusal) {
    refusal is :out_of_turns and old picker.memory.history.turn == Int.max_value()
  }

  proposal = picker.propose(occasion, facts, now, roll) else return none
  picker.confirm(proposal, now) catch refusal { return refusal }
  none
}

// The same goes for a proposal that answers a follow-up.
pub fn follow_up_refusal_at_once(
  edit picker: Picker,
  facts: Facts,
  now: Moment,
  roll: Int,
) -> Refusal? {
  claim if result is some(refusal) {
    refusal is :out_of_turns and old picker.memory.history.turn == Int.max_value()
  }

  proposal = picker.propose_follow_up(facts, now, roll) else return none
  picker.confirm(proposal, now) catch refusal { return refusal }
  none
}

// Nothing is confirmed unless its required conditions hold, on the current facts that it was
// proposed with and on what's remembered now. `picker` is any picker at all, so it may be what
// `proposer` has become, after any confirmations, edits and loads.
pub fn is_confirmed_without_its_conditions(
  proposer: Picker,
  request: Request,
  is_follow_up: Bool,
  edit picker: Picker,
  now: Moment,
) -> Bool {
  claim not result

  proposed = if is_follow_up {
    proposer.propose_follow_up(request.facts, request.at, request.roll)
  } else {
    proposer.propose(request.occasion, request.facts, request.at, request.roll)
  }

  proposal = proposed else return false
  known = Known { current: request.facts, remembered: picker.memory.recall(now) }
  prove proposal.still_applies(known.remembered) == proposal.best.rule.applies(known)
  is_unmet = proposal.best.rule.required.any(condition => not condition.holds(known))
  picker.confirm(proposal, now) catch _ { return false }
  is_unmet
}

// A fact that a rule sets or adds to is there until its time is up, and missing from then on,
// unless a rule changes it. With no `remember_for`, its time is never up. That's so whenever it's
// asked for, and whatever the fact was before.
pub fn is_misremembered(
  edit picker: Picker,
  first: Confirmation,
  change: Change,
  steps: [Step],
  asked: Moment,
) -> Bool {
  require first.proposal.best.rule.remember.has(change) and change is not :forget(_)

  claim not result

  fact = change.target()
  if run(edit picker, :confirm(first)) is none { return false }
  value = picker.memory.facts.get(fact) else return true
  spec changed = picker.memory
  for step in steps {
    invariant is_unchanged(fact, changed.recall(asked), picker.memory.recall(asked))

    next = run(edit picker, step) else continue
    if next.proposal.best.rule.remember.any(each => each.target() == fact) { return false }
  }

  is_time_up = first.proposal.best.rule.remember_for is some(span)
    and asked.micros() >= first.at.micros() + span.micros()
  found = picker.remembered_facts(asked)
  if is_time_up { found.has(fact) } else { found.get(fact) != value }
}

// Other things being equal, the rule that requires more fits better.
pub proof fn particular_fits_better(general: Rule, particular: Rule, facts: Known) {
  require particular.required.size > general.required.size
  require particular.optional == general.optional or general.optional.is_empty()

  claim particular.fit(facts) > general.fit(facts)
}
