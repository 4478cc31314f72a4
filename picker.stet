// Chooses among the rules of a rulebook, and remembers the choices that are confirmed.

import random
import ./facts { Facts, Known, Remembered, are_made }
import ./follow_ups { Pending, queue_after, without }
import ./history { Turn }
import ./memory { Memory }
import ./rulebook { Rulebook, is_well_formed }
import ./rules { Response, Rule }

// An available rule, how well it fits, and the response that it would give.
pub data Candidate { rule: Frozen<Rule>, fit: i128, response: Response }

// The runners-up are all the other available rules that apply, best first. `answers` is the
// follow-up that the proposal was made for, if any.
pub type Proposal {
  pub readonly best: Candidate,
  pub readonly runners_up: List<Candidate>,
  pub readonly answers: Pending? = none,
  made_after: Turn,

  // For each required condition of the best rule, whether a current fact met it. That hides the
  // remembered one, so the condition goes on holding, and no fact has to be copied.
  is_settled: List<Bool>,
}
  claim is_well_formed(@best.rule.value)
  claim @is_settled.size == @best.rule.required.size

// Whether the best rule applies, with these remembered facts and the proposal's own current ones.
internal fn Proposal.still_applies(self, remembered: Remembered) -> Bool {
  no_facts = Facts()
  known = Known { current: no_facts, remembered }
  for at, condition in @best.rule.required {
    if not @is_settled[at] and not condition.holds(known) { return false }
  }

  true
}

// Why a proposal couldn't be confirmed.
pub type Refusal = stale | cannot_add(fact: Text) | out_of_turns

Refusal is Shown {
  fn text(self) -> Text {
    match self {
      :stale => "the proposal is no longer available"
      :cannot_add(fact) => "the remembered fact \"{fact}\" isn't a number, or would overflow"
      :out_of_turns => "the memory can't count any more confirmations"
    }
  }
}

pub type Picker { pub readonly book: Rulebook, pub readonly memory: Memory }
  claim @memory.history.knows_members(@book)

// The memory may be from another book. A rule that has been added, renamed or brought back since
// then joins the round of its pool.
pub fn Picker.new(take book: Rulebook, take memory: Memory = Memory.new()) -> Picker {
  claim identical(result.book, book)
  claim result.memory.history.joins_rounds(memory.history, book)

  // Nothing else that's remembered changes.
  claim result.memory.history.has_same_uses(memory.history)
  claim result.memory.follow_ups == memory.follow_ups
  claim every now: Moment { identical(result.memory.recall(now), memory.recall(now)) }

  var joined = memory
  joined.join_rounds(book)
  Picker { book, memory: joined }
}

// Proposes the best available response, or none if there isn't one. `roll` is any random number,
// which settles ties between rules and chooses within a pool.
pub fn Picker.propose(self, occasion: Str, facts: Facts, now: Moment, roll: Int) -> Proposal? {
  claim (result is none) == @is_silent(occasion, facts, now)
  claim if result is some(proposal) { @is_best(proposal.best, occasion, facts, now) }
  claim if result is some(proposal) { @shows_the_rest(proposal, occasion, facts, now) }
  claim if result is some(proposal) {
    proposal.answers is none and proposal.made_after == @memory.history.turn
  }

  // Whatever is remembered later, its conditions are judged as if it had kept all of `facts`.
  claim if result is some(proposal) {
    every memory: Memory {
      every later: Moment {
        remembered = memory.recall(later)
        proposal.still_applies(remembered)
          == proposal.best.rule.applies(Known { current: facts, remembered })
      }
    }
  }

  var rng = random.new(roll)
  var ranked = @candidates(@book.rules_for(occasion), facts, now, edit rng)
  if ranked.is_empty() { return none }
  rank(edit ranked, edit rng)
  best = ranked.remove(0)
  is_settled = best.rule.required.map(condition => facts.has(condition.subject()))
  Proposal { best, runners_up: ranked, made_after: @memory.history.turn, is_settled }
}

// Proposes a response to the follow-up that has been due longest, of those that have one. It stays
// queued until the proposal is confirmed.
pub fn Picker.propose_follow_up(self, facts: Facts, now: Moment, roll: Int) -> Proposal? {
  claim (result is none) == every pending in @memory.follow_ups {
    not pending.is_due(now) or @is_silent(pending.follow_up.occasion, facts, now)
  }

  claim if result is some(proposal) {
    proposal.answers is some(pending)
      and @memory.follow_ups.has(pending)
      and now - pending.queued_at >= pending.follow_up.delay
      and @is_best(proposal.best, pending.follow_up.occasion, facts, now)
      and @shows_the_rest(proposal, pending.follow_up.occasion, facts, now)
  }

  // It's still due, and none that could be answered has been due for longer.
  claim if result is some(proposal) and proposal.answers is some(pending) {
    pending.is_due(now) and every other in @memory.follow_ups {
      if other.is_due(now) and not @is_silent(other.follow_up.occasion, facts, now) {
        pending.due_micros() <= other.due_micros()
      }
    }
  }

  // It's what `propose` gives for that occasion, with the same roll.
  claim if result is some(proposal) and proposal.answers is some(pending) {
    @propose(pending.follow_up.occasion, facts, now, roll) is some(direct)
      and identical(proposal, Proposal { ..direct, answers: pending })
  }

  due = @memory.follow_ups.filter(pending => pending.is_due(now))
  for pending in due.sorted_by(each => each.due_at()) {
    var proposal = @propose(pending.follow_up.occasion, facts, now, roll) else continue
    proposal.answers = pending
    return proposal
  }

  none
}

// Drops the follow-up for an occasion, and returns whether one was queued.
pub fn Picker.cancel_follow_up(edit self, occasion: Str) -> ignorable Bool {
  spec before = old @memory.follow_ups

  claim result == any pending in before { pending.follow_up.occasion == occasion }
  claim @memory.follow_ups == without(before, occasion)
  claim every now: Moment { identical(@memory.recall(now), (old @memory).recall(now)) }
  claim identical(@memory.history, old @memory.history)
  claim identical(@book, old @book)

  @memory.drop_follow_up(occasion)
}

// The remembered facts, without those that have faded by `now`.
pub fn Picker.remembered_facts(self, now: Moment) -> Facts {
  // They're the ones that conditions and additions see.
  claim every name: Text { result.get(name) == @memory.recall(now).get(name) }

  remembered = @memory.recall(now)
  remembered.facts.filter((name, _) => not remembered.has_faded(name))
}

// The last time that a Moment can hold. Its arithmetic is clamped there.
const end_of_time_micros = 1 << 59

// When the group opens if nothing more is confirmed, which is `now` if it's open. Returns none if
// the book has no such group.
pub fn Picker.group_opens_at(self, group_name: Str, now: Moment) -> Moment? {
  claim (result is none) == (@book.group(group_name) is none)

  // It's closed until then, and open from then on, unless that's the end of time.
  claim if result is some(opening) and @book.group(group_name) is some(group) {
    uses = @memory.history.group_uses(group_name)
    opening >= now and every later: Moment {
      if now <= later < opening {
        not group.is_open(uses, later)
      } else if later >= opening {
        group.is_open(uses, later) or opening.micros() == end_of_time_micros
      } else {
        true
      }
    }
  }

  group = try @book.group(group_name)
  now + group.wait(@memory.history.group_uses(group_name), now)
}

// Records that the proposal's best response was given at `now`. That starts its cooldowns, counts
// in its rule's groups, changes the remembered facts and queues its follow-up.
//
// A proposal is stale if its rule has spoken since it was made (so it can't be confirmed twice), if
// its rule would no longer offer its response, or if the follow-up that it answers is no longer
// due. It's also stale if it was made at a later turn than this memory has reached, as when an
// earlier save has been loaded since, or if its rule has been edited or has left the book. And it's
// stale if its rule's required conditions don't hold, on the current facts that it was proposed
// with and on what's remembered and hasn't faded by `now`, or while a closed group holds it back.
pub fn Picker.confirm(edit self, proposal: Proposal, now: Moment) fails Refusal {
  spec before = old @memory
  spec best = proposal.best

  // A refusal changes nothing, and nothing changes the book.
  claim if fails { identical(self, old self) }
  claim identical(@book, old @book)

  // It's refused only for these reasons, and says which.
  claim if (old self).is_stale(proposal, now) {
    fails Refusal.stale
  } else if before.history.turn == Int.max_value() {
    fails Refusal.out_of_turns
  } else if best.rule.can_remember(before.recall(now)) {
    succeeds
  } else {
    fails Refusal.cannot_add(_)
  }

  // Wherever the proposal came from, its rule is in this picker's own book, and may say the
  // response.
  claim if succeeds {
    @book.rules_for(best.rule.occasion).has(best.rule)
      and best.rule.pool.has(best.response)
      and before.history.may_say(best.rule.value, best.response, now)
  }

  // The history gains just this confirmation.
  claim if succeeds {
    sharers = @book.rules_listing(best.response.id)
    @memory.history.records(before.history, best.rule.value, best.response, sharers, now)
  }

  // The rule's changes are made to the remembered facts, and no others.
  claim if succeeds {
    are_made(best.rule.remember, best.rule.remember_for, before.recall(now), @memory.recall(now))
  }

  // The follow-up that it answers leaves the queue, and its own is queued.
  claim if succeeds {
    unanswered = match proposal.answers {
      some(answered) => without(before.follow_ups, answered.follow_up.occasion)
      none => before.follow_ups
    }

    next = best.response.follow_up else best.rule.follow_up
    @memory.follow_ups == queue_after(unanswered, next, @memory.history.turn, now)
  }

  rule = proposal.best.rule.value
  response = proposal.best.response
  if not @book.has(proposal.best.rule) { fail :stale }
  if proposal.made_after > @memory.history.turn { fail :stale }
  if @memory.history.has_spoken_since(rule, proposal.made_after) { fail :stale }
  if not proposal.still_applies(@memory.recall(now)) { fail :stale }
  if @is_held_back(rule, now) { fail :stale }
  if not @memory.history.choices(rule, now).has(response) { fail :stale }
  if proposal.answers is some(pending) {
    if not @memory.follow_ups.has(pending) or not pending.is_due(now) { fail :stale }
  }

  if @memory.history.turn == Int.max_value() { fail :out_of_turns }
  if rule.impossible_change(@memory.recall(now)) is some(change) {
    fail :cannot_add(change.target())
  }

  if proposal.answers is some(pending) { @cancel_follow_up(pending.follow_up.occasion) }
  @memory.record(rule, response, @book.rules_listing(response.id), now)
}

fn Picker.known(self, facts: Facts, now: Moment) -> Known {
  Known { current: facts, remembered: @memory.recall(now) }
}

fn Picker.is_held_back(self, rule: Rule, now: Moment) -> Bool {
  claim result == not @keeps_pace(rule, now)

  not rule.urgent and rule.groups.any(name => {
    @book.group(name) is some(group) and group.wait(@memory.history.group_uses(name), now) > 0s
  })
}

// Returns a candidate for each of the rules that can answer.
fn Picker.candidates(
  self,
  rules: [Frozen<Rule>],
  facts: Facts,
  now: Moment,
  edit rng: random.Rng,
) -> List<Candidate> {
  proved require every rule in rules { is_well_formed(rule.value) }

  claim every candidate in result {
    rules.has(candidate.rule) and @is_sound(candidate, facts, now)
  }

  claim every rule in rules {
    if @can_answer(rule, facts, now) {
      any candidate in result { candidate.rule == rule }
    }
  }

  var found = List<Candidate>()
  for rule in rules {
    if not rule.applies(@known(facts, now)) { continue }
    if rule.impossible_change(@memory.recall(now)) is not none { continue }
    if @is_held_back(rule, now) { continue }
    response = rng.choice(@memory.history.choices(rule, now)) else continue
    found.push(Candidate { rule, fit: rule.fit(@known(facts, now)), response })
  }

  found
}

// Puts the best fit first. The sort is stable, so ties stay in the shuffle's order.
fn rank(edit candidates: List<Candidate>, edit rng: random.Rng) {
  claim is_permutation(candidates, old candidates)
  claim is_best_first(candidates)

  rng.shuffle(edit candidates)
  candidates.sort_with((a, b) => a.fit > b.fit)
}

spec fn is_best_first(candidates: [Candidate]) -> Bool {
  every i in 0..candidates.size {
    every j in 0..i { candidates[j].fit >= candidates[i].fit }
  }
}

spec fn Picker.is_stale(self, proposal: Proposal, now: Moment) -> Bool {
  best = proposal.best
  not @book.rules_for(best.rule.occasion).has(best.rule)
    or proposal.made_after > @memory.history.turn
    or @is_overtaken(proposal)
    or not proposal.still_applies(@memory.recall(now))
    or not @keeps_pace(best.rule.value, now)
    or not best.rule.pool.has(best.response)
    or not @memory.history.may_say(best.rule.value, best.response, now)
    or @memory.history.is_needless_repeat(best.rule.value, best.response, now)
    or (proposal.answers is some(pending)
      and not (@memory.follow_ups.has(pending) and pending.is_due(now)))
}

// The proposal's rule has spoken since it was made.
internal spec fn Picker.is_overtaken(self, proposal: Proposal) -> Bool {
  @memory.history.has_spoken_since(proposal.best.rule.value, proposal.made_after)
}

internal spec fn Picker.keeps_pace(self, rule: Rule, now: Moment) -> Bool {
  rule.urgent or every name in rule.groups {
    if @book.group(name) is some(group) { group.is_open(@memory.history.group_uses(name), now) }
  }
}

internal spec fn Picker.can_answer(self, rule: Frozen<Rule>, facts: Facts, now: Moment) -> Bool {
  rule.applies(@known(facts, now))
    and rule.can_remember(@memory.recall(now))
    and @keeps_pace(rule.value, now)
    and @memory.history.is_available(rule.value, now)
}

// The candidate's rule applies, can make its changes, keeps pace, has the fit that's shown, and may
// give this response. That isn't the one that was said last, unless no other is available.
internal spec fn Picker.is_sound(self, candidate: Candidate, facts: Facts, now: Moment) -> Bool {
  rule = candidate.rule.value
  rule.applies(@known(facts, now))
    and rule.can_remember(@memory.recall(now))
    and @keeps_pace(rule, now)
    and candidate.fit == rule.fit(@known(facts, now))
    and rule.pool.has(candidate.response)
    and @memory.history.may_say(rule, candidate.response, now)
    and not @memory.history.is_needless_repeat(rule, candidate.response, now)
}

internal spec fn Picker.is_silent(self, occasion: Str, facts: Facts, now: Moment) -> Bool {
  every rule in @book.rules_for(occasion) { not @can_answer(rule, facts, now) }
}

// The candidate can answer this occasion, and no rule that could have answered it fits better.
internal spec fn Picker.is_best(
  self,
  candidate: Candidate,
  occasion: Str,
  facts: Facts,
  now: Moment,
) -> Bool {
  rules = @book.rules_for(occasion)
  rules.has(candidate.rule) and @is_sound(candidate, facts, now) and every rule in rules {
    if @can_answer(rule, facts, now) { rule.fit(@known(facts, now)) <= candidate.fit }
  }
}

// The runners-up could all answer this occasion, are in order, and leave out no rule that could.
internal spec fn Picker.shows_the_rest(
  self,
  proposal: Proposal,
  occasion: Str,
  facts: Facts,
  now: Moment,
) -> Bool {
  rules = @book.rules_for(occasion)
  is_best_first(proposal.runners_up)
    and (every other in proposal.runners_up {
      rules.has(other.rule) and @is_sound(other, facts, now)
    })
    and every rule in rules {
      if @can_answer(rule, facts, now) and rule != proposal.best.rule {
        any other in proposal.runners_up { other.rule == rule }
      }
    }
}
