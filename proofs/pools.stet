// Laws about pools. The lemmas that they rest on are in pool_lemmas.stet.

part of proved

// A listener ticks off each response of a rule's pool, whichever rule says it, and starts again
// once all are ticked off or spent. The rule never gives one that's ticked off.
pub fn repeats_too_soon(take book: Rulebook, rule: Frozen<Rule>, steps: [Step]) -> Bool {
  // The book's edits leave this rule alone.
  require book.has(rule)
  require every step in steps {
    if step is :switch_to(next) { next.has(rule) }
  }

  claim not result

  var picker = Picker.new(book), ever_heard = Set<Text>(), ticked = Set<Text>()
  for step in steps {
    invariant picker.book.has(rule)
    invariant every response in rule.pool {
      ever_heard.has(response.id) == picker.memory.history.has_said(response.id)
        and ticked.has(response.id) == picker.memory.history.is_used(rule.value, response)
    }

    spec before = picker.memory.history
    spec earlier = picker
    next = run(edit picker, step) else {
      if step is :switch_to(_) {
        proof staying_keeps_round(earlier, picker, rule)
      }

      continue
    }

    best = next.proposal.best
    proof picker.book.listing_is_exact(rule, best.response.id)
    prove best.rule.name != rule.name or best.rule == rule
    prove picker.memory.history.round_start(rule.name)
      == if before.is_used_up(rule.value)
          and any each in rule.pool { each.id == best.response.id } {
            picker.memory.history.turn
          } else {
            before.round_start(rule.name)
          }

    if not rule.pool.any(each => each.id == best.response.id) { continue }
    if rule.pool.all(each => ticked.has(each.id) or (each.once and ever_heard.has(each.id))) {
      ticked.clear()
    }

    if best.rule.name == rule.name and ticked.has(best.response.id) { return true }
    ticked.add(best.response.id)
    ever_heard.add(best.response.id)
  }

  false
}

// Once a response has been said, and until another of its pool is, no rule is confirmed with it
// while it could give another. That's so whenever and wherever the proposal was made.
pub fn is_said_back_to_back(
  edit picker: Picker,
  first: Confirmation,
  steps: [Step],
  last: Confirmation,
) -> Bool {
  require last.proposal.best.response.id == first.proposal.best.response.id

  claim not result

  rule = last.proposal.best.rule.value
  repeated = last.proposal.best.response
  if run(edit picker, :confirm(first)) is none { return false }
  for step in steps {
    invariant if rule.pool.has(repeated) { picker.memory.history.was_said_last(rule, repeated) }

    next = run(edit picker, step) else continue
    if rule.pool.any(each => each.id == next.proposal.best.response.id) { return false }
  }

  has_another = picker.memory.history.sayable(rule, last.at).any(each => each != repeated)
  picker.confirm(last.proposal, last.at) catch _ { return false }
  has_another
}

// The pool of `rule`, and the names of the rules that ever have it.
pub data Sharing { rule: Rule, names: Set<Text> }

// The book may have any of those rules, or none. But no rule's pool is edited to or from this one.
spec fn Sharing.holds_in(self, book: Rulebook) -> Bool {
  every other: Frozen<Rule> {
    if book.has(other) {
      @names.has(other.name) == (other.pool_ids() == @rule.pool_ids())
        and (not @names.has(other.name) or is_permutation(other.pool, @rule.pool))
    }
  }
}

// So `holds_in` allows each rule to list the pool in its own order.
pub proof fn pool_ids_ignore_order(a: Rule, b: Rule) {
  claim if is_permutation(a.pool, b.pool) { a.pool_ids() == b.pool_ids() }
}

// One of the rules is in the book, and lists this response.
fn Sharing.is_listed(self, response: Response, book: Rulebook) -> Bool {
  book.rules_listing(response.id).any(other => @names.has(other.name))
}

// A listener ticks off each response of a pool, whichever rule says it, and starts again once all
// are ticked off or spent. None of the pool's rules gives one that's ticked off, however they're
// added, renamed, removed and brought back.
pub fn sharer_repeats_too_soon(take book: Rulebook, sharing: Sharing, steps: [Step]) -> Bool {
  proved require sharing.holds_in(book)
  proved require every step in steps {
    if step is :switch_to(next) { sharing.holds_in(next) }
  }

  claim not result

  pool = sharing.rule.pool
  var picker = Picker.new(book), ever_heard = Set<Text>(), ticked = Set<Text>()
  for step in steps {
    invariant sharing.holds_in(picker.book) and sharing.is_in_step(picker.memory.history)
    invariant every response in pool {
      ever_heard.has(response.id) == picker.memory.history.has_said(response.id)
        and ticked.has(response.id) == sharing.is_dealt(response, picker.memory.history)
    }

    next = run_sharing(edit picker, step, sharing) else continue
    best = next.proposal.best
    is_used_up = pool.all(each => ticked.has(each.id) or (each.once and ever_heard.has(each.id)))
    if is_used_up and sharing.is_listed(best.response, picker.book) { ticked.clear() }
    if sharing.names.has(best.rule.name) and ticked.has(best.response.id) { return true }
    ticked.add(best.response.id)
    ever_heard.add(best.response.id)
  }

  false
}

// Between them, a pool's rules never get more than one use ahead with one response while they
// neglect another, unless that one is spent. This counts how often they give `favored`, and how
// often any rule gives `neglected`.
pub fn neglects_a_response(
  take book: Rulebook,
  sharing: Sharing,
  favored: Response,
  neglected: Response,
  steps: [Step],
) -> Bool {
  require sharing.rule.pool.has(favored) and sharing.rule.pool.has(neglected)
  proved require sharing.holds_in(book)
  proved require every step in steps {
    if step is :switch_to(next) { sharing.holds_in(next) }
  }

  claim not result

  var picker = Picker.new(book), favored_uses = 0, neglected_uses = 0
  for done, step in steps {
    invariant sharing.holds_in(picker.book) and sharing.is_in_step(picker.memory.history)
    invariant 0 <= favored_uses <= done and 0 <= neglected_uses <= done
    invariant picker.memory.history.has_said(neglected.id) == (neglected_uses > 0)

    // Leaving out the round that's under way, `favored` isn't ahead at all.
    invariant (neglected.once and neglected_uses > 0)
      or favored_uses - Int(sharing.is_dealt(favored, picker.memory.history))
        <= neglected_uses - Int(sharing.is_dealt(neglected, picker.memory.history))

    next = run_sharing(edit picker, step, sharing) else continue
    best = next.proposal.best
    if sharing.names.has(best.rule.name) and best.response.id == favored.id { favored_uses += 1 }
    if best.response.id == neglected.id { neglected_uses += 1 }
  }

  is_spent = neglected.once and neglected_uses > 0
  favored_uses > neglected_uses + 1 and not is_spent
}
