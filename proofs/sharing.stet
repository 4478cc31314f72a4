// Laws about a pool whose rules come and go, and then the lemmas that they rest on.

part of proved

// The pool of `rule`, and the names of the rules that ever have it.
pub data Sharing { rule: Rule, names: Set<Text> }

// The book may have any of those rules, or none. But no rule's pool is edited to or from this one.
spec fn Sharing.holds_in(self, book: Rulebook) -> Bool {
  every other: Frozen<Rule> {
    if book.has(other) {
      @names.has(other.name) == (other.pool_ids() == @rule.pool_ids())
        and (not @names.has(other.name) or is_permutation(other.pool, @rule.pool))
    }
  }
}

// So `holds_in` allows each rule to list the pool in its own order.
pub proof fn pool_ids_ignore_order(a: Rule, b: Rule) {
  claim if is_permutation(a.pool, b.pool) { a.pool_ids() == b.pool_ids() }
}

// One of the rules is in the book, and lists this response.
fn Sharing.is_listed(self, response: Response, book: Rulebook) -> Bool {
  book.rules_listing(response.id).any(other => @names.has(other.name))
}

// A listener ticks off each response of a pool, whichever rule says it, and starts again once all
// are ticked off or spent. None of the pool's rules gives one that's ticked off, however they're
// added, renamed, removed and brought back.
pub fn sharer_repeats_too_soon(take book: Rulebook, sharing: Sharing, steps: [Step]) -> Bool {
  proved require sharing.holds_in(book)
  proved require every step in steps {
    if step is :switch_to(next) { sharing.holds_in(next) }
  }

  claim not result

  pool = sharing.rule.pool
  var picker = Picker.new(book), ever_heard = Set<Text>(), ticked = Set<Text>()
  for step in steps {
    invariant sharing.holds_in(picker.book) and sharing.is_in_step(picker.memory.history)
    invariant every response in pool {
      ever_heard.has(response.id) == picker.memory.history.has_said(response.id)
        and ticked.has(response.id) == sharing.is_dealt(response, picker.memory.history)
    }

    next = run_sharing(edit picker, step, sharing) else continue
    best = next.proposal.best
    is_used_up = pool.all(each => ticked.has(each.id) or (each.once and ever_heard.has(each.id)))
    if is_used_up and sharing.is_listed(best.response, picker.book) { ticked.clear() }
    if sharing.names.has(best.rule.name) and ticked.has(best.response.id) { return true }
    ticked.add(best.response.id)
    ever_heard.add(best.response.id)
  }

  false
}

// Between them, a pool's rules never get more than one use ahead with one response while they
// neglect another, unless that one is spent. This counts how often they give `favored`, and how
// often any rule gives `neglected`.
pub fn count_uses(
  take book: Rulebook,
  sharing: Sharing,
  favored: Response,
  neglected: Response,
  steps: [Step],
) -> (Int, Int) {
  require sharing.rule.pool.has(favored) and sharing.rule.pool.has(neglected)
  proved require sharing.holds_in(book)
  proved require every step in steps {
    if step is :switch_to(next) { sharing.holds_in(next) }
  }

  claim result.0 <= result.1 + 1 or (neglected.once and result.1 > 0)

  var picker = Picker.new(book), favored_uses = 0, neglected_uses = 0
  for done, step in steps {
    invariant sharing.holds_in(picker.book) and sharing.is_in_step(picker.memory.history)
    invariant 0 <= favored_uses <= done and 0 <= neglected_uses <= done
    invariant picker.memory.history.has_said(neglected.id) == (neglected_uses > 0)

    // Leaving out the round that's under way, `favored` isn't ahead at all.
    invariant (neglected.once and neglected_uses > 0)
      or favored_uses - Int(sharing.is_dealt(favored, picker.memory.history))
        <= neglected_uses - Int(sharing.is_dealt(neglected, picker.memory.history))

    next = run_sharing(edit picker, step, sharing) else continue
    best = next.proposal.best
    if sharing.names.has(best.rule.name) and best.response.id == favored.id { favored_uses += 1 }
    if best.response.id == neglected.id { neglected_uses += 1 }
  }

  (favored_uses, neglected_uses)
}

spec fn Sharing.start(self, history: History) -> Turn {
  history.pool_start(@rule.pool_ids()) else 1
}

spec fn Sharing.is_dealt(self, response: Response, history: History) -> Bool {
  history.last_turn(response) >= @start(history)
}

spec fn Sharing.is_used_up(self, history: History) -> Bool {
  every response in @rule.pool {
    @is_dealt(response, history) or (response.once and history.has_said(response.id))
  }
}

// None of the rules is ahead of the pool's round, and each that's a member is in it.
spec fn Sharing.is_in_step(self, history: History) -> Bool {
  (@start(history) == 1 or any response in @rule.pool { history.has_said(response.id) })
    and every name: Text {
      if @names.has(name) {
        history.round_start(name) <= @start(history)
          and (not history.is_member(name) or history.round_start(name) == @start(history))
      }
    }
}

proof fn Sharing.has_one_round(self, picker: Picker, other: Frozen<Rule>) {
  require @holds_in(picker.book) and @is_in_step(picker.memory.history)
  require picker.book.has(other) and @names.has(other.name)

  spec history = picker.memory.history
  claim history.round_start(other.name) == @start(history)
  claim history.is_used_up(other.value) == @is_used_up(history)

  history.said_makes_member(picker.book, other)
  prove every response in @rule.pool { other.pool.has(response) }
  prove every response in other.pool { @rule.pool.has(response) }
}

proof fn Sharing.survives_switch(self, picker: Picker, next: Picker) {
  spec before = picker.memory.history
  spec after = next.memory.history

  require @holds_in(next.book) and @is_in_step(before)
  require after.has_same_uses(before) and after.joins_rounds(before, next.book)

  claim @start(after) == @start(before) and @is_in_step(after)

  prove @start(after) == @start(before)
  after.members_are_in_book(next.book)
}

proof fn Sharing.survives_confirmation(self, picker: Picker, after: History, done: Confirmation) {
  spec before = picker.memory.history
  spec best = done.proposal.best
  spec sharers = picker.book.rules_listing(best.response.id)

  require @holds_in(picker.book) and @is_in_step(before)
  require picker.book.has(best.rule) and best.rule.pool.has(best.response)
  require before.may_say(best.rule.value, best.response, done.at)
  require after.adds_use(before, best.rule.value, best.response, done.at)
  require after.begins_shared_rounds(before, best.rule.value, sharers)
  require after.tracks_pools(before, best.response, sharers)

  spec is_listed = @is_listed(best.response, picker.book)
  spec is_refilled = is_listed and @is_used_up(before)
  claim @start(after) == if is_refilled { after.turn } else { @start(before) }
  claim @is_in_step(after)
  claim if @names.has(best.rule.name) {
    @rule.pool.has(best.response) and (is_refilled or not @is_dealt(best.response, before))
  }

  picker.book.listing_is_exact(best.rule, best.response.id)
  prove sharers.has(best.rule)
  prove every other in sharers { picker.book.has(other) }
  prove every other in sharers {
    if @names.has(other.name) {
      before.round_start(other.name) == @start(before)
        and before.is_used_up(other.value) == @is_used_up(before)
    }
  } by {
    if @names.has(other.name) { @has_one_round(picker, other) }
  }

  prove every other in sharers { other.pool_ids().has(best.response.id) }
  prove @start(after) == if is_refilled { after.turn } else { @start(before) }
  prove every name: Text {
    if @names.has(name) {
      after.round_start(name)
        == if is_refilled and any other in sharers { other.name == name } {
          after.turn
        } else {
          before.round_start(name)
        }
    }
  }

  if is_listed {
    prove @rule.pool_ids().has(best.response.id)
    prove any response in @rule.pool { after.has_said(response.id) }
    prove every other: Frozen<Rule> {
      if picker.book.has(other) and @names.has(other.name) { sharers.has(other) }
    } by {
      picker.book.listing_is_exact(other, best.response.id)
    }

    before.members_are_in_book(picker.book)
    prove every name: Text {
      if @names.has(name) and after.is_member(name) {
        any other in sharers { other.name == name }
      }
    }
  }
}

// Like `run`, and says what becomes of the pool's round.
fn run_sharing(edit picker: Picker, step: Step, sharing: Sharing) -> Confirmation? {
  proved require sharing.holds_in(picker.book) and sharing.is_in_step(picker.memory.history)
  proved require if step is :switch_to(next) { sharing.holds_in(next) }

  spec before = old picker.memory.history

  claim sharing.holds_in(picker.book)
  claim sharing.is_in_step(picker.memory.history)
  claim if result is some(done) {
    best = done.proposal.best
    picker.memory.history.adds_use(before, best.rule.value, best.response, done.at)
  } else {
    picker.memory.history.has_same_uses(before)
  }

  // It's refilled just when it's used up, and the book has it, and one of its responses is said.
  claim sharing.start(picker.memory.history)
    == if result is some(done)
        and sharing.is_used_up(before)
        and sharing.is_listed(done.proposal.best.response, picker.book) {
          picker.memory.history.turn
        } else {
          sharing.start(before)
        }

  claim if result is some(done) and sharing.names.has(done.proposal.best.rule.name) {
    said = done.proposal.best.response
    sharing.rule.pool.has(said)
      and ((sharing.is_listed(said, picker.book) and sharing.is_used_up(before))
        or not sharing.is_dealt(said, before))
  }

  done = run(edit picker, step) else {
    if step is :switch_to(_) {
      proof sharing.survives_switch(old picker, picker)
    }

    return none
  }

  proof sharing.survives_confirmation(old picker, picker.memory.history, done)
  done
}
