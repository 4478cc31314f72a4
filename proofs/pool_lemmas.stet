// Lemmas for the laws in pools.stet.

part of proved

// A rule that's in both books, unedited, keeps its round.
proof fn staying_keeps_round(picker: Picker, next: Picker, rule: Frozen<Rule>) {
  spec before = picker.memory.history
  spec after = next.memory.history

  require picker.book.has(rule) and next.book.has(rule)
  require after.has_same_uses(before) and after.joins_rounds(before, next.book)

  claim after.round_start(rule.name) == before.round_start(rule.name)

  before.said_makes_member(picker.book, rule)
  after.said_makes_member(next.book, rule)
}

spec fn Sharing.start(self, history: History) -> Turn {
  history.pool_start(@rule.pool_ids()) else 1
}

spec fn Sharing.is_dealt(self, response: Response, history: History) -> Bool {
  history.last_turn(response) >= @start(history)
}

spec fn Sharing.is_used_up(self, history: History) -> Bool {
  every response in @rule.pool {
    @is_dealt(response, history) or (response.once and history.has_said(response.id))
  }
}

// None of the rules is ahead of the pool's round, and each that's a member is in it.
spec fn Sharing.is_in_step(self, history: History) -> Bool {
  (@start(history) == 1 or any response in @rule.pool { history.has_said(response.id) })
    and every name: Text {
      if @names.has(name) {
        history.round_start(name) <= @start(history)
          and (not history.is_member(name) or history.round_start(name) == @start(history))
      }
    }
}

proof fn Sharing.has_one_round(self, picker: Picker, other: Frozen<Rule>) {
  require @holds_in(picker.book) and @is_in_step(picker.memory.history)
  require picker.book.has(other) and @names.has(other.name)

  spec history = picker.memory.history
  claim history.round_start(other.name) == @start(history)
  claim history.is_used_up(other.value) == @is_used_up(history)

  history.said_makes_member(picker.book, other)
  prove every response in @rule.pool { other.pool.has(response) }
  prove every response in other.pool { @rule.pool.has(response) }
}

proof fn Sharing.survives_switch(self, picker: Picker, next: Picker) {
  spec before = picker.memory.history
  spec after = next.memory.history

  require @holds_in(next.book) and @is_in_step(before)
  require after.has_same_uses(before) and after.joins_rounds(before, next.book)

  claim @start(after) == @start(before) and @is_in_step(after)

  prove @start(after) == @start(before)
  after.members_are_in_book(next.book)
}

proof fn Sharing.survives_confirmation(self, picker: Picker, after: History, done: Confirmation) {
  spec before = picker.memory.history
  spec best = done.proposal.best
  spec sharers = picker.book.rules_listing(best.response.id)

  require @holds_in(picker.book) and @is_in_step(before)
  require picker.book.has(best.rule) and best.rule.pool.has(best.response)
  require before.may_say(best.rule.value, best.response, done.at)
  require after.adds_use(before, best.rule.value, best.response, done.at)
  require after.begins_shared_rounds(before, best.rule.value, sharers)
  require after.tracks_pools(before, best.response, sharers)

  spec is_listed = @is_listed(best.response, picker.book)
  spec is_refilled = is_listed and @is_used_up(before)
  claim @start(after) == if is_refilled { after.turn } else { @start(before) }
  claim @is_in_step(after)
  claim if @names.has(best.rule.name) {
    @rule.pool.has(best.response) and (is_refilled or not @is_dealt(best.response, before))
  }

  picker.book.listing_is_exact(best.rule, best.response.id)
  prove sharers.has(best.rule)
  prove every other in sharers { picker.book.has(other) }
  prove every other in sharers {
    if @names.has(other.name) {
      before.round_start(other.name) == @start(before)
        and before.is_used_up(other.value) == @is_used_up(before)
    }
  } by {
    if @names.has(other.name) { @has_one_round(picker, other) }
  }

  prove every other in sharers { other.pool_ids().has(best.response.id) }
  prove @start(after) == if is_refilled { after.turn } else { @start(before) }
  prove every name: Text {
    if @names.has(name) {
      after.round_start(name)
        == if is_refilled and any other in sharers { other.name == name } {
          after.turn
        } else {
          before.round_start(name)
        }
    }
  }

  if is_listed {
    prove @rule.pool_ids().has(best.response.id)
    prove any response in @rule.pool { after.has_said(response.id) }
    prove every other: Frozen<Rule> {
      if picker.book.has(other) and @names.has(other.name) { sharers.has(other) }
    } by {
      picker.book.listing_is_exact(other, best.response.id)
    }

    before.members_are_in_book(picker.book)
    prove every name: Text {
      if @names.has(name) and after.is_member(name) {
        any other in sharers { other.name == name }
      }
    }
  }
}

// Like `run`, and says what becomes of the pool's round.
fn run_sharing(edit picker: Picker, step: Step, sharing: Sharing) -> Confirmation? {
  proved require sharing.holds_in(picker.book) and sharing.is_in_step(picker.memory.history)
  proved require if step is :switch_to(next) { sharing.holds_in(next) }

  spec before = old picker.memory.history

  claim sharing.holds_in(picker.book)
  claim sharing.is_in_step(picker.memory.history)
  claim if result is some(done) {
    best = done.proposal.best
    picker.memory.history.adds_use(before, best.rule.value, best.response, done.at)
  } else {
    picker.memory.history.has_same_uses(before)
  }

  // It's refilled just when it's used up, and the book has it, and one of its responses is said.
  claim sharing.start(picker.memory.history)
    == if result is some(done)
        and sharing.is_used_up(before)
        and sharing.is_listed(done.proposal.best.response, picker.book) {
          picker.memory.history.turn
        } else {
          sharing.start(before)
        }

  claim if result is some(done) and sharing.names.has(done.proposal.best.rule.name) {
    said = done.proposal.best.response
    sharing.rule.pool.has(said)
      and ((sharing.is_listed(said, picker.book) and sharing.is_used_up(before))
        or not sharing.is_dealt(said, before))
  }

  done = run(edit picker, step) else {
    if step is :switch_to(_) {
      proof sharing.survives_switch(old picker, picker)
    }

    return none
  }

  proof sharing.survives_confirmation(old picker, picker.memory.history, done)
  done
}
