// Rounds. This is the only code that reads or writes them.
//
// A round is one pass through a pool. It's kept as the turn that it started at, and has used each
// response that has been said since. A rule with no start is in its first round, from turn 1.
//
// Saves fix the form of History, which has a start in three places:
// - `RuleUse.round_start` is that of the round in which the rule last spoke.
// - `shared_starts` has, by rule, that of a round which it entered without speaking. Either another
//   rule began the round, with a response that they share, or the rule joined it in a new book.
// - `pool_starts` has, by a pool's ids, that of the round which a rule would join. It outlasts the
//   pool's rules.
//
// A rule is in the later of its first two. They go by its name, which is quicker to look up than
// its pool's ids, and lets the round outlast an edit to the pool. Names are matched with pools when
// a picker is made. For that, `members` has the names of the book's rules that list a response that
// has been said. In the next book, it tells a rule that has stayed from one that's new or back.

part of history

internal fn History.round_start(self, rule_name: Str) -> Turn {
  max(@rules.get(rule_name)?.round_start else 1, @shared_starts.get(rule_name) else 1)
}

fn History.set_round_start(edit self, rule: Rule, start: Turn) {
  proved require 1 <= start <= @turn

  claim every name: Text {
    @round_start(name) == if name == rule.name { start } else { (old self).round_start(name) }
  }

  @shared_starts[rule.name] = start

  // `round_start` takes the later of the two, so the rule's own mustn't hide an earlier start. But
  // it's never raised, since a save is refused if a use comes before its own round.
  if edit @rules.get(rule.name) is some(use) { use.round_start = min(use.round_start, start) }
}

internal fn History.is_used(self, rule: Rule, response: Response) -> Bool {
  @last_turn(response) >= @round_start(rule.name)
}

internal fn History.is_used_up(self, rule: Rule) -> Bool {
  start = @round_start(rule.name)
  rule.pool.all(response => @last_turn(response) >= start or @is_spent(response))
}

// Records the rule's use at this turn, with its round. The response begins a new round for each of
// its sharers whose pool is used up, so that it counts there too.
fn History.record_rule_and_rounds(
  edit self,
  rule: Rule,
  response: Response,
  sharers: [Frozen<Rule>],
  now: Moment,
) {
  proved require @turn >= 1

  claim @begins_shared_rounds(old self, rule, sharers)
  claim @tracks_pools(old self, response, sharers)

  round_start = if @is_used_up(rule) { @turn } else { @round_start(rule.name) }
  used_up = sharers.filter(other => @is_used_up(other.value))
  if not @has_said(response.id) {
    @enroll(sharers.filter(other => not @members.has(other.name)))
  }

  @begin_rounds(used_up, rule)
  @rules[rule.name] = RuleUse { turn: @turn, at: now, round_start }
}

// Begins a round at this turn for these rules and their pools. The speaker's own start is left for
// its RuleUse.
fn History.begin_rounds(edit self, rules: [Frozen<Rule>], speaker: Rule) {
  proved require @turn >= 1

  for at, rule in rules {
    invariant every ids: List<Text> {
      if any done in rules[..at] { done.pool_ids() == ids } {
        @pool_starts.get(ids) == @turn
      } else {
        @pool_starts.get(ids) == (old @pool_starts).get(ids)
      }
    }

    invariant every name: Text {
      if name != speaker.name and any done in rules[..at] { done.name == name } {
        @shared_starts.get(name) == @turn
      } else {
        @shared_starts.get(name) == (old @shared_starts).get(name)
      }
    }

    if rule.name != speaker.name { @shared_starts[rule.name] = @turn }
    @pool_starts[rule.pool_ids()] = @turn
  }
}

// Has each rule that's new to the book, or back in it, join the round of its pool. The rules that
// stay go on with their own, which is then their pool's, even if they've been edited.
internal fn History.join_rounds(edit self, book: Rulebook) {
  claim @has_same_uses(old self)
  claim @knows_members(book)
  claim @joins_rounds(old self, book)

  rules = @rules_with_a_round(book)
  staying = rules.filter(rule => @members.has(rule.name))
  joining = rules.filter(rule => not @members.has(rule.name))

  proof book.names_are_unique()

  @members = Set.of(staying.map(rule => rule.name))
  for ids, start in @latest_starts(staying) { @pool_starts[ids] = start }
  prove every ids: List<Text> {
    @pool_start(ids) == (old self).pool_start(ids) or any rule in staying {
      rule.pool_ids() == ids and @pool_start(ids) == (old self).round_start(rule.name)
    }
  }

  @enroll(joining)
  prove every ids: List<Text> {
    @pool_start(ids) == (old self).pool_start(ids) or any rule in rules {
      rule.pool_ids() == ids
        and @pool_start(ids) == (old self).round_start(rule.name)
        and ((old self).is_member(rule.name) or (old self).pool_start(ids) is none)
    }
  }

  prove every name: Text {
    @members.has(name) == any rule in rules { rule.name == name }
  }

  prove every rule: Frozen<Rule> {
    if book.has(rule) and @members.has(rule.name) and not (old @members).has(rule.name) {
      joining.has(rule)
    }
  }

  for at, rule in joining {
    invariant every done in joining[..at] {
      @pool_start(done.pool_ids()) == @round_start(done.name)
    }

    invariant every name: Text {
      @round_start(name) == (old self).round_start(name)
        or any done in joining[..at] { done.name == name }
    }

    start = @pool_starts.get(rule.pool_ids()) else panic("it has been enrolled")
    if start != @round_start(rule.name) { @set_round_start(rule, start) }
  }
}

// The book's rules that list a response that has been said.
fn History.rules_with_a_round(self, book: Rulebook) -> List<Frozen<Rule>> {
  claim every rule in result { book.has(rule) }
  claim every name: Text {
    @has_round(book, name) == any rule in result { rule.name == name }
  }

  var names = Set<Text>(), found = List<Frozen<Rule>>()
  for id, _ in @responses {
    invariant every rule in found { book.has(rule) }
    invariant every name: Text {
      names.has(name) == any rule in found { rule.name == name }
    }

    invariant every name: Text {
      names.has(name) == any done: Text {
        @has_said(done) and not _rest.has(done) and has_rule_named(book.rules_listing(done), name)
      }
    }

    spec earlier = names
    listing = book.rules_listing(id)
    prove every rule in listing { book.has(rule) }
    for at, rule in listing {
      invariant every each in found { book.has(each) }
      invariant every name: Text {
        names.has(name) == any each in found { each.name == name }
      }

      invariant every name: Text {
        names.has(name) == (earlier.has(name) or any done in listing[..at] { done.name == name })
      }

      if names.add(rule.name) { found.push(rule) }
    }
  }

  found
}

// Makes these rules members. A pool that has no round yet takes theirs.
fn History.enroll(edit self, rules: [Frozen<Rule>]) {
  proved require rules.is_empty() or @turn >= 1

  claim every name: Text {
    @members.has(name) == ((old @members).has(name) or any rule in rules { rule.name == name })
  }

  claim every rule in rules { @pool_starts.has(rule.pool_ids()) }
  claim every ids: List<Text> { @keeps_or_adopts_round(old self, ids, rules) }

  for rule in rules { @members.add(rule.name) }
  for ids, start in @latest_starts(rules) {
    if not @pool_starts.has(ids) { @pool_starts[ids] = start }
  }
}

// By pool, the start of the round that began last, of those that these rules are in.
fn History.latest_starts(self, rules: [Frozen<Rule>]) -> Map<List<Text>, Turn> {
  claim every rule in rules { result.has(rule.pool_ids()) }
  claim every ids, start in result {
    any rule in rules { rule.pool_ids() == ids and @round_start(rule.name) == start }
  }

  var starts = Map<List<Text>, Turn>()
  for rule in rules {
    edit start = starts.get_or_insert(rule.pool_ids(), 1)
    start = max(start, @round_start(rule.name))
  }

  starts
}

// The book has a rule of this name, and a response of its pool has been said.
internal spec fn History.has_round(self, book: Rulebook, rule_name: Str) -> Bool {
  any id: Text {
    @has_said(id) and has_rule_named(book.rules_listing(id), rule_name)
  }
}

spec fn has_rule_named(rules: [Frozen<Rule>], name: Str) -> Bool {
  opaque
  any rule in rules { rule.name == name }
}

internal spec fn History.knows_members(self, book: Rulebook) -> Bool {
  every name: Text { @is_member(name) == @has_round(book, name) }
}

internal proof fn History.said_makes_member(self, book: Rulebook, rule: Frozen<Rule>) {
  require @knows_members(book) and book.has(rule)

  claim @is_member(rule.name) == any response in rule.pool { @has_said(response.id) }

  prove every id: Text {
    has_rule_named(book.rules_listing(id), rule.name)
      == any response in rule.pool { response.id == id }
  } by {
    book.listing_is_exact(rule, id)
  }
}

internal proof fn History.members_are_in_book(self, book: Rulebook) {
  require @knows_members(book)

  claim every name: Text {
    if @is_member(name) {
      any rule: Frozen<Rule> { book.has(rule) and rule.name == name }
    }
  }

  prove every id: Text {
    every rule in book.rules_listing(id) { book.has(rule) }
  }
}

// Each new member is in its pool's round, and no other rule's round has changed. A pool has kept
// its round, or taken that of a rule that has stayed, or, if it had none, of any of its rules.
internal spec fn History.joins_rounds(self, before: History, book: Rulebook) -> Bool {
  (every name: Text {
    (@is_member(name) and not before.is_member(name))
      or @round_start(name) == before.round_start(name)
  })
    and (every rule: Frozen<Rule> {
      if book.has(rule) and @is_member(rule.name) and not before.is_member(rule.name) {
        @pool_start(rule.pool_ids()) == @round_start(rule.name)
      }
    })
    and every ids: List<Text> {
      @pool_start(ids) == before.pool_start(ids) or any rule: Frozen<Rule> {
        book.has(rule)
          and rule.pool_ids() == ids
          and @pool_start(ids) == before.round_start(rule.name)
          and (before.is_member(rule.name) or before.pool_start(ids) is none)
      }
    }
}

// A round begins with this turn for each of the other sharers whose pool was used up, and no
// others.
internal spec fn History.begins_shared_rounds(
  self,
  before: History,
  rule: Rule,
  sharers: [Frozen<Rule>],
) -> Bool {
  every name: Text {
    if name != rule.name
        and any other in sharers { other.name == name and before.is_used_up(other.value) } {
      @shared_starts.get(name) == @turn
    } else {
      @shared_starts.get(name) == before.shared_starts.get(name)
    }
  }
}

// The sharers of a response become members when it's first said. Each pool's round is then one of
// its rules', and begins anew when any of theirs does.
internal spec fn History.tracks_pools(
  self,
  before: History,
  response: Response,
  sharers: [Frozen<Rule>],
) -> Bool {
  (every name: Text {
    @is_member(name)
      == (before.is_member(name)
        or (not before.has_said(response.id) and has_rule_named(sharers, name)))
  })
    and every ids: List<Text> {
      if any rule in sharers { rule.pool_ids() == ids and before.is_used_up(rule.value) } {
        @pool_start(ids) == @turn
      } else {
        @keeps_or_adopts_round(before, ids, sharers)
      }
    }
}

// The pool's round is as it was, or it had none, and has taken that of one of these rules.
spec fn History.keeps_or_adopts_round(
  self,
  before: History,
  ids: List<Text>,
  rules: [Frozen<Rule>],
) -> Bool {
  @pool_start(ids) == before.pool_start(ids)
    or (before.pool_start(ids) is none and any rule in rules {
      rule.pool_ids() == ids and @pool_start(ids) == before.round_start(rule.name)
    })
}

internal spec fn History.is_member(self, rule_name: Str) -> Bool { @members.has(rule_name) }

internal spec fn History.pool_start(self, ids: List<Text>) -> Turn? { @pool_starts.get(ids) }

// The two differ in nothing but their rounds.
internal spec fn History.has_same_uses(self, before: History) -> Bool {
  @turn == before.turn
    and identical(@responses, before.responses)
    and identical(@groups, before.groups)
    and every name: Text {
      @rules.get(name)?.turn == before.rules.get(name)?.turn
        and @last_spoken(name) == before.last_spoken(name)
    }
}
