// What has been said, and so what may be said next.

import json { Json }
import ./groups { max_count }
import ./rulebook { Rulebook }
import ./rules { Response, Rule, Span }

// Confirmations are numbered from 1, and 0 stands for the time before the first.
pub type Turn = Int where it >= 0

data ResponseUse { turn: Turn, at: Moment }

// A round is one pass through a rule's pool. It has used each response said since its start.
data RuleUse { turn: Turn, at: Moment, round_start: Turn }

// The latest use of each response, by id, and of each rule, by name.
pub type History {
  pub readonly turn: Turn,
  responses: Map<Text, ResponseUse>,
  rules: Map<Text, RuleUse>,

  // By rule, the start of the latest round that another rule began, with a response that they
  // share, or that it has joined. Older saves don't have this.
  shared_starts: Map<Text, Turn> = Map(),

  // By group, the times of its latest confirmations, in the order of confirming. That's as many as
  // any limit can ask for, since the group's own may be edited. Older saves don't have this.
  groups: Map<Text, List<Moment>> = Map(),

  // The names of the book's rules that list a response that has been said. In the next book, that
  // tells a rule that has stayed from one that's new or back. Older saves don't have this.
  members: Set<Text> = Set(),

  // By a pool's ids, the start of the round that a rule would join. Older saves don't have this.
  pool_starts: Map<List<Text>, Turn> = Map(),
}
  claim every _, use in @responses { 1 <= use.turn <= @turn }
  claim every _, use in @rules { 1 <= use.round_start <= use.turn <= @turn }
  claim every _, start in @shared_starts { 1 <= start <= @turn }
  claim every _, start in @pool_starts { 1 <= start <= @turn }
  claim every _, uses in @groups { 1 <= uses.size <= max_count }

pub History is Json

internal fn History.new() -> History { History { turn: 0, responses: Map(), rules: Map() } }

pub fn History.has_said(self, response_id: Str) -> Bool { @responses.has(response_id) }

pub fn History.has_spoken(self, rule_name: Str) -> Bool { @rules.has(rule_name) }

pub fn History.last_said(self, response_id: Str) -> Moment? { @responses.get(response_id)?.at }

pub fn History.last_spoken(self, rule_name: Str) -> Moment? { @rules.get(rule_name)?.at }

internal fn History.group_uses(self, group_name: Str) -> [Moment] {
  @groups.get(group_name) else []
}

internal fn History.has_spoken_since(self, rule: Rule, turn: Turn) -> Bool {
  @rules.get(rule.name) is some(use) and use.turn > turn
}

// Whether the rule may give this response from its pool. Claims use this as the definition of
// "available".
internal spec fn History.may_say(self, rule: Rule, response: Response, now: Moment) -> Bool {
  if @rules.get(rule.name) is some(use) {
    if rule.once or (rule.cooldown > 0s and now - use.at < rule.cooldown) { return false }
  }

  if @responses.get(response.id) is some(use) {
    if response.once or (response.cooldown > 0s and now - use.at < response.cooldown) {
      return false
    }
  }

  not @is_used(rule, response) or every other in rule.pool {
    @is_used(rule, other) or (other.once and @has_said(other.id))
  }
}

internal spec fn History.is_available(self, rule: Rule, now: Moment) -> Bool {
  any response in rule.pool { @may_say(rule, response, now) }
}

// Of the rule's pool, this response was said last, and the rule could give another instead. Only a
// damaged save has two responses with one turn, and then `latest` settles the tie.
internal spec fn History.is_needless_repeat(
  self,
  rule: Rule,
  response: Response,
  now: Moment,
) -> Bool {
  (@was_said_last(rule, response) or @latest(rule) == response)
    and any other in rule.pool { other != response and @may_say(rule, other, now) }
}

internal spec fn History.was_said_last(self, rule: Rule, response: Response) -> Bool {
  @has_said(response.id) and every other in rule.pool {
    other == response or @last_turn(other) < @last_turn(response)
  }
}

internal fn History.sayable(self, rule: Rule, now: Moment) -> List<Response> {
  claim if rule.pool.all_distinct(each => each.id) { result.all_distinct(each => each.id) }
  claim every response in result { rule.pool.has(response) and @may_say(rule, response, now) }
  claim every response in rule.pool {
    if @may_say(rule, response, now) { result.has(response) }
  }

  if rule.once and @has_spoken(rule.name) { return [] }
  if is_cooling(@last_spoken(rule.name), rule.cooldown, now) { return [] }

  start = @round_start(rule.name)
  is_new_round = @is_used_up(rule)
  rule.pool.filter(response => {
    not @is_spent(response)
      and not is_cooling(@last_said(response.id), response.cooldown, now)
      and (is_new_round or @last_turn(response) < start)
  })
}

// The responses to choose among. A round doesn't begin with the response that ended the last one,
// unless there's no other.
internal fn History.choices(self, rule: Rule, now: Moment) -> List<Response> {
  claim every response in result { rule.pool.has(response) and @may_say(rule, response, now) }
  claim result.is_empty() == not @is_available(rule, now)
  claim if rule.pool.all_distinct(each => each.id) {
    every response in rule.pool {
      result.has(response)
        == (@may_say(rule, response, now) and not @is_needless_repeat(rule, response, now))
    }
  }

  var choices = @sayable(rule, now)
  if choices.size > 1 and @latest(rule) is some(latest) and choices.find(latest) is some(at) {
    _ = choices.remove(at)
  }

  choices
}

// `sharers` are the rules that list the response. It begins a new round for each of those whose
// pool is used up, so that it counts there too.
internal fn History.record(
  edit self,
  rule: Rule,
  response: Response,
  sharers: [Frozen<Rule>],
  now: Moment,
) {
  require @turn < Int.max_value()
  proved require rule.groups.all_distinct(name => name)

  claim @adds_use(old self, rule, response, now)
  claim @begins_shared_rounds(old self, rule, sharers)
  claim @tracks_pools(old self, response, sharers)
  claim @counts_in_groups(old self, rule.groups, now)

  turn = @turn + 1
  round_start = if @is_used_up(rule) { turn } else { @round_start(rule.name) }
  refilled = sharers.filter(other => @is_used_up(other.value))
  @turn = turn
  if not @has_said(response.id) {
    @enroll(sharers.filter(other => not @members.has(other.name)))
  }

  spec enrolled = @pool_starts
  for at, other in refilled {
    invariant every ids: List<Text> {
      if any done in refilled[..at] { done.pool_ids() == ids } {
        @pool_starts.get(ids) == turn
      } else {
        @pool_starts.get(ids) == enrolled.get(ids)
      }
    }

    invariant every name: Text {
      if name != rule.name and any done in refilled[..at] { done.name == name } {
        @shared_starts.get(name) == turn
      } else {
        @shared_starts.get(name) == (old @shared_starts).get(name)
      }
    }

    if other.name != rule.name { @shared_starts[other.name] = turn }
    @pool_starts[other.pool_ids()] = turn
  }

  @rules[rule.name] = RuleUse { turn, at: now, round_start }
  @responses[response.id] = ResponseUse { turn, at: now }
  for at, name in rule.groups {
    invariant @counts_in_groups(old self, rule.groups[..at], now)

    edit uses = @groups.get_or_insert(name, [])
    if uses.size == max_count { _ = uses.remove(0) }
    uses.push(now)
  }
}

// Has each rule that's new to the book, or back in it, join the round of its pool. The rules that
// stay go on with their own, which is then their pool's, even if they've been edited.
internal fn History.join_rounds(edit self, book: Rulebook) {
  claim @has_same_uses(old self)
  claim @knows_members(book)
  claim @joins_rounds(old self, book)

  rules = @rules_with_a_round(book)
  staying = rules.filter(rule => @members.has(rule.name))
  joining = rules.filter(rule => not @members.has(rule.name))

  proof book.names_are_unique()

  @members = Set.of(staying.map(rule => rule.name))
  for ids, start in @latest_starts(staying) { @pool_starts[ids] = start }
  prove every ids: List<Text> {
    @pool_start(ids) == (old self).pool_start(ids) or any rule in staying {
      rule.pool_ids() == ids and @pool_start(ids) == (old self).round_start(rule.name)
    }
  }

  @enroll(joining)
  prove every ids: List<Text> {
    @pool_start(ids) == (old self).pool_start(ids) or any rule in rules {
      rule.pool_ids() == ids
        and @pool_start(ids) == (old self).round_start(rule.name)
        and ((old self).is_member(rule.name) or (old self).pool_start(ids) is none)
    }
  }

  prove every name: Text {
    @members.has(name) == any rule in rules { rule.name == name }
  }

  prove every rule: Frozen<Rule> {
    if book.has(rule) and @members.has(rule.name) and not (old @members).has(rule.name) {
      joining.has(rule)
    }
  }

  for at, rule in joining {
    invariant every done in joining[..at] {
      @pool_start(done.pool_ids()) == @round_start(done.name)
    }

    invariant every name: Text {
      @round_start(name) == (old self).round_start(name)
        or any done in joining[..at] { done.name == name }
    }

    start = @pool_starts.get(rule.pool_ids()) else panic("it has been enrolled")
    if start != @round_start(rule.name) { @set_round_start(rule, start) }
  }
}

// The book's rules that list a response that has been said.
fn History.rules_with_a_round(self, book: Rulebook) -> List<Frozen<Rule>> {
  claim every rule in result { book.has(rule) }
  claim every name: Text {
    @has_round(book, name) == any rule in result { rule.name == name }
  }

  var names = Set<Text>(), found = List<Frozen<Rule>>()
  for id, _ in @responses {
    invariant every rule in found { book.has(rule) }
    invariant every name: Text {
      names.has(name) == any rule in found { rule.name == name }
    }

    invariant every name: Text {
      names.has(name) == any done: Text {
        @has_said(done) and not _rest.has(done) and has_rule_named(book.rules_listing(done), name)
      }
    }

    spec earlier = names
    listing = book.rules_listing(id)
    prove every rule in listing { book.has(rule) }
    for at, rule in listing {
      invariant every each in found { book.has(each) }
      invariant every name: Text {
        names.has(name) == any each in found { each.name == name }
      }

      invariant every name: Text {
        names.has(name) == (earlier.has(name) or any done in listing[..at] { done.name == name })
      }

      if names.add(rule.name) { found.push(rule) }
    }
  }

  found
}

// Makes these rules members. A pool that has no round yet takes theirs.
fn History.enroll(edit self, rules: [Frozen<Rule>]) {
  proved require rules.is_empty() or @turn >= 1

  claim every name: Text {
    @members.has(name) == ((old @members).has(name) or any rule in rules { rule.name == name })
  }

  claim every rule in rules { @pool_starts.has(rule.pool_ids()) }
  claim every ids: List<Text> { @keeps_or_adopts_round(old self, ids, rules) }

  for rule in rules { @members.add(rule.name) }
  for ids, start in @latest_starts(rules) {
    if not @pool_starts.has(ids) { @pool_starts[ids] = start }
  }
}

// By pool, the start of the round that began last, of those that these rules are in.
fn History.latest_starts(self, rules: [Frozen<Rule>]) -> Map<List<Text>, Turn> {
  claim every rule in rules { result.has(rule.pool_ids()) }
  claim every ids, start in result {
    any rule in rules { rule.pool_ids() == ids and @round_start(rule.name) == start }
  }

  var starts = Map<List<Text>, Turn>()
  for rule in rules {
    edit start = starts.get_or_insert(rule.pool_ids(), 1)
    start = max(start, @round_start(rule.name))
  }

  starts
}

fn History.set_round_start(edit self, rule: Rule, start: Turn) {
  proved require 1 <= start <= @turn

  claim every name: Text {
    @round_start(name) == if name == rule.name { start } else { (old self).round_start(name) }
  }

  @shared_starts[rule.name] = start
  if edit @rules.get(rule.name) is some(use) { use.round_start = min(use.round_start, start) }
}

// Each of these groups has one more use, and keeps its latest 100. The others are as they were.
internal spec fn History.counts_in_groups(
  self,
  before: History,
  names: [Text],
  now: Moment,
) -> Bool {
  every name: Text {
    earlier = before.group_uses(name)
    @group_uses(name)
      == if names.has(name) { earlier[max(0, earlier.size - 99)..] + [now] } else { earlier }
  }
}

// This history is `before` with one more use, and nothing forgotten.
internal spec fn History.adds_use(
  self,
  before: History,
  rule: Rule,
  response: Response,
  now: Moment,
) -> Bool {
  round_start = if before.is_used_up(rule) { @turn } else { before.round_start(rule.name) }
  @turn == before.turn + 1
    and @rules.get(rule.name) == RuleUse { turn: @turn, at: now, round_start }
    and @responses.get(response.id) == ResponseUse { turn: @turn, at: now }
    and (every name: Text {
      name == rule.name or @rules.get(name) == before.rules.get(name)
    })
    and every id: Text {
      id == response.id or @responses.get(id) == before.responses.get(id)
    }
}

// A round begins with this turn for each of the other sharers whose pool was used up, and no
// others.
internal spec fn History.begins_shared_rounds(
  self,
  before: History,
  rule: Rule,
  sharers: [Frozen<Rule>],
) -> Bool {
  every name: Text {
    if name != rule.name
        and any other in sharers { other.name == name and before.is_used_up(other.value) } {
      @shared_starts.get(name) == @turn
    } else {
      @shared_starts.get(name) == before.shared_starts.get(name)
    }
  }
}

// The book has a rule of this name, and a response of its pool has been said.
internal spec fn History.has_round(self, book: Rulebook, rule_name: Str) -> Bool {
  any id: Text {
    @has_said(id) and has_rule_named(book.rules_listing(id), rule_name)
  }
}

spec fn has_rule_named(rules: [Frozen<Rule>], name: Str) -> Bool {
  opaque
  any rule in rules { rule.name == name }
}

internal spec fn History.knows_members(self, book: Rulebook) -> Bool {
  every name: Text { @is_member(name) == @has_round(book, name) }
}

internal proof fn History.said_makes_member(self, book: Rulebook, rule: Frozen<Rule>) {
  require @knows_members(book) and book.has(rule)

  claim @is_member(rule.name) == any response in rule.pool { @has_said(response.id) }

  prove every id: Text {
    has_rule_named(book.rules_listing(id), rule.name)
      == any response in rule.pool { response.id == id }
  } by {
    book.listing_is_exact(rule, id)
  }
}

internal proof fn History.members_are_in_book(self, book: Rulebook) {
  require @knows_members(book)

  claim every name: Text {
    if @is_member(name) {
      any rule: Frozen<Rule> { book.has(rule) and rule.name == name }
    }
  }

  prove every id: Text {
    every rule in book.rules_listing(id) { book.has(rule) }
  }
}

// Each new member is in its pool's round, and no other rule's round has changed. A pool has kept
// its round, or taken that of a rule that has stayed, or, if it had none, of any of its rules.
internal spec fn History.joins_rounds(self, before: History, book: Rulebook) -> Bool {
  (every name: Text {
    (@is_member(name) and not before.is_member(name))
      or @round_start(name) == before.round_start(name)
  })
    and (every rule: Frozen<Rule> {
      if book.has(rule) and @is_member(rule.name) and not before.is_member(rule.name) {
        @pool_start(rule.pool_ids()) == @round_start(rule.name)
      }
    })
    and every ids: List<Text> {
      @pool_start(ids) == before.pool_start(ids) or any rule: Frozen<Rule> {
        book.has(rule)
          and rule.pool_ids() == ids
          and @pool_start(ids) == before.round_start(rule.name)
          and (before.is_member(rule.name) or before.pool_start(ids) is none)
      }
    }
}

// The sharers of a response become members when it's first said. Each pool's round is then one of
// its rules', and begins anew when any of theirs does.
internal spec fn History.tracks_pools(
  self,
  before: History,
  response: Response,
  sharers: [Frozen<Rule>],
) -> Bool {
  (every name: Text {
    @is_member(name)
      == (before.is_member(name)
        or (not before.has_said(response.id) and has_rule_named(sharers, name)))
  })
    and every ids: List<Text> {
      if any rule in sharers { rule.pool_ids() == ids and before.is_used_up(rule.value) } {
        @pool_start(ids) == @turn
      } else {
        @keeps_or_adopts_round(before, ids, sharers)
      }
    }
}

// The pool's round is as it was, or it had none, and has taken that of one of these rules.
spec fn History.keeps_or_adopts_round(
  self,
  before: History,
  ids: List<Text>,
  rules: [Frozen<Rule>],
) -> Bool {
  @pool_start(ids) == before.pool_start(ids)
    or (before.pool_start(ids) is none and any rule in rules {
      rule.pool_ids() == ids and @pool_start(ids) == before.round_start(rule.name)
    })
}

internal spec fn History.is_member(self, rule_name: Str) -> Bool { @members.has(rule_name) }

internal spec fn History.pool_start(self, ids: List<Text>) -> Turn? { @pool_starts.get(ids) }

// The two differ in nothing but their rounds.
internal spec fn History.has_same_uses(self, before: History) -> Bool {
  @turn == before.turn
    and identical(@responses, before.responses)
    and identical(@groups, before.groups)
    and every name: Text {
      @rules.get(name)?.turn == before.rules.get(name)?.turn
        and @last_spoken(name) == before.last_spoken(name)
    }
}

internal fn History.last_turn(self, response: Response) -> Turn {
  @responses.get(response.id)?.turn else 0
}

internal fn History.round_start(self, rule_name: Str) -> Turn {
  max(@rules.get(rule_name)?.round_start else 1, @shared_starts.get(rule_name) else 1)
}

internal fn History.is_used(self, rule: Rule, response: Response) -> Bool {
  @last_turn(response) >= @round_start(rule.name)
}

fn History.is_spent(self, response: Response) -> Bool { response.once and @has_said(response.id) }

internal fn History.is_used_up(self, rule: Rule) -> Bool {
  start = @round_start(rule.name)
  rule.pool.all(response => @last_turn(response) >= start or @is_spent(response))
}

// The response of this pool that was said most recently, if any has been.
fn History.latest(self, rule: Rule) -> read Response? {
  claim if result is some(found) {
    @has_said(found.id) and every other in rule.pool { @last_turn(other) <= @last_turn(found) }
  }

  latest = try rule.pool.max_by(response => @last_turn(response))
  if @last_turn(latest) > 0 { latest } else { none }
}

// If the clock is set back, a cooldown lasts longer, but what has no cooldown stays available.
fn is_cooling(last_used: Moment?, cooldown: Span, now: Moment) -> Bool {
  cooldown > 0s and last_used is some(at) and now - at < cooldown
}
