// What has been said, and so what may be said next.

part rounds

import json { Json }
import ./groups { max_count, promised_uses }
import ./rulebook { Rulebook }
import ./rules { Response, Rule, Span }

// Confirmations are numbered from 1, and 0 stands for the time before the first.
pub type Turn = Int where it >= 0

data ResponseUse { turn: Turn, at: Moment }
data RuleUse { turn: Turn, at: Moment, round_start: Turn }

// The uses of responses, rules and groups, and the rounds that pools are in. rounds.stet explains
// the fields for rounds, and no other code reads or writes them.
//
// A save has these fields in this order. Older saves don't have those with a default.
pub type History {
  pub readonly turn: Turn,
  responses: Map<Text, ResponseUse>,  // The latest use of each, by id.
  rules: Map<Text, RuleUse>,  // The latest use of each, by name, and the round that it was in.
  shared_starts: Map<Text, Turn> = Map(),  // For rounds.

  // By group, the times of its latest confirmations, in the order of confirming. That's as many as
  // any limit can ask for, since the group's own may be edited.
  groups: Map<Text, List<Moment>> = Map(),

  members: Set<Text> = Set(),                  // For rounds.
  pool_starts: Map<List<Text>, Turn> = Map(),  // For rounds.
}
  claim every _, use in @responses { 1 <= use.turn <= @turn }
  claim every _, use in @rules { 1 <= use.round_start <= use.turn <= @turn }
  claim every _, start in @shared_starts { 1 <= start <= @turn }
  claim every _, start in @pool_starts { 1 <= start <= @turn }
  claim every _, uses in @groups { 1 <= uses.size <= max_count }

pub History is Json

internal fn History.new() -> History { History { turn: 0, responses: Map(), rules: Map() } }

pub fn History.has_said(self, response_id: Str) -> Bool { @responses.has(response_id) }

pub fn History.has_spoken(self, rule_name: Str) -> Bool { @rules.has(rule_name) }

pub fn History.last_said(self, response_id: Str) -> Moment? { @responses.get(response_id)?.at }

pub fn History.last_spoken(self, rule_name: Str) -> Moment? { @rules.get(rule_name)?.at }

internal fn History.group_uses(self, group_name: Str) -> [Moment] {
  @groups.get(group_name) else []
}

internal fn History.has_spoken_since(self, rule: Rule, turn: Turn) -> Bool {
  @rules.get(rule.name) is some(use) and use.turn > turn
}

// Whether the rule may give this response from its pool. Claims use this as the definition of
// "available".
internal spec fn History.may_say(self, rule: Rule, response: Response, now: Moment) -> Bool {
  if @rules.get(rule.name) is some(use) {
    if rule.once or (rule.cooldown > 0s and now - use.at < rule.cooldown) { return false }
  }

  if @responses.get(response.id) is some(use) {
    if response.once or (response.cooldown > 0s and now - use.at < response.cooldown) {
      return false
    }
  }

  not @is_used(rule, response) or every other in rule.pool {
    @is_used(rule, other) or (other.once and @has_said(other.id))
  }
}

internal spec fn History.is_available(self, rule: Rule, now: Moment) -> Bool {
  any response in rule.pool { @may_say(rule, response, now) }
}

// Of the rule's pool, this response was said last, and the rule could give another instead. Only a
// damaged save has two responses with one turn, and then `latest` settles the tie.
internal spec fn History.is_needless_repeat(
  self,
  rule: Rule,
  response: Response,
  now: Moment,
) -> Bool {
  (@was_said_last(rule, response) or @latest(rule) == response)
    and any other in rule.pool { other != response and @may_say(rule, other, now) }
}

internal spec fn History.was_said_last(self, rule: Rule, response: Response) -> Bool {
  @has_said(response.id) and every other in rule.pool {
    other == response or @last_turn(other) < @last_turn(response)
  }
}

internal fn History.sayable(self, rule: Rule, now: Moment) -> List<Response> {
  claim if rule.pool.all_distinct(each => each.id) { result.all_distinct(each => each.id) }
  claim every response in result { rule.pool.has(response) and @may_say(rule, response, now) }
  claim every response in rule.pool {
    if @may_say(rule, response, now) { result.has(response) }
  }

  if rule.once and @has_spoken(rule.name) { return [] }
  if is_cooling(@last_spoken(rule.name), rule.cooldown, now) { return [] }

  start = @round_start(rule.name)
  is_new_round = @is_used_up(rule)
  rule.pool.filter(response => {
    not @is_spent(response)
      and not is_cooling(@last_said(response.id), response.cooldown, now)
      and (is_new_round or @last_turn(response) < start)
  })
}

// The responses to choose among. A round doesn't begin with the response that ended the last one,
// unless there's no other.
internal fn History.choices(self, rule: Rule, now: Moment) -> List<Response> {
  claim every response in result { rule.pool.has(response) and @may_say(rule, response, now) }
  claim result.is_empty() == not @is_available(rule, now)
  claim if rule.pool.all_distinct(each => each.id) {
    every response in rule.pool {
      result.has(response)
        == (@may_say(rule, response, now) and not @is_needless_repeat(rule, response, now))
    }
  }

  var choices = @sayable(rule, now)
  if choices.size > 1 and @latest(rule) is some(latest) and choices.find(latest) is some(at) {
    _ = choices.remove(at)
  }

  choices
}

// Records a confirmation. `sharers` are the rules that list the response, including its own.
internal fn History.record(
  edit self,
  rule: Rule,
  response: Response,
  sharers: [Frozen<Rule>],
  now: Moment,
) {
  require @turn < Int.max_value()
  proved require rule.groups.all_distinct(name => name)

  claim @records(old self, rule, response, sharers, now)

  @turn += 1

  // Rounds go by what had been said before this turn, so the response is recorded after them.
  @record_rule_and_rounds(rule, response, sharers, now)
  @responses[response.id] = ResponseUse { turn: @turn, at: now }
  @record_groups(rule.groups, now)
}

fn History.record_groups(edit self, names: [Text], now: Moment) {
  proved require names.all_distinct(name => name)

  claim @counts_in_groups(old self, names, now)

  for at, name in names {
    invariant @counts_in_groups(old self, names[..at], now)

    edit uses = @groups.get_or_insert(name, [])
    if uses.size == max_count { _ = uses.remove(0) }
    uses.push(now)
  }
}

// This history is `before` with one more confirmation, in its uses, its rounds and its groups.
internal spec fn History.records(
  self,
  before: History,
  rule: Rule,
  response: Response,
  sharers: [Frozen<Rule>],
  now: Moment,
) -> Bool {
  @adds_use(before, rule, response, now)
    and @begins_shared_rounds(before, rule, sharers)
    and @tracks_pools(before, response, sharers)
    and @counts_in_groups(before, rule.groups, now)
}

// Each of these groups has one more use, and keeps just its latest. The others are as they were.
internal spec fn History.counts_in_groups(
  self,
  before: History,
  names: [Text],
  now: Moment,
) -> Bool {
  every name: Text {
    earlier = before.group_uses(name)
    kept = earlier[max(0, earlier.size + 1 - promised_uses)..]
    @group_uses(name) == if names.has(name) { kept + [now] } else { earlier }
  }
}

// This history is `before` with one more use, and nothing forgotten.
internal spec fn History.adds_use(
  self,
  before: History,
  rule: Rule,
  response: Response,
  now: Moment,
) -> Bool {
  round_start = if before.is_used_up(rule) { @turn } else { before.round_start(rule.name) }
  @turn == before.turn + 1
    and @rules.get(rule.name) == RuleUse { turn: @turn, at: now, round_start }
    and @responses.get(response.id) == ResponseUse { turn: @turn, at: now }
    and (every name: Text {
      name == rule.name or @rules.get(name) == before.rules.get(name)
    })
    and every id: Text {
      id == response.id or @responses.get(id) == before.responses.get(id)
    }
}

internal fn History.last_turn(self, response: Response) -> Turn {
  @responses.get(response.id)?.turn else 0
}

fn History.is_spent(self, response: Response) -> Bool { response.once and @has_said(response.id) }

// The response of this pool that was said most recently, if any has been.
fn History.latest(self, rule: Rule) -> read Response? {
  claim if result is some(found) {
    @has_said(found.id) and every other in rule.pool { @last_turn(other) <= @last_turn(found) }
  }

  latest = try rule.pool.max_by(response => @last_turn(response))
  if @last_turn(latest) > 0 { latest } else { none }
}

// If the clock is set back, a cooldown lasts longer, but what has no cooldown stays available.
fn is_cooling(last_used: Moment?, cooldown: Span, now: Moment) -> Bool {
  cooldown > 0s and last_used is some(at) and now - at < cooldown
}
