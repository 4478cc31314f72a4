// Rules and their groups, checked for mistakes, and indexed by occasion and by response.

part checker

import json { Json }
import ./facts { Condition }
import ./groups { Group }
import ./rules { FollowUp, Response, Rule }

pub type Mistake =
  | duplicate_name
  | duplicate_condition
  | empty_pool
  | duplicate_response(id: Text)
  | conflicting_response(id: Text)
  | duplicate_change(fact: Text)
  | not_a_counter(fact: Text)
  | unknown_follow_up(occasion: Text)
  | impossible_condition(fact: Text)
  | unknown_group(group: Text)
  | duplicate_group(group: Text)
  | duplicate_group_name(group: Text)
  | duplicate_preference(fact: Text)

// `rule` is empty for `:duplicate_group_name`, which is no rule's mistake. A failure type of its
// own would break callers that use no groups, and list or match on what a rulebook can fail with.
pub data InvalidRule { rule: Text, mistake: Mistake }

InvalidRule is Shown {
  fn text(self) -> Text {
    reason: Text = match @mistake {
      :duplicate_name => "has the same name as an earlier rule"
      :duplicate_condition => "requires the same condition twice"
      :duplicate_preference(fact) => "lists the same optional condition on \"{fact}\" twice"
      :empty_pool => "has no responses"
      :duplicate_response(id) => "lists the response \"{id}\" twice"
      :conflicting_response(id) => "defines the response \"{id}\" differently from an earlier rule"
      :duplicate_change(fact) => "changes the fact \"{fact}\" twice"
      :not_a_counter(fact) =>
        "adds to \"{fact}\", which a rule sets to something other than a number"
      :unknown_follow_up(occasion) => "follows up with \"{occasion}\", which no rule answers"
      :impossible_condition(fact) => "has a condition on \"{fact}\" that can never hold"
      :unknown_group(group) => "lists the group \"{group}\", which the book doesn't have"
      :duplicate_group(group) => "lists the group \"{group}\" twice"
      :duplicate_group_name(group) => return "two groups are named \"{group}\""
    }

    "the rule \"{@rule}\" {reason}"
  }
}

// A bucket of rules for each occasion, or for each response's id.
type Index = Map<Text, List<Frozen<Rule>>>

type Groups = Map<Text, Group>

// A copy of a Rulebook shares its rules, so one book can serve many pickers.
pub type Rulebook { by_occasion: Frozen<Index>, by_response: Frozen<Index>, groups: Frozen<Groups> }
  claim every occasion, rules in @by_occasion.value {
    every rule in rules { rule.occasion == occasion and is_well_formed(rule.value) }
  }

  // Otherwise one rule could repeat a response that another lists as one-time, or refill the pool
  // of another that has its name.
  claim every _, ours in @by_occasion.value {
    every _, theirs in @by_occasion.value {
      every a in ours {
        every b in theirs {
          agree_on_responses(a.value, b.value) and (a.name != b.name or a == b)
        }
      }
    }
  }

  // Each rule is filed under each response of its pool, and nothing else is.
  claim every _, rules in @by_occasion.value {
    every rule in rules { is_filed(rule, rule.pool, @by_response.value) }
  }

  claim every id, rules in @by_response.value {
    every rule in rules {
      @by_occasion.value.get(rule.occasion) is some(bucket)
        and bucket.has(rule)
        and any response in rule.pool { response.id == id }
    }
  }

  // Each group that a rule lists is in the book.
  claim every _, rules in @by_occasion.value {
    every rule in rules { lists_known_groups_once(rule.value, @groups.value) }
  }

// Fails at the first group that has a mistake, or else at the first rule.
pub fn Rulebook.new(rules: [Rule], groups: [Group] = []) -> Rulebook fails InvalidRule {
  claim succeeds == (is_valid(rules) and has_valid_groups(rules, groups))

  // Every rule is filed under its occasion, and nothing else is.
  claim if succeeds {
    every rule in rules {
      any filed in result.rules_for(rule.occasion) { filed.value == rule }
    }
  }

  claim if succeeds {
    every occasion: Text {
      every filed in result.rules_for(occasion) {
        filed.occasion == occasion and rules.has(filed.value)
      }
    }
  }

  // Every group is filed under its name, and nothing else is.
  claim if succeeds {
    every group in groups { result.group(group.name) == group }
  }

  claim if succeeds {
    every name: Text {
      if result.group(name) is some(group) { group.name == name and groups.has(group) }
    }
  }

  by_name = index_groups(groups)
  check(rules, by_name)
  frozen = rules.map(rule => Frozen.of(rule))
  Rulebook {
    by_occasion: Frozen.of(index_by_occasion(frozen)),
    by_response: Frozen.of(index_by_response(frozen)),
    groups: Frozen.of(by_name),
  }
}

fn index_groups(groups: [Group]) -> Groups fails InvalidRule {
  claim succeeds == groups.all_distinct(group => group.name)
  claim if succeeds {
    (every group in groups { result.get(group.name) == group })
      and every name, group in result { group.name == name and groups.has(group) }
  }

  var index = Groups()
  for at, group in groups {
    invariant every done in groups[..at] { index.get(done.name) == done }
    invariant every name, done in index { done.name == name and groups[..at].has(done) }

    if index.has(group.name) {
      fail InvalidRule { rule: "", mistake: :duplicate_group_name(group.name) }
    }

    index[group.name] = group
  }

  index
}

fn index_by_occasion(rules: [Frozen<Rule>]) -> Index {
  claim every rule in rules {
    result.get(rule.occasion) is some(bucket) and bucket.has(rule)
  }

  claim every occasion, bucket in result {
    every filed in bucket {
      filed.occasion == occasion and any rule in rules { identical(rule, filed) }
    }
  }

  rules.group_by(rule => rule.occasion)
}

fn index_by_response(rules: [Frozen<Rule>]) -> Index {
  claim every rule in rules { is_filed(rule, rule.pool, result) }
  claim every id, bucket in result {
    every rule in bucket {
      rules.has(rule) and any response in rule.pool { response.id == id }
    }
  }

  var index = Index()
  for done, rule in rules {
    invariant every each in rules[..done] { is_filed(each, each.pool, index) }

    for at, response in rule.pool {
      invariant every each in rules[..done] { is_filed(each, each.pool, index) }
      invariant is_filed(rule, rule.pool[..at], index)

      index.get_or_insert(response.id, []).push(rule)
    }
  }

  index
}

// Reads a JSON list of rules, or an object with "groups" and "rules". An unknown field is an error,
// since skipping a misspelled "once" or "required" would silently change what a rule means.
pub fn Rulebook.from_json(source: [u8]) -> Rulebook fails json.Error | InvalidRule {
  if not is_json_object(source) { return Rulebook.new(json.decode_strict<List<Rule>>(source)) }
  written = json.decode_strict<WrittenBook>(source)
  Rulebook.new(written.rules, written.groups)
}

data WrittenBook is Json { groups: List<Group> = [], rules: List<Rule> }

// The JSON reader skips a byte-order mark, so this does too.
fn is_json_object(source: [u8]) -> Bool {
  (source.strip_prefix("\u{feff}") else source).trim_start().starts_with("\{")
}

// Returns the rules for an occasion, in the order that they were given.
pub fn Rulebook.rules_for(self, occasion: Str) -> [Frozen<Rule>] {
  @by_occasion.value.get(occasion) else []
}

internal fn Rulebook.group(self, name: Str) -> read Group? { @groups.value.get(name) }

// Returns the rules whose pools have this response.
internal fn Rulebook.rules_listing(self, response_id: Str) -> [Frozen<Rule>] {
  @by_response.value.get(response_id) else []
}

internal fn Rulebook.has(self, rule: Frozen<Rule>) -> Bool { @rules_for(rule.occasion).has(rule) }

// A rule is among those that list a response exactly when its pool has it, and no other there has
// its name.
internal proof fn Rulebook.listing_is_exact(self, rule: Frozen<Rule>, response_id: Str) {
  require @has(rule)

  claim @rules_listing(response_id).has(rule) == any each in rule.pool { each.id == response_id }
  claim every other in @rules_listing(response_id) { other.name != rule.name or other == rule }
}

internal proof fn Rulebook.names_are_unique(self) {
  claim every a: Frozen<Rule> {
    every b: Frozen<Rule> {
      if @has(a) and @has(b) and a.name == b.name { a == b }
    }
  }
}

// Within a book, an id stands for one response.
internal proof fn Rulebook.ids_agree(self, occasion: Str, other_occasion: Str) {
  claim every a in @rules_for(occasion) {
    every b in @rules_for(other_occasion) { agree_on_responses(a.value, b.value) }
  }
}

spec fn is_filed(rule: Frozen<Rule>, responses: [Response], by_response: Index) -> Bool {
  every response in responses {
    by_response.get(response.id) is some(bucket) and bucket.has(rule)
  }
}

// What a list of rules has to be like, said without the checker's tables.
spec fn is_valid(rules: [Rule]) -> Bool {
  rules.all_distinct(rule => rule.name) and every rule in rules {
    is_well_formed(rule)
      and has_satisfiable_conditions(rule)
      and (every other in rules { agree_on_responses(rule, other) })
      and is_answered(rule.follow_up, rules)
      and (every response in rule.pool { is_answered(response.follow_up, rules) })
      and every change in rule.remember {
        if change is :add(fact, _) { not is_set_to_non_number(fact, rules) }
      }
  }
}

spec fn has_valid_groups(rules: [Rule], groups: [Group]) -> Bool {
  groups.all_distinct(group => group.name) and every rule in rules {
    rule.groups.all_distinct(name => name) and every name in rule.groups {
      any group in groups { group.name == name }
    }
  }
}

internal spec fn is_well_formed(rule: Rule) -> Bool {
  not rule.pool.is_empty()
    and rule.required.all_distinct(condition => condition)
    and rule.optional.all_distinct(preference => preference.when)
    and rule.pool.all_distinct(response => response.id)
    and rule.remember.all_distinct(change => change.target())
}

// Each by itself. Together they may still contradict one another.
spec fn has_satisfiable_conditions(rule: Rule) -> Bool {
  (every condition in rule.required { condition.is_satisfiable() })
    and every preference in rule.optional { preference.when.is_satisfiable() }
}

spec fn agree_on_responses(a: Rule, b: Rule) -> Bool {
  every ours in a.pool {
    every theirs in b.pool { ours.id != theirs.id or ours == theirs }
  }
}

spec fn is_answered(follow_up: FollowUp?, rules: [Rule]) -> Bool {
  if follow_up is some(next) {
    any rule in rules { rule.occasion == next.occasion }
  } else {
    true
  }
}

spec fn is_set_to_non_number(fact: Str, rules: [Rule]) -> Bool {
  any rule in rules {
    any change in rule.remember { change is :set(name, :text(_) | :flag(_)) and name == fact }
  }
}

spec fn lists_known_groups_once(rule: Rule, groups: Groups) -> Bool {
  rule.groups.all_distinct(name => name) and every name in rule.groups { groups.has(name) }
}
