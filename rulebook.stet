// A set of rules that has been checked for mistakes, and indexed by occasion.

import json
import ./rules { Response, Rule }

pub type Mistake =
  | duplicate_name
  | duplicate_condition
  | empty_pool
  | duplicate_response(id: Text)
  | conflicting_response(id: Text)
  | duplicate_change(fact: Text)
  | not_a_counter(fact: Text)
  | unknown_follow_up(occasion: Text)

pub data InvalidRule { rule: Text, mistake: Mistake }

InvalidRule is Shown {
  fn text(self) -> Text {
    reason: Text = match @mistake {
      :duplicate_name => "has the same name as an earlier rule"
      :duplicate_condition => "requires the same condition twice"
      :empty_pool => "has no responses"
      :duplicate_response(id) => "lists the response \"{id}\" twice"
      :conflicting_response(id) => "defines the response \"{id}\" differently from an earlier rule"
      :duplicate_change(fact) => "changes the fact \"{fact}\" twice"
      :not_a_counter(fact) =>
        "adds to \"{fact}\", which a rule sets to something other than a number"
      :unknown_follow_up(occasion) => "follows up with \"{occasion}\", which no rule answers"
    }

    "the rule \"{@rule}\" {reason}"
  }
}

// A copy of a Rulebook shares its rules, so one book can serve many pickers.
pub type Rulebook { by_occasion: Frozen<Map<Text, List<Frozen<Rule>>>> }

// Fails at the first rule that has a mistake.
pub fn Rulebook.new(rules: [Rule]) -> Rulebook fails InvalidRule {
  // Every rule is filed under its occasion, and nothing else is.
  claim if succeeds {
    every rule in rules {
      any filed in result.rules_for(rule.occasion) { filed.value == rule }
    }
  }

  claim if succeeds {
    every occasion: Text {
      every filed in result.rules_for(occasion) {
        filed.occasion == occasion and rules.has(filed.value)
      }
    }
  }

  var checker = Checker {
    occasions: Set.of(rules.map(rule => rule.occasion)),
    non_numbers: facts_set_to_non_numbers(rules),
  }

  for rule in rules {
    if checker.find_mistake(rule) is some(mistake) { fail InvalidRule { rule: rule.name, mistake } }
  }

  frozen = rules.map(rule => Frozen.of(rule))
  Rulebook { by_occasion: Frozen.of(frozen.group_by(rule => rule.occasion)) }
}

// Reads a JSON list of rules. An unknown field is an error, since skipping a misspelled "once" or
// "required" would silently change what a rule means.
pub fn Rulebook.from_json(source: [u8]) -> Rulebook fails json.Error | InvalidRule {
  Rulebook.new(json.decode_strict<List<Rule>>(source))
}

// Returns the rules for an occasion, in the order that they were given.
pub fn Rulebook.rules_for(self, occasion: Str) -> [Frozen<Rule>] {
  @by_occasion.value.get(occasion) else []
}

// `names` and `responses` are those of the rules that have been checked so far.
type Checker {
  occasions: Set<Text>,
  non_numbers: Set<Text>,
  names: Set<Text> = Set(),
  responses: Map<Text, Response> = Map(),
}

fn Checker.find_mistake(edit self, rule: Rule) -> Mistake? {
  if not @names.add(rule.name) { return :duplicate_name }

  // It would count twice, and so outrank a rule that's more particular.
  if Set.of(rule.required).size < rule.required.size { return :duplicate_condition }
  if rule.pool.is_empty() { return :empty_pool }

  var ids = Set<Text>()
  for response in rule.pool {
    if not ids.add(response.id) { return :duplicate_response(response.id) }
    if @responses.get_or_insert(response.id, response) != response {
      return :conflicting_response(response.id)
    }
  }

  var follow_ups = rule.pool.filter_map(response => response.follow_up)
  if rule.follow_up is some(follow_up) { follow_ups.push(follow_up) }
  for follow_up in follow_ups {
    if not @occasions.has(follow_up.occasion) { return :unknown_follow_up(follow_up.occasion) }
  }

  var changed = Set<Text>()
  for change in rule.remember {
    // A confirmation checks each change against the facts as they were before any of them.
    if not changed.add(change.target()) { return :duplicate_change(change.target()) }
    if change is :add(fact, _) and @non_numbers.has(fact) { return :not_a_counter(fact) }
  }

  none
}

fn facts_set_to_non_numbers(rules: [Rule]) -> Set<Text> {
  var found = Set<Text>()
  for rule in rules {
    for change in rule.remember {
      if change is :set(fact, value) and value is not :number(_) { found.add(fact) }
    }
  }

  found
}
