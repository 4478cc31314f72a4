// Finds the first mistake in a book's rules. The spec functions in rulebook.stet say what a valid
// book is, without this part's tables.

part of rulebook

fn check(rules: [Rule], groups: Groups) fails InvalidRule {
  claim succeeds
    == (is_valid(rules) and every rule in rules { lists_known_groups_once(rule, groups) })

  var checker = Checker {
    occasions: Set.of(rules.map(rule => rule.occasion)),
    non_numbers: facts_set_to_non_numbers(rules),
    groups,
  }

  for at, rule in rules {
    invariant every occasion: Text {
      checker.occasions.has(occasion) == any each in rules { each.occasion == occasion }
    }

    invariant every name: Text {
      checker.names.has(name) == any done in rules[..at] { done.name == name }
    }

    invariant every done in rules[..at] {
      every response in done.pool { checker.responses.get(response.id) == response }
    }

    invariant every id, response in checker.responses {
      id == response.id and any done in rules[..at] { done.pool.has(response) }
    }

    invariant rules[..at].all_distinct(each => each.name)
    invariant every done in rules[..at] {
      is_well_formed(done) and has_satisfiable_conditions(done)
    }

    invariant every done in rules[..at] { checker.answers_follow_ups(done) }
    invariant every done in rules[..at] { checker.adds_only_to_counters(done) }
    invariant every done in rules[..at] { lists_known_groups_once(done, groups) }

    if checker.find_mistake(rule) is some(mistake) { fail InvalidRule { rule: rule.name, mistake } }
  }
}

type Checker {
  // These are of the whole book.
  occasions: Set<Text>,
  non_numbers: Set<Text>,
  groups: read Groups,

  // These are of the rules that have been checked so far.
  names: Set<Text> = Set(),
  responses: Map<Text, Response> = Map(),
}

// Also notes the rule's name and responses, to check later rules against.
fn Checker.find_mistake(edit self, rule: Rule) -> Mistake? {
  claim identical(@occasions, old @occasions) and identical(@non_numbers, old @non_numbers)
  claim (result is none)
    == (not (old @names).has(rule.name)
      and is_well_formed(rule)
      and agrees_with_earlier(rule.pool, old @responses)
      and (old self).answers_follow_ups(rule)
      and (old self).adds_only_to_counters(rule)
      and has_satisfiable_conditions(rule)
      and lists_known_groups_once(rule, @groups))

  claim if result is none {
    adds_responses(rule.pool, old @responses, @responses) and every name: Text {
      @names.has(name) == (name == rule.name or (old @names).has(name))
    }
  }

  // Callers see this order, since only the first mistake is reported. That's why one check of the
  // conditions comes ahead of the others.
  if not @names.add(rule.name) { return :duplicate_name }
  find_repeated_requirement(rule)
    else find_pool_mistake(rule.pool, edit @responses)
    else @find_follow_up_mistake(rule)
    else @find_change_mistake(rule)
    else find_condition_mistake(rule)
    else @find_group_mistake(rule)
}

// A condition that's required twice would count twice, and outrank a rule that's more particular.
fn find_repeated_requirement(rule: Rule) -> Mistake? {
  claim (result is none) == rule.required.all_distinct(condition => condition)

  if Set.of(rule.required).size < rule.required.size { :duplicate_condition } else { none }
}

fn find_condition_mistake(rule: Rule) -> Mistake? {
  claim (result is none)
    == (has_satisfiable_conditions(rule) and rule.optional.all_distinct(each => each.when))

  for condition in rule.required {
    if not condition.can_hold() { return :impossible_condition(condition.subject()) }
  }

  var preferred = Set<Condition>()
  for at, preference in rule.optional {
    invariant every condition: Condition {
      preferred.has(condition) == any done in rule.optional[..at] { done.when == condition }
    }

    invariant rule.optional[..at].all_distinct(each => each.when)

    condition = preference.when
    if not condition.can_hold() { return :impossible_condition(condition.subject()) }
    if not preferred.add(condition) { return :duplicate_preference(condition.subject()) }
  }

  none
}

// Adds the pool's responses to those that have been `seen` in earlier rules.
fn find_pool_mistake(pool: [Response], edit seen: Map<Text, Response>) -> Mistake? {
  claim (result is none)
    == (not pool.is_empty()
      and pool.all_distinct(each => each.id)
      and agrees_with_earlier(pool, old seen))

  claim if result is none { adds_responses(pool, old seen, seen) }

  if pool.is_empty() { return :empty_pool }

  var ids = Set<Text>()
  for at, response in pool {
    invariant every id: Text {
      ids.has(id) == any done in pool[..at] { done.id == id }
    }

    invariant pool[..at].all_distinct(each => each.id)
    invariant every done in pool[..at] {
      seen.get(done.id) == done and ((old seen).get(done.id) else done) == done
    }

    invariant every id: Text { ids.has(id) or seen.get(id) == (old seen).get(id) }

    if not ids.add(response.id) { return :duplicate_response(response.id) }
    if seen.get_or_insert(response.id, response) != response {
      return :conflicting_response(response.id)
    }
  }

  none
}

fn Checker.find_follow_up_mistake(self, rule: Rule) -> Mistake? {
  claim (result is none) == @answers_follow_ups(rule)

  var follow_ups = rule.pool.filter_map(response => response.follow_up)
  if rule.follow_up is some(follow_up) { follow_ups.push(follow_up) }
  for follow_up in follow_ups {
    if not @occasions.has(follow_up.occasion) { return :unknown_follow_up(follow_up.occasion) }
  }

  none
}

fn Checker.find_change_mistake(self, rule: Rule) -> Mistake? {
  claim (result is none)
    == (rule.remember.all_distinct(each => each.target()) and @adds_only_to_counters(rule))

  var changed = Set<Text>()
  for at, change in rule.remember {
    invariant every fact: Text {
      changed.has(fact) == any done in rule.remember[..at] { done.target() == fact }
    }

    // A confirmation checks each change against the facts as they were before any of them.
    if not changed.add(change.target()) { return :duplicate_change(change.target()) }
    if change is :add(fact, _) and @non_numbers.has(fact) { return :not_a_counter(fact) }
  }

  none
}

fn Checker.find_group_mistake(self, rule: Rule) -> Mistake? {
  claim (result is none) == lists_known_groups_once(rule, @groups)

  var listed = Set<Text>()
  for at, name in rule.groups {
    invariant every each: Text { listed.has(each) == rule.groups[..at].has(each) }

    if not @groups.has(name) { return :unknown_group(name) }
    if not listed.add(name) { return :duplicate_group(name) }
  }

  none
}

fn facts_set_to_non_numbers(rules: [Rule]) -> Set<Text> {
  claim every fact: Text { result.has(fact) == is_set_to_non_number(fact, rules) }

  var found = Set<Text>()
  for rule in rules {
    for change in rule.remember {
      if change is :set(fact, value) and value is not :number(_) { found.add(fact) }
    }
  }

  found
}

spec fn agrees_with_earlier(pool: [Response], seen: Map<Text, Response>) -> Bool {
  every response in pool {
    if seen.get(response.id) is some(earlier) { earlier == response }
  }
}

// The pool's responses have been added, and nothing else has changed.
spec fn adds_responses(
  pool: [Response],
  before: Map<Text, Response>,
  after: Map<Text, Response>,
) -> Bool {
  (every response in pool { after.get(response.id) == response }) and every id: Text {
    after.get(id) == before.get(id) or any response in pool { response.id == id }
  }
}

spec fn Checker.answers_follow_ups(self, rule: Rule) -> Bool {
  (if rule.follow_up is some(next) { @occasions.has(next.occasion) } else { true })
    and every response in rule.pool {
      if response.follow_up is some(next) { @occasions.has(next.occasion) }
    }
}

spec fn Checker.adds_only_to_counters(self, rule: Rule) -> Bool {
  every change in rule.remember {
    if change is :add(fact, _) { not @non_numbers.has(fact) }
  }
}
