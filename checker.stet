// Finds the first mistake in a book's rules. The spec functions in rulebook.stet say what a valid
// book is, without this part's tables.

part of rulebook

fn check(rules: [Rule], groups: Groups) fails InvalidRule {
  claim succeeds
    == (is_valid(rules) and every rule in rules { lists_known_groups_once(rule, groups) })

  var checker = Checker {
    occasions: Set.of(rules.map(rule => rule.occasion)),
    non_numbers: facts_set_to_non_numbers(rules),
  }

  for at, rule in rules {
    invariant every occasion: Text {
      checker.occasions.has(occasion) == any each in rules { each.occasion == occasion }
    }

    invariant every name: Text {
      checker.names.has(name) == any done in rules[..at] { done.name == name }
    }

    invariant every done in rules[..at] {
      every response in done.pool { checker.responses.get(response.id) == response }
    }

    invariant every id, response in checker.responses {
      id == response.id and any done in rules[..at] { done.pool.has(response) }
    }

    invariant rules[..at].all_distinct(each => each.name)
    invariant every done in rules[..at] { is_well_formed(done) and checker.suits_the_book(done) }
    invariant every done in rules[..at] { has_satisfiable_conditions(done) }
    invariant every done in rules[..at] { lists_known_groups_once(done, groups) }

    if (checker.find_mistake(rule) else find_group_mistake(rule, groups)) is some(mistake) {
      fail InvalidRule { rule: rule.name, mistake }
    }
  }
}

fn find_group_mistake(rule: Rule, groups: Groups) -> Mistake? {
  claim (result is none) == lists_known_groups_once(rule, groups)

  var listed = Set<Text>()
  for at, name in rule.groups {
    invariant every each: Text { listed.has(each) == rule.groups[..at].has(each) }

    if not groups.has(name) { return :unknown_group(name) }
    if not listed.add(name) { return :duplicate_group(name) }
  }

  none
}

// `names` and `responses` are those of the rules that have been checked so far.
type Checker {
  occasions: Set<Text>,
  non_numbers: Set<Text>,
  names: Set<Text> = Set(),
  responses: Map<Text, Response> = Map(),
}

// Its follow-ups are answered, and what it adds to is a counter.
spec fn Checker.suits_the_book(self, rule: Rule) -> Bool {
  (if rule.follow_up is some(next) { @occasions.has(next.occasion) } else { true })
    and (every response in rule.pool {
      if response.follow_up is some(next) { @occasions.has(next.occasion) }
    })
    and every change in rule.remember {
      if change is :add(fact, _) { not @non_numbers.has(fact) }
    }
}

fn Checker.find_mistake(edit self, rule: Rule) -> Mistake? {
  claim identical(@occasions, old @occasions) and identical(@non_numbers, old @non_numbers)
  claim (result is none)
    == (not (old @names).has(rule.name)
      and is_well_formed(rule)
      and has_satisfiable_conditions(rule)
      and (old self).suits_the_book(rule)
      and every response in rule.pool {
        if (old @responses).get(response.id) is some(earlier) { earlier == response }
      })

  claim if result is none {
    (every name: Text {
      @names.has(name) == (name == rule.name or (old @names).has(name))
    })
      and (every response in rule.pool { @responses.get(response.id) == response })
      and every id: Text {
        @responses.get(id) == (old @responses).get(id)
          or any response in rule.pool { response.id == id }
      }
  }

  if not @names.add(rule.name) { return :duplicate_name }

  // It would count twice, and so outrank a rule that's more particular.
  if Set.of(rule.required).size < rule.required.size { return :duplicate_condition }
  if rule.pool.is_empty() { return :empty_pool }

  var ids = Set<Text>()
  for at, response in rule.pool {
    invariant every id: Text {
      ids.has(id) == any done in rule.pool[..at] { done.id == id }
    }

    invariant rule.pool[..at].all_distinct(each => each.id)
    invariant every done in rule.pool[..at] {
      @responses.get(done.id) == done and ((old @responses).get(done.id) else done) == done
    }

    invariant every id: Text {
      ids.has(id) or @responses.get(id) == (old @responses).get(id)
    }

    if not ids.add(response.id) { return :duplicate_response(response.id) }
    if @responses.get_or_insert(response.id, response) != response {
      return :conflicting_response(response.id)
    }
  }

  var follow_ups = rule.pool.filter_map(response => response.follow_up)
  if rule.follow_up is some(follow_up) { follow_ups.push(follow_up) }
  for follow_up in follow_ups {
    if not @occasions.has(follow_up.occasion) { return :unknown_follow_up(follow_up.occasion) }
  }

  var changed = Set<Text>()
  for at, change in rule.remember {
    invariant every fact: Text {
      changed.has(fact) == any done in rule.remember[..at] { done.target() == fact }
    }

    invariant rule.remember[..at].all_distinct(each => each.target())

    // A confirmation checks each change against the facts as they were before any of them.
    if not changed.add(change.target()) { return :duplicate_change(change.target()) }
    if change is :add(fact, _) and @non_numbers.has(fact) { return :not_a_counter(fact) }
  }

  for condition in rule.required {
    if not condition.can_hold() { return :impossible_condition(condition.subject()) }
  }

  var preferred = Set<Condition>()
  for at, preference in rule.optional {
    invariant every condition: Condition {
      preferred.has(condition) == any done in rule.optional[..at] { done.when == condition }
    }

    invariant rule.optional[..at].all_distinct(each => each.when)

    condition = preference.when
    if not condition.can_hold() { return :impossible_condition(condition.subject()) }
    if not preferred.add(condition) { return :duplicate_preference(condition.subject()) }
  }

  none
}

fn facts_set_to_non_numbers(rules: [Rule]) -> Set<Text> {
  claim every fact: Text { result.has(fact) == is_set_to_non_number(fact, rules) }

  var found = Set<Text>()
  for rule in rules {
    for change in rule.remember {
      if change is :set(fact, value) and value is not :number(_) { found.add(fact) }
    }
  }

  found
}
