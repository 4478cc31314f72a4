// Runs random rules through long sessions, beside a slow model that calls none of the package's
// logic. Proposals are confirmed at once, late, twice or never. Along the way, follow-ups are
// canceled, facts fade, the rules and groups are edited, and earlier saves are loaded.

import random { Rng }
import remarks {
  Change, Condition, Facts, FollowUp, Group, Limit, Memory, Picker, Preference, Proposal, Refusal,
  Response, Rule, Rulebook, Value,
}

data Said { rule: Text, response: Text, groups: List<Text>, at: Moment }
data Waiting { serial: Int, queued_at: Moment, occasion: Text, from: Moment, until: Moment? }

type Model {
  rules: List<Rule>,
  groups: List<Group> = [],
  log: List<Said> = [],
  dealt: Map<Text, List<Text>> = Map(),  // By rule, the responses said since its pool was refilled.
  earlier_rules: List<Rule> = [],  // Those of the latest picker.
  refills: Map<List<Text>, Int> = Map(),  // By a pool's ids, how much was said before its round.
  remembered: Facts = Map(),
  ends: Map<Text, Moment?> = Map(),  // By fact, as the last rule to set or add to it decided.
  waiting: List<Waiting> = [],
}

fn Model.unfaded(self, now: Moment) -> Facts {
  var facts = copy @remembered
  for name, end in @ends {
    if end is some(moment) and moment <= now { facts.swap_remove(name) }
  }

  facts
}

fn Model.holds(self, condition: Condition, current: Facts, now: Moment) -> Bool {
  var all = @unfaded(now)
  for name, value in current { all[name] = value }
  match condition {
    :absent(name) => not all.has(name)
    :present(name) => all.has(name)
    :equals(name, value) => all.has(name) and all[name] == value
    :differs(name, value) => all.has(name) and all[name] != value
    :one_of(name, values) => all.has(name) and values.has(all[name])
    :at_least(name, low) => all.has(name) and all[name] is :number(n) and low <= n
    :at_most(name, high) => all.has(name) and all[name] is :number(n) and n <= high
    :between(name, low, high) => all.has(name) and all[name] is :number(n) and low <= n <= high
  }
}

fn Model.is_gone(self, response: Response) -> Bool {
  response.once and @log.any(said => said.response == response.id)
}

fn Model.undealt(self, rule: Rule) -> List<Response> {
  dealt: List<Text> = @dealt.get(rule.name) else @log.map(said => said.response)
  rule.pool.filter(response => not @is_gone(response) and not dealt.has(response.id))
}

fn ids_of(rule: Rule) -> List<Text> { rule.pool.map(response => response.id).sorted() }

fn Model.has_round(self, rule: Rule) -> Bool { @log.any(said => ids_of(rule).has(said.response)) }

// How much had been said when the last of these rules to have this pool began its round.
fn Model.last_refill(self, rules: [Rule], ids: [Text]) -> Int? {
  sharers = rules.filter(rule => ids_of(rule) == ids)
  sharers.map(rule => @log.size - (@dealt.get(rule.name)?.size else @log.size)).max()
}

// Makes a picker with the model's rules. Each that's new to the book joins its pool's round.
fn Model.new_picker(edit self, memory: Memory) -> Picker {
  earlier = @earlier_rules.filter(rule => @has_round(rule))
  for rule in earlier {
    @refills[ids_of(rule)] = @last_refill(earlier, ids_of(rule)) else panic("it has its own pool")
  }

  staying = @rules.filter(rule => earlier.any(each => each.name == rule.name))
  for rule in @rules.filter(rule => @has_round(rule) and not staying.has(rule)) {
    ids = ids_of(rule)
    refill = @last_refill(staying, ids) else @refills.get(ids) else @last_refill(@rules, ids)
    @dealt[rule.name] =
      @log[(refill else panic("it has its own pool"))..].map(said => said.response)
  }

  @earlier_rules = @rules
  Picker.new(Rulebook.new(@rules, @groups), memory)
}

fn Said.blocks(self, once: Bool, cooldown: Duration, now: Moment) -> Bool {
  once or (cooldown != 0s and now < @at + cooldown)
}

// A group is closed before each of these times.
fn Model.closed_until(self, group: Group) -> List<Moment> {
  if group.gap == 0s and group.limit is none { return [] }
  latest_first = @log.filter(said => said.groups.has(group.name)).reversed()
  var ends = List<Moment>()
  if latest_first.first() is some(said) { ends.push(said.at + group.gap) }
  if group.limit is some(limit) and latest_first.get(limit.count - 1) is some(said) {
    ends.push(said.at + limit.window)
  }

  ends
}

fn Model.is_hushed(self, rule: Rule, now: Moment) -> Bool {
  closed = @groups.filter(group => @closed_until(group).any(end => now < end))
  closed.any(group => rule.groups.has(group.name)) and not rule.urgent
}

fn Model.allows(self, rule: Rule, response: Response, now: Moment) -> Bool {
  if @log.last_where(said => said.rule == rule.name) is some(last) {
    if last.blocks(rule.once, rule.cooldown, now) { return false }
  }

  if @log.last_where(said => said.response == response.id) is some(last) {
    if last.blocks(response.once, response.cooldown, now) { return false }
  }

  left = @undealt(rule)
  if left.is_empty() { rule.pool.has(response) } else { left.has(response) }
}

// What the rule may give. That leaves out the last one of its pool to be said, if it can.
fn Model.choices(self, rule: Rule, now: Moment) -> List<Response> {
  allowed = rule.pool.filter(response => @allows(rule, response, now))
  last = @log.last_where(said => rule.pool.any(response => response.id == said.response))
    else return allowed
  others = allowed.filter(response => response.id != last.response)
  if others.is_empty() { allowed } else { others }
}

// The first fact that the rule can't add to.
fn Model.stuck_counter(self, rule: Rule, now: Moment) -> Text? {
  facts = @unfaded(now)
  for change in rule.remember {
    :add(name, amount) = change else continue
    value = facts.get(name) else continue
    :number(n) = value else return name
    if not (Int.min_value() <= i128(n) + i128(amount) <= Int.max_value()) { return name }
  }

  none
}

// The fit of each rule that could answer, by name.
fn Model.fits(self, occasion: Str, facts: Facts, now: Moment) -> Map<Text, i128> {
  var fits = Map<Text, i128>()
  for rule in @rules {
    if rule.occasion != occasion or rule.required.any(each => not @holds(each, facts, now)) {
      continue
    }

    if not rule.pool.any(response => @allows(rule, response, now)) { continue }
    if @stuck_counter(rule, now) is not none or @is_hushed(rule, now) { continue }
    met = rule.optional.filter(each => @holds(each.when, facts, now))
    fits[rule.name] = rule.required.size + met.sum(each => Int(each.weight))
  }

  fits
}

fn Model.due(self, now: Moment) -> List<Waiting> {
  @waiting.filter(each => each.from <= now <= (each.until else now)).sorted_by(each => each.from)
}

// A proposal, with all the current facts and how much had been said when it was made.
data Offer { proposal: Proposal, facts: Facts, log_size: Int, answers: Waiting? }

fn Model.refusal(self, offer: Offer, now: Moment) -> Refusal? {
  rule = offer.proposal.best.rule.value
  if not @rules.has(rule) or offer.log_size > @log.size { return :stale }
  if @log[offer.log_size..].any(said => said.rule == rule.name) { return :stale }
  if rule.required.any(each => not @holds(each, offer.facts, now)) { return :stale }
  if not @choices(rule, now).has(offer.proposal.best.response) { return :stale }
  if @is_hushed(rule, now) { return :stale }
  if offer.answers is some(answered) and not @due(now).has(answered) { return :stale }
  :cannot_add(try @stuck_counter(rule, now))
}

fn Model.confirm(edit self, offer: Offer, now: Moment) {
  rule = offer.proposal.best.rule.value
  response = offer.proposal.best.response
  for each in @rules.filter(each => each.pool.has(response) and @undealt(each).is_empty()) {
    @dealt[each.name] = []
  }

  for name in @dealt.keys() { @dealt[name].push(response.id) }
  @log.push(Said { rule: rule.name, response: response.id, groups: rule.groups, at: now })

  unfaded = @unfaded(now)
  for change in rule.remember {
    if change is :set(name, _) | :add(name, _) {
      @ends[name] = rule.remember_for.map(span => now + span)
    }

    match change {
      :set(name, value) => @remembered[name] = value
      :forget(name) => @remembered.swap_remove(name)
      :add(name, amount) => {
        before = if unfaded.get(name) is some(:number(n)) { n } else { 0 }
        @remembered[name] = :number(before + amount)
      }
    }
  }

  @waiting.retain(each => each != offer.answers and now <= (each.until else now))
  if (response.follow_up else rule.follow_up) is some(next) {
    from = now + next.delay
    until = next.patience.map(patience => from + patience)
    @waiting.retain(each => each.occasion != next.occasion)
    @waiting.push(Waiting {
      serial: @log.size,
      queued_at: now,
      occasion: next.occasion,
      from,
      until,
    })
  }
}

fn Model.expect_ranking(self, proposed: Proposal?, occasion: Str, facts: Facts, now: Moment) {
  fits = @fits(occasion, facts, now)
  expect (proposed is none) == fits.is_empty()
  proposal = proposed else return

  var ranked = copy proposal.runners_up
  ranked.insert(0, proposal.best)
  expect Map.of(ranked, each => (each.rule.name, each.fit)) == fits
  expect ranked.map(each => each.fit) == fits.values().sorted().reversed()
  expect ranked.all(each => @rules.has(each.rule.value))
  expect ranked.all(each => @choices(each.rule.value, now).has(each.response))
}

// There are few names and values, so that rules and facts often meet.
fn some_occasion(edit rng: Rng) -> Text { "occasion {rng.below(3)}" }

fn some_value(edit rng: Rng) -> Value {
  match rng.below(6) {
    0 => :flag(true)
    1 => :text("1")
    else => :number(rng.below(3))
  }
}

fn some_facts(edit rng: Rng) -> Facts {
  Map.of_pairs(List.filled_by(rng.below(4), _ => ("fact {rng.below(3)}", some_value(edit rng))))
}

fn some_condition(edit rng: Rng, fact: Text) -> Condition {
  match rng.below(8) {
    0 => :equals(fact, some_value(edit rng))
    1 => :differs(fact, some_value(edit rng))
    2 => :one_of(fact, [some_value(edit rng), some_value(edit rng)])
    3 => :at_least(fact, rng.below(3))
    4 => :at_most(fact, rng.below(3))
    5 => {
      (a, b) = (rng.below(2), rng.below(3))
      :between(fact, min(a, b), max(a, b))
    }
    6 => :present(fact)
    else => :absent(fact)
  }
}

fn some_amount(edit rng: Rng) -> Int {
  (rng.below(3) - 1) * if rng.chance(0.3) { Int.max_value() } else { 1 }
}

fn some_change(edit rng: Rng, fact: Text, is_counter: Bool) -> Change {
  match rng.below(3) {
    0 => :set(fact, :number(rng.below(3)))
    1 => if is_counter {
      :add(fact, some_amount(edit rng))
    } else {
      :set(fact, some_value(edit rng))
    }
    else => :forget(fact)
  }
}

fn some_span(edit rng: Rng) -> Duration {
  if rng.chance(0.5) { 0s } else { rng.below(6) * 1s }
}

fn some_follow_up(edit rng: Rng) -> FollowUp? {
  if rng.chance(0.6) { return none }
  var follow_up = FollowUp { occasion: some_occasion(edit rng), delay: some_span(edit rng) }
  if rng.chance(0.5) { follow_up.patience = rng.below(6) * 1s }
  follow_up
}

fn some_response(edit rng: Rng, n: Int) -> Response {
  Response {
    id: "response {n}",
    text: "Text {n}",
    once: rng.chance(0.2),
    cooldown: some_span(edit rng),
    follow_up: some_follow_up(edit rng),
  }
}

fn some_rules(edit rng: Rng) -> List<Rule> {
  responses = List.filled_by(12, n => some_response(edit rng, n))
  is_counter = List.filled_by(3, _ => rng.chance(0.6))
  List.filled_by(3 + rng.below(8), n => Rule {
    name: "rule {n}",
    occasion: "occasion {n % 3}",
    required: List.filled_by(rng.below(3), k => some_condition(edit rng, "fact {k}")),
    optional: List.filled_by(rng.below(3), k => {
      Preference { when: some_condition(edit rng, "fact {2 - k}"), weight: rng.below(3) }
    }),
    pool: rng.sample(responses, 1 + n % 4),
    once: rng.chance(0.1),
    cooldown: some_span(edit rng),
    remember: List.filled_by(rng.below(3), k => some_change(edit rng, "fact {k}", is_counter[k])),
    follow_up: some_follow_up(edit rng),
  })
}

// A new book reuses the old one's names and ids, so even that meets what's in the memory.
fn edit_rules(edit rules: List<Rule>, edit rng: Rng) {
  at = rng.below(rules.size)
  match rng.below(8) {
    0 => rules = some_rules(edit rng)
    1 => rules.truncate(max(3, rules.size - 1))  // The first three answer every follow-up.
    2 => {
      rules[at].once = rng.chance(0.3)
      rules[at].cooldown = some_span(edit rng)
    }
    3 => {
      borrowed = rules[rng.below(rules.size)].pool[0]
      rules[at].pool.push_unique(borrowed)
      if rules[at].pool.size > 1 and rng.chance(0.5) { _ = rules[at].pool.remove(0) }
    }
    4 => rules[at].pool = rules[rng.below(rules.size)].pool.reversed()
    5 | 6 => {
      renamed = Rule { ..rules[at], name: "rule {rng.below(16)}" }
      if rules.any(rule => rule.name == renamed.name) { return }
      if rng.chance(0.5) { rules[at] = renamed } else { rules.push(renamed) }
    }
    else => {
      newer = some_response(edit rng, rng.below(12))
      for edit rule in rules {
        for edit response in rule.pool {
          if response.id == newer.id { response = newer }
        }
      }
    }
  }
}

fn some_group(edit rng: Rng, n: Int) -> Group {
  var group = Group { name: "group {n}", gap: some_span(edit rng) }
  if rng.chance(0.6) {
    group.limit = Limit { count: 1 + rng.below(4), window: (1 + rng.below(12)) * 1s }
  }

  group
}

// Edits one group, or draws them all afresh, so that some leave the book and come back.
fn Model.edit_groups(edit self, edit rng: Rng) {
  if not @groups.is_empty() and rng.chance(0.6) {
    at = rng.below(@groups.size)
    @groups[at] = some_group(edit rng, at)
    return
  }

  @groups = List.filled_by(1 + rng.below(3), n => some_group(edit rng, n))
  names = @groups.map(group => group.name)
  for edit rule in @rules {
    rule.groups = rng.sample(names, rng.below(names.size + 1))
    rule.urgent = rng.chance(0.2)
  }
}

fn Model.edit_lifetimes(edit self, edit rng: Rng) {
  for edit rule in @rules {
    rule.remember_for = if rng.chance(0.7) { (1 + rng.below(6)) * 1s } else { none }
  }
}

// Makes a proposal for an occasion or a follow-up, and checks it against the model.
fn checked_offer(picker: Picker, model: Model, now: Moment, edit rng: Rng) -> Offer? {
  facts = some_facts(edit rng)
  roll = rng.below(1000)
  if rng.chance(0.6) {
    occasion = some_occasion(edit rng)
    proposed = picker.propose(occasion, facts, now, roll)
    model.expect_ranking(proposed, occasion, facts, now)
    return Offer { proposal: try proposed, facts, log_size: model.log.size, answers: none }
  }

  due = model.due(now).filter(each => not model.fits(each.occasion, facts, now).is_empty())
  proposed = picker.propose_follow_up(facts, now, roll)
  expect (proposed is none) == due.is_empty()
  proposal = try proposed
  model.expect_ranking(proposal, due[0].occasion, facts, now)
  Offer { proposal, facts, log_size: model.log.size, answers: due[0] }
}

fn expect_same_memory(picker: Picker, model: Model, now: Moment) {
  expect picker.memory.history.turn == model.log.size
  expect picker.memory.facts == model.remembered
  expect picker.remembered_facts(now) == model.unfaded(now)
  expect picker.memory.follow_ups.map(each => (each.follow_up.occasion, each.due_at()))
    == model.waiting.map(each => (each.occasion, each.from))
}

fn expect_same_openings(picker: Picker, model: Model, now: Moment) {
  for name in ["group 0", "group 1", "group 2"] {
    group = model.groups.first_where(group => group.name == name)
    expected = group.map(found => max(now, model.closed_until(found).max() else now))
    expect picker.group_opens_at(name, now) == expected
  }
}

test "a picker agrees with the model" (seed: Int) {
  // Some sessions are left alone, so that their pools go through many rounds.
  disruption = each(0.0, 0.06)
  has_groups = each(false, true)
  has_fading = each(false, true)

  var rng = random.new(seed), now = Moment.epoch(), offers = List<Offer>()
  var model = Model { rules: some_rules(edit rng) }
  if has_groups { model.edit_groups(edit rng) }
  if has_fading { model.edit_lifetimes(edit rng) }
  var picker = model.new_picker(Memory.new())
  var saved_model = copy model, saved = picker.memory.to_json()
  for _ in 0..120 {
    now += (rng.below(4) - 1) * 1s  // Sometimes the clock goes back.
    if rng.chance(0.05) {
      saved_model = model
      saved = picker.memory.to_json()
      picker = Picker.new(picker.book, Memory.from_json(saved))
    }

    if rng.chance(disruption) {
      edit_rules(edit model.rules, edit rng)
      picker = model.new_picker(picker.memory)
    }

    if has_groups and rng.chance(disruption * 2.0) {
      model.edit_groups(edit rng)
      picker = model.new_picker(picker.memory)
    }

    if has_fading and rng.chance(disruption * 2.0) {
      model.edit_lifetimes(edit rng)
      picker = model.new_picker(picker.memory)
    }

    if rng.chance(disruption / 3.0) {
      model = Model { ..saved_model, rules: model.rules, groups: model.groups }
      picker = model.new_picker(Memory.from_json(saved))
    }

    if checked_offer(picker, model, now, edit rng) is some(offer) { offers.push(offer) }
    if rng.chance(disruption * 2.0) {
      occasion = some_occasion(edit rng)
      expect picker.cancel_follow_up(occasion)
        == model.waiting.any(each => each.occasion == occasion)
      model.waiting.retain(each => each.occasion != occasion)
    }

    recent = offers.last_items(if rng.chance(0.7) { 1 } else { 4 })
    if rng.choice(recent) is some(offer) and rng.chance(0.8) {
      match model.refusal(offer, now) {
        some(:cannot_add(fact)) =>
          expect picker.confirm(offer.proposal, now) fails :cannot_add(fact)
        some(_) => expect picker.confirm(offer.proposal, now) fails :stale
        none => {
          model.confirm(offer, now)
          picker.confirm(offer.proposal, now)
        }
      }
    }

    expect_same_memory(picker, model, now)
    expect_same_openings(picker, model, now)
  }
}
