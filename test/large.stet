// Runs rulebooks far larger than a game's, and prints how long each takes.

import remarks { Change, Facts, Group, Limit, Memory, Picker, Preference, Response, Rule, Rulebook }

fn numbered_rule(n: Int, occasions: Int, pool_size: Int) -> Rule {
  Rule {
    name: "rule {n}",
    occasion: "occasion {n % occasions}",
    required: List.filled_by(n % 5, k => :absent("fact {k}")),
    pool: List.filled_by(pool_size, k => Response { id: "{n}.{k}", text: "Line {k} of rule {n}" }),
    remember: [:add("uses of {n}", 1)],
  }
}

// Speaks as many times as there are turns, and panics unless each response is a new one.
fn run(
  title: Str,
  rules: [Rule],
  occasions: Int,
  turns: Int,
  facts: Facts = Facts(),
  groups: [Group] = [],
) {
  started = Clock.monotonic()
  var picker = Picker.new(Rulebook.new(rules, groups)), said = Set<Text>()
  loaded = Clock.monotonic()
  now = Moment.epoch()
  for turn in 0..turns {
    proposal = picker.propose("occasion {turn % occasions}", facts, now, turn)
      else panic("there are responses left")
    picker.confirm(proposal, now)
    if not said.add(proposal.best.response.id) { panic("a response came back too soon") }
  }

  per_turn = F64((Clock.monotonic() - loaded).micros()) / F64(turns)
  if Memory.from_json(picker.memory.to_json()) != picker.memory { panic("the save lost something") }
  Console.print("{title}: {loaded - started} to load, {per_turn.to_fixed(1)}us a turn")

  renamed = Rulebook.new(rules.map(rule => Rule { ..rule, name: "new {rule.name}" }), groups)
  switched = Clock.monotonic()
  picker = Picker.new(renamed, picker.memory)
  Console.print("    {Clock.monotonic() - switched} to carry the memory over to renamed rules")
  next = picker.propose("occasion 0", facts, now, 0) else panic("the new names have no cooldowns")
  if said.has(next.best.response.id) and not next.best.rule.pool.all(each => said.has(each.id)) {
    panic("a renamed rule repeats a response too soon")
  }
}

fn main() {
  many = List.filled_by(100_000, n => Rule { ..numbered_rule(n, 1000, 4), cooldown: 1h })
  run("100,000 rules for 1,000 occasions", many, occasions: 1000, turns: 10_000)

  current: Facts = Map.of_pairs(List.filled_by(500, n => ("current {n}", :text("Value {n}"))))
  sparse = List.filled_by(1000, n => {
    Rule { ..numbered_rule(n, 1000, 4), required: [:present("current {n % 500}")] }
  })

  run("One rule an occasion, and 500 current facts", sparse, 1000, turns: 4000, facts: current)

  crowded = List.filled_by(100_000, n => Rule { ..numbered_rule(n, 1, 4), once: true })
  run("100,000 rules for one occasion", crowded, occasions: 1, turns: 5)
  run("A pool of 2,000", [numbered_rule(0, 1, 2000)], occasions: 1, turns: 2000)

  pool = numbered_rule(0, 1, 100).pool
  sharing = List.filled_by(2000, n => Rule { ..numbered_rule(n, 100, 0), pool })
  run("2,000 rules that share a pool of 100", sharing, occasions: 100, turns: 100)

  // The clock stands still, so these fill up, but none closes before its last turn.
  groups = List.filled_by(1000, n => {
    Group { name: "group {n}", limit: Limit { count: 100, window: 1h } }
  })

  grouped = List.filled_by(many.size, n => Rule { ..many[n], groups: ["group {n % 1000}"] })
  run("100,000 rules in 1,000 groups", grouped, 1000, turns: 10_000, groups: groups)

  alone = List.filled_by(1000, n => Rule { ..sparse[n], groups: ["group {n}"] })
  run("One rule an occasion, in 1,000 groups", alone, 1000, 4000, current, groups)

  names = groups.map(group => group.name)
  warning = Rule { ..numbered_rule(0, 1, 200), groups: names, urgent: true }
  run("An urgent rule in all 1,000 groups", [warning], 1, turns: 200, groups: groups)

  // From the 1,000th turn on, 1,000 facts are remembered, and each turn reads one and adds to it.
  counters = List.filled_by(1000, n => {
    Rule { ..numbered_rule(n, 1000, 4), optional: [Preference { when: :present("uses of {n}") }] }
  })

  run("1,000 facts that stay for good", counters, 1000, turns: 4000)
  fading = counters.map(rule => Rule { ..rule, remember_for: 30s })
  run("1,000 facts that fade", fading, 1000, turns: 4000)

  changes = List.filled_by(100_000, n => Change.add("count {n}", 1))
  hoarder = Rule { ..numbered_rule(0, 1, 5), remember: changes, remember_for: 30s }
  run("A rule that adds to 100,000 facts that fade", [hoarder], 1, turns: 5)
}
