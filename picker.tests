import ./facts { Value }
import ./helpers {
  adding, at, cooling, flags, line, one_time, picker_of, picker_remembering, pool_rule, rule,
}
import ./rules { FollowUp, Preference }

// The names of the winner and the runners-up, when these flags are set.
fn Picker.ranking(self, set: [Str], roll: Int = 0) -> List<Text> {
  proposal = @propose("idle", flags(set), at(0s), roll) else return []
  var names: List<Text> = [proposal.best.rule.name]
  for candidate in proposal.runners_up { names.push(candidate.rule.name) }
  names
}

test "the most particular rule wins, and the others follow in order" (roll: Int) {
  picker = picker_of([
    rule("general"),
    Rule { ..rule("storm"), required: [:present("rain"), :present("wind")] },
    Rule { ..rule("rain"), required: [:present("rain")] },
    Rule { ..rule("ouch"), occasion: "hurt" },
  ])

  expect picker.ranking(["rain", "wind"], roll) == ["storm", "rain", "general"]
  expect picker.ranking(["rain"], roll) == ["rain", "general"]
  expect picker.ranking(["wind"], roll) == ["general"]
}

test "an optional fact can lift a rule over another" {
  picker = picker_of([
    Rule { ..rule("rain"), required: [:present("rain")] },
    Rule { ..rule("owl"), optional: [Preference { when: :present("night"), weight: 2 }] },
  ])

  expect picker.ranking(["rain"]) == ["rain", "owl"]
  expect picker.ranking(["rain", "night"]) == ["owl", "rain"]
}

test "a condition may be both required and optional, and two optional ones may test one fact" {
  both = Rule {
    ..rule("a"),
    required: [:present("rain")],
    optional: [Preference { when: :present("rain") }],
  }

  bounds = Rule {
    ..rule("a"),
    optional: [50, 10].map(high => Preference { when: :at_most("health", high) }),
  }

  facts: Facts = Map.of_pairs([("rain", :flag(true)), ("health", :number(5))])
  expect picker_of([each(both, bounds)]).propose("idle", facts, at(0s), 0)?.best.fit == 2
}

test "nothing is proposed if no rule applies" {
  picker = picker_of([Rule { ..rule("rain"), required: [:present("rain")] }])
  expect picker.ranking([]).is_empty()
  expect picker_of([]).ranking([]).is_empty()
}

test "rolls spread evenly over tied rules and their pools" {
  picker =
    picker_of([pool_rule("one", [line("a"), line("b")]), pool_rule("two", [line("c"), line("d")])])
  var counts = Map<Text, Int>()
  for roll in 0..1000 {
    if picker.propose("idle", Facts(), at(0s), roll) is some(proposal) {
      counts.increment(proposal.best.response.id)
    }
  }

  expect counts.size == 4 and counts.all((_, count) => 200 < count < 300)
}

fn Picker.offer(self, occasion: Str = "idle") -> Proposal {
  @propose(occasion, Facts(), at(0s), 0) else panic("there should be a response")
}

// Proposes and confirms, and returns the response's id, or "-" if there's none.
fn Picker.say(edit self, occasion: Str = "idle", after: Duration = 0s, roll: Int = 0) -> Text {
  proposal = @propose(occasion, Facts(), at(after), roll) else return "-"
  @confirm(proposal, at(after))
  proposal.best.response.id
}

test "a proposal that isn't confirmed changes nothing" {
  picker = picker_of([pool_rule("chat", [line("a"), line("b")])])
  expect picker.offer() == picker.offer()
  expect picker.memory == Memory.new()
}

test "a proposal can't be confirmed twice" {
  var picker = picker_of([rule("a")])
  proposal = picker.offer()
  picker.confirm(proposal, at(0s))
  before = picker.memory
  expect picker.confirm(proposal, at(0s)) fails :stale
  expect picker.memory == before
}

test "a proposal is stale once an earlier save has been loaded" {
  var picker = picker_of([rule("a")])
  saved = picker.memory
  expect picker.say() == "a"
  proposal = picker.offer()

  var loaded = Picker.new(picker.book, saved)
  expect loaded.confirm(proposal, at(0s)) fails :stale
  expect loaded.memory == saved
}

test "a proposal from before a load can be confirmed once, when the memory has caught up" {
  var picker = picker_of([rule("a")])
  saved = picker.memory
  expect picker.say() == "a"
  proposal = picker.offer()

  var loaded = Picker.new(picker.book, saved)
  expect loaded.say() == "a"
  loaded.confirm(proposal, at(0s))
  expect loaded.confirm(proposal, at(0s)) fails :stale
}

test "unrelated proposals can be confirmed in any order" {
  var picker = picker_of([rule("a"), Rule { ..rule("b"), occasion: "hurt" }])
  first = picker.offer()
  picker.confirm(picker.offer("hurt"), at(0s))
  picker.confirm(first, at(0s))
  expect picker.memory.history.turn == 2
}

test "each refusal has its own message" {
  expect "{Refusal.stale}" == "the proposal is no longer available"
  expect "{Refusal.cannot_add("x")}" == `the remembered fact "x" isn't a number, or would overflow`
  expect "{Refusal.out_of_turns}" == "the memory can't count any more confirmations"
}

fn Picker.switch_to(edit self, rules: [Rule]) { self = Picker.new(Rulebook.new(rules), @memory) }

test "a proposal in hand doesn't repeat what an edit has made one-time, or given a cooldown" {
  var picker = picker_of([rule("a")])
  expect picker.say() == "a"
  proposal = picker.offer()
  picker.switch_to([
    each(
      pool_rule("a", [one_time("a")]),
      pool_rule("a", [cooling("a", 10s)]),
      Rule { ..rule("a"), once: true },
      Rule { ..rule("a"), cooldown: 10s },
    ),
  ])

  expect picker.confirm(proposal, at(0s)) fails :stale
}

test "a proposal in hand doesn't repeat a response before one that has joined its pool" {
  var picker = picker_of([rule("a")])
  expect picker.say() == "a"
  proposal = picker.offer()
  picker.switch_to([pool_rule("a", [line("a"), line("b")])])
  expect picker.confirm(proposal, at(0s)) fails :stale
}

test "a proposal in hand can't spoil a counter of the book that replaced its own" {
  var picker = picker_of([Rule { ..rule("a"), remember: [:set("x", :flag(true))] }])
  proposal = picker.offer()
  picker.switch_to([Rule { ..rule(each("a", "b")), remember: [:add("x", 1)] }])
  expect picker.confirm(proposal, at(0s)) fails :stale
  expect picker.say() != "-"
}

test "a proposal in hand outlasts an edit to other rules" {
  var picker = picker_of([rule("a")])
  proposal = picker.offer()
  picker.switch_to([rule("b"), rule("a")])
  picker.confirm(proposal, at(0s))
  expect picker.memory.history.has_said("a")
}

fn greeting(name: Str) -> Rule {
  Rule {
    ..rule(name),
    occasion: name,
    required: [:absent("met")],
    remember: [:set("met", :flag(true))],
  }
}

test "a stranger is greeted by only one of two speakers" {
  var picker = picker_of([greeting("door"), greeting("desk")])
  (door, desk) = (picker.offer("door"), picker.offer("desk"))
  picker.confirm(door, at(0s))
  before = picker.memory
  expect picker.confirm(desk, at(0s)) fails :stale
  expect picker.memory == before
}

test "a late confirmation doesn't judge optional conditions or rank again" {
  var picker = picker_of([
    greeting("door"),
    Rule { ..greeting("desk"), required: [], optional: [Preference { when: :absent("met") }] },
    Rule { ..rule("again"), occasion: "desk", required: [:present("met")] },
  ])

  (door, desk) = (picker.offer("door"), picker.offer("desk"))
  picker.confirm(door, at(0s))
  expect picker.offer("desk").best.rule.name == "again"
  picker.confirm(desk, at(0s))
  expect picker.memory.history.has_said("desk")
}

// Proposes two hints that each need a tip and take one, and confirms them in turn. Returns the
// second's refusal, and the tips that are left.
fn give_two_hints(tips: Int, facts: Facts) -> (Refusal?, Value) {
  names: List<Text> = ["first", "second"]
  hints = names.map(name => {
    Rule { ..adding(name, "tips", -1), occasion: name, required: [:at_least("tips", 1)] }
  })

  var picker = picker_remembering("tips", :number(tips), hints)
  proposals = names.filter_map(name => picker.propose(name, facts, at(0s), 0))
  picker.confirm(proposals[0], at(0s))
  picker.confirm(proposals[1], at(0s)) catch refusal {
    return (refusal, picker.memory.facts["tips"])
  }

  (none, picker.memory.facts["tips"])
}

test "two hints can't both take the last tip" {
  expect give_two_hints(2, Facts()) == (none, :number(0))
  expect give_two_hints(1, Facts()) == (:stale, :number(0))
}

test "a current fact still hides a remembered one when its proposal is confirmed" {
  expect give_two_hints(1, Map.of_pairs([("tips", :number(5))])) == (none, :number(-1))
}

test "a follow-up's answer is stale while its required conditions don't hold" {
  var picker = picker_of([
    Rule { ..rule("ask"), follow_up: FollowUp { occasion: "desk" } },
    greeting("door"),
    Rule { ..greeting("desk"), required: [:present("lit"), :absent("met")] },
    Rule { ..rule("leave"), occasion: "leave", remember: [:forget("met")] },
  ])

  expect picker.say() == "ask"
  desk = picker.propose_follow_up(flags(["lit"]), at(0s), 0) else panic("it's due")
  expect picker.say("door") == "door"
  before = picker.memory
  expect picker.confirm(desk, at(0s)) fails :stale
  expect picker.memory == before

  expect picker.say("leave") == "leave"
  picker.confirm(desk, at(0s))
  expect picker.memory.follow_ups.is_empty()
}

test "a proposal from another picker is judged on this one's memory, and is stale first of all" {
  rules = [Rule { ..adding("count", "met", 1), required: [:absent("met")] }]
  proposal = picker_of(rules).offer()
  saved = picker_remembering("met", :flag(true), rules).memory.to_json()
  out_of_turns = saved.replace(`"history":{"turn":1,`, "\"history\":\{\"turn\":{Int.max_value()},")
  expect out_of_turns != saved

  var picker = Picker.new(Rulebook.new(rules), Memory.from_json(each(saved, out_of_turns)))
  expect picker.confirm(proposal, at(0s)) fails :stale
}

test "bounds that meet are accepted, and allow just that number" {
  picker = picker_of([Rule { ..rule("a"), required: [:between("x", 5, 5)] }])
  x = each(4, 5, 6)
  facts: Facts = Map.of_pairs([("x", :number(x))])
  expect (picker.propose("idle", facts, at(0s), 0) is not none) == (x == 5)
}

// Callers replay sessions from their rolls. These answers are from before there were groups.
test "the same rolls give the same proposals as they always have" {
  var picker = picker_of(["a", "b", "c"].map(name => {
    Rule { ..pool_rule(name, List.filled_by(3, n => line("{name}{n}"))), cooldown: 2s }
  }))

  said = List.filled_by(12, n => picker.say(after: n * 1s, roll: n))
  expect said.join(" ") == "a1 b2 c2 b1 c1 a0 b0 a2 b2 c0 b0 c1"
}

// These answers are from before facts could fade.
test "the same rolls give the same proposals from facts that are remembered for good" {
  var picker = picker_of([
    adding("up", "n", 1),
    Rule { ..adding("down", "n", -1), required: [:at_least("n", 2)], cooldown: 3h },
    Rule { ..rule("meet"), required: [:absent("met")], remember: [:set("met", :flag(true))] },
    Rule { ..rule("part"), required: [:at_least("n", 3)], remember: [:forget("met")] },
    rule("plain"),
  ])

  said = List.filled_by(16, n => picker.say(after: n * 1h, roll: n))
  expect said.join(" ")
    == "meet up plain plain plain up down up up down plain plain down up up down"
}
