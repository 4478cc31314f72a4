// Which rule and response a picker proposes. Its other subjects each have a file in tests/.

import ./helpers { adding, at, flags, line, picker_of, pool_rule, ranking, rule, say }
import ./rules { Preference }

test "the most particular rule wins, and the others follow in order" (roll: Int) {
  picker = picker_of([
    rule("general"),
    Rule { ..rule("storm"), required: [:present("rain"), :present("wind")] },
    Rule { ..rule("rain"), required: [:present("rain")] },
    rule("ouch", "hurt"),
  ])

  expect ranking(picker, facts: flags(["rain", "wind"]), roll: roll) == ["storm", "rain", "general"]
  expect ranking(picker, facts: flags(["rain"]), roll: roll) == ["rain", "general"]
  expect ranking(picker, facts: flags(["wind"]), roll: roll) == ["general"]
}

test "an optional fact can lift a rule over another" {
  picker = picker_of([
    Rule { ..rule("rain"), required: [:present("rain")] },
    Rule { ..rule("owl"), optional: [Preference { when: :present("night"), weight: 2 }] },
  ])

  expect ranking(picker, facts: flags(["rain"])) == ["rain", "owl"]
  expect ranking(picker, facts: flags(["rain", "night"])) == ["owl", "rain"]
}

test "a condition may be both required and optional, and two optional ones may test one fact" {
  both = Rule {
    ..rule("a"),
    required: [:present("rain")],
    optional: [Preference { when: :present("rain") }],
  }

  bounds = Rule {
    ..rule("a"),
    optional: [50, 10].map(high => Preference { when: :at_most("health", high) }),
  }

  facts: Facts = Map.of_pairs([("rain", :flag(true)), ("health", :number(5))])
  expect picker_of([each(both, bounds)]).propose("idle", facts, at(0s), 0)?.best.fit == 2
}

test "bounds that meet are accepted, and allow just that number" {
  picker = picker_of([Rule { ..rule("a"), required: [:between("x", 5, 5)] }])
  x = each(4, 5, 6)
  facts: Facts = Map.of_pairs([("x", :number(x))])
  expect (picker.propose("idle", facts, at(0s), 0) is not none) == (x == 5)
}

test "nothing is proposed if no rule applies" {
  picker = picker_of([Rule { ..rule("rain"), required: [:present("rain")] }])
  expect ranking(picker).is_empty()
  expect ranking(picker_of([])).is_empty()
}

test "rolls spread evenly over tied rules and their pools" {
  picker =
    picker_of([pool_rule("one", [line("a"), line("b")]), pool_rule("two", [line("c"), line("d")])])
  var counts = Map<Text, Int>()
  for roll in 0..1000 {
    if picker.propose("idle", Facts(), at(0s), roll) is some(proposal) {
      counts.increment(proposal.best.response.id)
    }
  }

  expect counts.size == 4 and counts.all((_, count) => 200 < count < 300)
}

// Callers replay sessions from their rolls. These answers are from before there were groups.
test "the same rolls give the same proposals as they always have" {
  var picker = picker_of(["a", "b", "c"].map(name => {
    Rule { ..pool_rule(name, List.filled_by(3, n => line("{name}{n}"))), cooldown: 2s }
  }))

  said = List.filled_by(12, n => say(edit picker, after: n * 1s, roll: n))
  expect said.join(" ") == "a1 b2 c2 b1 c1 a0 b0 a2 b2 c0 b0 c1"
}

// These answers are from before facts could fade.
test "the same rolls give the same proposals from facts that are remembered for good" {
  var picker = picker_of([
    adding("up", "n", 1),
    Rule { ..adding("down", "n", -1), required: [:at_least("n", 2)], cooldown: 3h },
    Rule { ..rule("meet"), required: [:absent("met")], remember: [:set("met", :flag(true))] },
    Rule { ..rule("part"), required: [:at_least("n", 3)], remember: [:forget("met")] },
    rule("plain"),
  ])

  said = List.filled_by(16, n => say(edit picker, after: n * 1h, roll: n))
  expect said.join(" ")
    == "meet up plain plain plain up down up up down plain plain down up up down"
}
