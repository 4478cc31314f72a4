import ./helpers { line, pool_rule, rule, speaker }
import ./facts { Condition }
import ./rules { FollowUp, Preference }

test "rules are found by their occasion" {
  book = Rulebook.new([rule("a"), Rule { ..rule("b"), occasion: "hurt" }, rule("c")])
  expect book.rules_for("idle").map(found => found.name) == ["a", "c"]
  expect book.rules_for("hurt").map(found => found.name) == ["b"]
  expect book.rules_for("other").is_empty()
}

fn complaint(rules: [Rule], groups: [Group] = []) -> Text? {
  _ = Rulebook.new(rules, groups) catch e { return "{e}" }
  none
}

test "a mistake is reported with its rule" {
  expect complaint([rule("a"), Rule { ..rule("a"), occasion: "hurt" }])
    == `the rule "a" has the same name as an earlier rule`
  expect complaint([Rule { ..rule("a"), required: [:present("x"), :present("x")] }])
    == `the rule "a" requires the same condition twice`
  expect complaint([pool_rule("a", [])]) == `the rule "a" has no responses`
  expect complaint([pool_rule("a", [line("x"), line("y"), line("x")])])
    == `the rule "a" lists the response "x" twice`
}

test "rules can share a response if they agree on it" {
  expect complaint([rule("a"), pool_rule("b", [line("a")])]) is none
  expect complaint([rule("a"), pool_rule("b", [Response { id: "a", text: "Other" }])])
    == `the rule "b" defines the response "a" differently from an earlier rule`
}

test "rules that share a response agree on every part of it" {
  edited = each(
    Response { ..line("x"), once: true },
    Response { ..line("x"), cooldown: 1s },
    Response { ..line("x"), follow_up: FollowUp { occasion: "idle" } },
  )

  (first, second) = each((line("x"), edited), (edited, line("x")))
  other_occasion = Rule { ..pool_rule("b", [line("y"), second]), occasion: "hurt" }
  expect complaint([pool_rule("a", [first]), rule("between"), other_occasion])
    == `the rule "b" defines the response "x" differently from an earlier rule`
}

test "changes that couldn't be made are mistakes" {
  counts = Rule { ..rule("a"), remember: [:add("x", 1)] }
  expect complaint([counts, Rule { ..rule("b"), remember: [:set("x", :number(0))] }]) is none
  expect complaint([counts, Rule { ..rule("b"), remember: [:set("x", :flag(true))] }])
    == `the rule "a" adds to "x", which a rule sets to something other than a number`
  expect complaint([Rule { ..rule("a"), remember: [:forget("x"), :add("x", 1)] }])
    == `the rule "a" changes the fact "x" twice`
}

test "no rule adds to a fact that any rule sets to a text or a flag" {
  counts = Rule { ..rule("a"), remember: [:forget("y"), :add("x", 1)] }
  sets = Rule { ..rule("b"), remember: [:forget("y"), :set("x", each(:text("1"), :flag(false)))] }
  expect complaint(each([counts, sets], [sets, counts]))
    == `the rule "a" adds to "x", which a rule sets to something other than a number`
}

test "a follow-up needs a rule that answers it" {
  follow_up = FollowUp { occasion: "reply" }
  asks =
    each(Rule { ..rule("a"), follow_up }, pool_rule("a", [Response { ..line("a"), follow_up }]))
  expect complaint([asks]) == `the rule "a" follows up with "reply", which no rule answers`
  expect complaint([asks, Rule { ..rule("b"), occasion: "reply" }]) is none
}

test "the follow-up of every response is checked, and so is one that they all override" {
  var pool = ["x", "y", "z"].map(id => {
    Response { ..line(id), follow_up: FollowUp { occasion: "idle" } }
  })

  expect complaint([pool_rule("a", pool)]) is none
  unknown = FollowUp { occasion: "reply" }
  expected = `the rule "a" follows up with "reply", which no rule answers`
  expect complaint([Rule { ..pool_rule("a", pool), follow_up: unknown }]) == expected

  pool[each(0..3)].follow_up = unknown
  expect complaint([pool_rule("a", pool)]) == expected
}

// The condition comes after another, as a required one or as an optional one.
fn with_condition(condition: Condition, is_required: Bool) -> Rule {
  conditions: List<Condition> = [:absent("other than {condition}"), condition]
  if is_required { return Rule { ..rule("b"), required: conditions } }
  Rule { ..rule("b"), optional: conditions.map(when => Preference { when }) }
}

test "a condition that can never hold is a mistake" {
  slip: Condition = each(:between("x", 5, 1), :between("x", 5, 4), :one_of("x", []))
  expect complaint([rule("a"), with_condition(slip, each(true, false))])
    == `the rule "b" has a condition on "x" that can never hold`
}

test "an optional condition can't be listed twice, whatever the weights" {
  rain = Preference { when: :present("rain") }
  pasted = Rule { ..rule("b"), optional: [rain, Preference { ..rain, weight: each(1, 2) }] }
  expect complaint([rule("a"), pasted])
    == `the rule "b" lists the same optional condition on "rain" twice`
}

test "conditions that only contradict one another are accepted" {
  expect complaint([Rule { ..rule("a"), required: [:at_least("x", 5), :at_most("x", 1)] }]) is none
}

test "two groups can't have one name, even if they agree" {
  voice = Group { name: "voice", gap: 5s }
  groups = [voice, Group { name: "tips" }, each(voice, Group { name: "voice" })]
  expect complaint([rule("a")], groups) == `two groups are named "voice"`
  expect Rulebook.new([], groups) fails InvalidRule {
    rule: "",
    mistake: :duplicate_group_name("voice"),
  }
}

test "a rule lists only groups of the book, and each once" {
  groups = [Group { name: "voice" }, Group { name: "tips" }]
  expect complaint([Rule { ..rule("a"), groups: ["tips", "voice"] }], groups) is none
  expect complaint([rule("a"), Rule { ..rule("b"), groups: ["tips", "vioce"] }], groups)
    == `the rule "b" lists the group "vioce", which the book doesn't have`
  expect complaint([Rule { ..rule("a"), groups: ["voice", "tips", "voice"] }], groups)
    == `the rule "a" lists the group "voice" twice`
  expect complaint([Rule { ..rule("a"), groups: ["voice"] }])
    == `the rule "a" lists the group "voice", which the book doesn't have`
}

test "an unused group is accepted, and so is an urgent rule with no groups" {
  expect complaint([Rule { ..rule("a"), urgent: true }]) is none
  expect complaint([rule("a")], [Group { name: "voice" }]) is none
}

test "a rule's mistakes are reported in a fixed order" {
  rain = Condition.present("rain")
  var slips = Rule {
    ..speaker("A", "xxyz"),
    required: [rain, rain, :between("n", 5, 1)],
    optional: [Preference { when: rain }, Preference { when: rain }],
    remember: [:forget("k"), :forget("k")],
    follow_up: FollowUp { occasion: "reply" },
    groups: ["u"],
  }

  expect complaint([slips]) == `the rule "A" requires the same condition twice`
  _ = slips.required.remove(0)
  expect complaint([slips]) == `the rule "A" lists the response "x" twice`
  _ = slips.pool.remove(0)
  expect complaint([slips]) == `the rule "A" follows up with "reply", which no rule answers`
  slips.follow_up = none
  expect complaint([slips]) == `the rule "A" changes the fact "k" twice`
  slips.remember.truncate(1)
  expect complaint([slips]) == `the rule "A" has a condition on "n" that can never hold`
  slips.required.truncate(1)
  expect complaint([slips]) == `the rule "A" lists the same optional condition on "rain" twice`
  slips.optional.truncate(1)
  expect complaint([slips]) == `the rule "A" lists the group "u", which the book doesn't have`
  slips.groups.clear()
  expect complaint([slips]) is none
}

test "a mistake in the groups is reported first, and otherwise that of the earliest rule" {
  (a, b) = (Rule { ..speaker("A"), groups: ["u"] }, speaker("B", ""))
  expect complaint([a, b]) == `the rule "A" lists the group "u", which the book doesn't have`
  expect complaint([b, a]) == `the rule "B" has no responses`
  expect complaint(each([a, b], [b, a]), [Group { name: "g" }, Group { name: "g" }])
    == `two groups are named "g"`
}

test "a rule's groups are checked in the order that it lists them" {
  groups = [Group { name: "g" }]
  expect complaint([Rule { ..speaker("A"), groups: ["g", "g", "u"] }], groups)
    == `the rule "A" lists the group "g" twice`
  expect complaint([Rule { ..speaker("A"), groups: ["g", "u", "g"] }], groups)
    == `the rule "A" lists the group "u", which the book doesn't have`
}
