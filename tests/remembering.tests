// Facts that rules remember, and additions that can't be made to them.

import remarks { Facts, Picker, Rule, Rulebook, Value }
import ../helpers {
  adding, at, flags, offer, picker_of, picker_remembering, ranking, rule, say, solo, speaker,
  try_say,
}

test "remembered facts steer later choices" {
  var picker = picker_of([
    Rule { ..rule("hello"), required: [:absent("met")], remember: [:set("met", :flag(true))] },
    Rule { ..rule("chat"), remember: [:add("chats", 1)] },
    Rule {
      ..rule("bye"),
      required: [:at_least("chats", 2)],
      remember: [:forget("met"), :forget("chats")],
    },
  ])

  for id in ["hello", "chat", "chat", "bye", "hello"] { expect say(edit picker) == id }
  expect picker.memory.facts == flags(["met"])
}

test "a current fact hides a remembered one" {
  var picker = picker_of([
    Rule { ..rule("close"), remember: [:set("open", :flag(false))] },
    Rule { ..rule("shut"), required: [:equals("open", :flag(false))] },
  ])

  expect say(edit picker) == "close"
  expect ranking(picker) == ["shut", "close"]
  expect ranking(picker, facts: flags(["open"])) == ["close"]
}

fn counts_meetings() -> Rule {
  Rule { ..adding("count", "met", 1), required: [:present("met")] }
}

test "a rule that can't add is passed over, and the fact is left as it is" {
  met: Value = each(:flag(true), :text("1"), :number(Int.max_value()))
  expect ranking(picker_remembering("met", met, [counts_meetings()])).is_empty()

  var picker = picker_remembering("met", met, [counts_meetings(), rule("plain")])
  expect ranking(picker) == ["plain"]
  expect say(edit picker) == "plain"
  expect picker.memory.facts["met"] == met
}

test "a full counter can only go down, whatever current fact hides it" (roll: Int) {
  rules = [adding("up", "n", 1), adding("down", "n", -1)]
  var picker = picker_remembering("n", :number(Int.max_value()), rules)
  facts: Facts = each(Facts(), Map.of_pairs([("n", :number(0))]))
  proposal = offer(picker, facts: facts, roll: roll)
  expect proposal.best.rule.name == "down" and proposal.runners_up.is_empty()

  picker.confirm(proposal, at(0s))
  expect ranking(picker).sorted() == ["down", "up"]
}

test "a rule that couldn't add comes back once another forgets the fact" {
  var picker = picker_remembering("x", :flag(true), [
    rule("general"),
    Rule { ..adding("count", "x", 1), required: [:absent("y")] },
    Rule { ..solo("reset"), remember: [:forget("x")] },
  ])

  for roll in 0..3 { expect say(edit picker, roll: roll) == "general" }
  expect [say(edit picker, "reset"), say(edit picker)] == ["reset", "count"]
}

test "a rule that couldn't add comes back once another sets the fact to a number" {
  reset = Rule { ..solo("reset"), remember: [:set("met", :number(0))] }
  var picker = picker_remembering("met", :flag(true), [counts_meetings(), rule("plain"), reset])
  expect [say(edit picker), say(edit picker, "reset")] == ["plain", "reset"]
  expect ranking(picker) == ["count", "plain"]
  expect say(edit picker) == "count"
  expect picker.memory.facts["met"] == :number(1)
}

test "an addition that has become impossible since it was proposed is refused by name" {
  rules = [adding("first", "n", 1), Rule { ..adding("second", "n", 1), occasion: "hurt" }]
  var picker = picker_remembering("n", :number(Int.max_value() - 1), rules)
  (first, second) = (offer(picker), offer(picker, "hurt"))
  picker.confirm(first, at(0s))
  before = picker.memory
  expect picker.confirm(second, at(0s)) fails :cannot_add("n")
  expect picker.memory == before
}

test "a refusal names the first of its rule's additions that can't be made" {
  full = Value.number(Int.max_value())
  var picker = picker_of([
    Rule { ..speaker("A", "a"), remember: [:add("n", 1), :add("m", 1)] },
    Rule { ..speaker("B", "b"), remember: [:set("m", full), :set("n", full)] },
  ])

  proposal = offer(picker, "A")
  say(edit picker, "B")
  expect picker.confirm(proposal, at(0s)) fails :cannot_add("n")
}

test "a counter that would overflow refuses the whole confirmation" {
  amount = each(Int.max_value(), Int.min_value())
  var picker = picker_of([
    Rule { ..rule("a"), remember: [:add("small", 1), :add("large", amount)] },
    Rule { ..adding("b", "large", amount), occasion: "hurt" },
  ])

  proposal = offer(picker)
  expect say(edit picker, "hurt") == "b"
  before = picker.memory
  expect picker.confirm(proposal, at(0s)) fails :cannot_add("large")
  expect try_say(edit picker) == "-"
  expect picker.memory == before
}

test "adding to what an earlier rulebook left as a text or a flag is refused" {
  value: Value = each(:text("1"), :flag(true))
  var earlier = picker_of([Rule { ..rule("a"), remember: [:set("x", value)] }])
  expect say(edit earlier) == "a"

  book = Rulebook.new([Rule { ..rule("b"), remember: [:set("y", value), :add("x", 1)] }])
  var picker = Picker.new(book, earlier.memory)
  before = picker.memory
  expect picker.confirm(offer(Picker.new(book)), at(0s)) fails :cannot_add("x")
  expect try_say(edit picker) == "-"
  expect picker.memory == before and before.facts == earlier.memory.facts
}
