// When a proposal can still be confirmed, and when it's stale.

import remarks { Facts, FollowUp, Memory, Picker, Preference, Refusal, Rule, Rulebook, Value }
import ../helpers {
  adding, at, cooling, flags, line, offer, one_time, picker_of, picker_remembering, pool_rule, rule,
  say, solo, switch_to, try_say,
}

test "a proposal that isn't confirmed changes nothing" {
  picker = picker_of([pool_rule("chat", [line("a"), line("b")])])
  expect offer(picker) == offer(picker)
  expect picker.memory == Memory.new()
}

test "a proposal can't be confirmed twice" {
  var picker = picker_of([rule("a")])
  proposal = offer(picker)
  picker.confirm(proposal, at(0s))
  before = picker.memory
  expect picker.confirm(proposal, at(0s)) fails :stale
  expect picker.memory == before
}

test "unrelated proposals can be confirmed in any order" {
  var picker = picker_of([rule("a"), rule("b", "hurt")])
  first = offer(picker)
  picker.confirm(offer(picker, "hurt"), at(0s))
  picker.confirm(first, at(0s))
  expect picker.memory.history.turn == 2
}

test "a proposal is stale once an earlier save has been loaded" {
  var picker = picker_of([rule("a")])
  saved = picker.memory
  expect say(edit picker) == "a"
  proposal = offer(picker)

  var loaded = Picker.new(picker.book, saved)
  expect loaded.confirm(proposal, at(0s)) fails :stale
  expect loaded.memory == saved
}

test "a proposal from before a load can be confirmed once, when the memory has caught up" {
  var picker = picker_of([rule("a")])
  saved = picker.memory
  expect say(edit picker) == "a"
  proposal = offer(picker)

  var loaded = Picker.new(picker.book, saved)
  expect say(edit loaded) == "a"
  loaded.confirm(proposal, at(0s))
  expect loaded.confirm(proposal, at(0s)) fails :stale
}

test "a proposal from another picker is judged on this one's memory, and is stale first of all" {
  rules = [Rule { ..adding("count", "met", 1), required: [:absent("met")] }]
  proposal = offer(picker_of(rules))
  saved = picker_remembering("met", :flag(true), rules).memory.to_json()
  out_of_turns = saved.replace(`"history":{"turn":1,`, "\"history\":\{\"turn\":{Int.max_value()},")
  expect out_of_turns != saved

  var picker = Picker.new(Rulebook.new(rules), Memory.from_json(each(saved, out_of_turns)))
  expect picker.confirm(proposal, at(0s)) fails :stale
}

test "a proposal in hand doesn't repeat what an edit has made one-time, or given a cooldown" {
  var picker = picker_of([rule("a")])
  expect say(edit picker) == "a"
  proposal = offer(picker)
  switch_to(edit picker, [
    each(
      pool_rule("a", [one_time("a")]),
      pool_rule("a", [cooling("a", 10s)]),
      Rule { ..rule("a"), once: true },
      Rule { ..rule("a"), cooldown: 10s },
    ),
  ])

  expect picker.confirm(proposal, at(0s)) fails :stale
}

test "a proposal in hand doesn't repeat a response before one that has joined its pool" {
  var picker = picker_of([rule("a")])
  expect say(edit picker) == "a"
  proposal = offer(picker)
  switch_to(edit picker, [pool_rule("a", [line("a"), line("b")])])
  expect picker.confirm(proposal, at(0s)) fails :stale
}

test "a proposal in hand can't spoil a counter of the book that replaced its own" {
  var picker = picker_of([Rule { ..rule("a"), remember: [:set("x", :flag(true))] }])
  proposal = offer(picker)
  switch_to(edit picker, [Rule { ..rule(each("a", "b")), remember: [:add("x", 1)] }])
  expect picker.confirm(proposal, at(0s)) fails :stale
  expect try_say(edit picker) != "-"
}

test "a proposal in hand outlasts an edit to other rules" {
  var picker = picker_of([rule("a")])
  proposal = offer(picker)
  switch_to(edit picker, [rule("b"), rule("a")])
  picker.confirm(proposal, at(0s))
  expect picker.memory.history.has_said("a")
}

fn greeting(name: Str) -> Rule {
  Rule { ..solo(name), required: [:absent("met")], remember: [:set("met", :flag(true))] }
}

test "a stranger is greeted by only one of two speakers" {
  var picker = picker_of([greeting("door"), greeting("desk")])
  (door, desk) = (offer(picker, "door"), offer(picker, "desk"))
  picker.confirm(door, at(0s))
  before = picker.memory
  expect picker.confirm(desk, at(0s)) fails :stale
  expect picker.memory == before
}

test "a late confirmation doesn't judge optional conditions or rank again" {
  var picker = picker_of([
    greeting("door"),
    Rule { ..greeting("desk"), required: [], optional: [Preference { when: :absent("met") }] },
    Rule { ..rule("again", "desk"), required: [:present("met")] },
  ])

  (door, desk) = (offer(picker, "door"), offer(picker, "desk"))
  picker.confirm(door, at(0s))
  expect offer(picker, "desk").best.rule.name == "again"
  picker.confirm(desk, at(0s))
  expect picker.memory.history.has_said("desk")
}

test "a follow-up's answer is stale while its required conditions don't hold" {
  var picker = picker_of([
    Rule { ..rule("ask"), follow_up: FollowUp { occasion: "desk" } },
    greeting("door"),
    Rule { ..greeting("desk"), required: [:present("lit"), :absent("met")] },
    Rule { ..solo("leave"), remember: [:forget("met")] },
  ])

  expect say(edit picker) == "ask"
  desk = picker.propose_follow_up(flags(["lit"]), at(0s), 0) else panic("it's due")
  expect say(edit picker, "door") == "door"
  before = picker.memory
  expect picker.confirm(desk, at(0s)) fails :stale
  expect picker.memory == before

  expect say(edit picker, "leave") == "leave"
  picker.confirm(desk, at(0s))
  expect picker.memory.follow_ups.is_empty()
}

// Proposes two hints that each need a tip and take one, and confirms them in turn. Returns the
// second's refusal, and the tips that are left.
fn give_two_hints(tips: Int, facts: Facts) -> (Refusal?, Value) {
  names: List<Text> = ["first", "second"]
  hints = names.map(name => {
    Rule { ..adding(name, "tips", -1), occasion: name, required: [:at_least("tips", 1)] }
  })

  var picker = picker_remembering("tips", :number(tips), hints)
  proposals = names.filter_map(name => picker.propose(name, facts, at(0s), 0))
  picker.confirm(proposals[0], at(0s))
  picker.confirm(proposals[1], at(0s)) catch refusal {
    return (refusal, picker.memory.facts["tips"])
  }

  (none, picker.memory.facts["tips"])
}

test "two hints can't both take the last tip" {
  expect give_two_hints(2, Facts()) == (none, :number(0))
  expect give_two_hints(1, Facts()) == (:stale, :number(0))
}

test "a current fact still hides a remembered one when its proposal is confirmed" {
  expect give_two_hints(1, Map.of_pairs([("tips", :number(5))])) == (none, :number(-1))
}

test "each refusal has its own message" {
  expect "{Refusal.stale}" == "the proposal is no longer available"
  expect "{Refusal.cannot_add("x")}" == `the remembered fact "x" isn't a number, or would overflow`
  expect "{Refusal.out_of_turns}" == "the memory can't count any more confirmations"
}
