// What keeps a rule from repeating itself: its pool's rounds, one-time entries and cooldowns.

import remarks { Response, Rule }
import ../helpers {
  at, cooling, line, offer, one_time, picker_of, pool_rule, rule, say, switch_to, try_say,
}

// A rule that always applies, and fits better than one with no conditions.
fn particular(take pool: List<Response>) -> Rule {
  Rule { ..pool_rule("particular", pool), required: [:absent("x")] }
}

test "a pool is used up in rounds, and nothing is said twice in a row" (rolls: [Int; 12]) {
  var picker = picker_of([pool_rule("chat", [line("a"), line("b"), line("c")])])
  said = rolls.map(roll => say(edit picker, roll: roll))
  for round in said.chunks(3) { expect round.sorted() == ["a", "b", "c"] }
  for i in 1..said.size { expect said[i] != said[i - 1] }
}

test "a pool of two alternates" (rolls: [Int; 12]) {
  var picker = picker_of([pool_rule("chat", [line("a"), line("b")])])
  said = rolls.map(roll => say(edit picker, roll: roll))
  for i in 1..said.size { expect said[i] != said[i - 1] }
}

test "a new round can begin with any response but the last" {
  var picker = picker_of([pool_rule("chat", ["a", "b", "c", "d"].map(id => line(id)))])
  first_round = List.filled_by(4, _ => say(edit picker))
  openers = Set.of(List.filled_by(100, roll => offer(picker, roll: roll).best.response.id))
  expect openers == Set.of(first_round[..3])
}

test "a pool of one repeats" {
  var picker = picker_of([rule("a")])
  expect [say(edit picker), say(edit picker)] == ["a", "a"]
}

test "a response that joins a pool is said before the others repeat" (roll: Int) {
  var picker = picker_of([pool_rule("chat", [line("a"), line("b")])])
  expect [say(edit picker), say(edit picker)].sorted() == ["a", "b"]
  switch_to(edit picker, [pool_rule("chat", [line("a"), line("b"), line("c")])])
  expect say(edit picker, roll: roll) == "c"
}

test "a one-time response leaves its pool, and the rest go on" (rolls: [Int; 7]) {
  var picker = picker_of([pool_rule("chat", [one_time("a"), line("b"), line("c")])])
  said = rolls.map(roll => say(edit picker, roll: roll))
  expect said[..3].sorted() == ["a", "b", "c"]
  for round in said[3..].chunks(2) { expect round.sorted() == ["b", "c"] }
}

test "the general rule takes over from a spent pool" {
  var picker = picker_of([rule("general"), particular([one_time("a")])])
  expect [say(edit picker), say(edit picker), say(edit picker)] == ["a", "general", "general"]
}

test "a one-time rule gives just one of its responses" {
  var picker = picker_of([Rule { ..particular([line("a"), line("b")]), once: true }])
  expect try_say(edit picker) != "-"
  expect try_say(edit picker) == "-"
}

test "only one of two proposals for a shared one-time response is confirmed" {
  tip = pool_rule("tip", [one_time("a")])
  var picker = picker_of([tip, Rule { ..tip, name: "tip when hurt", occasion: "hurt" }])
  first = offer(picker)
  picker.confirm(offer(picker, "hurt"), at(0s))
  expect picker.confirm(first, at(0s)) fails :stale
  expect try_say(edit picker) == "-"
}

test "what leaves the book is still spent when it comes back" {
  tip = each(Rule { ..rule("a"), once: true }, pool_rule("a", [one_time("a")]))
  var picker = picker_of([tip])
  expect say(edit picker) == "a"
  switch_to(edit picker, [rule("b")])
  expect say(edit picker) == "b"
  switch_to(edit picker, [tip])
  expect try_say(edit picker) == "-"
}

test "the general rule fills in until the instant that a cooldown ends" {
  cools = each(Rule { ..particular([line("a")]), cooldown: 10s }, particular([cooling("a", 10s)]))
  var picker = picker_of([rule("general"), cools])
  expect say(edit picker, after: 0s) == "a"
  expect say(edit picker, after: 10s - 1us) == "general"
  expect say(edit picker, after: 10s) == "a"
}

test "a cooldown starts at the confirmation" {
  var picker = picker_of([particular([cooling("a", 10s)])])
  picker.confirm(offer(picker), at(5s))
  expect try_say(edit picker, after: 14s) == "-"
  expect say(edit picker, after: 15s) == "a"
}

test "a pool waits for its last unused response" {
  var picker = picker_of([particular([cooling("a", 10s), line("b")])])
  expect [say(edit picker), say(edit picker)].sorted() == ["a", "b"]
  expect [try_say(edit picker), try_say(edit picker)] == ["b", "-"]
  expect say(edit picker, after: 10s) == "a"
}

test "a clock that's set back ends no cooldown, and starts none" {
  var picker = picker_of([rule("general"), particular([cooling("a", 10s)])])
  expect [say(edit picker, after: 1h), say(edit picker, after: 1h)] == ["a", "general"]
  expect say(edit picker, after: 0s) == "general"
}

test "a cooldown holds at the end of time" {
  forever = Duration.from_seconds(Int.max_value())
  var picker = picker_of([particular([cooling("a", each(1us, forever))])])
  expect [try_say(edit picker, after: forever), try_say(edit picker, after: forever)] == ["a", "-"]
}

test "a cooldown that's added later runs from the latest use, even if the clock went back" {
  var picker = picker_of([rule("a")])
  expect [say(edit picker, after: 1h), say(edit picker, after: 5s)] == ["a", "a"]
  switch_to(edit picker, [
    each(Rule { ..rule("a"), cooldown: 10s }, pool_rule("a", [cooling("a", 10s)])),
  ])
  expect [try_say(edit picker, after: 14s), try_say(edit picker, after: 15s)] == ["-", "a"]
}
