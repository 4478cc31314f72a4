// Rules that share a pool, as a caller sees them.

import random { Rng }
import remarks { Facts, FollowUp, Memory, Picker, Proposal, Rule, Rulebook }
import ../helpers {
  at, line, offer, picker_of, pool_rule, rule, say, say_with_rolls, speaker, switch_to,
}

fn offers(picker: Picker, name: Str, after: Duration = 0s) -> List<Proposal> {
  List.filled_by(100, roll => offer(picker, name, after, roll: roll))
}

fn say_letter(edit picker: Picker, name: Str, letter: Str, after: Duration = 0s) {
  matching = offers(picker, name, after).filter(proposal => proposal.best.response.id == letter)
  picker.confirm(matching[0], at(after))
}

// The letters that the rule proposes over the rolls 0 to 99, in alphabetical order.
fn proposed(picker: Picker, name: Str) -> Text {
  Set.of(offers(picker, name).map(proposal => proposal.best.response.id)).keys().sorted().join("")
}

test "rules with the same pool use it up together" (turns: [(Bool, Int); 12]) {
  chat = pool_rule("chat", [line("a"), line("b"), line("c")])
  var picker = picker_of([chat, Rule { ..chat, name: "chat when hurt", occasion: "hurt" }])
  said = turns.map(
    ((is_hurt, roll)) => say(edit picker, if is_hurt { "hurt" } else { "idle" }, roll: roll)
  )
  for round in said.chunks(3) { expect round.sorted() == ["a", "b", "c"] }
}

test "a shared response is used in every pool that has it" (roll: Int) {
  var picker = picker_of([pool_rule("chat", [line("a"), line("b")]), rule("a", "hurt")])
  expect say(edit picker, "hurt") == "a"
  expect say(edit picker, roll: roll) == "b"
}

test "a shared response counts in later rounds too" (roll: Int) {
  var picker = picker_of([pool_rule("chat", [line("a"), line("b"), line("c")]), rule("a", "hurt")])
  for _ in 0..3 {
    expect say(edit picker, "hurt") == "a"
    expect [say(edit picker, roll: roll), say(edit picker, roll: roll)].sorted() == ["b", "c"]
  }
}

test "a rule whose pool is used up doesn't wait for a larger one that overlaps it" {
  var picker = picker_of([pool_rule("chat", [line("a"), line("b")]), rule("a", "hurt")])
  expect [say(edit picker, "hurt"), say(edit picker, "hurt"), say(edit picker)] == ["a", "a", "b"]
}

test "pools that only overlap each go by their own" {
  var picker = picker_of([speaker("A"), speaker("C", "x")])
  expect say_with_rolls(edit picker, "C", [0, 1, 2]) == "xxx"
}

test "two speakers don't say one line back to back" {
  var picker = picker_of([speaker("A"), speaker("B")])
  expect say_with_rolls(edit picker, "A", [0, 1]) == "yz"
  late = offer(picker, "B")
  expect late.best.response.id == "x" and say(edit picker, "A") == "x"

  before = picker.memory
  expect picker.confirm(late, at(0s)) fails :stale
  expect picker.memory == before
  expect proposed(picker, "B") == "yz"
  say_letter(edit picker, "B", each("y", "z"))
}

test "a follow-up stays queued if its answer has just been said by another" {
  var picker = picker_of([
    speaker("A"),
    speaker("B"),
    Rule { ..speaker("ask", "q"), follow_up: FollowUp { occasion: "B" } },
  ])

  expect say_with_rolls(edit picker, "A", [0, 1]) == "yz" and say(edit picker, "ask") == "q"
  late = try picker.propose_follow_up(Facts(), at(0s), 0)
  expect late.best.response.id == "x" and say(edit picker, "A") == "x"
  expect picker.confirm(late, at(0s)) fails :stale
  expect picker.memory.follow_ups == [try late.answers]

  picker.confirm(try picker.propose_follow_up(Facts(), at(0s), 0), at(0s))
  expect picker.memory.follow_ups.is_empty()
}

test "two speakers may both say the only line that they have" {
  var picker = picker_of([speaker("A", "x"), speaker("B", "x")])
  late = offer(picker, "B")
  expect say(edit picker, "A") == "x"
  expect picker.confirm(late, at(0s)) succeeds
}

test "a repeat is stale from the instant that another response has cooled down" {
  var cools = speaker("A", "xy")
  cools.pool[1].cooldown = 10s
  var picker = picker_of([cools])
  say_letter(edit picker, "A", "y", 0s)
  say_letter(edit picker, "A", "x", 1s)
  repeat = offer(picker, "A", after: 2s)
  expect repeat.best.response.id == "x"
  expect picker.confirm(repeat, at(10s)) fails :stale
  expect picker.confirm(repeat, at(9.999s)) succeeds
}

// A is in its second round, and only y is left.
fn after_five_turns(rules: [Rule]) -> Picker {
  var picker = picker_of(rules)
  expect say_with_rolls(edit picker, "A", [0, 1, 2, 3, 4]) == "yzxzx"
  picker
}

test "a rule that's added joins the round of its pool, in whatever order it lists it" {
  var picker = after_five_turns([speaker("A")])
  switch_to(edit picker, [speaker("A"), speaker("B", each("xyz", "zyx"))], each(false, true))
  expect proposed(picker, "B") == "y"

  say_letter(edit picker, "B", "y")
  expect proposed(picker, "A") == "xz" and proposed(picker, "B") == "xz"
  say_letter(edit picker, "A", "x")
  expect proposed(picker, "B") == "yz"
}

test "a rule that's renamed goes on with the round" {
  var picker = after_five_turns([speaker("A")])
  switch_to(edit picker, [speaker("B")], each(false, true))
  expect proposed(picker, "B") == "y"
}

test "a rule that's brought back joins the round that began while it was away" {
  var picker = picker_of([speaker("A"), speaker("B")])
  expect say_with_rolls(edit picker, each("A", "B"), [0, 1, 2]) == "yzx"
  switch_to(edit picker, [speaker("A")])
  expect say_with_rolls(edit picker, "A", [3, 4]) == "zx"
  switch_to(edit picker, [speaker("A"), speaker("B")], each(false, true))
  expect proposed(picker, "B") == "y"
}

test "a rule whose pool is edited goes on with its round" {
  var picker = after_five_turns([speaker("A")])
  switch_to(edit picker, [speaker("A", "xyzw")], each(false, true))
  expect proposed(picker, "A") == "wy"
}

// Up to three rules with these letters, each in its own order, and one whose pool only overlaps.
fn some_cast(edit rng: Rng, letters: Str) -> List<Rule> {
  var rules =
    rng.sample(["A", "B", "C", "D", "E"], rng.below(4)).map(name => speaker(name, letters))
  for edit each in rules { rng.shuffle(edit each.pool) }
  rules + [speaker("other", "xq")]
}

test "a pool is used up before a line repeats, however its rules come and go" (seed: Int) {
  var rng = random.new(seed), letters = "xyz", heard = Set<Text>()
  var rules = some_cast(edit rng, letters), picker = picker_of(rules)
  for _ in 0..100 {
    if rng.chance(0.3) {
      var cast = some_cast(edit rng, letters)

      // The pool may grow too, so long as one of its rules stays in the book.
      has_stayer = cast.any(new => new.name != "other" and rules.any(each => each.name == new.name))
      if has_stayer and letters.size < 6 and rng.chance(0.2) {
        id = "{letters.size}"
        letters.add(id)
        for edit each in cast {
          if each.name != "other" { each.pool.push(line(id)) }
        }
      }

      rules = cast
      switch_to(edit picker, rules, rng.chance(0.5))
    } else if rules.size > 1 {
      name = rules[rng.below(rules.size)].name
      letter = say(edit picker, name, roll: rng.below(1000))
      if letter == "q" { continue }
      if heard.size == letters.size { heard.clear() }
      expect name == "other" or not heard.has(letter)
      heard.add(letter)
    }
  }
}

test "a rule joins the round of a pool that's edited as it's added or brought back" {
  var picker = picker_of([speaker("A"), speaker("B")])
  expect say_with_rolls(edit picker, "B", [0, 1, 2]) == "yzx"
  switch_to(edit picker, [speaker("A")])
  expect say_with_rolls(edit picker, "A", [3, 4]) == "zx"
  switch_to(edit picker, ["A", "B", "C"].map(name => speaker(name, "xyzw")), each(false, true))
  expect proposed(picker, each("A", "B", "C")) == "wy"
}

test "a rule's own once and cooldown go by its name, and not by its pool" {
  resting = each(Rule { ..speaker("A"), once: true }, Rule { ..speaker("A"), cooldown: 10s })
  var picker = picker_of([resting])
  expect say(edit picker, "A") == "y"
  switch_to(edit picker, [Rule { ..resting, name: "B", occasion: "B" }])
  expect proposed(picker, "B") == "xz"
  switch_to(edit picker, [resting])
  expect picker.propose("A", Facts(), at(0s), 0) is none
}

test "a rule that's given another's pool keeps its own round, and a third joins the later one" {
  var picker = after_five_turns([speaker("A"), speaker("B", "xyzw")])
  switch_to(edit picker, [speaker("A"), speaker("B"), speaker("C")], each(false, true))
  expect ["A", "B", "C"].map(name => proposed(picker, name)) == ["y", "yz", "y"]
}

test "a renamed rule whose pool is edited too counts all that has ever been said as dealt" {
  (letters, expected) = each(("xyzw", "w"), ("yz", "y"))
  var picker = after_five_turns([speaker("A")])
  switch_to(edit picker, [speaker("B", letters)])
  expect proposed(picker, "B") == expected
}

test "a rule keeps its round if it's renamed and edited in two steps, in either order" {
  var picker = after_five_turns([speaker("A")])
  switch_to(edit picker, [each(speaker("B"), speaker("A", "xyzw"))])
  switch_to(edit picker, [speaker("B", "xyzw")])
  expect proposed(picker, "B") == "wy"
}

test "a rule that's given another's pool joins its round, if none of its own had been said" {
  var picker = after_five_turns([speaker("A"), speaker("B", "q")])
  switch_to(edit picker, [speaker("A"), speaker("B")])
  expect proposed(picker, "B") == "y"
}

test "a pool keeps its round while the book has no rule with it" {
  var picker = after_five_turns([speaker("A")])
  switch_to(edit picker, [])
  switch_to(edit picker, [speaker("B")], is_saved: true)
  expect proposed(picker, "B") == "y"
}

test "a pool that's out of the book isn't refilled when one of its responses is said" {
  var picker = after_five_turns([speaker("A")])
  expect say(edit picker, "A") == "y"
  switch_to(edit picker, [speaker("C", "x")])
  expect say(edit picker, "C") == "x"
  switch_to(edit picker, [speaker("A")])
  expect proposed(picker, "A") == "yz"
  say_letter(edit picker, "A", "y")
  expect proposed(picker, "A") == "xz"
}

test "a pool that stays in the book is refilled when another rule says one of its responses" {
  var picker = after_five_turns([speaker("A")])
  expect say(edit picker, "A") == "y"
  switch_to(edit picker, [speaker("A"), speaker("C", "x")])
  expect say(edit picker, "C") == "x"
  switch_to(edit picker, [speaker("A")])
  say_letter(edit picker, "A", "y")
  expect proposed(picker, "A") == "z"
}

test "a save has its rounds in exactly this form, and a new rule joins them from it" {
  saved = `{"facts":{},"history":{"turn":5,"responses":{`
    + `"y":{"turn":1,"at":"1970-01-01T00:00:00.000Z"},`
    + `"z":{"turn":4,"at":"1970-01-01T00:00:00.000Z"},`
    + `"x":{"turn":5,"at":"1970-01-01T00:00:00.000Z"}},`
    + `"rules":{"A":{"turn":5,"at":"1970-01-01T00:00:00.000Z","round_start":4}},`
    + `"shared_starts":{"B":4},"groups":{},"members":["A","B"],`
    + `"pool_starts":[[["x","y","z"],4]]},"follow_ups":[],"fades":{}}`

  expect after_five_turns([speaker("A"), speaker("B")]).memory.to_json() == saved
  expect proposed(Picker.new(Rulebook.new([speaker("D")]), Memory.from_json(saved)), "D") == "y"
}

// What the five turns left with A and B in the book, before saves had pools.
const older_save = """
  \{"facts": \{},
   "history": \{"turn": 5,
     "responses": \{"y": \{"turn": 1, "at": "1970-01-01T00:00:00.000Z"},
       "z": \{"turn": 4, "at": "1970-01-01T00:00:00.000Z"},
       "x": \{"turn": 5, "at": "1970-01-01T00:00:00.000Z"}},
     "rules": \{"A": \{"turn": 5, "at": "1970-01-01T00:00:00.000Z", "round_start": 4}},
     "shared_starts": \{"B": 4}, "groups": \{}},
   "follow_ups": [], "fades": \{}}
  """

test "the rules of an older save go on with their round" {
  picker = Picker.new(Rulebook.new([speaker("A"), speaker("B")]), Memory.from_json(older_save))
  expect proposed(picker, each("A", "B")) == "y"
}

test "an older save gives a pool its round once it's loaded with a rule that it names" {
  memory = Memory.from_json(older_save)
  expect proposed(Picker.new(Rulebook.new([speaker("C")]), memory), "C") == "yz"

  var picker = Picker.new(Rulebook.new([speaker("C"), speaker("A")]), memory)
  expect proposed(picker, "C") == "y"
  switch_to(edit picker, [speaker("D")], each(false, true))
  expect proposed(picker, "D") == "y"
}
