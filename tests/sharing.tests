// Rules that share a pool, as a caller sees them.

import remarks { Facts, FollowUp, Picker, Proposal, Response, Rule, Rulebook }

fn at(elapsed: Duration) -> Moment { Moment.epoch() + elapsed }

// A rule whose occasion has its name, with a response for each letter.
fn rule(name: Str, letters: Str = "xyz") -> Rule {
  pool = letters.char_list().map(letter => Response { id: "{letter}", text: "" })
  Rule { name, occasion: name, pool }
}

fn picker_of(rules: [Rule]) -> Picker { Picker.new(Rulebook.new(rules)) }

fn offer(picker: Picker, name: Str, roll: Int = 0, after: Duration = 0s) -> Proposal {
  picker.propose(name, Facts(), at(after), roll) else panic("there should be a response")
}

// Proposes and confirms with each of the rolls, and returns the letters that were said.
fn say(edit picker: Picker, name: Str, rolls: [Int]) -> Text {
  var said = ""
  for roll in rolls {
    proposal = offer(picker, name, roll)
    picker.confirm(proposal, at(0s))
    said.add(proposal.best.response.id)
  }

  said
}

fn offers(picker: Picker, name: Str, after: Duration = 0s) -> List<Proposal> {
  List.filled_by(100, roll => offer(picker, name, roll, after))
}

fn say_letter(edit picker: Picker, name: Str, letter: Str, after: Duration = 0s) {
  matching = offers(picker, name, after).filter(proposal => proposal.best.response.id == letter)
  picker.confirm(matching[0], at(after))
}

// The letters that the rule proposes over the rolls 0 to 99, in alphabetical order.
fn proposed(picker: Picker, name: Str) -> Text {
  Set.of(offers(picker, name).map(proposal => proposal.best.response.id)).keys().sorted().join("")
}

test "two speakers don't say one line back to back" {
  var picker = picker_of([rule("A"), rule("B")])
  expect say(edit picker, "A", [0, 1]) == "yz"
  late = offer(picker, "B")
  expect late.best.response.id == "x" and say(edit picker, "A", [0]) == "x"

  before = picker.memory
  expect picker.confirm(late, at(0s)) fails :stale
  expect picker.memory == before
  expect proposed(picker, "B") == "yz"
  say_letter(edit picker, "B", each("y", "z"))
}

test "a follow-up stays queued if its answer has just been said by another" {
  var picker = picker_of([
    rule("A"),
    rule("B"),
    Rule { ..rule("ask", "q"), follow_up: FollowUp { occasion: "B" } },
  ])

  expect say(edit picker, "A", [0, 1]) == "yz" and say(edit picker, "ask", [0]) == "q"
  late = try picker.propose_follow_up(Facts(), at(0s), 0)
  expect late.best.response.id == "x" and say(edit picker, "A", [0]) == "x"
  expect picker.confirm(late, at(0s)) fails :stale
  expect picker.memory.follow_ups == [try late.answers]

  picker.confirm(try picker.propose_follow_up(Facts(), at(0s), 0), at(0s))
  expect picker.memory.follow_ups.is_empty()
}

test "two speakers may both say the only line that they have" {
  var picker = picker_of([rule("A", "x"), rule("B", "x")])
  late = offer(picker, "B")
  expect say(edit picker, "A", [0]) == "x"
  expect picker.confirm(late, at(0s)) succeeds
}

test "a repeat is stale from the instant that another response has cooled down" {
  var speaker = rule("A", "xy")
  speaker.pool[1].cooldown = 10s
  var picker = picker_of([speaker])
  say_letter(edit picker, "A", "y", 0s)
  say_letter(edit picker, "A", "x", 1s)
  repeat = offer(picker, "A", after: 2s)
  expect repeat.best.response.id == "x"
  expect picker.confirm(repeat, at(10s)) fails :stale
  expect picker.confirm(repeat, at(9.999s)) succeeds
}
