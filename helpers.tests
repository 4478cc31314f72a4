// Helpers that the tests share. They give each time as a Duration after the epoch.

import ./remarks { Facts, Memory, Picker, Proposal, Response, Rule, Rulebook, Value }

pub fn at(elapsed: Duration) -> Moment { Moment.epoch() + elapsed }

// Facts in which each of these names is true.
pub fn flags(names: [Str]) -> Facts {
  var facts = Facts()
  for name in names { facts[name] = :flag(true) }
  facts
}

pub fn line(id: Str) -> Response { Response { id, text: "Text of {id}" } }

pub fn one_time(id: Str) -> Response { Response { ..line(id), once: true } }

pub fn cooling(id: Str, cooldown: Duration) -> Response { Response { ..line(id), cooldown } }

// A rule with no conditions, and one response whose id is the rule's name.
pub fn rule(name: Str, occasion: Str = "idle", take groups: List<Text> = []) -> Rule {
  Rule { name, occasion, pool: [line(name)], groups }
}

// The same, for an occasion of its own name.
pub fn solo(name: Str) -> Rule { rule(name, name) }

pub fn adding(name: Str, fact: Str, amount: Int) -> Rule {
  Rule { ..rule(name), remember: [:add(fact, amount)] }
}

// A rule for the occasion "idle", with no conditions.
pub fn pool_rule(name: Str, take pool: List<Response>) -> Rule { Rule { ..rule(name), pool } }

// A rule for an occasion of its own name, with a response for each letter.
pub fn speaker(name: Str, letters: Str = "xyz") -> Rule {
  Rule { ..solo(name), pool: letters.char_list().map(letter => line("{letter}")) }
}

pub fn picker_of(rules: [Rule]) -> Picker { Picker.new(Rulebook.new(rules)) }

// Saves the picker's memory, and loads it with this book, or else with the same one.
pub fn reloaded(picker: Picker, book: Rulebook? = none) -> Picker {
  Picker.new(book else picker.book, Memory.from_json(picker.memory.to_json()))
}

// Loads a save in which an earlier rulebook left this fact.
pub fn picker_remembering(fact: Str, value: Value, rules: [Rule]) -> Picker {
  var earlier = picker_of([Rule { ..rule("earlier"), remember: [:set(fact, value)] }])
  expect say(edit earlier) == "earlier"
  reloaded(earlier, Rulebook.new(rules))
}

// Edits the picker's book to have these rules, and keeps its memory.
pub fn switch_to(edit picker: Picker, rules: [Rule], is_saved: Bool = false) {
  book = Rulebook.new(rules)
  picker = if is_saved { reloaded(picker, book) } else { Picker.new(book, picker.memory) }
}

// Proposes, and panics if there's no response.
pub fn offer(
  picker: Picker,
  occasion: Str = "idle",
  after: Duration = 0s,
  facts: Facts = Facts(),
  roll: Int = 0,
) -> Proposal {
  picker.propose(occasion, facts, at(after), roll) else panic("there should be a response")
}

// The names of the winner and the runners-up.
pub fn ranking(
  picker: Picker,
  occasion: Str = "idle",
  after: Duration = 0s,
  facts: Facts = Facts(),
  roll: Int = 0,
) -> List<Text> {
  proposal = picker.propose(occasion, facts, at(after), roll) else return []
  ([proposal.best] + proposal.runners_up).map(candidate => candidate.rule.name)
}

// Confirms what `offer` gives, and returns the response's id.
pub fn say(
  edit picker: Picker,
  occasion: Str = "idle",
  after: Duration = 0s,
  facts: Facts = Facts(),
  roll: Int = 0,
) -> ignorable Text {
  proposal = offer(picker, occasion, after, facts, roll)
  picker.confirm(proposal, at(after))
  proposal.best.response.id
}

// Like `say`, but returns "-" if there's no response.
pub fn try_say(edit picker: Picker, after: Duration = 0s) -> Text {
  if ranking(picker, after: after).is_empty() { "-" } else { say(edit picker, after: after) }
}

pub fn say_at_times(edit picker: Picker, occasion: Str, times: [Duration]) {
  for after in times { say(edit picker, occasion, after) }
}

// Returns the ids of the responses, run together.
pub fn say_with_rolls(edit picker: Picker, occasion: Str, rolls: [Int]) -> Text {
  rolls.map(roll => say(edit picker, occasion, roll: roll)).join("")
}
