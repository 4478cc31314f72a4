// Groups of rules, as a caller sees them.

import json
import remarks {
  Facts, Group, InvalidRule, Limit, Memory, Picker, Proposal, Response, Rule, Rulebook,
}

const voice = Group { name: "voice", gap: 5s }
const tips = Group { name: "tips", limit: Limit { count: 3, window: 60s } }

fn at(elapsed: Duration) -> Moment { Moment.epoch() + elapsed }

fn rule(name: Str, occasion: Str, take groups: List<Text>) -> Rule {
  Rule { name, occasion, pool: [Response { id: name, text: name }], groups }
}

fn book_with(extra: [Rule] = [], groups: [Group] = [voice, tips]) -> Rulebook {
  var rules: List<Rule> = [
    rule("ouch", "hit", ["voice"]),
    rule("nice", "kill", ["voice"]),
    rule("tip", "tip", ["tips"]),
  ]
  rules.extend(extra)
  Rulebook.new(rules, groups)
}

fn offer(picker: Picker, occasion: Str, after: Duration) -> Proposal {
  picker.propose(occasion, Facts(), at(after), 0) else panic("there should be a response")
}

// Proposes and confirms at each of the times.
fn say(edit picker: Picker, occasion: Str, times: [Duration]) {
  for after in times { picker.confirm(offer(picker, occasion, after), at(after)) }
}

fn opens(picker: Picker, group: Str, asked: Duration) -> Duration? {
  picker.group_opens_at(group, at(asked)).map(moment => moment - at(0s))
}

fn reloaded(picker: Picker, take book: Rulebook) -> Picker {
  Picker.new(book, Memory.from_json(picker.memory.to_json()))
}

const book_json = """
  \{"groups": [\{"name": "voice", "gap": 5},
              \{"name": "tips", "limit": \{"count": 3, "window": 60}}],
   "rules": [
     \{"name": "ouch", "occasion": "hit", "groups": ["voice"],
      "pool": [\{"id": "ouch", "text": "Ouch!"}]},
     \{"name": "tip", "occasion": "tip", "groups": ["tips"],
      "pool": [\{"id": "tip", "text": "Press H to heal."}]}]}
  """

test "a book in JSON is a list or an object, whatever comes before it" {
  prefix: Str = each("", " \t\r\n", "\u{feff}", "\u{feff}\n")
  list = `[{"name": "ouch", "occasion": "hit", "pool": [{"id": "ouch", "text": "Ouch!"}]}]`
  source: Text = each(list, "\{\"rules\": {list}}", book_json)
  expect Rulebook.from_json("{prefix}{source}").rules_for("hit").map(rule => rule.name) == ["ouch"]
}

test "a group in JSON with a bad number or field is refused, with its place" {
  (right, wrong, path) = each(
    (`"gap": 5`, `"gap": -0.000001`, "groups[0].gap"),
    (`"gap": 5`, `"gaps": 5`, "groups[0].gaps"),
    (`"count": 3`, `"count": 0`, "groups[1].limit.count"),
    (`"count": 3`, `"count": 101`, "groups[1].limit.count"),
    (`"count": 3, `, "", "groups[1].limit.count"),
    (`"window": 60`, `"window": 0`, "groups[1].limit.window"),
    (`"window": 60`, `"window": -60`, "groups[1].limit.window"),
    (`"window": 60`, `"window": 60, "burst": 1`, "groups[1].limit.burst"),
    (`{"groups"`, `{"group"`, "group"),
    (`"groups": ["voice"]`, `"group": ["voice"]`, "rules[0].group"),
  )

  _ = Rulebook.from_json(book_json.replace(right, wrong)) catch json.Error(error) {
    expect error.path == path
    return
  }

  panic("it should be refused")
}

test "the ends of each range are accepted" {
  (usual, extreme) = each(
    (`"count": 3`, `"count": 1`),
    (`"count": 3`, `"count": 100`),
    (`"window": 60`, `"window": 0.000001`),
    (`"gap": 5`, `"gap": 0`),
  )

  expect Rulebook.from_json(book_json.replace(usual, extreme)).rules_for("tip").size == 1
}

test "the names of groups in JSON are checked like any others" {
  expect Rulebook.from_json(
    book_json.replace(`"name": "tips"`, `"name": "voice"`)
  ) fails InvalidRule { rule: "", mistake: :duplicate_group_name("voice") }
  expect Rulebook.from_json(book_json.replace(`["voice"]`, `["vioce"]`)) fails InvalidRule {
    rule: "ouch",
    mistake: :unknown_group("vioce"),
  }

  expect Rulebook.from_json(
    book_json.replace(`["voice"]`, `["voice", "voice"]`)
  ) fails InvalidRule { rule: "ouch", mistake: :duplicate_group("voice") }
}

test "a gap starts at the confirmation" {
  var picker = Picker.new(each(book_with(), Rulebook.from_json(book_json)))
  proposal = offer(picker, "hit", 0s)
  expect opens(picker, "voice", 0s) == 0s
  picker.confirm(proposal, at(0s))
  expect opens(picker, "voice", 0s) == 5s and opens(picker, "tips", 0s) == 0s

  picker.confirm(offer(picker, "hit", 5s), at(7s))
  expect opens(picker, "voice", 7s) == 12s
}

test "a limit's window slides" {
  var picker = Picker.new(each(book_with(), Rulebook.from_json(book_json)))
  say(edit picker, "tip", [0s, 10s])
  expect opens(picker, "tips", 10s) == 10s
  say(edit picker, "tip", [20s])
  expect opens(picker, "tips", 20s) == 60s
  say(edit picker, "tip", [60s])
  expect opens(picker, "tips", 60s) == 70s and opens(picker, "tips", 75s) == 75s
  expect opens(picker, "tops", 60s) is none
}

test "a group opens once both its gap and its window are over" {
  var picker = Picker.new(book_with(groups: [voice, Group { ..tips, gap: 5s }]))
  (third, opening) = each((20s, 60s), (58s, 63s))
  say(edit picker, "tip", [0s, 10s, third])
  expect opens(picker, "tips", third) == opening
}

test "a group waits for a clock that went back, unless it has no gap and no limit" {
  (group, opening) =
    each((Group { name: "tips", gap: 5s }, 105s), (tips, 100s), (Group { name: "tips" }, 50s))
  var picker = Picker.new(book_with(groups: [voice, group]))
  say(edit picker, "tip", [100s])
  expect opens(picker, "tips", 50s) == opening
}

test "a confirmation counts in the groups of its own rule, and not of one that shares its response" {
  var picker = Picker.new(book_with([Rule { ..rule("ouch", "fall", []), name: "fall" }]))
  say(edit picker, "fall", [0s])
  expect opens(picker, "voice", 0s) == 0s
}

test "an edited limit applies to saved confirmations, even if the group had none then" {
  var picker = Picker.new(book_with(groups: [voice, each(tips, Group { name: "tips" })]))
  say(edit picker, "tip", [0s, 10s, 20s])
  (limit, opening) = each(
    (Limit { count: 3, window: 60s }, 60s),
    (Limit { count: 2, window: 100s }, 110s),
    (Limit { count: 4, window: 60s }, 20s),
  )

  edited = reloaded(picker, book_with(groups: [voice, Group { ..tips, limit }]))
  expect opens(edited, "tips", 20s) == opening
}

test "a group is remembered while it's out of the book, and an edited gap applies to it" {
  var picker = Picker.new(book_with())
  say(edit picker, "hit", [0s])
  picker = reloaded(picker, Rulebook.new([rule("ouch", "hit", [])]))
  say(edit picker, "hit", [1s])
  expect opens(picker, "voice", 1s) is none

  picker = reloaded(picker, book_with(groups: [Group { ..voice, gap: 9s }, tips]))
  expect opens(picker, "voice", 1s) == 9s
}

test "a save stops growing, and still has enough for the largest limit" {
  var picker = Picker.new(book_with(groups: [voice, Group { name: "tips" }]))
  say(edit picker, "tip", List.filled_by(100, n => n * 1s))
  size = picker.memory.to_json().size
  say(edit picker, "tip", List.filled_by(400, n => (100 + n) * 1s))
  expect picker.memory.to_json().size == size

  largest = Group { ..tips, limit: Limit { count: 100, window: 1000s } }
  expect opens(reloaded(picker, book_with(groups: [voice, largest])), "tips", 499s) == 1400s
}
