// Facts that are remembered for a while, as a caller sees them.

import json
import remarks { Facts, Lifetime, Memory, Picker, Preference, Rule, Rulebook, Value }
import ../helpers { at, flags, offer, picker_of, ranking, reloaded, rule, say, say_at_times, solo }

fn warning(name: Str, remember_for: Lifetime?) -> Rule {
  Rule { ..solo(name), remember: [:set("warned", :flag(true))], remember_for }
}

fn picker_with(extra: [Rule] = []) -> Picker {
  var rules: List<Rule> = [
    warning("warn", 30s),
    Rule { ..rule("told you", "slip"), required: [:present("warned")] },
    rule("careful", "slip"),
    Rule { ..solo("fall"), remember: [:add("falls", 1)], remember_for: 10s },
  ]
  rules.extend(extra)
  picker_of(rules)
}

fn recalled(picker: Picker, fact: Str, after: Duration) -> Value? {
  picker.remembered_facts(at(after)).get(fact)
}

fn is_warned(picker: Picker, after: Duration) -> Bool {
  recalled(picker, "warned", after) is not none
}

fn just_warned() -> Facts { flags(["warned"]) }

test "a fact is there until its time is up, and a current one never fades" {
  var picker = picker_with()
  say(edit picker, "warn", 0s)
  expect ranking(picker, "slip", 29.999s) == ["told you", "careful"]
  expect ranking(picker, "slip", 30s) == ["careful"]
  expect ranking(picker, "slip", 30s, just_warned()) == ["told you", "careful"]
  expect picker.remembered_facts(at(29.999s)) == just_warned()
  expect picker.remembered_facts(at(30s)).is_empty()
}

test "the last rule to set a fact decides when it fades, whether that's later or sooner" {
  (occasion, end) = each(("warn", 50s), ("brief", 25s))
  var picker = picker_with([warning("brief", 5s)])
  say(edit picker, "warn", 0s)
  say(edit picker, occasion, 20s)
  expect is_warned(picker, end - 1ms) and not is_warned(picker, end)
}

test "a fact stays for good if the last rule to set it has no remember_for" {
  var picker = picker_with([warning("lasting", none)])
  say(edit picker, "warn", 0s)
  say(edit picker, "lasting", each(20s, 40s))
  expect is_warned(picker, 1_000_000s)
}

test "each addition renews a counter, which counts from 0 once it has faded" {
  var picker = picker_with()
  say_at_times(edit picker, "fall", [0s, 8s, 16s])
  expect recalled(picker, "falls", 25.999s) == :number(3)
  expect recalled(picker, "falls", 26s) is none

  say(edit picker, "fall", 26s)
  expect recalled(picker, "falls", each(26s, 35.999s)) == :number(1)
  expect recalled(picker, "falls", 36s) is none
}

test "a fact that has faded adds nothing to fit, and is absent" {
  var picker = picker_with([
    Rule { ..solo("prefers"), optional: [Preference { when: :present("warned"), weight: 2 }] },
    Rule { ..solo("unwarned"), required: [:absent("warned")] },
  ])
  say(edit picker, "warn", 0s)
  expect offer(picker, "prefers", 29.999s).best.fit == 2
  expect offer(picker, "prefers", 30s).best.fit == 0
  expect ranking(picker, "unwarned", 29.999s).is_empty()
  expect ranking(picker, "unwarned", 30s) == ["unwarned"]
}

test "a fact is there again if the clock goes back" {
  var picker = picker_with()
  say(edit picker, "warn", 100s)
  expect [130s, 129s, 50s].map(after => is_warned(picker, after)) == [false, true, true]
}

test "a save keeps when a fact fades, even if its rule is edited or removed" {
  var picker = picker_with()
  say(edit picker, "warn", 0s)
  book = each(picker.book, Rulebook.new([warning("warn", 100s)]), Rulebook.new([solo("other")]))
  loaded = reloaded(picker, book)
  expect is_warned(loaded, 29.999s) and not is_warned(loaded, 30s)
}

// What "warn" left at 0, before facts could fade.
const older_save = """
  \{"facts": \{"warned": true},
   "history": \{"turn": 1,
     "responses": \{"warn": \{"turn": 1, "at": "1970-01-01T00:00:00.000Z"}},
     "rules": \{"warn": \{"turn": 1, "at": "1970-01-01T00:00:00.000Z", "round_start": 1}},
     "shared_starts": \{}, "groups": \{}},
   "follow_ups": []}
  """

test "the facts of an older save stay for good" {
  expect is_warned(Picker.new(picker_with().book, Memory.from_json(older_save)), 1_000_000s)
}

test "a fade reads back exactly, whatever its times" (now: Moment, any_span: Lifetime) {
  span: Lifetime = each(any_span, 1us, Duration.from_seconds(Int.max_value()) - 1us)
  var picker = picker_with([warning("other", span)])
  say(edit picker, "other", now - at(0s))
  expect Memory.from_json(picker.memory.to_json()) == picker.memory
}

test "a save is refused if a fade has lost its fact, or has no length" {
  var picker = picker_with()
  say(edit picker, "warn", 0s)
  (right, wrong) = each((`"warned":true`, ""), (`"lifetime":30`, `"lifetime":0`))
  expect Memory.from_json(picker.memory.to_json().replace(right, wrong)) fails json.Error { .. }
}

test "a proposal is stale once a fact that it requires has faded, unless a current one met it" {
  var picker = picker_with()
  say(edit picker, "warn", 0s)
  from_memory = offer(picker, "slip", 29s)
  from_current = offer(picker, "slip", 29s, just_warned())
  expect picker.confirm(from_memory, at(30s)) fails :stale

  (proposal, after) = each((from_memory, 29.999s), (from_current, 30s))
  picker.confirm(proposal, at(after))
}

test "an addition goes by the time of the confirmation, and not of the proposal" {
  var picker = picker_with()
  say(edit picker, "fall", 0s)
  picker.confirm(offer(picker, "fall", 9s), at(10s))
  expect recalled(picker, "falls", 19.999s) == :number(1)
  expect recalled(picker, "falls", 20s) is none
}

test "a rule that couldn't add comes back when the fact fades" {
  blocker: Value = each(:flag(true), :number(Int.max_value()))
  blocks = Rule { ..solo("block"), remember: [:set("falls", blocker)], remember_for: 5s }
  var earlier = picker_of([blocks])
  say(edit earlier, "block", 0s)

  var picker = Picker.new(picker_with().book, earlier.memory)
  expect ranking(picker, "fall", 4.999s).is_empty()
  proposal = offer(picker, "fall", 5s)
  expect picker.confirm(proposal, at(4.999s)) fails :cannot_add("falls")
  picker.confirm(proposal, at(5s))
  expect recalled(picker, "falls", 5s) == :number(1)
}

test "the clock going back undoes fading, but nothing that a rule has done since" {
  var picker = picker_with([Rule { ..solo("relent"), remember: [:forget("warned")] }])
  say(edit picker, "warn", 0s)
  say_at_times(edit picker, "fall", [0s, 1s, 100s])
  expect recalled(picker, "falls", 2s) == :number(1)
  expect is_warned(picker, 2s)

  say(edit picker, "relent", 100s)
  expect not is_warned(picker, 2s)
}

test "the memory's own facts still show those that have faded" {
  var picker = picker_with()
  say(edit picker, "warn", 0s)
  say(edit picker, "slip", 1h)
  expect picker.memory.facts == just_warned()
}

test "a fact doesn't fade early at the end of time" {
  end = at(Duration.from_seconds(Int.max_value())) - at(0s)
  var picker = picker_with()
  say(edit picker, "warn", end - 29s)
  expect is_warned(picker, end)

  say(edit picker, "warn", end - 30s)
  expect is_warned(picker, end - 1us) and not is_warned(picker, end)
}
