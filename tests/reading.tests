// Reading a rulebook from JSON.

import json
import remarks { Count, InvalidRule, Lifetime, Picker, Rulebook, Span, Window }
import ../helpers { offer, say }
import ./sample_books { book_json, rules_json }

test "a book in JSON is a list or an object, whatever comes before it" {
  prefix: Str = each("", " \t\r\n", "\u{feff}", "\u{feff}\n")
  list = `[{"name": "ouch", "occasion": "hit", "pool": [{"id": "ouch", "text": "Ouch!"}]}]`
  source: Text = each(list, "\{\"rules\": {list}}", book_json)
  expect Rulebook.from_json("{prefix}{source}").rules_for("hit").map(rule => rule.name) == ["ouch"]
}

test "a mistake in the rules is refused" {
  (right, wrong) = each(
    (`"once"`, `"onec"`),
    (`: 60`, `: -60`),
    (`"weight": 2`, `"weight": -2`),
    (`"hall"`, `0.5`),
  )
  expect Rulebook.from_json(rules_json.replace(right, wrong)) fails json.Error { .. }
}

test "rules from JSON are checked like any others" {
  expect Rulebook.from_json(`[{"name":"a","occasion":"idle","pool":[]}]`) fails InvalidRule {
    rule: "a",
    mistake: :empty_pool,
  }
}

test "a condition in JSON that can never hold is refused" {
  (right, wrong) = each(
    (`{"absent": "busy"}`, `{"between": ["x", 5, 1]}`),
    (`{"between": ["hour", 6, 11]}`, `{"one_of": ["x", []]}`),
  )
  expect Rulebook.from_json(rules_json.replace(right, wrong)) fails InvalidRule {
    rule: "greet",
    ..,
  }
}

test "an optional condition that's listed twice in JSON is refused" {
  rain = `{"when": {"present": "rain"}}`
  again: Str = each(rain, `{"when": {"present": "rain"}, "weight": 2}`)
  pasted = rules_json.replace(`"optional": [`, "\"optional\": [{rain}, {again}, ")
  expect Rulebook.from_json(pasted) fails InvalidRule { rule: "greet", .. }
}

test "a group in JSON with a bad number or field is refused, with its place" {
  (right, wrong, path) = each(
    (`"gap": 5`, `"gap": -0.000001`, "groups[0].gap"),
    (`"gap": 5`, `"gaps": 5`, "groups[0].gaps"),
    (`"count": 3`, `"count": 0`, "groups[1].limit.count"),
    (`"count": 3`, `"count": 101`, "groups[1].limit.count"),
    (`"count": 3, `, "", "groups[1].limit.count"),
    (`"window": 60`, `"window": 0`, "groups[1].limit.window"),
    (`"window": 60`, `"window": -60`, "groups[1].limit.window"),
    (`"window": 60`, `"window": 60, "burst": 1`, "groups[1].limit.burst"),
    (`{"groups"`, `{"group"`, "group"),
    (`"groups": ["voice"]`, `"group": ["voice"]`, "rules[0].group"),
  )

  _ = Rulebook.from_json(book_json.replace(right, wrong)) catch json.Error(error) {
    expect error.path == path
    return
  }

  panic("it should be refused")
}

test "the ends of each range are accepted" {
  (usual, extreme) = each(
    (`"count": 3`, `"count": 1`),
    (`"count": 3`, `"count": 100`),
    (`"window": 60`, `"window": 0.000001`),
    (`"gap": 5`, `"gap": 0`),
  )

  expect Rulebook.from_json(book_json.replace(usual, extreme)).rules_for("tip").size == 1
}

test "in code, the types have the same ranges" {
  expect Count.of(each(0, 101)) is none and Count.of(each(1, 100)) is not none
  expect Window.of(each(0s, -1us)) is none and Window.of(1us) is not none
  expect Span.of(-1us) is none and Span.of(0s) is not none
}

test "the names of groups in JSON are checked like any others" {
  expect Rulebook.from_json(
    book_json.replace(`"name": "tips"`, `"name": "voice"`)
  ) fails InvalidRule { rule: "", mistake: :duplicate_group_name("voice") }
  expect Rulebook.from_json(book_json.replace(`["voice"]`, `["vioce"]`)) fails InvalidRule {
    rule: "ouch",
    mistake: :unknown_group("vioce"),
  }

  expect Rulebook.from_json(
    book_json.replace(`["voice"]`, `["voice", "voice"]`)
  ) fails InvalidRule { rule: "ouch", mistake: :duplicate_group("voice") }
}

// A book of one rule, which remembers nothing.
fn careful_json(remember_for: Str) -> Text {
  `[{"name": "careful", "occasion": "slip", "pool": [{"id": "careful", "text": "Careful!"}],`
    + "\"remember_for\": {remember_for}}]"
}

test "a remember_for of 0 or less is refused, in code and in JSON" {
  expect Lifetime.of(each(0s, -1s)) is none
  _ = Rulebook.from_json(careful_json(each("0", "-1"))) catch json.Error(error) {
    expect error.path == "[0].remember_for"
    return
  }

  panic("it should be refused")
}

test "any other is accepted, even on a rule that remembers nothing" {
  (written, span) = each(("0.000001", 1us), ("0.5", 0.5s), ("30", 30s))
  expect Lifetime.of(span) is not none

  var picker = Picker.new(Rulebook.from_json(careful_json(written)))
  expect offer(picker, "slip", 0s).best.rule.remember_for == span
  say(edit picker, "slip", 0s)
  expect picker.memory.facts.is_empty()
}
