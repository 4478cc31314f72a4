// Groups of rules, as a caller sees them.

import json
import remarks { InvalidRule, Rulebook }

const book_json = """
  \{"groups": [\{"name": "voice", "gap": 5},
              \{"name": "tips", "limit": \{"count": 3, "window": 60}}],
   "rules": [
     \{"name": "ouch", "occasion": "hit", "groups": ["voice"],
      "pool": [\{"id": "ouch", "text": "Ouch!"}]},
     \{"name": "tip", "occasion": "tip", "groups": ["tips"],
      "pool": [\{"id": "tip", "text": "Press H to heal."}]}]}
  """

test "a book in JSON is a list or an object, whatever comes before it" {
  prefix: Str = each("", " \t\r\n", "\u{feff}", "\u{feff}\n")
  list = `[{"name": "ouch", "occasion": "hit", "pool": [{"id": "ouch", "text": "Ouch!"}]}]`
  source: Text = each(list, "\{\"rules\": {list}}", book_json)
  expect Rulebook.from_json("{prefix}{source}").rules_for("hit").map(rule => rule.name) == ["ouch"]
}

test "a group in JSON with a bad number or field is refused, with its place" {
  (right, wrong, path) = each(
    (`"gap": 5`, `"gap": -0.000001`, "groups[0].gap"),
    (`"gap": 5`, `"gaps": 5`, "groups[0].gaps"),
    (`"count": 3`, `"count": 0`, "groups[1].limit.count"),
    (`"count": 3`, `"count": 101`, "groups[1].limit.count"),
    (`"count": 3, `, "", "groups[1].limit.count"),
    (`"window": 60`, `"window": 0`, "groups[1].limit.window"),
    (`"window": 60`, `"window": -60`, "groups[1].limit.window"),
    (`"window": 60`, `"window": 60, "burst": 1`, "groups[1].limit.burst"),
    (`{"groups"`, `{"group"`, "group"),
    (`"groups": ["voice"]`, `"group": ["voice"]`, "rules[0].group"),
  )

  _ = Rulebook.from_json(book_json.replace(right, wrong)) catch json.Error(error) {
    expect error.path == path
    return
  }

  panic("it should be refused")
}

test "the ends of each range are accepted" {
  (usual, extreme) = each(
    (`"count": 3`, `"count": 1`),
    (`"count": 3`, `"count": 100`),
    (`"window": 60`, `"window": 0.000001`),
    (`"gap": 5`, `"gap": 0`),
  )

  expect Rulebook.from_json(book_json.replace(usual, extreme)).rules_for("tip").size == 1
}

test "the names of groups in JSON are checked like any others" {
  expect Rulebook.from_json(
    book_json.replace(`"name": "tips"`, `"name": "voice"`)
  ) fails InvalidRule { rule: "", mistake: :duplicate_group_name("voice") }
  expect Rulebook.from_json(book_json.replace(`["voice"]`, `["vioce"]`)) fails InvalidRule {
    rule: "ouch",
    mistake: :unknown_group("vioce"),
  }

  expect Rulebook.from_json(
    book_json.replace(`["voice"]`, `["voice", "voice"]`)
  ) fails InvalidRule { rule: "ouch", mistake: :duplicate_group("voice") }
}
