import json
import remarks { Facts, FollowUp, InvalidRule, Memory, Picker, Response, Rule, Rulebook, Span }

const rules_json = """
  [
    \{"name": "greet", "occasion": "enter",
     "required": [\{"equals": ["room", "hall"]}, \{"absent": "busy"}],
     "optional": [\{"when": \{"between": ["hour", 6, 11]}, "weight": 2}],
     "pool": [\{"id": "welcome", "text": "Welcome!", "once": true}],
     "remember": [\{"add": ["visits", 1]}, \{"set": ["met", true]}],
     "follow_up": \{"occasion": "chat", "delay": 1.5}},
    \{"name": "chat", "occasion": "chat", "cooldown": 60,
     "pool": [\{"id": "weather", "text": "Nice day."}]}
  ]
  """

fn morning() -> Facts {
  Map.of_pairs([("room", :text("hall")), ("hour", :number(9))])
}

fn restarted(picker: Picker) -> Picker {
  Picker.new(picker.book, Memory.from_json(picker.memory.to_json()))
}

fn greeted(now: Moment) -> Picker {
  var picker = Picker.new(Rulebook.from_json(rules_json))
  proposal = picker.propose("enter", morning(), now, 0) else panic("the greeting applies")
  expect proposal.best.fit == 4 and proposal.best.response.text == "Welcome!"
  picker.confirm(proposal, now)
  picker
}

test "one-time responses, follow-ups and cooldowns survive a restart" {
  start = Moment.epoch()
  var picker = restarted(greeted(start))
  expect picker.propose("enter", morning(), start + 1h, 0) is none
  expect picker.propose_follow_up(Facts(), start + 1s, 0) is none

  reply = picker.propose_follow_up(Facts(), start + 1.5s, 0) else panic("it's due")
  picker.confirm(reply, start + 2s)
  expect restarted(picker).propose("chat", Facts(), start + 61s, 0) is none
  expect restarted(picker).propose("chat", Facts(), start + 62s, 0) is not none
}

test "a memory reads back as it was, whatever the time" (any_time: Moment) {
  forever = Duration.from_seconds(Int.max_value())
  picker = greeted(each(any_time, any_time + forever, any_time - forever))
  expect restarted(picker).memory == picker.memory
}

test "a one-time response stays spent when its text and its rule are edited" {
  edited = `[{"name":"new","occasion":"enter","pool":[{"id":"welcome","text":"Hi","once":true}]}]`
  picker = Picker.new(Rulebook.from_json(edited), greeted(Moment.epoch()).memory)
  expect picker.propose("enter", Facts(), Moment.epoch(), 0) is none
}

test "a mistake in the rules is refused" {
  (right, wrong) = each(
    (`"once"`, `"onec"`),
    (`: 60`, `: -60`),
    (`"weight": 2`, `"weight": -2`),
    (`"hall"`, `0.5`),
  )
  expect Rulebook.from_json(rules_json.replace(right, wrong)) fails json.Error { .. }
}

test "rules from JSON are checked like any others" {
  expect Rulebook.from_json(`[{"name":"a","occasion":"idle","pool":[]}]`) fails InvalidRule {
    rule: "a",
    mistake: :empty_pool,
  }
}

test "a damaged memory is refused" {
  saved = greeted(Moment.epoch()).memory.to_json()
  damaged: Text =
    each(`{}`, saved[..saved.size - 1], saved.replace(`"round_start":1`, `"round_start":2`))
  expect Memory.from_json(damaged) fails json.Error { .. }
}

test "a memory whose count of turns is full refuses to confirm" {
  full = Memory.new().to_json().replace(`"turn":0`, "\"turn\":{Int.max_value()}")
  var picker = Picker.new(Rulebook.from_json(rules_json), Memory.from_json(full))
  proposal = picker.propose("chat", Facts(), Moment.epoch(), 0) else panic("it always applies")
  expect picker.confirm(proposal, Moment.epoch()) fails :out_of_turns
}

test "a follow-up reads back exactly, however long it waits" (span: Span) {
  delay: Span = each(span, Duration.from_seconds(Int.max_value()) - 1us)
  follow_up = FollowUp { occasion: "idle", delay, patience: delay }
  pool: List<Response> = [Response { id: "a", text: "" }]
  var picker = Picker.new(Rulebook.new([Rule { name: "a", occasion: "idle", pool, follow_up }]))
  proposal = picker.propose("idle", Facts(), Moment.epoch(), 0) else panic("it always applies")
  picker.confirm(proposal, Moment.epoch())
  expect restarted(picker).memory.follow_ups[0].follow_up == follow_up
}
