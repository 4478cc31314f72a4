// Saving a memory, and loading one that's whole or damaged.

import json { Json }
import remarks { Facts, FollowUp, Group, Memory, Picker, Rule, Rulebook, Span, Value }
import ../helpers {
  at, offer, picker_of, ranking, reloaded, rule, say, say_at_times, solo, speaker,
}
import ./sample_books { rules_json }

fn morning() -> Facts {
  Map.of_pairs([("room", :text("hall")), ("hour", :number(9))])
}

fn greeted(after: Duration = 0s) -> Picker {
  var picker = Picker.new(Rulebook.from_json(rules_json))
  best = offer(picker, "enter", after, morning()).best
  expect best.fit == 4 and best.response.text == "Welcome!"
  say(edit picker, "enter", after, morning())
  picker
}

test "one-time responses, follow-ups and cooldowns survive a restart" {
  var picker = reloaded(greeted())
  expect ranking(picker, "enter", 1h, morning()).is_empty()
  expect picker.propose_follow_up(Facts(), at(1s), 0) is none

  reply = picker.propose_follow_up(Facts(), at(1.5s), 0) else panic("it's due")
  picker.confirm(reply, at(2s))
  expect ranking(reloaded(picker), "chat", 61s).is_empty()
  expect ranking(reloaded(picker), "chat", 62s) == ["chat"]
}

test "a memory reads back as it was, whatever the time" (any_time: Moment) {
  forever = Duration.from_seconds(Int.max_value())
  picker = greeted(each(any_time, any_time + forever, any_time - forever) - Moment.epoch())
  expect reloaded(picker).memory == picker.memory
}

test "a one-time response stays spent when its text and its rule are edited" {
  edited = `[{"name":"new","occasion":"enter","pool":[{"id":"welcome","text":"Hi","once":true}]}]`
  picker = Picker.new(Rulebook.from_json(edited), greeted().memory)
  expect ranking(picker, "enter").is_empty()
}

test "a damaged memory is refused" {
  saved = greeted().memory.to_json()
  damaged: Text =
    each(`{}`, saved[..saved.size - 1], saved.replace(`"round_start":1`, `"round_start":2`))
  expect Memory.from_json(damaged) fails json.Error { .. }
}

// What `greeted` leaves at the epoch. Users have saves like this, so it must always be readable.
const greeted_json = """
  \{"facts": \{"visits": 1, "met": true},
   "history": \{"turn": 1,
     "responses": \{"welcome": \{"turn": 1, "at": "1970-01-01T00:00:00.000Z"}},
     "rules": \{"greet": \{"turn": 1, "at": "1970-01-01T00:00:00.000Z", "round_start": 1}}},
   "follow_ups": [\{"follow_up": \{"occasion": "chat", "delay": 1.5},
     "turn": 1, "queued_at": "1970-01-01T00:00:00.000Z"}]}
  """

test "an existing save is read" {
  picker = greeted()
  expect Picker.new(picker.book, Memory.from_json(greeted_json)).memory == picker.memory
}

test "a memory that has lost a field is refused" {
  path: Str = each(
    "facts",
    "history",
    "history.turn",
    "history.responses",
    "history.responses.welcome.turn",
    "history.responses.welcome.at",
    "history.rules",
    "history.rules.greet.turn",
    "history.rules.greet.at",
    "history.rules.greet.round_start",
    "follow_ups",
    "follow_ups.0.follow_up",
    "follow_ups.0.follow_up.occasion",
    "follow_ups.0.follow_up.delay",
    "follow_ups.0.turn",
    "follow_ups.0.queued_at",
  )

  var tree = json.parse(greeted_json).tree()
  expect tree.remove_at(path.split('.').list()) is not none
  expect Memory.from_json(tree.json()) fails json.Error { .. }

  // A Memory inside a user's own save is read like this. Only `from_json` looks for the delay.
  if not path.ends_with("delay") {
    expect json.decode<Memory>(tree.json()) fails json.Error { .. }
  }
}

// A user's own save.
data Game is Json { memory: Memory }

fn read_in_game(memory_json: Str) -> Memory {
  json.decode<Game>("\{\"memory\": {memory_json}}").memory
}

// The path of every object's member in this value, however deep.
fn member_paths(node: json.Node, prefix: Str = "") -> List<Text> {
  var paths = List<Text>()
  if node.as_object() is some(members) {
    for member in members {
      paths.push("{prefix}{member.name}")
      paths.append(member_paths(member.value, "{prefix}{member.name}."))
    }
  }

  if node.as_list() is some(items) {
    for at, item in items.list() { paths.append(member_paths(item, "{prefix}{at}.")) }
  }

  paths
}

fn with_fading_fact() -> Memory {
  warn = Rule { ..rule("warn"), remember: [:set("warned", :flag(true))], remember_for: 30s }
  var picker = picker_of([warn])
  say(edit picker)
  picker.memory
}

// This takes its fields from a new save, so it also covers one that's added later with a default.
test "only the losses that README.md lists go unnoticed" {
  rules = rules_json.replace(`"delay": 1.5}`, `"delay": 1.5, "patience": 9}, "groups": ["voice"]`)
  book = Rulebook.from_json(`{"groups": [{"name": "voice"}], "rules": ` + rules + "}")
  var picker = Picker.new(book, with_fading_fact())
  say(edit picker, "enter", facts: morning())
  saved = json.parse(picker.memory.to_json())

  is_in_game = each(false, true)
  unnoticed = member_paths(saved.root()).filter(path => {
    var tree = saved.tree()
    expect tree.remove_at(path.split('.').list()) is not none
    damaged = tree.json()
    _ = (if is_in_game { read_in_game(damaged) } else { Memory.from_json(damaged) }) catch _ {
      return false
    }

    true
  })

  var expected: List<Text> = [
    "facts.visits",
    "facts.met",
    "history.responses.welcome",
    "history.responses.warn",
    "history.rules.greet",
    "history.rules.warn",
    "history.shared_starts",
    "history.members",
    "history.pool_starts",
    "history.groups",
    "history.groups.voice",
    "follow_ups.0.follow_up.patience",
    "fades",
    "fades.warned",
  ]

  if is_in_game { expected.push("follow_ups.0.follow_up.delay") }
  expect unnoticed.sorted() == expected.sorted()
}

test "a memory with a turn that hasn't come yet is refused" {
  path: Str =
    each("history.responses.welcome.turn", "history.rules.greet.turn", "follow_ups.0.turn")
  var tree = json.parse(greeted_json).tree()
  expect tree.put_at(path.split('.').list(), json.from_int(2))
  expect Memory.from_json(tree.json()) fails json.Error { .. }
}

test "a round that another rule began is saved, and can't begin at an impossible turn" {
  var picker = picker_of([speaker("loud", "a"), speaker("quiet", "a")])
  say_at_times(edit picker, "loud", [0s, 0s])
  expect reloaded(picker).memory == picker.memory
  damaged = picker.memory.to_json().replace(`"quiet":2`, each(`"quiet":0`, `"quiet":3`))
  expect Memory.from_json(damaged) fails json.Error { .. }
}

test "a pool's round can't begin at an impossible turn" {
  saved = greeted().memory.to_json()
  damaged = saved.replace(`["welcome"],1`, each(`["welcome"],0`, `["welcome"],2`))
  expect Memory.from_json(damaged) fails json.Error { .. }
}

test "a saved group has from 1 to 100 times" {
  (count, is_read) = each((0, false), (1, true), (100, true), (101, false))
  times = List.filled_by(count, _ => Moment.epoch())
  saved = Memory.new()
    .to_json()
    .replace(`"turn":0`, `"turn":200`)
    .replace(`"groups":{}`, "\"groups\":\{\"voice\":{json.encode(times)}}")
  expect (json.try_decode<Memory>(saved) is not none) == is_read
}

test "the loss of one of a group's times goes unnoticed, as README.md says" {
  var picker = Picker.new(Rulebook.new([rule("a", "idle", ["g"])], [Group { name: "g" }]))
  say_at_times(edit picker, "idle", [0s, 0s])
  var tree = json.parse(picker.memory.to_json()).tree()
  expect tree.remove_at("history.groups.g.0".split('.').list()) is not none
  expect Memory.from_json(tree.json()) != picker.memory
}

test "any name and any fact read back as they were" (name: Text, any_value: Value) {
  value =
    each(any_value, :number(Int.max_value()), :number(Int.min_value()), :text("1"), :text("true"))
  follow_up = FollowUp { occasion: name }
  named = Rule { ..solo(name), remember: [:set(name, value)], follow_up, groups: [name] }
  var picker = Picker.new(Rulebook.new([named], [Group { name }]))
  say(edit picker, name)
  expect reloaded(picker).memory == picker.memory
}

test "a memory whose count of turns is full refuses to confirm" {
  full = Memory.new().to_json().replace(`"turn":0`, "\"turn\":{Int.max_value()}")
  var picker = Picker.new(Rulebook.from_json(rules_json), Memory.from_json(full))
  expect picker.confirm(offer(picker, "chat"), at(0s)) fails :out_of_turns
}

test "a follow-up reads back exactly, however long it waits" (span: Span) {
  delay: Span = each(span, Duration.from_seconds(Int.max_value()) - 1us)
  follow_up = FollowUp { occasion: "idle", delay, patience: delay }
  var picker = picker_of([Rule { ..rule("a"), follow_up }])
  say(edit picker)
  expect reloaded(picker).memory.follow_ups[0].follow_up == follow_up
}
