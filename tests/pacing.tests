// Groups of rules, as a caller sees them.

import remarks { Facts, FollowUp, Group, Limit, Memory, Picker, Rule, Rulebook }
import ../helpers { at, offer, ranking, reloaded, rule, say, say_at_times }
import ./sample_books { book_json }

const voice = Group { name: "voice", gap: 5s }
const tips = Group { name: "tips", limit: Limit { count: 3, window: 60s } }

fn book_with(extra: [Rule] = [], groups: [Group] = [voice, tips]) -> Rulebook {
  var rules: List<Rule> = [
    rule("ouch", "hit", ["voice"]),
    rule("nice", "kill", ["voice"]),
    rule("tip", "tip", ["tips"]),
  ]
  rules.extend(extra)
  Rulebook.new(rules, groups)
}

fn opens(picker: Picker, group: Str, asked: Duration) -> Duration? {
  picker.group_opens_at(group, at(asked)).map(moment => moment - at(0s))
}

test "a gap starts at the confirmation" {
  var picker = Picker.new(each(book_with(), Rulebook.from_json(book_json)))
  proposal = offer(picker, "hit", 0s)
  expect opens(picker, "voice", 0s) == 0s
  picker.confirm(proposal, at(0s))
  expect opens(picker, "voice", 0s) == 5s and opens(picker, "tips", 0s) == 0s

  picker.confirm(offer(picker, "hit", 5s), at(7s))
  expect opens(picker, "voice", 7s) == 12s
}

test "a limit's window slides" {
  var picker = Picker.new(each(book_with(), Rulebook.from_json(book_json)))
  say_at_times(edit picker, "tip", [0s, 10s])
  expect opens(picker, "tips", 10s) == 10s
  say(edit picker, "tip", 20s)
  expect opens(picker, "tips", 20s) == 60s
  say(edit picker, "tip", 60s)
  expect opens(picker, "tips", 60s) == 70s and opens(picker, "tips", 75s) == 75s
  expect opens(picker, "tops", 60s) is none
}

test "a group opens once both its gap and its window are over" {
  var picker = Picker.new(book_with(groups: [voice, Group { ..tips, gap: 5s }]))
  (third, opening) = each((20s, 60s), (58s, 63s))
  say_at_times(edit picker, "tip", [0s, 10s, third])
  expect opens(picker, "tips", third) == opening
}

test "a group waits for a clock that went back, unless it has no gap and no limit" {
  (group, opening) =
    each((Group { name: "tips", gap: 5s }, 105s), (tips, 100s), (Group { name: "tips" }, 50s))
  var picker = Picker.new(book_with(groups: [voice, group]))
  say(edit picker, "tip", 100s)
  expect opens(picker, "tips", 50s) == opening
  expect ranking(picker, "tip", 50s).is_empty() == (opening > 50s)
}

test "a confirmation counts in the groups of its own rule, and not of one that shares its response" {
  var picker = Picker.new(book_with([Rule { ..rule("ouch", "fall", []), name: "fall" }]))
  say(edit picker, "fall", 0s)
  expect opens(picker, "voice", 0s) == 0s
}

test "an edited limit applies to saved confirmations, even if the group had none then" {
  var picker = Picker.new(book_with(groups: [voice, each(tips, Group { name: "tips" })]))
  say_at_times(edit picker, "tip", [0s, 10s, 20s])
  (limit, opening) = each(
    (Limit { count: 3, window: 60s }, 60s),
    (Limit { count: 2, window: 100s }, 110s),
    (Limit { count: 4, window: 60s }, 20s),
  )

  edited = reloaded(picker, book_with(groups: [voice, Group { ..tips, limit }]))
  expect opens(edited, "tips", 20s) == opening
}

test "a group is remembered while it's out of the book, and an edited gap applies to it" {
  var picker = Picker.new(book_with())
  say(edit picker, "hit", 0s)
  picker = reloaded(picker, Rulebook.new([rule("ouch", "hit", [])]))
  say(edit picker, "hit", 1s)
  expect opens(picker, "voice", 1s) is none

  picker = reloaded(picker, book_with(groups: [Group { ..voice, gap: 9s }, tips]))
  expect opens(picker, "voice", 1s) == 9s
}

test "a save stops growing, and still has enough for the largest limit" {
  var picker = Picker.new(book_with(groups: [voice, Group { name: "tips" }]))
  say_at_times(edit picker, "tip", List.filled_by(100, n => n * 1s))
  size = picker.memory.to_json().size
  say_at_times(edit picker, "tip", List.filled_by(400, n => (100 + n) * 1s))
  expect picker.memory.to_json().size == size

  largest = Group { ..tips, limit: Limit { count: 100, window: 1000s } }
  expect opens(reloaded(picker, book_with(groups: [voice, largest])), "tips", 499s) == 1400s
}

test "a gap silences the whole group until the instant that it ends" {
  var picker = Picker.new(book_with())
  say(edit picker, "hit", 0s)
  expect ranking(picker, "kill", each(0s, 4.999s, 5s - 1us)).is_empty()
  expect ranking(picker, "kill", 5s) == ["nice"]
}

test "a rule that fits worse fills in for a closed group, which has no runner-up either" {
  nice = Rule { ..rule("nice", "kill", ["voice"]), required: [:absent("shame")] }
  rules = [rule("ouch", "hit", ["voice"]), nice, rule("beep", "kill", [])]
  var picker = Picker.new(Rulebook.new(rules, [voice]))
  say(edit picker, "hit", 0s)
  expect ranking(picker, "kill", 4.999s) == ["beep"]
  expect ranking(picker, "kill", 5s) == ["nice", "beep"]
}

test "a group at its limit is silent until the instant that the window has room" {
  var picker = Picker.new(book_with())
  say_at_times(edit picker, "tip", [0s, 10s, 20s])
  expect ranking(picker, "tip", each(20s, 59.999s, 60s - 1us)).is_empty()
  expect ranking(picker, "tip", 60s) == ["tip"]
}

test "a rule in two groups waits for both, and counts in both" {
  groups: List<Text> = each(["voice", "tips"], ["tips", "voice"])
  var picker = Picker.new(book_with([rule("spoken tip", "ask", groups)]))
  say_at_times(edit picker, "tip", [0s, 10s, 20s])
  expect ranking(picker, "ask", 57s).is_empty()
  say(edit picker, "hit", 58s)
  expect ranking(picker, "ask", 62s).is_empty()
  say(edit picker, "ask", 63s)
  expect opens(picker, "voice", 63s) == 68s and opens(picker, "tips", 63s) == 70s
}

test "a proposal is stale while its group is closed, and no longer" {
  var picker = Picker.new(book_with())
  nice = offer(picker, "kill", 0s)
  say(edit picker, "hit", 0s)
  before = picker.memory
  expect picker.confirm(nice, at(0s)) fails :stale
  expect picker.memory == before
  picker.confirm(nice, at(5s))
  expect opens(picker, "voice", 5s) == 10s
}

test "an edit to a group makes a proposal stale only by closing it" {
  var picker = Picker.new(book_with())
  say(edit picker, "hit", 0s)
  nice = offer(picker, "kill", 6s)
  picker = Picker.new(book_with(groups: [Group { ..voice, gap: 7s }, tips]), picker.memory)
  expect picker.confirm(nice, at(6s)) fails :stale
  picker = Picker.new(book_with(groups: [Group { ..voice, gap: 6s }, tips]), picker.memory)
  picker.confirm(nice, at(6s))
}

// "ouch" has been confirmed at 0, and has queued "reply" with a delay of 2.
fn awaiting_reply(patience: Duration, reply: Rule = rule("reply", "reply", ["voice"])) -> Picker {
  follow_up = FollowUp { occasion: "reply", delay: 2s, patience }
  rules = [Rule { ..rule("ouch", "hit", ["voice"]), follow_up }, reply]
  var picker = Picker.new(Rulebook.new(rules, [voice]))
  say(edit picker, "hit", 0s)
  picker
}

fn seconds_with_a_reply(picker: Picker) -> List<Int> {
  List
    .filled_by(10, n => n)
    .filter(n => { picker.propose_follow_up(Facts(), at(n * 1s), 0) is not none })
}

test "a follow-up waits for its group, and its patience keeps running" {
  expect seconds_with_a_reply(awaiting_reply(patience: 3s)) == [5]
  expect seconds_with_a_reply(awaiting_reply(patience: 2s)).is_empty()
}

test "in a save from before groups, every group is open" {
  saved = """
    \{"facts": \{}, "follow_ups": [],
     "history": \{"turn": 1, "shared_starts": \{},
       "responses": \{"ouch": \{"turn": 1, "at": "1970-01-01T00:00:00.000Z"}},
       "rules": \{"ouch": \{"turn": 1, "at": "1970-01-01T00:00:00.000Z", "round_start": 1}}}}
    """
  expect ranking(Picker.new(book_with(), Memory.from_json(saved)), "kill", 1s) == ["nice"]
}

test "a group that would open after the end of time stays closed" {
  forever = Duration.from_seconds(Int.max_value())
  group = each(
    Group { ..voice, gap: forever },
    Group { ..voice, limit: Limit { count: 1, window: forever } },
  )
  var picker = Picker.new(book_with(groups: [group, tips]))
  say(edit picker, "hit", 0s)
  expect ranking(picker, "kill", each(-forever, forever)).is_empty()
  expect picker.group_opens_at("voice", at(each(-forever, 0s))) == at(forever)
}

fn urgent(name: Str, occasion: Str, group: Str) -> Rule {
  Rule { ..rule(name, occasion, [group]), urgent: true }
}

test "an urgent rule speaks within a gap and starts it again, but keeps its own cooldown" {
  var picker =
    Picker.new(book_with([Rule { ..urgent("grenade", "danger", "voice"), cooldown: 30s }]))
  say(edit picker, "hit", 0s)
  say(edit picker, "danger", 1s)
  expect opens(picker, "voice", 1s) == 6s
  expect ranking(picker, "danger", 2s).is_empty()
}

test "an urgent rule speaks beyond a limit, and counts toward it" {
  var picker = Picker.new(book_with([urgent("warning", "danger", "tips")]))
  say_at_times(edit picker, "tip", [0s, 10s, 20s])
  say(edit picker, "danger", 30s)
  expect opens(picker, "tips", 30s) == 70s
}

test "urgency adds nothing to fit" {
  particular = Rule { ..rule("burn", "hit", []), required: [:absent("water")] }
  picker = Picker.new(Rulebook.new([urgent("ouch", "hit", "voice"), particular], [voice]))
  expect ranking(picker, "hit", 0s) == ["burn", "ouch"]
  expect offer(picker, "hit", 0s).runners_up[0].fit == 0
}

test "an urgent answer to a follow-up doesn't wait for its group" {
  picker = awaiting_reply(patience: 2s, reply: urgent("reply", "reply", "voice"))
  expect seconds_with_a_reply(picker) == [2, 3, 4]
}

test "a rule in JSON can be urgent" {
  source = book_json.replace(`["voice"]`, `["voice"], "urgent": true`)
  var picker = Picker.new(Rulebook.from_json(source))
  say_at_times(edit picker, "hit", [0s, 1s])
  expect opens(picker, "voice", 1s) == 6s
}

test "the latest confirmation is the last to be made, even if the clock had gone back" {
  var picker = Picker.new(book_with([urgent("grenade", "danger", "voice")]))
  say(edit picker, "hit", 100s)
  say(edit picker, "danger", 10s)
  expect opens(picker, "voice", 10s) == 15s
}
