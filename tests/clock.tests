// What README.md says about a game's own clock, and about one that's wrong.

import json { Json }
import remarks { Facts, FollowUp, Group, Memory, Picker, Rule, Rulebook, Span }
import ../helpers { at, say, solo }

data Save is Json { clock: Moment, memory: Memory }

fn book_with(extra: [Rule] = []) -> Rulebook {
  warn = Rule {
    ..solo("warn"),
    cooldown: 10s,
    remember: [:set("warned", :flag(true))],
    remember_for: 30s,
    follow_up: FollowUp { occasion: "nag", delay: 20s },
    groups: ["voice"],
  }

  Rulebook.new([warn, solo("nag"), solo("reply")] + extra, [Group { name: "voice", gap: 5s }])
}

fn asking(patience: Span?) -> Rule {
  Rule { ..solo("ask"), follow_up: FollowUp { occasion: "reply", delay: 5s, patience } }
}

fn follow_up(picker: Picker, now: Moment) -> Text? {
  picker.propose_follow_up(Facts(), now, 0)?.best.rule.name
}

fn saved_after_two_hours() -> Save {
  var picker = Picker.new(book_with())
  say(edit picker, "warn", 7200s)
  json.decode<Save>(json.encode(Save { clock: at(7300s), memory: picker.memory }))
}

// All that "warn" started at 7,200 waits for the clock to get there.
fn expect_to_be_waiting(picker: Picker, now: Moment) {
  expect picker.remembered_facts(now).has("warned")
  expect picker.group_opens_at("voice", now) == at(7205s)
  expect picker.propose("warn", Facts(), at(7209s), 0) is none
  expect follow_up(picker, now) is none and follow_up(picker, at(7220s)) == "nag"
}

test "a loaded game goes on where it was, if its clock does" {
  save = saved_after_two_hours()
  picker = Picker.new(book_with(), save.memory)
  now = save.clock
  expect not picker.remembered_facts(now).has("warned")
  expect picker.group_opens_at("voice", now) == now
  expect picker.propose("warn", Facts(), now, 0) is not none
  expect follow_up(picker, now) == "nag"
}

test "a clock that restarts has to catch up with the save" {
  expect_to_be_waiting(Picker.new(book_with(), saved_after_two_hours().memory), at(0s))
}

test "a confirmation with the clock ahead runs from then, and drops what had lapsed by then" {
  fall = Rule { ..solo("fall"), remember: [:add("falls", 1)], remember_for: 10s }
  var picker = Picker.new(book_with([asking(30s), fall]))
  say(edit picker, "ask", 0s)
  say(edit picker, "fall", 0s)
  expect follow_up(picker, at(5s)) == "reply"

  say(edit picker, "warn", 7200s)
  expect_to_be_waiting(picker, at(5s))
  expect picker.remembered_facts(at(5s)).has("falls")
}

test "a patience of 0 lasts for one instant, and none lasts for good" {
  (patience, expected) =
    each<(Span?, [Bool; 4])>((0s, [false, true, false, false]), (none, [false, true, true, true]))

  var picker = Picker.new(book_with([asking(patience)]))
  say(edit picker, "ask", 0s)
  ticks = [4.992s, 5s, 5.008s, 1_000_000s]
  expect ticks.map(tick => follow_up(picker, at(tick)) == "reply") == expected
}
