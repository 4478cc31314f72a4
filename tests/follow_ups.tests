// Queuing, answering and canceling follow-ups.

import remarks { Facts, FollowUp, Picker, Response, Rule }
import ../helpers {
  adding, at, line, picker_of, picker_remembering, pool_rule, rule, say, solo, speaker, switch_to,
}

// "idle" asks a question, which has this follow-up. "reply" and "shrug" each have one answer.
fn conversation(follow_up: FollowUp) -> Picker {
  picker_of([
    Rule { ..rule("ask"), follow_up },
    Rule { ..solo("reply"), cooldown: 1m },
    Rule { ..rule("ouch", "hurt"), follow_up: FollowUp { occasion: "shrug", delay: 1s } },
    solo("shrug"),
  ])
}

// Proposes and confirms a follow-up, and returns the response's id, or "-" if there's none.
fn follow(edit picker: Picker, after: Duration) -> Text {
  proposal = picker.propose_follow_up(Facts(), at(after), 0) else return "-"
  picker.confirm(proposal, at(after))
  proposal.best.response.id
}

test "a follow-up comes after its delay, and only once" {
  var picker = conversation(FollowUp { occasion: "reply", delay: 2s })
  expect say(edit picker) == "ask"
  expect [follow(edit picker, 2s - 1us), follow(edit picker, 2s), follow(edit picker, 1h)]
    == ["-", "reply", "-"]
}

test "a follow-up lapses when its patience runs out" {
  var picker = conversation(FollowUp { occasion: "reply", delay: 2s, patience: 3s })
  say(edit picker)
  proposal = picker.propose_follow_up(Facts(), at(5s), 0) else panic("it's just in time")
  expect follow(edit picker, 5s + 1us) == "-"
  expect picker.confirm(proposal, at(6s)) fails :stale

  say(edit picker, "hurt", 6s)
  expect picker.memory.follow_ups.map(pending => pending.follow_up.occasion) == ["shrug"]
}

test "follow-ups come in the order that they fall due, and a blocked one waits aside" {
  var picker = conversation(FollowUp { occasion: "reply", delay: 2s })
  expect [say(edit picker), say(edit picker, "hurt")] == ["ask", "ouch"]
  expect [follow(edit picker, 5s), follow(edit picker, 5s)] == ["shrug", "reply"]

  expect [say(edit picker, after: 10s), say(edit picker, "hurt", 20s)] == ["ask", "ouch"]
  expect [follow(edit picker, 30s), follow(edit picker, 30s), follow(edit picker, 65s)]
    == ["shrug", "-", "reply"]
}

test "of two that fall due together, the one that was queued first comes first" {
  var picker = picker_of([
    Rule { ..speaker("A", "a"), follow_up: FollowUp { occasion: "P", delay: 5s } },
    Rule { ..speaker("B", "b"), follow_up: FollowUp { occasion: "Q", delay: 5s } },
    speaker("P", "p"),
    speaker("Q", "q"),
  ])

  say(edit picker, "A")
  say(edit picker, "B")
  expect picker.propose_follow_up(Facts(), at(5s), 0)?.best.rule.name == "P"
  say(edit picker, "A")
  expect picker.propose_follow_up(Facts(), at(5s), 0)?.best.rule.name == "Q"
}

test "a follow-up whose rule can't add waits aside" {
  var picker = picker_remembering("met", :flag(true), [
    Rule { ..rule("ask"), follow_up: FollowUp { occasion: "x" } },
    Rule { ..rule("ouch", "hurt"), follow_up: FollowUp { occasion: "y", delay: 1s } },
    Rule { ..adding("x", "met", 1), occasion: "x" },
    solo("y"),
  ])

  expect [say(edit picker), say(edit picker, "hurt")] == ["ask", "ouch"]
  expect [follow(edit picker, 5s), follow(edit picker, 5s)] == ["y", "-"]
  expect picker.memory.follow_ups.map(pending => pending.follow_up.occasion) == ["x"]
}

test "a follow-up waits while the book has no rule for it" {
  var picker = conversation(FollowUp { occasion: "reply" })
  expect say(edit picker) == "ask"
  switch_to(edit picker, [rule("b")])
  expect [follow(edit picker, 1s), say(edit picker, after: 1s)] == ["-", "b"]
  switch_to(edit picker, [rule("back", "reply")])
  expect follow(edit picker, 2s) == "back"
}

test "a newer follow-up for an occasion replaces the one that's waiting" {
  var picker = conversation(FollowUp { occasion: "shrug", delay: 2s })
  expect [say(edit picker), say(edit picker, after: 1s)] == ["ask", "ask"]
  expect [follow(edit picker, 2s), follow(edit picker, 3s), follow(edit picker, 3s)]
    == ["-", "shrug", "-"]
}

test "a canceled follow-up can't be answered" {
  var picker = conversation(FollowUp { occasion: "reply" })
  say(edit picker)
  proposal = picker.propose_follow_up(Facts(), at(0s), 0) else panic("it's due")
  expect picker.cancel_follow_up("reply")
  expect not picker.cancel_follow_up("reply")
  expect picker.confirm(proposal, at(0s)) fails :stale
}

test "canceling or answering a follow-up leaves the others waiting" {
  var picker = conversation(FollowUp { occasion: "reply" })
  expect [say(edit picker), say(edit picker, "hurt")] == ["ask", "ouch"]
  shrug = picker.memory.follow_ups[1]
  if each(true, false) {
    expect picker.cancel_follow_up("reply")
  } else {
    expect follow(edit picker, 0s) == "reply"
  }

  expect picker.memory.follow_ups == [shrug]
}

test "raising a follow-up's occasion doesn't answer it" {
  var picker = conversation(FollowUp { occasion: "shrug" })
  expect [say(edit picker), say(edit picker, "shrug"), follow(edit picker, 0s)]
    == ["ask", "shrug", "shrug"]
}

test "the roll chooses among the answers to a follow-up" {
  var picker = picker_of([
    Rule { ..rule("ask"), follow_up: FollowUp { occasion: "reply" } },
    Rule { ..pool_rule("one", [line("a"), line("b")]), occasion: "reply" },
    Rule { ..pool_rule("two", [line("c"), line("d")]), occasion: "reply" },
  ])

  expect say(edit picker) == "ask"
  var counts = Map<Text, Int>()
  for roll in 0..1000 {
    proposal = picker.propose_follow_up(Facts(), at(0s), roll) else panic("it's due")
    counts.increment(proposal.best.response.id)
  }

  expect counts.size == 4 and counts.all((_, count) => 200 < count < 300)
}

test "a response's own follow-up overrides its rule's, and follow-ups can chain" {
  ask = Response { ..line("ask"), follow_up: FollowUp { occasion: "reply" } }
  again = FollowUp { occasion: "idle" }
  var picker = picker_of([
    Rule { ..pool_rule("ask", [ask]), follow_up: again },
    Rule { ..solo("reply"), follow_up: again },
  ])

  expect [say(edit picker), follow(edit picker, 0s), follow(edit picker, 0s)]
    == ["ask", "reply", "ask"]
}
