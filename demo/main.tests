import system { FakeLog, FakeStdout }

test "whatever the rolls, the same rules win and no line repeats" {
  var stdout = FakeStdout.new()
  code = with Console = edit stdout, Log = FakeLog.new() { main() }
  expect code == 0

  printed = stdout.out.utf8_lossy()
  lines = printed.lines()
  expect Set.of(lines).size == 18
  expect lines.filter(line => not line.starts_with(" ")) == [
    "0s, sun, walk (small talk 0)",
    "60s, rain, walk (rain 1, small talk 0)",
    "120s, rain, walk (small talk 0)",
    "180s, rain, walk (wet ridge 2, rain 1, small talk 0)",
    "200s, rain, slip (told you 3, sympathy 0)",
    "205s, rain, follow-up (apology 0)",
    "240s, rain, walk (rain 1, small talk 0)",
    "260s, rain, slip (sympathy 0)",
    "300s, sun, walk (small talk 0)",
  ]
}

test "the guide only brings up her warning for half a minute" {
  (later, expected) = each((29s, "told you"), (30s, "sympathy"), (7 * 24h, "sympathy"))
  var guide = Picker.new(Rulebook.from_json(guide_rules))
  facts: Facts = Map.of_pairs([("weather", :text("rain")), ("height", :number(2100))])
  start = Moment.epoch()
  guide.confirm(try guide.propose("walk", facts, start, 0), start)
  expect (try guide.propose("slip", facts, start + later, 0)).best.rule.name == expected
}
