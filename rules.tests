import ./helpers { flags, rule }
import ./rulebook { Rulebook }

fn Rule.applies_with(self, set: [Str]) -> Bool { @applies(Known.of(flags(set))) }

fn Rule.fit_with(self, set: [Str]) -> i128 { @fit(Known.of(flags(set))) }

test "a rule applies only with all of its required facts" {
  storm = Rule { ..rule("storm"), required: [:present("rain"), :present("wind")] }
  expect storm.applies_with(["rain", "wind", "night"])
  expect not storm.applies_with([each("rain", "wind")])
  expect rule("general").applies_with([])
}

test "fit counts the required facts, and the weights of the optional ones that hold" {
  storm = Rule {
    ..rule("storm"),
    required: [:present("rain"), :absent("roof")],
    optional: [
      Preference { when: :present("wind"), weight: 5 },
      Preference { when: :present("night") },
    ],
  }

  expect storm.applies_with(["rain"])
  expect storm.fit_with(["rain"]) == 2
  expect storm.fit_with(["rain", "night"]) == 3
  expect storm.fit_with(["rain", "night", "wind"]) == 8
}

test "the largest weights add up exactly" {
  heaviest = Preference { when: :absent("x"), weight: Int.max_value() }
  heavy = Rule {
    ..rule("heavy"),
    optional: [heaviest, Preference { ..heaviest, when: :absent("y") }],
  }

  expect Rulebook.new([heavy]) succeeds
  expect heavy.fit_with([]) == i128(Int.max_value()) * 2
}
