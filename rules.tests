import ./helpers { flags, rule }

test "a rule applies only with all of its required facts" {
  storm = Rule { ..rule("storm"), required: [:present("rain"), :present("wind")] }
  expect storm.applies(flags(["rain", "wind", "night"]))
  expect not storm.applies(flags([each("rain", "wind")]))
  expect rule("general").applies(flags([]))
}

test "fit counts the required facts, and the weights of the optional ones that hold" {
  storm = Rule {
    ..rule("storm"),
    required: [:present("rain"), :absent("roof")],
    optional: [
      Preference { when: :present("wind"), weight: 5 },
      Preference { when: :present("night") },
    ],
  }

  expect storm.applies(flags(["rain"]))
  expect storm.fit(flags(["rain"])) == 2
  expect storm.fit(flags(["rain", "night"])) == 3
  expect storm.fit(flags(["rain", "night", "wind"])) == 8
}

test "the largest weights add up exactly" {
  heaviest = Preference { when: :absent("x"), weight: Int.max_value() }
  heavy = Rule { ..rule("heavy"), optional: [heaviest, heaviest] }
  expect heavy.fit(flags([])) == i128(Int.max_value()) * 2
}
