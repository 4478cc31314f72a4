// Whether the condition holds when the fact "x" has this value, or is missing.
fn holds_for(condition: Condition, x: Value?) -> Bool {
  var facts = Facts()
  if x is some(value) { facts["x"] = value }
  condition.holds(Known.of(facts))
}

test "values are equal only if they're of the same kind" {
  expect holds_for(:equals("x", :number(1)), :number(1))
  expect not holds_for(:differs("x", :number(1)), :number(1))

  other: Value = each(:number(2), :text("1"), :flag(true))
  expect not holds_for(:equals("x", :number(1)), other)
  expect holds_for(:differs("x", :number(1)), other)
}

test "one_of takes any of its values" {
  wet = Condition.one_of("x", [:text("rain"), :text("snow")])
  expect holds_for(wet, :text(each("rain", "snow")))
  expect not holds_for(wet, :text("sun"))
  expect not holds_for(:one_of("x", []), :text("sun"))
}

test "bounds include their ends" {
  n = each(0..=4)
  expect holds_for(:at_least("x", 3), :number(n)) == [3, 4].has(n)
  expect holds_for(:at_most("x", 1), :number(n)) == [0, 1].has(n)
  expect holds_for(:between("x", 1, 3), :number(n)) == [1, 2, 3].has(n)
}

test "only a number is within bounds" {
  bound: Condition = each(:at_least("x", 0), :at_most("x", 9), :between("x", 0, 9))
  expect not holds_for(bound, :text("1"))
  expect not holds_for(bound, :flag(true))
}

test "a false flag is present" {
  expect holds_for(:present("x"), :flag(false))
  expect not holds_for(:absent("x"), :flag(false))
}

test "a missing fact passes only absent" (condition: Condition) {
  expect holds_for(condition, none) == (condition is :absent(_))
}
