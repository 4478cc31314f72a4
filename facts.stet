// Facts, and the conditions that rules put on them.

pub type Value = flag(Bool) | number(Int) | text(Text)

// Facts by name.
pub type Facts = Map<Text, Value>

// A test of one fact. A fact that's missing passes only `absent`, and one that isn't a number
// passes no test of its size.
pub type Condition =
  | equals(fact: Text, value: Value)
  | differs(fact: Text, value: Value)
  | one_of(fact: Text, values: List<Value>)
  | at_least(fact: Text, low: Int)
  | at_most(fact: Text, high: Int)
  | between(fact: Text, low: Int, high: Int)
  | present(fact: Text)
  | absent(fact: Text)

internal fn Condition.holds(self, facts: Facts) -> Bool {
  match self {
    :equals(fact, value) => facts.get(fact) is some(found) and found == value
    :differs(fact, value) => facts.get(fact) is some(found) and found != value
    :one_of(fact, values) => facts.get(fact) is some(found) and values.has(found)
    :at_least(fact, low) => facts.get(fact) is some(:number(n)) and n >= low
    :at_most(fact, high) => facts.get(fact) is some(:number(n)) and n <= high
    :between(fact, low, high) => facts.get(fact) is some(:number(n)) and low <= n <= high
    :present(fact) => facts.get(fact) is not none
    :absent(fact) => facts.get(fact) is none
  }
}
