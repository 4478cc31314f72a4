// Facts, the conditions that rules put on them, and the changes that rules make to them.

import json { Json }

pub type Value = flag(Bool) | number(Int) | text(Text)
pub Value is Json { tag = :untagged }

// Facts by name.
pub type Facts = Map<Text, Value>

// All that conditions can see. A current fact hides a remembered one of the same name.
pub data Known { current: read Facts, remembered: read Facts }

fn Known.get(self, name: Str) -> read Value? { @current.get(name) else @remembered.get(name) }

// A test of one fact. A fact that's missing passes only `absent`, and one that isn't a number
// passes no test of its size.
pub type Condition =
  | equals(fact: Text, value: Value)
  | differs(fact: Text, value: Value)
  | one_of(fact: Text, values: List<Value>)
  | at_least(fact: Text, low: Int)
  | at_most(fact: Text, high: Int)
  | between(fact: Text, low: Int, high: Int)
  | present(fact: Text)
  | absent(fact: Text)

internal fn Condition.subject(self) -> Str {
  match self {
    :equals(fact, _) | :differs(fact, _) | :one_of(fact, _) => fact
    :at_least(fact, _) | :at_most(fact, _) | :between(fact, _, _) => fact
    :present(fact) | :absent(fact) => fact
  }
}

internal fn Condition.holds(self, facts: Known) -> Bool {
  match self {
    :equals(fact, value) => facts.get(fact) is some(found) and found == value
    :differs(fact, value) => facts.get(fact) is some(found) and found != value
    :one_of(fact, values) => facts.get(fact) is some(found) and values.has(found)
    :at_least(fact, low) => facts.get(fact) is some(:number(n)) and n >= low
    :at_most(fact, high) => facts.get(fact) is some(:number(n)) and n <= high
    :between(fact, low, high) => facts.get(fact) is some(:number(n)) and low <= n <= high
    :present(fact) => facts.get(fact) is not none
    :absent(fact) => facts.get(fact) is none
  }
}

// False for bounds that are the wrong way around, and for a `one_of` with no values.
internal fn Condition.can_hold(self) -> Bool {
  claim result == @is_satisfiable() by { @satisfy_with(@example()) }

  match self {
    :between(_, low, high) => low <= high
    :one_of(_, values) => not values.is_empty()
    :equals(_, _) | :differs(_, _) | :at_least(_, _) | :at_most(_, _) => true
    :present(_) | :absent(_) => true
  }
}

internal spec fn Condition.is_satisfiable(self) -> Bool {
  any facts: Facts { @holds(Known { current: facts, remembered: facts }) }
}

// Facts that satisfy the condition, if any do.
spec fn Condition.example(self) -> Facts {
  match self {
    :equals(fact, value) => only(fact, value)
    :differs(fact, value) => only(fact, :flag(value != :flag(true)))
    :one_of(fact, values) => only(fact, values.first() else :flag(true))
    :at_least(fact, n) | :at_most(fact, n) | :between(fact, n, _) => only(fact, :number(n))
    :present(fact) => only(fact, :flag(true))
    :absent(_) => Facts()
  }
}

// Only proofs use this, but a spec function can't fill a Map.
fn only(fact: Str, value: Value) -> Facts {
  var facts = Facts()
  facts[fact] = value
  facts
}

// Gives the prover a value for the `any` in `is_satisfiable`.
proof fn Condition.satisfy_with(self, facts: Facts) {
  claim if @holds(Known { current: facts, remembered: facts }) { @is_satisfiable() }
}

// A change to a remembered fact. `add` counts from 0 if the fact isn't remembered yet.
pub type Change = set(fact: Text, value: Value) | add(fact: Text, amount: Int) | forget(fact: Text)

internal fn Change.target(self) -> Str {
  match self {
    :set(fact, _) | :add(fact, _) | :forget(fact) => fact
  }
}

// False for an `add` that would overflow, or whose fact isn't a number.
internal fn Change.can_apply(self, facts: Facts) -> Bool {
  claim result == @is_possible(facts)

  match self {
    :add(fact, amount) => added(facts, fact, amount) is not none
    :set(_, _) | :forget(_) => true
  }
}

internal fn Change.apply(self, edit facts: Facts) {
  proved require @is_possible(facts)

  claim @is_made(old facts, facts)
  claim every other: Text {
    other == @target() or facts.get(other) == (old facts).get(other)
  }

  match self {
    :set(fact, value) => facts[fact] = value
    :add(fact, amount) => {
      facts[fact] = :number(added(facts, fact, amount) else panic("can_apply was checked"))
    }
    :forget(fact) => facts.swap_remove(fact)
  }
}

fn added(facts: Facts, fact: Str, amount: Int) -> Int? {
  value = facts.get(fact) else return amount
  if value is :number(n) { n.checked_add(amount) } else { none }
}

internal spec fn Change.is_possible(self, facts: Facts) -> Bool {
  :add(fact, amount) = self else return true
  match facts.get(fact) {
    none => true
    some(:number(n)) => Int.min_value() <= n + amount <= Int.max_value()
    some(:flag(_) | :text(_)) => false
  }
}

// The fact that this change names is as it should be afterward.
internal spec fn Change.is_made(self, before: Facts, after: Facts) -> Bool {
  match self {
    :set(fact, value) => after.get(fact) == value
    :forget(fact) => not after.has(fact)
    :add(fact, amount) => {
      start = if before.get(fact) is some(:number(n)) { n } else { 0 }
      after.get(fact) is some(:number(total)) and total == start + amount
    }
  }
}

// Each of the changes has been made, and no other fact has changed.
internal spec fn are_made(changes: [Change], before: Facts, after: Facts) -> Bool {
  (every change in changes { change.is_made(before, after) }) and every fact: Text {
    after.get(fact) == before.get(fact) or any change in changes { change.target() == fact }
  }
}
