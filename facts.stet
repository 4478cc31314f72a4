// Facts, the conditions that rules put on them, and the changes that rules make to them.

import json { Json }
import time

pub type Value = flag(Bool) | number(Int) | text(Text)
pub Value is Json { tag = :untagged }

// Facts by name.
pub type Facts = Map<Text, Value>

pub type Lifetime = time.Seconds where it > 0s

// When a remembered fact fades. The two aren't added up, since a Moment is clamped at the end of
// time, and the fact would then fade early.
pub data Fade { changed_at: Moment, lifetime: Lifetime }

// By the fact's name. A fact that has none stays for good.
pub type Fades = Map<Text, Fade>

// The remembered facts as they are at one time. Those that have faded are hidden, and not removed,
// since the clock may go back.
pub data Remembered { facts: read Facts, fades: read Fades, now: Moment }

internal fn Remembered.get(self, name: Str) -> read Value? {
  value = try @facts.get(name)
  if @has_faded(name) { none } else { value }
}

internal fn Remembered.has_faded(self, name: Str) -> Bool {
  @fades.get(name) is some(fade) and @now - fade.changed_at >= fade.lifetime
}

// All that conditions can see. A current fact hides a remembered one of the same name.
pub data Known { current: read Facts, remembered: Remembered }

// Just these current facts, with nothing remembered. Only claims and tests use this.
internal fn Known.of(current: Facts) -> Known {
  Known {
    current,
    remembered: Remembered { facts: no_facts, fades: no_fades, now: Moment.epoch() },
  }
}

const no_facts = Facts()
const no_fades = Fades()

fn Known.get(self, name: Str) -> read Value? { @current.get(name) else @remembered.get(name) }

// A test of one fact. A fact that's missing passes only `absent`, and one that isn't a number
// passes no test of its size.
pub type Condition =
  | equals(fact: Text, value: Value)
  | differs(fact: Text, value: Value)
  | one_of(fact: Text, values: List<Value>)
  | at_least(fact: Text, low: Int)
  | at_most(fact: Text, high: Int)
  | between(fact: Text, low: Int, high: Int)
  | present(fact: Text)
  | absent(fact: Text)

internal fn Condition.subject(self) -> Str {
  match self {
    :equals(fact, _) | :differs(fact, _) | :one_of(fact, _) => fact
    :at_least(fact, _) | :at_most(fact, _) | :between(fact, _, _) => fact
    :present(fact) | :absent(fact) => fact
  }
}

internal fn Condition.holds(self, facts: Known) -> Bool {
  match self {
    :equals(fact, value) => facts.get(fact) is some(found) and found == value
    :differs(fact, value) => facts.get(fact) is some(found) and found != value
    :one_of(fact, values) => facts.get(fact) is some(found) and values.has(found)
    :at_least(fact, low) => facts.get(fact) is some(:number(n)) and n >= low
    :at_most(fact, high) => facts.get(fact) is some(:number(n)) and n <= high
    :between(fact, low, high) => facts.get(fact) is some(:number(n)) and low <= n <= high
    :present(fact) => facts.get(fact) is not none
    :absent(fact) => facts.get(fact) is none
  }
}

// False for bounds that are the wrong way around, and for a `one_of` with no values.
internal fn Condition.can_hold(self) -> Bool {
  claim result == @is_satisfiable() by { @satisfy_with(@example()) }

  match self {
    :between(_, low, high) => low <= high
    :one_of(_, values) => not values.is_empty()
    :equals(_, _) | :differs(_, _) | :at_least(_, _) | :at_most(_, _) => true
    :present(_) | :absent(_) => true
  }
}

internal spec fn Condition.is_satisfiable(self) -> Bool {
  any facts: Facts { @holds(Known.of(facts)) }
}

// Facts that satisfy the condition, if any do.
spec fn Condition.example(self) -> Facts {
  match self {
    :equals(fact, value) => only(fact, value)
    :differs(fact, value) => only(fact, :flag(value != :flag(true)))
    :one_of(fact, values) => only(fact, values.first() else :flag(true))
    :at_least(fact, n) | :at_most(fact, n) | :between(fact, n, _) => only(fact, :number(n))
    :present(fact) => only(fact, :flag(true))
    :absent(_) => Facts()
  }
}

// Only proofs use this, but a spec function can't fill a Map.
fn only(fact: Str, value: Value) -> Facts {
  var facts = Facts()
  facts[fact] = value
  facts
}

// Gives the prover a value for the `any` in `is_satisfiable`.
proof fn Condition.satisfy_with(self, facts: Facts) {
  claim if @holds(Known.of(facts)) { @is_satisfiable() }
}

// A change to a remembered fact. `add` counts from 0 if the fact is missing or has faded.
pub type Change = set(fact: Text, value: Value) | add(fact: Text, amount: Int) | forget(fact: Text)

internal fn Change.target(self) -> Str {
  match self {
    :set(fact, _) | :add(fact, _) | :forget(fact) => fact
  }
}

// False for an `add` that would overflow, or whose fact isn't a number.
internal fn Change.can_apply(self, facts: Remembered) -> Bool {
  claim result == @is_possible(facts)

  match self {
    :add(fact, amount) => added(facts, fact, amount) is not none
    :set(_, _) | :forget(_) => true
  }
}

// What it sets or adds to fades after the `lifetime`, or stays for good if there's none.
internal fn Change.apply(
  self,
  edit facts: Facts,
  edit fades: Fades,
  lifetime: Lifetime?,
  now: Moment,
) {
  proved require @is_possible(Remembered { facts, fades, now })

  spec before = Remembered { facts: old facts, fades: old fades, now }

  claim @is_made(lifetime, before, Remembered { facts, fades, now })
  claim every other: Text {
    other == @target() or is_unchanged(other, before, Remembered { facts, fades, now })
  }

  match self {
    :set(fact, value) => facts[fact] = value
    :add(fact, amount) => {
      total = added(Remembered { facts, fades, now }, fact, amount)
      facts[fact] = :number(total else panic("can_apply was checked"))
    }
    :forget(fact) => facts.swap_remove(fact)
  }

  if self is not :forget(_) and lifetime is some(span) {
    fades[@target()] = Fade { changed_at: now, lifetime: span }
  } else {
    fades.swap_remove(@target())
  }
}

fn added(facts: Remembered, fact: Str, amount: Int) -> Int? {
  value = facts.get(fact) else return amount
  if value is :number(n) { n.checked_add(amount) } else { none }
}

internal spec fn Change.is_possible(self, facts: Remembered) -> Bool {
  :add(fact, amount) = self else return true
  match facts.get(fact) {
    none => true
    some(:number(n)) => Int.min_value() <= n + amount <= Int.max_value()
    some(:flag(_) | :text(_)) => false
  }
}

// The fact that this change names is as it should be afterward, and fades when it should.
internal spec fn Change.is_made(
  self,
  lifetime: Lifetime?,
  before: Remembered,
  after: Remembered,
) -> Bool {
  fades_on_time = match after.fades.get(@target()) {
    some(fade) => fade.changed_at == before.now and fade.lifetime == lifetime
    none => lifetime is none
  }

  match self {
    :set(fact, value) => after.facts.get(fact) == value and fades_on_time
    :forget(fact) => not after.facts.has(fact) and not after.fades.has(fact)
    :add(fact, amount) => {
      start = if before.get(fact) is some(:number(n)) { n } else { 0 }
      after.facts.get(fact) is some(:number(total)) and total == start + amount and fades_on_time
    }
  }
}

// Each of the changes has been made, and no other fact has changed.
internal spec fn are_made(
  changes: [Change],
  lifetime: Lifetime?,
  before: Remembered,
  after: Remembered,
) -> Bool {
  (every change in changes { change.is_made(lifetime, before, after) }) and every fact: Text {
    is_unchanged(fact, before, after) or any change in changes { change.target() == fact }
  }
}

// It has the same value, even if it has faded, and fades at the same time.
internal spec fn is_unchanged(fact: Str, before: Remembered, after: Remembered) -> Bool {
  after.facts.get(fact) == before.facts.get(fact)
    and after.fades.get(fact) == before.fades.get(fact)
}
