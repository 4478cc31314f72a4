// Chooses the hint, line or notice whose conditions best fit the moment, and remembers what it has
// said.

pub module

import ./facts

pub type Value = facts.Value
pub type Facts = facts.Facts
pub type Condition = facts.Condition
