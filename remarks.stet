// Chooses the hint, line or notice whose conditions best fit the moment, and remembers what it has
// said.

pub module

import ./facts
import ./memory
import ./picker
import ./rulebook
import ./rules
import ./history

pub type Turn = history.Turn

pub type History = history.History

pub type Value = facts.Value
pub type Facts = facts.Facts
pub type Condition = facts.Condition
pub type Change = facts.Change

pub type Weight = rules.Weight
pub type Span = rules.Span
pub type Preference = rules.Preference
pub type Response = rules.Response
pub type Rule = rules.Rule

pub type Rulebook = rulebook.Rulebook
pub type InvalidRule = rulebook.InvalidRule
pub type Mistake = rulebook.Mistake

pub type Picker = picker.Picker
pub type Proposal = picker.Proposal
pub type Candidate = picker.Candidate
pub type Refusal = picker.Refusal
pub type Memory = memory.Memory
