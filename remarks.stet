// Chooses the hint, line or notice whose conditions best fit the moment, and remembers what it has
// said.
//
// Check your rules with `Rulebook.new`, and give the book to a Picker. Its `propose` finds the best
// available response without changing anything, and its `confirm` records that you used it.

pub module

must only panic explicitly

import ./facts
import ./follow_ups
import ./groups
import ./history
import ./memory
import ./picker
import ./rulebook
import ./rules

// Writing rules.
pub type Value = facts.Value
pub type Facts = facts.Facts
pub type Condition = facts.Condition
pub type Change = facts.Change
pub type Lifetime = facts.Lifetime
pub type Weight = rules.Weight
pub type Span = rules.Span
pub type Preference = rules.Preference
pub type FollowUp = rules.FollowUp
pub type Response = rules.Response
pub type Rule = rules.Rule

// Pacing them.
pub type Group = groups.Group
pub type Limit = groups.Limit
pub type Count = groups.Count
pub type Window = groups.Window

// Checking them.
pub type Rulebook = rulebook.Rulebook
pub type InvalidRule = rulebook.InvalidRule
pub type Mistake = rulebook.Mistake

// Choosing a response.
pub type Picker = picker.Picker
pub type Proposal = picker.Proposal
pub type Candidate = picker.Candidate
pub type Refusal = picker.Refusal

// What a picker remembers.
pub type Memory = memory.Memory
pub type History = history.History
pub type Turn = history.Turn
pub type Pending = follow_ups.Pending
