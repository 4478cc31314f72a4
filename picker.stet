// Chooses among the rules of a rulebook.

import random
import ./facts { Facts }
import ./rulebook { Rulebook }
import ./rules { Response, Rule }

// An available rule, how well it fits, and the response that it would give.
pub data Candidate { rule: Frozen<Rule>, fit: i128, response: Response }

// The runners-up are all the other available rules that apply, best first.
pub type Proposal { pub readonly best: Candidate, pub readonly runners_up: List<Candidate> }

pub type Picker { pub readonly book: Rulebook }

pub fn Picker.new(take book: Rulebook) -> Picker { Picker { book } }

// Proposes the best available response, or none if there isn't one. `roll` is any random number,
// which settles ties between rules and chooses within a pool.
pub fn Picker.propose(self, occasion: Str, facts: Facts, roll: Int) -> Proposal? {
  spec rules = @book.rules_for(occasion)

  claim (result is none) == every rule in rules { not rule.applies(facts) }
  claim if result is some(proposal) {
    rules.has(proposal.best.rule) and proposal.best.is_sound(facts)
  }

  // No rule that could have answered fits better than the winner.
  claim if result is some(proposal) {
    every rule in rules {
      if rule.applies(facts) { rule.fit(facts) <= proposal.best.fit }
    }
  }

  var rng = random.new(roll)
  var ranked = @candidates(@book.rules_for(occasion), facts, edit rng)
  if ranked.is_empty() { return none }
  rank(edit ranked, edit rng)
  best = ranked.remove(0)
  Proposal { best, runners_up: ranked }
}

// Returns a candidate for each of the rules that can answer.
fn Picker.candidates(
  self,
  rules: [Frozen<Rule>],
  facts: Facts,
  edit rng: random.Rng,
) -> List<Candidate> {
  claim every candidate in result { rules.has(candidate.rule) and candidate.is_sound(facts) }
  claim every rule in rules {
    if rule.applies(facts) {
      any candidate in result { candidate.rule == rule }
    }
  }

  var found = List<Candidate>()
  for rule in rules {
    if not rule.applies(facts) { continue }
    response = rng.choice(rule.pool) else panic("a rulebook has no empty pool")
    found.push(Candidate { rule, fit: rule.fit(facts), response })
  }

  found
}

// Puts the best fit first. The sort is stable, so ties stay in the shuffle's order.
fn rank(edit candidates: List<Candidate>, edit rng: random.Rng) {
  claim is_permutation(candidates, old candidates)
  claim is_best_first(candidates)

  rng.shuffle(edit candidates)
  candidates.sort_with((a, b) => a.fit > b.fit)
}

spec fn is_best_first(candidates: [Candidate]) -> Bool {
  every i in 0..candidates.size {
    every j in 0..i { candidates[j].fit >= candidates[i].fit }
  }
}

spec fn Candidate.is_sound(self, facts: Facts) -> Bool {
  @rule.applies(facts) and @fit == @rule.fit(facts) and @rule.pool.has(@response)
}
