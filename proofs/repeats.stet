// Laws about one-time entries and cooldowns.

part of proved

// A response is only said again if it isn't one-time, and its cooldown has passed. That goes for
// the proposal's copy of it, and for every copy in the book that's in use by then.
pub fn next_use_of_response(
  edit picker: Picker,
  first: Confirmation,
  steps: [Step],
) -> Confirmation? {
  claim if result is some(next) {
    response = next.proposal.best.response
    not response.once and (response.cooldown == 0s or next.at - first.at >= response.cooldown)
  }

  claim if result is some(next) {
    every occasion: Text {
      every rule in picker.book.rules_for(occasion) {
        every listed in rule.pool {
          if listed.id == first.proposal.best.response.id {
            not listed.once and (listed.cooldown == 0s or next.at - first.at >= listed.cooldown)
          }
        }
      }
    }
  }

  id = first.proposal.best.response.id
  _ = try run(edit picker, :confirm(first))
  for step in steps {
    invariant picker.memory.history.last_said(id) == first.at

    if run(edit picker, step) is some(next) and next.proposal.best.response.id == id {
      prove every occasion: Text {
        every rule in picker.book.rules_for(occasion) {
          every listed in rule.pool { listed.id != id or listed == next.proposal.best.response }
        }
      } by {
        picker.book.ids_agree(occasion, next.proposal.best.rule.occasion)
      }

      return next
    }
  }

  none
}

// The same goes for a rule.
pub fn next_use_of_rule(edit picker: Picker, first: Confirmation, steps: [Step]) -> Confirmation? {
  claim if result is some(next) {
    rule = next.proposal.best.rule
    not rule.once and (rule.cooldown == 0s or next.at - first.at >= rule.cooldown)
  }

  name = first.proposal.best.rule.name
  _ = try run(edit picker, :confirm(first))
  for step in steps {
    invariant picker.memory.history.last_spoken(name) == first.at

    if run(edit picker, step) is some(next) and next.proposal.best.rule.name == name { return next }
  }

  none
}

// The laws above go by the `once` and `cooldown` of the later use. Within one rulebook, those of
// the earlier use bind too: no rule brings back what another gave as one-time, or gives it while it
// cools down. That's so even if other books were used in between.
pub fn is_offered_too_soon(
  book: Rulebook,
  take memory: Memory,
  first: Request,
  steps: [Step],
  later: Request,
) -> Bool {
  claim not result

  var picker = Picker.new(book, memory)
  proposal = ask(picker, first) else return false
  said = proposal.best.response
  spec occasion = proposal.best.rule.occasion
  prove any rule in book.rules_for(occasion) { rule.pool.has(said) }
  if run(edit picker, :confirm(Confirmation { proposal, at: first.at })) is none { return false }

  var last_said = first.at
  for step in steps {
    invariant picker.memory.history.last_said(said.id) == last_said

    if run(edit picker, step) is some(next) and next.proposal.best.response.id == said.id {
      last_said = next.at
    }
  }

  picker = Picker.new(book, picker.memory)
  offer = ask(picker, later) else return false
  var candidates = copy offer.runners_up
  candidates.push(offer.best)
  candidate = candidates.first_where(each => each.response.id == said.id) else return false
  prove book.rules_for(candidate.rule.occasion).has(candidate.rule)
    and picker.is_sound(candidate, later.facts, later.at)
  prove candidate.response == said by { book.ids_agree(occasion, candidate.rule.occasion) }
  said.once or (said.cooldown > 0s and later.at - last_said < said.cooldown)
}
