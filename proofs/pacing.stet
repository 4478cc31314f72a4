// Laws about groups.

part of proved

// A listener notes the time of every confirmation in a group, after those that the memory starts
// with, and forgets none. The memory, which keeps only the latest, agrees with the listener on
// whether the group is open, whatever gap and limit it's given by then.
pub fn times_heard(edit picker: Picker, name: Str, steps: [Step]) -> List<Moment> {
  claim every group: Group {
    every now: Moment {
      group.is_open(picker.memory.history.group_uses(name), now) == group.is_open(result, now)
    }
  }

  var heard = copy picker.memory.history.group_uses(name)
  for step in steps {
    invariant picker.memory.history.group_uses(name) == heard[max(0, heard.size - promised_uses)..]

    next = run(edit picker, step) else continue
    if next.proposal.best.rule.groups.has(name) { heard.push(next.at) }
  }

  heard
}

// After any session, no rule that isn't urgent is offered while the listener finds one of its
// groups closed, even as a runner-up.
pub fn is_offered_while_closed(
  edit picker: Picker,
  name: Str,
  steps: [Step],
  request: Request,
) -> Bool {
  claim not result

  heard = times_heard(edit picker, name, steps)
  offer = ask(picker, request) else return false
  group = picker.book.group(name) else return false
  if group.wait(heard, request.at) == 0s { return false }
  is_bound_by(offer.best.rule, name) or offer.runners_up.any(each => is_bound_by(each.rule, name))
}

// Nor is it confirmed, wherever the proposal came from.
pub fn is_confirmed_while_closed(
  edit picker: Picker,
  name: Str,
  steps: [Step],
  last: Confirmation,
) -> Bool {
  claim not result

  heard = times_heard(edit picker, name, steps)
  group = picker.book.group(name) else return false
  if group.wait(heard, last.at) == 0s or not is_bound_by(last.proposal.best.rule, name) {
    return false
  }

  run(edit picker, :confirm(last)) is not none
}

fn is_bound_by(rule: Rule, group_name: Str) -> Bool {
  rule.groups.has(group_name) and not rule.urgent
}

// The times at which a group's rules speak, until an urgent one does. Whatever the clock does, no
// two are closer than the gap, and no window has more than the count. This doesn't rely on what
// "open" means.
pub fn times_until_urgent(edit picker: Picker, group: Group, steps: [Step]) -> List<Moment> {
  // The book's edits leave this group alone.
  require picker.book.group(group.name) == group
  require every step in steps {
    if step is :switch_to(next) { next.group(group.name) == group }
  }

  claim is_paced(result, group)

  var heard = List<Moment>()
  for step in steps {
    invariant picker.book.group(group.name) == group
    invariant is_paced(heard, group)
    invariant every back in 1..=min(heard.size, promised_uses) {
      uses = picker.memory.history.group_uses(group.name)
      back <= uses.size and uses[uses.size - back] == heard[heard.size - back]
    }

    next = run(edit picker, step) else continue
    rule = next.proposal.best.rule
    if not rule.groups.has(group.name) { continue }
    if rule.urgent { return heard }
    heard.push(next.at)
  }

  heard
}

spec fn is_paced(times: [Moment], group: Group) -> Bool {
  (group.gap == 0s and group.limit is none) or every later in 0..times.size {
    every earlier in 0..later {
      apart = times[later].micros() - times[earlier].micros()
      apart >= group.gap.micros()
        and if group.limit is some(limit) {
          later - earlier < limit.count or apart >= limit.window.micros()
        } else {
          true
        }
    }
  }
}
