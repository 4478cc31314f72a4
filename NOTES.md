# Notes

## What must always hold
1. I'm only offered a response whose rule is for this occasion and has all its required facts. It
   isn't confirmed if they've stopped holding since, through what has been remembered or has faded.
2. A general rule wins only when every better-fitting one is unavailable, and there's silence only
   when every rule that applies is unavailable.
3. A pool is used up before any of its responses repeats, even if rules with that same pool are
   added, renamed or brought back. No rule is offered or confirmed with the response of its pool
   that was said last, while it could give another.
4. A one-time response or rule never returns, and nothing is said again while it's cooling down.
5. A proposal that isn't confirmed changes nothing, and nor does a confirmation that's refused.
6. Whatever I'm offered, I can confirm at once, unless the memory has run out of turns. I can never
   confirm it twice.
7. A confirmation changes only the facts that its rule names, and drops no follow-up unless it
   answers or replaces it, or it has lapsed.
8. A follow-up is never early, and is answered at most once.
9. Unless it's urgent, nothing is offered or confirmed within a group's gap, or beyond its limit.
10. A fact that's remembered for a while is there until its time is up, and missing from then on,
    unless a rule changes it.
11. A save doesn't grow without bound as confirmations mount up.

## Other rules
These are the ones that neither SPEC.md nor README.md gives.

### Rulebooks
- A mistake in the book's groups is reported first, and otherwise one in its earliest rule that has
  any. A rule is checked for its name, a repeated required condition, its pool, its follow-ups, its
  changes, an impossible required condition, its optional conditions and its groups, in that order.
- Conditions are compared as they're written, so two `one_of`s with their values in different orders
  aren't the same condition listed twice.
- A rulebook accepts an unused group, an urgent rule with no groups, and a `remember_for` on a rule
  that sets and adds nothing, where it does nothing.

### Pools and cooldowns
- A pool that's used up is refilled when any rule next says one of its responses, and that one
  counts as dealt. A pool that no rule in the book has keeps its round, and isn't refilled.
- A cooldown runs from the latest confirmation, even if the clock had gone back by then, and is over
  at the instant that it ends.
- Memory keeps the uses of rules and responses that have left the book, in case they come back.

### Proposals
- A proposal may be confirmed after another one was, so that two speakers can overlap, unless it has
  become stale. One from before an earlier save was loaded, or from another picker with the same
  rule, is judged as this picker's own once this memory has as many confirmations.
- Staleness is judged afresh at each confirmation. So a stale proposal can be confirmed once its
  reason has gone, as when its required conditions hold again, or when its response is no longer the
  last of its pool to have been said, and is still available.
- Any edit to a rule, even to a text, makes its proposals stale. Edits to other rules don't, and an
  edit to a group does only by closing it.

### Facts
- A condition's bounds include their ends.
- `add` counts from the remembered value, and ignores a current fact of the same name. If several of
  a rule's additions can't be made, `:cannot_add` names the first.
- A rule decides when a fact fades even if it adds 0 or sets the same value, and the "last" rule to
  do so goes by the order of confirming. Forgetting a fact that has faded counts as changing it.
- A fact that would fade after the last time that a `Moment` can hold never does.

### Follow-ups
- A response's own follow-up is queued in place of its rule's.
- A follow-up that nothing can answer yet stays queued, and holds up no other. Raising its occasion
  with `propose` doesn't answer it. One that has lapsed is dropped at the next confirmation.
- Of two that fall due together, the one that was queued first comes first.

### Groups
- A confirmation counts in the groups that its own rule lists at the time, and not in those of
  another rule that shares its response.
- If the clock goes back, a group waits for it to catch up with its latest confirmation, even if it
  has only a limit, and that has room. One with no gap and no limit is always open.
- Memory keeps a group's confirmations by its name, even if it has no limit or has left the book.

### Saves
- Older saves load. In one from before fading, all facts stay for good, and in one from before
  groups, all groups are open.
