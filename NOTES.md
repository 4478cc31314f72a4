# Notes

## Open questions
- If a rule's pool is edited to match another's, should it join that round? The ticket says that an
  edited rule goes on with its own, so it does, and the two may then repeat each other's responses.

## What must always hold
1. I'm only offered a response whose rule is for this occasion and has all its required facts.
2. A general rule wins only when every better-fitting one is unavailable, and there's silence only
   when every rule that applies is unavailable.
3. A pool is used up before any of its responses repeats, even if rules with that same pool are
   added, renamed or brought back.
4. A one-time response or rule never returns.
5. Nothing is said again while it's cooling down.
6. A proposal that isn't confirmed changes nothing, and nor does a confirmation that's refused.
7. A follow-up is never early, and is answered at most once.
8. A proposal is confirmed at most once.
9. A confirmation changes only the facts that its rule names, and drops no follow-up unless it
   answers or replaces it, or it has lapsed.
10. Whatever I'm offered, I can confirm at once, unless the memory has run out of turns.
11. Nothing is confirmed whose required conditions have stopped holding through what has been
    remembered, or has faded, since it was proposed.
12. Unless it's urgent, nothing is offered or confirmed within a group's gap, or beyond its limit.
13. A save doesn't grow without bound as confirmations mount up.
14. A fact that's remembered for a while is there until its time is up, and missing from then on,
    unless a rule changes it.
15. If I don't use `remember_for`, I build my books as before, and get the same proposals for the
    same rolls, unless a rule joins a pool's round, a confirmation would break 16, or a rule lists
    an optional condition twice.
16. No rule is offered or confirmed with the response of its pool that was said last, while it could
    give another.

## Other rules
- Fit is 1 for each required condition, plus the weight of each optional one that holds. So "health
  is at most 10" only ties with "health is at most 50", unless the narrower rule lists both, and a
  heavy optional fact can outweigh several required ones.
- A pool waits for its last unused response to cool down, and its rule is unavailable until then.
- Where pools only overlap, each rule goes by its own. So one whose pool is used up may repeat a
  shared response before the other's is.
- A proposal that's stale because its response was said last can be confirmed once another of its
  pool has been said, if the response is still available.
- A pool that's used up is refilled when any rule next says one of its responses, and that one
  counts as dealt. A pool that no rule in the book has keeps its round, and isn't refilled.
- If the clock goes back, cooldowns and follow-ups wait for it to catch up. What has no cooldown
  stays available.
- A cooldown is over at the instant that it ends. Bounds include their ends, and so does a patience.
- A response's own follow-up is queued in place of its rule's.
- A newer follow-up replaces the one that's waiting for its occasion.
- A follow-up that nothing can answer yet stays queued, and holds up no other. Raising its occasion
  with `propose` doesn't answer it. One that has lapsed is dropped at the next confirmation. Of two
  that fall due together, the one that was queued first comes first.
- `add` counts from the remembered value, or from 0 if that's missing or has faded, and ignores a
  current fact of the same name.
- Each fact that a rule sets or adds to fades its `remember_for` after the confirmation, and from
  that instant it's as if forgotten. Current facts never fade.
- The last rule to set or add to a fact decides when it fades, even if it adds 0 or sets the same
  value. With no `remember_for`, the fact stays for good. "Last" goes by the order of confirming.
- If the clock goes back to before a fact faded, it's there again, unless a rule has changed it
  since. Forgetting a fact that has faded counts as a change.
- A fact that would fade after the last time that a `Moment` can hold never does.
- A save keeps when each fact fades, whatever becomes of the rule. In a save from before fading, all
  facts stay for good.
- A proposal may be confirmed after another one was, so that two speakers can overlap, unless it has
  become stale. One from before an earlier save was loaded, or from another picker with the same
  rule, is judged as this picker's own once this memory has as many confirmations.
- Required conditions are judged as things stand at the confirmation, so a proposal that was stale
  because of them can be confirmed if they come to hold again.
- Any edit to a rule, even to a text, makes its proposals stale. Edits to other rules don't, and an
  edit to a group does only by closing it.
- A rulebook refuses two rules with one name, an empty pool, a required condition or a response
  that a rule lists twice, different responses with one id, two changes to a fact in one rule,
  adding to a fact that a rule sets to a non-number, a follow-up that no rule answers, and a
  required or optional condition that can never hold. In JSON it also refuses an unknown field.
  Weights and lengths of time can't be negative, and a `remember_for` is above 0. One on a rule that
  sets and adds nothing is accepted, and does nothing.
- It refuses a rule that lists one optional condition twice, whatever the weights, but accepts one
  that's both required and optional. Conditions are compared as they're written, so two `one_of`s
  with their values in different orders aren't the same.
- It also refuses two groups with one name, and a rule that lists an unknown group or lists one
  twice. A limit's count is from 1 to 100, and its window is above 0. It accepts an unused group,
  and an urgent rule with no groups.
- Memory keeps the uses of rules and responses that have left the book, in case they come back. An
  edited `once` or `cooldown` applies to earlier uses too, and a cooldown runs from the latest
  confirmation, even if the clock had gone back by then.
- A confirmation counts in the groups that its own rule lists at the time, even if it's urgent. It
  doesn't count in those of another rule that shares its response.
- A group is closed until its gap has passed since its latest confirmation, and its window since its
  `count`th latest. "Latest" goes by the order of confirming, so an urgent rule that's confirmed
  after the clock went back can bring the opening forward.
- If the clock goes back, a group waits for it to catch up with its latest confirmation, even if it
  has only a limit, and that has room. One with no gap and no limit is always open.
- A closed group makes its rules unavailable, and their proposals stale until it opens, unless
  they're urgent. Urgency adds nothing to fit, and lifts nothing else.
- Memory keeps each group's latest 100 confirmations by its name, even if it has no limit or has
  left the book. An edited gap or limit applies to them. In a save from before groups, all are open.
- A group that would open after the last time that a `Moment` can hold stays closed. Asked when it
  opens, a picker gives that last time.
- Older saves still load, and saves have no checksum. README.md lists the losses that go unnoticed.
