# Reviews

## 2027-01-08, at ce9d782
No bug found.

### Tried
All through callers outside the project, which aren't committed.
- README.md's example, after `stet add`.
- 1,500 random sessions of 150 turns beside a newly written model, with a save and a load after each
  turn. They mixed shared pools, one-time entries, cooldowns, groups, urgency and fading, with odd
  names, the largest weights, a clock that goes back, and times near both ends of a `Moment`.
- About 75 odd or wrong JSON books, saves with repeated, null or lost fields, and a save cut at each
  byte.
- The versions from before groups and before fading. Their saves load, and a session of 40 turns
  gives the same responses for the same rolls.
- Ties, with consecutive rolls, timestamps and rolls that differ only in high bits. All spread evenly.
- 100,000 tied rules, 400,000 facts that fade, 10,000 waiting follow-ups, 10,000 groups, and 1,000
  rules that share a pool of 1,000. Each run took under 2 s. A pool of 10,000 takes 2 ms a turn.

### For the owner to decide
README.md or NOTES.md names or implies each of these gaps, so they aren't counted as bugs. Each was
seen, and those likeliest to be met come first. Times are in seconds.
1. **A rule that's added to a shared pool can repeat too soon.** A has the pool x, y, z, and with
   rolls 0 to 4 says y, z, x, z, x. Add B, with the same pool, and keep the memory. With roll 0, B
   says z, though y is still left. Had B always been there, it would say y. It's the same if A is
   renamed, or if B was out of the book for the last two turns. Should such a rule join the round?
2. **Two speakers can say one line back to back.** A and B share x, y, z, and only x is left. Both
   propose it, and both confirmations succeed. Should the second be stale?
3. **Pools that only overlap don't wait for each other.** A has x, y, z and B has just x. B says x
   three times running, while y and z are unused.
4. **One confirmation with a wrong clock can silence a group for long.** A group allows 3 a minute,
   and a rule is confirmed once with the clock a year ahead. With the clock put right, the group is
   closed for that year.
5. **An urgent rule can undo a gap if the clock goes back.** With a gap of 10, a rule speaks at 100,
   an urgent one at 50, and the first again at 101.
6. **A save can lose parts unnoticed.** Without its entry in `responses`, a one-time line returns.
   Without `fades`, a faded fact is back for good, and without `groups`, a closed group is open. A
   lapsed follow-up is offered if its `patience` is lost. One comes early if its `delay` is lost and
   the Memory is a field of the caller's own type. An earlier version of the package also reads
   today's save without complaint, and writes it back with no `fades`. Today's skips a field that it
   doesn't know in the same way.
7. **A `remember_for` of 0 that's worked out in code panics** as the Rule is built, so the caller
   can't catch it from `Rulebook.new`. Is that what the ticket means by "refused"?
8. **A narrower bound doesn't fit better.** With health at 5, "at most 10" only ties with "at most
   50", and lost on four of the rolls 0 to 5.
9. **A rule can be mute for good with no warning.** A book accepts one that requires x to be both at
   least 5 and at most 1. And one that adds to a fact that an earlier book left as a flag is never
   proposed, unless another rule changes that fact.

### What's called proved
README.md is corrected in the next commit, where it said more than the claims do:
- "`confirm` fails for just the reasons given above." Its claim and its code share
  `has_spoken_since`. In a copy where that was also true after only other rules had spoken, all 123
  claims were still proved. Only the test beside the slow model failed.
- A group's gap and limit were said to go by "all of the group's confirmations". See 5.
- A follow-up was said never to be proposed twice. It's proposed until it's answered.
- The rules for pools didn't plainly leave out 1 and 2, nor did "a rule that requires more fits
  better" leave out 8.
- `Rulebook.new` was said to refuse all the mistakes in NOTES.md, but ranges are checked by their
  types. See 7.

## 2027-01-08, at 2af8891
No bug found. This review looked where the one above didn't, and left README.md alone.

### Tried
All through callers outside the project, which aren't committed.
- 3,000 random sessions of 250 steps beside a new model, with what the last one left out:
  follow-ups, canceling, proposals confirmed late, twice or on a second picker, edited books, and
  loading earlier saves. They agreed throughout. Some 30,000 follow-ups were answered, `:cannot_add`
  and each reason for `:stale` came up, and no refusal changed the save.
- 8,000 fractional lifetimes in JSON, checked across a save at a microsecond before they end and as
  they end. Also exponents, and the longest `Duration` in each field at once. JSON drops what's finer
  than a microsecond, so a `remember_for` of 0.0000009 is refused as 0.
- Saves that another tool has rewritten, with sorted keys, a byte-order mark, a time zone or 3.0 for
  3, and a save inside a caller's own camel-case JSON. Texts such as "123" and "true" stay texts.
- Saves from 4daecde, which first had a README, and from just before `shared_starts`. See 6.
- 64 tasks with one book, and 64 that race on one picker for 500 one-time lines. Each was said once.
- The order in which a pool of four is dealt. All 24 orders come up about equally often.
- 50,000 and then 200,000 conditions, preferences, changes or one-time lines in one rule, rules that
  share one line, and rules with 400-byte names. The times grow about in step with the size.
- The demo, and `stet release` in a copy. A caller builds for JavaScript too, but that wasn't run.

### For the owner to decide
README.md or NOTES.md names or implies each of these too. Each was seen, and those likeliest to be
met come first. Times are in seconds.
1. **A game clock that restarts at 0 undoes a save's timing.** README.md suggests
   `Moment.epoch() + elapsed`, and doesn't say to save `elapsed` too. "warn" speaks at 7,200, with a
   `remember_for` of 30 and a group whose gap is 5. Save once it has faded, and load with the clock
   at 0. "told you" wins again, and for two hours "warned" is back and the group is closed. Should
   README.md warn of this?
2. **A follow-up never comes while its rule keeps speaking.** With a delay of 5, and a rule that
   speaks every 4, none fell due in ten minutes, since each replaced the last.
3. **Another rule's follow-up can wipe out one that was to wait for good.** A queues one at 0, with
   a delay of 5 and no patience. At 1, B queues one for the same occasion, with no delay and a
   patience of 1, which lapses unanswered. A's never comes.
4. **A patience of 0 is accepted, but a loop that ticks misses it.** It's due for one microsecond.
   With a delay of 5 and a tick every 0.016667, it was never proposed. An author might take 0 to
   turn it off, as it does a cooldown or a gap.
5. **Renaming a one-time rule brings it back,** even with the same response id, unless that response
   is one-time itself.
6. **A save from before `shared_starts` can repeat a shared line too soon.** A and B have always
   shared x, y, z. A says z, y, x, z, y, x, y, x under the old version. After the load, the next line
   was y, though z was left. A line came too soon in 65 of 300 sessions that were saved at a random
   turn. It's akin to 1 in the review above.
7. **One confirmation with the clock ahead loses follow-ups.** One is queued at 0, with a delay of 5
   and a patience of 30. An unrelated rule is confirmed at 3,600. With the clock put back to 5, the
   follow-up is gone, though a faded fact would be there again.
8. **An optional condition that's listed twice counts twice,** though a required one is refused for
   that reason. A rule that lists one three times beats a rule that requires it and one more.
