# Notes

## Open questions
- **How is fit measured?** The spec doesn't say. Here it's 1 for each required condition, plus the
  weight of each optional one that holds. So "health is at most 10" only ties with "health is at
  most 50", unless the narrower rule lists both, and a heavy optional fact can outweigh several
  required ones.
- **What if the rest of a pool is cooling down?** Here the rule is unavailable until one of those
  responses is ready, since saying any other would repeat it before the pool is used up.
- **May a proposal be confirmed after another one was?** Here it may, so that two speakers can
  overlap, unless its rule has spoken since or its response has become unavailable. Its conditions
  and its rank aren't judged again.
- **What if a follow-up is queued while one for the same occasion waits?** Here the newer one
  replaces it, so that unanswered ones can't pile up and then all come at once.

## What must always hold
1. I'm only offered a response whose rule is for this occasion and has all its required facts.
2. A general rule wins only when every better-fitting one is unavailable, and there's silence only
   when every rule that applies is unavailable.
3. A pool is used up before any of its responses repeats.
4. A one-time response or rule never returns.
5. Nothing is said again while it's cooling down.
6. A proposal that isn't confirmed changes nothing, and nor does a confirmation that's refused.
7. A follow-up is never early, and is answered at most once.
