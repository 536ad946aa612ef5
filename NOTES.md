# Notes

## Open questions about the spec
- **Which "pool limits"?** Taken to be three: the pools that each item enters in the first round, the
  most items in a pool, and optionally the most pools in a round.
- **In what form are "random numbers" supplied?** Taken to be a `random.Rng` that the caller seeds.
- **Is a report still wanted when results contradict each other?** Taken as no. A test that has
  erred once may have cleared a faulty item, so the caller gets the contradictions and no verdicts.
- **May two "distinct pools" have the same members?** Taken as yes, since small or tightly limited
  setups can't avoid it. With 1,000 items, 4 pools each and no faults expected, all 4 pools hold
  everything, if they have room. With 500 expected, each item is tested alone 4 times. The other
  choice is to refuse such a setup, or to draw a different number of pools where that would help.
- **Should a later round be ordered strictly by suspicion?** It's ordered by how small an item's pool
  has to be. So if a known fault explains a failed pool of 4, its other members come ahead of those
  of an unexplained pool of 8, though they're less likely to be faulty. Ordering by suspicion would
  change which items wait when `max_pools` is reached, and no verdict.

## Rules that must always hold
1. In the first round, every item enters exactly the number of distinct pools that I asked for.
2. No pool is overfilled, and no round has more pools than I can test.
3. An item is called faulty only when it's the sole uncleared member of a failed pool, and cleared
   only when it was in a pool that passed. If my tests are right, no verdict is wrong.
4. No item is lost: each is cleared, faulty or unresolved, and only one of those.
5. If my results contradict each other I'm told which ones, and otherwise I'm not.
6. The next round spends tests only on unresolved items, and following the rounds settles them all.
7. My program can be released with this package, and doesn't have to prove anything for my items.

## Other rules that a user would notice
- A setup with several problems is refused for its first repeated item, or else for being too large.
- The first round aims for half a fault in each pool, which is 2 × `expected_faults` ×
  `pools_per_item` pools. It has more if the limits need them, and fewer if `max_pools` says so or
  some would be empty.
- Any expected count is accepted, from 0 to more than there are items. With no items there are no pools.
- A first-round pool lists its members in a random order. The three verdicts keep the items' order.
- Later rounds use no random numbers, so the same results give the same next round.
- A later round begins with the items that have to go in the smallest pools, which are usually the
  most suspect. Ties keep the items' order.
- If a later round would exceed `max_pools`, the last items in that order wait for the one after.
- A member that's listed twice in a result is one item. An empty pool may pass, but one that fails
  is a contradiction.
- A contradiction names only the latest pass for each member, so removing one may bring up another.
- An unknown item is reported before any contradiction. If there are several, the first is named.
