# Notes

## Open questions about the spec
- May a pattern that lists all of a contradiction's fields stop building? The ticket for causes says
  that programs that read a refusal still build. They do, except that the pattern
  `Contradiction { failed, passed }`, as in an `expect … fails`, needs a `..` or `is_cause`. Two
  refusals with the same positions can read differently, so a refusal has to hold more than those,
  and a field with a default breaks the least.

## Rules that must always hold
1. In the first round, every item enters exactly the number of distinct pools that I asked for.
2. No pool is overfilled, and no round has more pools than I can test, counting its blanks.
3. An item is cleared exactly when it's in more passed pools than the false passes that I allow. It's
   faulty exactly when it's the sole uncleared member of more failed pools than the false failures
   that I allow.
4. No item is lost: each is cleared, faulty or unresolved, and only one of those.
5. If my results contradict each other I'm told of every contradiction, whether or not they're
   refused, and otherwise of none.
6. Apart from its blanks, the next round spends tests only on unresolved items. Whatever my tests
   say, following the rounds ends, with nothing unresolved or with a refusal.
7. My program can be released with this package, and doesn't have to prove anything for my items. The
   limit is that if it says `must not panic`, my items' type can't contain itself.
8. If my tests stay within the allowances, the results are accepted, no verdict is wrong, no true
   result is overruled, and following the rounds finds exactly the faulty items. An empty pool that
   failed is within no allowances.
9. Every round that I'm given to test ends with exactly the blanks that I asked for, and has no other
   empty pool.
10. Blanks that passed never change a verdict.
11. A refusal for contradictions has at least one cause, and a report has none.
12. Without their causes' failed results, refused results would be accepted.
13. No call that my program can reach panics, short of running out of memory or stack.

## Other rules that a user would notice
- A setup with several problems is refused for its first repeated item, or else for being too large.
- The first round aims for half a fault in each pool, which is 2 × `expected_faults` ×
  `pools_per_item` pools before its blanks. It has more if the limits need them, and fewer if
  `max_pools` says so or some would be empty. The allowances don't change it, and blanks only change
  those pools if `max_pools` has no room for both.
- Any expected count is accepted, from 0 to more than there are items. With no items there are no pools.
- Each allowance is any whole number from 0 up, is 0 if it's left out, and counts for each item.
- The number of blanks is a whole number from 0 to 100, and is 0 if it's left out.
- Blanks alone don't make a round. So with no items, a setup needs no room for them.
- The number of pools that a refused setup needs includes the blanks.
- A blank that passed changes no plan. Its result takes up a position, and may be left out.
- A first-round pool lists its members in a random order. The three verdicts keep the items' order.
- Each result is a test of its own, even if another is just like it. Their order changes no verdict.
- A contradiction is a failed pool whose members have each been in a pool that passed, even if
  they aren't cleared yet.
- Results are refused if some item is in more failed pools whose members are all cleared than the
  false failures allowed, or if an empty pool failed. A refusal has no verdicts.
- A contradiction is a cause if its failed pool is empty, or if all its members are cleared and one
  of them is in too many such failed pools. One that I build myself isn't a cause unless I say so.
- Only a refusal's whole message says "(within the allowances)". A contradiction that's printed by
  itself reads the same whether or not it's a cause.
- A result is overruled if it passed with a faulty member, or failed with all its members cleared.
  The report gives their positions in rising order.
- Later rounds use no random numbers, so the same results give the same next round.
- Later rounds plan the retests too, and pool them. Each allowed error adds at most one to the limits
  on an item's tests and on rounds.
- A later round begins with the items that have to go in the smallest pools, which are usually the
  most suspect. Ties keep the items' order. So if a known fault explains a failed pool of 4, its
  other members come ahead of those of an unexplained pool of 8.
- If a later round would exceed `max_pools`, the last items in that order wait for the one after.
  The blanks never wait.
- A member that's listed twice in a result is one item. An empty pool may pass, but one that fails
  is a contradiction.
- Any empty pool that failed, even if I asked for no blanks, reads "result 5 is a blank that failed,
  so check every result of its round for false failures".
- A contradiction names only the latest pass for each member, so removing one may bring up another.
- An unknown item is reported before any contradiction. If there are several, the first is named.
