# Notes

## Rules that must always hold
1. In the first round, every item enters exactly the number of distinct pools that I asked for.
2. No pool is overfilled, and no round has more pools than I can test, counting its blanks. Every
   round that I'm given to test ends with exactly the blanks that I asked for, and has no other
   empty pool.
3. Each item gets exactly one verdict. It's cleared exactly when it's in more passed pools than the
   false passes that I allow. It's faulty exactly when it's the sole uncleared member of more failed
   pools than the false failures that I allow. Otherwise it's unresolved. So blanks that passed
   never change a verdict.
4. If my results contradict each other I'm told of every contradiction, whether or not they're
   refused, and otherwise of none.
5. A refusal for contradictions has at least one cause, and a report has none. Without their causes'
   failed results, refused results would be accepted.
6. Apart from its blanks, the next round spends tests only on unresolved items. Whatever my tests
   say, following the rounds ends, with nothing unresolved or with a refusal.
7. If my tests stay within the allowances, the results are accepted, no verdict is wrong, no true
   result is overruled, and following the rounds finds exactly the faulty items. An empty pool that
   failed is within no allowances.
8. No call that my program can reach panics, short of running out of memory or stack.
9. My program can be released with this package, and doesn't have to prove anything for my items.
   The limit is that if it says `must not panic`, my items' type can't contain itself.

## Other rules that a user would notice
- A setup with several problems is refused for its first repeated item, or else for being too large.
- A setup with no items needs no room for blanks.
- A first-round pool lists its members in a random order. The three verdicts keep the items' order.
- Later rounds use no random numbers, so the same results give the same next round.
- In a later round, items that need equally small pools keep the items' order. The size of pool
  decides, and not suspicion, so if a known fault explains a failed pool of 4, its other members
  come ahead of those of an unexplained pool of 8.
- A member that's listed twice in a result is one item.
- An empty pool may pass, even if I asked for no blanks. Any that failed reads "result 5 is a blank
  that failed, so check every result of its round for false failures".
- A contradiction that's printed by itself reads the same whether or not it's a cause. One that I
  build myself isn't a cause unless I say so.
