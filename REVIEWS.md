# Reviews

## 2027-01-09, at 477087d
**No bug found.**

### What I tried
All of it ran from a separate program that imports the package.
- 30,000 random setups of up to 8 items, with 0 to 100 blanks, allowances of 0 to 2, and `max_pools`
  around the least that fits. The tester erred up to half the time, spilled pools, and added its own
  with repeated members. All 59,891 reports, 3,774 refusals and 4,853 refused setups agreed with a
  separate model, which tries every set of faults.
- Searches for known faults among 1,000 items, with guesses from 0 to 500, real counts from 0 to
  1,000, and allowances up to 100. Each found exactly its faults. Averages over 500 seeds are within
  one test of README.md's table.
- A million items: all faulty, all in one pool, each in pools by itself, and with one pool a round.
  Half a million items of six kinds, such as long texts that are nearly alike and multiples of 2^32
  or 2^64, took 1 to 4 s each.
- The largest allowances, pool size and expected count. A failed blank beside an unknown item, and
  beside another contradiction. Building a `Screening` without `new`, which doesn't compile.
- 70,000 first rounds of 7 items, in which no item favored a pool or a partner.

### Gaps for the owner to decide
These aren't bugs, but each could hurt a user. README.md or NOTES.md names the first five.
Allowances are 0 unless they're given, and () is a blank.

1. **Errors beyond the allowances can clear a faulty item.** With 1 false pass allowed, a faulty A
   that passes twice is cleared with no warning. Allowing only false failures weakens the warning
   for a false pass: with 1 of them, (A, B) passed and (A) failed clears A and ends the search. The
   contradiction is listed, but it's the failure that's overruled, even if that was the true result.
2. **Results that are handed in twice count as retests.** With both allowances 1, (A) passed and (B)
   failed leaves both unresolved. Append that round again by mistake, and A is cleared and B is
   faulty, each on one real test. Should a result have an id, so that a repeat can be refused?
3. **A failed blank's message points at the blank alone.** (A, B) passed, (C, D) failed, () passed,
   (C) failed, (D) failed, () failed is refused with "result 5 failed, but has no members". Remove
   result 5, and C and D are both blamed on the contaminated round. Only README.md says to look at
   the whole round. Should the message say so too?
4. **A small `max_pools` makes a very large search slow in total.** A million items with 5,000 faults,
   4 pools each, no limit on pool size and 2 blanks take 2 s. With `max_pools: 96` they take 708
   rounds and over 6 minutes, though that's only about half a second a call. A tenth of that search
   takes 2 s.
5. **With false failures allowed, a certain fault can stay unresolved.** With 1 allowed, take (A)
   passed, (A) failed, (A, B) failed. A's allowance is spent, so B must be faulty, but it's tested
   again. That follows the rule for verdicts, and only costs tests.
6. **Importers can reach the helper methods of `Limits`,** which README.md doesn't offer. With
   `pools_per_item: 1 << 55`, `fewest_pools(4)` panics on its `require`. No real search is that
   large. Should they be hidden?
