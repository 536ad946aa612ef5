# Reviews

## 2027-01-09, at 477087d
**No bug found.**

### What I tried
All of it ran from a separate program that imports the package.
- 30,000 random setups of up to 8 items, with 0 to 100 blanks, allowances of 0 to 2, and `max_pools`
  around the least that fits. The tester erred up to half the time, spilled pools, and added its own
  with repeated members. All 59,891 reports, 3,774 refusals and 4,853 refused setups agreed with a
  separate model, which tries every set of faults.
- Searches for known faults among 1,000 items, with guesses from 0 to 500, real counts from 0 to
  1,000, and allowances up to 100. Each found exactly its faults. Averages over 500 seeds are within
  one test of README.md's table.
- A million items: all faulty, all in one pool, each in pools by itself, and with one pool a round.
  Half a million items of six kinds, such as long texts that are nearly alike and multiples of 2^32
  or 2^64, took 1 to 4 s each.
- The largest allowances, pool size and expected count. A failed blank beside an unknown item, and
  beside another contradiction. Building a `Screening` without `new`, which doesn't compile.
- 70,000 first rounds of 7 items, in which no item favored a pool or a partner.

### Gaps for the owner to decide
These aren't bugs, but each could hurt a user. README.md or NOTES.md names the first five.
Allowances are 0 unless they're given, and () is a blank.

1. **Errors beyond the allowances can clear a faulty item.** With 1 false pass allowed, a faulty A
   that passes twice is cleared with no warning. Allowing only false failures weakens the warning
   for a false pass: with 1 of them, (A, B) passed and (A) failed clears A and ends the search. The
   contradiction is listed, but it's the failure that's overruled, even if that was the true result.
2. **Results that are handed in twice count as retests.** With both allowances 1, (A) passed and (B)
   failed leaves both unresolved. Append that round again by mistake, and A is cleared and B is
   faulty, each on one real test. Should a result have an id, so that a repeat can be refused?
3. **A failed blank's message points at the blank alone.** (A, B) passed, (C, D) failed, () passed,
   (C) failed, (D) failed, () failed is refused with "result 5 failed, but has no members". Remove
   result 5, and C and D are both blamed on the contaminated round. Only README.md says to look at
   the whole round. Should the message say so too?
4. **A small `max_pools` makes a very large search slow in total.** A million items with 5,000 faults,
   4 pools each, no limit on pool size and 2 blanks take 2 s. With `max_pools: 96` they take 708
   rounds and over 6 minutes, though that's only about half a second a call. A tenth of that search
   takes 2 s.
5. **With false failures allowed, a certain fault can stay unresolved.** With 1 allowed, take (A)
   passed, (A) failed, (A, B) failed. A's allowance is spent, so B must be faulty, but it's tested
   again. That follows the rule for verdicts, and only costs tests.
6. **Importers can reach the helper methods of `Limits`,** which README.md doesn't offer. With
   `pools_per_item: 1 << 55`, `fewest_pools(4)` panics on its `require`. No real search is that
   large. Should they be hidden?

## 2027-01-09, second review, at 839c53f
**No bug found.** This one looked where the review above didn't.

### What I tried
All but the demo ran from separate programs that import the package.
- Mending refusals with allowances and blanks, which the tests only do without them. In 5,000
  searches whose tester erred one time in ten, retesting the named pools always mended a result.
  All 3,482 that ended within the allowances found exactly their faults.
- Whole searches with wrong results: each single one in README.md's first example, each pair of
  false failures in its first round, error rates of 1% and 5%, and faults that need two items.
- The cost in tests as one argument changes, over 200 seeds each, with faults scattered or side by
  side. None cost more than README.md would lead me to expect.
- 131,072 items of each of 15 kinds, such as grid positions, records, lists of flags, times and
  recursive variants. Each search was right, and took 0.1 to 7 s. Also empty and look-alike texts.
- Releasing a program that has `must not panic`, six more item types, allowances, blanks, and claims
  of its own about the calls.
- Saving results and limits as JSON, checking outside numbers with `Positive.of` and the like,
  sharing one `Screening` among eight tasks, and the demo.

### Gaps for the owner to decide
These aren't bugs, and the numbers go on from the list above. README.md names 7 and 9. "The example"
is its first one, with seed 1, 59 tests, and faults 7, 207, 407, 607 and 807. Allowances are 0 unless
they're given.

7. **With no allowances, one wrong result often gives a wrong answer with no warning.** I made each
   of the example's 59 results wrong in turn. 41 searches were refused, and 18 ended with a wrong
   answer and no contradiction. If result 6 passes falsely, faulty item 7 is cleared. If result 5
   fails falsely, good item 297 is blamed. README.md says that this can happen, but not how often.
   Should it, or should the first example use allowances?
8. **`false_failures: 1` covers little more than one false failure in the whole first round.**
   README.md says that allowances count "for each item, and not for the whole search", which sounds
   roomy. But most first-round pools share items, so two false failures usually exceed it. Give the
   example both allowances 1, and fail two of its 24 good first-round pools. Of the 276 pairs, 211
   are refused (such as results 0 and 10), and 4 blame a good item (5 and 27 blame item 6). With 5
   random faults and 5% of good pools failing, 46% of 2,000 searches were refused and 14% blamed a
   good item. Both allowances 2 made that 24% and 7%. Should README.md say how to choose one?
9. **A fault that needs two items usually gives an all-clear.** SPEC.md names plugins, which often
   fail only together. With the example's setup, let a pool fail only if it has both 7 and 207. For
   644 of 1,000 seeds the first round clears every item, and ends the search. Allowances don't help.
10. **A refusal doesn't say which contradictions caused it.** With 1 false failure allowed, take
    (A, B, C, D) passed, (A) failed, (B) failed, (C) failed, (C) failed. All four failures are listed
    alike, though only C's two are beyond the allowance. Following README.md then costs many tests:
    in the example with both allowances 1, false failures at 0 and 10 name 37 of the 91 results.
11. **A retest that's added, and not put in the wrong result's place, never lifts a refusal.**
    (A, B) passed and (A) failed, followed by (A) passed three times, is still refused. README.md
    does say to replace or remove the wrong result, but a lab may not be allowed to alter its record.
12. **A program with `must not panic` can't be released with a recursive item type,** such as
    `type Plugin = single(Text) | bundle(List<Plugin>)`, since comparing one may run out of stack.
    That's Stet's rule for any such key, and the program is released without that line, or with
    `must only panic explicitly`. But rule 7 in NOTES.md makes no exception for it.
