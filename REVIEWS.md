# Reviews

## 2027-01-07, of 589e355
**No bug was found.** Everything was tried from a separate program that had added the package.

### What was tried
- 9.6 million random calls against a plain model, in a build and in a release. They used 1 to 64 kinds, limits from the lowest Int to the highest, restores and abandons in any order, and another loop's refusals. The payloads were Ints, bytes, texts, empty records, optionals, large arrays, unique values and event loops. Every answer matched.
- Over 25 ways to drop, copy or print a token, through lists, maps, boxes, generic functions, closures and failures. The compiler refused each. Kinds of -1 and 64 panic in the caller, as README.md says.
- Five million events under five million sections that mask everything, then abandoned, unmasked and delivered. That took 1.5 s with one kind and 2.9 s with 64, about what 10,000 would predict.
- Two loops in plain, generated, simulated and concurrent tests. Each refused the other's token.

### Gaps for the owner to decide
README.md describes each of these, so none counts as a bug. The first three can leave timers silent with no warning, which is what the ticket for `unmask` set out to cure.
1. **A restore undoes an unmask** (NOTES.md, question 2). Mask kind 0, abandon the token and post a timer. In a new section that masks only kind 2, unmask kind 0: the answer is `[0]`. Restore that section. No section is open, but the mask is `[0]` again and the timer isn't delivered. So cleanup code that runs inside any section logs a success that doesn't last.
2. **An unmask that a section blocks is forgotten** (NOTES.md, question 1). Mask kind 0, abandon the token and post a timer. In a new section that masks kind 0, unmask it: the answer is `[]`, just as if it hadn't been masked. Restore that section. The mask is still `[0]`, and the timer isn't delivered. In both cases, a second `unmask` frees the kind.
3. **Discarding a live loop's token has no way back.** Mask kind 2, and inside that section mask kind 0 and discard its token. The outer restore is refused. Abandon the outer token and unmask every kind: the answer is `[2]`, and kind 0 stays masked for good.

The owner has already accepted these two (b862464), and they're unchanged:
- Of two loops that are given the same random bytes, one accepts the other's token.
- A loop keeps each kind's largest backlog. Posting and then delivering a million Ints of each kind in turn takes 1.7 GB.
