# Reviews

## 2027-01-07, of 589e355
**No bug was found.** Everything was tried from a separate program that had added the package.

### What was tried
- 9.6 million random calls against a plain model, in a build and in a release. They used 1 to 64 kinds, limits from the lowest Int to the highest, restores and abandons in any order, and another loop's refusals. The payloads were Ints, bytes, texts, empty records, optionals, large arrays, unique values and event loops. Every answer matched.
- Over 25 ways to drop, copy or print a token, through lists, maps, boxes, generic functions, closures and failures. The compiler refused each. Kinds of -1 and 64 panic in the caller, as README.md says.
- Five million events under five million sections that mask everything, then abandoned, unmasked and delivered. That took 1.5 s with one kind and 2.9 s with 64, about what 10,000 would predict.
- Two loops in plain, generated, simulated and concurrent tests. Each refused the other's token.

### Gaps for the owner to decide
README.md describes each of these, so none counts as a bug. The first three can leave timers silent with no warning, which is what the ticket for `unmask` set out to cure.
1. **A restore undoes an unmask** (NOTES.md, question 2). Mask kind 0, abandon the token and post a timer. In a new section that masks only kind 2, unmask kind 0: the answer is `[0]`. Restore that section. No section is open, but the mask is `[0]` again and the timer isn't delivered. So cleanup code that runs inside any section logs a success that doesn't last.
2. **An unmask that a section blocks is forgotten** (NOTES.md, question 1). Mask kind 0, abandon the token and post a timer. In a new section that masks kind 0, unmask it: the answer is `[]`, just as if it hadn't been masked. Restore that section. The mask is still `[0]`, and the timer isn't delivered. In both cases, a second `unmask` frees the kind.
3. **Discarding a live loop's token has no way back.** Mask kind 2, and inside that section mask kind 0 and discard its token. The outer restore is refused. Abandon the outer token and unmask every kind: the answer is `[2]`, and kind 0 stays masked for good.

The owner has already accepted these two (b862464), and they're unchanged:
- Of two loops that are given the same random bytes, one accepts the other's token.
- A loop keeps each kind's largest backlog. Posting and then delivering a million Ints of each kind in turn takes 1.7 GB.

## 2027-01-07, of ba2d454
**No bug was found.** This looked where the review above didn't, again from separate programs. The code is the same, so that review's gaps stand.

### What was tried
- Other targets. 278,000 random calls on two loops, against a model in Python, with kinds and limits on both sides of 32 and 53 bits. Every answer matched in a native build, and in libraries for JavaScript, Wasm, Python and Go (64-bit and 32-bit).
- Payloads with a cleanup. Each was closed exactly once, whether it was delivered, handed back in any of the three ways, left in a dropped loop, or pending when its task panicked.
- A release under all three `must` lines, whose payloads were those, NaNs, trees, maps, masks and `Frozen` values. Also releasing and publishing the package, and using it both directly and through a second package.
- A shared loop. Four cores posted a million events through a locked port, and each came once and in order. Eight tasks' overlapping sections, with their tokens kept beside the loop, weren't interrupted and left the mask empty.
- A deadline and an isolated panic inside a section, after which the token still restored. README.md says that a panic loses a token, but I found no way for the loop to outlive that: the compiler refused to move a token into an isolated task, or to export one.
- Forging a token by a port or a test's generated values, and dropping one by a cleanup, a `Frozen`, a race or a failing task. Each was refused. `trace` of a loop does show its id and its sections, but no call takes those.
- Long runs. 4.4 billion merges and as many push-outs kept the right count and order. 100 million overlapping sections, and a million dropped loops, each stayed within 13 MB. A 50 MB payload is as quick as one of 10 bytes, and a million open sections are quick in a user's test too. An empty loop takes 4 KB.

### Gap for the owner to decide
1. **A kind that pushes out can starve, though it isn't masked.** Limit kind 0 (readings) to 1, pushing out, and post one input of kind 1. Then, a million times, post a reading, post an input and take one event. Every event is an input, and **no reading is ever delivered**, though the mask is `[]` and only one input is left waiting after each round. With `:merge` or `:refuse`, 1,412 readings are delivered. It also starves with a limit of 10 and 20 inputs waiting.

   Each new reading goes to the back, as the ticket for limits asked, and is pushed out before it reaches the front. Every payload is handed back, so this isn't a bug. But README.md recommends `:push_out` for readings, and doesn't warn that a busy program may then get none at all.
