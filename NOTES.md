# Notes

## Open questions
None.

## Rules that must always hold
1. I'm never handed an event while its kind is masked, and the other kinds keep flowing.
2. No event is lost or delivered twice, and events of one kind reach me in the order they arrived.
3. Masking adds the kinds that I asked for, and never unmasks one.
4. Restoring my token brings back exactly the mask from when it was issued.
5. A token is restored only once, and only while it's the innermost one outstanding on its own loop. Any other restore is refused and changes nothing.
6. While my section is open, nothing that another section does can unmask my kinds.
7. Nobody can forge, copy, inspect, print or silently drop a token.
8. A refused restore or abandon changes nothing, and never costs me my token.
9. Unless I discard it, my token is used up exactly when its section ends.
10. An abandon is refused on the wrong loop, and never on the token's own, where it ends that section and unmasks nothing.
11. Discarding a token always succeeds, and changes no loop.

## Other rules
- A loop's id is 63 random bits, so two loops could share one, with a chance of about 1 in 9 × 10^18 for each pair.
- Abandoning an outer token doesn't change what the tokens inside it restore.
- An empty mask, or one that adds nothing new, still opens a section that has to be ended in order.
- A mask prints as its kinds in ascending order, as in `[0, 2]`.
