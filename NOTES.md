# Notes

## Open questions
None.

## Rules that must always hold
1. No event is delivered while its kind is masked, and the other kinds keep flowing.
2. No payload vanishes or comes twice. Each that I post is still pending, or was delivered, or was handed back to me, and those of one kind are delivered in the order that I posted them.
3. Masking adds the kinds that I asked for, and never unmasks one.
4. Restoring my token brings back exactly the mask from when it was issued, even a kind that was unmasked meanwhile.
5. A token is restored only once, and only while it's the innermost one outstanding on its own loop. Any other restore is refused and changes nothing.
6. While my section is open, nothing that another section does can unmask my kinds, and nor can `unmask`.
7. Nobody can forge, copy, inspect, print or silently drop a token.
8. A refused restore or abandon changes nothing, and never costs me my token.
9. Unless I discard it, my token is used up exactly when its section ends.
10. An abandon is refused on the wrong loop, and never on the token's own, where it ends that section and unmasks nothing.
11. Discarding a token always succeeds, and changes no loop.
12. A kind never has more events pending than its limit.
13. Every post that wasn't refused is counted in exactly one event, whether that's pending, delivered or pushed out.
14. A payload is handed back only as the answer to my own post of its kind, when that kind is full. That isn't delivering, so it happens whether or not the kind is masked.
15. A refused post or a refused limit changes nothing.
16. Setting, changing or removing a limit never touches a pending event or its count. Beginning or ending a section never changes a limit.
17. `unmask` never masks a kind, and never unmasks one that I didn't name. It unmasks each that I name, unless an open section asked for it, even one whose token was discarded.
18. Its answer is exactly the kinds that were masked before it and aren't after it.
19. It never loses, repeats or reorders a pending event. It delivers nothing, begins and ends no section, and changes no limit, no count and no other loop.
20. No kind is starved. If a kind has an event pending and stays unmasked, I get one of its events within as many deliveries as there are events pending now, whatever is posted and whatever limits are set meanwhile.
21. A post never changes which kind is delivered next, if an event was already ready.

## Other rules
- A loop's id is 63 random bits, so two loops could share one, with a chance of about 1 in 9 × 10^18 for each pair.
- Abandoning an outer token doesn't change what the tokens inside it restore.
- An empty mask, or one that adds nothing new, still opens a section that has to be ended in order.
- A mask prints as its kinds in ascending order, as in `[0, 2]`.
- Removing a limit from a kind that has none succeeds, and changes nothing.
- An event keeps its count when its kind's way changes, so a kind that no longer merges can still deliver or push out a count above 1.
