# Notes

## Open questions
None.

## Rules that must always hold
1. No event is delivered while its kind is masked, and the other kinds keep flowing.
2. No kind is starved. If a kind has an event pending and stays unmasked, I get one of its events within as many deliveries as there are events pending now, whatever is posted and whatever limits are set meanwhile.
3. A post never changes which kind is delivered next, if an event was already ready.
4. No payload vanishes or comes twice, whatever calls I make. Each that I post is still pending, or was delivered, or was handed back to me, and those of one kind are delivered in the order that I posted them.
5. Every post that wasn't refused is counted in exactly one event, whether that's pending, delivered or pushed out.
6. A kind never has more events pending than its limit. A limit changes only when I set or remove it, and doing that never touches a pending event or its count.
7. A payload is handed back only as the answer to my own post of its kind, when that kind is full. That isn't delivering, so it happens whether or not the kind is masked.
8. Masking adds the kinds that I asked for, and never unmasks one. They stay masked while my section is open, whatever other sections do.
9. A token is restored only once, and only while it's the innermost one outstanding on its own loop. That brings back exactly the mask from when it was issued, even a kind that was unmasked meanwhile.
10. An abandon is refused on the wrong loop, and never on the token's own, where it ends that section and unmasks nothing.
11. `unmask` unmasks each kind that I name, unless an open section asked for it, even one whose token was discarded. It changes nothing else, and its answer is exactly the kinds that were masked before it and aren't after it.
12. A refused restore, abandon, post or limit changes nothing, and never costs me my token or my payload.
13. Nobody can forge, copy, inspect, print or silently drop a token. It's used up exactly when its section ends, unless I discard it, which always succeeds and changes no loop.

## Other rules
- Abandoning an outer token doesn't change what the tokens inside it restore.
- An empty mask, or one that adds nothing new, still opens a section that has to be ended in order.
- A mask prints as its kinds in ascending order, as in `[0, 2]`.
- An event keeps its count when its kind's way changes, so a kind that no longer merges can still deliver or push out a count above 1.
