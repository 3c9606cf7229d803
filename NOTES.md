# Notes

## Open questions
- **How many kinds are there?** The spec names three as examples, and asks for bit arithmetic. Here the program chooses its own, numbered 0 to 63, so that a mask is one word.
- **What does abandoning a token do?** The spec doesn't say. Here it ends the section and unmasks nothing, since a section that gives up may have left its work half done. The kinds stay masked until a token from further out is restored, and for good if there is none.
- **Does a restore deliver the events that it releases?** Here it makes them ready, and the program takes them one at a time. So a handler never runs in the middle of a restore, and a section that a handler opens holds back the rest.
- **Should abandoning a token on the wrong loop give it back?** Here the call fails and still uses the token up, so that a program can always be rid of one, even after its loop is gone. But the section then stays open on its own loop: its kinds are masked for good, and the tokens outside it can only be abandoned. Giving it back, as `restore` does, would make the mistake harmless, but a token whose loop is gone would need a call of its own.
- **Is a random id enough to tell loops apart?** Two loops made from the same seeded `Random` get the same id. If they also have the same history, one accepts the other's token, unmasks in the middle of its own section, and then refuses its own token. The alternative is for the program to make all its loops from one value that numbers them, which needs no `Random`, but has to be passed around.
- **Should tasks that share a loop be able to hold its tokens?** Here they can't, since a token is sealed and can't go through a port. Letting it would let a port's host see and forge tokens. And if two tasks' sections overlapped, the earlier one couldn't be restored until the later one had ended.
- **Should a program with `must not panic` be able to use the package?** Here it can't, mainly because `post` and `mask` panic after 2^63 − 1 calls. They could fail instead, but every caller would have to handle a failure that never comes.
- **Should a loop give memory back after a burst?** Here it doesn't, so that a steady flow of events allocates nothing. A million events of each of the 64 kinds in turn leave an empty loop holding 1.1 GB, where one such burst takes 18 MB.

## Rules that must always hold
1. I'm never handed an event while its kind is masked, and the other kinds keep flowing.
2. No event is lost or delivered twice, and events of one kind reach me in the order they arrived.
3. Masking adds the kinds that I asked for, and never unmasks one.
4. Restoring my token brings back exactly the mask from when it was issued.
5. A token is restored only once, and only while it's the innermost one outstanding on its own loop. Any other restore is refused and changes nothing.
6. While my section is open, nothing that another section does can unmask my kinds.
7. Nobody can forge, copy, inspect, print or silently drop a token.

## Other rules
- A loop's id is 63 random bits, so two loops could share one, with a chance of about 1 in 9 × 10^18 for each pair.
- Abandoning an outer token doesn't change what the tokens inside it restore.
- An empty mask, or one that adds nothing new, still opens a section that has to be ended in order.
- A mask prints as its kinds in ascending order, as in `[0, 2]`.
