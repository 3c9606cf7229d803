# eventmask
This package is an event loop for Stet programs that have critical sections, which some kinds of event mustn't interrupt. A section masks those kinds and gets a token. Their events wait, while the other kinds keep flowing. Restoring the token brings back exactly the earlier mask, and releases the events that waited. Sections nest, and a restore that's out of order is refused. A kind can have a limit, so that its events don't pile up.

Your program does its own waiting and I/O. It posts each event as it happens, and handles what `next` returns. A restore or an unmask only makes events ready, and `next` delivers them, so a handler never runs in the middle of one.

## Getting started
These commands make a program beside this folder, which they take to be called eventmask, and add the package to it. The last one lets the package use `Random`, since each loop draws a random id to tell its own tokens from another loop's.

```sh
stet new hello tool empty
cd hello
stet add ../eventmask local/eventmask
echo '  may use Random' >> package.stet
```

Put this in src/main.stet, and run it with `stet run`. It prints "key" and then "tick", though the tick came first.

```stet
import local/eventmask { EventLoop, Kind, Mask }

// You choose what the kinds are, and number them from 0 to 63.
const timer: Kind = 0
const input: Kind = 1

fn handle_ready(edit events: EventLoop<Text>) {
  while events.next() is some(event) { Console.print(event.payload) }
}

fn main() {
  var events = EventLoop<Text>.new()

  token = events.mask(Mask.of([timer]))
  _ = events.post(timer, "tick")  // Without a limit, the answer is always :added.
  _ = events.post(input, "key")
  handle_ready(edit events)  // This prints "key", and the tick waits.

  :restored = events.restore(token) else panic("no inner section is open")
  handle_ready(edit events)  // This prints "tick".
}
```

For a longer example with two nested sections, run `stet run demo/main.stet` in this folder.

## The calls
| Call | What it does |
|-|-|
| `EventLoop<T>.new()` | Makes a loop whose events each carry a T. |
| `post(kind, payload)` | Records that an event has arrived, and returns `:added`. If the kind is full, it hands a payload back instead (see Limits). |
| `next()` | Delivers the first event in line whose kind isn't masked now, or returns none. Events line up as they arrive, and only pushing out moves one up (see Limits). An `Event` has a `kind`, a `payload` and a `count`. |
| `mask(kinds)` | Begins a section, adds the kinds to the mask, and returns a `Token`. |
| `restore(token)` | Ends the section and returns `:restored`, or changes nothing and returns `:refused(token, why)`, so that you can try again later. `why` is `:not_innermost` or `:wrong_loop`. |
| `abandon(token)` | Ends the section, innermost or not, unmasks nothing and returns `:abandoned`. Its kinds stay masked until a token from further out is restored, or you `unmask` them. For another loop's token, it changes nothing and returns `:refused(token, :wrong_loop)`, so that you can take the token to its own loop. |
| `unmask(kinds)` | Unmasks the kinds, apart from any that an open section asked for, and returns the `Mask` of those that were masked and now aren't. It needs no token (see After an abandon). |
| `discard(token)` | Uses up a token whose loop is gone. It's a plain function, which you import, and takes no loop. It always succeeds, and changes no loop (see Looking after tokens). |
| `current_mask()` | Returns the kinds that are masked. |
| `pending(kind)` | Counts the events of a kind that are waiting, masked or not. |
| `set_limit(kind, size, when_full)` | Sets or changes a kind's limit. It fails with `:under_one` if `size` is under 1, or else with `:under_pending` if more than that are pending, and then changes nothing. |
| `remove_limit(kind)` | Removes the kind's limit. If it has none, this changes nothing. |
| `limit(kind)` | Returns the kind's `Limit { size, when_full }`, or none. |

## Kinds and masks
A `Kind` is a number from 0 to 63. Any other number panics, so check one from outside with `Kind.of`.

A `Mask` is a set of kinds. Make one with `Mask.of(kinds)`, `Mask.empty()` or `Mask.all()`. It has `has`, `kinds`, `first`, `including`, `excluding`, `union`, `difference` and `==`.

## Looking after tokens
- **A token has to be restored, abandoned or discarded on every path,** or your program won't compile. So if a call inside a section can fail, as `set_limit` can, catch the failure and restore the token before you pass the failure on.
- **Discard a token only if its loop is gone,** since `discard` can't tell. If the loop is still there, the section stays open on it for good: its kinds stay masked, even if you `unmask` them, and no token from further out can be restored. Use `restore` or `abandon` instead.
- **A token can't go through a port,** so tasks that share a loop by a port can't hold its tokens.
- **If you provide `Random` yourself, give each loop different bytes.** That comes up in a test or a seeded simulation. Two loops that get the same bytes have the same id, and one's token could end the other's section.

## Limits
A new loop has no limits. A kind is full when it has as many events pending as its limit, masked or not. You choose what a post does then:

| `when_full` | Choose it for | What a post does | What it returns |
|-|-|-|-|
| `:refuse` | Data that you can stop reading, and mustn't lose | Nothing. Post it again once you've taken an event of that kind. | `:refused(payload)`, with the new payload |
| `:push_out` | Readings, where only the latest few matter | Removes the kind's oldest event, and adds the new one. The kind's oldest remaining event takes over the removed one's place, so the kind isn't sent to the back. | `:pushed_out(event)`, with the oldest event |
| `:merge` | Ticks, where you need the latest and how many there were | Replaces the payload of the kind's newest event, and adds 1 to its count. That event keeps its place, so a fast timer isn't sent to the back again and again. | `:merged(payload)`, with the old payload |

With `:push_out` and a limit of 1, the event that takes over the place is the new one. With a larger limit, the new one waits behind every pending event. The event that moves up keeps its own payload and count, and no other event moves. It's the same whether or not the kind is masked.

This timer merges, so the key waits behind one tick, and not 10,000.

```stet
import local/eventmask { EventLoop, Kind, Mask }

const timer: Kind = 0
const input: Kind = 1

fn main() {
  var events = EventLoop<Text>.new()
  events.set_limit(timer, 1, :merge)

  token = events.mask(Mask.of([timer]))
  for n in 1..=10_000 { _ = events.post(timer, "tick {n}") }  // A stale tick can be dropped.
  _ = events.post(input, "key")
  :restored = events.restore(token) else panic("no inner section is open")

  // This prints "tick 10000 (10000)", and then "key (1)".
  while events.next() is some(event) { Console.print("{event.payload} ({event.count})") }
}
```

A payload that's handed back is yours again, so `match` on the answer if you have to close it or post it later. Handing back isn't delivering, and happens even while the kind is masked.

An event's `count` is how many posts it stands for: 1, plus 1 for each that was merged into it. `pending` and limits count events, and not posts.

A limit belongs to one kind on one loop, and sections never change it. It reserves no memory, and posting to a full kind takes no more.

## After an abandon
Abandoning a token keeps its kinds quiet while you clean up. When you're done, `unmask` them, and the events that waited are ready again.

```stet
import local/eventmask { EventLoop, Kind, Mask }

const timer: Kind = 0

fn main() {
  var events = EventLoop<Text>.new()
  quiet = Mask.of([timer])

  token = events.mask(quiet)
  _ = events.post(timer, "tick")
  :abandoned = events.abandon(token) else panic("the token is ours")  // The section went wrong.

  // Clean up here, while the tick still waits.

  unmasked = events.unmask(quiet)
  Console.print("unmasked {unmasked}")  // This prints "unmasked [0]".
  while events.next() is some(event) { Console.print(event.payload) }  // This prints "tick".
}
```

Naming a kind that isn't masked is no error, and `Mask.all()` names every kind. If other sections are still open, they keep their promises:
- **A kind that an open section asked for stays masked,** and isn't in the answer. The call isn't remembered, so if the kind is still masked once that section has ended, unmask it then.
- **A restore still brings back exactly the mask from when its token was issued.** If that had a kind that you've since unmasked, the kind is masked again. So for an unmask to last, make it after the sections that began while the kind was masked have ended.

## Speed and memory
No call slows down with the number of events or sections, in whatever order the sections end, except that one now and then has to move them to a larger piece of memory. Beginning or ending a section takes a step for each of its kinds that another open section asked for too.

A kind with no limit can fill the memory, and each kind keeps the room for its largest backlog until the loop is dropped.

## Panics
A loop counts the events that it adds, the tokens that it issues, the open sections that share a kind and each event's posts. These counters are checked at run time, and panic rather than wrap after 2^63 − 1. A program that uses the package can have `must terminate` and `must only panic explicitly`, but not `must not panic`.

## What's proved
The proofs are checked for events that carry an Int, and assume that memory doesn't run out.

### Delivery
- No event is delivered while its kind is masked, and `next` returns none only if every pending event is masked.
- `next` delivers the first unmasked event in line, and `pending` counts those that are left.
- No kind is starved. If a kind has an event pending and stays unmasked, you get one of its events within as many calls of `next` as there are events pending now, whatever is posted and whatever limits are set meanwhile.
- No payload is lost or repeated: each one that you post is still pending, or was delivered, or was handed back. A kind's payloads are delivered in the order that you posted them, and none is handed back if the kind has never had a limit.

### Posts and limits
- A post is added, at the back of the line, exactly when its kind isn't full. Otherwise it does just what Limits says, including which event keeps or takes over a place.
- A post never changes another kind's events, the mask or the sections. Nor does it change which kind is delivered next, if an event was already ready.
- No post goes uncounted: the `count`s of a kind's pending, delivered and pushed-out events add up to the number of its posts that weren't refused. Each `count` is 1 if the kind has never had a limit.
- A kind never has more events pending than its limit.
- A new loop has no limits. `set_limit` fails exactly when the size is under 1 or under the number pending, says which, and allocates nothing. It and `remove_limit` change only that kind's limit, and no other call changes a limit.

### Masking and unmasking
- Masking adds exactly the kinds that were asked for, and never unmasks one.
- The kinds that a section asked for stay masked for as long as it's open, whatever is unmasked or done with other tokens. A kind that was already masked, and that it didn't ask for, can be unmasked meanwhile.
- `unmask` never masks a kind, and unmasks exactly the named kinds that are masked and that no open section asked for. Its answer is exactly the kinds that were masked before it and aren't after it. It changes no event, count, limit or section, and allocates nothing.
- `Mask.of`, `empty`, `all` and the set operations give exactly the kinds that they should. `first` gives the lowest, `kinds` lists them in ascending order, and two masks are equal exactly when they have the same kinds.

### Tokens
- A restore is accepted exactly when its token's section is the loop's innermost open one, and then the mask is what it was when the token was issued, whatever calls came between. Any other restore changes nothing, and returns the token. It says `:wrong_loop` exactly when the token is another loop's.
- An abandon is accepted exactly when its token's section is open on the loop. It then ends that section and no other, and changes neither the mask nor the events. Otherwise, as with another loop's token, it changes nothing, says `:wrong_loop` and returns the token.
- A token can always be abandoned on its own loop, whatever was done with other tokens meanwhile, and however often another loop has refused it.
- A token that isn't discarded is used up exactly when its section ends.
- A loop's id is a random draw from 2^63 − 1 numbers, and never changes. The rules about another loop's token assume that the two loops have different ids. With real random numbers, two loops share one with a chance of about 1 in 9 × 10^18.

### No other panics
- Given kinds from 0 to 63, no call on a loop panics, unless one of its counters runs out in `post` or `mask`. The counters start at 0 or 1, and go up by one at a time. `discard` always returns.

## What the compiler checks
- It refuses a program that forges, copies, inspects, prints or drops a token, or uses one twice. test/misuse.sh tries each, from a program that has added the package. The debug print `trace` does take a token, and shows nothing that's in it.
- `discard` can't change a loop, since it isn't given one, and a token doesn't refer to one. Nor can `unmask` reach any loop but its own.

## What's only tested
- The tests check the wording of refusals, how a mask prints, what becomes of the outer tokens once one is discarded, and that a counter lasts until 2^63 − 1.
- tests/model.tests compares two loops that hand each other their tokens with a plain model, on generated steps.
- test/scale.stet checks speed. It fails if a call typically takes over ten times as long with a million events or sections as with 5,000. It abandons sections in four orders, unmasks among them, and posts to a full kind in each way.
- test/memory.stet checks that a full kind takes no more memory. It posts ten million timers to one in each way, and pushes out with limits of 1 and 1,024, within 1 MB.
- test/readme.sh builds and runs the three programs above, and test/release.sh releases a program that makes every call, with and without `must` lines.

To check all of this, run `stet prove --thorough` and then `stet test --thorough --scripts` in this folder. AGENTS.md says where the code, the proofs and the tests are.
