# eventmask
An event loop whose critical sections can hold back some kinds of event while the others keep flowing. A section masks a set of kinds and gets a token. Restoring the token brings back exactly the earlier mask, and releases the events that waited. Sections nest, and a restore that's out of order is refused.

Your program does its own waiting and I/O. It posts each event as it happens, and handles what `next` returns. A restore only makes events ready, and `next` delivers them, so a handler never runs in the middle of a restore.

## Using it
Add the package with `stet add DIR local/eventmask`, where DIR is this folder. Then put `may use Random`, indented, below its entry in your package.stet. Each loop draws a random id, by which it tells its own tokens from another loop's. So if you provide `Random` yourself, in a test or a seeded simulation, you have to give each loop different bytes, or one loop's token could end another's section.

```stet
import local/eventmask { EventLoop, Kind, Mask }

// You choose what the kinds are, and number them from 0 to 63.
const timer: Kind = 0
const input: Kind = 1

fn handle_ready(edit events: EventLoop<Text>) {
  while events.next() is some(event) { Console.print(event.payload) }
}

fn main() {
  var events = EventLoop<Text>.new()

  token = events.mask(Mask.of([timer]))
  _ = events.post(timer, "tick")
  _ = events.post(input, "key")
  handle_ready(edit events)  // This prints "key", and the tick waits.

  :restored = events.restore(token) else panic("no inner section is open")
  handle_ready(edit events)  // This prints "tick".
}
```

demo/main.stet has two nested sections. To build it as tmp/demo, run `stet build demo/main.stet -o tmp/demo`.

| Call | What it does |
|-|-|
| `EventLoop<T>.new()` | Makes a loop whose events each carry a T. |
| `post(kind, payload)` | Records that an event has arrived. |
| `next()` | Delivers the oldest event whose kind isn't masked now, or returns none. |
| `mask(kinds)` | Begins a section, adds the kinds to the mask, and returns a `Token`. |
| `restore(token)` | Ends the section and returns `:restored`, or changes nothing and returns `:refused(token, why)`, so that you can try again later. `why` is `:not_innermost` or `:wrong_loop`. |
| `abandon(token)` | Ends the section, innermost or not, unmasks nothing and returns `:abandoned`. Its kinds stay masked until a token from further out is restored, and **for good if there is none**. For another loop's token, it changes nothing and returns `:refused(token, :wrong_loop)`, so that you can take the token to its own loop. |
| `discard(token)` | Uses up a token whose loop is gone. It's a plain function, which you import, and takes no loop. It always succeeds, and changes no loop. |
| `current_mask()` | Returns the kinds that are masked. |
| `pending(kind)` | Counts the events of a kind that haven't been delivered yet, masked or not. |

A `Kind` outside 0 to 63 panics, so check a number from outside with `Kind.of`. Make a `Mask` with `Mask.of(kinds)`, `Mask.empty()` or `Mask.all()`. It has `has`, `kinds`, `first`, `including`, `excluding`, `union`, `difference` and `==`.

`discard` can't tell whether the loop is gone. If the loop is still there, the section stays open on it **for good**: its kinds stay masked, and no token from further out can be restored. So if your loop is still there, use `restore` or `abandon`.

A token has to be restored, abandoned or discarded on every path, so if a call inside a section can fail, catch the failure and restore the token before you pass it on. A token can't go through a port, so tasks that share a loop by one can't hold its tokens.

No call slows down with the number of events or sections, in whatever order the sections end, except that one now and then has to move them to a larger piece of memory. Pending events have no limit but memory, and each kind keeps the room for its largest backlog until the loop is dropped.

A program that uses the package can have `must terminate` and `must only panic explicitly`, but not `must not panic`.

## What's proved
- No event is delivered while its kind is masked, and `next` returns none only if every pending event is masked.
- `next` delivers the oldest unmasked event, and `pending` counts those that are left. Over any run of calls, no event is lost or delivered twice, and each kind's come in arrival order.
- Masking adds exactly the kinds that were asked for, and never unmasks one.
- A restore is accepted exactly when its token's section is the loop's innermost open one, and then the mask is what it was when the token was issued, whatever calls came between. Any other restore changes nothing, and returns the token. It says `:wrong_loop` exactly when the token is another loop's.
- An abandon is accepted exactly when its token's section is open on the loop. It then ends that section and no other, and changes neither the mask nor the events. Any other abandon, and so any with another loop's token, changes nothing, says `:wrong_loop` and returns the same token.
- A token can always be abandoned on its own loop, whatever was done with other tokens meanwhile, and however often another loop has refused it.
- Over any run of calls, a token that isn't discarded is used up exactly when its section ends.
- A section's kinds stay masked for as long as it's open, whatever is done with other tokens.
- A loop's id is a random draw from 2^63 − 1 numbers, and never changes.
- No call on a loop panics, except that `post` and `mask` may when they add one to their count, which starts at zero (see below). `discard` always returns.
- `Mask.of`, `empty`, `all` and the set operations give exactly the kinds that they should. `first` gives the lowest, `kinds` lists them in ascending order, and two masks are equal exactly when they have the same kinds.

Where the proofs stop:
- They're checked for events that carry an Int, and assume that memory doesn't run out.
- They tell loops apart by their ids. That two loops get different ids is a matter of chance (NOTES.md), and needs real random numbers.

## What's checked in other ways
- The compiler refuses a program that forges, copies, inspects, prints or drops a token, or uses one twice. test/misuse.sh tries each, from a program that has added the package. The debug print `trace` does take a token, and shows nothing that's in it. A panic inside a section loses its token, and leaves the section open.
- `discard` can't change a loop, since it isn't given one, and a token doesn't refer to one.
- The wording of refusals, and how a mask prints, are only tested. So is what becomes of the outer tokens once one is discarded.
- Two loops that hand each other their tokens are compared with a plain model, on generated steps.
- Speed is only tested. test/scale.stet fails if a call typically takes over ten times as long with a million events or sections as with 5,000. It abandons sections in four orders.
- test/readme.sh builds and runs the example above, and test/release.sh releases a program that makes every call, with and without `must` lines.
- The counts of events posted and tokens issued are checked at run time, and panic rather than wrap after 2^63 − 1.
