# eventmask
An event loop whose critical sections can hold back some kinds of event while the others keep flowing. A section masks a set of kinds and gets a token. Restoring the token brings back exactly the earlier mask, and releases the events that waited. Sections nest, and a restore that's out of order is refused.

Your program does its own waiting and I/O. It posts each event as it happens, and handles what `next` returns.

## Using it
Add the package with `stet add DIR local/eventmask`, where DIR is this folder. Then put `may use Random`, indented, below its entry in your package.stet. Each loop draws a random id, by which it tells its own tokens from another loop's.

```stet
import local/eventmask { EventLoop, Kind, Mask }

// You choose what the kinds are, and number them from 0 to 63.
const timer: Kind = 0
const input: Kind = 1

fn handle_ready(edit events: EventLoop<Text>) {
  while events.next() is some(event) { Console.print(event.payload) }
}

fn main() {
  var events = EventLoop<Text>.new()

  token = events.mask(Mask.of([timer]))
  events.post(timer, "tick")
  events.post(input, "key")
  handle_ready(edit events)  // This prints "key", and the tick waits.

  :restored = events.restore(token) else panic("no inner section is open")
  handle_ready(edit events)  // This prints "tick".
}
```

demo/main.stet has two nested sections. To build it as tmp/demo, run `stet build demo/main.stet -o tmp/demo`.

| Call | What it does |
|-|-|
| `EventLoop<T>.new()` | Makes a loop whose events each carry a T. |
| `post(kind, payload)` | Records that an event has arrived. |
| `next()` | Delivers the oldest event whose kind isn't masked now, or returns none. |
| `mask(kinds)` | Begins a section, adds the kinds to the mask, and returns a `Token`. |
| `restore(token)` | Ends the section and returns `:restored`, or changes nothing and returns `:refused(token, why)`, so that you can try again later. `why` is `:not_innermost` or `:wrong_loop`. |
| `abandon(token)` | Ends the section, innermost or not, and unmasks nothing. Its kinds stay masked until a token from further out is restored, and **for good if there is none**. It fails with `WrongLoop` for another loop's token. |
| `current_mask()` | Returns the kinds that are masked. |
| `pending(kind)` | Counts the events of a kind that haven't been delivered yet, masked or not. |

Make a `Mask` with `Mask.of(kinds)`, `Mask.empty()` or `Mask.all()`. It has `has`, `kinds`, `first`, `including`, `excluding`, `union`, `difference` and `==`.

A token has to be restored or abandoned on every path, so if a call inside a section can fail, catch the failure and end the section before you pass it on.

`abandon` takes time in proportion to the sections that are open inside the token's. The loop's other calls don't slow down with the number of events or sections. Pending events have no limit but memory.

## What's proved
- No event is delivered while its kind is masked, and `next` returns none only if every pending event is masked. It never panics.
- No event is lost or delivered twice. `next` delivers the oldest unmasked one, so each kind's come in arrival order, and `pending` counts those that are left.
- Masking adds exactly the kinds that were asked for, and never unmasks one.
- A restore is accepted exactly when its token is the loop's innermost outstanding one, and then the mask is what it was when the token was issued. Any other restore changes nothing, and returns the token.
- Abandoning a token ends its own section and no other, and changes neither the mask nor the events.
- A section's kinds stay masked for as long as it's open, whatever other sections do.
- `Mask.of`, `empty`, `all` and the set operations give exactly the kinds that they should.

The proofs are checked for events that carry an Int. They tell loops apart by their ids, and that two loops get different ids is a matter of chance (NOTES.md).

## What's checked in other ways
- The compiler refuses a program that forges, copies, inspects, prints or drops a token, or uses one twice. test/misuse.sh tries each. A panic inside a section does lose its token, and leaves the section open.
- The reason that a refusal gives, and how a mask prints, are only tested. The whole loop is also compared with a plain model on generated steps, and run with a million events and a million nested sections.
- The counts of events posted and tokens issued are checked at run time, and panic rather than wrap after 2^63 − 1.
