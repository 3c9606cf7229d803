// An event loop whose critical sections can mask kinds of event.
//
//     token = events.mask(Mask.of([timer]))
//     …                                       // Timers wait, and other kinds keep flowing.
//     :restored = events.restore(token) else panic("no inner section is open")
//
// The program does its own waiting and I/O. It posts what happens, and handles what `next` returns.

pub module

must be proved
must only panic explicitly

import clock
import ./backlog { Backlog }
import ./counter
import ./mask
import ./nesting { Nesting, section_of }
import ./sections

pub type Kind = mask.Kind
pub type Mask = mask.Mask
pub type Event<T: Owned> = backlog.Event<T>
pub type PostOutcome<T: Owned> = backlog.PostOutcome<T>
pub type Limit = backlog.Limit
pub type WhenFull = backlog.WhenFull
pub type LimitRefusal = backlog.LimitRefusal
pub type Token = nesting.Token
pub type Outcome = nesting.Outcome
pub type AbandonOutcome = nesting.AbandonOutcome
pub type Refusal = nesting.Refusal

// T is what an event carries. A loop is unique because a copy would accept the original's tokens.
pub unique type EventLoop<T: Owned> { nesting: Nesting, backlog: Backlog<T> }
  claim every method { @id() == (old self).id() }
  claim every method except [set_limit, remove_limit] {
    every kind: Kind { @limit(kind) == (old self).limit(kind) }
  }

// Returns a loop with nothing masked, nothing pending and no limits. It draws a random id, by which
// it tells its own tokens from those of other loops.
pub fn EventLoop.new() -> EventLoop<T> uses Random.bytes {
  claim result.current_mask() == Mask.empty() and result.sections().is_empty()
  claim every kind: Kind { result.pending(kind) == 0 and result.limit(kind) is none }

  // Only the size of this draw keeps two loops from accepting each other's tokens.
  claim last clock.random_id(0x7fff_ffff_ffff_ffff) returned drawn and result.id() == drawn

  EventLoop { nesting: Nesting.new(clock.random_id(Int.max_value())), backlog: Backlog.new() }
}

pub fn EventLoop.current_mask(self) -> Mask {
  claim never panics

  // Whatever has happened since a section began, its kinds are masked for as long as it's open.
  claim every section in @sections() {
    every kind: Kind {
      if section.kinds.has(kind) { result.has(kind) }
    }
  }

  @nesting.mask
}

// Returns how many events of a kind are waiting, masked or not. Each counts once, however many
// posts were merged into it.
pub fn EventLoop.pending(self, kind: Kind) -> Size {
  claim never panics
  claim result == @waiting(kind).size

  @backlog.pending(kind)
}

// Returns a kind's limit, or none if it has no limit.
pub fn EventLoop.limit(self, kind: Kind) -> Limit? {
  claim never panics

  // Whatever has happened since the limit was set, the kind is within it.
  claim if result is some(limit) { @pending(kind) <= limit.size }

  @backlog.limit(kind)
}

// Lets a kind have at most `size` events pending, in place of any earlier limit. If `size` is under
// 1, or else under the number that are pending now, this fails and changes nothing.
pub fn EventLoop.set_limit(edit self, kind: Kind, size: Int, when_full: WhenFull)
    fails LimitRefusal {
  claim never panics
  claim never allocates
  claim if size < 1 {
    fails :under_one
  } else if size < (old self).pending(kind) {
    fails :under_pending
  } else {
    succeeds and @limit(kind) == Limit { size, when_full }
  }

  claim if fails { identical(self, old self) }
  claim @differs_only_in_limit(old self, kind)

  @backlog.set_limit(kind, Limit { size, when_full })
}

// Lets a kind have any number of events pending, whether or not it had a limit.
pub fn EventLoop.remove_limit(edit self, kind: Kind) {
  claim never panics
  claim @limit(kind) is none
  claim @differs_only_in_limit(old self, kind)

  @backlog.remove_limit(kind)
}

// Records that an event has arrived. It waits behind every pending event, unless its kind is full.
// Then the kind's limit says what happens, masked or not, and the outcome hands a payload back.
// If an event is pushed out, the kind's oldest remaining event takes over its place.
pub fn EventLoop.post(edit self, kind: Kind, take payload: T) -> PostOutcome<T> {
  spec before = (old self).waiting(kind)
  spec posted = Entry { place: (old self).back_of_line(), payload: old payload, count: 1 }

  claim never panics except [counter.next]

  // The limit alone decides which of the four things happens.
  claim if (old self).limit(kind) is some(limit) and before.size == limit.size {
    match limit.when_full {
      :refuse => result is :refused(_)
      :push_out => result is :pushed_out(_)
      :merge => result is :merged(_)
    }
  } else {
    result is :added
  }

  // Added: the new event joins the back of the line.
  claim if result is :added { identical(@waiting(kind), before + [posted]) }

  // Refused: the payload comes back, and nothing changes.
  claim if result is :refused(returned) {
    identical(returned, old payload) and identical(self, old self)
  }

  // Pushed out: the oldest event comes back, and the new one joins the back of the line. Then the
  // oldest that remains, which may be the new one, takes over the place that was left.
  claim if result is :pushed_out(event) {
    before.first() is some(oldest)
      and identical(event, Event { kind, payload: oldest.payload, count: oldest.count })
      and identical(@waiting(kind), with_first_at(before[1..] + [posted], oldest.place))
  }

  // Merged: the newest event's payload comes back. It gets the new one, and counts one more post.
  claim if result is :merged(returned) {
    @pending(kind) == before.size
      and before.last() is some(newest)
      and @waiting(kind).last() is some(merged)
      and identical(returned, newest.payload)
      and identical(merged.payload, old payload)
      and merged.count == newest.count + 1
      and merged.place == newest.place
      and identical(@waiting(kind)[..before.size - 1], before[..before.size - 1])
  }

  // Whatever the outcome, the other kinds, the mask and the sections are left alone.
  claim identical(@nesting, old @nesting) and every other: Kind {
    other == kind or identical(@waiting(other), (old self).waiting(other))
  }

  // It never changes which kind is delivered next, if an event was already ready. This follows from
  // the claims above, and is here so that no change to them can lose it.
  claim every ready: Kind {
    if (old self).is_next(ready) { @is_next(ready) }
  }

  @backlog.post(kind, payload)
}

// Delivers the first event in line whose kind isn't masked, or returns none if there isn't one. The
// mask that counts is the one in force now, and not the one when the event arrived.
pub fn EventLoop.next(edit self) -> Event<T>? {
  claim never panics
  claim every kind: Kind { (result?.kind == kind) == (old self).is_next(kind) }

  // The claim above is only as good as `is_next`, so these two rules are also stated without it.
  claim if result is some(event) { not @current_mask().has(event.kind) }
  claim (result is none)
    == every kind: Kind { @current_mask().has(kind) or (old self).pending(kind) == 0 }

  // It takes that kind's oldest event, and changes nothing else.
  claim if result is some(event) {
    @backlog.is_after_popping(old @backlog, event)
  } else {
    identical(@backlog, old @backlog)
  }

  claim identical(@nesting, old @nesting)

  @backlog.pop(@nesting.mask)
}

// Begins a critical section, and adds `kinds` to the mask.
pub fn EventLoop.mask(edit self, kinds: Mask) -> Token {
  claim never panics except [counter.next]
  claim every kind: Kind {
    @current_mask().has(kind) == ((old self).current_mask().has(kind) or kinds.has(kind))
  }

  claim section_of(result).loop_id == @id() and section_of(result).kinds == kinds
  claim section_of(result).earlier == (old self).current_mask()
  claim @sections() == (old self).sections() + [section_of(result)]
  claim identical(@backlog, old @backlog)

  @nesting.enter(kinds)
}

// Ends the token's section, and sets the mask back to what it was when the token was issued. The
// events that this releases are then ready for `next`. Unless the token is the innermost one
// outstanding on this loop, nothing changes, and the outcome holds the token.
pub fn EventLoop.restore(edit self, take token: Token) -> Outcome {
  spec own = section_of(old token)

  claim never panics
  claim (result is :restored) == ((old self).sections().last() == own)
  claim if result is :refused(returned, _) {
    identical(self, old self) and section_of(returned) == own
  } else {
    @current_mask() == own.earlier and (old self).sections() == @sections() + [own]
  }

  claim (result is :refused(_, :wrong_loop)) == (own.loop_id != @id())

  // Nothing is left that the same token could restore a second time.
  claim if result is :restored { not @sections().has(own) }
  claim identical(@backlog, old @backlog)

  @nesting.restore(token)
}

// Ends the token's section without unmasking anything, whether or not it's the innermost. Its kinds
// stay masked until a token from further out is restored, or `unmask` is given them.
//
// If the token is from another loop, nothing changes, and the outcome holds the token.
pub fn EventLoop.abandon(edit self, take token: Token) -> AbandonOutcome {
  spec own = section_of(old token)

  claim never panics
  claim (result is :abandoned) == (old self).sections().has(own)

  // The claim above leaves open whether this loop could have another loop's section.
  claim if own.loop_id != @id() { result is :refused(_, _) }
  claim if result is :refused(returned, why) {
    identical(self, old self) and section_of(returned) == own and why == :wrong_loop
  }

  claim @current_mask() == (old self).current_mask()
  claim @sections() == (old self).sections().filter(section => section != own)
  claim identical(@backlog, old @backlog)

  @nesting.abandon(token)
}

// Unmasks `kinds`, apart from any that an open section asked for, and returns those that were
// masked and now aren't. The events that this releases are then ready for `next`.
//
// It doesn't change what a token restores, so restoring one that was issued while a kind was masked
// masks that kind again.
pub fn EventLoop.unmask(edit self, kinds: Mask) -> Mask {
  spec before = (old self).current_mask()

  claim never panics
  claim never allocates

  // It masks nothing, and unmasks only what was named.
  claim every kind: Kind {
    if @current_mask().has(kind) != before.has(kind) { before.has(kind) and kinds.has(kind) }
  }

  // Only an open section can keep a named kind masked.
  claim every kind: Kind {
    if kinds.has(kind) {
      @current_mask().has(kind) == @sections().any(section => section.kinds.has(kind))
    }
  }

  claim every kind: Kind {
    result.has(kind) == (before.has(kind) and not @current_mask().has(kind))
  }

  claim @sections() == (old self).sections()
  claim identical(@backlog, old @backlog)

  @nesting.unmask(kinds)
}

// Uses up a token whose loop is gone. It can't tell whether that's so, and changes no loop. If the
// loop is still there, the section stays open on it for good, so use `restore` or `abandon`.
pub fn discard(take token: Token) {
  claim never panics
  claim terminates

  nesting.discard(token)
}

// The rest is only for claims. Running code can't get a Section or an Entry.
pub type Section = sections.Section
pub type Entry<T: Owned> = backlog.Entry<T>

// What tells this loop's tokens from those of other loops.
pub spec fn EventLoop.id(self) -> Int { @nesting.open.loop_id }

// The open sections, outermost first.
pub spec fn EventLoop.sections(self) -> [Section] { @nesting.open.in_order }

// The pending events of one kind, oldest first. Backlog claims that their places are in that order.
pub spec fn EventLoop.waiting(self, kind: Kind) -> [Entry<T>] { @backlog.waiting(kind) }

// A place behind every pending event.
spec fn EventLoop.back_of_line(self) -> Int {
  claim every kind: Kind {
    every entry in @waiting(kind) { entry.place < result }
  }

  @backlog.next_place
}

// The same events, with the first one moved to `place`.
spec fn with_first_at<T: Owned>(entries: [Entry<T>], place: Int) -> [Entry<T>] {
  first = entries.first() else return []
  [Entry { ..first, place }] + entries[1..]
}

// Whether this kind has the first event in line among those that aren't masked.
pub spec fn EventLoop.is_next(self, kind: Kind) -> Bool {
  not @current_mask().has(kind) and @waiting(kind).size > 0 and every other: Kind {
    other == kind
      or @current_mask().has(other)
      or @waiting(other).size == 0
      or @waiting(kind)[0].place < @waiting(other)[0].place
  }
}

// Whether this has the same sections, mask and events as `before`, and the same other limits.
spec fn EventLoop.differs_only_in_limit(self, before: EventLoop<T>, kind: Kind) -> Bool {
  identical(@nesting, before.nesting) and every other: Kind {
    identical(@waiting(other), before.waiting(other))
      and (other == kind or @limit(other) == before.limit(other))
  }
}
