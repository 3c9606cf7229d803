// Runs ever larger backlogs and deeper nestings through the package, up to a million, and fails if
// a call slows down. It compares each call with itself, so the machine's speed doesn't matter.

import eventmask { EventLoop, Kind, Mask, Token, WhenFull, discard }

const smallest = 5_000
const batch_size = 1_000
const flowing: Kind = 63

// At a million, a call that works through the events or the sections would be 200 times slower.
const allowed_slowdown = 10

// The clock is too coarse to take a ratio with less than this.
const shortest_time = 5us

// What a batch of each call took, in its best round.
type Timings { best: Map<Text, Duration> = Map() }

// Goes by the median batch, so that a busy machine's pauses don't count.
fn Timings.time(edit self, what: Str, count: Int, call: fn(Int)) {
  var batches = List<Duration>()
  for first in 0..count by batch_size {
    start = Clock.monotonic()
    for n in first..first + batch_size { call(n) }
    batches.push(Clock.monotonic() - start)
  }

  median = batches.sorted()[batches.size / 2]
  @best[what] = min(median, @best.get(what) else median)
}

fn hold_and_release(edit timings: Timings, count: Int) {
  var events = EventLoop<Int>.new()
  token = events.mask(Mask.all().excluding(flowing))
  timings.time("hold an event of one of 63 kinds", count, n => { _ = events.post(n % flowing, n) })

  timings.time("deliver an event past them", count, n => {
    _ = events.post(flowing, n)
    if events.next()?.payload != n { panic("the unmasked kind was held up") }
  })

  timings.time("find that nothing is ready", count, n => {
    if events.next() is not none { panic("a masked event was delivered") }
    if events.pending(n % flowing) < count / flowing { panic("a held event isn't counted") }
  })

  :restored = events.restore(token) else panic("no inner section is open")
  timings.time("open and restore a section over the backlog", count, _ => {
    :restored = events.restore(events.mask(Mask.all())) else panic("it's the only section")
  })

  timings.time("deliver a held event", count, n => {
    if events.next()?.payload != n { panic("event {n} was out of order") }
  })

  if events.next() is not none { panic("an event was delivered twice") }
}

fn post_when_full(when_full: WhenFull, edit timings: Timings, count: Int) {
  var events = EventLoop<Int>.new()
  for n in 0..count { _ = events.post(flowing, n) }
  timings.time("remove, set and read a limit, {when_full}", count, _ => {
    events.remove_limit(flowing)
    events.set_limit(flowing, count, when_full) catch why { panic("{why}") }
    if events.limit(flowing)?.size != count { panic("the limit wasn't set") }
  })

  timings.time("post to a full kind, {when_full}", count, n => {
    if events.post(flowing, count + n) is :added { panic("a full kind grew") }
  })

  if events.pending(flowing) != count { panic("the kind is no longer just full") }
}

fn nest_and_unwind(edit timings: Timings, count: Int) {
  var events = EventLoop<Int>.new(), other = EventLoop<Int>.new(), tokens = List<Token>()
  timings.time("open a nested section", count, depth => {
    tokens.push(events.mask(Mask.of([depth * 64 / count])))
  })

  if events.current_mask() != Mask.all() { panic("a kind wasn't masked") }

  timings.time("refuse an early restore, and abandon its token", count, _ => {
    outer = events.mask(Mask.empty())
    inner = events.mask(Mask.empty())
    :refused(returned, :not_innermost) = events.restore(outer) else panic("inner is still open")
    :abandoned = events.abandon(returned) else panic("the token is ours")
    :restored = events.restore(inner) else panic("the innermost token was refused")
  })

  timings.time("refuse another loop's token", count, _ => {
    foreign = other.mask(Mask.empty())
    :refused(returned, :wrong_loop) = events.restore(foreign) else panic("the token isn't ours")
    :refused(again, :wrong_loop) = events.abandon(returned) else panic("the token isn't ours")
    discard(again)
  })

  timings.time("restore a nested section", count, _ => {
    token = tokens.pop() else panic("each section has a token")
    :restored = events.restore(token) else panic("the innermost token was refused")
  })

  for _token in take tokens { panic("every section has ended") }
  if events.current_mask() != Mask.empty() { panic("a kind was left masked") }
}

// Only the middle section asks for kind 1, so a search from either end would be slow to find it.
fn abandon_and_unmask(edit timings: Timings, count: Int) {
  var events = EventLoop<Int>.new(), tokens = List<Token>()
  for n in 0..count {
    tokens.push(events.mask(Mask.of([if n == count / 2 { 1 } else { 0 }])))
    _ = events.post(flowing, n)
  }

  freed = Mask.all().excluding(0).excluding(1)
  timings.time("abandon a nested section, and unmask its backlog", count, _ => {
    :abandoned = events.abandon(events.mask(freed.including(0))) else panic("the token is ours")
    if events.unmask(Mask.all()) != freed { panic("the wrong kinds were unmasked") }
  })

  for token in take tokens {
    :abandoned = events.abandon(token) else panic("the token is ours")
  }

  if events.unmask(Mask.all()) != Mask.of([0, 1]) { panic("a kind was left masked") }
  if events.pending(flowing) != count { panic("unmasking changed the backlog") }
}

// A stack is slow for the first of these, a queue for the second and a deque for the last two.
type Order = outermost_first | innermost_first | middle_outward | every_other

// Returns the depth of the section whose turn is nth. `count` is even.
fn Order.depth(self, n: Int, count: Int) -> Int {
  match self {
    :outermost_first => n
    :innermost_first => count - 1 - n
    :middle_outward => if n % 2 == 0 { count / 2 + n / 2 } else { count / 2 - 1 - n / 2 }
    :every_other => if n < count / 2 { 2 * n } else { 2 * n - count + 1 }
  }
}

fn abandon_in(order: Order, edit timings: Timings, count: Int) {
  var events = EventLoop<Int>.new(), tokens = List<Token?>()
  outer = events.mask(Mask.empty())
  for _ in 0..count { tokens.push(events.mask(Mask.all())) }
  timings.time("abandon a section, {order}", count, n => {
    token = tokens[order.depth(n, count)].take() else panic("each section has one turn")
    :abandoned = events.abandon(token) else panic("the token is ours")
  })

  for slot in take tokens {
    if take slot is some(_token) { panic("every section has had its turn") }
  }

  timings.time("open and restore a section after abandoning {order}", count, _ => {
    :restored = events.restore(events.mask(Mask.all())) else panic("it's the innermost")
  })

  :restored = events.restore(outer) else panic("every inner section has ended")
  if events.current_mask() != Mask.empty() { panic("a kind was left masked") }
}

// A call's batches can all fall within one slow millisecond, so there are several rounds.
fn measure(count: Int) -> Timings {
  var timings = Timings {}
  for _ in 0..3 {
    hold_and_release(edit timings, count)
    for when_full in WhenFull.all { post_when_full(when_full, edit timings, count) }
    nest_and_unwind(edit timings, count)
    abandon_and_unmask(edit timings, count)
    for order in Order.all { abandon_in(order, edit timings, count) }
  }

  for what, time in timings.best {
    Console.print("{what}, {count} times: {time} for each {batch_size}")
  }

  timings
}

fn main() -> u8 {
  baseline = measure(smallest)

  // The size in between stops a slow package early, where a million could take hours.
  for count in [100_000, 1_000_000] {
    for what, time in measure(count).best {
      if time > max(baseline.best[what], shortest_time) * allowed_slowdown {
        Log.line("{what}: {time} at {count}, up from {baseline.best[what]} at {smallest}")
        return 1
      }
    }
  }

  0
}
