// Kinds that aren't masked keep flowing, however busy the loop is.

import eventmask { EventLoop, Mask, WhenFull, discard }
import ./helpers { incoming, reading }

test "readings that push each other out still arrive while data keeps coming" {
  (reading_limit, data_limit, period, total) = each((1, 10, 11, 10_000), (10, 20, 12, 9_165))
  var events = EventLoop<Int>.new(), readings = List<Int>()
  events.set_limit(reading, reading_limit, :push_out)
  events.set_limit(incoming, data_limit, :refuse)
  for _ in 0..data_limit { expect events.post(incoming, 0) == :added }
  for n in 1..=110_000 {
    _ = events.post(reading, n)
    _ = events.post(incoming, n)
    event = events.next() else panic("events are ready")
    expect event.count == 1
    if event.kind == reading { readings.push(event.payload) }
  }

  expect readings.size == total
  for at, payload in readings { expect payload == (at + 1) * period }
}

// With few kinds and small limits, a kind is often full.
type FewKinds = Int where 0 <= it < 4
type SmallSize = Int where 1 <= it <= 3

// A round makes its posts, may change a limit, and then takes one event.
data Round { posts: [FewKinds; 3], limit: (FewKinds, SmallSize, WhenFull)? }
data Workload { limits: [(SmallSize, WhenFull); 4], masked: FewKinds?, rounds: List<Round> }

fn Workload.start(self) -> EventLoop<Int> {
  var events = EventLoop<Int>.new()
  for kind, (size, when_full) in @limits { events.set_limit(kind, size, when_full) }
  if @masked is some(kind) { discard(events.mask(Mask.of([kind]))) }
  events
}

fn Round.fill(self, edit events: EventLoop<Int>) {
  for kind in @posts { _ = events.post(kind, 0) }
  if @limit is some((kind, size, when_full)) {
    events.set_limit(kind, max(size, events.pending(kind)), when_full)
  }
}

test "a kind that's ready is delivered within as many deliveries as there are events pending" (
  workload: Workload,
) {
  var events = workload.start(), deadlines = [Int.max_value(); 4]

  // Starving takes a pattern that goes on, so the rounds are repeated.
  for now, round in List.filled(5, workload.rounds).flat_map(rounds => rounds) {
    round.fill(edit events)
    pending = [0, 1, 2, 3].sum(kind => events.pending(kind))
    for kind, edit deadline in deadlines {
      if events.pending(kind) > 0 and kind != workload.masked {
        deadline = min(deadline, now + pending - 1)
      }
    }

    if events.next() is some(event) { deadlines[event.kind] = Int.max_value() }
    expect deadlines.all(deadline => now < deadline)
  }
}

test "a post doesn't change which kind is delivered next" (workload: Workload, last: Round) {
  var events = workload.start(), twin = workload.start()
  for round in workload.rounds {
    round.fill(edit events)
    round.fill(edit twin)
    expect events.next() == twin.next()
  }

  last.fill(edit events)
  if twin.next() is some(ready) { expect events.next()?.kind == ready.kind }
}
