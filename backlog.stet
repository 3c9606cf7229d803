// The events that are pending, and each kind's limit on them.
//
// What callers can rely on is claimed in eventmask.stet. The claims on the functions here say the
// same of each step, which keeps those proofs quick, and also say how fast `next_place` is used up.

import ./counter
import ./mask { Kind, Mask, kind_count }

// A pending event. `place` is its place in line among the events of all kinds, and the lowest is
// first. It isn't always the order of arrival, since pushing out moves an event up.
pub data Entry<T: Owned> { place: Int, payload: T, count: Int }

// `count` is how many posts the event stands for: 1, plus 1 for each that was merged into it.
pub data Event<T: Owned> { kind: Kind, payload: T, count: Int = 1 }

// Unless the kind had room, a post hands back the new payload, the kind's oldest event, or the
// payload that the new one replaced.
pub type PostOutcome<T: Owned> = added | refused(T) | pushed_out(Event<T>) | merged(T)

// What a post does when its kind is full.
pub type WhenFull = refuse | push_out | merge

// `size` is the most events of a kind that may be pending.
pub data Limit { size: Int, when_full: WhenFull }

pub type LimitRefusal = under_one | under_pending

pub LimitRefusal is Shown {
  fn text(self) -> LogLine {
    match self {
      :under_one => "the limit is under 1"
      :under_pending => "the limit is under the number of events that are pending"
    }
  }
}

// Each kind has its own queue, so a pile of masked events costs the other kinds nothing.
// `occupied` has the kinds with any event, and `next_place` is the place at the back of the line.
pub type Backlog<T: Owned> {
  queues: List<Deque<Entry<T>>>,
  limits: List<Limit?>,
  occupied: Mask,
  pub readonly next_place: Int,
} where queues.size == kind_count and limits.size == kind_count
  claim every kind: Kind { @occupied.has(kind) == (@queues[kind].size > 0) }
  claim every kind: Kind { is_in_order(@queues[kind].items(), @next_place) }
  claim every kind: Kind {
    every other: Kind {
      other == kind or have_no_tie(@queues[kind].items(), @queues[other].items())
    }
  }

  claim every kind: Kind {
    if @limits[kind] is some(limit) { limit.size >= 1 and @queues[kind].size <= limit.size }
  }

spec fn is_in_order<T: Owned>(entries: [Entry<T>], next_place: Int) -> Bool {
  every i in 0..entries.size {
    entries[i].place < next_place and every j in 0..i { entries[j].place < entries[i].place }
  }
}

spec fn have_no_tie<T: Owned>(ours: [Entry<T>], theirs: [Entry<T>]) -> Bool {
  every i in 0..ours.size {
    every j in 0..theirs.size { ours[i].place != theirs[j].place }
  }
}

// The events of one kind, oldest first.
pub spec fn Backlog.waiting(self, kind: Kind) -> [Entry<T>] { @queues[kind].items() }

pub fn Backlog.new() -> Backlog<T> {
  claim every kind: Kind {
    result.waiting(kind).size == 0 and result.limit(kind) is none
  }

  claim result.next_place == 0

  queues = List.filled_by(kind_count, _ => Deque<Entry<T>>())
  limits: List<Limit?> = List.filled(kind_count, none)
  Backlog { queues, limits, occupied: Mask.empty(), next_place: 0 }
}

pub fn Backlog.pending(self, kind: Kind) -> Size {
  claim result == @waiting(kind).size

  @queues[kind].size
}

pub fn Backlog.limit(self, kind: Kind) -> Limit? { @limits[kind] }

pub fn Backlog.set_limit(edit self, kind: Kind, limit: Limit) fails LimitRefusal {
  if limit.size < 1 { fail :under_one }
  if limit.size < @pending(kind) { fail :under_pending }
  @limits[kind] = limit
}

pub fn Backlog.remove_limit(edit self, kind: Kind) { @limits[kind] = none }

pub fn Backlog.post(edit self, kind: Kind, take payload: T) -> PostOutcome<T> {
  if @limit(kind) is some(limit) and @pending(kind) >= limit.size {
    match limit.when_full {
      :refuse => :refused(payload)
      :push_out => :pushed_out(@push_out(kind, payload))
      :merge => :merged(@merge(kind, payload))
    }
  } else {
    @push(kind, payload)
    :added
  }
}

fn Backlog.push(edit self, kind: Kind, take payload: T) {
  proved require if @limit(kind) is some(limit) { @pending(kind) < limit.size }

  spec entry = Entry { place: old @next_place, payload: old payload, count: 1 }

  claim @next_place == old @next_place + 1 and @limits == old @limits
  claim identical(@waiting(kind), (old self).waiting(kind) + [entry])
  claim every other: Kind {
    other == kind or identical(@waiting(other), (old self).waiting(other))
  }

  @queues[kind].push_back(Entry { place: @next_place, payload, count: 1 })
  @occupied = @occupied.including(kind)
  @next_place = counter.next(@next_place)
}

// Adds an event to a full kind, and returns its oldest. The oldest that remains takes over that
// one's place, so the kind doesn't lose it however often it's posted to.
fn Backlog.push_out(edit self, kind: Kind, take payload: T) -> Event<T> {
  proved require @pending(kind) > 0

  spec before = (old self).waiting(kind)
  spec remaining = before[1..] + [Entry { place: old @next_place, payload: old payload, count: 1 }]

  claim @next_place == old @next_place + 1 and @limits == old @limits
  claim identical(result, Event { kind, payload: before[0].payload, count: before[0].count })
  claim identical(
    @waiting(kind),
    [Entry { ..remaining[0], place: before[0].place }] + remaining[1..],
  )
  claim every other: Kind {
    other == kind or identical(@waiting(other), (old self).waiting(other))
  }

  place = @first_place(kind)

  // This comes before the push, so that the queue never needs room for more than its limit.
  oldest = @pop_kind(kind)
  @push(kind, payload)
  edit first = @queues[kind].first() else panic("an event was just added")
  first.place = place
  oldest
}

// Gives a kind's newest event a new payload, and returns its old one. The event keeps its place.
fn Backlog.merge(edit self, kind: Kind, take payload: T) -> T {
  edit newest = @queues[kind].last() else panic("a full kind has an event")
  newest.count = counter.next(newest.count)
  replace(edit newest.payload, payload)
}

// Removes and returns the first event in line whose kind isn't in `skipped`.
pub fn Backlog.pop(edit self, skipped: Mask) -> Event<T>? {
  claim @next_place == old @next_place and @limits == old @limits
  claim if result is some(event) {
    not skipped.has(event.kind) and @is_after_popping(old self, event)
  } else {
    identical(self, old self)
  }

  claim every kind: Kind {
    if not skipped.has(kind) and (old self).waiting(kind).size > 0 {
      result is some(event)
        and (old self).waiting(event.kind)[0].place <= (old self).waiting(kind)[0].place
    }
  }

  @pop_kind(try @first_in_line(@occupied.difference(skipped)))
}

// Removes and returns the oldest event of a kind that has one.
fn Backlog.pop_kind(edit self, kind: Kind) -> Event<T> {
  entry = @queues[kind].pop_front() else panic("an occupied kind has an event")
  if @queues[kind].is_empty() { @occupied = @occupied.excluding(kind) }
  Event { kind, payload: take entry.payload, count: entry.count }
}

// Whether this is `before` without `event`, which was at the front of its kind's queue.
pub spec fn Backlog.is_after_popping(self, before: Backlog<T>, event: Event<T>) -> Bool {
  queue = before.waiting(event.kind)
  queue.size > 0
    and identical(queue[0].payload, event.payload)
    and queue[0].count == event.count
    and identical(@waiting(event.kind), queue[1..])
    and every other: Kind {
      other == event.kind or identical(@waiting(other), before.waiting(other))
    }
}

// Returns the candidate whose first event has the earliest place, or none if there's no candidate.
fn Backlog.first_in_line(self, candidates: Mask) -> Kind? {
  proved require every kind: Kind {
    if candidates.has(kind) { @occupied.has(kind) }
  }

  claim terminates
  claim if result is some(earliest) { candidates.has(earliest) }
  claim every kind: Kind {
    if candidates.has(kind) {
      result is some(earliest) and @waiting(earliest)[0].place <= @waiting(kind)[0].place
    }
  }

  var earliest = try candidates.first()
  candidates.excluding(earliest).for_each(kind => {
    // `stet prove` lists this as "Not proved, since this program doesn't build their code". That's
    // harmless: it's about the package taken by itself, which has no T to build this for. It's
    // proved where a T is given, as in proved.stet, and the run fails if it's made false.
    invariant candidates.has(earliest) and every other: Kind {
      if other < kind and candidates.has(other) {
        @waiting(earliest)[0].place <= @waiting(other)[0].place
      }
    }

    if @first_place(kind) < @first_place(earliest) { earliest = kind }
  })

  earliest
}

// The panic is written out because a user's release doesn't take this package's claims as given,
// and would refuse a plain `[0]`. `post` and `next` are proved never to reach it.
fn Backlog.first_place(self, kind: Kind) -> Int {
  @queues[kind].first()?.place else panic("an occupied kind has an event")
}
