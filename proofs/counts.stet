// No post goes uncounted, because each call's answer accounts for what it did to the total of the
// pending events' counts.

part of proved

// `left` has the events that were delivered or pushed out.
pub data CountHistory { refused: Int, left: List<Event<Int>> }

// Every post of a kind that isn't refused is counted in one event, and without a limit, in its own.
pub fn follow_counts(
  edit events: EventLoop<Int>,
  edit tokens: List<Token>,
  watched: Kind,
  steps: [Step],
) -> CountHistory {
  spec began_plain = (old events).limit(watched) is none
    and every count in counts(old events, watched) { count == 1 }

  claim result.left.sum(event => event.count) + counts(events, watched).sum()
    == counts(old events, watched).sum()
      + steps.count(step => posted_by(step, watched) is not none)
      - result.refused

  claim if began_plain and not steps.any(step => sets_limit(step, watched)) {
    result.refused == 0 and every event in result.left { event.count == 1 }
  }

  var refused = 0, left = List<Event<Int>>()
  for at, step in steps {
    invariant left.sum(event => event.count) + counts(events, watched).sum()
      == counts(old events, watched).sum()
        + steps[..at].count(done => posted_by(done, watched) is not none)
        - refused

    invariant if began_plain and not steps[..at].any(done => sets_limit(done, watched)) {
      events.limit(watched) is none
        and refused == 0
        and every event in left { event.count == 1 }
        and every count in counts(events, watched) { count == 1 }
    }

    spec queue = counts(events, watched)
    answer = take_step(edit events, edit tokens, step)
    proof keeps_counts(answer, watched, queue, counts(events, watched))

    match answer {
      :posted(kind, _, :refused(_)) if kind == watched => refused += 1
      :posted(_, _, :pushed_out(event)) | :delivered(event) if event.kind == watched =>
        left.push(event)
      else => {}
    }
  }

  CountHistory { refused, left }
}

// The counts of a kind's pending events, oldest first.
spec fn counts(events: EventLoop<Int>, kind: Kind) -> [Int] {
  events.waiting(kind).map(entry => entry.count)
}

// Whether an answer accounts for what became of the counts of one kind's pending events.
spec fn explains_counts(answer: Answer, watched: Kind, before: [Int], after: [Int]) -> Bool {
  match answer {
    :posted(kind, _, outcome) if kind == watched => match outcome {
      :added => after == before + [1]
      :refused(_) => after == before
      :pushed_out(event) =>
        event.kind == watched and before.first() == event.count and after == before[1..] + [1]
      :merged(_) =>
        before.last() is some(newest) and after == before[..before.size - 1] + [newest + 1]
    }
    :posted(_, _, :pushed_out(event)) => event.kind != watched and after == before
    :delivered(event) if event.kind == watched => before == [event.count] + after
    else => after == before
  }
}

// One call adds one to the total for a post that isn't refused, and takes off an event that leaves.
proof fn keeps_counts(answer: Answer, watched: Kind, before: [Int], after: [Int]) {
  require explains_counts(answer, watched, before, after)
  claim after.sum() - before.sum() == match answer {
    :posted(kind, _, outcome) if kind == watched => match outcome {
      :added | :merged(_) => 1
      :refused(_) => 0
      :pushed_out(event) => 1 - event.count
    }
    :delivered(event) if event.kind == watched => -event.count
    else => 0
  }
}
