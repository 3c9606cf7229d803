// Posts ten million timers to a full kind in each way, with too little memory for them to pile up.

import eventmask { Event, EventLoop, Kind, Mask, WhenFull }
import tasks

const timer: Kind = 0
const input: Kind = 1
const posts = 10_000_000

// A leak of even one bit for each post would go over this.
const memory_limit = 1 << 20

// Returns what's delivered once the timers are unmasked.
fn hold_timers(limit: Int, when_full: WhenFull) -> List<Event<Text>> {
  var events = EventLoop<Text>.new()
  events.set_limit(input, Int.max_value(), :refuse)
  events.set_limit(timer, limit, when_full)
  token = events.mask(Mask.of([timer]))
  for number in 1..=posts { _ = events.post(timer, "the timer with the number {number}") }
  :restored = events.restore(token) else panic("it's the only section")

  var delivered = List<Event<Text>>()
  while events.next() is some(event) { delivered.push(event) }
  delivered
}

fn hold_in_little_memory(limit: Int, when_full: WhenFull) -> List<Event<Text>> {
  tasks.isolated(limits: tasks.Limits { memory: memory_limit }, () => hold_timers(limit, when_full))
}

fn tick(number: Int, count: Int) -> Event<Text> {
  Event { kind: timer, payload: "the timer with the number {number}", count }
}

fn main() {
  for when_full in WhenFull.all {
    expected = match when_full {
      :refuse => tick(1, count: 1)
      :push_out => tick(posts, count: 1)
      :merge => tick(posts, count: posts)
    }

    if hold_in_little_memory(1, when_full) != [expected] { panic("{when_full} delivered wrongly") }
  }

  // With a larger limit, the event that moves up isn't the new one.
  latest = List.filled_by(1_024, n => tick(posts - 1_023 + n, count: 1))
  if hold_in_little_memory(1_024, :push_out) != latest { panic("the latest timers weren't kept") }

  // This shows that the memory limit would have stopped a pile.
  _ = hold_in_little_memory(posts, :refuse) catch tasks.StopReport(report) {
    if report.reason is :memory { return }
    fail report
  }

  panic("ten million events fitted in the memory limit")
}
