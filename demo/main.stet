// A supervisor reloads its settings while events keep arriving. Timers mustn't fire while the
// settings are half loaded, and a child's exit mustn't be handled until the child is on record.

import eventmask { EventLoop, Kind, Mask }

const timer: Kind = 0
const child_exit: Kind = 1
const input: Kind = 2

fn handle_ready(edit events: EventLoop<Text>) {
  while events.next() is some(event) { Console.print("  handled: {event.payload}") }

  timers = events.pending(timer)
  exits = events.pending(child_exit)
  Console.print("  mask {events.current_mask()}, pending timers {timers}, pending exits {exits}")
}

fn start_worker(edit events: EventLoop<Text>) {
  token = events.mask(Mask.of([child_exit]))
  Console.print("starting a worker")
  _ = events.post(child_exit, "the worker exited")
  _ = events.post(timer, "second tick")
  _ = events.post(input, "a request came in")
  handle_ready(edit events)

  :restored = events.restore(token) else panic("no inner section is open")
  Console.print("the worker is on record")
  handle_ready(edit events)
}

fn main() {
  var events = EventLoop<Text>.new()

  token = events.mask(Mask.of([timer]))
  Console.print("reloading the settings")
  _ = events.post(timer, "first tick")
  handle_ready(edit events)
  start_worker(edit events)

  :restored = events.restore(token) else panic("no inner section is open")
  Console.print("the settings are loaded")
  handle_ready(edit events)
}
