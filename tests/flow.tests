// Kinds that aren't masked keep flowing, however busy the loop is.

import eventmask { EventLoop, Kind }

const reading: Kind = 0
const incoming: Kind = 2

test "readings that push each other out still arrive while data keeps coming" {
  (reading_limit, data_limit, period, total) = each((1, 10, 11, 10_000), (10, 20, 12, 9_165))
  var events = EventLoop<Int>.new(), readings = List<Int>()
  events.set_limit(reading, reading_limit, :push_out)
  events.set_limit(incoming, data_limit, :refuse)
  for _ in 0..data_limit { expect events.post(incoming, 0) == :added }
  for n in 1..=110_000 {
    _ = events.post(reading, n)
    _ = events.post(incoming, n)
    event = events.next() else panic("events are ready")
    expect event.count == 1
    if event.kind == reading { readings.push(event.payload) }
  }

  expect readings.size == total
  for at, payload in readings { expect payload == (at + 1) * period }
}
