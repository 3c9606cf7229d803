fn Backlog.drain(edit self, skipped: Mask) -> List<T> {
  var payloads = List<T>()
  while @pop(skipped) is some(event) { payloads.push(take event.payload) }
  payloads
}

test "events come out in the order they arrived, whatever their kinds" (kinds: List<Kind>) {
  var backlog = Backlog<Int>.new()
  for at, kind in kinds { backlog.push(kind, at) }
  for at, kind in kinds {
    expect backlog.pop(Mask.empty()) == Event { kind, payload: at }
  }

  expect backlog.pop(Mask.empty()) is none
}

test "skipped kinds stay in order, and don't hold up the others" {
  var backlog = Backlog<Text>.new()
  backlog.push(63, "a")
  backlog.push(1, "b")
  backlog.push(0, "c")
  backlog.push(63, "d")
  expect backlog.drain(Mask.all()) == []
  expect backlog.drain(Mask.of([0, 63])) == ["b"]
  expect backlog.pending(0) == 1 and backlog.pending(1) == 0 and backlog.pending(63) == 2
  expect backlog.drain(Mask.empty()) == ["a", "c", "d"]
}
