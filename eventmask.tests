// This test reads a loop's private id. Those that need only what a user sees are in tests/.

// With 200 ids, a fair bit is the same in all of them about once in 10^60 tries.
test "new loops get different ids, which vary in all 63 bits" {
  ids = List.filled_by(200, _ => EventLoop<Text>.new().nesting.open.loop_id)
  expect Set.of(ids).size == ids.size
  for bit in 0..63 {
    expect ids.any(id => (id >> bit) & 1 == 0) and ids.any(id => (id >> bit) & 1 == 1)
  }
}
