// Numbers places in line and sections, and counts an event's posts and a kind's holders.

// A counter that wrapped would put events out of order, give two sections one number, lose posts or
// let `unmask` free a kind that's still held. This is a function of its own so that a claim can
// allow this panic and no other.
pub fn next(value: Int) -> Int {
  claim result == value + 1

  value.checked_add(1) else panic("the loop has counted past 2^63 - 1")
}

expect next(0) == 1
expect next(Int.max_value() - 1) == Int.max_value()
