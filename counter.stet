// Numbers events and sections, and counts the posts that an event stands for.

// A count that wrapped would put events out of order, give two sections one number or lose posts.
// This is a function of its own so that a claim can allow this panic and no other.
pub fn next(count: Int) -> Int {
  claim result == count + 1

  count.checked_add(1) else panic("the loop has counted past 2^63 - 1")
}

expect next(0) == 1
expect next(Int.max_value() - 1) == Int.max_value()
